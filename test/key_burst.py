#!/usr/bin/env -S python3 -B
"""Has keys pile up on a large terminal, where they mustn't cost a picture each.

This compares the game with itself, so the machine's speed doesn't matter.
"""
import time

from game import Game

with Game("--seed", "3", columns=480, rows=130) as game:

    def time_to_choose(keys, leap):
        start = time.monotonic()
        game.type(keys)
        game.read_until(f"leap: {leap}", limit=120)
        return time.monotonic() - start

    game.read_until("Best")
    time_to_choose("\r3", "long")
    singly = sum(time_to_choose("1", "short") + time_to_choose("3", "long") for _ in range(30))
    together = time_to_choose("d" * 246 + "1", "short")
    assert together < singly, f"247 keys took {together:.2f} s, and 60 pictures {singly:.2f} s"
