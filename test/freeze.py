#!/usr/bin/env -S python3 -B
"""Stops a real terminal's output for 24 s, which costs the night nothing."""
from game import Game

with Game("--seed", "3") as game:
    game.read_until("Best")
    game.type("\r")
    game.read_until("2:58")
    game.read_for(0.3)
    game.stop_output()
    game.read_for(10)
    game.type(" ")
    game.read_for(14)
    game.start_output()
    game.read_for(0.3)
    assert game.clock() in ["2:58", "2:57"], game.clock()
    game.read_until("2:55")
    assert "In the air" not in game.text()
