#!/usr/bin/env -S python3 -B
"""Signals the built program while its terminal is frozen, which mustn't lose the score."""
import time
from concurrent.futures import ThreadPoolExecutor
from itertools import product
from pathlib import Path
from signal import SIG_DFL, SIGCONT, SIGHUP, SIGTERM, signal

from game import EASY_SEED, Game


def check(case):
    stop, freeze = case
    best = Path(f"{stop.name}-{freeze}")
    best.write_text("5")
    with Game("--seed", EASY_SEED, "--best", best) as game:
        game.earn_20()
        game.read_for(2)
        game.type("\r")
        if freeze != "unread":
            game.stop_output()
        time.sleep(10)
        if freeze == "continued":
            # This has the game take over the screen again.
            game.process.send_signal(SIGCONT)
            time.sleep(0.5)
        game.process.send_signal(stop)
        assert game.process.wait(13) == -stop, case
    assert best.read_text() == "20\n", case


# Under nohup, the game would inherit an ignored SIGHUP.
signal(SIGHUP, SIG_DFL)
cases = list(product([SIGTERM, SIGHUP], ["unread", "stopped", "continued"]))
with ThreadPoolExecutor(len(cases)) as pool:
    list(pool.map(check, cases))
