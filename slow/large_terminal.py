#!/usr/bin/env -S python3 -B
"""Holds a key down for a minute on a terminal of 480 by 130, where the clock has to keep time.

    stet build && PROGRAM=tmp/main slow/large_terminal.py
"""
import signal
import sys
import termios
import time
from pathlib import Path

sys.path.append(str(Path(__file__).resolve().parents[1] / "test"))
from game import Game

with Game("--seed", "3") as game:
    game.read_until("Best")
    termios.tcsetwinsize(game.theirs, (130, 480))
    game.process.send_signal(signal.SIGWINCH)
    game.type("\r")
    end = time.monotonic() + 60
    while time.monotonic() < end:
        game.output = b""
        game.type("d")
        game.read_for(1 / 30)
    game.read_for(2.5)
    assert game.clock() in ["1:58", "1:59"], game.clock()
