#!/usr/bin/env -S python3 -B
"""Stops reading a real terminal until after dawn was due. It takes about four minutes.

    stet build && PROGRAM=tmp/main slow/frozen_dawn.py
"""
import sys
import time
from pathlib import Path

sys.path.append(str(Path(__file__).resolve().parents[1] / "test"))
from game import Game

with Game("--seed", "3") as game:
    game.read_until("Best")
    game.type("\r")
    game.read_for(150)
    assert game.clock() in ["0:31", "0:30"], game.clock()
    time.sleep(35)
    game.type("\r")
    time.sleep(0.5)
    game.read_for(0.3)
    assert "0:22" <= game.clock() <= "0:30", game.clock()

    # Our own reading can be a little late.
    game.read_until("The sun is up.", limit=35)
    game.read_for(1.95)
    assert "Enter" not in game.text()
    game.read_until("Enter new", limit=1)
