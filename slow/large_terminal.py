#!/usr/bin/env -S python3 -B
"""Holds keys down on a large terminal, where the night has to keep time. It takes three minutes.

    stet build && PROGRAM=tmp/main slow/large_terminal.py [COLUMNS ROWS]

On a fast machine, give it a size above 480 by 130.
"""
import sys
from contextlib import contextmanager
from pathlib import Path

sys.path.append(str(Path(__file__).resolve().parents[1] / "test"))
from game import Game

COLUMNS, ROWS = map(int, sys.argv[1:] or [480, 130])


@contextmanager
def new_night():
    with Game("--seed", "3", columns=COLUMNS, rows=ROWS) as game:
        game.read_until("Best")
        game.type("\r")
        yield game


with new_night() as game:
    game.hold("d", 60)
    game.read_for(2.5)
    assert game.clock() in ["1:58", "1:59"], game.clock()

for key in ["a", "\x1b[C", "w"]:
    with new_night() as game:
        game.hold(key, 10.5)
        assert game.clock() == "2:50", (key, game.clock())

with new_night() as game:
    game.hold("d", 246 / 30)
    game.type("3 ")
    game.read_until("Only", limit=2.3)

    # Ctrl-L has the whole message sent, and not just the cells that have changed.
    game.type("\x0c")
    game.read_until("Only sand. The darkling beetle was 3.5 m to your left.", limit=2)

with new_night() as game:
    game.hold("d", 10.5)
    game.stop_output()
    game.hold("d", 10)
    game.start_output()
    game.hold("d", 10)
    assert game.clock() in ["2:41", "2:40", "2:39"], game.clock()
