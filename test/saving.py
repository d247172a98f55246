#!/usr/bin/env -S python3 -B
"""Has the built program, PROGRAM, save its best score among real files, links and pipes."""
import os
import stat
from concurrent.futures import ThreadPoolExecutor
from pathlib import Path

from game import EASY_SEED, Game

GOOD_PATHS = [".ears-best", "link"]
BAD_PATHS = ["diary", "folder", "pipe", "huge", "nowhere/b", "/dev/zero"]


def earn_20(path):
    with Game("--seed", EASY_SEED, "--best", path) as game:
        game.earn_20()
        expected = (0, "") if path in GOOD_PATHS else (1, f"ears: score 20 not saved to {path}\r\n")
        outcome = game.quit()
        assert outcome == expected, outcome


Path("lower").write_text("19")
Path("link").symlink_to("lower")
Path("diary").write_text("dear diary")
os.mkdir("folder")
os.mkfifo("pipe")
with open("huge", "wb") as sparse:
    sparse.truncate(1 << 36)

paths = GOOD_PATHS + BAD_PATHS
with ThreadPoolExecutor(len(paths)) as pool:
    list(pool.map(earn_20, paths))

assert Path(".ears-best").read_text() == "20\n"
assert Path("link").is_symlink() and Path("lower").read_text() == "20\n"
assert Path("diary").read_text() == "dear diary" and os.listdir("folder") == []
assert stat.S_ISFIFO(os.stat("pipe").st_mode) and os.stat("huge").st_size == 1 << 36
assert not os.path.exists("nowhere")
with Game() as later_game:
    later_game.read_until("Best 20")
    assert later_game.quit() == (0, "")
