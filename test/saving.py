#!/usr/bin/env python3
"""Has the built program, PROGRAM, save its best score among real files, links and pipes."""
import os
import pty
import select
import stat
import subprocess
import termios
import time
from concurrent.futures import ThreadPoolExecutor
from pathlib import Path


def play(arguments, steps):
    """Types each step's keys and waits for its text, and then quits."""
    ours, theirs = pty.openpty()
    termios.tcsetwinsize(theirs, (24, 80))
    game = subprocess.Popen(
        [os.environ["PROGRAM"], *arguments],
        stdin=theirs,
        stdout=theirs,
        env={"HOME": os.getcwd(), "TERM": "xterm"},
    )
    try:
        deadline = time.monotonic() + 30
        leaves_the_screen = "\x1b[?1049l"
        for keys, text in [*steps, ("q", leaves_the_screen)]:
            os.write(ours, keys.encode())
            output = b""
            while text.encode() not in output:
                assert time.monotonic() < deadline, f"{arguments} didn't show {text!r}"
                if select.select([ours], [], [], 1)[0]:
                    output += os.read(ours, 65536)
        assert game.wait(10) == 0
    finally:
        game.kill()


def earn_20(path):
    # This night's darkling is under a long leap for the first four seconds.
    play(["--seed", "101689", "--best", path], [("", "Best"), ("\r3 ", "Crunch!")])


Path("lower").write_text("19")
Path("link").symlink_to("lower")
Path("diary").write_text("dear diary")
os.mkdir("folder")
os.mkfifo("pipe")
with open("huge", "wb") as sparse:
    sparse.truncate(1 << 36)

paths = [".ears-best", "link", "diary", "folder", "pipe", "huge", "nowhere/b", "/dev/zero"]
with ThreadPoolExecutor(len(paths)) as pool:
    list(pool.map(earn_20, paths))

assert Path(".ears-best").read_text() == "20\n"
assert Path("link").is_symlink() and Path("lower").read_text() == "20\n"
assert Path("diary").read_text() == "dear diary" and os.listdir("folder") == []
assert stat.S_ISFIFO(os.stat("pipe").st_mode) and os.stat("huge").st_size == 1 << 36
assert not os.path.exists("nowhere")
play([], [("", "Best 20")])
