"""Runs the built program, PROGRAM, on a pseudo-terminal that a script can freeze."""
import os
import pty
import re
import select
import subprocess
import termios
import time

# With this seed, the darkling is under a long leap for the first four seconds.
EASY_SEED = "101689"


class Game:
    def __init__(self, *arguments, columns=80, rows=24):
        self.ours, self.theirs = pty.openpty()
        termios.tcsetwinsize(self.theirs, (rows, columns))
        self.output = bytearray()
        self.process = subprocess.Popen(
            [os.environ["PROGRAM"], *arguments],
            stdin=self.theirs,
            stdout=self.theirs,
            stderr=self.theirs,
            env={"HOME": os.getcwd(), "TERM": "xterm"},
            start_new_session=True,
        )

    def __enter__(self):
        return self

    def __exit__(self, *_):
        self.process.kill()

    def type(self, keys):
        os.write(self.ours, keys.encode())

    def read_for(self, seconds):
        deadline = time.monotonic() + seconds
        while (left := deadline - time.monotonic()) > 0:
            if select.select([self.ours], [], [], left)[0]:
                self.output += os.read(self.ours, 65536)

    def hold(self, key, seconds):
        """Sends a key 30 times a second."""
        start = time.monotonic()
        for i in range(round(seconds * 30)):
            self.type(key)
            self.read_for(start + (i + 1) / 30 - time.monotonic())

    def read_until(self, text, limit=30):
        start, deadline = len(self.output), time.monotonic() + limit
        while self.output.find(text.encode(), start) < 0:
            assert time.monotonic() < deadline, f"{self.process.args} didn't show {text!r}"
            self.read_for(0.01)

    def earn_20(self):
        """The game has to have been started with EASY_SEED."""
        self.read_until("Best")
        self.type("\r3 ")
        self.read_until("Crunch!")

    def quit(self):
        """Returns the exit status, and what was printed once the screen was restored."""
        restore = "\x1b[?1049l"
        self.type("q")
        self.read_until(restore)
        status = self.process.wait(10)
        self.read_for(0.1)
        return status, self.output.decode().split(restore)[-1]

    def stop_output(self):
        termios.tcflow(self.theirs, termios.TCOOFF)

    def start_output(self):
        termios.tcflow(self.theirs, termios.TCOON)

    def text(self):
        """All that has been read, without its escape sequences."""
        return re.sub(r"\x1b\[[0-?]*[a-zA-Z]", "", self.output.decode(errors="replace"))

    def clock(self):
        return re.findall(r"dawn (\d:\d\d)", self.text())[-1]
