"""Runs the built program, $PROGRAM, on a pseudo-terminal, and has what the scripts share."""
import fcntl
import os
import pty
import re
import select
import shutil
import struct
import subprocess
import termios
from pathlib import Path

TIMEOUT_SECONDS = 50
SAMPLE = Path(__file__).resolve().parent.parent / "sample"

DOWN = "\x1b[B"
OKAFOR = "aokafor\r"
NEXT_FALL = "d2027-09\r2027-11\r\r"

# Marks Low Tide 1/5, Low Tide 2/5 and Salt Works 3/3.
MARK_THREE = f"{OKAFOR}{NEXT_FALL} {DOWN} {DOWN * 4} "


def copy_sample(folder):
    shutil.copytree(SAMPLE, folder, ignore=shutil.ignore_patterns("reservations.csv"))


def visible(output):
    """Drops control codes and spaces, since a space may be drawn by moving the cursor."""
    return re.sub(rb"\x1b\[[0-9;?]*[A-Za-z]| ", b"", output)


class Session:
    def __init__(self, *arguments):
        self.keyboard, terminal = pty.openpty()
        fcntl.ioctl(terminal, termios.TIOCSWINSZ, struct.pack("4H", 30, 100, 0, 0))
        command = [os.environ["PROGRAM"], *arguments]
        self.program = subprocess.Popen(command, stdin=terminal, stdout=terminal)
        os.close(terminal)
        self.wait_for("Artwork whereabouts")

    def read(self):
        ready, _, _ = select.select([self.keyboard], [], [], TIMEOUT_SECONDS)
        assert ready, "the program stopped drawing"
        try:
            return os.read(self.keyboard, 65536)
        except OSError:
            return b""  # On Linux, this is how a read says that the terminal has closed.

    def wait_for(self, text):
        drawn = b""
        while visible(text.encode()) not in visible(drawn):
            more = self.read()
            assert more, f"the program ended without showing {text}"
            drawn += more

    def press(self, keys, shows):
        # Only what has changed is drawn, so Ctrl-L asks for the whole screen.
        os.write(self.keyboard, keys.encode() + b"\x0c")
        self.wait_for(shows)

    def quit(self):
        os.write(self.keyboard, b"q")
        while self.read():
            pass
        assert self.program.wait() == 0
