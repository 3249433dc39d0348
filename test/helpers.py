"""What the Python scripts share. This has no #! line, so that it isn't run as a test."""
import os
import pty
import re
import subprocess
from pathlib import Path

PROGRAM = os.environ["PROGRAM"]
ELECTION = Path(__file__).parent.parent / "example" / "election.json"
DOWN = b"\x1b[B"


def run(*arguments, ranking=(), exit_code=0):
    """Runs a command, which has to end with this exit code, and returns what it printed."""
    done = subprocess.run(
        [PROGRAM, *arguments], input=" ".join(map(str, ranking)), text=True, capture_output=True
    )
    assert done.returncode == exit_code, done
    return done.stdout


def has_voted(judge):
    return re.search(rf"{judge} +voted", run("status", "box")) is not None


class Terminal:
    """A command that's running on a pseudo-terminal of its own."""

    def __init__(self, *command):
        self.pid, self.terminal = pty.fork()
        if self.pid == 0:
            os.execvpe(command[0], command, {"TERM": "xterm", "PATH": os.environ["PATH"]})
        self.shown = b""

    def press(self, keys):
        os.write(self.terminal, keys)

    def read(self):
        self.shown += os.read(self.terminal, 65536)

    def read_until(self, pattern):
        while not (found := re.search(pattern, self.shown)):
            self.read()
        return found

    def fill_in_paper(self):
        """Ranks the example's first three books, and doesn't confirm them."""
        self.read_until(b"Shortlist")
        self.press(b"\r" + DOWN + b"\r" + DOWN + b"\r")
        self.read_until(rb"3\. Small Hours")
