#!/usr/bin/env python3
"""Sits a judge at the built program, on a real pseudo-terminal."""
import os
import pty
import re
import resource
import signal
import subprocess
from pathlib import Path

PROGRAM = os.environ["PROGRAM"]
ELECTION = Path(__file__).parent.parent / "example" / "election.json"
DOWN = b"\x1b[B"
CLEAR = b"\x1b[2;1H\x1b[J\x1b[H\x1b[2K"
ENTER_ALTERNATE, LEAVE_ALTERNATE = b"\x1b[?1049h", b"\x1b[?1049l"


class Booth:
    """A vote whose paper is filled in, but not yet confirmed."""

    def __init__(self, judge):
        self.pid, self.terminal = pty.fork()
        if self.pid == 0:
            _, hard = resource.getrlimit(resource.RLIMIT_CORE)
            resource.setrlimit(resource.RLIMIT_CORE, (hard, hard))
            os.execve(PROGRAM, [PROGRAM, "vote", "box", judge], {"TERM": "xterm"})
        self.shown = b""
        self.read_until(b"Shortlist")
        self.press(b"\r" + DOWN + b"\r" + DOWN + b"\r")
        self.read_until(b"3. Small Hours")

    def press(self, keys):
        os.write(self.terminal, keys)

    def read_until(self, text):
        while text not in self.shown:
            self.shown += os.read(self.terminal, 65536)

    def finish(self):
        """Checks that the paper was only on the alternate screen, and returns the exit code."""
        self.read_until(LEAVE_ALTERNATE)
        assert b"Small Hours" not in self.shown.partition(ENTER_ALTERNATE)[0]
        assert b"Small Hours" not in self.shown.rpartition(CLEAR)[2]
        return os.waitstatus_to_exitcode(os.waitpid(self.pid, 0)[1])


def has_voted(judge):
    status = subprocess.check_output([PROGRAM, "status", "box"], text=True)
    return re.search(rf"{judge} +voted", status) is not None


signal.alarm(60)
subprocess.check_output([PROGRAM, "init", "box", ELECTION])

booth = Booth("Dev")
assert re.search(r"Max core file size +[01] ", Path(f"/proc/{booth.pid}/limits").read_text())
os.kill(booth.pid, signal.SIGTERM)
assert booth.finish() == -signal.SIGTERM and not has_voted("Dev")

booth = Booth("Dev")
booth.press(b"\x03")
assert booth.finish() == 1 and not has_voted("Dev")

booth = Booth("Dev")
booth.press(b"\x1ay")  # Ctrl-Z mustn't suspend the booth.
assert booth.finish() == 0 and has_voted("Dev")
