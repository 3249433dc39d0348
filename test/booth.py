#!/usr/bin/env python3
"""Sits a judge at the built program, on a real pseudo-terminal."""
import os
import re
import resource
import signal
from pathlib import Path

from helpers import ELECTION, PROGRAM, Terminal, has_voted, run

CLEAR = b"\x1b[2;1H\x1b[J\x1b[H\x1b[2K"
ENTER_ALTERNATE, LEAVE_ALTERNATE = b"\x1b[?1049h", b"\x1b[?1049l"


class Booth(Terminal):
    """A vote whose paper is filled in, but not yet confirmed."""

    def __init__(self, judge):
        super().__init__(PROGRAM, "vote", "box", judge)
        self.fill_in_paper()

    def finish(self):
        """Checks that the paper was only on the alternate screen, and returns the exit code."""
        self.read_until(re.escape(LEAVE_ALTERNATE))
        assert b"Small Hours" not in self.shown.partition(ENTER_ALTERNATE)[0]
        assert b"Small Hours" not in self.shown.rpartition(CLEAR)[2]
        return os.waitstatus_to_exitcode(os.waitpid(self.pid, 0)[1])


signal.alarm(60)
run("init", "box", ELECTION)

# Each booth starts with core dumps allowed, so it has to limit them itself.
_, hard = resource.getrlimit(resource.RLIMIT_CORE)
resource.setrlimit(resource.RLIMIT_CORE, (hard, hard))

booth = Booth("Dev")
assert re.search(r"Max core file size +[01] ", Path(f"/proc/{booth.pid}/limits").read_text())
os.kill(booth.pid, signal.SIGTERM)
assert booth.finish() == -signal.SIGTERM and not has_voted("Dev")

booth = Booth("Dev")
booth.press(b"\x03")
assert booth.finish() == 1 and not has_voted("Dev")

booth = Booth("Dev")
booth.press(b"\x1ay")  # Ctrl-Z mustn't suspend the booth.
assert booth.finish() == 0 and has_voted("Dev")
