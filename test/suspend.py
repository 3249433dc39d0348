#!/usr/bin/env python3
"""Presses Ctrl-Z at the built program, under a shell with job control."""
import os
import re
import select
import shlex
import shutil
import signal
import subprocess
import sys
import time
from collections import Counter
from pathlib import Path

from helpers import ELECTION, PROGRAM, Terminal, has_voted, run

SPARE = Path("box/ballot-box.spare")
CTRL_Z = b"\x1a"
SUSPENDED = 128 + signal.SIGTSTP


class Job(Terminal):
    """A command whose shell says how it ended, and then waits to be closed."""

    def __init__(self, command, *strace_options):
        # With -DD, Ctrl-Z doesn't reach strace, and the shell waits for the program itself.
        tracer = ["strace", "-DD", "-f", "-o", "calls", *strace_options]
        script = f'"$@" {command}; echo "ended with $?."; exec sleep 60'
        super().__init__("sh", "-mc", script, "sh", *tracer, PROGRAM)

    def exit_code(self):
        return int(self.read_until(rb"ended with (\d+)\.")[1])

    def close(self):
        """Hangs up, which also wakes and ends a suspended program."""
        os.close(self.terminal)
        os.kill(self.pid, signal.SIGKILL)
        os.waitpid(self.pid, 0)


def cast_on_slow_disk(judge):
    job = Job(f"vote box {judge}", "-e", "inject=fsync:delay_enter=400ms")
    job.fill_in_paper()
    job.press(b"y")
    return job


def files_in(folder):
    return {file.name: file.read_bytes() for file in Path(folder).glob("*")}


def signal_at_each_step(command):
    """Runs a command on before/, with a SIGTSTP at each call that changes the disk."""

    def try_with(*strace_options):
        shutil.rmtree("box")
        shutil.copytree("before", "box")
        job = Job(command, *strace_options)
        assert job.exit_code() == 0, f"{command} was stopped by {strace_options}"
        job.close()
        return files_in("box")

    after = try_with("-e", "pwrite64,fsync,renameat2,unlinkat")
    calls = Counter(re.findall(r"^\d+ +(\w+)\(", Path("calls").read_text(), re.MULTILINE))
    assert list(after) == ["ballot-box"] and calls["pwrite64"] > 0
    for call, count in calls.items():
        for step in range(1, count + 1):
            assert try_with("-e", f"inject={call}:signal=TSTP:when={step}") == after


if subprocess.call("strace -o /dev/null true", shell=True) != 0:
    Path(os.environ["SKIP_FILE"]).write_text("strace can't run here")
    sys.exit()

signal.alarm(120)
run("init", "box", ELECTION)

job = cast_on_slow_disk("Dev")
while not SPARE.exists():
    time.sleep(0.01)
job.press(CTRL_Z)
assert job.exit_code() == 0, f"suspended, with {os.listdir('box')}"
assert not SPARE.exists() and has_voted("Dev")
job.close()

# Nor is there a moment after `y` when it works, until the vote is in and the box is free.
job = cast_on_slow_disk("Elin")
while b"ended with" not in job.shown:
    job.press(CTRL_Z)
    if select.select([job.terminal], [], [], 0.0002)[0]:
        job.read()
assert job.exit_code() in (0, SUSPENDED) and not SPARE.exists() and has_voted("Elin")
job.close()

Path("ranking").write_text("1 2 3")
os.mkdir("before", 0o700)
signal_at_each_step(f"init box {shlex.quote(str(ELECTION))}")

run("init", "before", ELECTION)
for command in ["vote box Dev < ranking", "declare box Dev Undertow", "close box --allow-absent"]:
    signal_at_each_step(command)

shutil.copy("before/ballot-box", "before/ballot-box.spare")
signal_at_each_step("status box")
