#!/usr/bin/env python3
"""Runs the commands in README.md's console blocks, in order, and checks what they're shown to print."""
import os
import re
import shutil
import subprocess
from pathlib import Path

from helpers import PROGRAM

PROJECT = Path(__file__).parent.parent

shutil.copytree(PROJECT / "example", "example")
os.mkdir("tmp")
os.symlink(PROGRAM, "tmp/ballotbox")

blocks = re.findall(r"^```console\n(.*?)^```", (PROJECT / "README.md").read_text(), re.M | re.S)
assert any("Winner:" in block for block in blocks)
for step in re.split(r"^\$ ", "".join(blocks), flags=re.M)[1:]:
    command, _, shown = step.partition("\n")
    printed = subprocess.check_output(command, shell=True, text=True, stderr=subprocess.STDOUT)
    assert printed == shown, f"{command} printed:\n{printed}"
