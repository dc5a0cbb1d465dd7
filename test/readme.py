#!/usr/bin/env python3
# Runs each command that README.md shows, in order, and expects it to print just what's shown.
import os
import re
import shutil
import subprocess
from pathlib import Path

PROJECT = Path(__file__).resolve().parent.parent

shutil.copytree(PROJECT / "examples", "examples")
os.mkdir("tmp")
os.symlink(os.environ["PROGRAM"], "tmp/main")

blocks = re.findall(r"^```console\n(.*?)^```", (PROJECT / "README.md").read_text(), re.M | re.S)
assert blocks
for example in re.split(r"^\$ ", "".join(blocks), flags=re.M)[1:]:
    command, shown = example.split("\n", 1)
    assert subprocess.check_output(command, shell=True, text=True, timeout=60) == shown, command
