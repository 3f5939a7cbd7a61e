#!/usr/bin/env python3
"""Runs README.md's examples in order, and compares what they print with what it shows.

Each indented block is either commands, or the output of the last command before it.
"""
import os
import pathlib
import re
import shlex
import shutil
import subprocess
import textwrap

project = pathlib.Path(__file__).resolve().parent.parent
shutil.copytree(project / "demo", "demo")
blocks = re.findall(r"(?<=\n\n)(?:    .*\n+)+", (project / "README.md").read_text())
assert blocks

printed = None
for block in (textwrap.dedent(each).strip() for each in blocks):
    if block.startswith("tdom "):
        for line in block.splitlines():
            arguments = shlex.split(line)[1:]
            printed = subprocess.check_output([os.environ["PROGRAM"], *arguments], text=True)
    else:
        assert printed == block + "\n", printed
