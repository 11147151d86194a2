#!/usr/bin/env python3
"""Checks that each example in README.md that begins with $ prints just what's shown below it."""
import os
import re
import subprocess
import sys
import textwrap

TOP = os.path.join(os.path.dirname(os.path.abspath(__file__)), "..")

subprocess.run([sys.executable, os.path.join(TOP, "demo", "make_library.py"), "tmp/gym"], check=True)
readme = open(os.path.join(TOP, "README.md"), encoding="utf-8").read()
examples = re.findall(r"^    \$ tmp/smooth-joins (.*)\n((?:    .*\n)+)", readme, re.MULTILINE)
assert examples

for arguments, shown in examples:
    done = subprocess.run([os.environ["PROGRAM"], *arguments.split()], capture_output=True, text=True)
    assert done.stdout + done.stderr == textwrap.dedent(shown), done
