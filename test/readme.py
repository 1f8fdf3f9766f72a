#!/usr/bin/env python3
"""Runs each command that README.md shows after a $, and expects the lines that it shows below."""
import os
import pathlib
import re
import subprocess

EXAMPLE = r"^    \$ (.*)\n((?:\n*    (?!\$ ).*\n)*)"

project = pathlib.Path(__file__).resolve().parent.parent
os.symlink(project / "examples", "examples")
os.mkdir("tmp")
os.symlink(os.environ["PROGRAM"], "tmp/cycletable")

examples = re.findall(EXAMPLE, (project / "README.md").read_text(), re.MULTILINE)
assert examples, "README.md has no examples"
for command, shown in examples:
    expected = re.sub(r"^    ", "", shown, flags=re.MULTILINE)
    done = subprocess.run(command, shell=True, text=True, capture_output=True)
    exit_code = 1 if expected.startswith("No table exists") else 0
    assert (done.returncode, done.stdout, done.stderr) == (exit_code, expected, ""), done
