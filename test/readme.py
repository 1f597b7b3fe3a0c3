#!/usr/bin/env python3
"""Runs the commands in README.md with the built program, $PROGRAM, and expects the output that it shows."""
import re
import shlex
import shutil
import subprocess
import textwrap
from pathlib import Path

import harness

PROGRAM = harness.start()
shutil.copytree(harness.PROJECT / "example", "example")
Path("tmp").mkdir()

readme = (harness.PROJECT / "README.md").read_text(encoding="utf-8")
examples = re.findall(r"^    \$ ((?:.*\\\n)*.*)\n((?:    [^$\n].*\n)*)", readme, re.MULTILINE)
assert examples, "no examples were found"
for command, shown in examples:
    result = subprocess.run(command.replace("tmp/main", shlex.quote(PROGRAM)), shell=True, capture_output=True, text=True)
    assert (result.returncode, result.stdout, result.stderr) == (0, textwrap.dedent(shown), ""), (command, result)
