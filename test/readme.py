#!/usr/bin/env python3
"""Runs README.md's examples on the built program, $PROGRAM, and expects the answers that they show."""
import re
import subprocess
import textwrap
from pathlib import Path

readme = (Path(__file__).parent.parent / "README.md").read_text()
examples = re.findall(r"^    \$ .*\n(?:    .*\n)*", readme, re.MULTILINE)
assert examples

for example in examples:
    text = textwrap.dedent(example).removeprefix("$ ")
    command, end, shown = text.partition("\nEND\n" if "<<'END'" in text else "\n")
    script = command.replace("tmp/main", '"$PROGRAM"') + end
    run = subprocess.run(script, shell=True, capture_output=True, text=True, timeout=60)
    assert (run.returncode, run.stdout, run.stderr) == (0, shown, ""), (example, run)
