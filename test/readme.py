#!/usr/bin/env python3
# Runs README.md's example, which is its first indented block, and looks for the second in the output.
import os
import pathlib
import re
import subprocess
import textwrap

readme = (pathlib.Path(__file__).parent.parent / "README.md").read_text(encoding="utf-8")
commands, shown = map(textwrap.dedent, re.findall(r"(?:^    .*\n)+", readme, re.MULTILINE)[:2])

os.mkdir("tmp")
os.symlink(os.environ["PROGRAM"], "tmp/wasting")
printed = subprocess.run(["sh", "-ec", commands], capture_output=True, encoding="utf-8", check=True).stdout
assert shown in printed, printed
