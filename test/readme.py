#!/usr/bin/env python3
"""Runs README.md's first example, and checks that it prints what's shown."""
import os
import pathlib
import re
import subprocess
import tempfile

blocks = re.findall(r"^```\w*\n(.*?)^```", pathlib.Path("README.md").read_text(), re.M | re.S)
program, shown = blocks[:2]

os.makedirs("tmp", exist_ok=True)
with tempfile.TemporaryDirectory(prefix="readme_", dir="tmp") as work:
    path = pathlib.Path(work) / "first.stet"
    path.write_text(program)
    printed = subprocess.check_output(["stet", "run", path], text=True)

assert printed == shown, printed
