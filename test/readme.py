#!/usr/bin/env python3
"""Checks that the example in README.md runs as it's shown."""
import os
import pathlib
import re
import subprocess

readme = (pathlib.Path(__file__).parent.parent / "README.md").read_text()
level, trips, commands, output = re.findall(r"^```\w+\n(.*?)^```$", readme, re.M | re.S)
pathlib.Path("level.json").write_text(level)
pathlib.Path("trips.json").write_text(trips)

program, *arguments = commands.splitlines()[-1].split()
assert program == "tmp/main"
assert subprocess.check_output([os.environ["PROGRAM"], *arguments], text=True) == output
