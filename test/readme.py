#!/usr/bin/env python3
"""Runs each command that README.md shows, and checks that it prints just what's shown."""
import os
import re
import shlex
import subprocess
from pathlib import Path

project = Path(__file__).resolve().parent.parent
readme = (project / "README.md").read_text(encoding="utf-8")
examples = re.findall(r"```console\n\$ tmp/birdsurvey (.*?)\n(.*?)```", readme, re.DOTALL)
assert 0 < len(examples) == readme.count("```console")

for arguments, shown in examples:
    command = [os.environ["PROGRAM"], *shlex.split(arguments)]
    printed = subprocess.check_output(command, cwd=project, stderr=subprocess.STDOUT, text=True)
    assert printed == shown, f"{arguments} printed:\n{printed}"
