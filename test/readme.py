#!/usr/bin/env python3
"""Runs README.md's example on the built program, and looks for each line that it shows."""
import os
import pathlib
import re
import subprocess

project = pathlib.Path(__file__).resolve().parent.parent
readme = (project / "README.md").read_text()
steps = re.findall(r"```sh\n([^`]*)```\n\n```text\n([^`]*)```", readme)
assert len(steps) == 3

os.symlink(project / "examples", "examples")
script = "".join(commands for commands, _ in steps)
script = script.replace("out/tenders", '"$PROGRAM"').replace("8025", "$PORT")
ended = subprocess.run(["sh", "-ec", script], capture_output=True, text=True, timeout=60)
assert ended.returncode == 0 and "tried again" not in ended.stderr, ended.stderr

printed = ended.stdout.splitlines() + ended.stderr.splitlines()
for _, shown in steps:
    for line in shown.splitlines():
        assert line == "..." or line in printed, line
