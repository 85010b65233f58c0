#!/usr/bin/env python3
# Runs the commands that README.md shows after a `$`, in order, with the built program, $PROGRAM, and
# a copy of example/. Each has to succeed, and print just what's shown under it.
import os
import re
import shutil
import subprocess
from pathlib import Path

PROJECT = Path(__file__).resolve().parent.parent

shutil.copytree(PROJECT / "example", ".", dirs_exist_ok=True)
Path("commands").mkdir()
Path("commands/init-table").symlink_to(os.environ["PROGRAM"])
environment = {"PATH": f"{Path('commands').resolve()}:{os.environ['PATH']}", "TMPDIR": os.getcwd()}

readme = (PROJECT / "README.md").read_text(encoding="utf-8")
examples = re.findall(r"^    \$ (.*)\n((?:    [^$\n].*\n)*)", readme, re.MULTILINE)
assert examples
for command, shown in examples:
    ended = subprocess.run(command, shell=True, env=environment, capture_output=True, text=True)
    expected = "".join(line[4:] for line in shown.splitlines(keepends=True))
    assert (ended.returncode, ended.stdout, ended.stderr) == (0, expected, ""), ended
