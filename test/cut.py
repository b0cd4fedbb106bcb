#!/usr/bin/env python3
"""Runs scripts that were cut short, as by a full disk or a dropped connection."""
import os
import subprocess
import tempfile

import kernel
from running import run_script

TEAM = 62000
FILES = ["comp/1.csv", "comp/2.csv", "comp/3.csv"]


def make(path, mode, group=TEAM):
    """Makes a file if the name has a dot in it, and else a folder."""
    open(path, "x").close() if "." in path else os.mkdir(path)
    os.chown(path, 0, group)
    os.chmod(path, mode)


def modes():
    return [os.lstat(path).st_mode & 0o7777 for path in FILES]


def script(*options):
    command = [os.environ["PROGRAM"], "comp", f"--team={TEAM}", "--script", *options]
    return subprocess.run(command, capture_output=True, timeout=60).stdout


def after_the_first_change():
    whole = script()
    code, lines = run_script(whole[:whole.index(b"\n", whole.index(b"/1.csv")) + 1])
    assert code != 0 and lines and modes() == [0o644] * 3, (code, lines, modes())
    assert run_script(whole) == (0, []) and modes() == [0o640] * 3


kernel.skip_unless_available()
for case in [after_the_first_change]:
    # Unlike the working folder, /tmp has no closed folder above it to add to the counts.
    with tempfile.TemporaryDirectory(dir="/tmp") as folder:
        os.chmod(folder, 0o755)
        os.chdir(folder)
        make("comp", 0o770)
        for file in FILES:
            make(file, 0o644)
        case()
