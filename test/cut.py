#!/usr/bin/env python3
"""Runs scripts that were cut short, as by a full disk or a dropped connection."""
import os
import re
import subprocess
import tempfile

import kernel
from running import run_script

TEAM, OTHER_GROUP = 62000, 61001
FILES = ["comp/1.csv", "comp/2.csv", "comp/3.csv"]


def make(path, mode, group=TEAM):
    """Makes a file if the name has a dot in it, and else a folder."""
    open(path, "x").close() if "." in path else os.mkdir(path)
    os.chown(path, 0, group)
    os.chmod(path, mode)


def modes():
    return [os.lstat(path).st_mode & 0o7777 for path in FILES]


def script(*options):
    command = [os.environ["PROGRAM"], "comp", f"--team={TEAM}", "--script", *options]
    return subprocess.run(command, capture_output=True, timeout=60).stdout


def after_the_first_change():
    whole = script()
    code, lines = run_script(whole[:whole.index(b"\n", whole.index(b"/1.csv")) + 1])
    assert code != 0 and lines and modes() == [0o644] * 3, (code, lines, modes())
    assert run_script(whole) == (0, []) and modes() == [0o640] * 3


def from_a_file(text):
    with open("plan.sh", "wb") as file:
        file.write(text)
    return subprocess.run(["bash", "plan.sh"], capture_output=True, timeout=60)


def piped(text):
    return subprocess.run(["bash"], input=text, capture_output=True, timeout=60)


def check_cuts(whole, run, start):
    """Only the final newline can be lost without a complaint."""
    for size in range(start, len(whole) - 1):
        result = run(whole[:size])
        assert result.returncode != 0 and result.stderr and modes() == [0o644] * 3, whole[:size][-80:]
    result = run(whole[:-1])
    assert (result.returncode, result.stderr, modes()) == (0, b"", [0o640] * 3), result


def at_any_byte():
    whole = script()
    check_cuts(whole, from_a_file, re.search(rb"^[^#\n]", whole, re.M).end())


def at_any_byte_with_regroupings_and_odd_names():
    """No name can pass for the script's end. What comes before the regroupings was tried above."""
    for name in ["}", "a\n}\n", "a\nEND\n}\n", "'; }; '"]:
        make(f"comp/{name}.csv", 0o644, OTHER_GROUP)
    whole = script(f"--regroup={TEAM}")
    check_cuts(whole, piped, whole.index(b"checked_regroup"))


def not_at_all_however_long():
    """bash overflows its stack on a block of this many commands. The extra ones are quick stand-ins."""
    whole = script()
    [line] = re.findall(rb"^checked_chmod .*/1.csv .*\n", whole, re.M)
    result = from_a_file(whole.replace(line, b"echo\n" * 200_000 + line))
    assert (result.returncode, len(result.stdout), modes()) == (0, 200_000, [0o640] * 3)


kernel.skip_unless_available()
for case in [after_the_first_change, at_any_byte, at_any_byte_with_regroupings_and_odd_names,
             not_at_all_however_long]:
    # Unlike the working folder, /tmp has no closed folder above it to add to the counts.
    with tempfile.TemporaryDirectory(dir="/tmp") as folder:
        os.chmod(folder, 0o755)
        os.chdir(folder)
        make("comp", 0o770)
        for file in FILES:
            make(file, 0o644)
        case()
