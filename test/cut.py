#!/usr/bin/env python3
"""Runs scripts that were cut short, as by a full disk or a dropped connection."""
import re
import subprocess

import kernel
from helpers import ANN, TEAM, fresh_folder, make, mode_of, run
from running import run_script

FILES = ["comp/1.csv", "comp/2.csv", "comp/3.csv"]


def modes():
    return [mode_of(path) for path in FILES]


def script(*options):
    return run("comp", f"--team={TEAM}", "--script", *options).stdout


def after_the_first_change():
    whole = script()
    code, lines = run_script(whole[:whole.index(b"\n", whole.index(b"/1.csv")) + 1])
    assert code != 0 and lines and modes() == [0o644] * 3, (code, lines, modes())
    assert run_script(whole) == (0, []) and modes() == [0o640] * 3


def from_a_file(text):
    with open("plan.sh", "wb") as file:
        file.write(text)
    return subprocess.run(["bash", "plan.sh"], capture_output=True, timeout=60)


def piped(text):
    return subprocess.run(["bash"], input=text, capture_output=True, timeout=60)


def check_cuts(whole, run_bash, start):
    """Only the final newline can be lost without a complaint."""
    for size in range(start, len(whole) - 1):
        result = run_bash(whole[:size])
        assert result.returncode != 0 and result.stderr and modes() == [0o644] * 3, whole[:size][-80:]
    result = run_bash(whole[:-1])
    assert (result.returncode, result.stderr, modes()) == (0, b"", [0o640] * 3), result


def at_any_byte():
    whole = script()
    check_cuts(whole, from_a_file, re.search(rb"^[^#\n]", whole, re.M).end())


def at_any_byte_with_regroupings_and_odd_names():
    """No name can pass for the script's end. What comes before the regroupings was tried above."""
    for name in ["}", "a\n}\n", "a\nEND\n}\n", "'; }; '"]:
        make(f"comp/{name}.csv", 0o644, (0, ANN))
    whole = script(f"--regroup={TEAM}")
    check_cuts(whole, piped, whole.index(b"checked_regroup"))


def not_at_all_however_long():
    """bash overflows its stack on a block of this many commands. The extra ones are quick stand-ins."""
    whole = script()
    [line] = re.findall(rb"^checked_chmod .*/1.csv .*\n", whole, re.M)
    result = from_a_file(whole.replace(line, b"echo\n" * 200_000 + line))
    assert (result.returncode, len(result.stdout), modes()) == (0, 200_000, [0o640] * 3)


kernel.skip_unless_available()
for case in [after_the_first_change, at_any_byte, at_any_byte_with_regroupings_and_odd_names,
             not_at_all_however_long]:
    with fresh_folder():
        make("comp", 0o770)
        for file in FILES:
            make(file, 0o644)
        case()
