"""Surveys two real folders, `comp` and `exports`. This is a helper of the other scripts."""
import os
import re

from helpers import TEAM, fresh_folder, make, run


def in_either_order(*cases):
    """Calls each case with new, empty folders, and their names in one order and then the other."""
    for case in cases:
        for order in [["comp", "exports"], ["exports", "comp"]]:
            with fresh_folder():
                make("comp", 0o770)
                make("exports", 0o770)
                case(order)


def survey(*arguments):
    """Returns the exit code, the four numbers of the tally, and the report with short paths."""
    result = run(*arguments, f"--team={TEAM}")
    report = result.stdout.decode().replace(f"{os.getcwd()}/", "")
    return result.returncode, [int(line.split()[0]) for line in report.splitlines()[1:5]], report


def script(*arguments):
    return run(*arguments, f"--team={TEAM}", "--script").stdout


def section(report, title):
    return re.search(f"^{title}.*:\n((?:  .*\n)*)", report, re.M)[1].splitlines()
