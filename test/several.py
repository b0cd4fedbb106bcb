#!/usr/bin/env python3
"""Surveys two real folders that are side by side, `comp` and `exports`, in either order."""
import os

import kernel
from helpers import ANNS, TEAM, make, run
from running import run_script
from side_by_side import in_either_order, script, section, survey


def hard_link(both):
    make("comp/pay", 0o750)
    make("comp/pay/2027.csv", 0o644)
    os.link("comp/pay/2027.csv", "exports/bank.csv")
    assert survey("comp")[:2] == (1, [0, 0, 0, 1])

    code, tally, report = survey(*both)
    assert (code, tally) == (1, [0, 1, 0, 0])
    assert report.startswith(f"Survey of {both[0]}, {both[1]}: 1 sensitive file\n")
    assert section(report, "Files with fewer") == [
        "        1  exports/bank.csv  (only barrier: exports)",
        "           also comp/pay/2027.csv  (2 barriers)"]
    assert section(report, "Folders whose") == ["        1  exports  (mode 770)"]
    first_name = {"comp": "comp/pay/2027.csv", "exports": "exports/bank.csv"}[both[0]]
    assert section(report, "Plan") == [f"  chmod o-rwx {first_name}  # 644 to 640"]
    assert "That leaves 1 of 1 " in report
    assert run_script(script(*both)) == (0, []) and survey(*both)[0] == 0


def symbolic_link(both):
    make("comp/1.csv", 0o640)
    make("exports/2.csv", 0o640)
    os.symlink("../exports", "comp/out")
    assert survey("comp")[0] == 3
    assert survey(*both)[:2] == (0, [0, 0, 2, 0])

    make("exports2", 0o770)
    os.symlink("../exports2", "exports/more")
    code, _, report = survey(*both)
    assert code == 3
    assert section(report, "Not surveyed") == ["  exports/more: leads outside the tree, to exports2"]


def regrouping(both):
    make("comp/ann", 0o755, ANNS)
    make("comp/ann/1.csv", 0o644, ANNS)
    os.chmod("exports", 0o755)
    make("exports/2.csv", 0o644)
    make("exports/3.csv", 0o644)
    arguments = [*both, "--regroup", str(TEAM)]
    code, tally, report = survey(*arguments)
    assert (code, tally) == (1, [2, 1, 0, 0])
    assert sorted(section(report, "Plan")) == [
        "  chgrp +62000 comp/ann && chmod o-rwx comp/ann  # 755 to 750, group 61001 to 62000",
        "  chmod o-rwx exports  # 755 to 750",
        "  chmod o-rwx exports/2.csv  # 644 to 640",
        "  chmod o-rwx exports/3.csv  # 644 to 640"]
    assert "That leaves 3 of 3 " in report
    assert run_script(script(*arguments)) == (0, []) and survey(*both)[0] == 0


def left_open_is_in_the_tree(both):
    """`far` is met after one of the folders, but it's above the other."""
    make("far", 0o775, ANNS)
    make("far/old", 0o775, ANNS)
    make("far/old/1.csv", 0o640)
    report = survey(both[0], "far/old", both[1], "--regroup", str(TEAM))[2]
    assert [line.split(":")[0] for line in section(report, "Left open")] == ["  far/old"]


def inner_folder_that_cannot_be_entered(both):
    """Alone it's an error, and inside `comp` a gap. The order mustn't decide between the two."""
    make("comp/pay", 0o600)
    make("comp/pay/1.csv", 0o640)
    folders = ["comp/pay" if name == "exports" else name for name in both]
    result = run(*folders, preexec_fn=kernel.give_up_capabilities)
    assert (result.returncode, result.stdout) == (2, b"") and b"comp/pay" in result.stderr, result


kernel.skip_unless_available()
in_either_order(hard_link, symbolic_link, regrouping, left_open_is_in_the_tree,
                inner_folder_that_cannot_be_entered)
