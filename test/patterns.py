#!/usr/bin/env python3
"""Checks what --sensitive picks in two real folders, by name and through symbolic links."""
import os

import kernel
from helpers import make, run
from side_by_side import in_either_order, section, survey


def by_name(both):
    make("comp/1.csv", 0o640)
    make("exports/notes.txt", 0o644)
    assert survey(*both, "--sensitive", "*.csv")[:2] == (0, [0, 0, 1, 0])
    assert survey(*both, "--sensitive", "*.csv", "--sensitive", "/notes.txt")[:2] == (1, [0, 1, 1, 0])


def matching_link_to_a_file(both):
    os.chmod("comp", 0o750)
    os.chmod("exports", 0o755)
    make("comp/1.csv", 0o640)
    make("exports/bank.dat", 0o644)
    make("exports/notes.txt", 0o644)
    os.symlink("../exports/bank.dat", "comp/bank.csv")
    assert survey("comp", "--sensitive", "*.csv")[0] == 3

    code, tally, report = survey(*both, "--sensitive", "*.csv")
    assert (code, tally) == (1, [1, 0, 1, 0]), report
    assert section(report, "Files with fewer") == ["        0  exports/bank.dat  (no barrier)"]
    assert section(report, "Plan") == ["  chmod o-rwx exports  # 755 to 750",
                                       "  chmod o-rwx exports/bank.dat  # 644 to 640"]
    assert "That leaves 2 of 2 " in report
    assert survey(*both, "--sensitive", "bank.csv")[:2] == (1, [1, 0, 0, 0])


def matching_link_to_a_folder(both):
    os.chmod("comp", 0o750)
    os.chmod("exports", 0o755)
    make("comp/payroll", 0o750)
    make("comp/payroll/1.csv", 0o640)
    for path in ["comp/notes.txt", "comp/other.txt", "exports/bank.dat"]:
        make(path, 0o644)
    os.symlink("../../exports", "comp/payroll/out")
    os.symlink("../comp/payroll", "exports/back")
    os.symlink("../comp/notes.txt", "exports/more")
    for pattern in ["payroll/", "out/"]:
        code, tally, report = survey(*both, "--sensitive", pattern, "--all")
        assert (code, tally) == (1, [1, 1, 1, 0]), report
        assert section(report, "Files with fewer") == [
            "        0  exports/bank.dat  (no barrier)",
            "        1  comp/notes.txt  (only barrier: comp)"]
        assert section(report, "Files with two") == ["        3  comp/payroll/1.csv  (3 barriers)"]

    assert survey(*both, "--sensitive", "out/*.dat")[0] == 2


def link_to_a_matching_name(both):
    os.chmod("comp", 0o750)
    os.chmod("exports", 0o755)
    make("comp/1.csv", 0o640)
    make("exports/2027.csv", 0o644)
    make("exports/notes.txt", 0o644)
    os.symlink("../exports/2027.csv", "comp/latest")
    os.symlink("../exports/notes.txt", "comp/help")
    code, _, report = survey("comp", "--sensitive", "*.csv")
    assert code == 3 and section(report, "Not surveyed") == [
        "  comp/latest: leads outside the tree, to exports/2027.csv"]
    assert survey(*both, "--sensitive", "*.csv")[:2] == (1, [1, 0, 1, 0])


def link_that_matches_by_its_targets_name_alone(both):
    """Adding the target's folder settles the link, and mustn't lose the file."""
    os.chmod("comp", 0o750)
    os.chmod("exports", 0o755)
    make("comp/pay", 0o755)
    make("exports/2027.csv", 0o644)
    make("exports/notes.txt", 0o644)
    os.symlink("../../exports/2027.csv", "comp/pay/latest")
    code, tally, report = survey("comp", "--sensitive", "pay/*.csv")
    assert (code, tally) == (3, [0, 0, 0, 0]) and section(report, "Not surveyed") == [
        "  comp/pay/latest: leads outside the tree, to exports/2027.csv"]
    assert survey(*both, "--sensitive", "pay/*.csv")[:2] == (1, [1, 0, 0, 0])


def only_a_link_to_an_outside_folder(both):
    os.chmod("comp", 0o750)
    os.chmod("exports", 0o755)
    make("exports/2027.csv", 0o644)
    make("exports/notes.txt", 0o644)
    os.symlink("../exports", "comp/payroll")
    result = run("comp", "--sensitive", "payroll/", text=True)
    assert (result.returncode, result.stdout) == (2, ""), result
    assert result.stderr.replace(f"{os.getcwd()}/", "") == (
        "one-mistake: --sensitive payroll/ matches no file that was found, "
        "but comp/payroll wasn't surveyed: leads outside the tree, to exports\n"), result
    assert survey(*both, "--sensitive", "payroll/")[:2] == (1, [2, 0, 0, 0])


kernel.skip_unless_available()
in_either_order(by_name, matching_link_to_a_file, matching_link_to_a_folder, link_to_a_matching_name,
                link_that_matches_by_its_targets_name_alone, only_a_link_to_an_outside_folder)
