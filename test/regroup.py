#!/usr/bin/env python3
"""Surveys real trees with --regroup, runs the script, and checks the modes and the groups after."""
import os
import re
import subprocess
import tempfile

import kernel
from running import run_script

TEAM, ANN, BOB = 62000, 61001, 61002
REGROUP = ["--regroup", str(TEAM)]
BOBS_OWN = ["--private", f"{BOB}:{BOB}"]


def make(path, mode, user=ANN, group=None):
    """Makes a file if the name has a dot in it, and else a folder."""
    open(path, "x").close() if "." in os.path.basename(path) else os.mkdir(path)
    os.chown(path, user, user if group is None else group)
    os.chmod(path, mode)


def state(path):
    found = os.lstat(path)
    return found.st_mode & 0o7777, found.st_gid


def survey(*options):
    command = [os.environ["PROGRAM"], "comp", "--team", str(TEAM), *options]
    return subprocess.run(command, capture_output=True, timeout=60)


def plan(*options):
    """Returns each change's path and comment, and how many files that leaves safe."""
    report = survey(*options).stdout.decode().replace(f"{os.getcwd()}/comp/", "")
    changes = dict(re.findall(r"^  ch.* (\S+)  # (.*)$", report, re.M))
    return changes, re.search(r"That leaves (\d+ of \d+)", report)[1]


def script(*options):
    return survey(*REGROUP, *options, "--script").stdout


def members_folders():
    make("comp/offer.csv", 0o644)
    make("comp/ann", 0o755)
    make("comp/ann/1.csv", 0o644)
    make("comp/ann/2.csv", 0o644)
    make("comp/bands", 0o2775, 0, TEAM)
    make("comp/bands/b.csv", 0o644)
    assert plan() == ({"bands": "2775 to 2770"}, "1 of 4")
    assert plan(*REGROUP) == ({
        "bands": "2775 to 2770",
        "ann": "755 to 750, group 61001 to 62000",
        "offer.csv": "644 to 640, group 61001 to 62000",
    }, "4 of 4")

    assert b"/comp/ann  755 to 750, group 61001 to 62000 " in script()
    assert run_script(script()) == (0, []) and survey().returncode == 0
    assert [state(f"comp/{name}") for name in ["bands", "ann", "offer.csv", "ann/1.csv"]] == [
        (0o2770, TEAM), (0o750, TEAM), (0o640, TEAM), (0o644, ANN)]


def private_group():
    make("comp/bob", 0o775, BOB)
    make("comp/bob/3.csv", 0o664, BOB)
    assert plan(*REGROUP) == plan(*REGROUP, "--private", "61003:61002") == ({}, "0 of 1")
    assert plan(*REGROUP, *BOBS_OWN) == ({"bob": "775 to 750, group 61002 to 62000"}, "1 of 1")
    assert run_script(script(*BOBS_OWN)) == (0, []) and state("comp/bob") == (0o750, TEAM)


kernel.skip_unless_available()
for case in [members_folders, private_group]:
    # Unlike the working folder, /tmp has no closed folder above it to add to the counts.
    with tempfile.TemporaryDirectory(dir="/tmp") as folder:
        os.chmod(folder, 0o755)
        os.chdir(folder)
        make("comp", 0o770, 0, TEAM)
        case()
