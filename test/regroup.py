#!/usr/bin/env python3
"""Surveys real trees with --regroup, runs the script, and checks the modes and the groups after."""
import os
import re
import struct
import subprocess
import tempfile

import kernel
from running import run_script

TEAM, ANN, BOB = 62000, 61001, 61002
REGROUP = ["--regroup", str(TEAM)]
BOBS_OWN = ["--private", f"{BOB}:{BOB}"]


def make(path, mode, user=ANN, group=None):
    """Makes a file if the name has a dot in it, and else a folder."""
    open(path, "x").close() if "." in os.path.basename(path) else os.mkdir(path)
    os.chown(path, user, user if group is None else group)
    os.chmod(path, mode)


def state(path):
    found = os.lstat(path)
    return found.st_mode & 0o7777, found.st_gid


def survey(*options):
    command = [os.environ["PROGRAM"], "comp", "--team", str(TEAM), *options]
    return subprocess.run(command, capture_output=True, timeout=60)


def plan(*options):
    """Returns each change's path and comment, and how many files that leaves safe."""
    report = survey(*options).stdout.decode().replace(f"{os.getcwd()}/comp/", "")
    changes = dict(re.findall(r"^  ch.* (\S+)  # (.*)$", report, re.M))
    return changes, re.search(r"That leaves (\d+ of \d+)", report)[1]


def left_open(*options):
    report = survey(*REGROUP, *options).stdout.decode().replace(f"{os.getcwd()}/comp/", "")
    return dict(line.strip().split(": ") for line in report.partition("Left open:\n")[2].splitlines())


def add_acl(path, user, rights, kind="access"):
    """Gives the user these rights, and leaves the mode as it is."""
    mode, no_id = state(path)[0], 0xFFFFFFFF
    entries = [(1, mode >> 6 & 7, no_id), (2, rights, user), (4, mode >> 3 & 7, no_id),
               (16, mode >> 3 & 7, no_id), (32, mode & 7, no_id)]
    stored = struct.pack("<I", 2) + b"".join(struct.pack("<HHI", *entry) for entry in entries)
    os.setxattr(path, f"system.posix_acl_{kind}", stored)


def script(*options):
    return survey(*REGROUP, *options, "--script").stdout


def members_folders():
    make("comp/offer.csv", 0o644)
    make("comp/ann", 0o755)
    make("comp/ann/1.csv", 0o644)
    make("comp/ann/2.csv", 0o644)
    make("comp/bands", 0o2775, 0, TEAM)
    make("comp/bands/b.csv", 0o644)
    assert plan() == ({"bands": "2775 to 2770"}, "1 of 4") and b"--regroup" in survey().stdout
    assert plan(*REGROUP) == ({
        "bands": "2775 to 2770",
        "ann": "755 to 750, group 61001 to 62000",
        "offer.csv": "644 to 640, group 61001 to 62000",
    }, "4 of 4")

    assert b"/comp/ann  755 to 750, group 61001 to 62000 " in script()
    assert run_script(script()) == (0, []) and survey().returncode == 0
    assert [state(f"comp/{name}") for name in ["bands", "ann", "offer.csv", "ann/1.csv"]] == [
        (0o2770, TEAM), (0o750, TEAM), (0o640, TEAM), (0o644, ANN)]


def private_group():
    make("comp/bob", 0o775, BOB)
    make("comp/bob/3.csv", 0o664, BOB)
    assert plan(*REGROUP) == plan(*REGROUP, "--private", "61003:61002") == ({}, "0 of 1")
    [(path, reason)] = left_open().items()
    assert path == "bob" and reason.endswith("add --private 61002:61002")
    assert left_open("--private", "61003:61002")["bob"].endswith("user 61003, who isn't its owner")
    assert plan(*REGROUP, *BOBS_OWN) == ({"bob": "775 to 750, group 61002 to 62000"}, "1 of 1")
    assert run_script(script(*BOBS_OWN)) == (0, []) and state("comp/bob") == (0o750, TEAM)


def never_regrouped():
    for name, mode in [("a", 0o755), ("b", 0o2755), ("c", 0o705)]:
        make(f"comp/{name}", mode)
        make(f"comp/{name}/x.csv", 0o644)
    add_acl("comp/a", 61009, 5)
    comment = "644 to 640, group 61001 to 62000"
    assert plan(*REGROUP) == ({f"{name}/x.csv": comment for name in "abc"}, "3 of 3")
    assert left_open() == {}

    add_acl("comp/b/x.csv", 61009, 4)
    assert plan(*REGROUP) == ({f"{name}/x.csv": comment for name in "ac"}, "2 of 3")
    assert left_open() == {"b": "it's setgid"}


def default_acl():
    make("comp/ann", 0o755)
    make("comp/ann/1.csv", 0o664)
    add_acl("comp/ann", 61009, 5, "default")
    assert plan(*REGROUP) == ({}, "0 of 1") and left_open() == {"ann": "it has an ACL"}


def member_outside_the_group():
    make("comp/ann", 0o755)
    make("comp/ann/1.csv", 0o644)
    member = ["--member", "61005"]
    assert plan(*REGROUP, *member) == ({"ann": "755 to 750, group 61001 to 62000"}, "1 of 1")

    add_acl("comp", 61005, 5)
    assert plan(*REGROUP, *member) == ({}, "0 of 1")
    assert left_open(*member) == {
        "ann": "someone on the team may need it without being in group 62000"}


kernel.skip_unless_available()
for case in [members_folders, private_group, never_regrouped, default_acl,
             member_outside_the_group]:
    # Unlike the working folder, /tmp has no closed folder above it to add to the counts.
    with tempfile.TemporaryDirectory(dir="/tmp") as folder:
        os.chmod(folder, 0o755)
        os.chdir(folder)
        make("comp", 0o770, 0, TEAM)
        case()
