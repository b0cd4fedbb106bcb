#!/usr/bin/env python3
"""Surveys real trees with --regroup, runs the script, and checks the modes and the groups after."""
import os
import re
import shutil

import kernel
from helpers import ANN, ANNS, BOB, BOBS, TEAM, fresh_folder, make, relabel, run, set_acl
from running import interrupted, made_up_id, run_script

REGROUP = ["--regroup", str(TEAM)]
BOBS_OWN = ["--private", f"{BOB}:{BOB}"]


def state(path):
    found = os.lstat(path)
    return found.st_mode & 0o7777, found.st_gid


def survey(*options):
    return run("comp", "--team", str(TEAM), *options)


def plan(*options):
    """Returns each change's path and comment, and how many files that leaves safe."""
    report = survey(*options).stdout.decode().replace(f"{os.getcwd()}/comp/", "")
    changes = dict(re.findall(r"^  ch.* (\S+)  # (.*)$", report, re.M))
    return changes, re.search(r"That leaves (\d+ of \d+)", report)[1]


def left_open(*options):
    report = survey(*REGROUP, *options).stdout.decode().replace(f"{os.getcwd()}/comp/", "")
    return dict(line.strip().split(": ") for line in report.partition("Left open:\n")[2].splitlines())


def script(*options):
    return survey(*REGROUP, *options, "--script").stdout


def members_folders():
    make("comp/offer.csv", 0o644, ANNS)
    make("comp/ann", 0o755, ANNS)
    make("comp/ann/1.csv", 0o644, ANNS)
    make("comp/ann/2.csv", 0o644, ANNS)
    make("comp/bands", 0o2775)
    make("comp/bands/b.csv", 0o644, ANNS)
    assert plan() == ({"bands": "2775 to 2770"}, "1 of 4") and b"--regroup" in survey().stdout
    assert plan(*REGROUP) == ({
        "bands": "2775 to 2770",
        "ann": "755 to 750, group 61001 to 62000",
        "offer.csv": "644 to 640, group 61001 to 62000",
    }, "4 of 4")

    assert b"/comp/ann  755 to 750, group 61001 to 62000 " in script()
    assert run_script(script()) == (0, []) and survey().returncode == 0
    assert [state(f"comp/{name}") for name in ["bands", "ann", "offer.csv", "ann/1.csv"]] == [
        (0o2770, TEAM), (0o750, TEAM), (0o640, TEAM), (0o644, ANN)]


def private_group():
    make("comp/bob", 0o775, BOBS)
    make("comp/bob/3.csv", 0o664, BOBS)
    assert plan(*REGROUP) == plan(*REGROUP, "--private", "61003:61002") == ({}, "0 of 1")
    [(path, reason)] = left_open().items()
    assert path == "bob" and reason.endswith("add --private 61002:61002")
    assert left_open("--private", "61003:61002")["bob"].endswith("user 61003, who isn't its owner")
    assert plan(*REGROUP, *BOBS_OWN) == ({"bob": "775 to 750, group 61002 to 62000"}, "1 of 1")
    assert run_script(script(*BOBS_OWN)) == (0, []) and state("comp/bob") == (0o750, TEAM)


def never_regrouped():
    for name, mode in [("a", 0o755), ("b", 0o2755), ("c", 0o705)]:
        make(f"comp/{name}", mode, ANNS)
        make(f"comp/{name}/x.csv", 0o644, ANNS)
    set_acl("comp/a", users=[(61009, 5)])
    comment = "644 to 640, group 61001 to 62000"
    assert plan(*REGROUP) == ({f"{name}/x.csv": comment for name in "abc"}, "3 of 3")
    assert left_open() == {}

    set_acl("comp/b/x.csv", users=[(61009, 4)])
    assert plan(*REGROUP) == ({f"{name}/x.csv": comment for name in "ac"}, "2 of 3")
    assert left_open() == {"b": "it's setgid"}


def default_acl():
    make("comp/ann", 0o755, ANNS)
    make("comp/ann/1.csv", 0o664, ANNS)
    set_acl("comp/ann", users=[(61009, 5)], kind="default")
    assert plan(*REGROUP) == ({}, "0 of 1") and left_open() == {"ann": "it has an ACL"}


def member_outside_the_group():
    make("comp/ann", 0o755, ANNS)
    make("comp/ann/1.csv", 0o644, ANNS)
    member = ["--member", "61005"]
    assert plan(*REGROUP, *member) == ({"ann": "755 to 750, group 61001 to 62000"}, "1 of 1")

    set_acl("comp", users=[(61005, 5)])
    assert plan(*REGROUP, *member) == ({}, "0 of 1")
    assert left_open(*member) == {
        "ann": "someone on the team may need it without being in group 62000"}


def complaint(name, reason):
    return 1, [f"'{os.getcwd()}/comp/{name}': {reason}"]


def rights_of_people(path):
    """Asks the kernel about a twin of the item, for everyone but its owner."""
    mode, group = state(path)
    make(twin := f"twin {os.path.basename(path)}", mode, ANNS)
    rights = {}
    for groups in [(), (TEAM,), (BOB,), (TEAM, BOB)]:
        permissions = {"mode": mode, "user": 1, "group": group, "acl": None}
        kernel.label(twin, permissions, {"user": 2, "groups": groups})
        [rights[groups]] = kernel.rights([twin])
    os.rmdir(twin) if os.path.isdir(twin) else os.remove(twin)
    return rights


def bobs_items():
    """Yields a folder and then a file, each alone in the plan, with their modes at each stage."""
    make("comp/bob", 0o775, BOBS)
    make("comp/bob/3.csv", 0o664, BOBS)
    yield "bob", 0o775, 0o755, 0o750
    shutil.rmtree("comp/bob")
    make("comp/4.csv", 0o664, BOBS)
    yield "4.csv", 0o664, 0o644, 0o640


def stopped_anywhere():
    for name, before, halfway, after in bobs_items():
        path, saved, stages = f"comp/{name}", script(*BOBS_OWN), set()
        had = rights_of_people(path)
        for _ in interrupted(saved, "kill -KILL $$"):
            stages.add(state(path))
            rights = rights_of_people(path)
            assert rights[(TEAM,)] == before & 7 == had[(TEAM,)], state(path)
            assert all(rights[groups] & ~had[groups] == 0 for groups in had), state(path)
            assert run_script(saved) == (0, []) and state(path) == (after, TEAM)
            relabel(path, before, BOBS)
        assert stages == {(before, BOB), (halfway, BOB), (halfway, TEAM), (after, TEAM)}


def changed_since_the_survey():
    for name, before, halfway, after in bobs_items():
        path, saved = f"comp/{name}", script(*BOBS_OWN)
        for mode, group, reason in [
            (after, BOB, f"its mode has changed to {after:o}"),
            (before | 0o2000, BOB, f"its mode has changed to 2{before:o}"),
            (before, TEAM, "its group has changed"),
            (halfway, ANN, "its group has changed"),
            (after, ANN, "its group has changed"),
        ]:
            relabel(path, mode, (BOB, group))
            assert run_script(saved) == complaint(name, f"skipped, as {reason}")
            assert state(path) == (mode, group)

        relabel(path, before, BOBS)
        set_acl(path, users=[(61009, 0)])
        assert run_script(saved) == complaint(name, "skipped, as it now has an ACL")
        os.chown(path, ANN, -1)
        assert run_script(saved) == complaint(name, "skipped, as its owner has changed")
        assert state(path) == (before, BOB)


def step_that_misses():
    """No step is taken unless the one before it worked."""
    make("comp/4.csv", 0o664, BOBS)
    saved = script(*BOBS_OWN)
    for fakes, left, reason in [
        ({"chmod": "true"}, (0o664, BOB),
         "chmod left it with mode 664 and group 61002, and not mode 644 and group 61002"),
        ({"chgrp": "echo 'chgrp: x: Over quota' >&2; false"}, (0o644, BOB), "chgrp failed: Over quota"),
        ({"chgrp": "true"}, (0o644, BOB),
         "chgrp left it with mode 644 and group 61002, and not mode 644 and group 62000"),
        ({"chmod": "true"}, (0o644, TEAM),
         "chmod left it with mode 644 and group 62000, and not mode 640 and group 62000"),
    ]:
        assert run_script(saved, **fakes) == complaint("4.csv", reason)
        assert state("comp/4.csv") == left


def who_runs_it():
    make("comp/ann", 0o755, ANNS)
    make("comp/ann/1.csv", 0o644, ANNS)
    saved = script("--member", "61005")
    refusal = "skipped, as only root, or its owner 61001 if in group 62000, can regroup it"
    for user, groups in [(ANN, [ANN]), (ANN, [f"1{TEAM}", f"{TEAM}1"]), (BOB, [BOB, TEAM])]:
        assert run_script(saved, id=made_up_id(user, groups)) == complaint("ann", refusal)
        assert state("comp/ann") == (0o755, ANN)

    assert run_script(saved, id=made_up_id(ANN, [ANN, TEAM])) == (0, [])
    assert state("comp/ann") == (0o750, TEAM)
    assert run_script(saved, id=made_up_id(BOB, [BOB])) == (0, [])


def hostile_names():
    """The report's lines do the same as the script, whatever the names."""
    names = [b"-rf", b"a b", b"it's", b"$(touch ran)", b"x\ntouch ran\n", b"\xff'; touch ran; '",
             b"\x1b[2J\\", b"*", b"# x", b"a && touch ran"]
    paths = [os.fsdecode(b"comp/" + name + ending) for name in names for ending in [b"", b".csv"]]
    for path in paths:
        make(path, 0o775, BOBS)
        if os.path.isdir(path):
            make(f"{path}/pay.csv", 0o644, ANNS)

    report = survey(*REGROUP, *BOBS_OWN).stdout
    for commands in [script(*BOBS_OWN), b"\n".join(re.findall(rb"^  ch.*", report, re.M))]:
        assert run_script(commands) == (0, []) and not os.path.exists("ran")
        for path in paths:
            assert state(path) == (0o750, TEAM)
            relabel(path, 0o775, BOBS)


kernel.skip_unless_available()
for case in [members_folders, private_group, never_regrouped, default_acl,
             member_outside_the_group, stopped_anywhere, changed_since_the_survey,
             step_that_misses, who_runs_it, hostile_names]:
    with fresh_folder():
        make("comp", 0o770)
        case()
