#!/usr/bin/env python3
"""Surveys real trees with --regroup, runs the script, and checks the modes and the groups after."""
import os
import re
import shutil
import struct
import subprocess
import tempfile

import kernel
from running import interrupted, run_script

TEAM, ANN, BOB = 62000, 61001, 61002
REGROUP = ["--regroup", str(TEAM)]
BOBS_OWN = ["--private", f"{BOB}:{BOB}"]


def make(path, mode, user=ANN, group=None):
    """Makes a file if the name has a dot in it, and else a folder."""
    open(path, "x").close() if "." in os.path.basename(path) else os.mkdir(path)
    os.chown(path, user, user if group is None else group)
    os.chmod(path, mode)


def state(path):
    found = os.lstat(path)
    return found.st_mode & 0o7777, found.st_gid


def survey(*options):
    command = [os.environ["PROGRAM"], "comp", "--team", str(TEAM), *options]
    return subprocess.run(command, capture_output=True, timeout=60)


def plan(*options):
    """Returns each change's path and comment, and how many files that leaves safe."""
    report = survey(*options).stdout.decode().replace(f"{os.getcwd()}/comp/", "")
    changes = dict(re.findall(r"^  ch.* (\S+)  # (.*)$", report, re.M))
    return changes, re.search(r"That leaves (\d+ of \d+)", report)[1]


def left_open(*options):
    report = survey(*REGROUP, *options).stdout.decode().replace(f"{os.getcwd()}/comp/", "")
    return dict(line.strip().split(": ") for line in report.partition("Left open:\n")[2].splitlines())


def add_acl(path, user, rights, kind="access"):
    """Gives the user these rights, and leaves the mode as it is."""
    mode, no_id = state(path)[0], 0xFFFFFFFF
    entries = [(1, mode >> 6 & 7, no_id), (2, rights, user), (4, mode >> 3 & 7, no_id),
               (16, mode >> 3 & 7, no_id), (32, mode & 7, no_id)]
    stored = struct.pack("<I", 2) + b"".join(struct.pack("<HHI", *entry) for entry in entries)
    os.setxattr(path, f"system.posix_acl_{kind}", stored)


def script(*options):
    return survey(*REGROUP, *options, "--script").stdout


def members_folders():
    make("comp/offer.csv", 0o644)
    make("comp/ann", 0o755)
    make("comp/ann/1.csv", 0o644)
    make("comp/ann/2.csv", 0o644)
    make("comp/bands", 0o2775, 0, TEAM)
    make("comp/bands/b.csv", 0o644)
    assert plan() == ({"bands": "2775 to 2770"}, "1 of 4") and b"--regroup" in survey().stdout
    assert plan(*REGROUP) == ({
        "bands": "2775 to 2770",
        "ann": "755 to 750, group 61001 to 62000",
        "offer.csv": "644 to 640, group 61001 to 62000",
    }, "4 of 4")

    assert b"/comp/ann  755 to 750, group 61001 to 62000 " in script()
    assert run_script(script()) == (0, []) and survey().returncode == 0
    assert [state(f"comp/{name}") for name in ["bands", "ann", "offer.csv", "ann/1.csv"]] == [
        (0o2770, TEAM), (0o750, TEAM), (0o640, TEAM), (0o644, ANN)]


def private_group():
    make("comp/bob", 0o775, BOB)
    make("comp/bob/3.csv", 0o664, BOB)
    assert plan(*REGROUP) == plan(*REGROUP, "--private", "61003:61002") == ({}, "0 of 1")
    [(path, reason)] = left_open().items()
    assert path == "bob" and reason.endswith("add --private 61002:61002")
    assert left_open("--private", "61003:61002")["bob"].endswith("user 61003, who isn't its owner")
    assert plan(*REGROUP, *BOBS_OWN) == ({"bob": "775 to 750, group 61002 to 62000"}, "1 of 1")
    assert run_script(script(*BOBS_OWN)) == (0, []) and state("comp/bob") == (0o750, TEAM)


def never_regrouped():
    for name, mode in [("a", 0o755), ("b", 0o2755), ("c", 0o705)]:
        make(f"comp/{name}", mode)
        make(f"comp/{name}/x.csv", 0o644)
    add_acl("comp/a", 61009, 5)
    comment = "644 to 640, group 61001 to 62000"
    assert plan(*REGROUP) == ({f"{name}/x.csv": comment for name in "abc"}, "3 of 3")
    assert left_open() == {}

    add_acl("comp/b/x.csv", 61009, 4)
    assert plan(*REGROUP) == ({f"{name}/x.csv": comment for name in "ac"}, "2 of 3")
    assert left_open() == {"b": "it's setgid"}


def default_acl():
    make("comp/ann", 0o755)
    make("comp/ann/1.csv", 0o664)
    add_acl("comp/ann", 61009, 5, "default")
    assert plan(*REGROUP) == ({}, "0 of 1") and left_open() == {"ann": "it has an ACL"}


def member_outside_the_group():
    make("comp/ann", 0o755)
    make("comp/ann/1.csv", 0o644)
    member = ["--member", "61005"]
    assert plan(*REGROUP, *member) == ({"ann": "755 to 750, group 61001 to 62000"}, "1 of 1")

    add_acl("comp", 61005, 5)
    assert plan(*REGROUP, *member) == ({}, "0 of 1")
    assert left_open(*member) == {
        "ann": "someone on the team may need it without being in group 62000"}


def complaint(name, reason):
    return 1, [f"'{os.getcwd()}/comp/{name}': {reason}"]


def rights_of_people(path):
    """Asks the kernel about a twin of the item, for everyone but its owner."""
    mode, group = state(path)
    make(twin := f"twin {os.path.basename(path)}", mode)
    rights = {}
    for groups in [(), (TEAM,), (BOB,), (TEAM, BOB)]:
        permissions = {"mode": mode, "user": 1, "group": group, "acl": None}
        kernel.label(twin, permissions, {"user": 2, "groups": groups})
        [rights[groups]] = kernel.rights([twin])
    os.rmdir(twin) if os.path.isdir(twin) else os.remove(twin)
    return rights


def bobs_items():
    """Yields a folder and then a file, each alone in the plan, with their modes at each stage."""
    make("comp/bob", 0o775, BOB)
    make("comp/bob/3.csv", 0o664, BOB)
    yield "bob", 0o775, 0o755, 0o750
    shutil.rmtree("comp/bob")
    make("comp/4.csv", 0o664, BOB)
    yield "4.csv", 0o664, 0o644, 0o640


def reset(path, mode, group=BOB):
    os.chown(path, -1, group)
    os.chmod(path, mode)


def stopped_anywhere():
    for name, before, halfway, after in bobs_items():
        path, saved, stages = f"comp/{name}", script(*BOBS_OWN), set()
        had = rights_of_people(path)
        for _ in interrupted(saved, "kill -KILL $$"):
            stages.add(state(path))
            rights = rights_of_people(path)
            assert rights[(TEAM,)] == before & 7 == had[(TEAM,)], state(path)
            assert all(rights[groups] & ~had[groups] == 0 for groups in had), state(path)
            assert run_script(saved) == (0, []) and state(path) == (after, TEAM)
            reset(path, before)
        assert stages == {(before, BOB), (halfway, BOB), (halfway, TEAM), (after, TEAM)}


def swapped_anywhere():
    """Bob's secret has the same owner and group, so a chgrp would open it to the team."""
    for name, before, _, after in bobs_items():
        path, secret, saved = f"comp/{name}", f"secret-{name}", script(*BOBS_OWN)
        make(secret, before & 0o770, BOB)
        for swap in ["mv", "ln -sr"]:
            outcomes = set()
            reset(path, before)
            for code, lines in interrupted(saved, f"mv {path} aside; {swap} {secret} {path}"):
                os.remove(path) if os.path.islink(path) else os.rename(path, secret)
                os.rename("aside", path)
                assert state(secret) == (before & 0o770, BOB) and len(lines) == code, lines
                outcomes.add((code, state(path)))
                reset(path, before)
            assert outcomes == {(1, (before, BOB)), (1, (after, TEAM)), (0, (after, TEAM))}


def swapped_for_a_pipe():
    for name, *_ in bobs_items():
        swap = f'{shutil.which("stat")} "$@"; mv comp/{name} "aside {name}"; mkfifo comp/{name}'
        outcome = run_script(script(*BOBS_OWN), stat=swap)
        assert outcome == complaint(name, "skipped, as it can't be opened")
        os.remove(f"comp/{name}")
        os.rename(f"aside {name}", f"comp/{name}")


def changed_since_the_survey():
    for name, before, halfway, after in bobs_items():
        path, saved = f"comp/{name}", script(*BOBS_OWN)
        for mode, group, reason in [
            (after, BOB, f"its mode has changed to {after:o}"),
            (before | 0o2000, BOB, f"its mode has changed to 2{before:o}"),
            (before, TEAM, "its group has changed"),
            (halfway, ANN, "its group has changed"),
            (after, ANN, "its group has changed"),
        ]:
            reset(path, mode, group)
            assert run_script(saved) == complaint(name, f"skipped, as {reason}")
            assert state(path) == (mode, group)

        reset(path, before)
        add_acl(path, 61009, 0)
        assert run_script(saved) == complaint(name, "skipped, as it now has an ACL")
        os.chown(path, ANN, -1)
        assert run_script(saved) == complaint(name, "skipped, as its owner has changed")
        assert state(path) == (before, BOB)


def step_that_misses():
    """No step is taken unless the one before it worked."""
    make("comp/4.csv", 0o664, BOB)
    saved = script(*BOBS_OWN)
    for fakes, left, reason in [
        ({"chmod": "true"}, (0o664, BOB),
         "chmod left it with mode 664 and group 61002, and not mode 644 and group 61002"),
        ({"chgrp": "echo 'chgrp: x: Over quota' >&2; false"}, (0o644, BOB), "chgrp failed: Over quota"),
        ({"chgrp": "true"}, (0o644, BOB),
         "chgrp left it with mode 644 and group 61002, and not mode 644 and group 62000"),
        ({"chmod": "true"}, (0o644, TEAM),
         "chmod left it with mode 644 and group 62000, and not mode 640 and group 62000"),
    ]:
        assert run_script(saved, **fakes) == complaint("4.csv", reason)
        assert state("comp/4.csv") == left


def who_runs_it():
    make("comp/ann", 0o755)
    make("comp/ann/1.csv", 0o644)
    saved = script("--member", "61005")
    refusal = "skipped, as only root, or its owner 61001 if in group 62000, can regroup it"
    for user, groups in [(ANN, f"{ANN}"), (ANN, f"1{TEAM} {TEAM}1"), (BOB, f"{BOB} {TEAM}")]:
        assert run_script(saved, id=made_up_id(user, groups)) == complaint("ann", refusal)
        assert state("comp/ann") == (0o755, ANN)

    assert run_script(saved, id=made_up_id(ANN, f"{ANN} {TEAM}")) == (0, [])
    assert state("comp/ann") == (0o750, TEAM)
    assert run_script(saved, id=made_up_id(BOB, BOB)) == (0, [])


def made_up_id(user, groups):
    return f"case $1 in -u) echo {user};; -G) echo {groups};; *) false;; esac"


def hostile_names():
    """The report's lines do the same as the script, whatever the names."""
    names = [b"-rf", b"a b", b"it's", b"$(touch ran)", b"x\ntouch ran\n", b"\xff'; touch ran; '",
             b"\x1b[2J\\", b"*", b"# x", b"a && touch ran"]
    paths = [os.fsdecode(b"comp/" + name + ending) for name in names for ending in [b"", b".csv"]]
    for path in paths:
        make(path, 0o775, BOB)
        if os.path.isdir(path):
            make(f"{path}/pay.csv", 0o644)

    report = survey(*REGROUP, *BOBS_OWN).stdout
    for commands in [script(*BOBS_OWN), b"\n".join(re.findall(rb"^  ch.*", report, re.M))]:
        assert run_script(commands) == (0, []) and not os.path.exists("ran")
        for path in paths:
            assert state(path) == (0o750, TEAM)
            reset(path, 0o775)


kernel.skip_unless_available()
for case in [members_folders, private_group, never_regrouped, default_acl,
             member_outside_the_group, stopped_anywhere, swapped_anywhere, swapped_for_a_pipe,
             changed_since_the_survey, step_that_misses, who_runs_it, hostile_names]:
    # Unlike the working folder, /tmp has no closed folder above it to add to the counts.
    with tempfile.TemporaryDirectory(dir="/tmp") as folder:
        os.chmod(folder, 0o755)
        os.chdir(folder)
        make("comp", 0o770, 0, TEAM)
        case()
