#!/usr/bin/env python3
"""Swaps a planned item for another while the script runs. That other one is in no plan."""
import os
import shutil
import subprocess
import tempfile

import kernel
from running import run_script

TEAM, ANN = 62000, 61001
ITEMS = [("file", 0o664), ("file", 0o4775), ("folder", 0o775)]


def make(path, kind, mode, user, group):
    os.mkdir(path) if kind == "folder" else open(path, "x").close()
    os.chown(path, user, group)
    os.chmod(path, mode)


def state(path):
    found = os.lstat(path)
    return found.st_mode & 0o7777, found.st_uid, found.st_gid


def plan_for(kind, mode):
    """Returns a script that changes just comp/a."""
    make("comp", "folder", 0o770, 0, TEAM)
    make("comp/a", kind, mode, ANN, TEAM)
    if kind == "folder":
        make("comp/a/1.csv", "file", 0o644, ANN, ANN)
    command = [os.environ["PROGRAM"], "comp", f"--team={TEAM}", "--script"]
    return subprocess.run(command, capture_output=True, timeout=60).stdout


def in_the_middle_of_chmod(kind, mode):
    """Like the real one, this chmod reads a mode by the name that it's given, and then sets one."""
    saved = plan_for(kind, mode)
    make("secret", kind, 0o700 if kind == "folder" else 0o600, 0, TEAM)
    had = state("secret")
    for swap in ["ln -sr", "mv"]:
        chmod = (f'mode=$(stat -Lc %a "$2"); mv comp/a aside; {swap} secret comp/a; '
                 f'{shutil.which("chmod")} "${{mode%?}}0" "$2"')
        outcome = run_script(saved, chmod=chmod)
        os.remove("comp/a") if os.path.islink("comp/a") else os.rename("comp/a", "secret")
        os.rename("aside", "comp/a")
        assert state("secret") == had, f"secret became {state('secret')[0]:o}"
        assert outcome == (1, [f"'{os.getcwd()}/comp/a': it was moved or replaced during its chmod"])
        os.chmod("comp/a", mode)

    assert run_script(saved) == (0, []) and state("comp/a") == (mode & 0o7770, ANN, TEAM)


kernel.skip_unless_available()
for case in [in_the_middle_of_chmod]:
    for item in ITEMS:
        # Unlike the working folder, /tmp has no closed folder above it to add to the counts.
        with tempfile.TemporaryDirectory(dir="/tmp") as folder:
            os.chmod(folder, 0o755)
            os.chdir(folder)
            case(*item)
