#!/usr/bin/env python3
"""Has strace answer "doesn't exist" to the survey's calls, as a failed automount or a share might.
Nothing is really removed."""
import os
import re
import shutil
import subprocess
import sys
import tempfile

OPENS, EXAMINES = "openat,openat2", "newfstatat,statx"


def make(*paths):
    for path in paths:
        os.makedirs(os.path.dirname(path), exist_ok=True)
        open(path, "x").close()


def survey(faults, *options):
    command = ["strace", "-f", "-o", "trace", *faults, os.environ["PROGRAM"], "comp", "--all", *options]
    return subprocess.run(command, capture_output=True, text=True, timeout=60)


def not_surveyed(result):
    return re.findall(f"^  {re.escape(os.getcwd())}/(.*?): ", result.stdout, re.M)


def by_name():
    make("comp/pay/1.csv")
    for path, calls, options in [("comp/pay", OPENS, []), ("comp/pay", EXAMINES, []),
                                 ("comp/pay/1.csv", EXAMINES, []),
                                 ("comp/pay/1.csv", OPENS, ["--team=62000", "--regroup=62000"])]:
        result = survey(["-P", os.path.basename(path), f"--inject={calls}:error=ENOENT"], *options)
        assert (result.returncode, not_surveyed(result)) == (3, [path]), result


if not shutil.which("strace") or subprocess.run(["strace", "true"], capture_output=True).returncode:
    with open(os.environ["SKIP_FILE"], "w") as note:
        note.write("this needs strace")
    sys.exit(0)

os.umask(0o022)
for case in [by_name]:
    with tempfile.TemporaryDirectory(dir="/tmp") as folder:
        os.chdir(folder)
        case()
