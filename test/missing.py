#!/usr/bin/env python3
"""Has strace answer "doesn't exist" to the survey's calls, as a failed automount or a share might.
Nothing is really removed."""
import itertools
import os
import re
import shutil
import subprocess
import sys

from helpers import fresh_folder, run, skip, touch

OPENS, EXAMINES = "openat,openat2", "newfstatat,statx"


def survey(faults, *options):
    return run("comp", "--all", *options, under=["strace", "-f", "-o", "trace", *faults], text=True)


def not_surveyed(result):
    return re.findall(f"^  {re.escape(os.getcwd())}/(.*?): ", result.stdout, re.M)


def by_name():
    touch("comp/pay/1.csv")
    for path, calls, options in [("comp/pay", OPENS, []), ("comp/pay", EXAMINES, []),
                                 ("comp/pay/1.csv", EXAMINES, []),
                                 ("comp/pay/1.csv", OPENS, ["--team=62000", "--regroup=62000"])]:
        result = survey(["-P", os.path.basename(path), f"--inject={calls}:error=ENOENT"], *options)
        assert (result.returncode, not_surveyed(result)) == (3, [path]), result


def check_any_call(calls, files, endings):
    """Tries each call in turn. The report has to be the true one, or else each file that it lacks
    has to be under "Not surveyed", itself or by a folder above it."""
    truth = survey([])
    assert truth.returncode == 1, truth
    with open("trace") as trace:
        made = re.findall(r"^\d+ +(\w+)\(", trace.read(), re.M)

    codes = set()
    for call, ending in itertools.product(calls.split(","), endings):
        for number in range(1, made.count(call) + 1):
            result = survey([f"--inject={call}:error=ENOENT:when={number}{ending}"])
            codes.add(result.returncode)
            if result.returncode == 3:
                listed = tuple(f"{path}/" for path in not_surveyed(result))
                assert all(f"/{file}  (" in result.stdout or f"{file}/".startswith(listed)
                           for file in files), (call, number, result)
            elif result.returncode == 2:
                assert result.stderr and not result.stdout, (call, number, result)
            elif "the list of mounts" in result.stdout:
                assert f" {len(files)}  with unknown" in result.stdout, (call, number, result)
            else:
                assert (result.returncode, result.stdout) == (1, truth.stdout), (call, number, result)
    assert 3 in codes


def at_any_call():
    touch(*(files := ["comp/a/b/1.csv", "comp/a/2.csv", "comp/3.csv", "comp/z/4.csv"]))
    os.symlink("3.csv", "comp/link")
    check_any_call(f"{OPENS},{EXAMINES},getdents64", files, ["", "+"])


def in_a_deep_tree():
    """The walk can't keep this many folders open, so it opens some again on its way back up."""
    touch(*(files := [f"comp/{'a/' * depth}z.csv" for depth in range(0, 80, 4)]))
    check_any_call(OPENS, files, [""])


if not shutil.which("strace") or subprocess.run(["strace", "true"], capture_output=True).returncode:
    skip("this needs strace")
    sys.exit(0)

os.umask(0o022)
for case in [by_name, at_any_call, in_a_deep_tree]:
    with fresh_folder(0o700):
        case()
