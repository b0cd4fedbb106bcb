#!/usr/bin/env python3
"""Swaps a planned item for another while the script runs. That other one is in no plan."""
import ctypes
import multiprocessing
import os
import select
import shutil
import threading

import kernel
from helpers import ANN, ANNS, TEAM, fresh_folder, make, relabel, run
from running import interrupted, run_script

CLOSED = [("file", 0o664), ("file", 0o4775), ("folder", 0o775)]
REGROUPED = [("file", 0o664, ANN), ("folder", 0o775, ANN)]


def state(path):
    found = os.lstat(path)
    return found.st_mode & 0o7777, found.st_uid, found.st_gid


def plan_for(kind, mode, group=TEAM):
    """Returns a script that changes just comp/a. If that's in Ann's group, it's regrouped."""
    make("comp", 0o770)
    make("comp/a", mode, (ANN, group), is_folder=kind == "folder")
    if kind == "folder":
        make("comp/a/1.csv", 0o644, ANNS)
    options = [f"--regroup={TEAM}", f"--private={ANN}:{ANN}"] if group == ANN else []
    return run("comp", f"--team={TEAM}", "--script", *options).stdout


def swap_back(path, other):
    """Undoes a swap that moved the item to `aside`, and put the other or a link to it in its place."""
    os.remove(path) if os.path.islink(path) else os.rename(path, other)
    os.rename("aside", path)


def complaint(reason):
    return 1, [f"'{os.getcwd()}/comp/a': {reason}"]


def in_the_middle_of_chmod(kind, mode):
    """Like the real one, this chmod reads a mode by the name that it's given, and then sets one."""
    saved = plan_for(kind, mode)
    make("secret", 0o700 if kind == "folder" else 0o600, is_folder=kind == "folder")
    had = state("secret")
    for swap in ["ln -sr", "mv"]:
        chmod = (f'mode=$(stat -Lc %a "$2"); mv comp/a aside; {swap} secret comp/a; '
                 f'{shutil.which("chmod")} "${{mode%?}}0" "$2"')
        outcome = run_script(saved, chmod=chmod)
        swap_back("comp/a", "secret")
        assert state("secret") == had, f"secret became {state('secret')[0]:o}"
        assert outcome == complaint("it was moved or replaced during its chmod")
        os.chmod("comp/a", mode)

    assert run_script(saved) == (0, []) and state("comp/a") == (mode & 0o7770, ANN, TEAM)


def for_a_secret_in_the_old_group(kind, mode, group):
    """Ann's secret has the same owner and group, so a chgrp would open it to the team."""
    saved = plan_for(kind, mode, group)
    make("secret", mode & 0o770, ANNS, is_folder=kind == "folder")
    had, before = state("secret"), state("comp/a")
    after = 0o750 if kind == "folder" else 0o640, ANN, TEAM
    for swap in ["mv", "ln -sr"]:
        outcomes = set()
        for code, lines in interrupted(saved, f"mv comp/a aside; {swap} secret comp/a"):
            swap_back("comp/a", "secret")
            assert state("secret") == had and len(lines) == code, lines
            outcomes.add((code, state("comp/a")))
            relabel("comp/a", mode, ANNS)
        assert outcomes == {(1, before), (1, after), (0, after)}


def with_twin(kind, mode, group):
    """Only its inode tells other/a from comp/a, so any change that reaches it will show."""
    make("other", 0o770)
    make("other/a", mode, (ANN, group), is_folder=kind == "folder")
    return plan_for(kind, mode, group)


def check_and_reset(outcome, mode, group):
    """The twin is as it was. The planned item is finished, unless the script said otherwise."""
    code, lines = outcome
    assert state("other/a") == (mode, ANN, group), f"the twin was changed: {outcome}"
    assert code in [0, 1] and len(lines) == code, outcome
    assert code == 1 or (state("comp/a")[0] & 7, state("comp/a")[2]) == (0, TEAM), outcome
    relabel("comp/a", mode, (ANN, group))


def before_any_command(kind, mode, group=TEAM):
    saved = with_twin(kind, mode, group)
    for swap, path, twin in [("mv", "comp/a", "other/a"), ("ln -sr", "comp/a", "other/a"),
                             ("mv", "comp", "other")]:
        codes = set()
        for outcome in interrupted(saved, f"mv {path} aside; {swap} {twin} {path}"):
            swap_back(path, twin)
            check_and_reset(outcome, mode, group)
            codes.add(outcome[0])
        assert codes == {0, 1}


def for_a_pipe(kind, mode, group=TEAM):
    """The script doesn't wait at one. It doesn't open one that a link leads to, which could as well
    be a device."""
    saved = with_twin(kind, mode, group)
    os.mkfifo("pipe")
    watch, in_open = kernel.LIBC.inotify_init1(os.O_NONBLOCK), 0x20
    assert kernel.LIBC.inotify_add_watch(watch, b"pipe", in_open) > 0
    for swap in ["mkfifo", "ln -sr pipe"]:
        for outcome in interrupted(saved, f"mv comp/a aside; {swap} comp/a"):
            os.remove("comp/a")
            os.rename("aside", "comp/a")
            check_and_reset(outcome, mode, group)
    assert not select.select([watch], [], [], 0)[0], "the pipe was opened"


def for_a_pipe_after_the_first_check(kind, mode, group=TEAM):
    swap = f'{shutil.which("stat")} "$@"; mv comp/a aside; mkfifo comp/a'
    outcome = run_script(plan_for(kind, mode, group), stat=swap)
    assert outcome == complaint("skipped, as it can't be opened")


def all_the_time(kind, mode, group=TEAM):
    """This also reaches the instants inside a command, and a swap that's undone before a check."""
    saved = with_twin(kind, mode, group)
    os.symlink("../other/a", "link")

    def exchange(other):
        here, rename_exchange = ctypes.c_int(-100), 2
        assert kernel.LIBC.renameat2(here, b"comp/a", here, other, rename_exchange) == 0

    def keep_swapping(other):
        while not is_over.is_set():
            exchange(other)
            exchange(other)

    for other in [b"link", b"other/a"] * 25:
        is_over = threading.Event()
        swapper = threading.Thread(target=keep_swapping, args=[other], daemon=True)
        swapper.start()
        outcome = run_script(saved)
        is_over.set()
        swapper.join()
        check_and_reset(outcome, mode, group)


def check(case, item):
    with fresh_folder():
        case(*item)


kernel.skip_unless_available()
cases = [(in_the_middle_of_chmod, CLOSED), (for_a_secret_in_the_old_group, REGROUPED),
         (before_any_command, CLOSED + REGROUPED), (for_a_pipe, [CLOSED[0], CLOSED[2], REGROUPED[0]]),
         (for_a_pipe_after_the_first_check, CLOSED + REGROUPED), (all_the_time, CLOSED + REGROUPED)]
with multiprocessing.get_context("fork").Pool(2) as pool:
    pool.starmap(check, [(case, item) for case, items in cases for item in items], chunksize=1)
