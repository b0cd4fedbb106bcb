#!/usr/bin/env python3
"""Saves the script for a drawn tree, edits the tree at random, and runs the script twice. To repeat
one tree, give its seed as an argument."""
import collections
import os
import re
import shlex
import shutil
import stat
import subprocess
import sys
import time

import kernel
from helpers import ANN, TEAM, drawing, make, run

Item = collections.namedtuple("Item", "inode user group mode")
met = collections.Counter()


def item_at(path):
    found = os.lstat(path)
    return Item(found.st_ino, found.st_uid, found.st_gid, stat.S_IMODE(found.st_mode))


class Tree:
    """A drawn tree in `base`, with room beside it for what's moved out."""

    def __init__(self, rng, base):
        self.rng, self.base, self.top = rng, base, f"{base}/above/top"
        self.removed_inodes = set()  # A disk may give one of these to the next item that's made.
        make(f"{base}/above", 0o755)
        make(self.top, rng.choice([0o755, 0o750]))
        folders = [self.top]
        for at in range(rng.randrange(5)):
            folders.append(f"{rng.choice(folders)}/dir {at}")
            make(folders[-1], rng.choice([0o755, 0o1777, 0o2775]))
        for at in range(rng.randrange(1, 7)):
            make(f"{rng.choice(folders)}/{at}*.csv", rng.choice([0o644, 0o647, 0o2755, 0o44]))

    def items(self):
        paths = [f"{folder}/{name}" for folder, inner, files in os.walk(self.base)
                 for name in inner + files]
        return {path: item_at(path) for path in sorted(paths) if not os.path.islink(path)}

    def edit(self, path, spare):
        """Does something that a colleague or an intruder might. Nothing is at `spare` yet."""
        item, is_folder = item_at(path), os.path.isdir(path)

        def make_twin(at):
            make(at, item.mode, (item.user, item.group), is_folder)

        kind = self.rng.choice(["move", "link to it", "link to a twin", "twin", "remake", "refill",
                                "owner", "group", "mode", "close", "write", "move and return"])
        if kind in ["move", "link to it", "link to a twin", "twin", "refill", "move and return"]:
            os.rename(path, spare)
        if kind == "link to it":
            os.symlink(spare, path)
        elif kind == "link to a twin":
            make_twin(f"{spare} twin")
            os.symlink(f"{spare} twin", path)
        elif kind in ["twin", "refill"]:
            make_twin(path)
            for name in os.listdir(spare) if is_folder and kind == "refill" else []:
                os.rename(f"{spare}/{name}", f"{path}/{name}")
        elif kind == "remake":
            before = {each.inode for each in self.items().values()}
            shutil.rmtree(path) if is_folder else os.remove(path)
            self.removed_inodes |= before - {each.inode for each in self.items().values()}
            make_twin(path)
        elif kind in ["owner", "group"]:
            os.chown(path, *((ANN, -1) if kind == "owner" else (-1, ANN)))
        elif kind == "mode":
            os.chmod(path, item.mode ^ 1 << self.rng.randrange(12))
        elif kind == "close":
            os.chmod(path, item.mode & 0o7770)
        elif kind == "write":
            with open(f"{path}/new.csv" if is_folder else path, "a") as file:
                file.write("id,pay\n")
        elif kind == "move and return":
            os.rename(spare, path)


def survey(tree, *options):
    return run(tree.top, f"--team={TEAM}", *options, text=True).stdout


def check_run(tree, script, surveyed, plan):
    """What's still as it was surveyed gets its planned mode, and nothing else changes. Each of the
    other planned items is named, unless it has that mode already."""
    expected, skipped = tree.items(), []
    for path, planned_mode in plan.items():
        done = surveyed[path]._replace(mode=planned_mode)
        if done.inode not in tree.removed_inodes and expected.get(path) in [surveyed[path], done]:
            met["done already" if expected[path] == done else "changed"] += 1
            expected[path] = done
        else:
            skipped.append(path)

    result = subprocess.run(["bash"], input=script, capture_output=True, text=True)
    assert tree.items() == expected, "the script made the wrong changes"
    named = [re.fullmatch(r"'(.*)': skipped, as .+", line) for line in result.stderr.splitlines()]
    assert [line and line[1] for line in named] == skipped, result.stderr
    assert (result.returncode, result.stdout) == (1 if skipped else 0, ""), result
    met[f"exit code {result.returncode}"] += 1


def check_tree(rng, tree):
    surveyed, script = tree.items(), survey(tree, "--script")
    plan = {shlex.split(path)[0]: int(mode, 8) for path, mode
            in re.findall(r"^  chmod o-rwx? (.*)  # \d+ to (\d+)$", survey(tree), re.M)}
    time.sleep(0.02)  # The disk's clock has to tick before it can tell a new item from an old one.
    for number in range(rng.randrange(4)):
        if paths := [path for path in tree.items() if path in surveyed]:
            tree.edit(rng.choice(paths), f"{tree.base}/spare {number}")
    for _ in range(2):
        check_run(tree, script, surveyed, plan)


kernel.skip_unless_available()
for seed in map(int, sys.argv[1:] or range(250)):
    with drawing(seed) as (seeded, folder):
        check_tree(seeded, Tree(seeded, folder))

# The draws have to go on reaching each kind of case.
kinds = ["exit code 0", "exit code 1", "changed", "done already"]
assert sys.argv[1:] or all(met[kind] >= 50 for kind in kinds), met
