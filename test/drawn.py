#!/usr/bin/env python3
"""Draws real trees, checks what the program prints against the kernel, runs the plan's script,
and surveys again. For seeds 150 to 329, the plan may regroup, and from 270 on, the tree is in
several folders. To repeat one tree, give its seed as an argument."""
import collections
import itertools
import multiprocessing
import os
import re
import shlex
import subprocess
import sys
import tempfile

import kernel
from helpers import drawing, mode_of, run
from kernel import IDS, SPARE_IDS

PEOPLE = [
    {"user": user, "groups": groups}
    for user in [0] + IDS
    for size in range(len(IDS) + 1)
    for groups in itertools.combinations(IDS, size)
]
met = collections.Counter()


class Tree:
    """A drawn tree on the disk, and the folders above it. Each file is a list of its names."""

    def __init__(self, rng, base, may_regroup, has_several_tops, has_matching_link):
        self.above, self.tops = [f"{base}/above"], [f"{base}/above/top"]
        if has_several_tops:
            self.above.append(f"{base}/above/far")
            self.tops += rng.sample([f"{base}/above/top2", f"{base}/above/far/top", f"{base}/top"], 2)
        self.inside = list(self.tops)
        for at in range(rng.randrange(7)):
            self.inside.append(f"{rng.choice(self.inside)}/dir {at}")
        self.folders = self.above + self.inside
        for folder in self.folders:
            os.mkdir(folder)
        self.shortcut = f"{rng.choice(self.inside)}/shortcut.{'csv' if has_matching_link else 'txt'}"
        os.symlink(self.tops[0], self.shortcut)
        if has_several_tops:
            self.tops += rng.choices(self.inside, k=rng.randrange(3))  # These overlap the others.
            rng.shuffle(self.tops)

        self.files, self.outside = [], {}
        for at in range(rng.randrange(1, 7)):
            names = [f"{rng.choice(self.inside)}/it's{at}-{link}.{rng.choice(['csv', 'txt'])}"
                     for link in range(rng.choice([1, 1, 2, 3]))]
            open(names[0], "w").close()
            if rng.random() < 0.1:
                self.outside[names[0]] = f"{base}/outside {at}"
                os.link(names[0], self.outside[names[0]])
            for name in names[1:]:
                os.link(names[0], name)
            self.files.append(names)

        self.paths = self.folders + sum(self.files, []) + list(self.outside.values())
        self.permissions = {}
        for path in self.folders:
            self.permissions[path] = kernel.draw_permissions(rng, [0o755, 0o755, 0o750])
        for names in self.files:
            self.permissions[names[0]] = kernel.draw_permissions(rng, [0o644, 0o644, 0o647])
        for path, permissions in self.permissions.items():
            if may_regroup and rng.random() < 0.5:  # It's as a member would have made it.
                modes = [0o755, 0o775, 0o775] if path in self.folders else [0o644, 0o664, 0o654]
                permissions.update(mode=rng.choice(modes), group=permissions["user"], acl=None)
        self.label()

    def label(self, person=None):
        for path, permissions in self.permissions.items():
            kernel.label(path, permissions, person)

    def everyones_rights(self):
        found = []
        for person in PEOPLE:
            self.label(person)
            found.append(kernel.rights(self.paths, as_root=person["user"] == 0))
        self.label()
        return found

    def barriers(self, name):
        route = [path for path in self.folders if name.startswith(f"{path}/")]
        closed = [path for path in route if not mode_of(path) & 1]
        return closed + ([] if mode_of(name) & 4 else ["its own mode"])

    def count(self, names):
        return min(len(self.barriers(name)) for name in names)

    def shown_count(self, names):
        return "unknown" if names[0] in self.outside else str(self.count(names))

    def at_risk(self, files):
        return [names for names in files if names[0] in self.outside or self.count(names) < 2]

    def exposed(self, files):
        """Returns those of the files that the kernel lets a stranger read by a name in the tree."""
        rights = dict(zip(self.paths, kernel.rights(self.paths)))
        return [names for names in files if any(rights[name] & 4 for name in names)]


def survey(tree, options, **how):
    return run(*tree.tops, "--all", *options, text=True, **how)


def check_listed(tree, text, files):
    """Checks that the text lists just these files, each with its count and all of its routes."""
    listed = []
    file_line = r"^ +(\d+ |unknown |also) (.*)  \((?!mode)(.*)\)$"
    for label, path, remark in re.findall(file_line, text, re.M):
        [name] = shlex.split(path)
        barriers = tree.barriers(name)
        if len(barriers) == 1:
            assert " ".join(shlex.split(remark)) == f"only barrier: {barriers[0]}", name
        else:
            assert remark == (f"{len(barriers)} barriers" if barriers else "no barrier"), name
        if label != "also":
            listed.append((label.strip(), []))
        listed[-1][1].append(name)
    assert sorted((label, sorted(names)) for label, names in listed) == sorted(
        (tree.shown_count(names), sorted(names)) for names in files), text


def check_survey(tree, files, options):
    """Returns the part of the report that's about the plan."""
    result = survey(tree, options)
    assert result.returncode == (1 if tree.at_risk(files) else 0), result
    met[f"exit code {result.returncode}"] += 1
    report, plan = result.stdout.split("\nPlan that keeps")
    check_listed(tree, report, files)

    exposed = tree.exposed(files)
    assert exposed == [names for names in files if tree.count(names) == 0]
    heading, *tally = report.splitlines()[:5]
    tops = ", ".join(map(shlex.quote, tree.tops))
    assert heading.startswith(f"Survey of {tops}: {len(files)} sensitive file")
    shown = [tree.shown_count(names) for names in files]
    safe = len(files) - len(tree.at_risk(files))
    expected = [shown.count("0"), shown.count("1"), safe, shown.count("unknown")]
    assert [int(line.split()[0]) for line in tally] == expected, report
    open_unknown = sum(names[0] in tree.outside for names in exposed)
    remark = f" ({open_unknown} readable by everyone now)" if open_unknown else ""
    assert tally[3].endswith(f"with unknown protection{remark}"), report

    # Make each mistake for real, and see what it exposes.
    risks = []
    for folder in tree.folders:
        before = mode_of(folder)
        os.chmod(folder, before | 0o007)
        if gain := len(tree.exposed(files)) - len(exposed):
            risks.append((gain, folder, before, folder in tree.above))
            met["ranked folder"] += 1
        os.chmod(folder, before)
    ranking = [(int(gain), shlex.split(path)[0], int(octal, 8), bool(above)) for gain, path, octal, above
               in re.findall(r"^ +(\d+)  (.*)  \(mode (\d+)(, above the tree)?", report, re.M)]
    assert sorted(ranking) == sorted(risks), report
    assert [risk[0] for risk in ranking] == sorted((risk[0] for risk in risks), reverse=True)
    return plan


def check_as_stranger(tree):
    """Someone who can't see everything is never given a report that passes for a whole one."""
    rights = kernel.rights(tree.inside)
    result, whole = survey(tree, [], preexec_fn=kernel.give_up_capabilities), survey(tree, [])
    if result.returncode == 2:
        assert any(digit & 5 != 5 for digit in kernel.rights(tree.tops)) and result.stdout == "", result
    elif result.returncode == 3:
        assert any(digit & 5 != 5 for digit in rights) and "Not surveyed" in result.stdout, result
        met["gap"] += 1
    else:
        assert (result.returncode, result.stdout) == (whole.returncode, whole.stdout), result


def check_other_order(tree, files, options):
    """Checks one order of the folders, and leaves them in the opposite one. That changes no count
    and no exit code, even for a stranger."""
    def strangers_view():
        result = survey(tree, options, preexec_fn=kernel.give_up_capabilities)
        return result.returncode, result.stdout.splitlines()[1:5]

    check_survey(tree, files, options)
    first = strangers_view()
    tree.tops.reverse()
    assert strangers_view() == first


def check_regrouped(path, before, private):
    """`before` has the permissions that were drawn for an item that's now in another group."""
    group_bits, others_bits = before["mode"] >> 3 & 7, before["mode"] & 7
    assert os.lstat(path).st_gid == SPARE_IDS + 1 and not before["acl"], path
    assert mode_of(path) == before["mode"] & 0o1700 | others_bits << 3 and before["mode"] < 0o2000, path
    assert others_bits & ~group_bits == 0, path
    assert group_bits == others_bits or private.get(before["group"]) == before["user"], path


def can_change(tree, folder, options):
    """Whether the plan would change this open top for the sake of a file that needs only that."""
    with tempfile.NamedTemporaryFile(dir=folder, suffix=".probe"):
        options = [each for each in options if not each.startswith("--sensitive")]
        report = survey(tree, options + ["--sensitive=*.probe"]).stdout
    return f"chmod o-rwx {shlex.quote(folder)}  #" in report


def check_left_open(tree, files, options, text):
    """After the script, each listed item is the highest open one on a weak route that can't be
    changed, and each weak file has such a route."""
    listed = [shlex.split(path)[0] for path in re.findall(r"^  (.*): ", text, re.M)]
    assert len({os.lstat(path).st_ino for path in listed}) == len(listed), text
    explained = set()
    for names in files:
        if tree.count(names) < 2:
            routes = [[path for path in tree.inside if name.startswith(f"{path}/")] + [name]
                      for name in names if len(tree.barriers(name)) < 2]
            # A top that could be changed stays open if the file is exposed through another anyway.
            if len({route[0] for route in routes}) > 1 and tree.count(names) == 0:
                routes = [route[can_change(tree, route[0], options):] for route in routes]
            highest = {next(path for path in route if mode_of(path) & (4 if path in names else 1))
                       for route in routes}
            assert highest & set(listed), text
            explained |= highest
    assert set(listed) <= explained, text
    met["left open"] += len(listed)


def check_tree(rng, tree, may_regroup):
    groups, users = rng.choice([([1], []), ([1], []), ([1, 2], []), ([], [1]), ([1], [2])])
    options = [f"--team={SPARE_IDS + n}" for n in groups]
    options += [f"--member={SPARE_IDS + n}" for n in users]
    private = {}  # This has the only user in each such group.
    if may_regroup := may_regroup and bool(groups):
        private = {group: rng.choice([group, group, 1]) for group in IDS[1:] if rng.random() < 0.8}
        options.append(f"--regroup={SPARE_IDS + 1}")
        options += [f"--private={SPARE_IDS + private[n]}:{SPARE_IDS + n}" for n in private]
    files = [names for names in tree.files if any(name.endswith(".csv") for name in names)]
    if files and rng.random() < 0.3:
        options.append("--sensitive=*.csv")
        if tree.shortcut.endswith(".csv"):
            below = f"{os.readlink(tree.shortcut)}/"
            linked = [names for names in tree.files if any(name.startswith(below) for name in names)]
            met["picked by the link"] += sum(names not in files for names in linked)
            files = [names for names in tree.files if names in files or names in linked]
        met["not picked"] += len(tree.files) - len(files)
    else:
        files = tree.files

    check_as_stranger(tree)
    if len(tree.tops) > 1:
        check_other_order(tree, files, options)
    plan = check_survey(tree, files, options)
    rights_before = tree.everyones_rights()
    script = survey(tree, options + ["--script"]).stdout
    subprocess.run(["bash"], input=script, text=True, check=True)

    # The script made just the changes that the report showed.
    changed = []
    for path, permissions in tree.permissions.items():
        if os.lstat(path).st_gid != SPARE_IDS + permissions["group"]:
            assert may_regroup and path not in tree.above
            check_regrouped(path, permissions, private)
            comment = f"{permissions['mode']:03o} to {mode_of(path):03o}, group "
            comment += f"{SPARE_IDS + permissions['group']} to {SPARE_IDS + 1}"
            changed.append((os.lstat(path).st_ino, comment))
            met["regrouped folder" if path in tree.folders else "regrouped file"] += 1
            met["private group"] += permissions["mode"] >> 3 & 7 != permissions["mode"] & 7
            permissions.update(mode=mode_of(path), group=1)
        elif mode_of(path) != permissions["mode"]:
            is_last_execute_bit = path not in tree.folders and permissions["mode"] & 0o111 == 0o001
            kept_bits = 0o7771 if is_last_execute_bit else 0o7770
            assert path not in tree.above and mode_of(path) == permissions["mode"] & kept_bits
            changed.append((os.lstat(path).st_ino, f"{permissions['mode']:03o} to {mode_of(path):03o}"))
            permissions["mode"] = mode_of(path)
            met["closed folder" if path in tree.folders else "closed file"] += 1
    shown = [(os.lstat(shlex.split(path)[0]).st_ino, comment) for path, comment
             in re.findall(r"^  (?:.* && )?chmod o-rwx? (.*)  # (.*)$", plan, re.M)]
    assert sorted(changed) == sorted(shown), plan

    for person, before, after in zip(PEOPLE, rights_before, tree.everyones_rights()):
        is_as_said = all(private.get(n, person["user"]) == person["user"] for n in person["groups"])
        if is_as_said and (person["user"] in users or set(person["groups"]) & set(groups)):
            assert after == before, f"{person} is on the team, and lost a right"
        assert all(new & ~old == 0 for old, new in zip(before, after)), f"{person} gained a right"

    left = tree.at_risk(files)
    met["leftover"] += len(left)
    assert f"That leaves {len(files) - len(left)} of {len(files)} sensitive" in plan
    at_risk, _, left_open = plan.partition("\nLeft open:\n")
    check_listed(tree, at_risk, left)
    if may_regroup:
        check_left_open(tree, files, options, left_open)
    else:
        assert not left_open
    assert "  no changes\n" in check_survey(tree, files, options)


def check_seed(seed):
    """Returns the kinds of case that this tree had."""
    met.clear()
    regroups = 150 <= seed < 330
    # A link that matches '*.csv' picks all of the top that it leads to. If every tree had one, the
    # pattern would seldom leave a file out.
    has_matching_link = seed % 3 == 0
    with drawing(seed) as (rng, folder):
        check_tree(rng, Tree(rng, folder, regroups, seed >= 270, has_matching_link), regroups)
    return met.copy()


kernel.skip_unless_available()
with multiprocessing.get_context("fork").Pool(3) as pool:
    met = sum(pool.map(check_seed, map(int, sys.argv[1:] or range(390))), collections.Counter())

# The draws have to go on reaching each kind of case.
kinds = ["exit code 0", "exit code 1", "gap", "ranked folder", "closed folder", "closed file",
         "leftover", "regrouped folder", "regrouped file", "private group", "left open",
         "picked by the link", "not picked"]
assert sys.argv[1:] or all(met[kind] >= 10 for kind in kinds), met
