#!/usr/bin/env python3
"""Draws symbolic links in real trees, and checks the ones that are listed, and the files that patterns
pick, against where the kernel says that they lead. From seed 600 on, the tree is in several folders.
To repeat one tree, give its seed as an argument."""
import collections
import errno
import os
import re
import shlex
import stat
import sys

import kernel
from helpers import drawing, run, touch

REASONS = {errno.EACCES: "access is denied", errno.ENAMETOOLONG: "a name or a path is too long"}
# Each is given a path from a top, which ends with a slash if it leads to a folder.
PATTERNS = {
    "*.csv": lambda below: below.rstrip("/").endswith(".csv"),
    "inner/": lambda below: below.startswith("inner/"),
    "/0.*": lambda below: below.startswith("0."),
    "*.txt/": lambda below: below.endswith(".txt/"),
    "inner/*.dat": lambda below: below == "inner/bank.dat",
}
met = collections.Counter()


def draw_links(rng, base, top):
    """Returns the files and the links. `top too` and `locked` are beside the top."""
    folders = [top, f"{top}/inner", f"{top} too", f"{base}/locked"]
    for folder in folders:
        os.mkdir(folder, 0o700)
    files = [f"{folder}/it's.txt" for folder in folders[1:]]
    files += [f"{rng.choice(folders[:3])}/{name}" for name in ["bank.dat", "pay.csv"] if rng.random() < 0.6]
    touch(*files)
    os.mkfifo(f"{base}/pipe")

    links = [f"{rng.choice(folders[:3])}/{at}.{rng.choice(['csv', 'txt'])}"
             for at in range(rng.randrange(1, 7))]
    odd = [base, "/", "/dev/null", f"{base}/pipe", f"{base}/nothing", f"{base}/{'x' * 300}"]
    for link in links:
        target = rng.choice(rng.choice([folders, files, files, links, odd]))
        if rng.random() < 0.5:
            target = os.path.relpath(target, os.path.dirname(link))
        os.symlink(target + rng.choice([""] * 6 + ["/", "/..", "/it's.txt"]), link)
    os.chmod(f"{base}/locked", 0)
    return files, links


def look_up(link, tops):
    """Returns the kind of link that this is, and what the survey should say of it, if anything."""
    try:
        found = os.stat(link)
    except OSError as error:
        return errno.errorcode[error.errno], REASONS.get(error.errno)
    target = os.path.realpath(link)
    if any(os.path.commonpath([target, top]) == top for top in tops):
        return "inside", None
    if kind := {stat.S_IFREG: "file", stat.S_IFDIR: "folder"}.get(stat.S_IFMT(found.st_mode)):
        word = shlex.quote(target).replace("""'"'"'""", r"'\''")  # Python spells a quote otherwise.
        return kind, f"leads outside the tree, to {word}"
    return "other kind", None


def is_in(path, folder):
    return path == folder or path.startswith(f"{folder}/")


def picks(pattern, tops, files, links):
    """Returns the files that the pattern makes sensitive, and the links that it matches."""
    def matches(path, ending="", from_tops=tops):
        return any(PATTERNS[pattern](os.path.relpath(path, top) + ending)
                   for top in from_tops if is_in(path, top))

    targets = {link: os.path.realpath(link) for link in links if os.path.exists(link)}
    matched = {link for link in targets if matches(link, "/" if os.path.isdir(link) else "")}
    for link, target in targets.items():
        renamed = f"{os.path.dirname(link)}/{os.path.basename(target)}"
        if os.path.isfile(link) and matches(renamed, "", [top for top in tops if not is_in(target, top)]):
            met["matched by its target's name"] += link not in matched
            matched.add(link)

    while True:
        reached = [targets[link] for link in matched if look_up(link, tops)[0] == "inside"]
        more = {link for link in targets if any(is_in(link, target) for target in reached)} - matched
        if not more:
            break
        met["matched below a link"] += 1
        matched |= more

    by_name = {file for file in files if matches(file)}
    by_link = {file for file in files if any(is_in(file, target) for target in reached)}
    met["picked by a link"] += len(by_link - by_name)
    return by_name | by_link, matched


def survey(tops, patterns):
    return run(*tops, "--all", *(f"--sensitive={each}" for each in patterns), text=True)


def shown_files(result):
    return [shlex.split(path)[0] for path in re.findall(r"^ +\d+  ('?/.*)  \((?!mode)", result.stdout, re.M)]


def check_settling(tops, patterns, result):
    """Whatever made a link to a file worth listing, following the advice shows that file, and loses
    no other."""
    for word in re.findall(r"leads outside the tree, to (.*)$", result.stdout, re.M):
        if os.path.isfile(target := shlex.split(word)[0]):
            again = survey([*tops, os.path.dirname(target)], patterns)
            assert {target, *shown_files(result)} <= set(shown_files(again)), again
            met["settled"] += 1


def check_tree(rng, base, has_several_tops):
    tops = [f"{base}/top"]
    drawn = draw_links(rng, base, tops[0])
    if has_several_tops:
        tops = rng.sample([f"{base}/top", f"{base}/top/inner", f"{base}/top too"], rng.choice([2, 3]))

    files, links = ([path for path in paths if any(is_in(path, top) for top in tops)] for paths in drawn)
    patterns = rng.sample(sorted(PATTERNS), rng.choice([0, 0, 1, 1, 1, 2]))
    result = survey(tops, patterns)
    met[f"exit code {result.returncode}"] += 1
    check_settling(tops, patterns, result)

    looked_up = {link: look_up(link, tops) for link in links}
    met.update(kind for kind, _ in looked_up.values())
    to_outside_files = {link for link, (kind, _) in looked_up.items() if kind == "file"}
    always_listed = {link for link, (_, remark) in looked_up.items() if remark} - to_outside_files
    sensitive, listed = (set(), set()) if patterns else (set(files), to_outside_files)
    for pattern in patterns:
        picked, matched = picks(pattern, tops, files, links)
        if not picked and not matched & to_outside_files:
            assert (result.returncode, result.stdout) == (2, ""), result
            assert ("wasn't surveyed" in result.stderr) == bool(always_listed)
            return
        sensitive |= picked
        listed |= matched & to_outside_files

    expected = [f"{shlex.quote(link)}: {looked_up[link][1]}" for link in listed | always_listed]
    assert result.returncode == (3 if expected else 0), result
    assert sorted(re.findall(r"^  ('?/.*)$", result.stdout, re.M)) == sorted(expected), result
    assert sorted(shown_files(result)) == sorted(sensitive), result
    heading = f"Survey of {', '.join(map(shlex.quote, tops))}: {len(sensitive)} sensitive file"
    assert result.stdout.startswith(heading), result


kernel.give_up_capabilities()  # So that `locked` keeps even root out.
for seed in map(int, sys.argv[1:] or range(1500)):
    with drawing(seed, 0o700) as (seeded, folder):
        check_tree(seeded, folder, seed >= 600)

# The draws have to go on reaching each kind of case.
kinds = ["file", "folder", "inside", "other kind", "ENOENT", "ENOTDIR", "ELOOP", "EACCES",
         "ENAMETOOLONG", "exit code 0", "exit code 2", "exit code 3", "picked by a link",
         "matched below a link", "matched by its target's name", "settled"]
assert sys.argv[1:] or all(met[kind] >= 10 for kind in kinds), met
