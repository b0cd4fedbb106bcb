#!/usr/bin/env python3
"""Draws symbolic links in real trees, and checks the ones that are listed against where the kernel
says that they lead. From seed 600 on, the tree is in several folders. To repeat one tree, give its
seed as an argument."""
import collections
import errno
import os
import random
import re
import shlex
import stat
import subprocess
import sys
import tempfile

import kernel

REASONS = {errno.EACCES: "access is denied", errno.ENAMETOOLONG: "a name or a path is too long"}
PATTERNS = {
    "*.csv": lambda below: below.endswith(".csv"),
    "inner/": lambda below: below.startswith("inner/"),
    "/0.*": lambda below: below.startswith("0."),
}
met = collections.Counter()


def draw_links(rng, base, top):
    """Returns the files and the links. `top too` and `locked` are beside the top."""
    folders = [top, f"{top}/inner", f"{top} too", f"{base}/locked"]
    for folder in folders:
        os.mkdir(folder, 0o700)
    files = [f"{folder}/it's.txt" for folder in folders[1:]]
    for file in files:
        open(file, "w").close()
    os.mkfifo(f"{base}/pipe")

    links = [f"{rng.choice(folders[:3])}/{at}.{rng.choice(['csv', 'txt'])}"
             for at in range(rng.randrange(1, 7))]
    odd = [base, "/", "/dev/null", f"{base}/pipe", f"{base}/nothing", f"{base}/{'x' * 300}"]
    for link in links:
        target = rng.choice(rng.choice([folders, files, files, links, odd]))
        if rng.random() < 0.5:
            target = os.path.relpath(target, os.path.dirname(link))
        os.symlink(target + rng.choice([""] * 6 + ["/", "/..", "/it's.txt"]), link)
    os.chmod(f"{base}/locked", 0)
    return files, links


def look_up(link, tops):
    """Returns the kind of link that this is, and what the survey should say of it, if anything."""
    try:
        found = os.stat(link)
    except OSError as error:
        return errno.errorcode[error.errno], REASONS.get(error.errno)
    target = os.path.realpath(link)
    if any(os.path.commonpath([target, top]) == top for top in tops):
        return "inside", None
    if kind := {stat.S_IFREG: "file", stat.S_IFDIR: "folder"}.get(stat.S_IFMT(found.st_mode)):
        word = shlex.quote(target).replace("""'"'"'""", r"'\''")  # Python spells a quote otherwise.
        return kind, f"leads outside the tree, to {word}"
    return "other kind", None


def check_tree(rng, base, has_several_tops):
    tops = [f"{base}/top"]
    drawn = draw_links(rng, base, tops[0])
    if has_several_tops:
        tops = rng.sample([f"{base}/top", f"{base}/top/inner", f"{base}/top too"], rng.choice([2, 3]))

    def below_tops(path):
        return [os.path.relpath(path, top) for top in tops if path.startswith(f"{top}/")]

    own_files, links = ([path for path in paths if below_tops(path)] for paths in drawn)
    patterns = rng.sample(sorted(PATTERNS), rng.choice([0, 0, 1, 2]))

    def matching(path):
        return {pattern for pattern in patterns if any(map(PATTERNS[pattern], below_tops(path)))}

    expected, used = [], set().union(*map(matching, own_files))
    for link in links:
        kind, remark = look_up(link, tops)
        met[kind] += 1
        if kind == "file":
            used |= matching(link)
        if remark and (kind != "file" or not patterns or matching(link)):
            expected.append(f"{shlex.quote(link)}: {remark}")

    command = [os.environ["PROGRAM"], *tops, "--all"] + [f"--sensitive={each}" for each in patterns]
    result = subprocess.run(command, capture_output=True, text=True, timeout=60)
    met[f"exit code {result.returncode}"] += 1
    if used != set(patterns):
        assert (result.returncode, result.stdout) == (2, ""), result
        assert ("wasn't surveyed" in result.stderr) == any(
            kind != "file" and remark for kind, remark in (look_up(link, tops) for link in links))
        return

    assert result.returncode == (3 if expected else 0), result
    assert sorted(re.findall(r"^  ('?/.*)$", result.stdout, re.M)) == sorted(expected), result
    files = len([file for file in own_files if not patterns or matching(file)])
    heading = f"Survey of {', '.join(map(shlex.quote, tops))}: {files} sensitive file"
    assert result.stdout.startswith(heading), result


kernel.give_up_capabilities()  # So that `locked` keeps even root out.
for seed in map(int, sys.argv[1:] or range(900)):
    with tempfile.TemporaryDirectory(dir="/tmp") as folder:
        try:
            check_tree(random.Random(seed), folder, seed >= 600)
        except AssertionError as error:
            raise AssertionError(f"the tree with seed {seed} failed") from error

# The draws have to go on reaching each kind of case.
kinds = ["file", "folder", "inside", "other kind", "ENOENT", "ENOTDIR", "ELOOP", "EACCES",
         "ENAMETOOLONG", "exit code 0", "exit code 2", "exit code 3"]
assert sys.argv[1:] or all(met[kind] >= 10 for kind in kinds), met
