#!/usr/bin/env python3
"""Surveys a wide tree, files with many links, a long ring of links, and a tree that's deeper than
a path can name. The top's subfolders are also given as FOLDERs of their own."""
import os
import subprocess
import tempfile


def make_file(path):
    os.close(os.open(path, os.O_CREAT, 0o644))


def wide():
    for department in range(20):
        for year in range(50):
            os.makedirs(f"{department}/{year}")
            for person in range(100):
                make_file(f"{department}/{year}/{person}.csv")
    return "100,000  one mistake from exposed", 20


def many_links():
    make_file("pay.csv")
    for number in range(10_000):
        os.mkdir(str(number))
        os.link("pay.csv", f"{number}/pay.csv")
    return "1  one mistake from exposed", 1


def many_symbolic_links():
    make_file("pay.csv")
    for number in range(50_000):
        os.symlink("pay.csv", f"{number}.csv")
    return "1  one mistake from exposed", 1


def deep():
    for _ in range(3_000):
        os.mkdir("inner")
        os.chdir("inner")
        make_file("pay.csv")
    return "3,000  one mistake from exposed", 1


def ring_of_links():
    """A pattern matches the first folder, and reaches each of the rest by a link in the one before."""
    with tempfile.TemporaryDirectory(dir="/tmp") as top:
        for number in range(20_000):
            os.mkdir(f"{top}/{number}")
            make_file(f"{top}/{number}/pay.csv")
            os.symlink(f"../{(number - 1) % 20_000}", f"{top}/{number}/next")
        command = [os.environ["PROGRAM"], top, "--sensitive=/0/"]
        result = subprocess.run(command, capture_output=True, text=True, timeout=60)
        assert result.stdout.startswith(f"Survey of {top}: 20,000 sensitive files\n"), result


os.umask(0o022)
ring_of_links()
for build in [wide, many_links, many_symbolic_links, deep]:
    # Unlike the working folder, /tmp has no closed folder above it to add to the counts.
    top = tempfile.mkdtemp(dir="/tmp")
    try:
        os.chdir(top)
        tally, changes = build()
        os.chdir("/")
        command = [os.environ["PROGRAM"], top, "--team", str(os.getegid())]
        result = subprocess.run(command, capture_output=True, text=True, timeout=60)
        assert result.returncode == 1, result.stderr
        assert f" {tally}\n" in result.stdout, result.stdout[:500]
        assert result.stdout.count("chmod o-rwx") == changes, build.__name__
        assert "Still at risk" not in result.stdout, build.__name__

        # Naming up to a thousand of the folders in it too changes only the heading.
        inner = sorted(entry.path for entry in os.scandir(top) if entry.is_dir())[:1_000]
        again = subprocess.run(command + inner, capture_output=True, text=True, timeout=60)
        assert again.stdout.splitlines()[1:] == result.stdout.splitlines()[1:], build.__name__

        # Another team can only be let in as others, so the top and the same items are regrouped.
        os.chmod(top, 0o755)
        command = [os.environ["PROGRAM"], top, "--team", "54321", "--regroup", "54321"]
        result = subprocess.run(command, capture_output=True, text=True, timeout=60)
        assert result.stdout.count("chgrp") == changes + 1, build.__name__
        assert "Still at risk" not in result.stdout, build.__name__
    finally:
        subprocess.run(["rm", "-rf", top], check=True)
