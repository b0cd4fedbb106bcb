#!/usr/bin/env python3
"""Surveys a wide tree, files with many links, a long ring of links, and a tree that's deeper than
a path can name. The top's subfolders are also given as FOLDERs of their own."""
import os
import subprocess

from helpers import fresh_folder, run, touch


def wide():
    for department in range(20):
        for year in range(50):
            for person in range(100):
                touch(f"{department}/{year}/{person}.csv")
    return "100,000  one mistake from exposed", 20


def many_links():
    touch("pay.csv")
    for number in range(10_000):
        os.mkdir(str(number))
        os.link("pay.csv", f"{number}/pay.csv")
    return "1  one mistake from exposed", 1


def many_symbolic_links():
    touch("pay.csv")
    for number in range(50_000):
        os.symlink("pay.csv", f"{number}.csv")
    return "1  one mistake from exposed", 1


def deep():
    for _ in range(3_000):
        os.mkdir("inner")
        os.chdir("inner")
        touch("pay.csv")
    return "3,000  one mistake from exposed", 1


def ring_of_links():
    """A pattern matches the first folder, and reaches each of the rest by a link in the one before."""
    with fresh_folder(0o700) as top:
        for number in range(20_000):
            touch(f"{top}/{number}/pay.csv")
            os.symlink(f"../{(number - 1) % 20_000}", f"{top}/{number}/next")
        result = run(top, "--sensitive=/0/", text=True)
        assert result.stdout.startswith(f"Survey of {top}: 20,000 sensitive files\n"), result


def check(build, top):
    tally, changes = build()
    os.chdir("/")
    arguments = [top, "--team", str(os.getegid())]
    result = run(*arguments, text=True)
    assert result.returncode == 1, result.stderr
    assert f" {tally}\n" in result.stdout, result.stdout[:500]
    assert result.stdout.count("chmod o-rwx") == changes, build.__name__
    assert "Still at risk" not in result.stdout, build.__name__

    # Naming up to a thousand of the folders in it too changes only the heading.
    inner = sorted(entry.path for entry in os.scandir(top) if entry.is_dir())[:1_000]
    again = run(*arguments, *inner, text=True)
    assert again.stdout.splitlines()[1:] == result.stdout.splitlines()[1:], build.__name__

    # Another team can only be let in as others, so the top and the same items are regrouped.
    os.chmod(top, 0o755)
    result = run(top, "--team", "54321", "--regroup", "54321", text=True)
    assert result.stdout.count("chgrp") == changes + 1, build.__name__
    assert "Still at risk" not in result.stdout, build.__name__


os.umask(0o022)
ring_of_links()
for build in [wide, many_links, many_symbolic_links, deep]:
    with fresh_folder(0o700) as folder:
        try:
            check(build, folder)
        finally:
            subprocess.run(["rm", "-rf", f"{folder}/inner"], check=True)  # It's too deep for Python.
