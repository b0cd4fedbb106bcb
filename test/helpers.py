"""What the scripts share for making trees and surveying them."""
import contextlib
import os
import random
import struct
import subprocess
import tempfile

TEAM, ANN, BOB = 62000, 61001, 61002
# An item's user and group. Ann and Bob each have a group of their own.
TEAMS, ANNS, BOBS = (0, TEAM), (ANN, ANN), (BOB, BOB)


def skip(reason):
    """Has the script reported as skipped, if it goes on to exit with 0."""
    with open(os.environ["SKIP_FILE"], "w") as note:
        note.write(reason)


@contextlib.contextmanager
def fresh_folder(mode=0o755):
    """Works in a new folder, and yields its path. It's in /tmp, which unlike the folder that a
    script starts in has no closed folder above it to add to the counts."""
    with tempfile.TemporaryDirectory(dir="/tmp") as folder:
        os.chmod(folder, mode)
        start = os.getcwd()
        os.chdir(folder)
        try:
            yield folder
        finally:
            os.chdir(start)


@contextlib.contextmanager
def drawing(seed, mode=0o755):
    """Yields random numbers and a fresh folder for one drawn tree. A failure names the seed."""
    with fresh_folder(mode) as folder:
        try:
            yield random.Random(seed), folder
        except AssertionError as error:
            raise AssertionError(f"the tree with seed {seed} failed") from error


def touch(*paths):
    """Makes empty files and the folders above them, as the user who runs the test."""
    for path in paths:
        os.makedirs(os.path.dirname(path) or ".", exist_ok=True)
        open(path, "x").close()


def make(path, mode, owner=TEAMS, is_folder=None):
    """Makes an item for someone else, which takes root. By default, it's a folder unless its name
    has a dot in it."""
    if is_folder is None:
        is_folder = "." not in os.path.basename(path)
    os.mkdir(path) if is_folder else open(path, "x").close()
    relabel(path, mode, owner)


def relabel(path, mode, owner):
    os.chown(path, *owner)
    os.chmod(path, mode)  # This comes last, as a chown can clear the setuid and setgid bits.


def mode_of(path):
    return os.lstat(path).st_mode & 0o7777


def set_acl(path, users=(), groups=(), owning_group=None, kind="access"):
    """Gives each (id, digit) in `users` and `groups` those rights, and leaves the mode's digits as
    they are. The middle one becomes the mask, and by default the owning group's rights too."""
    mode, no_id = mode_of(path), 0xFFFFFFFF
    mask = mode >> 3 & 7
    # Each entry is a tag, an id and rights, and Linux wants them in that order.
    entries = [(1, no_id, mode >> 6 & 7), *((2, *user) for user in users),
               (4, no_id, mask if owning_group is None else owning_group),
               *((8, *group) for group in groups), (16, no_id, mask), (32, no_id, mode & 7)]
    stored = b"".join(struct.pack("<HHI", tag, digit, who) for tag, who, digit in sorted(entries))
    os.setxattr(path, f"system.posix_acl_{kind}", struct.pack("<I", 2) + stored)


def run(*arguments, under=(), **how):
    """Runs the built program. `under` is a command that starts it, and `how` is for subprocess."""
    command = [*under, os.environ["PROGRAM"], *arguments]
    return subprocess.run(command, capture_output=True, timeout=60, **how)
