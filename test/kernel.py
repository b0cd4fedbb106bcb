"""Asks Linux what a made-up person may do. This is a helper of the other scripts.

No process changes its user or its groups. The files are labelled instead: what's meant to be the
person's gets this process's own ids, and the rest gets numbers that it doesn't have. A child then
gives up its capabilities, so that modes and ACLs bind it as they do anyone, and calls access(2).

Run by itself, it prints drawn cases with the kernel's answers, for model.stet.
"""
import ctypes
import json
import os
import random
import struct
import sys

from helpers import fresh_folder, set_acl, skip

IDS = [1, 2, 3]  # There are few, so that people and files often share them.
SPARE_IDS = 54000  # On the disk, an id that isn't the person's has this added.
LIBC = ctypes.CDLL(None, use_errno=True)


def give_up_capabilities():
    """Clears them for this process, and for any program that it starts."""
    set_no_new_privs, capabilities_v3 = 38, 0x20080522
    header = ctypes.create_string_buffer(struct.pack("=Ii", capabilities_v3, 0))
    if LIBC.prctl(set_no_new_privs, 1, 0, 0, 0) or LIBC.capset(header, bytes(24)):
        raise OSError(ctypes.get_errno(), "couldn't give up capabilities")


def rights(paths, as_root=False):
    """Returns the rights at each path, as the digit of a mode."""
    reader, writer = os.pipe()
    child = os.fork()
    if child == 0:
        try:
            if not as_root:
                give_up_capabilities()
            digits = [sum(bit for bit in (4, 2, 1) if os.access(path, bit)) for path in paths]
            with open(writer, "wb") as pipe:
                pipe.write(bytes(digits))
            os._exit(0)
        finally:
            os._exit(1)
    os.close(writer)
    with open(reader, "rb") as pipe:
        digits = list(pipe.read())
    assert os.waitpid(child, 0)[1] == 0, "the child couldn't ask the kernel"
    return digits


def label(path, permissions, person=None):
    """Sets the permissions so that this process stands where the person, or a stranger, would."""
    def user(number):
        return os.getuid() if person and number == person["user"] else SPARE_IDS + number

    def group(number):
        return os.getgid() if person and number in person["groups"] else SPARE_IDS + number

    os.chown(path, user(permissions["user"]), group(permissions["group"]))
    if acl := permissions["acl"]:
        set_acl(path, [(user(number), digit) for number, digit in acl["users"]],
                [(group(number), digit) for number, digit in acl["groups"]], acl["owning_group"])
    os.chmod(path, permissions["mode"])


def skip_unless_available():
    """Ends the script as skipped if this machine can't label files."""
    acl = {"owning_group": 7, "users": [], "groups": []}
    with fresh_folder() as folder:
        try:
            label(folder, {"mode": 0o777, "user": 1, "group": 1, "acl": acl})
        except OSError as error:
            skip(f"this needs root, and ACLs in /tmp: {error.strerror}")
            sys.exit(0)


def some_ids(rng):
    return [number for number in IDS if rng.random() < 0.4]


def draw_permissions(rng, usual_modes):
    acl = {
        "owning_group": rng.randrange(8),
        "users": [(number, rng.randrange(8)) for number in some_ids(rng)],
        "groups": [(number, rng.randrange(8)) for number in some_ids(rng)],
    }
    return {
        "mode": rng.choice(usual_modes) if rng.random() < 0.6 else rng.randrange(0o10000),
        "user": rng.choice(IDS),
        "group": rng.choice(IDS),
        "acl": acl if rng.random() < 0.4 else None,
    }


def draw_case(rng, base):
    """Builds a few folders and files in `base`, and returns them with a person's rights at each."""
    person = {"user": rng.choice([0] + IDS * 3), "groups": some_ids(rng)}
    folders, paths = [], []
    for at in range(5):
        parent = rng.randrange(at) if at > 0 else None
        folders.append({"parent": parent, "permissions": draw_permissions(rng, [0o755, 0o775])})
        paths.append(f"{paths[parent] if at > 0 else base}/{at}")
        os.mkdir(paths[at])
    files = []
    for at in range(3):
        parent = rng.randrange(len(folders))
        files.append({"parent": parent, "permissions": draw_permissions(rng, [0o644, 0o647])})
        paths.append(f"{paths[parent]}/file {at}")
        open(paths[-1], "w").close()

    for path, entry in zip(paths, folders + files):
        label(path, entry["permissions"], person)
    for entry, digit in zip(folders + files, rights(paths, as_root=person["user"] == 0)):
        entry["rights"] = digit
    return {"person": person, "folders": folders, "files": files}


if __name__ == "__main__":
    skip_unless_available()
    seeded = random.Random(1)
    for _ in range(3000):
        with fresh_folder() as empty_folder:
            print(json.dumps(draw_case(seeded, empty_folder)))
