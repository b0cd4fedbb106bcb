#!/usr/bin/env python3
"""Surveys real trees, runs the script that the program proposes, and checks the modes after."""
import errno
import itertools
import os
import shutil
import subprocess

import kernel
from helpers import fresh_folder, mode_of, run, set_acl, skip, touch
from running import made_up_id, run_script

OWN_GROUP = str(os.getegid())
ACL_GROUP = 54321
OTHER_GROUP = 54322


def states(top):
    found = {}
    for folder, _, names in os.walk(top):
        for path in [folder] + [os.path.join(folder, name) for name in names]:
            stat = os.lstat(path)
            found[path] = (stat.st_mode & 0o7777, stat.st_ctime_ns)
    return found


def apply_plan(top, team):
    """Returns the new mode of each path that the plan changed."""
    before = states(top)
    planned = run(top, "--team", team, "--script")
    assert planned.returncode == 1, planned
    assert states(top) == before, "the survey changed something"
    subprocess.run(["bash"], input=planned.stdout, check=True)
    return {path: mode for path, (mode, _) in states(top).items() if mode != before[path][0]}


def saved_script(top):
    return run(top, "--team", OWN_GROUP, "--script").stdout


def hostile_names(top):
    names = [b"-rf", b"a b", b"it's", b"$(touch ran)", b"x\ntouch ran\n", b"\xff'; touch ran; '",
             b"\x1b[2J\\", "Zoë\u202e".encode(), b"*", b"# x"]
    for name in names:
        touch(top + b"/" + name + b"/pay.csv")
        os.chmod(top + b"/" + name, 0o2755)
    os.chmod(top, 0o750)

    assert b"\x1b" not in run(top, "--all").stdout
    assert apply_plan(top, OWN_GROUP) == {top + b"/" + name: 0o2750 for name in names}
    assert run(top).returncode == 0

    # A complaint is one line, whatever the name, and bash reads its path back as the same bytes.
    for name in names:
        os.chmod(top + b"/" + name, 0o2755)
    script = saved_script(top)
    for name in names:
        shutil.rmtree(top + b"/" + name)
    code, lines = run_script(script)
    assert code == 1 and all(line.isprintable() for line in lines), lines
    reason = ": skipped, as it can't be examined: No such file or directory"
    words = " ".join(line.removesuffix(reason) for line in lines)
    paths = subprocess.check_output(["bash", "-c", f"printf '%s\\0' {words}"]).split(b"\0")[:-1]
    assert sorted(paths) == sorted(top + b"/" + name for name in names), lines
    assert not os.path.exists("ran")


def empty_folder(top):
    os.chmod(top, 0o750)
    result = run(top, "--team", "62000")
    assert result.returncode == 0 and b": 0 sensitive files\n" in result.stdout, result
    assert b"\n  no changes\nThat leaves 0 of 0 " in result.stdout, result
    assert run_script(run(top, "--team", "62000", "--script").stdout) == (0, [])
    assert mode_of(top) == 0o750 and not os.listdir(top)


def failed_change(top):
    touch(top + b"/a/pay.csv")
    touch(top + b"/b/pay.csv")
    os.chmod(top, 0o750)
    script = saved_script(top)
    os.rename(top + b"/a", top + b"/moved")
    assert subprocess.run(["bash"], input=script, capture_output=True).returncode == 1
    assert states(top)[top + b"/b"][0] == 0o750


def replaced_folder(base):
    os.chmod(base, 0o755)
    for target in ["www", "old", None]:
        hr = f"{base.decode()}/{target}/hr"
        places = {"www": f"{hr}/../www", "old": f"{hr}/old"}
        touch(f"{hr}/comp/2027.csv")
        os.mkdir(places["www"])
        os.chmod(hr, 0o750)
        script = saved_script(f"{hr}/comp")
        os.rename(f"{hr}/comp", places["old"])
        if target:
            os.symlink(places[target], f"{hr}/comp")
        else:
            os.mkdir(f"{hr}/comp")

        reason = "its path has a symbolic link in it" if target else "it has been replaced"
        assert run_script(script) == (1, [f"'{hr}/comp': skipped, as {reason}"])
        assert [mode_of(path) for path in [*places.values(), f"{hr}/comp/."]] == [0o755] * 3


def changed_group(top):
    if os.geteuid() != 0:
        return skip("only root can give a folder to another group")
    a, b = top.decode() + "/a", top.decode() + "/b"
    touch(f"{a}/1.csv")
    touch(f"{b}/2.csv")
    os.chmod(top, 0o750)
    script = saved_script(top)
    os.chown(a, -1, OTHER_GROUP)
    touch(f"{b}/3.csv")
    assert run_script(script) == (1, [f"'{a}': skipped, as its group has changed"])
    assert (mode_of(a), mode_of(b)) == (0o755, 0o750)

    os.chown(a, -1, os.getegid())
    assert run_script(script) == (0, [])
    assert (mode_of(a), mode_of(b)) == (0o750, 0o750)


def run_as_owner(script, groups):
    """Without its capabilities, root is an ordinary owner to the kernel. `id` says so too."""
    return run_script(script, kernel.give_up_capabilities, id=made_up_id(1000, groups))


def setgid_complaint(path, group):
    return f"'{path}': skipped, as it's setgid, so only root or an owner in group {group} can change it"


def setgid_folder(hr):
    if os.geteuid() != 0:
        return skip("only root can give a folder to another group")
    comp = hr.decode() + "/comp"
    touch(f"{comp}/2027.csv")
    os.chmod(hr, 0o750)

    def script_for(group):
        for path in [comp, f"{comp}/2027.csv"]:
            os.chown(path, -1, group)
        os.chmod(comp, 0o2775)
        return run(comp, "--team", str(group), "--script").stdout

    script = script_for(OTHER_GROUP)
    outcome = run_as_owner(script, [OWN_GROUP])
    assert mode_of(comp) == 0o2775 and outcome == (1, [setgid_complaint(comp, OTHER_GROUP)])
    assert run_script(script) == (0, []) and mode_of(comp) == 0o2770
    assert run_as_owner(script, [OWN_GROUP]) == (0, [])
    assert run_as_owner(script_for(os.getegid()), [OWN_GROUP]) == (0, []) and mode_of(comp) == 0o2770


def every_special_bit(top):
    """Whoever runs the script, an item ends with its planned mode, or is named and left alone."""
    if os.geteuid() != 0:
        return skip("only root can give a folder to another group")
    items = {}
    for bits, is_folder, group in itertools.product(range(8), [False, True],
                                                    [os.getegid(), OTHER_GROUP]):
        path = f"{top.decode()}/{bits} {is_folder} {group}"
        touch(f"{path}/pay.csv" if is_folder else path)
        os.chown(path, -1, group)
        items[path] = (bits << 9 | 0o775, group)

    lookalikes = [f"1{OTHER_GROUP}", f"{OTHER_GROUP}1", OTHER_GROUP // 10]
    for groups in [None, [OWN_GROUP], [OWN_GROUP, *lookalikes], [*lookalikes, OWN_GROUP]]:
        for path, (before, _) in items.items():
            os.chmod(path, before)
        script = run(top, "--member", "0", "--script").stdout
        code, lines = run_as_owner(script, groups) if groups else run_script(script)
        complaints = []
        for path, (before, group) in items.items():
            is_refused = groups and before & 0o2000 and group == OTHER_GROUP
            assert mode_of(path) == (before if is_refused else before & 0o7770), (path, groups)
            complaints += [setgid_complaint(path, group)] if is_refused else []
        assert (code, sorted(lines)) == (1 if complaints else 0, sorted(complaints))


def chmod_that_misses(top):
    touch(top + b"/a/pay.csv")
    os.chmod(top, 0o750)
    script, a = saved_script(top), top.decode() + "/a"
    for line, complaint in [
        ("true", "chmod left it with mode 755, and not 750"),
        ("echo 'chmod: a: Read-only disk' >&2; false", "chmod failed: Read-only disk"),
        (f"mv {a} {a}.old; mkdir -m 750 {a}", "it was moved or replaced during its chmod"),
    ]:
        assert run_script(script, chmod=line) == (1, [f"'{a}': {complaint}"])


def unreadable_to_its_owner(top):
    """It can't be held open, and a change by name wouldn't be safe."""
    if os.geteuid() != 0:
        return skip("only root can close a file that its owner can't read")
    a, b = top.decode() + "/a.csv", top.decode() + "/b.csv"
    for path, before in [(a, 0o244), (b, 0o644)]:
        touch(path)
        os.chmod(path, before)
    script = saved_script(top)
    assert run_as_owner(script, [OWN_GROUP]) == (1, [f"'{a}': skipped, as it can't be opened"])
    assert (mode_of(a), mode_of(b)) == (0o244, 0o640)
    assert run_script(script) == (0, []) and mode_of(a) == 0o240


def odd_birth_time(top):
    """Some disks keep none, and on others it can be later than the change time."""
    touch(top + b"/a/pay.csv")
    os.chmod(top, 0o750)
    for born in ["0.000000000", "9000000000.000000000"]:
        os.chmod(top + b"/a", 0o755)
        line = f'format=$(echo "$2" | sed s/%.9W/{born}/); shift 2; {shutil.which("stat")} -c "$format" "$@"'
        assert run_script(saved_script(top), stat=line) == (0, [])
        assert mode_of(top + b"/a") == 0o750


def team_by_acl(top):
    touch(top + b"/named/pay.csv")
    touch(top + b"/unnamed/pay.csv")
    os.chmod(top, 0o750)
    try:
        set_acl(top, groups=[(ACL_GROUP, 5)])
    except OSError as error:
        if error.errno != errno.EOPNOTSUPP:
            raise
        return skip("this disk has no ACLs, so the last case wasn't tried")
    set_acl(top + b"/named", groups=[(ACL_GROUP, 5)])

    # The team enters `unnamed` as others, so that has to stay open.
    assert apply_plan(top, str(ACL_GROUP)) == {top + b"/named": 0o750}


os.umask(0o022)
for case in [hostile_names, empty_folder, failed_change, replaced_folder, changed_group,
             every_special_bit, setgid_folder, chmod_that_misses, unreadable_to_its_owner,
             odd_birth_time, team_by_acl]:
    with fresh_folder(0o700) as folder:
        case(os.fsencode(folder))
