"""Runs a saved plan. This is a helper of the other scripts."""
import itertools
import os
import subprocess
import tempfile


def run_script(script, prepare=None, **fakes):
    """Returns the exit code and the lines of standard error. Each fake is a line of sh that stands
    in for the command of its name."""
    with tempfile.TemporaryDirectory(dir=".") as folder:
        for name, line in fakes.items():
            with open(f"{folder}/{name}", "w") as file:
                file.write(f"#!/bin/sh\n{line}\n")
            os.chmod(f"{folder}/{name}", 0o755)
        settings = {**os.environ, "PATH": f"{os.path.abspath(folder)}:{os.environ['PATH']}"}
        result = subprocess.run(["bash"], input=script, capture_output=True, env=settings,
                                preexec_fn=prepare, timeout=60)
    assert result.stdout == b"", result
    return result.returncode, result.stderr.decode().splitlines()


def made_up_id(user, groups):
    """Returns a fake for `id`, which tells the script that this user runs it."""
    return f'case $1 in -u) echo {user};; -G) echo {" ".join(map(str, groups))};; *) false;; esac'


def interrupted(saved, action):
    """Runs the script again and again, doing the action before its first command, then before its
    second, and so on. Each run's outcome is yielded."""
    for count in itertools.count(1):
        is_time = f"(( BASH_SUBSHELL == 0 && ++commands == {count} ))"
        hook = f"set -T; trap 'if {is_time}; then : > acted; {action}; fi' DEBUG\n"
        outcome = run_script(hook.encode() + saved)
        if not os.path.exists("acted"):
            return
        os.remove("acted")
        yield outcome
