"""Runs a saved plan. This is a helper of the other scripts."""
import os
import subprocess
import tempfile


def run_script(script, prepare=None, **fakes):
    """Returns the exit code and the lines of standard error. Each fake is a line of sh that stands
    in for the command of its name."""
    with tempfile.TemporaryDirectory(dir=".") as folder:
        for name, line in fakes.items():
            with open(f"{folder}/{name}", "w") as file:
                file.write(f"#!/bin/sh\n{line}\n")
            os.chmod(f"{folder}/{name}", 0o755)
        settings = {**os.environ, "PATH": f"{os.path.abspath(folder)}:{os.environ['PATH']}"}
        result = subprocess.run(["bash"], input=script, capture_output=True, env=settings,
                                preexec_fn=prepare)
    assert result.stdout == b"", result
    return result.returncode, result.stderr.decode().splitlines()
