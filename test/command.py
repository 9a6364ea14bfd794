"""Runs the built program, $PROGRAM, with no terminal, as a script would."""
import os
import subprocess


def run(*arguments, stdout=subprocess.PIPE, timeout=60):
    return subprocess.run(
        [os.environ["PROGRAM"], *arguments],
        stdin=subprocess.DEVNULL,
        stdout=stdout,
        stderr=subprocess.PIPE,
        env={**os.environ, "TZ": "UTC"},
        encoding="utf-8",
        timeout=timeout,
    )


def printed(path, timeout=60):
    """Returns the lines that --print gives for ann."""
    result = run("--replay", "--print", "ann", path, timeout=timeout)
    assert result.returncode == 0, result.stderr
    return result.stdout.splitlines()
