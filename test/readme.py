#!/usr/bin/env python3
"""Runs README.md's examples in one shell, and checks that they print what it shows."""
import contextlib
import os
import pathlib
import re
import signal
import subprocess

readme = (pathlib.Path(__file__).parent.parent / "README.md").read_text(encoding="utf-8")


def blocks(language):
    return re.findall(rf"^```{language}\n(.*?)^```$", readme, re.MULTILINE | re.DOTALL)


# The first example builds the program, which has been done.
build, *examples = blocks("sh")
assert "stet build" in build
os.symlink(os.environ["PROGRAM"], "sheets")

script = "".join(examples).replace(":7400", f":{os.environ['PORT']}") + "wait\n"
shell = subprocess.Popen(["sh", "-ec", script], stdout=subprocess.PIPE, text=True, process_group=0)
try:
    printed = shell.communicate(timeout=60)[0]
finally:
    with contextlib.suppress(ProcessLookupError):  # A failure leaves the server running.
        os.killpg(shell.pid, signal.SIGKILL)

assert shell.returncode == 0 and printed == "".join(blocks("text")), printed
