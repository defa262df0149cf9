#!/usr/bin/env python3
"""Runs the example in README.md, and checks that it prints what the page shows.

The test runner has built the server already, so its program and port take the place of the page's.
"""
import os
import re
import signal
import subprocess
from pathlib import Path

from harness import PORT, PROGRAM

PROJECT = Path(__file__).resolve().parent.parent
README = (PROJECT / "README.md").read_text(encoding="utf-8")


def blocks(language):
    return "".join(re.findall(rf"^```{language}\n(.*?)^```$", README, re.MULTILINE | re.DOTALL))


def without_times(text):
    return re.sub(r"\d{4}-\d\d-\d\dT[\d:.]+Z", "TIME", text)


def with_our_port(text):
    return text.replace("127.0.0.1:9000", f"127.0.0.1:{PORT}")


os.mkdir("tmp")
os.symlink(PROGRAM, "tmp/main")
os.symlink(PROJECT / "scripts", "scripts")
script = with_our_port(blocks("sh"))
assert script.startswith("stet build\n")

shell = subprocess.Popen(
    ["sh", "-ec", script.removeprefix("stet build\n")],
    env={**os.environ, "TMPDIR": os.getcwd()},
    stdout=subprocess.PIPE,
    text=True,
    start_new_session=True,
)
try:
    printed, _ = shell.communicate(timeout=60)  # This waits for the server to end too.
except subprocess.TimeoutExpired:
    os.killpg(shell.pid, signal.SIGKILL)
    raise
assert shell.returncode == 0
assert without_times(printed) == without_times(with_our_port(blocks("text"))), printed
