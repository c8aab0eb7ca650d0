#!/usr/bin/env python3
"""Sends the built program what a terminal does, which goes to the library's process too."""
import os
import signal
import subprocess
import time
from pathlib import Path

PROGRAM = os.environ["PROGRAM"]
Path("short").write_text("task t 1\nmutex m\nlock t m\nunlock t m\n")
Path("long").write_text("task t 1\nmutex m\n" + "lock t m\nunlock t m\n" * 20_000)
os.mkfifo("next")


def start(*command):
    return subprocess.Popen(
        command,
        stdin=subprocess.DEVNULL,
        stdout=subprocess.PIPE,
        text=True,
        start_new_session=True,
        preexec_fn=lambda: signal.signal(signal.SIGINT, signal.SIG_DFL),
    )


# Ctrl-C, or a job's cancellation, ends the harness at any point of a script, and blames none.
for number in (signal.SIGINT, signal.SIGTERM):
    for delay_ms in range(0, 200, 20):
        harness = start(PROGRAM, "--timeout", "1m", "short", "next", *["long"] * 100)
        Path("next").write_text(Path("short").read_text())
        time.sleep(delay_ms / 1000)
        os.killpg(harness.pid, number)
        report, _ = harness.communicate()
        assert (harness.returncode, report) == (-number, ""), (number, harness.returncode, report)

# Under nohup, a hangup changes nothing. The pipe holds the suite until it has come.
harness = start("nohup", PROGRAM, "short", "next", "short")
with open("next", "w") as script:
    os.killpg(harness.pid, signal.SIGHUP)
    script.write(Path("short").read_text())
report, _ = harness.communicate()
assert harness.returncode == 0, report
assert report.endswith("\n3 passed, 0 mismatched, 0 crashed, 0 rejected\n"), report
