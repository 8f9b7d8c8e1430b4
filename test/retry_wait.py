#!/usr/bin/env python3
"""Tries the built program's retry wait on the real clock, and with 200,000 files."""
import os
import subprocess
import time

NAMES = sorted(f"f{number}" for number in range(200_000))
BOTH_SCANS = [" ".join(["scan a 0 ok", *(f"{name}=1:1" for name in NAMES)])] * 2


def run(options, script):
    """Returns the lines of the list, and the seconds that the run took."""
    with open("s.txt", "w") as file:
        file.write("\n".join(script))
    command = [os.environ["PROGRAM"], "--interval", "0", *options.split(), "s.txt"]
    start = time.monotonic()
    result = subprocess.run(command, capture_output=True, text=True, timeout=50)
    return result.stdout.splitlines(), time.monotonic() - start


def every_wait_is_served_in_full():
    script = ["scan a 0 ok r=1:1"] * 2
    script += ["parse a r 1:1 0 fail"] * 9 + ["parse a r 1:1 0 ok Ito 45", "publish a r 1:1 0 fail"]
    lines, seconds = run("--tries 10 --retry-wait 50", script)
    assert lines == ["a/r 1 1:1 unpublished", "total 1 published 0"], lines
    assert seconds >= 18 * 0.05, seconds


def every_file_waits_once():
    script = list(BOTH_SCANS)
    for name in NAMES:
        script += [f"parse a {name} 1:1 0 fail", f"parse a {name} 1:1 0 ok Ito 45"]
    lines, _ = run("--workers 64 --deadline 3600000 --retry-wait 1", script)
    expected = [f"a/{name} 1 1:1 published Ito 45" for name in NAMES]
    assert lines == [*expected, "total 200000 published 200000"], lines[-3:]


def withdrawals_end_the_longest_waits():
    script = [*BOTH_SCANS, "scan a 500 ok"]
    lines, _ = run("--workers 64 --deadline 3600000 --retry-wait 3600000", script)
    expected = [f"a/{name} 1 1:1 withdrawn" for name in NAMES]
    assert lines == [*expected, "total 200000 published 0"], lines[-3:]


every_wait_is_served_in_full()
every_file_waits_once()
withdrawals_end_the_longest_waits()
