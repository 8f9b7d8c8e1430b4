#!/usr/bin/env python3
"""Tries the built program's retry wait on the real clock, and with 200,000 files."""
import time

from harness import NAMES, run, scan, write_scenario

BOTH_SCANS = [scan("a", NAMES)] * 2


def every_wait_is_served_in_full():
    script = ["scan a 0 ok r=1:1"] * 2
    script += ["parse a r 1:1 0 fail"] * 9 + ["parse a r 1:1 0 ok Ito 45", "publish a r 1:1 0 fail"]
    write_scenario(script)
    began = time.monotonic()
    lines = run("--tries 10 --retry-wait 50").output.splitlines()
    seconds = time.monotonic() - began
    assert lines == ["a/r 1 1:1 unpublished", "total 1 published 0"], lines
    assert seconds >= 18 * 0.05, seconds


def every_file_waits_once():
    script = list(BOTH_SCANS)
    for name in NAMES:
        script += [f"parse a {name} 1:1 0 fail", f"parse a {name} 1:1 0 ok Ito 45"]
    write_scenario(script)
    lines = run("--workers 64 --deadline 3600000 --retry-wait 1").output.splitlines()
    expected = [f"a/{name} 1 1:1 published Ito 45" for name in NAMES]
    assert lines == [*expected, "total 200000 published 200000"], lines[-3:]


def withdrawals_end_the_longest_waits():
    write_scenario([*BOTH_SCANS, "scan a 500 ok"])
    lines = run("--workers 64 --deadline 3600000 --retry-wait 3600000").output.splitlines()
    expected = [f"a/{name} 1 1:1 withdrawn" for name in NAMES]
    assert lines == [*expected, "total 200000 published 0"], lines[-3:]


every_wait_is_served_in_full()
every_file_waits_once()
withdrawals_end_the_longest_waits()
