#!/usr/bin/env python3
"""Tells the built program to stop while it's suspended or busy. Each run has a new ledger, whose
creation shows when watching starts."""
import os
import signal
import tempfile
import time
from concurrent.futures import ThreadPoolExecutor

from harness import finish, start, write_scenario

SCANS = ["scan a 0 ok r=1:1"] * 2
SLOW_PARSE = ["parse a r 1:1 2500 ok X 50"]
SECOND_PARSE = ["parse a r 1:1 0 fail", "parse a r 1:1 0 ok X 50"]
SECOND_PUBLISH = ["parse a r 1:1 0 ok X 50", "publish a r 1:1 0 fail", "publish a r 1:1 0 ok"]


def send_on_time(process, ledger, signals):
    """Sends each signal at its time, in seconds, and returns whether they were all punctual."""
    began = now = time.monotonic()
    while process.poll() is None and not os.path.exists(ledger):
        began = now
        time.sleep(0.001)
        now = time.monotonic()
    for seconds, kind in signals:
        time.sleep(max(0, began + seconds - time.monotonic()))
        process.send_signal(kind)
        if time.monotonic() > began + seconds + 0.09:
            return False
    return True


def play(scenario, signals):
    """Returns the exit code and the first line. It starts again if this script was held up."""
    for _ in range(10):
        with tempfile.TemporaryDirectory(dir=".") as folder:
            write_scenario(scenario, cwd=folder)
            with start("--deadline 60000 --retry-wait 2500 --ledger l", cwd=folder) as process:
                if send_on_time(process, f"{folder}/l", signals):
                    exit_code, output, _ = finish(process, timeout=30)
                    return exit_code, output.partition("\n")[0]
    raise AssertionError("the signals were never sent on time")


def suspended(calls, outcome):
    """Which task wakes first varies, so this takes many runs."""
    suspend, resume = (1, signal.SIGSTOP), (3.5, signal.SIGCONT)
    cases = [(SCANS + calls + ["stop 2000"], [suspend, resume])] * 30
    for kind in [signal.SIGINT, signal.SIGTERM] * 3:
        cases.append((SCANS + calls, [suspend, (1.1, kind), resume]))
    with ThreadPoolExecutor(len(cases)) as pool:
        results = set(pool.map(lambda case: play(*case), cases))
    assert results == {(1, f"a/r 1 1:1 {outcome}")}, (calls, results)


def busy():
    """The signal and then the parse's answer come while a million names are being taken in."""
    names = " ".join(f"f{number}=1:1" for number in range(1_000_000))
    scenario = SCANS + ["parse a r 1:1 650 ok X 50", f"scan z 500 ok {names}"]
    result = play(scenario, [(0.55, signal.SIGTERM)])
    assert result == (1, "a/r 1 1:1 stopped"), result


suspended(SLOW_PARSE, "stopped")
suspended(SECOND_PARSE, "stopped")
suspended(SECOND_PUBLISH, "unpublished")
busy()
