#!/usr/bin/env python3
"""Tells the built program to stop while it's suspended or busy. Each run has a new ledger, whose
creation shows when watching starts."""
import os
import signal
import subprocess
import tempfile
import time
from concurrent.futures import ThreadPoolExecutor

SCANS = "scan a 0 ok r=1:1\n" * 2
SLOW_PARSE = "parse a r 1:1 2500 ok X 50\n"
SECOND_PARSE = "parse a r 1:1 0 fail\nparse a r 1:1 0 ok X 50\n"
SECOND_PUBLISH = "parse a r 1:1 0 ok X 50\npublish a r 1:1 0 fail\npublish a r 1:1 0 ok\n"


def send_on_time(process, ledger, signals):
    """Sends each signal at its time, in seconds, and returns whether they were all punctual."""
    start = now = time.monotonic()
    while process.poll() is None and not os.path.exists(ledger):
        start = now
        time.sleep(0.001)
        now = time.monotonic()
    for seconds, kind in signals:
        time.sleep(max(0, start + seconds - time.monotonic()))
        process.send_signal(kind)
        if time.monotonic() > start + seconds + 0.09:
            return False
    return True


def play(scenario, signals):
    """Returns the exit code and the first line. It starts again if this script was held up."""
    for _ in range(10):
        with tempfile.TemporaryDirectory(dir=".") as folder:
            with open(f"{folder}/s.txt", "w") as file:
                file.write(scenario)
            options = f"--interval 0 --deadline 60000 --retry-wait 2500 --ledger {folder}/l"
            command = [os.environ["PROGRAM"], *options.split(), f"{folder}/s.txt"]
            process = subprocess.Popen(command, stdout=subprocess.PIPE, stderr=subprocess.DEVNULL)
            try:
                if send_on_time(process, f"{folder}/l", signals):
                    output, _ = process.communicate(timeout=30)
                    return process.returncode, output.decode().partition("\n")[0]
            finally:
                process.kill()
                process.wait()
    raise AssertionError("the signals were never sent on time")


def suspended(calls, outcome):
    """Which task wakes first varies, so this takes many runs."""
    suspend, resume = (1, signal.SIGSTOP), (3.5, signal.SIGCONT)
    cases = [(SCANS + calls + "stop 2000\n", [suspend, resume])] * 30
    for kind in [signal.SIGINT, signal.SIGTERM] * 3:
        cases.append((SCANS + calls, [suspend, (1.1, kind), resume]))
    with ThreadPoolExecutor(len(cases)) as pool:
        results = set(pool.map(lambda case: play(*case), cases))
    assert results == {(1, f"a/r 1 1:1 {outcome}")}, (calls, results)


def busy():
    """The signal and then the parse's answer come while a million names are being taken in."""
    names = " ".join(f"f{number}=1:1" for number in range(1_000_000))
    scenario = f"{SCANS}parse a r 1:1 650 ok X 50\nscan z 500 ok {names}\n"
    result = play(scenario, [(0.55, signal.SIGTERM)])
    assert result == (1, "a/r 1 1:1 stopped"), result


suspended(SLOW_PARSE, "stopped")
suspended(SECOND_PARSE, "stopped")
suspended(SECOND_PUBLISH, "unpublished")
busy()
