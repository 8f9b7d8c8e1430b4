#!/usr/bin/env python3
"""Sends the built program real signals: while it reads, while it watches and while it prints."""
import os
import signal
import time

from harness import NAMES, finish, scan, start, write_scenario

OPTIONS = "--deadline 60000"
SCENARIO = [
    "scan east 0 ok a=1:1 b=1:1",
    "scan east 0 ok a=1:1 b=1:1",
    "scan east 0 silent",
    "parse east a 1:1 0 ok Ito 45",
    "publish east a 1:1 3000 ok",
    "parse east b 1:1 0 silent",
]
EXPECTED = "east/a 1 1:1 published Ito 45\neast/b 1 1:1 stopped\ntotal 2 published 1\n"


def signal_ends_a_read_from_a_stalled_pipe(kind):
    path = f"pipe-{kind.name}"
    os.mkfifo(path)
    with start(OPTIONS, scenario=path) as process:
        with open(path, "w"):  # This waits until the program has opened the other end.
            process.send_signal(kind)
            result = finish(process, timeout=20)
    assert result == (-kind, "", ""), (kind, result)


def signals_without_a_pause_stop_the_run_once(kind):
    write_scenario(SCENARIO)
    with start(OPTIONS) as process:
        time.sleep(2)
        give_up_at = time.monotonic() + 20
        while process.poll() is None and time.monotonic() < give_up_at:
            process.send_signal(kind)
        process.kill()
        result = finish(process, timeout=20)
    assert result == (1, EXPECTED, "incomplete\n"), (kind, result)


def signal_does_not_cut_the_list_short(kind):
    names = NAMES[:100_000]  # far more than a pipe holds
    write_scenario([scan("a", names)])
    with start(OPTIONS) as process:
        first = os.read(process.stdout.fileno(), 1).decode()
        process.send_signal(kind)
        time.sleep(3)  # A write that's canceled still gets two seconds.
        exit_code, rest, errors = finish(process, timeout=20)
    expected = "".join(f"a/{name} - 1:1 unsettled\n" for name in names) + "total 0 published 0\n"
    assert (errors, exit_code) == ("", 0), (kind, errors, exit_code)
    assert first + rest == expected, (kind, rest[-200:])


for kind in [signal.SIGINT, signal.SIGTERM]:
    signal_ends_a_read_from_a_stalled_pipe(kind)
    signals_without_a_pause_stop_the_run_once(kind)
    signal_does_not_cut_the_list_short(kind)
