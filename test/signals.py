#!/usr/bin/env python3
"""Sends the built program real signals: while it reads, while it watches and while it prints."""
import os
import signal
import subprocess
import time

SCENARIO = """\
scan east 0 ok a=1:1 b=1:1
scan east 0 ok a=1:1 b=1:1
scan east 0 silent
parse east a 1:1 0 ok Ito 45
publish east a 1:1 3000 ok
parse east b 1:1 0 silent
"""
EXPECTED = "east/a 1 1:1 published Ito 45\neast/b 1 1:1 stopped\ntotal 2 published 1\n"


def start(path):
    return subprocess.Popen(
        [os.environ["PROGRAM"], "--interval", "0", "--deadline", "60000", path],
        stdout=subprocess.PIPE,
        stderr=subprocess.PIPE,
        text=True,
        # A shell's `&` would leave SIGINT ignored.
        preexec_fn=lambda: signal.signal(signal.SIGINT, signal.SIG_DFL),
    )


def play(scenario):
    with open("s.txt", "w") as file:
        file.write(scenario)
    return start("s.txt")


def finish(process):
    try:
        return (*process.communicate(timeout=20), process.returncode)
    finally:
        process.kill()


def signal_ends_a_read_from_a_stalled_pipe(kind):
    path = f"pipe-{kind.name}"
    os.mkfifo(path)
    process = start(path)
    with open(path, "w"):  # This waits until the program has opened the other end.
        process.send_signal(kind)
        result = finish(process)
    assert result == ("", "", -kind), (kind, result)


def signals_without_a_pause_stop_the_run_once(kind):
    process = play(SCENARIO)
    time.sleep(2)
    give_up_at = time.monotonic() + 20
    while process.poll() is None and time.monotonic() < give_up_at:
        process.send_signal(kind)
    process.kill()
    result = finish(process)
    assert result == (EXPECTED, "incomplete\n", 1), (kind, result)


def signal_does_not_cut_the_list_short(kind):
    names = sorted(f"f{number}" for number in range(100_000))  # far more than a pipe holds
    process = play(" ".join(["scan a 0 ok", *(f"{name}=1:1" for name in names)]))
    first = os.read(process.stdout.fileno(), 1).decode()
    process.send_signal(kind)
    time.sleep(3)  # A write that's canceled still gets two seconds.
    rest, errors, exit_code = finish(process)
    expected = "".join(f"a/{name} - 1:1 unsettled\n" for name in names) + "total 0 published 0\n"
    assert (errors, exit_code) == ("", 0), (kind, errors, exit_code)
    assert first + rest == expected, (kind, rest[-200:])


for kind in [signal.SIGINT, signal.SIGTERM]:
    signal_ends_a_read_from_a_stalled_pipe(kind)
    signals_without_a_pause_stop_the_run_once(kind)
    signal_does_not_cut_the_list_short(kind)
