#!/usr/bin/env python3
"""Sends the built program real signals, without a pause, from mid-run until it exits."""
import os
import signal
import subprocess
import time

SCENARIO = """\
scan east 0 ok a=1:1 b=1:1
scan east 0 ok a=1:1 b=1:1
scan east 0 silent
parse east a 1:1 0 ok Ito 45
publish east a 1:1 3000 ok
parse east b 1:1 0 silent
"""
EXPECTED = "east/a 1 1:1 published Ito 45\neast/b 1 1:1 stopped\ntotal 2 published 1\n"

with open("s.txt", "w") as file:
    file.write(SCENARIO)

for kind in [signal.SIGINT, signal.SIGTERM]:
    command = [os.environ["PROGRAM"], "--interval", "0", "--deadline", "60000", "s.txt"]
    process = subprocess.Popen(command, stdout=subprocess.PIPE, stderr=subprocess.PIPE, text=True)
    time.sleep(2)
    give_up_at = time.monotonic() + 20
    while process.poll() is None and time.monotonic() < give_up_at:
        process.send_signal(kind)
    process.kill()
    result = (*process.communicate(), process.returncode)
    assert result == (EXPECTED, "incomplete\n", 1), (kind, result)
