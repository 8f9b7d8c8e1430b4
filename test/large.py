#!/usr/bin/env python3
"""Runs large scenarios through the built program. Each takes some seconds, and would take
minutes if the work grew with the square of its size, or if folders had to take turns."""
import os
import subprocess

NAMES = sorted(f"f{number}" for number in range(200_000))


def scan(folder, files):
    return " ".join([f"scan {folder} 0 ok", *files])


def check(script, expected_lines, published):
    with open("s.txt", "w") as file:
        file.write("\n".join(script))
    options = ["--interval", "0", "--workers", "64", "--deadline", "3600000"]
    result = subprocess.run(
        [os.environ["PROGRAM"], *options, "s.txt"], capture_output=True, text=True, timeout=50
    )
    accepted = sum(not line.endswith(" unsettled") for line in expected_lines)
    total = f"total {accepted} published {published}"
    assert (result.returncode, result.stderr) == (0, ""), (result.returncode, result.stderr)
    assert result.stdout.splitlines() == [*expected_lines, total], result.stdout[-200:]


def many_folders():
    script = []
    for folder in NAMES:
        script += [scan(folder, ["r=1:1"])] * 2 + [f"parse {folder} r 1:1 0 ok Ito 45"]
    check(script, [f"{folder}/r 1 1:1 published Ito 45" for folder in NAMES], len(NAMES))


def slow_folders_are_all_watched_at_once():
    script = [f"scan {folder} 5000 ok r=1:1" for folder in NAMES]
    check(script, [f"{folder}/r - 1:1 unsettled" for folder in NAMES], 0)


def withdrawals_from_a_long_queue():
    files = [f"{name}=1:1" for name in NAMES]
    script = [scan("a", files), scan("a", files), scan("a", files[::2]), scan("a", [])]
    script += [f"parse a {name} 1:1 0 silent" for name in NAMES]
    check(script, [f"a/{name} 1 1:1 withdrawn" for name in NAMES], 0)


def many_versions_of_one_file():
    stamps = range(1, 50_001)
    script = []
    for stamp in stamps:
        script += [scan("a", [f"r=1:{stamp}"])] * 2 + [f"parse a r 1:{stamp} 0 silent"]
    script += [scan("a", ["r=0:0"]), scan("a", [])]
    check(script, [f"a/r {stamp} 1:{stamp} replaced" for stamp in stamps], 0)


many_folders()
slow_folders_are_all_watched_at_once()
withdrawals_from_a_long_queue()
many_versions_of_one_file()
