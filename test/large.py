#!/usr/bin/env python3
"""Runs large scenarios through the built program. Each takes some seconds, and would take
minutes if the work grew with the square of its size, or if folders had to take turns."""
from harness import NAMES, run, scan, write_scenario


def check(script, expected_lines, published):
    write_scenario(script)
    exit_code, output, errors = run("--workers 64 --deadline 3600000")
    accepted = sum(not line.endswith(" unsettled") for line in expected_lines)
    total = f"total {accepted} published {published}"
    assert (exit_code, errors) == (0, ""), (exit_code, errors)
    assert output.splitlines() == [*expected_lines, total], output[-200:]


def many_folders():
    script = []
    for folder in NAMES:
        script += [scan(folder, ["r"])] * 2 + [f"parse {folder} r 1:1 0 ok Ito 45"]
    check(script, [f"{folder}/r 1 1:1 published Ito 45" for folder in NAMES], len(NAMES))


def slow_folders_are_all_watched_at_once():
    script = [f"scan {folder} 5000 ok r=1:1" for folder in NAMES]
    check(script, [f"{folder}/r - 1:1 unsettled" for folder in NAMES], 0)


def withdrawals_from_a_long_queue():
    script = [scan("a", NAMES), scan("a", NAMES), scan("a", NAMES[::2]), scan("a", [])]
    script += [f"parse a {name} 1:1 0 silent" for name in NAMES]
    check(script, [f"a/{name} 1 1:1 withdrawn" for name in NAMES], 0)


def many_versions_of_one_file():
    stamps = range(1, 50_001)
    script = []
    for stamp in stamps:
        script += [scan("a", ["r"], f"1:{stamp}")] * 2 + [f"parse a r 1:{stamp} 0 silent"]
    script += [scan("a", ["r"], "0:0"), scan("a", [])]
    check(script, [f"a/r {stamp} 1:{stamp} replaced" for stamp in stamps], 0)


many_folders()
slow_folders_are_all_watched_at_once()
withdrawals_from_a_long_queue()
many_versions_of_one_file()
