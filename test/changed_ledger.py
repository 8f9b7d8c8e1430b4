#!/usr/bin/env python3
"""Meddles with the built program's ledger between two outcomes, on a real disk."""
import subprocess
import tempfile
from concurrent.futures import ThreadPoolExecutor
from pathlib import Path

from harness import finish, start, wait_for_a_line, write_scenario

SCENARIO = [
    "scan e 0 ok a=1:1 b=1:1",
    "scan e 0 ok a=1:1 b=1:1",
    "parse e a 1:1 0 ok X 45",
    "parse e b 1:1 4000 ok X 50",
]
FIRST, SECOND = "e/a 1 1:1 published X 45\n", "e/b 1 1:1 published X 50\n"
LIST = FIRST + SECOND + "total 2 published 2\n"

# Each is the ledger's name and a shell command. `link` leads to d/l.
CHANGES = [
    ("l", "cp l l.new; mv l.new l"),
    ("l", "rm l"),
    ("l", "mv l l.old"),
    ("l", "truncate -s 9 l"),
    ("l", "echo 'e/z 1 1:1 failed' >> l"),
    ("l", "rm l; mkdir l"),
    ("l", "rm l; mkfifo l"),
    ("l", "rm l; ln -s l l"),
    ("l", "cp l d/copy; rm l; ln -s d/copy l"),
    ("d/l", "mv d d.old"),
    ("d/l", "mv d d.old; mkdir d; cp d.old/l d/l"),
    ("d/l", "mv d d.old; touch d"),
    ("link", "rm link"),
    ("link", "cp d/l copy; ln -sf copy link"),
    ("link", "cp d/l copy; mv copy d/l"),
]
HARMLESS = [
    ("l", "cat l; cp l copy; touch l; chmod 600 l; ln l hard; ln -s l soft"),
    ("l", "mv l away; mv away l"),
    ("l", "ln l hard; rm l; mv hard l"),
    ("l", "mv l d/moved; ln -s d/moved l"),
    ("d/l", "mv d moved; ln -s moved d"),
    ("link", "touch link"),
    ("link", "ln d/l hard; ln -sf hard link"),
]


def contents(folder):
    return {path: path.read_text() for path in folder.rglob("*") if path.is_file()}


def check(name, command):
    folder = Path(tempfile.mkdtemp(dir="."))
    write_scenario(SCENARIO, cwd=folder)
    (folder / "d").mkdir()
    (folder / "link").symlink_to("d/l")
    ledger = folder / name
    with start(f"--deadline 9000 --ledger {name}", cwd=folder) as process:
        wait_for_a_line(ledger)
        subprocess.run(["sh", "-ec", command], cwd=folder, check=True, capture_output=True)
        left = contents(folder)
        result = finish(process, timeout=30)

    if (name, command) in HARMLESS:
        assert result == (0, LIST, ""), (command, result)
        assert ledger.read_text() == FIRST + SECOND, command
    else:
        assert result == (3, LIST, "ledger lost: changed during the run\n"), (command, result)
        assert contents(folder) == left, command


cases = CHANGES + HARMLESS
with ThreadPoolExecutor(len(cases)) as pool:
    list(pool.map(lambda case: check(*case), cases))
