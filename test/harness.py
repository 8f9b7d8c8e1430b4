"""Starts the built program, $PROGRAM, for the scripts in this folder."""
import os
import resource
import signal
import subprocess
import time
from contextlib import contextmanager
from pathlib import Path
from typing import NamedTuple

# The names of a large run's files or folders, in the list's order.
NAMES = sorted(f"f{number}" for number in range(200_000))

# A shell's `&` leaves SIGINT ignored, and the program would inherit that. It inherits no handler.
signal.signal(signal.SIGINT, signal.default_int_handler)


class Result(NamedTuple):
    exit_code: int
    output: str
    errors: str


def scan(folder, names, sighting="1:1"):
    """Returns the line for a scan that shows these files at once."""
    return " ".join([f"scan {folder} 0 ok", *(f"{name}={sighting}" for name in names)])


def write_scenario(lines, cwd="."):
    Path(cwd, "s.txt").write_text("\n".join(lines))


@contextmanager
def start(options, scenario="s.txt", cwd=".", max_file_size=None):
    """Starts a run with no wait between scans, and kills it if it outlasts the `with` block."""

    def limit_files():
        resource.setrlimit(resource.RLIMIT_FSIZE, (max_file_size, max_file_size))

    with subprocess.Popen(
        [os.environ["PROGRAM"], "--interval", "0", *options.split(), scenario],
        cwd=cwd,
        stdout=subprocess.PIPE,
        stderr=subprocess.PIPE,
        text=True,
        # Only when it's needed, since it isn't safe in a script that has threads.
        preexec_fn=None if max_file_size is None else limit_files,
    ) as process:
        try:
            yield process
        finally:
            process.kill()


def finish(process, timeout=50):
    """Waits for the run to end."""
    output, errors = process.communicate(timeout=timeout)
    return Result(process.returncode, output, errors)


def run(options, max_file_size=None):
    """Plays s.txt to its end."""
    with start(options, max_file_size=max_file_size) as process:
        return finish(process)


def wait_for_a_line(ledger):
    give_up_at = time.monotonic() + 30
    while not (os.path.exists(ledger) and os.path.getsize(ledger) > 0):
        assert time.monotonic() < give_up_at, f"{ledger} got no line"
        time.sleep(0.01)
