#!/usr/bin/env python3
"""Tries the built program's ledger on a real disk: locks, kills, failed writes and large runs."""
import os
import resource
import signal
import subprocess
import time

NAMES = sorted(f"f{number}" for number in range(200_000))


def write_scenario(names, parse="0 ok Ito 45"):
    scan = " ".join(["scan a 0 ok", *(f"{name}=1:1" for name in names)])
    with open("s.txt", "w") as file:
        file.write("\n".join([scan, scan, *(f"parse a {name} 1:1 {parse}" for name in names)]))


def start(path, max_file_size=None):
    def limit_files():
        if max_file_size is not None:
            resource.setrlimit(resource.RLIMIT_FSIZE, (max_file_size, max_file_size))

    options = ["--ledger", path, "--interval", "0", "--deadline", "3600000"]
    return subprocess.Popen(
        [os.environ["PROGRAM"], *options, "s.txt"],
        stdout=subprocess.PIPE,
        stderr=subprocess.PIPE,
        text=True,
        preexec_fn=limit_files,
    )


def finish(process, timeout=50):
    try:
        output, errors = process.communicate(timeout=timeout)
        return process.returncode, output.splitlines(), errors
    finally:
        process.kill()


def whole_lines(path):
    with open(path) as file:
        return file.read().split("\n")[:-1]


def wait_for_a_line(process, path):
    give_up_at = time.monotonic() + 30
    while not (os.path.exists(path) and os.path.getsize(path) > 0):
        if time.monotonic() > give_up_at:
            process.kill()
            raise AssertionError(f"{path} got no line")
        time.sleep(0.01)


def expect_next_run_finishes(path, names):
    before = whole_lines(path)
    exit_code, listed, errors = finish(start(path))
    after = whole_lines(path)
    assert (exit_code, errors) == (0, ""), (exit_code, errors)
    assert after[: len(before)] == before
    published = sorted(line for line in after if line.endswith(" published Ito 45"))
    assert len(published) == len(names), len(published)
    assert published == [line.replace(" earlier", "") for line in listed[:-1]]


def only_a_regular_file_will_do():
    write_scenario(["r"])
    os.mkfifo("pipe")
    os.symlink("loop", "loop")
    for path in ["pipe", "loop", ".", "/dev/null", "none/l", "new/"]:
        result = finish(start(path))
        assert result == (2, [], f"bad ledger: {path}\n"), result
    assert not os.path.exists("new")


def a_link_is_followed():
    write_scenario(["r"])
    os.mkdir("books")
    os.symlink("books/target", "link")
    assert finish(start("link"))[0] == 0
    assert whole_lines("books/target") == ["a/r 1 1:1 published Ito 45"]


def a_killed_run_leaves_its_lines_and_no_lock():
    write_scenario(NAMES)
    first = start("killed")
    wait_for_a_line(first, "killed")
    first.send_signal(signal.SIGSTOP)
    try:
        os.link("killed", "same")
        result = finish(start("same"))
    finally:
        first.kill()
        first.communicate()
    assert result == (2, [], "ledger busy: same\n"), result
    expect_next_run_finishes("killed", NAMES)


def a_failed_write_stops_the_run():
    names = NAMES[:1000]
    write_scenario(names)
    exit_code, listed, errors = finish(start("full", max_file_size=1000))
    assert exit_code == 3 and errors.startswith("ledger lost: ") and errors.count("\n") == 1, errors
    kept = whole_lines("full")
    published = [line for line in listed[:-1] if " published " in line]
    assert len(listed) == len(names) + 1 and set(kept) <= set(published)
    assert 0 < len(kept) < len(published) <= len(kept) + 2, (kept, published)  # two workers
    expect_next_run_finishes("full", names)


def a_change_amid_constant_writes_is_noticed():
    """Some of these fall between a write's check and the write. It mustn't put the length right by
    filling in what was cut, or by overwriting what was added."""
    write_scenario(NAMES[:50_000])
    extra = "z/r 1 1:1 failed"
    for attempt in range(30):
        path = f"changed-{attempt}"
        process = start(path)
        wait_for_a_line(process, path)
        with open(path, "a") as file:
            if attempt % 2:
                file.write(f"{extra}\n")
            else:
                file.truncate(0)
        exit_code, _, errors = finish(process)
        assert (exit_code, errors) == (3, "ledger lost: changed during the run\n"), (path, exit_code)
        assert whole_lines(path).count(extra) == attempt % 2


def a_stop_records_a_long_queue_promptly():
    write_scenario(NAMES, parse="0 silent")
    with open("s.txt", "a") as file:
        file.write("\nscan a 0 ok" + "".join(f" {name}=1:1" for name in NAMES[1:]))
    process = start("stopped")
    wait_for_a_line(process, "stopped")
    process.terminate()
    exit_code, listed, errors = finish(process, timeout=10)
    assert (exit_code, errors) == (1, "incomplete\n"), (exit_code, errors)
    assert len(listed) == len(NAMES) + 1 and sorted(whole_lines("stopped")) == listed[:-1]


only_a_regular_file_will_do()
a_link_is_followed()
a_killed_run_leaves_its_lines_and_no_lock()
a_failed_write_stops_the_run()
a_change_amid_constant_writes_is_noticed()
a_stop_records_a_long_queue_promptly()
