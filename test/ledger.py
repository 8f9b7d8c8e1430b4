#!/usr/bin/env python3
"""Tries the built program's ledger on a real disk: locks, kills, failed writes and large runs."""
import os
import signal

from harness import NAMES, finish, run, scan, start, wait_for_a_line, write_scenario


def settled_reports(names, parse="0 ok Ito 45"):
    return [scan("a", names)] * 2 + [f"parse a {name} 1:1 {parse}" for name in names]


def options_for(ledger):
    return f"--ledger {ledger} --deadline 3600000"


def whole_lines(path):
    with open(path) as file:
        return file.read().split("\n")[:-1]


def expect_next_run_finishes(path, names):
    before = whole_lines(path)
    exit_code, output, errors = run(options_for(path))
    listed = output.splitlines()
    after = whole_lines(path)
    assert (exit_code, errors) == (0, ""), (exit_code, errors)
    assert after[: len(before)] == before
    published = sorted(line for line in after if line.endswith(" published Ito 45"))
    assert len(published) == len(names), len(published)
    assert published == [line.replace(" earlier", "") for line in listed[:-1]]


def only_a_regular_file_will_do():
    write_scenario(settled_reports(["r"]))
    os.mkfifo("pipe")
    os.symlink("loop", "loop")
    for path in ["pipe", "loop", ".", "/dev/null", "none/l", "new/"]:
        result = run(options_for(path))
        assert result == (2, "", f"bad ledger: {path}\n"), result
    assert not os.path.exists("new")


def a_link_is_followed():
    write_scenario(settled_reports(["r"]))
    os.mkdir("books")
    os.symlink("books/target", "link")
    assert run(options_for("link")).exit_code == 0
    assert whole_lines("books/target") == ["a/r 1 1:1 published Ito 45"]


def a_killed_run_leaves_its_lines_and_no_lock():
    write_scenario(settled_reports(NAMES))
    with start(options_for("killed")) as first:
        wait_for_a_line("killed")
        first.send_signal(signal.SIGSTOP)
        os.link("killed", "same")
        result = run(options_for("same"))
        first.kill()
    assert result == (2, "", "ledger busy: same\n"), result
    expect_next_run_finishes("killed", NAMES)


def a_failed_write_stops_the_run():
    names = NAMES[:1000]
    write_scenario(settled_reports(names))
    exit_code, output, errors = run(options_for("full"), max_file_size=1000)
    listed = output.splitlines()
    assert exit_code == 3 and errors.startswith("ledger lost: ") and errors.count("\n") == 1, errors
    kept = whole_lines("full")
    published = [line for line in listed[:-1] if " published " in line]
    assert len(listed) == len(names) + 1 and set(kept) <= set(published)
    assert 0 < len(kept) < len(published) <= len(kept) + 2, (kept, published)  # two workers
    expect_next_run_finishes("full", names)


def a_change_amid_constant_writes_is_noticed():
    """Some of these fall between a write's check and the write. It mustn't put the length right by
    filling in what was cut, or by overwriting what was added."""
    write_scenario(settled_reports(NAMES[:50_000]))
    extra = "z/r 1 1:1 failed"
    for attempt in range(30):
        path = f"changed-{attempt}"
        with start(options_for(path)) as process:
            wait_for_a_line(path)
            with open(path, "a") as file:
                if attempt % 2:
                    file.write(f"{extra}\n")
                else:
                    file.truncate(0)
            exit_code, _, errors = finish(process)
        assert (exit_code, errors) == (3, "ledger lost: changed during the run\n"), (path, exit_code)
        assert whole_lines(path).count(extra) == attempt % 2


def a_stop_records_a_long_queue_promptly():
    write_scenario([*settled_reports(NAMES, parse="0 silent"), scan("a", NAMES[1:])])
    with start(options_for("stopped")) as process:
        wait_for_a_line("stopped")
        process.terminate()
        exit_code, output, errors = finish(process, timeout=10)
    listed = output.splitlines()
    assert (exit_code, errors) == (1, "incomplete\n"), (exit_code, errors)
    assert len(listed) == len(NAMES) + 1 and sorted(whole_lines("stopped")) == listed[:-1]


only_a_regular_file_will_do()
a_link_is_followed()
a_killed_run_leaves_its_lines_and_no_lock()
a_failed_write_stops_the_run()
a_change_amid_constant_writes_is_noticed()
a_stop_records_a_long_queue_promptly()
