// Tests stop lines and signals through the real main (R11).
import sim
import tasks
import unix { SignalKind }
import server/scenarios {
  main_host, read_file, run_command, set_disk_fault, start_command, write_file,
}
import ./scenes { as_text, incomplete, two_reports, with_scenario }

// ## While the run is watching

test "a stop ends the versions that are parsing or queued" with scenarios {
  lines: List<Str> = [
    "stop 700",
    "scan east 0 ok a=7:1 b=8:1",
    "scan east 0 ok a=7:1 b=8:1",
    "parse east a 7:1 900 ok Ito 45",
    "parse east b 8:1 0 ok Kim 50",
  ]
  with_scenario(lines, () => {
    expect run_command("--workers 1 s.txt")
      == incomplete(["east/a 1 7:1 stopped", "east/b 1 8:1 stopped", "total 2 published 0"])
  })
}

test "a stop ends each version as far as it has got" with scenarios {
  lines: List<Str> = [
    "scan east 0 ok a=1:1 b=2:1 c=3:1 d=4:1",
    "scan east 0 ok a=1:1 b=2:1 c=3:1 d=4:1",
    "parse east a 1:1 900 ok Ruiz 55",
    "parse east b 2:1 0 ok Sato 60",
    "publish east b 2:1 1200 ok",
    "parse east c 3:1 0 ok Kim 50",
    "publish east c 3:1 0 fail",
    "publish east c 3:1 0 ok",
    "parse east d 4:1 0 ok Lee 45",
    "stop 450",
  ]
  with_scenario(lines, () => {
    expect run_command("--interval 0 --workers 3 --deadline 2000 --retry-wait 900 s.txt")
      == incomplete([
        "east/a 1 1:1 stopped",
        "east/b 1 2:1 published Sato 60",
        "east/c 1 3:1 unpublished",
        "east/d 1 4:1 stopped",
        "total 4 published 1",
      ])
  })
}

test "a signal stops the run, and more of them do nothing" with scenarios {
  lines: List<Str> = [
    "scan e 0 ok a=1:1 b=1:1",
    "scan e 0 ok a=1:1 b=1:1",
    "parse e a 1:1 0 ok Ito 45",
    "publish e a 1:1 9000 ok",
    "parse e b 1:1 0 silent",
    each("", "stop 2500", "stop 3600000"),
  ]
  signal: SignalKind = each(:int, :term)
  with_scenario(lines, () => {
    process = start_command("--deadline 20000 --tries 1 s.txt")
    for _ in 0..3 {
      _ = tasks.sleep(1s)
      process.signal(signal)
    }

    expect process.wait_for_exit(7s) == 1 and process.stderr() == "incomplete\n"
    expect process.stdout()
      == as_text(["e/a 1 1:1 published Ito 45", "e/b 1 1:1 stopped", "total 2 published 1"])
  })
}

test "a signal ends the retry waits, and the ledger gets their outcomes" with scenarios {
  lines: List<Str> = [
    "scan e 0 ok a=1:1 b=1:1 c=1:1",
    "scan e 0 ok a=1:1 b=1:1 c=1:1",
    "scan e 0 ok a=1:1 b=1:1",
    "parse e a 1:1 0 ok Ito 45",
    "publish e a 1:1 0 fail",
    "publish e a 1:1 0 ok",
  ]
  ended: List<Str> = ["e/a 1 1:1 unpublished", "e/b 1 1:1 stopped", "e/c 1 1:1 withdrawn"]
  with_scenario(lines, () => {
    process = start_command("--ledger l --workers 3 --retry-wait 3600000 s.txt")
    _ = tasks.sleep(1m)
    expect read_file("l") == "e/c 1 1:1 withdrawn\n"
    process.signal(:term)
    expect process.wait_for_exit(1s) == 1
    expect process.stdout() == as_text(ended + ["total 3 published 0"])
    expect (read_file("l") else "").lines().sorted() == ended
  })
}

// ## While the run is suspended

test "a stop counts from when it came, though the run was suspended" with scenarios {
  (calls, outcome) = each(
    ("parse a r 1:1 800 ok X 50", "stopped"),
    ("parse a r 1:1 0 fail\nparse a r 1:1 0 ok X 50", "stopped"),
    ("parse a r 1:1 0 ok X 50\npublish a r 1:1 0 fail\npublish a r 1:1 0 ok", "unpublished"),
  )
  signal: SignalKind? = each(some(:int), some(:term), none)
  stop_line = if signal is none { "stop 400" } else { "" }
  with_scenario(["scan a 0 ok r=1:1", "scan a 0 ok r=1:1", calls, stop_line], () => {
    process = start_command("--interval 0 --retry-wait 800 s.txt")
    _ = tasks.sleep(200ms)
    process.signal(:stop)
    _ = tasks.sleep(100ms)
    if signal is some(kind) { process.signal(kind) }
    _ = tasks.sleep(600ms)
    process.signal(:cont)
    exit_code = process.wait_for_exit(1s)
    expect process.stdout() == as_text(["a/r 1 1:1 {outcome}", "total 1 published 0"])
    expect exit_code == 1
  })
}

test "a suspended run still takes in what fell due before its stop line, but makes no call"
    with scenarios {
  sim.set_max_delay(0ms)  // Or each look at the signal queue takes some milliseconds.
  lines: List<Str> = [
    "scan a 0 ok r=1:1 s=1:1 t=1:1 u=1:1 v=1:1",
    "scan a 0 ok r=1:1 s=1:1 t=1:1 u=1:1 v=1:1",
    "scan a 450 ok r=1:1 s=1:1 t=1:1 v=1:1",
    "scan b 600 ok r=1:1",
    "parse a r 1:1 300 ok X 50",
    "parse a s 1:1 350 bad",
    "parse a t 1:1 400 ok X 51",
    "parse a u 1:1 0 silent",
    "parse a v 1:1 600 bad",
    "stop 550",
  ]
  with_scenario(lines, () => {
    process = start_command("--interval 0 --workers 5 s.txt")
    _ = tasks.sleep(200ms)
    main_host().pause(700ms)
    expect process.wait_for_exit(2s) == 1
    expect process.stdout() == as_text([
      "a/r 1 1:1 stopped",
      "a/s 1 1:1 rejected",
      "a/t 1 1:1 rejected",
      "a/u 1 1:1 withdrawn",
      "a/v 1 1:1 stopped",
      "total 5 published 0",
    ])
  })
}

// ## While the ledger's disk hangs

test "a signal ends a run whose ledger won't open" with scenarios {
  with_scenario(two_reports, () => {
    write_file("l", "")
    set_disk_fault(:stalled("l"))
    process = start_command("--ledger l s.txt")
    expect process.wait_for_exit(1m) is none
    process.signal(:int)
    expect process.wait_for_exit(1s) == 0 and process.stdout() == "total 0 published 0\n"
  })
}

test "a signal while the ledger opens isn't lost, and hides no refusal" with scenarios {
  (before, exit_code, list) = each(("", 0, "total 0 published 0\n"), ("x\n", 2, ""))
  with_scenario(two_reports, () => {
    write_file("l", before)
    set_disk_fault(:stalled("l"))
    process = start_command("--ledger l s.txt")
    _ = tasks.sleep(1s)
    process.signal(:int)
    _ = tasks.sleep(50ms)
    set_disk_fault(:ok)
    expect process.wait_for_exit(1s) == exit_code and process.stdout() == list
  })
}

test "a ledger whose disk hangs is waited for, but not long after a stop" with scenarios {
  with_scenario(two_reports, () => {
    process = start_command("--ledger l --workers 1 s.txt")
    _ = tasks.sleep(200ms)
    set_disk_fault(:stalled("l"))
    expect process.wait_for_exit(1m) is none
    process.signal(:term)
    expect process.wait_for_exit(3s) == 3
    expect process.stderr() == "ledger lost: \"l\": it's busy\n"
    expect process.stdout()
      == as_text(["w/p 1 5:1 published Lee 70", "w/q 1 6:1 stopped", "total 2 published 1"])
  })
}

test "a disk that answers soon after a stop gets every line" with scenarios {
  with_scenario(two_reports + ["stop 5000"], () => {
    process = start_command("--ledger l --workers 1 s.txt")
    _ = tasks.sleep(200ms)
    set_disk_fault(:stalled("l"))
    _ = tasks.sleep(6s)
    set_disk_fault(:ok)
    expect process.wait_for_exit(1s) == 1
    expect read_file("l") == as_text(["w/p 1 5:1 published Lee 70", "w/q 1 6:1 stopped"])
  })
}
