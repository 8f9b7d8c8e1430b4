// Tests how the real main opens a ledger, goes on from it and adds to it (R14 to R18).
import tasks
import server/scenarios { main_host, read_file, run_command, start_command, write_file }
import ./scenes { as_text, complete, incomplete, one_report, refused, two_reports, with_scenario }

// ## From one run to the next

test "an absent ledger is created empty" with scenarios {
  with_scenario([], () => {
    expect run_command("--ledger l s.txt") == complete(["total 0 published 0"])
    expect read_file("l") == ""
  })
}

test "each line is added as its version ends, even in the queue" with scenarios {
  lines: List<Str> = [
    "scan e 0 ok a=1:1 b=1:1 c=1:1",
    "scan e 0 ok a=1:1 b=1:1 c=1:1",
    "scan e 2000 ok b=1:1",
    "parse e a 1:1 0 bad",
    "parse e b 1:1 0 silent",
  ]
  with_scenario(lines, () => {
    process = start_command("--ledger l --workers 1 --deadline 60000 s.txt")
    _ = tasks.sleep(1s)
    expect read_file("l") == "e/a 1 1:1 rejected\n"
    _ = tasks.sleep(2s)
    process.signal(:kill)
    expect read_file("l") == "e/a 1 1:1 rejected\ne/c 1 1:1 withdrawn\n"
  })
}

test "a run goes on from each file's highest line in the ledger" with scenarios {
  lines: List<Str> = [
    "scan n 0 fail",
    "scan n 0 ok a=1:1 b=4:4",
    "scan n 0 ok a=1:1 b=4:4 c=5:5",
    "scan n 0 ok a=1:1 c=5:5",
    "scan one 0 ok r=6:6",
    "scan down 0 fail",
    "parse n a 1:1 0 ok Cole 60",
    "parse n c 5:5 0 ok Lee 50",
  ]
  before = as_text([
    "n/a 10 2:2 withdrawn",
    "n/a 9 1:1 published Cole 60",
    "n/b 3 4:4 published Ruiz 55",
    "n/b 2 3:3 unpublished",
    "n/c 1 5:5 published Lee 50",
    "old/x 1 1:1 published Ito 20",
    "one/r 4 6:6 published Kim 30",
    "down/r 1 1:1 rejected",
  ])
  with_scenario(lines, () => {
    write_file("ledger.txt", before)
    expect run_command("--ledger ledger.txt s.txt") == complete([
      "n/a 11 1:1 published Cole 60",
      "n/b 3 4:4 earlier published Ruiz 55",
      "n/c 2 5:5 published Lee 50",
      "one/r 4 6:6 earlier published Kim 30",
      "total 2 published 2",
    ])
    expect read_file("ledger.txt")
      == before + as_text(["n/a 11 1:1 published Cole 60", "n/c 2 5:5 published Lee 50"])
  })
}

test "the last ledger named is the one used, and its numbers go past 64 bits" with scenarios {
  lines: List<Str> = [
    "scan e 0 ok r=5:1",
    "scan e 0 ok r=5:1",
    "parse e r 5:1 0 fail",
    "parse e r 5:1 0 ok Sato 60",
  ]
  earlier = "e/r 18446744073709551615 5:1 unpublished"
  added = "e/r 18446744073709551616 5:1 published Sato 60"
  with_scenario([], () => {
    write_file("-", as_text(lines))
    write_file("notes.txt", "not a ledger\n")
    write_file("ledger.txt", as_text([earlier]))
    expect run_command("--ledger notes.txt --tries 1 --ledger ledger.txt --tries 2 -")
      == complete([added, "total 1 published 1"])
    expect read_file("ledger.txt") == as_text([earlier, added])
    expect read_file("notes.txt") == "not a ledger\n"
  })
}

test "three runs share a ledger" with scenarios {
  scans = List.filled(2, Text("scan east 0 ok a=7:1 b=8:1 c=9:1\n")).join("")
  with_scenario([], () => {
    write_file(
      "s.txt",
      scans + as_text([
        "parse east a 7:1 0 ok Ito 45",
        "parse east b 8:1 0 bad",
        "parse east c 9:1 950 ok Kim 50",
        "stop 800",
      ]),
    )
    expect run_command("--ledger ledger.txt --workers 1 s.txt") == incomplete([
      "east/a 1 7:1 published Ito 45",
      "east/b 1 8:1 rejected",
      "east/c 1 9:1 stopped",
      "total 3 published 1",
    ])

    write_file(
      "t.txt",
      scans + as_text([
        "parse east a 7:1 0 ok Ito 80",
        "parse east b 8:1 0 ok Diaz 80",
        "parse east c 9:1 0 ok Kim 50",
      ]),
    )
    expect run_command("--ledger ledger.txt t.txt") == complete([
      "east/a 1 7:1 earlier published Ito 45",
      "east/b 1 8:1 earlier rejected",
      "east/c 2 9:1 published Kim 50",
      "total 1 published 1",
    ])

    write_file("u.txt", as_text([
      "scan east 0 ok a=7:2 b=8:1 c=9:1",
      "scan east 0 ok a=7:2 c=9:1",
      "scan east 0 ok a=7:2 b=8:1 c=9:1",
      "scan east 0 ok a=7:2 b=8:1 c=10:2",
      "parse east a 7:2 0 ok Ito 55",
      "parse east b 8:1 0 ok Diaz 40",
    ]))
    expect run_command("--ledger ledger.txt u.txt") == complete([
      "east/a 2 7:2 published Ito 55",
      "east/b 1 8:1 earlier rejected",
      "east/b 2 8:1 published Diaz 40",
      "east/c 2 9:1 earlier published Kim 50",
      "east/c - 10:2 unsettled",
      "total 2 published 2",
    ])
  })
}

// ## A last line that was cut short

test "a line that was cut short is ignored and removed, even if it looks whole" with scenarios {
  with_scenario(two_reports, () => {
    write_file("ledger.txt", "w/p 1 5:1 published Lee 50\nw/q 1 6:1 published Kim 60")
    expect run_command("--ledger ledger.txt s.txt") == complete([
      "w/p 1 5:1 earlier published Lee 50",
      "w/q 1 6:1 published Kim 65",
      "total 1 published 1",
    ])
    expect run_command("--ledger ledger.txt s.txt") == complete([
      "w/p 1 5:1 earlier published Lee 50",
      "w/q 1 6:1 earlier published Kim 65",
      "total 0 published 0",
    ])
    expect read_file("ledger.txt") == "w/p 1 5:1 published Lee 50\nw/q 1 6:1 published Kim 65\n"
  })
}

test "a ledger that was cut short in its first line starts afresh" with scenarios {
  line = "east/r 1 100:1 published Ruiz 55"
  with_scenario(one_report, () => {
    write_file("ledger.txt", each("eas", "east/r 7 100:1 published Ruiz 5"))
    expect run_command("--ledger ledger.txt s.txt") == complete([line, "total 1 published 1"])
    expect read_file("ledger.txt") == as_text([line])
  })
}

test "after a complete line, any text without LF counts as cut short" with scenarios {
  with_scenario(one_report, () => {
    write_file("ledger.txt", "east/r 1 100:1 published Ruiz 60\n# note")
    expect run_command("--ledger ledger.txt s.txt")
      == complete(["east/r 1 100:1 earlier published Ruiz 60", "total 0 published 0"])
  })
}

// ## Files that are refused

test "a mistake in the options or the scenario comes first, and creates no ledger" with scenarios {
  with_scenario(["scan east x ok"], () => {
    path = each("l", ".")
    expect run_command("--ledger {path} --tries 0 s.txt") == refused("bad option: --tries")
    expect run_command("--ledger {path}") == refused("missing scenario")
    expect run_command("--ledger {path} none.txt") == refused("unreadable: none.txt")
    expect run_command("--ledger {path} s.txt") == refused("malformed line 1")
    expect read_file("l") is none
  })
}

test "an empty name for the ledger is refused, though a good one follows" with scenarios {
  with_scenario([], () => {
    expect run_command("--ledger '' --ledger ledger.txt --workers 0 s.txt")
      == refused("bad option: --ledger")
    expect read_file("ledger.txt") is none
  })
}

test "a malformed scenario is reported before a malformed ledger" with scenarios {
  with_scenario(["stop 500", "", "# again", "stop 500"], () => {
    write_file("notes.txt", "not a ledger\n")
    expect run_command("--ledger notes.txt s.txt") == refused("malformed line 4")
    expect read_file("notes.txt") == "not a ledger\n"
  })
}

test "a ledger has to be a regular file that can be created, read and written" with scenarios {
  with_scenario(two_reports, () => {
    write_file("books/ledger.txt", "")
    write_file("private", "x\n")
    main_host().edit_disk(disk => disk.denied.push("private"))
    path = each("books", "none/ledger.txt", "s.txt/l", "/dev/null", "private")
    expect run_command("--ledger {path} s.txt") == refused("bad ledger: {path}")
  })
}

test "a malformed ledger is left as it was, even its cut-short line" with scenarios {
  before = as_text([
    "w/p 1 5:1 failed",
    "w/q 1 6:1 stopped",
    "w/p 1 5:1 published Lee 50",
    "w/q 2 6:1 published Kim 57",
  ]) + each("", "w/q 3")
  with_scenario(two_reports, () => {
    write_file("ledger.txt", before)
    expect run_command("--ledger ledger.txt s.txt") == refused("malformed ledger line 3")
    expect read_file("ledger.txt") == before
  })
}

test "another kind of file isn't taken for a ledger that was cut short" with scenarios {
  before = each(`{"club":"east"}`, "see east/r before Friday")
  with_scenario(one_report, () => {
    write_file("club.json", before)
    expect run_command("--ledger club.json s.txt") == refused("malformed ledger line 1")
    expect read_file("club.json") == before
  })
}

test "a one-line scenario that's named as its own ledger is refused" with scenarios {
  with_scenario([], () => {
    write_file("s.txt", "scan east 0 ok r=100:1")
    expect run_command("--ledger s.txt s.txt") == refused("malformed ledger line 1")
    expect run_command("s.txt") == complete(["east/r - 100:1 unsettled", "total 0 published 0"])
  })
}

// ## The lock

test "a ledger that can't be locked isn't created, nor removed" with scenarios {
  with_scenario(two_reports, () => {
    write_file("old", "")
    main_host().edit_disk(disk => { disk.has_flock = false })
    expect run_command("--ledger new s.txt") == refused("bad ledger: new")
    expect run_command("--ledger old s.txt") == refused("bad ledger: old")
    expect read_file("new") is none and read_file("old") == ""
  })
}

test "a ledger is busy while a run uses it, and free once that run is killed" with scenarios {
  with_scenario(["scan a 0 silent"], () => {
    write_file("empty.txt", "")
    first = start_command("--ledger l --deadline 3600000 s.txt")
    _ = tasks.sleep(1s)
    write_file("l", "x\nx")
    second = start_command("--ledger ./l empty.txt")
    expect second.wait_for_exit(100ms) == 2 and second.stderr() == "ledger busy: ./l\n"
    expect read_file("l") == "x\nx"

    first.signal(:kill)
    _ = first.wait_for_exit(1s)
    expect run_command("--ledger l empty.txt") == refused("malformed ledger line 1")
  })
}

test "two runs at once never both ingest a report" with scenarios {
  set_time_limit(120s)
  with_scenario(two_reports, () => {
    runs = simulate(
      only: [],
      () => tasks.map_index(2, _ => run_command("--ledger l --deadline 60000 s.txt")),
    )
    expect runs.all(run => run.exit_code == 0 or run == refused("ledger busy: l"))
    expect (read_file("l") else "").lines().sorted()
      == ["w/p 1 5:1 published Lee 70", "w/q 1 6:1 published Kim 65"]
  })
}
