// Tests the spec's examples, the command line and the output, by running the real main on a
// simulated machine. The main_*.tests files do the same for retries, stops and the ledger.
import server/scenarios { run_command, start_command }
import ./scenes { complete, incomplete, refused, with_scenario }

// ## What becomes of a report

test "a settled report is published" with scenarios {
  lines: List<Str> = [
    "scan east 0 ok ruiz.txt=100:1",
    "scan east 0 ok ruiz.txt=100:1",
    "parse east ruiz.txt 100:1 300 ok Ruiz 55",
  ]
  with_scenario(lines, () => {
    expect run_command("s.txt")
      == complete(["east/ruiz.txt 1 100:1 published Ruiz 55", "total 1 published 1"])
  })
}

test "a version that changes while it's parsed is replaced" with scenarios {
  lines: List<Str> = [
    "scan east 0 ok r=100:1",
    "scan east 0 ok r=100:1",
    "scan east 0 ok r=120:2",
    "scan east 0 ok r=120:2",
    "parse east r 100:1 800 ok Ruiz 55",
    "parse east r 120:2 100 ok Ruiz 60",
  ]
  with_scenario(lines, () => {
    expect run_command("s.txt") == complete([
      "east/r 1 100:1 replaced",
      "east/r 2 120:2 published Ruiz 60",
      "total 2 published 1",
    ])
  })
}

test "a version that's already publishing isn't canceled" with scenarios {
  lines: List<Str> = [
    "scan east 0 ok r=100:1",
    "scan east 0 ok r=100:1",
    "scan east 0 ok r=120:2",
    "scan east 0 ok r=120:2",
    "parse east r 100:1 0 ok Ruiz 55",
    "publish east r 100:1 800 ok",
    "parse east r 120:2 0 ok Ruiz 60",
  ]
  with_scenario(lines, () => {
    expect run_command("s.txt") == complete([
      "east/r 1 100:1 published Ruiz 55",
      "east/r 2 120:2 published Ruiz 60",
      "total 2 published 2",
    ])
  })
}

test "a growing file is unsettled, and a removed one is withdrawn" with scenarios {
  lines: List<Str> = [
    "scan w 0 ok a=10:1 b=5:1",
    "scan w 0 ok a=20:1 b=5:1",
    "scan w 0 ok a=30:1",
    "parse w b 5:1 800 ok Lee 50",
  ]
  with_scenario(lines, () => {
    expect run_command("s.txt")
      == complete(["w/a - 30:1 unsettled", "w/b 1 5:1 withdrawn", "total 1 published 0"])
  })
}

test "a file that's removed and comes back the same is a new version" with scenarios {
  lines: List<Str> = [
    "scan e 0 ok r=5:1",
    "scan e 0 ok r=5:1",
    "scan e 0 ok",
    "scan e 0 ok r=5:1",
    "scan e 0 ok r=5:1",
    "parse e r 5:1 3000 ok Kim 50",
    "parse e r 5:1 0 ok Kim 65",
  ]
  with_scenario(lines, () => {
    expect run_command("--deadline 5000 s.txt")
      == complete(["e/r 1 5:1 withdrawn", "e/r 2 5:1 published Kim 65", "total 2 published 1"])
  })
}

test "a parse may be retried, rejected or time out" with scenarios {
  lines: List<Str> = [
    "scan s 0 ok d=1:1 c=1:1 b=1:1 a=1:1",
    "scan s 0 ok a=1:1 b=1:1 c=1:1 d=1:1",
    "parse s a 1:1 0 fail",
    "parse s a 1:1 0 ok Cole 80",
    "parse s b 1:1 0 bad",
    "parse s c 1:1 0 ok Diaz 57",
    "parse s d 1:1 0 silent",
  ]
  with_scenario(lines, () => {
    expect run_command("--workers 4 --deadline 300 s.txt") == incomplete([
      "s/a 1 1:1 published Cole 80",
      "s/b 1 1:1 rejected",
      "s/c 1 1:1 rejected",
      "s/d 1 1:1 failed",
      "total 4 published 1",
    ])
  })
}

test "three failed scans lose a folder" with scenarios {
  lines: List<Str> = ["scan west 0 ok", "scan east 0 fail", "scan east 0 fail", "scan east 0 fail"]
  with_scenario(lines, () => {
    expect run_command("s.txt") == incomplete(["east/ lost", "total 0 published 0"])
  })
}

test "a good scan resets the count of failures, and sightings outlast them" with scenarios {
  lines: List<Str> = [
    "scan e 0 fail",
    "scan e 0 silent",
    "scan e 0 ok r=5:1",
    "scan e 900 ok",
    "scan e 0 fail",
    "scan e 0 ok r=5:1",
    "parse e r 5:1 0 ok Kim 50",
    "stop 3600000",
  ]
  with_scenario(lines, () => {
    expect run_command("--interval 50 --deadline 300 s.txt")
      == complete(["e/r 1 5:1 published Kim 50", "total 1 published 1"])
  })
}

test "a publish that never answers leaves its version unpublished" with scenarios {
  lines: List<Str> = [
    "scan e 0 ok a=9:3 z=0:4",
    "scan e 0 fail",
    "scan e 0 ok a=9:3 z=0:4",
    "parse e a 9:3 0 ok Ito 20",
    "publish e a 9:3 0 silent",
  ]
  with_scenario(lines, () => {
    expect run_command("--tries 1 --deadline 400 s.txt")
      == incomplete(["e/a 1 9:3 unpublished", "e/z - 0:4 unsettled", "total 1 published 0"])
  })
}

// ## The command line and the output

test "each option reaches the watcher" with scenarios {
  lines: List<Str> = [
    "scan e 0 ok a=1:1 b=1:1",
    "scan e 0 ok a=1:1 b=1:1",
    "scan e 0 ok a=1:1",
    "parse e a 1:1 600 ok Ito 45",
    "parse e b 1:1 0 fail",
    "parse e b 1:1 0 ok Kim 50",
  ]
  (arguments, a, b) = each(
    ("", "published Ito 45", "published Kim 50"),
    ("--workers 1", "published Ito 45", "withdrawn"),
    ("--workers 1 --interval 900", "published Ito 45", "published Kim 50"),
    ("--tries 1", "published Ito 45", "failed"),
    ("--deadline 400", "failed", "published Kim 50"),
  )
  with_scenario(lines, () => {
    listed = run_command("{arguments} s.txt").stdout
    expect listed.lines().first_items(2) == ["e/a 1 1:1 {a}", "e/b 1 1:1 {b}"]
  })
}

test "an empty scenario has nothing to watch" with scenarios {
  with_scenario([], () => {
    expect run_command("s.txt") == complete(["total 0 published 0"])
  })
}

test "options are checked first, then that the scenario is there, then its content" with scenarios {
  with_scenario(["# bad delay", "scan east x ok"], () => {
    expect run_command("") == refused("missing scenario")
    expect run_command("--tries") == refused("missing value: --tries")
    expect run_command("none.txt more") == refused("bad option: more")
    expect run_command("none.txt") == refused("unreadable: none.txt")
    expect run_command("s.txt") == refused("malformed line 2")
  })
}

test "an option after the scenario is refused" with scenarios {
  with_scenario([], () => {
    expect run_command("s.txt --workers 2") == refused("bad option: --workers")
  })
}

test "an argument can't add a line to a message" with scenarios {
  with_scenario([], () => {
    expect run_command("'-a\nb'") == refused(`bad option: -a\x0ab`)
    expect run_command("'a\nb'") == refused(`unreadable: a\x0ab`)
  })
}

test "the list goes by folder and then by name, in byte order" with scenarios {
  lines: List<Str> = [
    "scan a-b 0 ok r=1:1",
    "scan a 0 ok r.txt=2:1 r=1:1",
    "scan a 0 ok r.txt=3:2 r=1:1",
    "scan a 0 fail",
    "scan a 0 fail",
    "scan a 0 fail",
    "scan a 0 ok",
    "scan B 0 ok 9=1:1 10=1:1",
    "parse a r 1:1 900 ok Ito 45",
  ]
  with_scenario(lines, () => {
    expect run_command("--interval 100 --deadline 3000 s.txt") == incomplete([
      "B/10 - 1:1 unsettled",
      "B/9 - 1:1 unsettled",
      "a/ lost",
      "a/r 1 1:1 published Ito 45",
      "a/r.txt - 3:2 unsettled",
      "a-b/r - 1:1 unsettled",
      "total 1 published 1",
    ])
  })
}

test "a list that can't be written is reported" with scenarios {
  with_scenario(["scan east 100 ok"], () => {
    process = start_command("s.txt")
    process.close_output()
    expect process.wait_for_exit(1m) == 3 and process.stderr().starts_with("output lost: ")
  })
}
