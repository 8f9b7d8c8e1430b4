// Tests the retry wait through the real main (R20 and R21).
import server/scenarios { run_command }
import ./scenes { complete, incomplete, refused, with_scenario }

test "with a retry wait of 0, a call is repeated at once" with scenarios {
  lines: List<Str> = [
    "scan east 0 ok a=10:1 b=20:1",
    "scan east 0 ok a=10:1 b=20:1",
    "scan east 0 ok a=10:1",
    "parse east a 10:1 0 ok Ruiz 55",
    "publish east a 10:1 0 fail",
    "parse east b 20:1 0 ok Sato 60",
  ]
  with_scenario(lines, () => {
    expect run_command("--retry-wait 0 --workers 1 s.txt") == incomplete([
      "east/a 1 10:1 unpublished",
      "east/b 1 20:1 published Sato 60",
      "total 2 published 1",
    ])
  })
}

test "a retry wait may be longer than the deadline" with scenarios {
  lines: List<Str> = [
    "scan east 0 ok a=10:1",
    "scan east 0 ok a=10:1",
    "parse east a 10:1 0 fail",
    "parse east a 10:1 100 ok Ruiz 55",
    "publish east a 10:1 0 silent",
    "publish east a 10:1 100 ok",
  ]
  with_scenario(lines, () => {
    expect run_command("--retry-wait 500 --deadline 300 s.txt")
      == complete(["east/a 1 10:1 published Ruiz 55", "total 1 published 1"])
  })
}

test "the retry wait runs from a timeout, and not from the call's start" with scenarios {
  lines: List<Str> = [
    "scan east 0 ok a=10:1 b=20:1",
    "scan east 0 ok a=10:1 b=20:1",
    "scan east 0 ok a=10:1 b=20:1",
    "scan east 0 ok a=10:1 b=20:1",
    "scan east 0 ok a=10:1",
    "parse east a 10:1 0 ok Ruiz 55",
    "publish east a 10:1 0 silent",
    "publish east a 10:1 0 ok",
    "parse east b 20:1 0 ok Sato 60",
  ]
  with_scenario(lines, () => {
    expect run_command("--workers 1 --deadline 600 --retry-wait 600 s.txt") == complete([
      "east/a 1 10:1 published Ruiz 55",
      "east/b 1 20:1 withdrawn",
      "total 2 published 1",
    ])
  })
}

test "the retry wait doesn't grow, and doesn't follow the last try" with scenarios {
  lines: List<Str> = [
    "scan east 0 ok a=10:1 b=20:1",
    "scan east 0 ok a=10:1 b=20:1",
    "scan east 0 ok a=10:1 b=20:1",
    "scan east 0 ok a=10:1 b=20:1",
    "scan east 0 ok a=10:1 b=20:1",
    "scan east 0 ok a=10:1 b=20:1",
    "scan east 0 ok a=10:1",
    "parse east a 10:1 0 fail",
    "parse east b 20:1 0 ok Sato 60",
  ]
  with_scenario(lines, () => {
    expect run_command("--workers 1 --tries 3 --retry-wait 600 s.txt") == incomplete([
      "east/a 1 10:1 failed",
      "east/b 1 20:1 published Sato 60",
      "total 2 published 1",
    ])
  })
}

test "first calls, rejections and failed scans have no retry wait" with scenarios {
  lines: List<Str> = [
    "scan east 0 fail",
    "scan east 0 ok a=10:1 b=20:1 c=30:1",
    "scan east 0 ok a=10:1 b=20:1 c=30:1",
    "parse east a 10:1 0 ok Ruiz 55",
    "parse east b 20:1 0 bad",
    "parse east c 30:1 0 ok Sato 57",
  ]
  with_scenario(lines, () => {
    expect run_command("--retry-wait 3600000 --interval 100 s.txt") == incomplete([
      "east/a 1 10:1 published Ruiz 55",
      "east/b 1 20:1 rejected",
      "east/c 1 30:1 rejected",
      "total 3 published 1",
    ])
  })
}

test "a version keeps its worker while it waits, and the other workers carry on" with scenarios {
  lines: List<Str> = [
    "scan east 0 ok a=10:1 b=20:1",
    "scan east 0 ok a=10:1 b=20:1",
    "scan east 0 ok a=10:1",
    "parse east a 10:1 0 fail",
    "parse east a 10:1 0 ok Ruiz 55",
    "parse east b 20:1 0 ok Sato 60",
  ]
  with_scenario(lines, () => {
    expect run_command("--workers 1 --retry-wait 900 s.txt") == complete([
      "east/a 1 10:1 published Ruiz 55",
      "east/b 1 20:1 withdrawn",
      "total 2 published 1",
    ])
    expect run_command("--workers 2 --retry-wait 900 s.txt") == complete([
      "east/a 1 10:1 published Ruiz 55",
      "east/b 1 20:1 published Sato 60",
      "total 2 published 2",
    ])
  })
}

test "a canceled version's retry wait isn't passed on to the next" with scenarios {
  lines: List<Str> = [
    "scan e 0 ok r=5:1",
    "scan e 0 ok r=5:1",
    "scan e 0 ok r=6:2",
    "scan e 0 ok r=5:1",
    "scan e 0 ok r=5:1",
    "parse e r 5:1 0 fail",
    "parse e r 5:1 0 ok Lee 70",
    "parse e r 5:1 0 bad",
  ]
  with_scenario(lines, () => {
    expect run_command("--workers 1 --retry-wait 3600000 s.txt")
      == complete(["e/r 1 5:1 replaced", "e/r 2 5:1 published Lee 70", "total 2 published 1"])
  })
}

test "a retry wait of more than an hour is refused" with scenarios {
  lines: List<Str> = ["scan east 0 ok a=10:1"]
  with_scenario(lines, () => {
    expect run_command("--retry-wait 3600001 s.txt") == refused("bad option: --retry-wait")
  })
}
