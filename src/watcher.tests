// These tests play scenarios in simulated time, so each knows exactly when its run ends.
import sim
import ./model { Turn }
import ./playback
import ./samples { Sample }
import ./scenario

// Returns the final list, with a last line that says how long the run took.
fn play(script: [Str], settings: Settings = Settings {}, ledger_text: Str = "") -> List<Text> {
  play_sample(Sample { scenario: scenario.read(script.join("\n")), settings }, ledger_text)
}

fn play_sample(sample: Sample, ledger_text: Str = "") -> List<Text> {
  sim.set_max_delay(0ms)
  start = Clock.monotonic()
  (summary, _) = playback.record(sample, Frozen.of(history.read(ledger_text)))
  summary.text().lines().map(line => Text(line)) + ["took {(Clock.monotonic() - start).ms()}"]
}

test "the interval runs from a scan's end, and folders don't wait for each other" {
  expect play(["scan a 500 ok r=1:1", "scan a 500 ok r=2:1", "scan b 900 ok"])
    == ["a/r - 2:1 unsettled", "total 0 published 0", "took 1600"]
}

test "a version goes on after its folder is lost, and later scans aren't made" {
  expect play(
    [
      "scan a 0 ok r=1:1",
      "scan a 0 ok r=1:1 s=1:1",
      "scan a 0 fail",
      "scan a 0 silent",
      "scan a 5000 ok",
      "scan a 0 ok",
      "parse a r 1:1 4999 ok Ito 45",
      "publish a r 1:1 4999 ok",
    ],
    Settings { interval: 0ms, deadline: 5s, workers: 1 },
  )
    == [
      "a/ lost",
      "a/r 1 1:1 published Ito 45",
      "a/s - 1:1 unsettled",
      "total 1 published 1",
      "took 10000",
    ]
}

test "a scan's answer counts only if it comes before the deadline" {
  scans: List<Str> = ["scan a 0 ok r=1:1", "scan a 250 ok r=2:1", "scan a 9000 ok"]
  expect play(scans, Settings { interval: 0ms, deadline: 251ms })
    == ["a/r - 2:1 unsettled", "total 0 published 0", "took 501"]
  expect play(scans, Settings { interval: 0ms, deadline: 250ms })
    == ["a/r - 1:1 unsettled", "total 0 published 0", "took 500"]
}

test "a version with no parse line fails at once, on every try" {
  expect play(["scan a 0 ok r=1:1", "scan a 0 ok r=1:1"], Settings { interval: 0ms, tries: 10 })
    == ["a/r 1 1:1 failed", "total 1 published 0", "took 0"]
}

test "canceling a parse frees its place at once" {
  expect play(
    [
      "scan a 0 ok r=1:1 s=1:1",
      "scan a 0 ok r=1:1 s=1:1",
      "scan a 0 ok s=1:1",
      "parse a r 1:1 0 silent",
      "parse a s 1:1 500 ok Kim 50",
    ],
    Settings { workers: 1 },
  ) == ["a/r 1 1:1 withdrawn", "a/s 1 1:1 published Kim 50", "total 2 published 1", "took 1100"]
}

test "a version waits for its file's publishing one, though a worker is free" {
  expect play([
    "scan a 0 ok r=1:1",
    "scan a 0 ok r=1:1",
    "scan a 0 ok r=2:2",
    "scan a 0 ok r=2:2",
    "parse a r 1:1 0 ok Ruiz 55",
    "publish a r 1:1 800 ok",
    "parse a r 2:2 500 ok Ruiz 60",
  ])
    == [
      "a/r 1 1:1 published Ruiz 55",
      "a/r 2 2:2 published Ruiz 60",
      "total 2 published 2",
      "took 1600",
    ]
}

test "each try has a whole deadline, and follows the last at once" {
  expect play(
    [
      "scan a 0 ok r=1:1",
      "scan a 0 ok r=1:1",
      "parse a r 1:1 1000 bad",
      "parse a r 1:1 10 fail",
      "parse a r 1:1 999 ok Ito 45",
      "publish a r 1:1 1000 ok",
    ],
    Settings { tries: 3 },
  ) == ["a/r 1 1:1 unpublished", "total 1 published 0", "took 5309"]
}

test "each repeat follows its failure by the retry wait, which takes no deadline and no try" {
  wait = each(1, 999, 1000, 3_600_000)
  expect play(
    [
      "scan a 0 ok r=1:1",
      "scan a 0 ok r=1:1",
      "parse a r 1:1 0 silent",
      "parse a r 1:1 10 fail",
      "parse a r 1:1 999 ok Ito 45",
      "publish a r 1:1 20 fail",
      "publish a r 1:1 1000 ok",
      "publish a r 1:1 999 ok",
    ],
    Settings { tries: 3, retry_wait: Duration.from_ms(wait) },
  ) == ["a/r 1 1:1 published Ito 45", "total 1 published 1", "took {4328 + 4 * wait}"]
}

test "there's no retry wait before a first call, after a last try or a rejection, or for a scan" {
  expect play(
    [
      "scan a 0 fail",
      "scan a 0 ok r=1:1 s=1:1 t=1:1 u=1:1",
      "scan a 0 ok r=1:1 s=1:1 t=1:1 u=1:1",
      "parse a r 1:1 0 bad",
      "parse a s 1:1 0 ok Diaz 57",
      "parse a u 1:1 0 ok Ito 45",
      "publish a u 1:1 0 fail",
    ],
    Settings { workers: 1, retry_wait: 1h },
  )
    == [
      "a/r 1 1:1 rejected",
      "a/s 1 1:1 rejected",
      "a/t 1 1:1 failed",
      "a/u 1 1:1 unpublished",
      "total 4 published 0",
      "took {(600ms + 2h).ms()}",
    ]
}

test "a cancel ends a wait to parse at once, and the try that's called off uses no line" {
  (shown, outcome) = each(("", "withdrawn"), (" r=2:2", "replaced"))
  expect play(
    [
      "scan a 0 ok r=1:1",
      "scan a 0 ok r=1:1",
      "scan a 0 ok{shown}",
      "scan a 0 ok r=1:1",
      "scan a 0 ok r=1:1",
      "parse a r 1:1 0 fail",
      "parse a r 1:1 0 ok Ito 45",
      "parse a r 1:1 0 bad",
    ],
    Settings { workers: 1, retry_wait: 1h },
  ) == ["a/r 1 1:1 {outcome}", "a/r 2 1:1 published Ito 45", "total 2 published 1", "took 1500"]
}

test "a change doesn't shorten a wait to publish, and the file's next version stays behind it" {
  expect play(
    [
      "scan a 0 ok r=1:1",
      "scan a 0 ok r=1:1",
      "scan a 0 ok r=2:2",
      "scan a 0 ok r=2:2",
      "parse a r 1:1 0 ok Ruiz 55",
      "publish a r 1:1 0 fail",
      "publish a r 1:1 0 ok",
      "parse a r 2:2 500 ok Ruiz 60",
    ],
    Settings { retry_wait: 5s },
  )
    == [
      "a/r 1 1:1 published Ruiz 55",
      "a/r 2 2:2 published Ruiz 60",
      "total 2 published 2",
      "took 5800",
    ]
}

test "a stop ends every retry wait at once, and none begins after it" {
  expect play(
    [
      "scan a 0 ok r=1:1 s=1:1 t=1:1",
      "scan a 0 ok r=1:1 s=1:1 t=1:1",
      "parse a r 1:1 0 fail",
      "parse a r 1:1 0 ok Ito 45",
      "parse a s 1:1 0 ok Kim 50",
      "publish a s 1:1 0 fail",
      "publish a s 1:1 0 ok",
      "parse a t 1:1 0 ok Lee 55",
      "publish a t 1:1 500 fail",
      "stop 700",
    ],
    Settings { workers: 3, retry_wait: 1h },
  )
    == [
      "a/r 1 1:1 stopped",
      "a/s 1 1:1 unpublished",
      "a/t 1 1:1 unpublished",
      "total 3 published 0",
      "took 800",
    ]
}

test "a stop abandons scans and waits, and an abandoned scan isn't a third failure" {
  expect play([
    "scan a 0 fail",
    "scan a 0 fail",
    "scan a 0 silent",
    "scan b 600 ok r=1:1",
    "scan b 0 ok r=1:1",
    "stop 700",
  ]) == ["b/r - 1:1 unsettled", "total 0 published 0", "took 700"]
}

test "after a stop, a publish call runs to its answer or its deadline, with no further try" {
  expect play(
    [
      "scan a 0 ok r=1:1 s=1:1 t=1:1 u=1:1",
      "scan a 0 ok r=1:1 s=1:1 t=1:1 u=1:1",
      "parse a r 1:1 0 ok Ito 45",
      "publish a r 1:1 900 ok",
      "parse a s 1:1 0 ok Kim 50",
      "publish a s 1:1 0 silent",
      "publish a s 1:1 0 ok",
      "parse a t 1:1 0 silent",
      "stop 700",
    ],
    Settings { workers: 3 },
  )
    == [
      "a/r 1 1:1 published Ito 45",
      "a/s 1 1:1 unpublished",
      "a/t 1 1:1 stopped",
      "a/u 1 1:1 stopped",
      "total 4 published 1",
      "took 1300",
    ]
}

test "a stop that's never reached isn't waited for" {
  expect play(["scan a 0 ok", "stop 3600000"]) == ["total 0 published 0", "took 300"]
}

test "every worker is used, and no more, up to the limit of 64" {
  workers: Workers = each(1, 5, 63, 64)
  files = List.filled_by(64, number => "f{number}")
  scan = "scan a 0 ok {files.map(name => "{name}=1:1").join(" ")}"
  script = [scan, scan] + files.map(name => "parse a {name} 1:1 100 ok Ito 45")
  lines = play(script.map(line => line[..]), Settings { interval: 0ms, workers })
  expect lines.last_items(2) == ["total 64 published 64", "took {100 * 64.ceil_div(workers)}"]
}

test "the longest interval and deadline, and the most tries, are used in full" {
  var script: List<Str> = ["scan a 3599999 ok r=1:1", "scan a 0 ok r=1:1"]
  script.grow_by(9, "parse a r 1:1 0 silent")
  script += ["parse a r 1:1 3599999 ok Ito 45", "publish a r 1:1 3600000 ok"]
  expect play(script, Settings { interval: 1h, tries: 10, deadline: 1h })
    == ["a/r 1 1:1 unpublished", "total 1 published 0", "took {(22h - 2ms).ms()}"]
}

test "a remembered file is listed, and not ingested, while it's unchanged" {
  scans = List.filled(each(1, 2, 5), Text("scan a 0 ok r=1:1"))
  expect play(scans.map(scan => scan[..]), Settings { interval: 0ms }, "a/r 4 1:1 rejected\n")
    == ["a/r 4 1:1 earlier rejected", "total 0 published 0", "took 0"]
}

test "only the first successful scan decides whether a remembered file is listed" {
  expect play(
    [
      "scan a 0 fail",
      "scan a 0 ok r=1:1 s=2:2",
      "scan a 0 ok r=2:2 s=1:1 t=1:1",
      "scan a 0 ok r=2:2 s=1:1 t=1:1",
      "scan a 0 ok r=3:3 s=1:1 t=1:1",
      "scan b 0 fail",
    ],
    ledger_text: "a/r 9 1:1 rejected\na/s 1 1:1 rejected\na/t 2 1:1 rejected\nb/r 1 1:1 rejected\n",
  )
    == [
      "a/r 9 1:1 earlier rejected",
      "a/r 10 2:2 failed",
      "a/r - 3:3 unsettled",
      "a/s 2 1:1 failed",
      "a/t 3 1:1 failed",
      "total 3 published 0",
      "took 1500",
    ]
}

// A scenario can't break a call, but a real folder could.
test "a scan that breaks counts as a failure" {
  for _ in 0..3 { Outside.scan.answer_next(:malformed) }
  expect play(["scan a 0 ok"]) == ["a/ lost", "total 0 published 0", "took 600"]
}

test "the list and the running time match a plain model's" {
  set_time_limit(120s)
  has_wait = each(false, true)
  var compared = 0, words = Set<Text>(), turns = List<Turn>(), deadlines = Set<Int>()
  for seed in 0..800 {
    sample = samples.make(seed, grain: 1, has_wait)
    expected = model.predict(sample.scenario, sample.settings) else continue
    expect (seed, play_sample(sample)) == (seed, expected.lines)
    compared += 1
    for word in expected.lines.join(" ").words() { words.add(word) }
    turns.extend(expected.turns.keys())
    deadlines.add(sample.settings.deadline.ms())
  }

  // The samples with no ties are most of them, and show every kind of line.
  expect compared >= 480
  kinds = "lost unsettled published replaced withdrawn rejected failed unpublished stopped"
  expect kinds.words().all(kind => words.has(kind))

  // They also take each rare turn often, under many deadlines.
  possible = Turn.all.filter(turn => has_wait or not turn.name.contains("_wait_"))
  expect possible.filter(turn => turns.count(taken => taken == turn) < 20).is_empty()
  expect deadlines.size >= 200
}

// Unlike the test above, this one gets new scenarios from `stet test --for`.
test "the plain model agrees for any seed" (seed: Int) {
  sample = samples.make(seed, grain: 1, has_wait: each(false, true))
  expected = model.predict(sample.scenario, sample.settings) else return
  expect play_sample(sample) == expected.lines
}

test "with a ledger too, the list and the running time match the plain model's" {
  set_time_limit(120s)
  has_wait = each(false, true)
  var lines = List<Text>()
  for seed in 0..400 {
    (sample, past) = (samples.make(seed, grain: 1, has_wait), samples.make_past(seed))
    expected = model.predict(sample.scenario, sample.settings, past) else continue
    listed = play_sample(sample, samples.ledger_text(past))
    expect (seed, listed) == (seed, expected.lines)
    lines += listed
  }

  for part in [" earlier published ", " earlier rejected", " 11 1:", " 12 1:"] {
    expect lines.count(line => line.contains(part)) >= 20
  }
}
