// Makes up busy scenarios for tests. They have few names and sightings, so that versions often
// repeat, replace one another and wait for a worker.
import random { Rng }
import ./reports { Sighting }
import ./scenario { Scenario }
import ./watcher { Settings }

pub data Sample { scenario: Scenario, settings: Settings }

const folders = ["a", "a-b", "c"]
const names = ["r", "r.txt", "s"]
const sightings = ["1:1", "1:2", "0:1"]

// Every delay is a multiple of `grain` milliseconds, so a coarse one makes many events coincide.
// With `has_wait`, there's a retry wait, which may be shorter or longer than the deadline.
pub fn make(seed: Int, grain: Int, has_wait: Bool) -> Sample {
  var maker = Maker { rng: random.new(seed), grain }
  maker.choose_deadline()
  for folder in folders.first_items(1 + maker.rng.below(3)) {
    maker.add_scans(folder)
    for name in names {
      for sighting in sightings { maker.add_calls("{folder} {name} {sighting}") }
    }
  }

  if maker.rng.below(3) == 0 {
    maker.lines.push("stop {maker.delay(4 * max(maker.deadline, 1000))}")
  }

  Sample {
    scenario: scenario.read(maker.lines.join("\n")),
    settings: Settings {
      interval: Duration.from_ms(maker.delay(200)),
      workers: 1 + maker.rng.below(4),
      tries: 1 + maker.rng.below(3),
      deadline: Duration.from_ms(maker.deadline),
      retry_wait: if has_wait {
        Duration.from_ms(grain + maker.delay(2 * maker.deadline))
      } else {
        0s
      },
    },
  }
}

// A line that an earlier run left in the ledger.
pub data Past { folder: Text, name: Text, number: Int, sighting: Sighting, outcome: Text }

// Makes up a ledger for the samples' files. Its numbers have gaps, and come in any order.
pub fn make_past(seed: Int) -> List<Past> {
  var rng = random.new(~seed), past = List<Past>()
  outcomes = "published Lee 50,published Kim 80,rejected,replaced,withdrawn,failed,unpublished,stopped".split(
    ','
  ).list()
  for folder in folders {
    for name in names {
      for number in [1, 2, 9, 10] {
        if rng.below(3) > 0 { continue }
        sighting = Sighting { size: 1, stamp: 1 + rng.below(2) }
        past.push(Past {
          folder,
          name,
          number,
          sighting,
          outcome: outcomes[rng.below(outcomes.size)],
        })
      }
    }
  }

  rng.shuffle(edit past)
  past
}

pub fn ledger_text(past: [Past]) -> Text {
  var text = ""
  for Past { folder, name, number, sighting, outcome } in past {
    text.add("{folder}/{name} {number} {sighting} {outcome}\n")
  }

  text
}

type Maker { rng: Rng, grain: Int, deadline: Int = 1000, lines: List<Text> = [] }

fn Maker.delay(edit self, most: Int) -> Int { @rng.below(most / @grain + 1) * @grain }

// Two thirds of the samples leave the default, for one that may be shorter than an interval or a
// quick scan, or far longer.
fn Maker.choose_deadline(edit self) {
  if @rng.below(3) > 0 {
    @deadline = @grain + @delay(if @rng.below(2) == 0 { 400 } else { 5000 })
  }
}

// How long an answer takes. Now and then it's just in time, right at the deadline or late.
fn Maker.answer_time(edit self, usual: Int) -> Int {
  if @rng.below(10) > 0 { return @delay(usual) }
  [@deadline - @grain, @deadline, @deadline + @grain, 3 * @deadline][@rng.below(4)]
}

fn Maker.one_of(edit self, choices: [Str]) -> Text { choices[@rng.below(choices.size)] }

fn Maker.add_scans(edit self, folder: Str) {
  var shown = names.map(_ => Text("1:1"))  // An absent file has no text.
  for _ in 0..1 + @rng.below(16) {
    var listing = "ok"
    for at, name in names {
      if @rng.below(3) == 0 { shown[at] = @one_of(["1:1", "1:2", "1:2", "0:1", ""]) }
      if shown[at] != "" { listing.add(" {name}={shown[at]}") }
    }

    ending = if @rng.below(5) == 0 { @one_of(["fail", "fail", "silent"]) } else { listing }
    @lines.push("scan {folder} {@answer_time(200)} {ending}")
  }
}

fn Maker.add_calls(edit self, subject: Str) {
  usual = @deadline + @deadline / 10
  parse_lines = if @rng.below(8) == 0 { 0 } else { 1 + @rng.below(3) }
  for _ in 0..parse_lines {
    ending = if @rng.below(3) == 0 {
      @one_of(["fail", "silent", "bad", "ok Diaz 57"])
    } else {
      "ok Ito {20 + 5 * @rng.below(13)}"
    }

    @lines.push("parse {subject} {@answer_time(usual)} {ending}")
  }

  for _ in 0..@rng.below(3) {
    @lines.push("publish {subject} {@answer_time(usual)} {@one_of(["ok", "ok", "fail", "silent"])}")
  }
}
