import big { Nat }
import ./reports { Report, Sighting }

const seen = Sighting { size: 10, stamp: 1 }
const published = Outcome.published(Report { player: "Ruiz", grade: 55 })

fn entry(folder: Str, name: Str, number: Int, outcome: Outcome) -> Entry {
  version = Version { folder, name, number: Nat.from_u64(u64(number)), sighting: seen }
  Entry { version, outcome }
}

fn lost_watch(folder: Str, unsettled_name: Str) -> Watch {
  var watch = Watch(folder)
  _ = watch.record_listing(Map.of_pairs([(Text(unsettled_name), seen)]))
  for _ in 0..3 { watch.record_failure() }
  watch
}

test "lines go by folder and then by name, with a prefix first" {
  summary = Summary {
    watches: [Watch("a-b"), lost_watch("a", "r"), Watch("B")],
    outcomes: [
      entry("a-b", "r", 1, :withdrawn),
      entry("a", "r.txt", 1, :failed),
      entry("a", "r", 1, :replaced),
      entry("B", "r", 1, :stopped),
      entry("a", "r", 2, published),
    ],
  }

  expect summary.text().lines() == [
    "B/r 1 10:1 stopped",
    "a/ lost",
    "a/r 1 10:1 replaced",
    "a/r 2 10:1 published Ruiz 55",
    "a/r - 10:1 unsettled",
    "a/r.txt 1 10:1 failed",
    "a-b/r 1 10:1 withdrawn",
    "total 5 published 1",
  ]
}

test "folders and names go by their bytes, and not by letter or number" {
  ascending: List<Str> = ["-", ".", "10", "9", "B", "Z", "_", "a", "b"]
  var summary = Summary { watches: [], outcomes: [] }, expected = List<Text>()
  for folder in ascending {
    for name in ascending {
      summary.outcomes.insert(0, entry(folder, name, 1, :replaced))
      expected.push("{folder}/{name} 1 10:1 replaced")
    }
  }

  expect summary.text() == "{expected.join("\n")}\ntotal 81 published 0\n"
}

test "a file's tenth version comes after its ninth" {
  var summary = Summary { watches: [], outcomes: [] }
  for number in 1..=100 { summary.outcomes.push(entry("a", "r", number, :replaced)) }

  lines = summary.text().lines().map(line => copy line)
  for number in 1..=100 { expect lines[number - 1] == "a/r {number} 10:1 replaced" }
}

fn is_incomplete_with(outcome: Outcome) -> Bool {
  Summary { watches: [Watch("a")], outcomes: [entry("a", "r", 1, outcome)] }.is_incomplete()
}

test "a run is incomplete if a folder was lost or a version went wrong" {
  expect Summary { watches: [lost_watch("a", "r")], outcomes: [] }.is_incomplete()
  expect is_incomplete_with(each(:rejected, :failed, :unpublished, :stopped))
  expect not is_incomplete_with(each(published, :replaced, :withdrawn))
}
