const small = Sighting { size: 10, stamp: 1 }
const touched = Sighting { size: 10, stamp: 2 }
const empty = Sighting { size: 0, stamp: 1 }

// Says what each scan does to a file that starts out absent.
fn verdicts(scans: [Sighting?]) -> Text {
  var run = Run {}, words = List<Text>()
  for seen in scans {
    verdict = judge(run, seen)
    run = verdict.run
    words.push(if verdict.accepts { "accepted" } else { verdict.cancels?.name else "-" })
  }

  words.join(" ")
}

test "a run is accepted once, at its second sighting" {
  expect verdicts([small, small, small, small]) == "- accepted - -"
}

test "an empty file is never accepted" { expect verdicts([empty, empty, empty]) == "- - -" }

test "a run is canceled only if it was accepted, and only once" {
  expect verdicts([small, touched, none]) == "- - -"
  expect verdicts([small, small, touched, empty]) == "- accepted replaced -"
  expect verdicts([small, small, none, none]) == "- accepted withdrawn -"
}

test "an old sighting that returns starts a new run" {
  expect verdicts([small, small, touched, small, small]) == "- accepted replaced - accepted"
  expect verdicts([small, small, none, small, small]) == "- accepted withdrawn - accepted"
}
