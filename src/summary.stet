// The final list, which says what became of each folder and version.
import ./reports { Outcome, Version }
import ./watches { Watch }

// The outcomes are in the order that their versions were accepted.
pub data Summary { watches: List<Watch>, outcomes: List<(Version, Outcome)> }

// A folder's own line has an empty name, which sorts before its files.
type Line { folder: Text, name: Text, rest: Text }

pub fn Summary.text(self) -> Text {
  var lines = @outcomes.map(((version, outcome)) => Line {
    folder: version.folder,
    name: version.name,
    rest: "{version.number} {version.sighting} {describe(outcome)}",
  })

  for watch in @watches {
    if watch.is_lost() {
      lines.push(Line { folder: watch.folder, name: "", rest: "lost" })
    }

    for name, sighting in watch.unsettled() {
      lines.push(Line { folder: watch.folder, name, rest: "- {sighting} unsettled" })
    }
  }

  // The sort is stable, so a file's versions stay in order, ahead of its unsettled line.
  lines.sort_by(line => (line.folder[..], line.name[..]))

  var text = ""
  for line in lines { text.add("{line.folder}/{line.name} {line.rest}\n") }
  published = @outcomes.count(((_, outcome)) => outcome is :published(_))
  text.add("total {@outcomes.size} published {published}\n")
  text
}

pub fn Summary.is_incomplete(self) -> Bool {
  @watches.any(watch => watch.is_lost())
    or @outcomes.any(((_, outcome)) => needs_attention(outcome))
}

table needs_attention(outcome: Outcome) -> Bool {
  :published(_) or :replaced or :withdrawn         => false
  :rejected or :failed or :unpublished or :stopped => true
}

fn describe(outcome: Outcome) -> Text {
  match outcome {
    :published(report) => "published {report.player} {report.grade}"
    :replaced => "replaced"
    :withdrawn => "withdrawn"
    :rejected => "rejected"
    :failed => "failed"
    :unpublished => "unpublished"
    :stopped => "stopped"
  }
}
