// The final list, which says what became of each folder and version.
import ./entries { Entry }
import ./reports { Outcome, Version }
import ./watches { Watch }

// The outcomes are in the order that their versions were accepted.
pub data Summary {
  watches: List<Watch>,
  outcomes: List<Entry>,
  earlier: List<Entry> = [],  // the ledger's lines for the files that were found unchanged
  ledger_loss: Text? = none,  // why a line couldn't be written
}

// A folder's own line has an empty name, which sorts before its files.
type Line { folder: Str, name: Str, text: Text }

fn line_for(version: Version, take text: Text) -> Line {
  Line { folder: version.folder, name: version.name, text }
}

pub fn Summary.text(self) -> Text {
  unsettled = @watches.map(watch => watch.unsettled())
  var lines = @earlier.map(entry => line_for(entry.version, entries.earlier_line(entry)))
  lines += @outcomes.map(entry => line_for(entry.version, entries.line(entry)))

  for at, watch in @watches {
    folder = watch.folder
    if watch.is_lost() {
      lines.push(Line { folder, name: "", text: "{folder}/ lost\n" })
    }

    for name, sighting in unsettled[at] {
      lines.push(Line { folder, name, text: "{folder}/{name} - {sighting} unsettled\n" })
    }
  }

  // The sort is stable, so a file's lines stay in the order that they were made above.
  lines.sort_by(line => (line.folder, line.name))

  var text = ""
  for line in lines { text.add(line.text) }
  published = @outcomes.count(entry => entry.outcome is :published(_))
  text.add("total {@outcomes.size} published {published}\n")
  text
}

pub fn Summary.is_incomplete(self) -> Bool {
  @watches.any(watch => watch.is_lost()) or @outcomes.any(entry => needs_attention(entry.outcome))
}

table needs_attention(outcome: Outcome) -> Bool {
  :published(_) or :replaced or :withdrawn         => false
  :rejected or :failed or :unpublished or :stopped => true
}
