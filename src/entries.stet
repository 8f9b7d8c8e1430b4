// The line that says what became of a version. It's the same in the list and in the ledger (R14).
import big { Nat }
import system
import ./grammar
import ./reports { Outcome, Version }
import ./steps

pub data Entry { version: Version, outcome: Outcome }

// The line ends with its LF.
pub fn line(entry: Entry) -> Text { line_ending_with(describe(entry.outcome), entry.version) }

pub fn lines(ended: [Entry]) -> Text {
  var text = ""
  for entry in ended { text.add(line(entry)) }
  text
}

// The list's line for a remembered file (R18).
pub fn earlier_line(entry: Entry) -> Text {
  line_ending_with("earlier {describe(entry.outcome)}", entry.version)
}

fn line_ending_with(ending: Str, version: Version) -> Text {
  Version { folder, name, number, sighting } = version

  // A u64 is much quicker to print.
  if number.to_u64() is some(small) { return "{folder}/{name} {small} {sighting} {ending}\n" }
  "{folder}/{name} {number} {sighting} {ending}\n"
}

fn describe(outcome: Outcome) -> Text {
  match outcome {
    :published(report) => "published {report.player} {report.grade}"
    :replaced => "replaced"
    :withdrawn => "withdrawn"
    :rejected => "rejected"
    :failed => "failed"
    :unpublished => "unpublished"
    :stopped => "stopped"
  }
}

// Reads a line that has lost its LF. Returns none if no accepted version could have it in a list.
pub fn parse(bytes: [u8]) -> Entry? {
  fields = (try bytes.utf8()).split(' ').list()
  [path, number, sighting, ..] = fields else return none
  (folder, name) = path.cut('/')
  version = Version {
    folder: try grammar.parse_name(folder),
    name: try grammar.parse_name(try name),
    number: try parse_version_number(number),
    sighting: try grammar.parse_sighting(sighting),
  }

  if version.sighting.size == 0 { return none }
  Entry { version, outcome: try parse_outcome(fields[3..]) }
}

// Unlike `numbers.parse`, this takes any number of digits, and refuses 0.
fn parse_version_number(digits: Str) -> Nat? {
  if digits.starts_with("0") { none } else { Nat.parse_decimal(digits, system.no_limit) }
}

fn parse_outcome(fields: [Str]) -> Outcome? {
  match fields {
    ["published", player, grade] => {
      report = try grammar.parse_report(player, grade)
      if steps.is_on_scale(report.grade) { :published(report) } else { none }
    }
    ["replaced"] => :replaced
    ["withdrawn"] => :withdrawn
    ["rejected"] => :rejected
    ["failed"] => :failed
    ["unpublished"] => :unpublished
    ["stopped"] => :stopped
    else => none
  }
}
