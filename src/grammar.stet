// Reads the fields that scenarios and ledgers have in common.
import ./numbers
import ./reports { FileSize, Grade, Report, Sighting, Stamp }

const name_bytes = ascii_set_where(c => c is 'a'..='z' | 'A'..='Z' | '0'..='9' | '.' | '_' | '-')
const max_name_size = 64

pub fn parse_report(player: Str, grade: Str) -> Report? {
  Report { player: try parse_name(player), grade: try Grade.of(try numbers.parse(grade)) }
}

pub fn parse_sighting(text: Str) -> Sighting? {
  (size, stamp) = text.cut(':')
  Sighting {
    size: try FileSize.of(try numbers.parse(size)),
    stamp: try Stamp.of(try numbers.parse(try stamp)),
  }
}

pub fn parse_name(text: Str) -> Text? {
  if 1 <= text.size <= max_name_size and text.bytes.all(b => name_bytes.has(b)) {
    text
  } else {
    none
  }
}
