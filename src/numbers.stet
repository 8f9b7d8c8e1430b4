// Reads the numbers that have a limit, in options, scenarios and ledgers. A version's number has
// none, so `entries.parse_version_number` reads that.

pub type Millis = Int where 0 <= it <= 3_600_000

// Reads decimal digits that have no sign and no leading zero.
pub fn parse(text: Str) -> Int? {
  if text.size > 1 and text.starts_with("0") { return none }
  Int.of(try text.parse_digits(10))
}

expect parse("0") == 0 and parse("1000000000000") == 1_000_000_000_000

expect ["", "00", "01", "+1", "-1", "1 ", "1_0", "1e3", "18446744073709551617"].all(text => {
  parse(text) is none
})
