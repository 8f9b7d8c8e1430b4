import ./reports { Report, Sighting }

fn rewritten(text: Str) -> Text? { parse(text).map(entry => line(entry)) }

test "a line gives its version and its outcome" {
  sighting = Sighting { size: 100, stamp: 0 }
  expect parse("east/r.txt 12 100:0 published Ruiz 55") == Entry {
    version: Version { folder: "east", name: "r.txt", number: Nat.from_u64(12), sighting },
    outcome: :published(Report { player: "Ruiz", grade: 55 }),
  }
}

test "every line that a run can write reads back" {
  name = each("a", ".", "earlier", "Z-9_.".repeat(12) + "abcd")
  number = each("1", "9223372036854775808", "1" + "0".repeat(40))
  sighting = each("1:0", "1000000000000:1000000000000")
  outcomes = "replaced,withdrawn,rejected,failed,unpublished,stopped,published {name} 20"
  for outcome in outcomes.split(',') {
    text = "{name}/{name} {number} {sighting} {outcome}"
    expect rewritten(text) == "{text}\n"
  }
}

test "a number has no limit" {
  text = "a/r {"9".repeat(6000)} 1:1 failed"
  expect rewritten(text) == "{text}\n"
}

test "a published grade has to be on the scale" {
  read = List
    .filled_by(1001, grade => grade)
    .filter(grade => { parse("a/r 1 1:1 published Ito {grade}") is not none })

  expect read == [20, 25, 30, 35, 40, 45, 50, 55, 60, 65, 70, 75, 80]
}

test "a line that no accepted version could have is refused" {
  long = "n".repeat(65)
  lines: List<Text> = [
    "",
    "# a/r 1 1:1 failed",
    "#a/r 1 1:1 failed",
    "a/ lost",
    "total 1 published 1",
    "a/r - 1:1 unsettled",
    "a/r 1 1:1 unsettled",
    "a/r 1 1:1 earlier rejected",
    "a 1 1:1 failed",
    "/r 1 1:1 failed",
    "a/ 1 1:1 failed",
    "a/r/s 1 1:1 failed",
    "{long}/r 1 1:1 failed",
    "a/{long} 1 1:1 failed",
    "a/é 1 1:1 failed",
    "a/r 0 1:1 failed",
    "a/r 01 1:1 failed",
    "a/r +1 1:1 failed",
    "a/r -1 1:1 failed",
    "a/r  1:1 failed",
    "a/r 1 0:1 failed",
    "a/r 1 01:1 failed",
    "a/r 1 1 failed",
    "a/r 1 1000000000001:1 failed",
    "a/r 1 1:1000000000001 failed",
    "a/r 1 1:1",
    "a/r 1 1:1 Failed",
    "a/r 1 1:1 failed Ito 45",
    "a/r 1 1:1 published",
    "a/r 1 1:1 published Ito",
    "a/r 1 1:1 published Ito 045",
    "a/r 1 1:1 published {long} 45",
    " a/r 1 1:1 failed",
    "a/r 1 1:1 failed ",
    "a/r 1 1:1  failed",
    "a/r 1 1:1 failed\r",
  ]
  expect lines.filter(text => parse(text) is not none).is_empty()
  expect parse(concat([[u8(0xff)], "/r 1 1:1 failed"])) is none
}

// So two lines can't spell one file's number in two ways.
test "a damaged line is refused, or is just what its version would write" (at: u8, byte: u8) {
  var bytes = copy "east/r 12 100:1 published Ruiz 55".bytes
  bytes[Int(at) % bytes.size] = byte
  if parse(bytes) is some(entry) { expect line(entry).bytes == bytes + ['\n'] }
}
