import ./reports { Sighting }

test "the highest number counts, wherever its line is" {
  lines: List<Str> = ["a/r 9 9:1 failed\n", "a/r 10 10:1 rejected\n", "a/r 2 2:1 rejected\n"]
  start = each(0..3)
  history = read((lines[start..] + lines[..start]).join(""))
  expect history.highest_number("a", "r") == Nat.from_u64(10)
  expect history.remembered("a") == Map.of_pairs([("r", Sighting { size: 10, stamp: 1 })])
}

test "only a file whose highest line is published or rejected is remembered" {
  outcome = each("replaced", "withdrawn", "failed", "unpublished", "stopped")
  history = read(
    "a/p 1 1:1 published Ito 45\na/q 1 1:1 rejected\na/r 1 1:1 rejected\na/r 2 1:1 {outcome}\n"
  )
  expect history.remembered("a").keys() == ["p", "q"]
}

test "namesakes in two folders have their own numbers" {
  history = read("a/r 3 1:1 rejected\nb/r 3 1:1 failed\nb/r 4 1:1 failed\n")
  expect ["a", "b", "c"].map(folder => "{history.highest_number(folder, "r")}") == ["3", "4", "0"]
  expect history.remembered("b").is_empty() and history.remembered("c").is_empty()
}

test "a last line without LF is ignored, even if it looks whole" {
  whole = each("", "a/r 1 1:1 rejected\n")
  contents = whole + each("", "a/r 2 1:1 failed", "a/r 1 1:1 rejected", "a/", "a", "a/é\r")
  expect read(contents) == read(whole) and complete_lines(contents) == whole.bytes
}

test "a line without LF or a FOLDER is ignored only if it isn't the first" {
  (whole, rest) = ("a/r 1 1:1 rejected\n", each("é\r", "/r", "a b/r"))
  expect read(whole + rest) == read(whole) and complete_lines(whole + rest) == whole.bytes
  expect read(rest) fails Malformed { line_number: 1 }
}

test "the first line that's wrong or repeats a number is the one reported" {
  expect read("\n") fails Malformed { line_number: 1 }
  expect read("a/r 1 1:1 failed\r\n") fails Malformed { line_number: 1 }
  expect read("a/r 1 1:1 failed\n\nx\n") fails Malformed { line_number: 2 }
  expect read("a/r 1 1:1 failed\na/r 1 1:1 failed\nx\n") fails Malformed { line_number: 2 }
  expect read("a/r 1 1:1 failed\na/r 2 1:1 failed\na/r 1 2:2 stopped\n") fails Malformed {
    line_number: 3,
  }
}
