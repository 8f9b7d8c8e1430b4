import system { FakeDisk }
import ./entries
import ./samples

with Fs, Disk, FileInfo, FileControl = FakeDisk.new()

// Opens a file with these contents. Returns any refusal, and what the file holds afterward.
fn open_holding(contents: [u8]) -> (Refusal?, List<u8>) {
  Fs.write_file("l", contents)
  refusal: Refusal? = match open("l") {
    :opened(_, _) => none
    :refused(reason) => reason
    :canceled => panic("nothing cancels it")
  }

  (refusal, io.read("l"))
}

// True if the text is a part of some line's FOLDER, or has a whole one before a slash.
fn begins_like_a_line(contents: [u8]) -> Bool {
  entries.parse(concat([contents.cut('/').0, "/r 1 1:1 failed"])) is not none
}

// P13.
fn expect_only_a_stump_is_erased(contents: [u8]) {
  (refusal, after) = open_holding(contents)
  if contents.is_empty() or begins_like_a_line(contents) {
    expect refusal is none and after.is_empty()
  } else {
    expect after == contents and refusal == :malformed(1)
  }
}

test "a file with no LF is erased only if it begins like a ledger's line" (bytes: List<u8>) {
  expect_only_a_stump_is_erased(bytes.filter(byte => byte != '\n'))
}

test "one wrong byte in the FOLDER, or one too many, is enough to save a file" {
  start = "e".repeat(each(0, 1, 63, 64))
  ending: List<u8> = each([], ['/'], ['/', ' ', 0xff, '/'])
  for byte in 0..256 {
    if byte != '\n' {
      expect_only_a_stump_is_erased(concat([start, [u8(byte)], ending]))
    }
  }
}

test "a ledger that's cut at any byte opens, and loses only the line that was cut" (seed: Int) {
  first = each("", "{"Az09._-x".repeat(8)}/r 1 1:1 failed\n")
  whole = first + samples.ledger_text(samples.make_past(seed).first_items(2))
  var kept = 0
  for size in 0..=whole.size {
    if whole[..size].ends_with("\n") { kept = size }
    (refusal, after) = open_holding(whole[..size])
    expect refusal is none and after == whole[..kept].bytes
  }
}

test "a file that's refused is left as it was" (seed: Int, damage: List<u8>) {
  contents = concat([samples.ledger_text(samples.make_past(seed)), damage, "?\n", damage])
  (refusal, after) = open_holding(contents)
  expect refusal is some(:malformed(_)) and after == contents
}

test "a ledger that's swapped between its two opens is busy, and isn't removed" {
  :ok(other) = FileControl.open_append(:path("other"), 0o666) else panic("the disk is sound")
  FileControl.open_append.answer_next(:ok(other))
  expect open("l") is :refused(:busy) and io.exists("l")
}

test "a ledger that's moved while it's read is neither cut nor added to" {
  Fs.write_file("l", "a/r 1 1:1 failed\na/r 2")
  for _ in 0..2 { FileInfo.stat.answer_next(:failed(:missing)) }
  :opened(ledger, _) = open("l") else panic("what was read is sound")
  expect ledger.add("a/s 1 1:1 failed\n", 0) fails Changed {}
  expect io.read_text("l") == "a/r 1 1:1 failed\na/r 2"
}
