import tasks

const every_kind = """
  # Lines may come in any order.
  publish east r 10:1 7 fail
  stop 900

  scan east 5 ok r=10:1
  parse east r 10:1 6 ok Ruiz 55
  scan east 0 silent
  parse east r 10:1 0 bad
  """

test "each kind of line is read, in the order written" {
  sighting = Sighting { size: 10, stamp: 1 }
  subject = Subject { folder: "east", name: "r", sighting }
  scenario = read(every_kind)
  expect scenario.scans["east"]
    == Deque.of([:after(5ms, :listed(Map.of_pairs([("r", sighting)]))), :silent])
  expect scenario.parses[subject] == Deque.of([
    :after(6ms, :parsed(reports.Report { player: "Ruiz", grade: 55 })),
    :after(0ms, :bad),
  ])
  expect scenario.publishes[subject] == Deque.of([:after(7ms, :failed)])
  expect scenario.stop_after == 900ms
}

test "the ends of each range are allowed" {
  long = "aZ09._-x".repeat(8)
  _ = read("scan {long} 3600000 ok {long}=1000000000000:1000000000000 b=0:0")
  _ = read("parse a b 0:0 0 ok {long} 999\nparse a b 0:0 0 ok c 0\nstop 0\n")
}

test "a line that breaks the grammar is reported by its number" {
  line = each(
    " ",
    " # comment",
    "# comment\r",
    "# café",
    "\r",
    "watch a 0 ok",
    "scan a 0",
    "scan a 0 ok ",
    " scan a 0 ok",
    "scan  a 0 ok",
    "scan\ta 0 ok",
    "scan a 0 ok\r",
    "scan a 0 bad",
    "scan a 0 fail b=1:1",
    "scan a x silent",
    "scan a 3600001 ok",
    "scan a 01 ok",
    "scan a/b 0 ok",
    "scan {"a".repeat(65)} 0 ok",
    "scan a 0 ok b",
    "scan a 0 ok =1:1",
    "scan a 0 ok b=1",
    "scan a 0 ok b=1:",
    "scan a 0 ok b=1:1:1",
    "scan a 0 ok b=1:1 b=2:2",
    "scan a 0 ok b=1000000000001:1",
    "scan a 0 ok b=1:1000000000001",
    "parse a b 1:1 0",
    "parse a b 1:1 0 ok",
    "parse a b 1:1 0 ok P",
    "parse a b 1:1 0 ok P 1000",
    "parse a b 1:1 0 ok P! 50",
    "parse a b 1:1 0 ok P 50 x",
    "parse a b 1:1 0 bad x",
    "publish a b 1:1 0 bad",
    "publish a b 1:1 0 ok P 50",
    "publish a b 0 ok",
    "stop",
    "stop 1 2",
    "stop -1",
    "stop 3600001",
  )
  expect read("# first\n\n{line}\nalso wrong") fails Malformed { line_number: 3 }
}

test "a second stop is malformed" {
  expect read("stop 1\nscan a 0 ok\nstop 1") fails Malformed { line_number: 3 }
}

test "damaged input doesn't crash or hang the reader" (position: u16, new_byte: u8?) {
  var input = copy every_kind.bytes
  index = Int(position) % input.size
  if new_byte is some(byte) { input[index] = byte } else { input.truncate(index) }
  damaged_line = input[..index].count(b => b == '\n') + 1
  tasks.isolated(limits: tasks.Limits { cpu: :total(1s) }, () => {
    _ = read(input) catch e { expect damaged_line <= e.line_number <= damaged_line + 1 }
  })
}
