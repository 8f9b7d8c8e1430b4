fn read_line(line: Str) -> Options { read(line.words().map(word => system.any_setting(word))) }

fn refusal(line: Str) -> Text {
  _ = read_line(line) catch e { return e.message() }
  "accepted"
}

test "each option has its default" {
  expect read_line("s").settings
    == Settings { interval: 300ms, workers: 2, tries: 2, deadline: 1s, retry_wait: 0s }
}

test "the ends of each range are allowed, and a repeated option takes its last value" {
  lowest = "--interval 0 --workers 1 --tries 1 --deadline 1 --retry-wait 0"
  highest = "--interval 3600000 --workers 64 --tries 10 --deadline 3600000 --retry-wait 3600000"
  expect read_line("{highest} {lowest} s").settings
    == Settings { interval: 0ms, workers: 1, tries: 1, deadline: 1ms, retry_wait: 0ms }
  expect read_line("{lowest} {highest} s").settings
    == Settings { interval: 1h, workers: 64, tries: 10, deadline: 1h, retry_wait: 1h }
}

test "a value out of range is refused, even if a later one would replace it" {
  option = each("--workers", "--tries", "--deadline")
  expect refusal("{option} {each("0", "01", "+1", "x", "--tries")} {option} 1 s")
    == "bad option: {option}"
  expect refusal("--interval 3600001 s") == "bad option: --interval"
  expect refusal("--workers 65 s") == "bad option: --workers"
  expect refusal("--tries 11 s") == "bad option: --tries"
  expect refusal("--deadline 3600001 s") == "bad option: --deadline"
}

test "the retry wait is refused like the other numbers, and has one spelling" {
  value = each("3600001", "-1", "00", "01", "+1", "1s", "--tries")
  expect refusal("--retry-wait {value} --retry-wait 1 s") == "bad option: --retry-wait"
  expect refusal("--retry-wait") == "missing value: --retry-wait"
  expect refusal("--retry_wait 1 s") == "bad option: --retry_wait"
}

test "a dash alone is a scenario's name" { expect "{read_line("--tries 1 -").scenario}" == "-" }

test "the leftmost mistake is the one reported" {
  expect refusal("--help") == "bad option: --help"
  expect refusal("-x s") == "bad option: -x"
  expect refusal("--workers=2 s") == "bad option: --workers=2"
  expect refusal("--tries 0 --workers") == "bad option: --tries"
  expect refusal("--tries 1 --workers") == "missing value: --workers"
  expect refusal("--tries 1") == "missing scenario"
  expect refusal("s --tries 1") == "bad option: --tries"
  expect refusal("s t u") == "bad option: t"
}

test "there's no ledger unless one is named, and any name but an empty one will do" {
  expect read_line("s").ledger is none
  name = each("l", "0", "-", "--tries")
  expect read_line("--ledger first --ledger {name} s").ledger.map(path => "{path}") == Text(name)
  expect refusal("--ledger") == "missing value: --ledger"
  expect read(
    ["--ledger", "", "--ledger", "l", "s"].map(word => system.any_setting(word))
  ) fails UsageError.bad_option("--ledger")
}
