import ./reports { Report }

const seen = Sighting { size: 10, stamp: 1 }
const ruiz = Report { player: "Ruiz", grade: 55 }

fn schedule_with(names: [Str], workers: Workers) -> Schedule {
  var schedule = Schedule(workers, 2, Frozen.of(History()))
  schedule.apply("east", names.map(name => Change.accept(name, seen)))
  schedule
}

fn Schedule.start(edit self, name: Str) -> FileId {
  job = @start_next() else panic("nothing could start")
  expect job.version.name == name
  job.file
}

test "a version that's canceled in the queue never starts" {
  var schedule = schedule_with(["a", "b", "c"], 1)
  schedule.apply("east", [:cancel("a", :replaced), :cancel("c", :withdrawn)])
  b = schedule.start("b")
  expect schedule.record_call(b, :bad) == :end(:rejected)
  expect schedule.is_idle()
  expect schedule.outcomes().map(entry => entry.outcome) == [:replaced, :rejected, :withdrawn]
}

test "a parse's late answer is ignored, and its first reason is kept" {
  var schedule = schedule_with(["a"], 1)
  a = schedule.start("a")
  schedule.apply("east", [:cancel("a", :withdrawn)])
  schedule.stop()
  expect schedule.is_marked(a)
  expect schedule.record_call(a, :ok(ruiz)) == :end(:withdrawn)
}

test "a file's next version waits for the one that's publishing, and others pass it" {
  var schedule = schedule_with(["a"], 3)
  a = schedule.start("a")
  expect schedule.record_call(a, :ok(ruiz)) == :publish(ruiz)
  schedule.apply("east", [:cancel("a", :replaced)])
  schedule.apply("east", [:accept("a", seen), :accept("b", seen)])
  _ = schedule.start("b")
  expect schedule.start_next() is none
  expect schedule.record_call(a, :ok(ruiz)) == :end(:published(ruiz))
  expect schedule.start_next()?.version.number == Nat.from_u64(2)
}

test "files of the same name in two folders are separate" {
  var schedule = schedule_with(["a"], 2)
  schedule.apply("west", [:accept("a", seen)])
  _ = schedule.start("a")
  expect schedule.start_next()?.version
    == Version { folder: "west", name: "a", number: Nat.from_u64(1), sighting: seen }
}

test "parsing and publishing each have their own tries" {
  var schedule = schedule_with(["a"], 1)
  a = schedule.start("a")
  expect schedule.record_call(a, :failure) == :again
  expect schedule.record_call(a, :ok(ruiz)) == :publish(ruiz)
  expect schedule.record_call(a, :failure) == :again
  expect schedule.record_call(a, :failure) == :end(:unpublished)
}

test "a stop ends what's queued or parsing, and a publish gets no further try" {
  var schedule = schedule_with(["a", "b", "c"], 2)
  (a, b) = (schedule.start("a"), schedule.start("b"))
  _ = schedule.record_call(a, :ok(ruiz))
  schedule.apply("east", [:cancel("a", :replaced)])
  schedule.stop()
  for file in [a, b] { _ = schedule.record_call(file, :failure) }
  expect schedule.outcomes().map(entry => entry.outcome) == [:unpublished, :stopped, :stopped]
}

test "a version that's canceled between two parse calls ends, and frees its place" {
  (reason, outcome) =
    each((CancelReason.replaced, Outcome.replaced), (CancelReason.withdrawn, Outcome.withdrawn))
  var schedule = schedule_with(["a", "b"], 1)
  a = schedule.start("a")
  expect schedule.record_call(a, :failure) == :again
  expect not schedule.end_if_marked(a) and schedule.start_next() is none
  schedule.apply("east", [:cancel("a", reason)])
  expect schedule.end_if_marked(a)
  expect schedule.ended_after(0).map(entry => entry.outcome) == [outcome]
  _ = schedule.start("b")
}

test "between two publish calls, only a stop ends a version" {
  var schedule = schedule_with(["a", "b"], 2)
  (a, b) = (schedule.start("a"), schedule.start("b"))
  _ = schedule.record_call(a, :ok(ruiz))
  for file in [a, b] { expect schedule.record_call(file, :failure) == :again }
  schedule.apply("east", [:cancel("a", :replaced)])
  expect not schedule.is_marked(a) and not schedule.end_if_marked(a)
  schedule.stop()
  for file in [a, b] {
    expect schedule.is_marked(file) and schedule.end_if_marked(file)
  }

  expect schedule.outcomes().map(entry => entry.outcome) == [:unpublished, :stopped]
}

test "a cancel reaches neither a namesake in another folder nor the file's publishing version" {
  var schedule = schedule_with(["a"], 2)
  east = schedule.start("a")
  _ = schedule.record_call(east, :ok(ruiz))
  schedule.apply("west", [:accept("a", seen)])
  west = schedule.start("a")
  schedule.apply("east", [:cancel("a", :replaced)])
  schedule.apply("east", [:accept("a", seen)])
  schedule.apply("east", [:cancel("a", :withdrawn)])
  expect schedule.record_call(east, :failure) == :again
  expect schedule.record_call(east, :ok(ruiz)) == :end(:published(ruiz))
  expect schedule.record_call(west, :bad) == :end(:rejected)
  expect schedule.outcomes().map(entry => entry.outcome)
    == [:published(ruiz), :rejected, :withdrawn]
}

test "a file's numbers go on from the ledger's, and its remembered run has nothing to cancel" {
  ledger = history.read("east/a 9223372036854775807 5:5 rejected\nwest/b 7 5:5 failed\n")
  var schedule = Schedule(1, 2, Frozen.of(ledger))
  for _ in 0..2 {
    schedule.apply("east", [:cancel("a", :replaced)])
    schedule.apply("east", [:accept("a", seen)])
  }

  schedule.apply("east", [:accept("b", seen)])
  schedule.stop()
  expect schedule.outcomes().map(entry => "{entry.version.number}")
    == ["9223372036854775808", "9223372036854775809", "1"]
}
