import big
import sim
import ./reports { Sighting }

const lines = """
  scan east 40 fail
  scan east 0 silent
  parse east r 10:1 99 bad
  parse east r 10:1 100 bad
  parse east r 10:1 0 ok Ruiz 55
  publish east r 10:1 0 fail
  """

const ruiz = Report { player: "Ruiz", grade: 55 }

with Replies = Unused { scenario: scenario.read(lines) }, Outside = Player()

fn version(stamp: reports.Stamp) -> Version {
  number = big.Nat.from_u64(1)
  Version { folder: "east", name: "r", number, sighting: Sighting { size: 10, stamp } }
}

test "scans are answered in order after their delays, and then the folder is closed" {
  sim.set_max_delay(0ms)
  start = Clock.monotonic()
  expect Outside.scan("east") == :failed and Clock.monotonic() - start == 40ms
  expect tasks.limit_waits(24h, () => Outside.scan("east")) == :timed_out
  expect Outside.scan("east") == :closed
}

test "an answer at the deadline is too late, and the last line repeats" {
  sim.set_max_delay(0ms)
  answers = [1, 2, 3, 4].map(_ => tasks.limit_waits(100ms, () => Outside.parse(version(1))))
  expect answers == [:bad, :timed_out, :parsed(ruiz), :parsed(ruiz)]
}

test "with no line for a sighting, parse fails and publish succeeds" {
  expect Outside.parse(version(2)) == :failed
  expect Outside.publish(version(2), ruiz) == :published
  expect Outside.publish(version(1), ruiz) == :failed
}

test "the stop comes after its delay"
    with Replies = Unused { scenario: scenario.read("stop 700") }, Outside = Player() {
  sim.set_max_delay(0ms)
  start = Clock.monotonic()
  _ = tasks.sleep(each(0ms, 699ms))
  expect Outside.check_for_stop() == :not_yet
  expect Outside.wait_for_stop() == :requested and Clock.monotonic() - start == 700ms
  expect Outside.check_for_stop() == :requested
}

test "the stop overtakes a scan's or a parse's answer, but not a publish call's"
    with Replies = Unused { scenario: scenario.read("{lines}\nstop 41") }, Outside = Player() {
  sim.set_max_delay(0ms)
  expect [Outside.scan("east"), Outside.scan("east")] == [:failed, :stopped]
  expect Outside.parse(version(1)) == :stopped
  expect Outside.publish(version(1), ruiz) == :failed
}
