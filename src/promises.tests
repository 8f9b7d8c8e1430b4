// Tests P4 to P12, and that nothing is left waiting, by recording the watcher's calls and judging
// them from outside. Unlike the model, this holds whichever way simultaneous events are taken, so
// its scenarios are full of them.
import big { Nat }
import io
import random
import sim
import sockets { FakeSignals }
import system { FakeDisk }
import tasks
import ./entries { Entry }
import ./ledger { Ledger }
import ./playback { Event, record }
import ./reports { Listing, Version }
import ./samples { Past, Sample }
import ./scenario { Scenario }
import ./summary { Summary }
import ./watcher { Settings }

// The versions that these events accept, and those of them whose runs are still unbroken.
fn versions_after(events: [Event]) -> (List<Version>, List<Version>) {
  var accepted = List<Version>(), current = List<Version>(), shown = Map<Text, Listing>()
  for event in events {
    if event is :stop(_) { return (accepted, []) }
    :listed(folder, listing) = event else continue
    current.retain(version => {
      version.folder != folder or listing.get(version.name) == version.sighting
    })

    for name in listing.keys().sorted() {
      sighting = listing[name]
      earlier = accepted.filter(version => version.folder == folder and version.name == name)
      if earlier.any(version => current.has(version)) or sighting.size == 0 { continue }
      if shown.get(folder) is some(before) and before.get(name) == sighting {
        number = Nat.from_u64(u64(earlier.size + 1))
        version = Version { folder, name, number, sighting }
        accepted.push(version)
        current.push(version)
      }
    }

    shown[folder] = listing
  }

  (accepted, current)
}

// P4. A retry may follow a scan that came too late to cancel, but never a stop.
fn expect_nothing_canceled_is_published(events: [Event]) {
  for at, event in events {
    :publish_began(version) = event else continue
    expect not events[..at].any(earlier => earlier is :stop(_))
    if not events[..at].has(event) { expect versions_after(events[..at]).1.has(version) }
  }
}

// P5. A version runs from its first call's beginning to its last call's end.
fn expect_running_is_limited(events: [Event], workers: Int) {
  var running = List<Version>()
  for at, event in events {
    if event is :parse_began(version) and not running.has(version) {
      expect not running.any(other => is_same_file(other, version))
      running.push(version)
      expect running.size <= workers
    }

    if event is :call_ended(version) and not events[at + 1..].has(event) {
      running.retain(other => other != version)
    }
  }
}

// P6, for the list.
fn expect_one_line_each(events: [Event], list: Str) {
  accepted = versions_after(events).0
  lines = list.lines()
  for Version { folder, name, number, sighting } in accepted {
    expect lines.count(line => line.starts_with("{folder}/{name} {number} {sighting} ")) == 1
  }

  others = lines.count(line => line.ends_with(" lost") or line.ends_with(" unsettled"))
  expect lines.size == accepted.size + others + 1
}

// The list tells analysts the truth about what was published, and what may have been.
fn expect_list_matches_calls(events: [Event], summary: Summary) {
  for Entry { version, outcome } in summary.outcomes {
    reports = events.filter_map(event => {
      if event is :published(sent, report) and sent == version { some(report) } else { none }
    })

    if outcome is :published(report) {
      expect reports == [report]
    } else {
      expect reports.is_empty()
    }

    expect events.has(:publish_began(version)) == (outcome is :published(_) | :unpublished)
  }
}

// The versions whose latest call in these events failed, and when it did.
fn latest_failures(events: [Event]) -> Map<Version, MonotonicTime> {
  var failures = Map<Version, MonotonicTime>()
  for event in events {
    if event is :call_failed(version, time) { failures[version] = time }
    if event is :parse_began(version) | :publish_began(version) { failures.swap_remove(version) }
  }

  failures
}

// P10.
fn expect_no_repeat_is_early(events: [Event], retry_wait: Duration) {
  var now: MonotonicTime? = none
  for at, event in events {
    if event is :time_passed(time) { now = time }
    (:parse_began(version) | :publish_began(version)) = event else continue
    failed_at = latest_failures(events[..at]).get(version) else continue
    expect now is some(time) and time - failed_at >= retry_wait
  }
}

// R21. True if the version's phase has tries left, and nothing has called the next one off.
fn may_try_again(events: [Event], version: Version, tries: Int) -> Bool {
  publishes = events.count(event => event == :publish_began(version))
  if publishes > 0 {
    return publishes < tries and not events.any(event => event is :stop(_))
  }

  parses = events.count(event => event == :parse_began(version))
  parses < tries and versions_after(events).1.has(version)
}

// R6, R10 and R20, which a lost wake-up would break. Whenever time passes, no canceled version is
// still being parsed, no repeat is overdue, and no version that could start is still queued.
fn expect_nothing_is_left_waiting(events: [Event], settings: Settings) {
  var in_call = List<Version>()
  for at, event in events {
    match event {
      :parse_began(version) | :publish_began(version) => in_call.push(version)
      :call_ended(version) => in_call.retain(other => other != version)
      :time_passed(now) => {
        past = events[..at]
        current = versions_after(past).1
        expect in_call.all(version => current.has(version) or past.has(:publish_began(version)))
        var running = copy in_call
        for version, failed_at in latest_failures(past) {
          if not may_try_again(past, version, settings.tries) { continue }
          expect now - failed_at <= settings.retry_wait
          running.push(version)
        }

        for version in current.filter(version => not past.has(:parse_began(version))) {
          expect running.size == settings.workers
            or running.any(other => is_same_file(other, version))
        }
      }
      :listed(_, _) | :call_failed(_, _) | :published(_, _) | :stop(_) => {}
    }
  }
}

fn is_same_file(a: Version, b: Version) -> Bool { a.folder == b.folder and a.name == b.name }

fn expect_promises(sample: Sample, summary: Summary, events: [Event]) {
  expect_nothing_canceled_is_published(events)
  expect_running_is_limited(events, sample.settings.workers)
  expect_no_repeat_is_early(events, sample.settings.retry_wait)
  expect_one_line_each(events, summary.text())
  expect_list_matches_calls(events, summary)
}

test "the promises hold when events coincide, and a stop takes at most one deadline" (
  seed: Int,
  is_coarse: Bool,
) {
  sim.set_max_delay(0ms)
  sample = samples.make(seed, grain: if is_coarse { 500 } else { 100 }, has_wait: each(false, true))
  (summary, events) = record(sample)
  expect_promises(sample, summary, events)
  expect_nothing_is_left_waiting(events, sample.settings)
  for event in events {
    if event is :stop(time) { expect Clock.monotonic() - time <= sample.settings.deadline }
  }
}

test "nothing is left waiting, however the tasks of one instant are ordered" (seed: Int) {
  set_time_limit(120s)
  sim.set_max_delay(0ms)
  sample = samples.make(seed, grain: 100, has_wait: each(false, true))
  (_, events) = simulate(only: [], () => record(sample))
  expect_nothing_is_left_waiting(events, sample.settings)
}

test "the promises hold however tasks are ordered and delayed" (seed: Int) {
  set_time_limit(120s)
  sample = samples.make(seed, grain: 100, has_wait: each(false, true))
  (summary, events) = simulate(only: [], () => record(sample))
  expect_promises(sample, summary, events)
}

// The program can't run for `length`, as when it's busy or suspended.
type Stall { after: Duration, length: Duration }

// Tells the run to stop after `delay`, by a signal or by a stop line.
fn record_stalled(
  sample: Sample,
  stall: Stall,
  delay: Duration,
  is_signal: Bool,
) -> (Summary, List<Event>) {
  var sender = FakeSignals.new()
  if is_signal { sender.after(delay, :term) }
  scenario = Scenario { ..sample.scenario, stop_after: if is_signal { none } else { delay } }
  with Signals = take sender {
    sockets.receive_signals(
      [:term],
      received => tasks.cancel_when(
        () => record(Sample { ..sample, scenario }, received: received),
        () => hold_up(stall),
      ),
    )
  }
}

// Returns only when it's canceled, so that it doesn't end the run.
fn hold_up(stall: Stall) {
  if tasks.sleep(stall.after) is :woke { sim.block_core(stall.length) }
  _ = tasks.sleep(forever)
}

// P12, going by when the run was told to stop, and not by when it heard.
fn expect_no_call_after_stop(seed: Int, is_signal: Bool) {
  var rng = random.new(~seed)
  sample = samples.make(seed, grain: 2, has_wait: rng.below(2) == 0)

  // The stall begins between two events, since a call that it catches beginning is under way.
  (after, length) = (2 * rng.below(1000) + 1, 1 + rng.below(2000))
  stall = Stall { after: Duration.from_ms(after), length: Duration.from_ms(length) }
  delay = Duration.from_ms(after + rng.below(length))
  told = Clock.monotonic() + delay
  (summary, events) = record_stalled(sample, stall, delay, is_signal)
  expect_list_matches_calls(events, summary)

  at = events.find_where(event => event is :time_passed(now) and now > told) else return
  late_calls = events[at..].filter(event => event is :parse_began(_) | :publish_began(_))
  expect (seed, late_calls) == (seed, [])
}

test "no call begins after a stop, whenever the program is held up" {
  set_time_limit(120s)
  sim.set_max_delay(0ms)
  is_signal = each(false, true)
  for seed in 0..300 { expect_no_call_after_stop(seed, is_signal) }
}

// This leaves signals out, since the simulator would take one from the queue and then hold up its
// reader, so that no task could know of it. A real one is queued until its reader runs.
test "no call begins after a stop line, however the tasks that were held up are ordered" (
  seed: Int,
) {
  set_time_limit(120s)
  sim.set_max_delay(0ms)
  simulate(only: [], () => expect_no_call_after_stop(seed, is_signal: false))
}

// So nothing that falls due after a stop is accepted, canceled, rejected, failed or lost.
test "being held up from just before a stop changes nothing in the list" {
  set_time_limit(120s)
  sim.set_max_delay(0ms)
  is_signal = each(false, true)
  for seed in 0..300 {
    var rng = random.new(~seed)
    sample = samples.make(seed, grain: 4, has_wait: rng.below(2) == 0)
    after = Duration.from_ms(4 * rng.below(500) + 1)  // The sample has no event for 3 ms.
    lists = [0ms, Duration.from_ms(rng.below(6000))].map(length => {
      record_stalled(sample, Stall { after, length }, after + 1ms, is_signal).0.text()
    })

    expect (seed, lists[1]) == (seed, lists[0])
  }
}

// P7. Before a remembered file is parsed or published, some scan has shown it changed or gone.
fn expect_remembered_files_are_left_alone(events: [Event], past: [Past]) {
  for at, event in events {
    (:parse_began(version) | :publish_began(version)) = event else continue
    lines = past.filter(line => line.folder == version.folder and line.name == version.name)
    highest = lines.max_by(line => line.number) else continue
    if highest.outcome.starts_with("published") or highest.outcome == "rejected" {
      expect events[..at].any(earlier => {
        earlier is :listed(folder, listing)
          and folder == version.folder
          and listing.get(version.name) != highest.sighting
      })
    }
  }
}

// P8 and P9.
fn expect_ledger_gains_the_list(before: Str, after: Str, summary: Summary) {
  list = summary.text()
  accepted = list.lines().filter(line => {
    line.contains(":") and not line.contains(" earlier ") and not line.ends_with(" unsettled")
  })

  expect after.starts_with(before) and (after.is_empty() or after.ends_with("\n"))
  expect after[before.size..].lines().sorted() == accepted.sorted()
  expect accepted.size == summary.outcomes.size
  numbers = after.lines().map(line => line.words().list().first_items(2).join(" "))
  expect Set.of(numbers).size == numbers.size
}

test "the ledger's promises hold however tasks are ordered and delayed" (seed: Int)
    with Fs, Disk, FileInfo, FileControl = FakeDisk.new() {
  set_time_limit(120s)
  (sample, past) =
    (samples.make(seed, grain: 100, has_wait: each(false, true)), samples.make_past(seed))
  before = samples.ledger_text(past)
  Fs.files["l"] = copy "{before}a/r 1".bytes
  :opened(kept, history) = ledger.open("l") else panic("the ledger is sound")
  held: Ledger? = take kept
  (summary, events) = simulate(only: [], () => record(sample, history, held))
  expect_ledger_gains_the_list(before, io.read_text("l"), summary)
  expect_remembered_files_are_left_alone(events, past)
  expect_running_is_limited(events, sample.settings.workers)
  expect_list_matches_calls(events, summary)
}
