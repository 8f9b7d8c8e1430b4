// Runs the watcher against the player, without main, and records the calls that it makes.
import sockets { SignalQueue }
import ./history { History }
import ./ledger { Ledger }
import ./outside { Outside }
import ./player { Player, Replies, Unused }
import ./reports { Listing, Report, Version }
import ./samples { Sample }
import ./signals { Latch, Signaled, StopOnSignal }
import ./summary { Summary }
import ./watcher

pub type Event =
  | listed(Text, Listing)
  | parse_began(Version)
  | publish_began(Version)
  | call_ended(Version)
  | call_failed(Version, MonotonicTime)
  | published(Version, Report)
  | stop(MonotonicTime)
  | time_passed(MonotonicTime)

// Signals can stop the run only if `received` is given.
pub fn record(
  sample: Sample,
  past: Frozen<History> = Frozen.of(History()),
  kept: Ledger? = none,
  received: read SignalQueue? = none,
) -> (Summary, List<Event>) {
  with Replies = Unused { scenario: sample.scenario }, Outside = Player() {
    signals = received else return record_watcher(sample, past, kept)
    with Signaled = Latch {}, Outside = StopOnSignal { signals } {
      record_watcher(sample, past, kept)
    }
  }
}

fn record_watcher(sample: Sample, past: Frozen<History>, kept: Ledger?) -> (Summary, List<Event>) {
  with Events = EventList {}, Outside = Recorder {} {
    summary = watcher.run(sample.scenario.scans.keys(), sample.settings, past, kept)
    (summary, Events.all())
  }
}

type EventList { events: List<Event> = [], latest: MonotonicTime? = none }

fn EventList.add(edit self, take event: Event, now: MonotonicTime) {
  if @latest != now { @events.push(:time_passed(now)) }
  @latest = now
  @events.push(event)
}

fn EventList.all(self) -> List<Event> { @events }

shared port Events = EventList { add, all }

fn note(take event: Event) { Events.add(event, Clock.monotonic()) }

type Recorder {}

Recorder is Outside {
  forward check_for_stop

  fn scan(self, folder: Str) -> Outside.scan {
    answer = Outside.scan(folder)
    if answer is :listed(listing) { note(:listed(folder, listing)) }
    answer
  }

  fn parse(self, version: Version) -> Outside.parse {
    note(:parse_began(version))
    answer = Outside.parse(version)
    note(:call_ended(version))
    if answer is not :parsed(_) | :bad { note(:call_failed(version, Clock.monotonic())) }
    answer
  }

  fn publish(self, version: Version, report: Report) -> Outside.publish {
    note(:publish_began(version))
    answer = Outside.publish(version, report)
    if answer is :published { note(:published(version, report)) }
    note(:call_ended(version))
    if answer is not :published { note(:call_failed(version, Clock.monotonic())) }
    answer
  }

  fn wait_for_stop(self) -> Outside.wait_for_stop {
    answer = Outside.wait_for_stop()
    if answer is :requested { note(:stop(Clock.monotonic())) }
    answer
  }
}
