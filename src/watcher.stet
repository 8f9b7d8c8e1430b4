// Runs a task for each folder and for each worker. They make the calls and do the waiting, and
// leave each decision to the folder's Watch or to the Schedule that they share.
part watcher_ledger

import tasks
import ./entries { Entry }
import ./history { History }
import ./ledger { Ledger }
import ./outside { Outside }
import ./picking { Workers }
import ./reports { Listing, Report }
import ./schedule { Job, Schedule }
import ./steps { CallResult, Tries }
import ./summary { Summary }
import ./watches { Change, Watch }

pub data Settings {
  interval: Duration = 300ms,
  workers: Workers = 2,
  tries: Tries = 2,
  deadline: Duration = 1s,
  retry_wait: Duration = 0s,
}

shared port Versions = Schedule {
  apply,
  stop,
  is_stopped,
  start_next,
  is_marked,
  record_call,
  end_if_marked,
  is_idle,
  ended_count,
  ended_after,
  outcomes,
}

// Woken when a version may have become free to start, or one may have ended.
const work_changed = tasks.Notify.new()

// Woken when a running version may have been marked, or the Schedule stopped.
const marks_changed = tasks.Notify.new()

// Returns once every watch has ended and every version has an outcome (R12), and any ledger has its
// lines.
pub fn run(
  folders: [Text],
  settings: Settings,
  history: Frozen<History>,
  ledger: Ledger? = none,
) -> Summary {
  claim never uses Outside.publish except [run_to_outcome]

  with Versions = Schedule(settings.workers, settings.tries, history),
      Writing = Progress { is_writing: ledger is not none } {
    watches = tasks.cancel_when(
      () => watch_all(folders, settings, history),
      () => {
        _ = tasks.all(
          () => tasks.each_index(settings.workers, _ => work(settings)),
          () => if ledger is some(kept) { keep_ledger(kept) },
        )
      },
    )
    earlier = watches.flat_map(watch => earlier_entries(watch, history))
    Summary { watches, outcomes: Versions.outcomes(), earlier, ledger_loss: Writing.lost_because() }
  }
}

fn earlier_entries(watch: Watch, history: History) -> List<Entry> {
  names = watch.found_unchanged else return []
  names.map(name => history.highest(watch.folder, name) else panic("a remembered file has a line"))
}

// A stop cancels the watches. It doesn't cancel the workers, so that a publish call can finish.
fn watch_all(folders: [Text], settings: Settings, history: History) -> List<Watch> {
  watches = tasks.cancel_when(() => watch_until_idle(folders, settings, history), wait_for_stop)
  wait_until_idle()
  watches
}

// A stop may still come after the last watch has ended, for as long as any version is running.
fn watch_until_idle(folders: [Text], settings: Settings, history: History) -> List<Watch> {
  watches = tasks.map(folders, folder => watch_folder(folder, history.remembered(folder), settings))
  wait_until_idle()
  watches
}

fn wait_until_idle() {
  _ = work_changed.wait_until(() => Versions.is_idle())
  wait_for_ledger()
}

// A ledger that's lost stops the Schedule without being asked.
fn wait_for_stop() { tasks.cancel_when(stop_when_asked, wait_until_stopped) }

fn wait_until_stopped() { _ = marks_changed.wait_until(() => Versions.is_stopped()) }

fn stop_when_asked() {
  // The Schedule is stopped exactly if the wait ends for any reason but the end of the run.
  claim Versions.stop called or Outside.wait_for_stop returned :canceled
  claim before Versions.stop {
    Outside.wait_for_stop returned _ and not Outside.wait_for_stop returned :canceled
  }

  if Outside.wait_for_stop() is :canceled { return }
  Versions.stop()
  announce_changes()
}

// After the program was busy or suspended, a worker may get its turn before a stop is heard. So it
// asks before each call (P12). If one was requested, this waits for it to reach the Schedule, which
// lets earlier answers get there first, and returns true.
fn yield_to_stop() -> Bool {
  claim Outside.check_for_stop.calls.size == 1
  claim result == (Outside.check_for_stop returned :requested)
  claim result == (wait_until_stopped returned _)

  if Outside.check_for_stop() is not :requested { return false }
  wait_until_stopped()
  true
}

fn watch_folder(folder: Str, remembered: Listing, settings: Settings) -> Watch {
  // The Watch hears each scan's own answer, once, and the Schedule then hears what the Watch found.
  claim before Watch.record_listing(_, listing) {
    has_new_answer() and last Outside.scan returned :listed(shown) and identical(shown, listing)
  }

  claim before Watch.record_failure(_) {
    has_new_answer() and last Outside.scan returned :failed | :timed_out | :malformed
  }

  claim before submit(name, changes) {
    name == folder
      and last Watch.record_listing returned changes
      and submit.calls.size + 1 == Watch.record_listing.calls.size
  }

  claim never uses Versions.apply except [submit]

  // All of that comes before the next scan. Only a stop or a closed folder leaves an answer out.
  claim before Outside.scan(scanned) {
    scanned == folder and not has_new_answer() and has_submitted_all()
  }

  claim has_submitted_all()
  claim not has_new_answer()
    or last Versions.is_stopped returned true
    or last Outside.scan returned :closed | :stopped | :canceled

  var watch = Watch(folder, remembered)
  loop {
    answer = tasks.limit_waits(settings.deadline, () => Outside.scan(folder))

    // An answer may have arrived just as the stop did, too late for the cancel to drop it.
    if Versions.is_stopped() { return watch }
    match answer {
      :listed(listing) => submit(folder, watch.record_listing(listing))
      :failed | :timed_out | :malformed => watch.record_failure()
      :closed | :stopped | :canceled => return watch
    }

    if watch.is_lost() or tasks.sleep(settings.interval) is not :woke { return watch }
  }
}

spec fn has_new_answer() -> Bool {
  Outside.scan.calls.size != Watch.record_listing.calls.size + Watch.record_failure.calls.size
}

spec fn has_submitted_all() -> Bool { submit.calls.size == Watch.record_listing.calls.size }

fn submit(folder: Str, changes: [Change]) {
  claim before Versions.apply(name, applied) { name == folder and applied == changes }
  claim Versions.apply.calls.size == if changes.is_empty() { 0 } else { 1 }

  if changes.is_empty() { return }
  Versions.apply(folder, changes)
  announce_changes()
}

fn announce_changes() {
  marks_changed.wake_all()
  work_changed.wake_all()
}

// Runs one version after another, until it's canceled.
fn work(settings: Settings) {
  // It runs the very version that the Schedule started.
  claim before run_to_outcome(job, given) {
    last Versions.start_next returned some(job) and given == settings
  }

  while work_changed.wait_for_item(() => Versions.start_next()) is :ok(job) {
    run_to_outcome(job, settings)
    work_changed.wake_all()

    // Or a kill could lose any number of finished versions, and they'd go on after a failed write.
    wait_for_ledger()
  }
}

fn run_to_outcome(job: Job, settings: Settings) {
  // Only this job's version is published, and only with the report that the Schedule cleared.
  claim before Outside.publish(version, report) {
    version == job.version and Versions.record_call(job.file, _) returned :publish(report)
  }

  // Nothing is parsed or published once the Schedule has given the outcome.
  claim before Outside.publish(_, _) { last Versions.record_call returned :publish(_) | :again }
  claim before Outside.parse(version) {
    version == job.version
      and (Versions.record_call never called or last Versions.record_call returned :again)
  }

  // The Schedule hears each call's own answer, once, until it gives the outcome.
  claim before Versions.record_call(file, answer) {
    file == job.file
      and parse.calls.size + publish.calls.size == Versions.record_call.calls.size + 1
      and if Versions.record_call returned :publish(_) {
        last publish returned answer
      } else {
        last parse returned answer
      }
  }

  claim last Versions.record_call returned :end(_) or last Versions.end_if_marked returned true

  // Each repeat follows one retry wait, and then the Schedule's word that it's still wanted.
  // Nothing but a repeat has a retry wait (R20 and R21).
  claim before wait_to_retry(waiting, wait) {
    waiting == job and wait == settings.retry_wait and wait_to_retry.calls.size + 1 == repeats()
  }

  claim before Versions.end_if_marked(file) {
    file == job.file and wait_to_retry.calls.size == Versions.end_if_marked.calls.size + 1
  }

  claim before Outside.parse(_) { is_clear_to_call() }
  claim before Outside.publish(_, _) { is_clear_to_call() }

  // A stop that was requested by the end of the wait gets to the Schedule first (P12).
  claim before Versions.end_if_marked(_) {
    after wait_to_retry(_, _) returned _ { yield_to_stop returned _ }
  }

  var cleared: Report? = none  // The report, once the Schedule has let its publishing begin.
  loop {
    invariant (cleared is not none) == (Versions.record_call returned :publish(_))

    answer = match cleared {
      none => parse(job, settings.deadline)
      some(report) => publish(job, report, settings.deadline)
    }

    match Versions.record_call(job.file, answer) {
      :again => {
        wait_to_retry(job, settings.retry_wait)
        _ = yield_to_stop()
        if Versions.end_if_marked(job.file) { return }
      }
      :publish(report) => cleared = report
      :end(_) => return
    }
  }
}

spec fn repeats() -> Int {
  Versions.record_call.calls.count(call => call.result is :again)
}

spec fn is_clear_to_call() -> Bool {
  wait_to_retry.calls.size == repeats()
    and Versions.end_if_marked.calls.size == repeats()
    and not Versions.end_if_marked returned true
}

// Only a mark cuts the wait short (R21). With no wait, no other task gets a turn before the repeat.
fn wait_to_retry(job: Job, wait: Duration) {
  if wait > 0s {
    _ = marks_changed.wait_until(wait, () => Versions.is_marked(job.file))
  }
}

// Gives up the call as soon as the version is marked (R10). The mark then decides the outcome.
fn parse(job: Job, deadline: Duration) -> CallResult {
  claim Outside.parse.calls.size <= 1
  claim Outside.parse called or yield_to_stop returned true
  claim every report: Report {
    (result == :ok(report)) == (Outside.parse returned :parsed(report))
  }

  claim (result is :bad) == (Outside.parse returned :bad)

  // It asks about a stop before the call, and again before it returns a report to publish (P12).
  claim before Outside.parse(_) { last yield_to_stop returned false }
  claim after Outside.parse(_) returned :parsed(report) {
    not steps.is_valid_grade(report.grade) or yield_to_stop returned _
  }

  answer: Outside.parse = tasks.cancel_when(
    () => {
      if yield_to_stop() { return :stopped }
      tasks.limit_waits(deadline, () => Outside.parse(job.version))
    },
    () => {
      _ = marks_changed.wait_until(() => Versions.is_marked(job.file))
    },
  )

  // An answer that came before a stop stands, unless it would begin a publish call.
  if answer is :stopped or (answer is :parsed(report) and steps.is_on_scale(report.grade)) {
    _ = yield_to_stop()
  }

  match answer {
    :parsed(report) => :ok(report)
    :bad => :bad
    :failed | :stopped | :timed_out | :canceled | :malformed => :failure
  }
}

fn publish(job: Job, report: Report, deadline: Duration) -> CallResult {
  claim Outside.publish.calls.size == 1
  claim result == if Outside.publish returned :published { :ok(report) } else { :failure }

  match tasks.limit_waits(deadline, () => Outside.publish(job.version, report)) {
    :published => :ok(report)
    :failed | :timed_out | :canceled | :malformed => :failure
  }
}
