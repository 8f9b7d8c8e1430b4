// Starts a run's tasks, and waits for the run to end. Each kind of task has a part of its own, and
// watcher_stop.stet says how a stop reaches them all. The tasks make the calls and do the waiting,
// and leave each decision to the folder's Watch or to the Schedule that they share.
part watcher_folders, watcher_workers, watcher_ledger, watcher_stop

import tasks
import ./entries { Entry }
import ./history { History }
import ./ledger { Ledger }
import ./outside { Outside }
import ./picking { Workers }
import ./reports { Listing, Report }
import ./schedule { Job, Schedule }
import ./steps { CallResult, Tries }
import ./summary { Summary }
import ./watches { Change, Watch }

pub data Settings {
  interval: Duration = 300ms,
  workers: Workers = 2,
  tries: Tries = 2,
  deadline: Duration = 1s,
  retry_wait: Duration = 0s,
}

shared port Versions = Schedule {
  apply,
  stop,
  is_stopped,
  start_next,
  is_marked,
  record_call,
  end_if_marked,
  is_idle,
  ended_count,
  ended_after,
  outcomes,
}

// Woken when a version may have become free to start, or one may have ended.
const work_changed = tasks.Notify.new()

// Woken when a running version may have been marked, or the Schedule stopped.
const marks_changed = tasks.Notify.new()

fn announce_changes() {
  marks_changed.wake_all()
  work_changed.wake_all()
}

// Returns once every watch has ended and every version has an outcome (R12), and any ledger has its
// lines.
pub fn run(
  folders: [Text],
  settings: Settings,
  history: Frozen<History>,
  ledger: Ledger? = none,
) -> Summary {
  claim never uses Outside.publish except [run_to_outcome]
  claim never uses Writing.advance except [keep_ledger]

  with Versions = Schedule(settings.workers, settings.tries, history),
      Writing = LedgerStatus(is_writing: ledger is not none) {
    // The other tasks outlast the watches, and are canceled once nothing is left for them to do.
    watches = tasks.cancel_when(
      () => watch_until_idle(folders, settings, history),
      () => {
        _ = tasks.all(
          relay_stop_request,
          () => tasks.each_index(settings.workers, _ => work(settings)),
          () => if ledger is some(kept) { keep_ledger(kept) },
        )
      },
    )
    earlier = watches.flat_map(watch => earlier_entries(watch, history))
    Summary { watches, outcomes: Versions.outcomes(), earlier, ledger_loss: Writing.lost_because() }
  }
}

// A stop cancels the watches, but not the wait for the versions that are still running.
fn watch_until_idle(folders: [Text], settings: Settings, history: History) -> List<Watch> {
  watches = tasks.cancel_when(
    () => tasks.map(folders, folder => watch_folder(folder, history.remembered(folder), settings)),
    wait_until_stopped,
  )
  _ = work_changed.wait_until(() => Versions.is_idle())
  wait_for_ledger()
  watches
}

fn earlier_entries(watch: Watch, history: History) -> List<Entry> {
  names = watch.found_unchanged else return []
  names.map(name => history.highest(watch.folder, name) else panic("a remembered file has a line"))
}
