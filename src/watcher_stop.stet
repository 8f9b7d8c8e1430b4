// How a run stops (R11 and R19). Each of the three causes leads to `Versions.stop`:
// - A stop line makes `Outside.wait_for_stop` return, and `relay_stop_request` passes that on.
// - A signal takes the same way, since `StopOnSignal` turns it into the outside's request. One that
//   comes while the ledger is being opened ends the run in main, before there are any tasks here.
// - When the ledger is lost, `keep_ledger` stops the Schedule itself.
//
// That ends the queued versions and marks the running ones, and a second stop changes nothing.
// `announce_changes` then wakes the tasks:
// - `watch_until_idle` cancels the folders' tasks, which abandon their scans and waits.
// - A worker sees its version's mark, and gives up its parse call or its retry wait. It isn't
//   canceled, so a publish call can finish.
// - The ledger's task goes on adding outcomes, but `time_out_write` now limits each write.
//
// After the program was busy or suspended, a task may get its turn before the request is relayed.
// So a scan or a parse that a request overtook answers `stopped`, and a worker calls
// `heed_pending_stop` before anything that leads to a call (P12).
part of watcher

// The task that waits for the outside to ask for a stop.
fn relay_stop_request() {
  // The Schedule is stopped exactly if the wait ends for any reason but the end of the run.
  claim Versions.stop called or Outside.wait_for_stop returned :canceled
  claim before Versions.stop {
    Outside.wait_for_stop returned _ and not Outside.wait_for_stop returned :canceled
  }

  if Outside.wait_for_stop() is :canceled { return }
  Versions.stop()
  announce_changes()
}

// Returns whether a stop has been requested. If so, it first waits for the relay to stop the
// Schedule. Stopping it from here would overtake the answers that were due before the request.
fn heed_pending_stop() -> Bool {
  claim Outside.check_for_stop.calls.size == 1
  claim result == (Outside.check_for_stop returned :requested)
  claim result == (wait_until_stopped returned _)

  if Outside.check_for_stop() is not :requested { return false }
  wait_until_stopped()
  true
}

// Returns once the Schedule has been stopped, whatever the cause, or this task is canceled.
fn wait_until_stopped() { _ = marks_changed.wait_until(() => Versions.is_stopped()) }
