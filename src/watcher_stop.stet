// How a run stops (R11 and R19).
part of watcher

fn stop_when_asked() {
  // The Schedule is stopped exactly if the wait ends for any reason but the end of the run.
  claim Versions.stop called or Outside.wait_for_stop returned :canceled
  claim before Versions.stop {
    Outside.wait_for_stop returned _ and not Outside.wait_for_stop returned :canceled
  }

  if Outside.wait_for_stop() is :canceled { return }
  Versions.stop()
  announce_changes()
}

// After the program was busy or suspended, a worker may get its turn before a stop is heard. So it
// asks before each call (P12). If one was requested, this waits for it to reach the Schedule, which
// lets earlier answers get there first, and returns true.
fn yield_to_stop() -> Bool {
  claim Outside.check_for_stop.calls.size == 1
  claim result == (Outside.check_for_stop returned :requested)
  claim result == (wait_until_stopped returned _)

  if Outside.check_for_stop() is not :requested { return false }
  wait_until_stopped()
  true
}

fn wait_until_stopped() { _ = marks_changed.wait_until(() => Versions.is_stopped()) }
