// Wraps any provider of Outside, so that a signal counts as its request to stop (R11).
import sockets { SignalQueue }
import tasks
import ./outside { Outside }
import ./reports { Version }

// Reading a signal takes it from the queue, so the task that does so leaves word for the others.
pub shared port Signaled = Latch { set, is_set }

pub data Latch { was_set: Bool = false }

const latch_changed = tasks.Notify.new()

fn Latch.set(edit self) {
  @was_set = true
  latch_changed.wake_all()
}

fn Latch.is_set(self) -> Bool { @was_set }

pub data StopOnSignal { signals: read SignalQueue }

// A signal doesn't say when it was sent, so it's taken to be earlier than an answer found with it.
pub StopOnSignal is Outside {
  forward publish

  fn scan(self, folder: Str) -> Outside.scan {
    answer = Outside.scan(folder)
    if @was_sent() { :stopped } else { answer }
  }

  fn parse(self, version: Version) -> Outside.parse {
    answer = Outside.parse(version)
    if @was_sent() { :stopped } else { answer }
  }

  fn wait_for_stop(self) -> Outside.wait_for_stop {
    (answer, _, _) = tasks.race(
      () => Outside.wait_for_stop(),
      () => @receive(forever),
      () => latch_changed.wait_until(() => Signaled.is_set()),
    )
    if Signaled.is_set() { :requested } else { answer }
  }

  fn check_for_stop(self) -> Outside.check_for_stop {
    if @was_sent() { :requested } else { Outside.check_for_stop() }
  }
}

fn StopOnSignal.was_sent(self) -> Bool {
  // Otherwise a call that's past its deadline would find no signal.
  tasks.uncanceled(forever, () => @receive(0s))
  Signaled.is_set()
}

fn StopOnSignal.receive(self, wait: Duration) {
  if @signals.next(wait) is not none { Signaled.set() }
}
