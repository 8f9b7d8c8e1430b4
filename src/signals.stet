// Wraps any provider of Outside, so that a signal counts as its request to stop (R11).
import sockets { SignalQueue }
import tasks
import ./outside { Outside }

pub data StopOnSignal { signals: read SignalQueue }

pub StopOnSignal is Outside {
  forward scan, parse, publish

  fn wait_for_stop(self) -> Outside.wait_for_stop {
    (answer, signal) = tasks.race(() => Outside.wait_for_stop(), () => @signals.next())
    if signal is none { answer } else { :requested }
  }
}
