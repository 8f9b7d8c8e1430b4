// Plays the outside from a scenario. Only this module knows of a delay or an answer ahead of time.
import tasks
import ./outside { Outside }
import ./reports { Report, Version }
import ./scenario { Reply, Scenario, Subject }

// The replies that haven't been used yet. They're apart from the Player, since state that tasks
// share can't wait.
pub shared port Replies = Unused { next_scan, next_parse, next_publish, stop_after }

pub data Unused { scenario: Scenario }

fn Unused.next_scan(edit self, folder: Str) -> Reply<Outside.scan> {
  edit replies = @scenario.scans.get(folder) else panic("only a scenario's folders are watched")
  replies.pop_front() else :after(0ms, :closed)
}

fn Unused.next_parse(edit self, subject: Subject) -> Reply<Outside.parse> {
  edit replies = @scenario.parses.get(subject) else return :after(0ms, :failed)
  next_or_last(edit replies)
}

fn Unused.next_publish(edit self, subject: Subject) -> Reply<Outside.publish> {
  edit replies = @scenario.publishes.get(subject) else return :after(0ms, :published)
  next_or_last(edit replies)
}

fn Unused.stop_after(self) -> Duration? { @scenario.stop_after }

// The last reply is never used up.
fn next_or_last<T: Copy>(edit replies: Deque<T>) -> T {
  if replies.size > 1 { replies.remove(0) } else { replies[0] }
}

pub type Player { started: MonotonicTime }

// The time of a stop line runs from this call.
pub fn Player.new() -> Player { Player { started: Clock.monotonic() } }

pub Player is Outside {
  fn scan(self, folder: Str) -> Outside.scan {
    wait_for(@unless_stopped(Replies.next_scan(folder), :stopped)) else :canceled
  }

  fn parse(self, version: Version) -> Outside.parse {
    wait_for(@unless_stopped(Replies.next_parse(subject_of(version)), :stopped)) else :canceled
  }

  fn publish(self, version: Version, _report: Report) -> Outside.publish {
    wait_for(Replies.next_publish(subject_of(version))) else :canceled
  }

  fn wait_for_stop(self) -> Outside.wait_for_stop {
    if sleep_in_full(@time_until_stop() else forever) { :requested } else { :canceled }
  }

  fn check_for_stop(self) -> Outside.check_for_stop {
    if @time_until_stop() == 0ms { :requested } else { :not_yet }
  }
}

fn Player.time_until_stop(self) -> Duration? {
  due = @started + try Replies.stop_after()
  max(due - Clock.monotonic(), 0ms)
}

// If the stop line falls due no later than the reply, `at_stop` is given then in its place.
fn Player.unless_stopped<T>(self, take reply: Reply<T>, take at_stop: T) -> Reply<T> {
  time_left = @time_until_stop() else return reply
  if reply is :after(delay, _) and delay < time_left { reply } else { :after(time_left, at_stop) }
}

fn subject_of(version: Version) -> Subject {
  Subject { folder: version.folder, name: version.name, sighting: version.sighting }
}

// Returns none if a cancel or the caller's deadline comes first, or at the same time.
fn wait_for<T>(take reply: Reply<T>) -> T? {
  match take reply {
    :after(delay, answer) => if sleep_in_full(delay) { answer } else { none }
    :silent => {
      _ = tasks.sleep(forever)
      none
    }
  }
}

// Returns false if the sleep was cut short.
fn sleep_in_full(delay: Duration) -> Bool {
  // Even a sleep of no time lets other tasks run, which could use up a short deadline.
  delay == 0ms or tasks.sleep(delay) is :woke
}
