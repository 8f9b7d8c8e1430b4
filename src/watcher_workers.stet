// A worker's task, which parses and publishes the versions that the Schedule starts (R6 to R10, R20
// and R21).
part of watcher

// Runs one version after another, until it's canceled.
fn work(settings: Settings) {
  // It runs the very version that the Schedule started.
  claim before run_to_outcome(job, given) {
    last Versions.start_next returned some(job) and given == settings
  }

  while work_changed.wait_for_item(() => Versions.start_next()) is :ok(job) {
    run_to_outcome(job, settings)
    work_changed.wake_all()

    // Or a kill could lose any number of finished versions, and they'd go on after a failed write.
    wait_for_ledger()
  }
}

fn run_to_outcome(job: Job, settings: Settings) {
  // Only this job's version is published, and only with the report that the Schedule cleared.
  claim before Outside.publish(version, report) {
    version == job.version and Versions.record_call(job.file, _) returned :publish(report)
  }

  // Nothing is parsed or published once the Schedule has given the outcome.
  claim before Outside.publish(_, _) { last Versions.record_call returned :publish(_) | :again }
  claim before Outside.parse(version) {
    version == job.version
      and (Versions.record_call never called or last Versions.record_call returned :again)
  }

  // The Schedule hears each call's own answer, once, until it gives the outcome.
  claim before Versions.record_call(file, answer) {
    file == job.file
      and parse.calls.size + publish.calls.size == Versions.record_call.calls.size + 1
      and if Versions.record_call returned :publish(_) {
        last publish returned answer
      } else {
        last parse returned answer
      }
  }

  claim last Versions.record_call returned :end(_) or last Versions.end_if_marked returned true

  // Each repeat follows one retry wait, and then the Schedule's word that it's still wanted.
  // Nothing but a repeat has a retry wait (R20 and R21).
  claim before wait_to_retry(waiting, wait) {
    waiting == job and wait == settings.retry_wait and wait_to_retry.calls.size + 1 == repeats()
  }

  claim before Versions.end_if_marked(file) {
    file == job.file and wait_to_retry.calls.size == Versions.end_if_marked.calls.size + 1
  }

  claim before Outside.parse(_) { is_clear_to_call() }
  claim before Outside.publish(_, _) { is_clear_to_call() }

  // A stop that was requested by the end of the wait gets to the Schedule first (P12).
  claim before Versions.end_if_marked(_) {
    after wait_to_retry(_, _) returned _ { heed_pending_stop returned _ }
  }

  var cleared: Report? = none  // The report, once the Schedule has let its publishing begin.
  loop {
    invariant (cleared is not none) == (Versions.record_call returned :publish(_))

    answer = match cleared {
      none => parse(job, settings.deadline)
      some(report) => publish(job, report, settings.deadline)
    }

    match Versions.record_call(job.file, answer) {
      :again => {
        wait_to_retry(job, settings.retry_wait)
        _ = heed_pending_stop()
        if Versions.end_if_marked(job.file) { return }
      }
      :publish(report) => cleared = report
      :end(_) => return
    }
  }
}

spec fn repeats() -> Int {
  Versions.record_call.calls.count(call => call.result is :again)
}

spec fn is_clear_to_call() -> Bool {
  wait_to_retry.calls.size == repeats()
    and Versions.end_if_marked.calls.size == repeats()
    and not Versions.end_if_marked returned true
}

// Only a mark cuts the wait short (R21). With no wait, no other task gets a turn before the repeat.
fn wait_to_retry(job: Job, wait: Duration) {
  if wait > 0s {
    _ = marks_changed.wait_until(wait, () => Versions.is_marked(job.file))
  }
}

// Gives up the call as soon as the version is marked (R10). The mark then decides the outcome.
fn parse(job: Job, deadline: Duration) -> CallResult {
  claim Outside.parse.calls.size <= 1
  claim Outside.parse called or heed_pending_stop returned true
  claim every report: Report {
    (result == :ok(report)) == (Outside.parse returned :parsed(report))
  }

  claim (result is :bad) == (Outside.parse returned :bad)

  // It asks about a stop before the call, and again before it returns a report to publish (P12).
  claim before Outside.parse(_) { last heed_pending_stop returned false }
  claim after Outside.parse(_) returned :parsed(report) {
    not steps.is_valid_grade(report.grade) or heed_pending_stop returned _
  }

  answer: Outside.parse = tasks.cancel_when(
    () => {
      if heed_pending_stop() { return :stopped }
      tasks.limit_waits(deadline, () => Outside.parse(job.version))
    },
    () => {
      _ = marks_changed.wait_until(() => Versions.is_marked(job.file))
    },
  )

  parsed: CallResult = match answer {
    :parsed(report) => :ok(report)
    :bad => :bad
    :failed | :timed_out | :canceled | :malformed => :failure
    :stopped => {
      // The version has to get its mark first, or this would count as a failed try.
      _ = heed_pending_stop()
      :failure
    }
  }

  // An answer that came before a stop stands, unless it would begin a publish call.
  if parsed.is_publishable() { _ = heed_pending_stop() }
  parsed
}

fn publish(job: Job, report: Report, deadline: Duration) -> CallResult {
  claim Outside.publish.calls.size == 1
  claim result == if Outside.publish returned :published { :ok(report) } else { :failure }

  match tasks.limit_waits(deadline, () => Outside.publish(job.version, report)) {
    :published => :ok(report)
    :failed | :timed_out | :canceled | :malformed => :failure
  }
}
