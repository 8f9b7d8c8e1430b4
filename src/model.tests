// A slow, plain version of R1 to R12, R16 to R18, R20 and R21, written from the spec. It has no
// tasks: it reads a scenario's delays ahead, and jumps from each event to the next. It calls none
// of the watcher's code.
import ./outside { Outside }
import ./reports { Listing }
import ./samples { Past }
import ./scenario { Reply, Scenario, Subject }
import ./watcher { Settings }

type Folder {
  name: Text,
  scans_made: Int = 0,
  due: Duration? = none,  // when its next scan ends, or none once the watch has ended
  shown: Listing = Map(),
  accepted: Set<Text> = Set(),
  failures: Int = 0,
  first_shown: Listing? = none,
}

type State =
  | queued
  | parsing(Outside.parse)
  | waiting_to_parse
  | publishing(Text, Outside.publish)
  | waiting_to_publish(Text)
  | done(Text)

type Version { subject: Subject, state: State = :queued, calls: Int = 0, due: Duration = 0s }
type Event = scan_ends(Int) | call_or_wait_ends(Int) | stop

// The rare turns that a run can take, so that a test can tell whether its scenarios reach them.
pub type Turn =
  | scan_just_in_time
  | scan_at_deadline
  | late_scan
  | late_scan_loses_folder
  | no_parse_line
  | no_publish_line
  | parse_wait_canceled
  | publish_wait_outlasts_change
  | parse_wait_stopped
  | publish_wait_stopped

// The lines are the final list, and then how long the run takes.
pub data Prediction { lines: List<Text>, turns: Set<Turn> }

type Model {
  scenario: Scenario,
  settings: Settings,
  past: List<Past>,
  now: Duration = 0s,
  is_stopped: Bool = false,
  folders: List<Folder>,
  versions: List<Version> = [],
  parse_calls: List<Subject> = [],
  publish_calls: List<Subject> = [],
  turns: Set<Turn> = Set(),
}

// Returns none if two events coincide, since R13 then allows more than one answer.
pub fn predict(scenario: Scenario, settings: Settings, past: [Past] = []) -> Prediction? {
  folders = scenario.scans.keys().sorted().map(name => Folder { name })
  var model = Model { scenario, settings, past, folders }
  for at, folder in folders {
    for line in past {
      if model.remembered(folder.name, line.name) == line {
        model.folders[at].shown[line.name] = line.sighting
        model.folders[at].accepted.add(line.name)
      }
    }
  }

  for at in 0..folders.size { model.plan_scan(at, 0s) }
  loop {
    events = model.coming_events()
    if events.all(((_, event)) => event is :stop) {
      return Prediction { lines: model.lines(), turns: model.turns }
    }

    if events.size > 1 and events[0].0 == events[1].0 { return none }
    model.now = events[0].0
    match events[0].1 {
      :scan_ends(at) => model.end_scan(at)
      :call_or_wait_ends(at) => model.end_call_or_wait(at)
      :stop => model.stop()
    }

    model.start_versions()
  }
}

fn Model.highest(self, folder: Str, name: Str) -> Past? {
  lines = @past.filter(line => line.folder == folder and line.name == name)
  lines.sorted_by(line => line.number).last()
}

fn Model.remembered(self, folder: Str, name: Str) -> Past? {
  line = try @highest(folder, name)
  if line.outcome.starts_with("published") or line.outcome == "rejected" { line } else { none }
}

fn Version.is_running(self) -> Bool { @state is not :queued | :done(_) }

fn Version.is_of(self, folder: Str, name: Str) -> Bool {
  @subject.folder == folder and @subject.name == name
}

fn Model.coming_events(self) -> List<(Duration, Event)> {
  var events = List<(Duration, Event)>()
  if @scenario.stop_after is some(due) and not @is_stopped { events.push((due, :stop)) }
  for at, folder in @folders {
    if folder.due is some(due) { events.push((due, :scan_ends(at))) }
  }

  for at, version in @versions {
    if version.is_running() { events.push((version.due, :call_or_wait_ends(at))) }
  }

  events.sorted_by(event => event.0)
}

// How long a call takes, and its answer.
fn Model.within_deadline<T: Copy>(self, reply: Reply<T>, late: T) -> (Duration, T) {
  if reply is :after(delay, answer) and delay < @settings.deadline { return (delay, answer) }
  (@settings.deadline, late)
}

fn Model.next_scan(self, folder: Folder) -> (Duration, Outside.scan) {
  reply = @scenario.scans[folder.name].get(folder.scans_made) else return (0s, :closed)
  @within_deadline(reply, Outside.scan.failed)
}

fn Model.plan_scan(edit self, at: Int, wait: Duration) {
  @folders[at].due = @now + wait + @next_scan(@folders[at]).0
}

fn Model.end_scan(edit self, at: Int) {
  answer = @next_scan(@folders[at]).1
  @note_scan_turns(@folders[at])
  @folders[at].scans_made += 1
  @folders[at].due = none
  if answer is :closed { return }
  if answer is :listed(listing) { @compare(at, listing) } else { @folders[at].failures += 1 }
  if @folders[at].failures < 3 { @plan_scan(at, @settings.interval) }
}

fn Model.note_scan_turns(edit self, folder: Folder) {
  some(:after(delay, :listed(_))) = @scenario.scans[folder.name].get(folder.scans_made) else return
  if delay == @settings.deadline - 1ms { @turns.add(:scan_just_in_time) }
  if delay == @settings.deadline { @turns.add(:scan_at_deadline) }
  if delay > @settings.deadline {
    @turns.add(if folder.failures == 2 { :late_scan_loses_folder } else { :late_scan })
  }
}

fn Model.compare(edit self, at: Int, listing: Listing) {
  edit folder = @folders[at]
  for name, before in folder.shown {
    if listing.get(name) == before { continue }
    folder.accepted.swap_remove(name)
    for edit version in @versions {
      if not version.is_of(folder.name, name) { continue }
      if version.state is :waiting_to_parse { @turns.add(:parse_wait_canceled) }
      if version.state is :waiting_to_publish(_) { @turns.add(:publish_wait_outlasts_change) }
      if version.state is :queued | :parsing(_) | :waiting_to_parse {
        version.state = :done(if listing.has(name) { "replaced" } else { "withdrawn" })
      }
    }
  }

  for name in listing.keys().sorted() {
    sighting = listing[name]
    if folder.shown.get(name) == sighting and sighting.size > 0 and folder.accepted.add(name) {
      @versions.push(Version { subject: Subject { folder: folder.name, name, sighting } })
    }
  }

  if folder.first_shown is none { folder.first_shown = listing }
  folder.shown = listing
  folder.failures = 0
}

fn Model.start_versions(edit self) {
  for at in 0..@versions.size {
    running = @versions.filter(version => version.is_running())
    Subject { folder, name, .. } = @versions[at].subject
    if running.size == @settings.workers or running.any(other => other.is_of(folder, name)) {
      continue
    }

    if @versions[at].state is :queued { @call_parse(at, 1) }
  }
}

// The reply to the latest of `calls`, which is about `subject`.
fn reply_to<T: Copy>(
  calls: [Subject],
  subject: Subject,
  lines: Map<Subject, Deque<Reply<T>>>,
  otherwise: T,
) -> Reply<T> {
  replies = lines.get(subject) else return :after(0s, otherwise)
  replies[min(calls.count(call => call == subject), replies.size) - 1]
}

fn Model.call_parse(edit self, at: Int, calls: Int) {
  subject = @versions[at].subject
  @parse_calls.push(subject)
  if not @scenario.parses.has(subject) { @turns.add(:no_parse_line) }
  reply = reply_to(@parse_calls, subject, @scenario.parses, Outside.parse.failed)
  (time, answer) = @within_deadline(reply, Outside.parse.failed)
  @versions[at] = Version { subject, state: :parsing(answer), calls, due: @now + time }
}

fn Model.call_publish(edit self, at: Int, calls: Int, report: Str) {
  subject = @versions[at].subject
  @publish_calls.push(subject)
  if not @scenario.publishes.has(subject) { @turns.add(:no_publish_line) }
  reply = reply_to(@publish_calls, subject, @scenario.publishes, Outside.publish.published)
  (time, answer) = @within_deadline(reply, Outside.publish.failed)
  @versions[at] = Version { subject, state: :publishing(report, answer), calls, due: @now + time }
}

fn Model.begin_wait(edit self, at: Int, take state: State) {
  @versions[at].state = state
  @versions[at].due = @now + @settings.retry_wait
  if @settings.retry_wait == 0s { @end_call_or_wait(at) }
}

fn Model.end_call_or_wait(edit self, at: Int) {
  Version { state, calls, .. } = @versions[at]
  may_retry = calls < @settings.tries and not @is_stopped
  match state {
    :parsing(:parsed(report)) if 20 <= report.grade <= 80 and report.grade % 5 == 0 =>
      @call_publish(at, 1, "{report.player} {report.grade}")
    :parsing(:parsed(_) | :bad) => @versions[at].state = :done("rejected")
    :parsing(_) if may_retry => @begin_wait(at, :waiting_to_parse)
    :parsing(_) => @versions[at].state = :done("failed")
    :publishing(report, :published) => @versions[at].state = :done("published {report}")
    :publishing(report, _) if may_retry => @begin_wait(at, :waiting_to_publish(report))
    :publishing(_, _) => @versions[at].state = :done("unpublished")
    :waiting_to_parse => @call_parse(at, calls + 1)
    :waiting_to_publish(report) => @call_publish(at, calls + 1, report)
    :queued | :done(_) => panic("only a running version has a call or a wait")
  }
}

fn Model.stop(edit self) {
  @is_stopped = true
  for edit folder in @folders { folder.due = none }
  for edit version in @versions {
    match version.state {
      :queued | :parsing(_) => version.state = :done("stopped")
      :waiting_to_parse => {
        @turns.add(:parse_wait_stopped)
        version.state = :done("stopped")
      }
      :waiting_to_publish(_) => {
        @turns.add(:publish_wait_stopped)
        version.state = :done("unpublished")
      }
      :publishing(_, _) | :done(_) => {}
    }
  }
}

fn Model.lines(self) -> List<Text> {
  var lines = List<Text>()
  for folder in @folders {
    if folder.failures == 3 { lines.push("{folder.name}/ lost") }
    first_shown = folder.first_shown else Listing()
    ingested = @versions.map(version => version.subject.name)
    for name in Set.of(ingested + first_shown.keys() + folder.shown.keys()).keys().sorted() {
      if @remembered(folder.name, name) is some(line) and first_shown.get(name) == line.sighting {
        lines.push("{folder.name}/{name} {line.number} {line.sighting} earlier {line.outcome}")
      }

      first = 1 + (@highest(folder.name, name)?.number else 0)
      for at, version in @versions.filter(version => version.is_of(folder.name, name)) {
        :done(outcome) = version.state else panic("the run has ended")
        seen = version.subject.sighting
        lines.push("{folder.name}/{name} {first + at} {seen.size}:{seen.stamp} {outcome}")
      }

      if folder.shown.get(name) is some(seen) and not folder.accepted.has(name) {
        lines.push("{folder.name}/{name} - {seen.size}:{seen.stamp} unsettled")
      }
    }
  }

  published = lines.count(line => line.contains(" published ") and not line.contains(" earlier "))
  lines + ["total {@versions.size} published {published}", "took {@now.ms()}"]
}
