// Follows every accepted version, from the queue through its calls to its outcome (R3, R6, R9 to
// R11 and R21). No method waits, so each is one indivisible step for the tasks that share a
// Schedule.
part schedule_states, schedule_scans

import big { Nat }
import ./entries { Entry }
import ./history { History }
import ./picking { FileId, Queue, VersionId, Workers }
import ./reports { CancelReason, Listing, Outcome, Sighting, Version }
import ./sightings { Run }
import ./steps { CallResult, Mark, Phase, Step, Tries }
import ./watches { Change, Watch }

const one = Nat.from_u64(1)

// A version that has started. It's known by its file, which has no other running version.
pub data Job { file: FileId, version: Version }

type File { id: FileId, latest: VersionId }
type Record { version: Version, file: FileId, outcome: Outcome? = none }
type Progress { id: VersionId, phase: Phase = :parse, calls: Int = 0, mark: Mark = :unmarked }

pub type Schedule {
  workers: Workers,
  tries: Tries,
  history: Frozen<History>,
  records: List<Record> = [],              // by VersionId
  files: Map<(Text, Text), File> = Map(),  // by folder and name
  queue: Queue,
  running: Map<FileId, Progress> = Map(),
  ended: List<VersionId> = [],  // in the order that they got their outcomes
  was_stopped: Bool = false,
}
  claim @running.size <= @workers
  claim @queue.is_valid()

  // A version is in exactly one place: it's queued, it's running or it has an outcome.
  claim every entry in @queue.entries() { is_unfinished(@records, entry.key, entry.value) }
  claim every file, progress in @running {
    is_unfinished(@records, progress.id, file) and not @queue.has(progress.id)
  }
  claim every at, record in @records {
    record.outcome is not none
      or @queue.has(VersionId(at))
      or @running.get(record.file)?.id == VersionId(at)
  }

  // The versions that have outcomes are in `ended`, once each, and no others are (P8).
  claim every at, record in @records { @ended.has(VersionId(at)) == (record.outcome is not none) }
  claim every id in @ended { 0 <= Int(id) < @records.size }
  claim every later in 0..@ended.size {
    every at in 0..later { @ended[at] != @ended[later] }
  }

  // A FileId stands for one folder and name, whose newest version is `latest`.
  claim every at, record in @records {
    @files.get(key_of(record.version)) is some(file)
      and file.id == record.file
      and at <= Int(file.latest)
  }
  claim every key, file in @files {
    Int(file.id) < @files.size
      and @records.get(Int(file.latest)) is some(record)
      and key_of(record.version) == key
  }
  claim every key, file in @files {
    every other_key, other in @files { key == other_key or file.id != other.id }
  }

  // A file's versions are numbered one by one, from just above its highest in the ledger (R16).
  claim every at, record in @records {
    record.version.number.value()
      == @history.highest_value(record.version.folder, record.version.name)
        + 1
        + count_of_file(@records[..at], key_of(record.version))
  }

  // Only a file's newest version can be queued or parsing, so a cancel has just one to reach.
  claim every at, record in @records {
    @files.get(key_of(record.version))?.latest == VersionId(at)
      or (not @queue.has(VersionId(at))
        and not (@running.get(record.file) is some(progress)
          and progress.id == VersionId(at)
          and progress.phase is :parse
          and progress.mark is :unmarked))
  }

  // A scan never marks a version that's publishing.
  claim every _, progress in @running {
    progress.phase is :parse or progress.mark is :unmarked | :stopped
  }

  // After a stop, no version is queued and none may make another try.
  claim if @was_stopped {
    @queue.entries().size == 0 and every _, progress in @running { progress.mark is not :unmarked }
  }

  // These hold of any step, including one that's added later.
  claim every method {
    @workers == old @workers and @tries == old @tries and (@was_stopped or not old @was_stopped)
  }
  claim every method { identical(@history, old @history) }
  claim every method {
    @ended.size >= old @ended.size and every at, id in old @ended { @ended[at] == id }
  }
  claim every method {
    @records.size >= old @records.size and every at, before in old @records {
      @records[at].version == before.version and may_follow((old self).state(at), @state(at))
    }
  }

pub fn Schedule.new(workers: Workers, tries: Tries, take history: Frozen<History>) -> Schedule {
  claim result.workers == workers and result.tries == tries and identical(result.history, history)
  claim result.records.is_empty() and not result.was_stopped

  Schedule { workers, tries, history, queue: Queue.new() }
}

// Applies all that one scan found, so that no version starts halfway through it.
pub fn Schedule.apply(edit self, folder: Str, changes: [Change]) {
  require not @was_stopped

  // A cancel reaches the queued or parsing version of its own folder and name, and no other (R3).
  claim every at, record in old @records {
    @state(at) == after_changes((old self).state(at), record.version, folder, changes)
  }

  // Each acceptance adds one version to the end of the queue, in the order given (R6).
  claim @records.size == old @records.size + acceptances(changes).size
  claim every at in (old @records.size)..@records.size {
    @is_new(at, folder, acceptances(changes)[at - old @records.size], changes)
  }

  for done, change in changes {
    invariant not @was_stopped and @workers == old @workers and @tries == old @tries
    invariant identical(@history, old @history)
    invariant @ended.size >= old @ended.size and every at, id in old @ended { @ended[at] == id }
    invariant @records.size == old @records.size + acceptances(changes[..done]).size
    invariant every at in (old @records.size)..@records.size {
      @is_new(at, folder, acceptances(changes[..done])[at - old @records.size], changes[..done])
    }

    invariant every at, record in old @records {
      @records[at].version == record.version
        and @state(at)
          == after_changes((old self).state(at), record.version, folder, changes[..done])
    }

    match change {
      :accept(name, sighting) => @accept(folder, name, sighting)
      :cancel(name, reason) => @cancel(folder, name, reason)
    }
  }
}

fn Schedule.accept(edit self, folder: Str, name: Str, sighting: Sighting) {
  proved require not @was_stopped
  claim @records.size == old @records.size + 1 and not @was_stopped
  claim every at in 0..old @records.size { @state(at) == (old self).state(at) }
  claim @is_new(old @records.size, folder, :accept(name, sighting), [])

  id = VersionId(@records.size)
  key: (Text, Text) = (folder, name)
  var file = File { id: FileId(@files.size), latest: id }
  var highest = @history.highest_number(folder, name)
  if @files.get(key) is some(known) {
    if @can_cancel(known) {
      panic("a run is canceled before the file's next one is accepted")
    }

    file.id = known.id
    highest = @records[Int(known.latest)].version.number
  }

  number = highest.add(one)
  prove number.value()
      == @history.highest_value(folder, name) + 1 + count_of_file(@records, key) by {
    latest_number_counts_all(self, key)
  }

  @files[key] = file
  @records.push(Record { version: Version { folder, name, number, sighting }, file: file.id })
  prove every at in 0..=Int(id) { @records[..at] == (old @records)[..at] }
  _ = @queue.put(id, file.id)
}

fn Schedule.can_cancel(self, file: File) -> Bool {
  @queue.has(file.latest) or (@running.get(file.id) is some(progress) and progress.is_cancelable())
}

fn Schedule.cancel(edit self, folder: Str, name: Str, reason: CancelReason) {
  claim @records.size == old @records.size and @was_stopped == old @was_stopped
  claim every at, record in old @records {
    @state(at)
      == if record.version.folder == folder and record.version.name == name {
        after_cancel((old self).state(at), reason)
      } else {
        (old self).state(at)
      }
  }

  key: (Text, Text) = (folder, name)
  file = @files.get(key) else {
    // A remembered run was accepted before this schedule began, so it has no version to cancel.
    if @history.highest(folder, name) is none { panic("only an accepted run is canceled") }
    return
  }

  mark: Mark = match reason {
    :replaced => :replaced
    :withdrawn => :withdrawn
  }

  if @queue.remove(file.latest) is not none {
    @records[Int(file.latest)].outcome = mark.outcome()
    @ended.push(file.latest)
  } else if edit @running.get(file.id) is some(progress) and progress.is_cancelable() {
    progress.mark = mark
  }
}

// A version that's already marked keeps its first reason.
fn Progress.is_cancelable(self) -> Bool { @phase is :parse and @mark is :unmarked }

pub fn Schedule.stop(edit self) {
  claim @was_stopped and @records.size == old @records.size
  claim every at in 0..@records.size {
    @state(at) == match (old self).state(at) {
      :queued => :ended(:stopped)
      :parsing(_) => :canceled(:stopped)
      :publishing(calls, _) => :publishing(calls, true)
      unaffected => unaffected
    }
  }

  @was_stopped = true
  while @queue.pop_first() is some(waiting) {
    invariant @records.size == old @records.size and @queue.is_valid()
    invariant @ended.size >= old @ended.size and every at, id in old @ended { @ended[at] == id }
    invariant every at, record in @records {
      @ended.has(VersionId(at)) == (record.outcome is not none)
    }

    invariant every id in @ended { 0 <= Int(id) < @records.size }
    invariant every later in 0..@ended.size {
      every at in 0..later { @ended[at] != @ended[later] }
    }

    invariant every entry in @queue.entries() { (old @queue).has(entry.key) }
    invariant every at, before in old @records {
      @records[at]
        == if (old @queue).has(VersionId(at)) and not @queue.has(VersionId(at)) {
          Record { ..before, outcome: :stopped }
        } else {
          before
        }
    }

    @records[Int(waiting.key)].outcome = :stopped
    @ended.push(waiting.key)
  }

  for _, edit progress in @running {
    if progress.phase is :publish or progress.is_cancelable() { progress.mark = :stopped }
  }
}

pub fn Schedule.is_stopped(self) -> Bool { @was_stopped }

// Starts the next version, if one may start. The caller makes its calls, and passes each result to
// `record_call` until that gives an outcome, or `end_if_marked` ends it before a repeat.
pub fn Schedule.start_next(edit self) -> Job? {
  claim if result is some(job) { not (old @running).has(job.file) and @running.has(job.file) }

  // A version that can start does start, and none that was accepted before it could have.
  claim (result is not none) == any at in 0..@records.size { (old self).can_start(at) }
  claim if result is some(job) {
    (old self).can_start(@running_at(job.file))
      and @state(@running_at(job.file)) == :parsing(0)
      and @records.get(@running_at(job.file))?.version == job.version
      and every earlier in 0..@running_at(job.file) { not (old self).can_start(earlier) }
  }

  // No other version is touched.
  claim @records == old @records and @was_stopped == old @was_stopped
  claim every at in 0..@records.size {
    @state(at) == (old self).state(at) or (result is some(job) and at == @running_at(job.file))
  }

  proof can_start_by_file_id(self)
  position = try picking.pick(@queue, @running.keys(), @workers)
  (id, file) = @queue.pairs().get(position) else panic("pick gives a position in the queue")
  prove @queue.entries()[position].key == id and @queue.entries()[position].value == file
  prove not @running.has(file)
  prove @can_start(Int(id))

  // The queue is in order of acceptance, so `pick` passed over every earlier version that's in it.
  prove every entry in @queue.entries() { entry.key >= id or @running.has(entry.value) } by {
    @queue.is_ascending_when_valid()
  }

  prove every earlier in 0..Int(id) { not @can_start(earlier) }
  _ = @queue.remove(id)
  @running[file] = Progress { id }
  Job { file, version: @records[Int(id)].version }
}

// True once a running version should give up its parse call, or its wait to try again.
pub fn Schedule.is_marked(self, file: FileId) -> Bool {
  claim if @state(@running_at(file)) is :canceled(_) { result }
  claim if @state(@running_at(file)) is :parsing(_) { not result }
  claim if @state(@running_at(file)) is :publishing(_, is_stopped) { result == is_stopped }

  progress = @running.get(file) else panic("a job runs until its outcome")
  progress.mark is not :unmarked
}

// Checks for cancellation and enters the publishing state in the same step (R9).
pub fn Schedule.record_call(edit self, file: FileId, answer: CallResult) -> Step {
  spec at = (old self).running_at(file)
  spec before = (old self).state(at)

  // P4: only a version that nothing has canceled is cleared, and only with its valid report.
  claim (result is :publish(_))
    == (before is :parsing(_) and answer is :ok(report) and steps.is_valid_grade(report.grade))
  claim if result is :publish(report) { answer == :ok(report) }
  claim if before is :canceled(reason) { result == :end(reason) }

  // Parsing and publishing each get all their tries and no more, and a stop leaves none.
  claim (result is :again)
    == (answer is :failure
      and (before is :parsing(calls) | :publishing(calls, false))
      and calls + 1 < @tries)

  // What the caller is told is what's recorded, and no other version is touched.
  claim match result {
    :again => (before is :parsing(calls) and @state(at) == :parsing(calls + 1))
      or (before is :publishing(calls, _) and @state(at) == :publishing(calls + 1, false))
    :publish(_) => @state(at) == :publishing(0, false)
    :end(outcome) => @state(at) == :ended(outcome)
  }

  claim (result is :end(:published(_))) == (before is :publishing(_, _) and answer is :ok(_))
  claim if result is :end(:published(report)) { answer == :ok(report) }
  claim (result is :end(:failed))
    == (before is :parsing(calls) and answer is :failure and calls + 1 >= @tries)
  claim @records.size == old @records.size and @was_stopped == old @was_stopped
  claim every other in 0..@records.size { other == at or @state(other) == (old self).state(other) }

  edit progress = @running.get(file) else panic("a job runs until its outcome")
  progress.calls += 1
  step = steps.next_step(progress.phase, answer, progress.calls, @tries, progress.mark)
  match step {
    :again => {}
    :publish(_) => progress = Progress { id: progress.id, phase: :publish }
    :end(outcome) => @end_running(file, outcome)
  }

  step
}

// Ends a version that was marked while it waited to try again (R21), and returns whether it did.
pub fn Schedule.end_if_marked(edit self, file: FileId) -> Bool {
  spec at = (old self).running_at(file)
  spec before = (old self).state(at)

  // A cancel calls off the next parse call, and only a stop calls off the next publish call.
  claim result == (before is :canceled(_) | :publishing(_, true))
  claim @state(at) == match before {
    :canceled(reason) => :ended(reason)
    :publishing(_, true) => :ended(:unpublished)
    unaffected => unaffected
  }

  // A wait that's cut short is never followed by a call, and one that isn't uses up no try.
  claim result == (old self).is_marked(file)
  claim result or identical(self, old self)
  claim @records.size == old @records.size and @was_stopped == old @was_stopped
  claim every other in 0..@records.size { other == at or @state(other) == (old self).state(other) }

  progress = @running.get(file) else panic("a job runs until its outcome")
  outcome = progress.mark.outcome() else return false

  // Only a stop marks a publishing version, whose failed call may have taken effect.
  @end_running(file, if progress.phase is :publish { :unpublished } else { outcome })
  true
}

fn Schedule.end_running(edit self, file: FileId, take outcome: Outcome) {
  proved require may_follow(@state(@running_at(file)), :ended(outcome))

  progress = @running.swap_remove(file) else panic("a job runs until its outcome")
  @records[Int(progress.id)].outcome = outcome
  @ended.push(progress.id)
}

// True if every version so far has an outcome.
pub fn Schedule.is_idle(self) -> Bool {
  claim result == every record in @records { record.outcome is not none }

  @queue.is_empty() and @running.is_empty()
}

pub fn Schedule.ended_count(self) -> Int { @ended.size }

fn Record.entry(self) -> Entry {
  Entry { version: @version, outcome: @outcome else panic("only an ended version is handed over") }
}

// The versions that got their outcomes after the first `count` did, in that order.
pub fn Schedule.ended_after(self, count: Int) -> List<Entry> {
  claim result.size == @ended.size - count
  claim every at, entry in result {
    @records.get(Int(@ended[count + at])) is some(record)
      and entry.version == record.version
      and record.outcome == entry.outcome
  }

  @ended[count..].map(id => @records[Int(id)].entry())
}

// Every version with its outcome, in the order that they were accepted.
pub fn Schedule.outcomes(self) -> List<Entry> {
  claim result.size == @records.size
  claim every at, record in @records {
    result[at].version == record.version and record.outcome == result[at].outcome
  }

  @records.map(record => record.entry())
}
