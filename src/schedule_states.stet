// The terms that Schedule's claims use, and its lemmas. A version is named by `at`, its position in
// the order of acceptance.
part of schedule

// Where a version stands, as the claims see it. A canceled one is still running, until its worker
// gives up the parse call or the retry wait. A version that waits stays parsing or publishing.
spec type State =
  | queued
  | parsing(calls: Int)
  | canceled(Outcome)
  | publishing(calls: Int, is_stopped: Bool)
  | ended(Outcome)

spec fn Schedule.state(self, at: Int) -> State? {
  record = try @records.get(at)
  if record.outcome is some(outcome) { return :ended(outcome) }
  progress = @running.get(record.file) else return :queued
  if progress.id != VersionId(at) { return :queued }
  match (progress.phase, progress.mark) {
    (:parse, :unmarked) => :parsing(progress.calls)
    (:parse, :replaced) => :canceled(:replaced)
    (:parse, :withdrawn) => :canceled(:withdrawn)
    (:parse, :stopped) => :canceled(:stopped)
    (:publish, mark) => :publishing(progress.calls, mark is :stopped)
  }
}

// An outcome never changes, a canceled version can only end for the reason that it was given, and
// only one that has been publishing can end as published or unpublished.
spec fn may_follow(before: State?, after: State?) -> Bool {
  after == before or match before {
    :queued => after is :parsing(_) | :ended(:replaced | :withdrawn | :stopped)
    :parsing(_) =>
      after is :parsing(_) | :canceled(_) | :publishing(_, _) | :ended(:rejected | :failed)
    :canceled(reason) => after == :ended(reason)
    :publishing(_, _) => after is :publishing(_, _) | :ended(:published(_) | :unpublished)
    :ended(_) | none => false
  }
}

spec fn is_running(state: State?) -> Bool {
  state is :parsing(_) | :canceled(_) | :publishing(_, _)
}

// The position of the file's running version in the records, or -1 if it has none.
spec fn Schedule.running_at(self, file: FileId) -> Int {
  if @running.get(file) is some(progress) { Int(progress.id) } else { -1 }
}

// R6, apart from the order: it's queued, a place is free, and no version of its file is running.
spec fn Schedule.can_start(self, at: Int) -> Bool {
  opaque
  @records.get(at) is some(record)
    and @state(at) == :queued
    and @running.size < @workers
    and every other_at, other in @records {
      key_of(other.version) != key_of(record.version) or not is_running(@state(other_at))
    }
}

// R3. A version that's publishing, canceled already or ended is unaffected.
spec fn after_cancel(state: State?, reason: CancelReason) -> State? {
  outcome: Outcome = if reason is :replaced { :replaced } else { :withdrawn }
  match state {
    :queued => :ended(outcome)
    :parsing(_) => :canceled(outcome)
    unaffected => unaffected
  }
}

// The reason of the first cancel that has this name.
spec fn cancel_of(name: Str, changes: [Change]) -> CancelReason? {
  claim if result is some(reason) { changes.has(:cancel(name, reason)) }
  claim every reason: CancelReason { result is not none or not changes.has(:cancel(name, reason)) }

  last = try changes.last()
  if cancel_of(name, changes[..changes.size - 1]) is some(reason) { return reason }
  if last is :cancel(canceled, reason) and canceled == name { reason } else { none }
}

spec fn after_changes(state: State?, version: Version, folder: Str, changes: [Change]) -> State? {
  reason = cancel_of(version.name, changes) else return state
  if version.folder == folder { after_cancel(state, reason) } else { state }
}

spec fn acceptances(changes: [Change]) -> [Change] {
  changes.filter(change => change is :accept(_, _))
}

// True if the version is the one that was accepted, and is queued unless `changes` also cancels it.
spec fn Schedule.is_new(self, at: Int, folder: Str, accepted: Change, changes: [Change]) -> Bool {
  @records.get(at)?.version is some(version)
    and version.folder == folder
    and accepted == :accept(version.name, version.sighting)
    and (@state(at) == :queued or cancel_of(version.name, changes) is not none)
}

spec fn key_of(version: Version) -> (Text, Text) { (version.folder, version.name) }

spec fn count_of_file(records: [Record], key: (Text, Text)) -> Int {
  records.count(record => key_of(record.version) == key)
}

spec fn is_unfinished(records: [Record], id: VersionId, file: FileId) -> Bool {
  records.get(Int(id)) is some(record) and record.file == file and record.outcome is none
}

// P5, by folder and name.
pub proof fn one_version_of_a_file_runs(schedule: Schedule, first: Size, second: Size) {
  require is_running(schedule.state(first)) and is_running(schedule.state(second))
  claim first == second
    or key_of(schedule.records[first].version) != key_of(schedule.records[second].version)
}

// `can_start`, in the terms that `pick` is given.
proof fn can_start_by_file_id(schedule: Schedule) {
  claim every at, record in schedule.records {
    schedule.can_start(at)
      == (schedule.queue.has(VersionId(at))
        and schedule.running.size < schedule.workers
        and not schedule.running.has(record.file))
  }
}

proof fn latest_number_counts_all(schedule: Schedule, key: (Text, Text)) {
  spec records = schedule.records
  claim count_of_file(records, key)
    == if schedule.files.get(key) is some(file) {
      records[Int(file.latest)].version.number.value()
        - schedule.history.highest_value(key.0, key.1)
    } else {
      0
    }
}

// P9. A version's number is above all of its file's in the ledger, and no other version has it.
pub proof fn numbers_are_never_reused(schedule: Schedule, first: Size, second: Size) {
  require first <= second < schedule.records.size

  spec a = schedule.records[first].version
  spec b = schedule.records[second].version
  claim a.number.value() > schedule.history.highest_value(a.folder, a.name)
  claim if first < second and key_of(a) == key_of(b) { a.number.value() < b.number.value() }

  spec records = schedule.records
  prove records[..second] == records[..first] + records[first..second]
}
