// Proves what a Watch and a Schedule do together, which neither's claims say alone: a report that
// has changed or gone can't go on to be published, and one that hasn't is never canceled by a scan.
// The program calls nothing here.
part of schedule

// Anything that the tasks can do to change the schedule or one folder's watch.
pub type Event =
  | scan(Listing)
  | failed_scan
  | other_scan(folder: Text, changes: List<Change>)
  | start
  | call(FileId, CallResult)
  | end_if_marked(FileId)
  | stop

// True of a version in this folder that's queued or parsing. No other can be cleared to publish.
spec fn Schedule.is_live(self, at: Int, folder: Str) -> Bool {
  @records.get(at)?.version.folder == folder and @state(at) is :queued | :parsing(_)
}

// Each live version is what the last successful scan showed of its file.
spec fn Schedule.agrees_with(self, watch: Watch) -> Bool {
  every at, record in @records {
    not @is_live(at, watch.folder)
      or watch.run_of(record.version.name)
        == Run { sighting: record.version.sighting, is_accepted: true }
  }
}

// R3, from the listing alone.
spec fn after_scan(state: State?, version: Version, listing: Listing) -> State? {
  seen = listing.get(version.name) else return after_cancel(state, :withdrawn)
  if seen == version.sighting { state } else { after_cancel(state, :replaced) }
}

// A new schedule has no versions, so it agrees with any watch. Every event then keeps that.
pub fn events_keep_agreement(edit schedule: Schedule, edit watch: Watch, event: Event) {
  proved require schedule.agrees_with(watch)
  proved require if event is :other_scan(folder, _) { folder != watch.folder }
  claim schedule.agrees_with(watch)

  // A scan cancels a live version exactly if it doesn't show it, and for the right reason.
  claim if event is :scan(listing) {
    every at, record in old schedule.records {
      if (old schedule).is_live(at, watch.folder) {
        schedule.state(at) == after_scan((old schedule).state(at), record.version, listing)
      }
    }
  }

  match event {
    :scan(listing) => {
      changes = watch.record_listing(listing)
      schedule.apply(watch.folder, changes)
    }
    :failed_scan => watch.record_failure()
    :other_scan(folder, changes) => schedule.apply(folder, changes)
    :start => _ = schedule.start_next()
    :call(file, answer) => _ = schedule.record_call(file, answer)
    :end_if_marked(file) => _ = schedule.end_if_marked(file)
    :stop => schedule.stop()
  }
}

// So no scan asks for what `accept` panics at: a new version of a file that still has a live one.
pub proof fn live_file_is_not_accepted(schedule: Schedule, watch: Watch, listing: Listing) {
  require schedule.agrees_with(watch)
  claim every at, record in schedule.records {
    not (schedule.is_live(at, watch.folder) and watch.verdict(record.version.name, listing).accepts)
  }
}
