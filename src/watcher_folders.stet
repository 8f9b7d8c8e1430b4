// A folder's task, which scans it and tells the Schedule what has changed (R1 to R4).
part of watcher

fn watch_folder(folder: Str, remembered: Listing, settings: Settings) -> Watch {
  // The Watch hears each scan's own answer, once, and the Schedule then hears what the Watch found.
  claim before Watch.record_listing(_, listing) {
    has_new_answer() and last Outside.scan returned :listed(shown) and identical(shown, listing)
  }

  claim before Watch.record_failure(_) {
    has_new_answer() and last Outside.scan returned :failed | :timed_out | :malformed
  }

  claim before submit(name, changes) {
    name == folder
      and last Watch.record_listing returned changes
      and submit.calls.size + 1 == Watch.record_listing.calls.size
  }

  claim never uses Versions.apply except [submit]

  // All of that comes before the next scan. Only a stop or a closed folder leaves an answer out.
  claim before Outside.scan(scanned) {
    scanned == folder and not has_new_answer() and has_submitted_all()
  }

  claim has_submitted_all()
  claim not has_new_answer()
    or last Versions.is_stopped returned true
    or last Outside.scan returned :closed | :stopped | :canceled

  var watch = Watch(folder, remembered)
  loop {
    answer = tasks.limit_waits(settings.deadline, () => Outside.scan(folder))

    // An answer may have arrived just as the stop did, too late for the cancel to drop it.
    if Versions.is_stopped() { return watch }
    match answer {
      :listed(listing) => submit(folder, watch.record_listing(listing))
      :failed | :timed_out | :malformed => watch.record_failure()
      :closed | :stopped | :canceled => return watch
    }

    if watch.is_lost() or tasks.sleep(settings.interval) is not :woke { return watch }
  }
}

spec fn has_new_answer() -> Bool {
  Outside.scan.calls.size != Watch.record_listing.calls.size + Watch.record_failure.calls.size
}

spec fn has_submitted_all() -> Bool { submit.calls.size == Watch.record_listing.calls.size }

fn submit(folder: Str, changes: [Change]) {
  claim before Versions.apply(name, applied) { name == folder and applied == changes }
  claim Versions.apply.calls.size == if changes.is_empty() { 0 } else { 1 }

  if changes.is_empty() { return }
  Versions.apply(folder, changes)
  announce_changes()
}
