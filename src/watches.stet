// What one folder's watch remembers between scans (R2 to R5, R17 and R18).
import ./reports { CancelReason, Listing, Sighting }
import ./sightings { Run, Verdict }

const failures_until_lost = 3

// What a scan asks of the named file's versions.
pub type Change = accept(Text, Sighting) | cancel(Text, CancelReason)

pub spec fn Change.file_name(self) -> Str {
  match self {
    :accept(name, _) | :cancel(name, _) => name
  }
}

pub type Watch {
  pub readonly folder: Text,
  // Only the files of the last successful scan, so that a scan's cost doesn't grow with the past.
  runs: Map<Text, Run> = Map(),
  failures_in_a_row: Int = 0,
  // The remembered files that the first successful scan showed unchanged, once there's been one.
  pub readonly found_unchanged: List<Text>? = none,
}

// The file's current run, which has no sighting if the last successful scan didn't show it.
pub spec fn Watch.run_of(self, name: Str) -> Run { @runs.get(name) else Run {} }

pub spec fn Watch.verdict(self, name: Str, listing: Listing) -> Verdict {
  sightings.judge(@run_of(name), listing.get(name))
}

// True if the verdict on the change's file calls for it.
pub spec fn Watch.calls_for(self, change: Change, listing: Listing) -> Bool {
  match change {
    :accept(name, sighting) => @verdict(name, listing).accepts and listing.get(name) == sighting
    :cancel(name, reason) => @verdict(name, listing).cancels == reason
  }
}

// A remembered file begins as though just sighted, in a run that's accepted already.
pub fn Watch.new(folder: Str, remembered: Listing = Map()) -> Watch {
  claim result.folder == folder and result.failures_in_a_row == 0
  claim result.found_unchanged is none
  claim every name: Text {
    result.run_of(name) == Run { sighting: remembered.get(name), is_accepted: remembered.has(name) }
  }

  var runs = Map<Text, Run>()
  for name, sighting in remembered { runs[name] = Run { sighting, is_accepted: true } }
  Watch { folder, runs }
}

// Takes in a successful scan. The acceptances that it returns are in name byte order.
pub fn Watch.record_listing(edit self, listing: Listing) -> List<Change> {
  // Every file is judged by P1, shown or not, and the changes are just those that this calls for.
  claim every name: Text { @run_of(name) == (old self).verdict(name, listing).run }
  claim every change: Change { result.has(change) == (old self).calls_for(change, listing) }
  claim every later in 0..result.size {
    every at in 0..later { result[at].file_name() < result[later].file_name() }
  }

  claim @failures_in_a_row == 0 and @folder == old @folder

  // Only the first successful scan says which remembered files are listed (R18).
  claim if old @found_unchanged is not none { @found_unchanged == old @found_unchanged }
  claim if old @found_unchanged is none {
    @found_unchanged is some(found) and every name: Text {
      found.has(name)
        == (listing.has(name) and listing.get(name) == (old self).run_of(name).sighting)
    }
  }

  if @found_unchanged is none { @found_unchanged = @unchanged_in(listing) }
  previous = replace(edit @runs, Map())
  @failures_in_a_row = 0

  var names = listing.keys() + previous.keys().filter(name => not listing.has(name))
  names.sort()

  var changes = List<Change>()
  prove every name: Text { names.has(name) == (listing.has(name) or previous.has(name)) }
  prove every later in 0..names.size {
    every at in 0..later { names[at] < names[later] }
  }

  for done, name in names {
    invariant @failures_in_a_row == 0 and @folder == old @folder
    invariant every other: Text {
      @run_of(other)
        == if names[..done].has(other) { (old self).verdict(other, listing).run } else { Run {} }
    }

    invariant every change: Change {
      changes.has(change)
        == (names[..done].has(change.file_name()) and (old self).calls_for(change, listing))
    }

    invariant every later in 0..changes.size {
      every at in 0..later { changes[at].file_name() < changes[later].file_name() }
    }

    verdict = sightings.judge(previous.get(name) else Run {}, listing.get(name))
    if verdict.cancels is some(reason) { changes.push(:cancel(name, reason)) }

    sighting = verdict.run.sighting else continue
    if verdict.accepts { changes.push(:accept(name, sighting)) }
    @runs[name] = verdict.run
  }

  changes
}

fn Watch.unchanged_in(self, listing: Listing) -> List<Text> {
  @runs.keys().filter(name => listing.has(name) and listing.get(name) == @runs[name].sighting)
}

// Takes in a scan that failed or timed out.
pub fn Watch.record_failure(edit self) {
  claim identical(@runs, old @runs) and @folder == old @folder
  claim @failures_in_a_row == old @failures_in_a_row + 1
    and @found_unchanged == old @found_unchanged

  @failures_in_a_row += 1
}

pub fn Watch.is_lost(self) -> Bool {
  claim result == (@failures_in_a_row >= 3)

  @failures_in_a_row >= failures_until_lost
}

// The files of the last successful scan whose runs weren't accepted.
pub fn Watch.unsettled(self) -> Listing {
  claim every name: Text {
    result.get(name) == if @run_of(name).is_accepted { none } else { @run_of(name).sighting }
  }

  var files = Listing()
  for name, run in @runs {
    if run.sighting is some(sighting) and not run.is_accepted { files[name] = sighting }
  }

  files
}

// P7. A scan that shows an accepted or remembered file unchanged asks nothing of it, and leaves its
// run as it was. So the same holds for any number of such scans.
pub proof fn unchanged_file_is_not_ingested(watch: Watch, name: Str, listing: Listing) {
  require listing.has(name)
  require watch.run_of(name) == Run { sighting: listing.get(name), is_accepted: true }
  claim watch.verdict(name, listing).run == watch.run_of(name)
  claim every change: Change {
    change.file_name() != name or not watch.calls_for(change, listing)
  }
}
