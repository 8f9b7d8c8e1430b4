// What one folder's watch remembers between scans (R2 to R5).
import ./reports { CancelReason, Listing, Sighting }
import ./sightings { Run }

const failures_until_lost = 3

// What a scan asks of the named file's versions.
pub type Change = accept(Text, Sighting) | cancel(Text, CancelReason)

pub type Watch {
  pub readonly folder: Text,
  // Only the files of the last successful scan, so that a scan's cost doesn't grow with the past.
  runs: Map<Text, Run> = Map(),
  failures_in_a_row: Int = 0,
}

pub fn Watch.new(folder: Str) -> Watch { Watch { folder } }

// Takes in a successful scan. The acceptances that it returns are in name byte order.
pub fn Watch.record_listing(edit self, listing: Listing) -> List<Change> {
  previous = replace(edit @runs, Map())
  @failures_in_a_row = 0

  var names = listing.keys() + previous.keys().filter(name => not listing.has(name))
  names.sort()

  var changes = List<Change>()
  for name in names {
    verdict = sightings.judge(previous.get(name) else Run {}, listing.get(name))
    if verdict.cancels is some(reason) { changes.push(:cancel(name, reason)) }

    sighting = verdict.run.sighting else continue
    if verdict.accepts { changes.push(:accept(name, sighting)) }
    @runs[name] = verdict.run
  }

  changes
}

// Takes in a scan that failed or timed out.
pub fn Watch.record_failure(edit self) {
  claim identical(@runs, old @runs)

  @failures_in_a_row += 1
}

pub fn Watch.is_lost(self) -> Bool { @failures_in_a_row >= failures_until_lost }

// The files of the last successful scan whose runs weren't accepted.
pub fn Watch.unsettled(self) -> Listing {
  var files = Listing()
  for name, run in @runs {
    if run.sighting is some(sighting) and not run.is_accepted { files[name] = sighting }
  }

  files
}
