// Decides what one successful scan means for one file (R2, R3 and P1).
import ./reports { CancelReason, Sighting }

// A file's unbroken run of equal sightings. It has no sighting while the file is absent.
pub data Run { sighting: Sighting? = none, is_accepted: Bool = false }

pub data Verdict { run: Run, accepts: Bool, cancels: CancelReason? }

// `seen` is none if the scan didn't show the file.
pub fn judge(previous: Run, seen: Sighting?) -> Verdict {
  claim result.accepts
    == (previous.sighting is some(before)
      and seen is some(now)
      and before == now
      and now.size > 0
      and not previous.is_accepted)
  claim (result.cancels == :withdrawn) == (previous.is_accepted and seen is none)
  claim (result.cancels == :replaced)
    == (previous.is_accepted and seen is not none and seen != previous.sighting)

  // A run is accepted from the scan that accepts it until the scan that cancels it.
  claim result.run.sighting == seen
  claim result.run.is_accepted
    == (result.accepts or (previous.is_accepted and result.cancels is none))

  if seen is some(sighting) and seen == previous.sighting {
    accepts = sighting.size > 0 and not previous.is_accepted
    run = Run { sighting, is_accepted: previous.is_accepted or accepts }
    return Verdict { run, accepts, cancels: none }
  }

  reason: CancelReason = if seen is none { :withdrawn } else { :replaced }
  Verdict {
    run: Run { sighting: seen },
    accepts: false,
    cancels: if previous.is_accepted { reason } else { none },
  }
}

// A file that's still growing is never ingested, whatever came before.
pub proof fn changing_file_is_not_accepted(run: Run, first: Sighting?, second: Sighting?) {
  require first != second
  claim not judge(judge(run, first).run, second).accepts
}

// Once a report is accepted, a scan that shows it unchanged neither ingests it again nor cancels
// it, and leaves the run as it was. So the same holds for any number of such scans.
pub proof fn unchanged_file_is_left_alone(run: Run, seen: Sighting?) {
  require judge(run, seen).accepts
  claim judge(judge(run, seen).run, seen)
    == Verdict { run: judge(run, seen).run, accepts: false, cancels: none }
}
