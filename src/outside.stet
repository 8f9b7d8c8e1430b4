// All that the watcher knows of folders and services. Each call blocks until it has an answer, and
// gives up when its task is canceled or passes its deadline, which the caller sets.
import ./reports { Listing, Report, Version }

pub port Outside {
  scan(folder: Str) within forever -> listed(Listing) | failed | closed
  parse(version: Version) within forever -> parsed(Report) | bad | failed
  publish(version: Version, report: Report) within forever -> published | failed
  wait_for_stop() within forever -> requested
}
