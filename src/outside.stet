// All that the watcher knows of folders and services. Each call blocks until it has an answer, and
// gives up when its task is canceled or passes its deadline, which the caller sets.
//
// A scan or a parse gives `stopped` if a stop is requested before its answer or its deadline.
// The provider has to say so, since a caller that was busy or suspended can't tell the order.
import ./reports { Listing, Report, Version }

pub port Outside {
  scan(folder: Str) within forever -> listed(Listing) | failed | closed | stopped
  parse(version: Version) within forever -> parsed(Report) | bad | failed | stopped
  publish(version: Version, report: Report) within forever -> published | failed
  wait_for_stop() within forever -> requested

  // Answers at once, and lets no other task run. A request counts from the moment that it's made,
  // though `wait_for_stop` may not have returned yet.
  check_for_stop() within forever -> requested | not_yet
}
