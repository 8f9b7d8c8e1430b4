# Notes

## Open questions
None.

## Rules that must always hold
1. A report is ingested only once it has stopped changing, and an unchanged report only once in a run.
2. A version that's replaced, withdrawn or stopped before its publishing begins is never published.
3. A grade that's off the scouting scale is never published.
4. No more versions run at once than there are workers, and never two of one file. A version that
   can start doesn't wait, unless for a worker's last ledger line, and none jumps the queue.
5. A failed scan never withdraws a report.
6. Every accepted version has exactly one line in the final list.
7. After a stop, the program prints the list within one deadline, and ends once that's written.
8. A cancel reaches only the version that it was meant for, and an outcome once given never changes.
9. A remembered report is never parsed or published again while the scans show it unchanged.
10. Unless the run is killed or a write fails, every accepted version gets exactly one ledger line,
    the same as its line in the list.
11. A complete ledger line is never changed or lost, and the ledger never gets one number twice for
    a file.
12. A failed parse or publish call is never repeated sooner than the retry wait.
13. Without `--retry-wait`, or with 0, a failed call is repeated at once, and every answer is as it
    was before that option was added.
14. Once the run has been told to stop, no parse or publish call begins, even if it was busy or
    suspended.
15. A refused file is left as it was, and a real ledger that a crash cut at any byte still opens.
16. A run that finds its ledger changed adds nothing more to it, and says so.

## Other rules
- A version that's canceled twice keeps the first reason, so one that's withdrawn just before a stop
  is `withdrawn`.
- A version whose valid parse answered before a stop is still `stopped`, if the program was too busy
  or suspended to begin its publish call in time.
- A busy or suspended run can't tell when a signal was sent, so it drops every scan or parse answer
  that it finds along with one. An answer that was due before a `stop` line usually counts, but may
  be dropped if the run was held up past both.
- A parse call that's canceled or times out still uses up its line of the scenario.
- A try that's called off during its retry wait uses up no line of the scenario.
- A retry wait belongs to one version. The file's next version doesn't inherit what's left of it,
  even with the same SIZE:STAMP.
- In a message, an argument's invalid bytes, direction marks and control characters other than a tab
  are escaped, which keeps it to one line.
- If the list can't be written, standard error gets `output lost: REASON` and the exit code is 3. If
  the ledger was lost too, its message follows on a second line.
- A NUMBER in the ledger may have any number of digits.
- A ledger's cut-short last line is removed before watching starts, even if no line is then added,
  unless the ledger was changed while it was being read. Nothing is said of it.
- A worker takes no new version until its last one's line is in the ledger.
- After a failed write, the run adds nothing more to the ledger. What that write got in stays.
- A signal while the ledger is being read ends the run with an empty list, and exit code 0,
  unless the ledger is refused within the next quarter of a second.
- A run holds an flock on its ledger, so any other program that holds one makes it busy. A ledger
  that can't be locked at all is a `bad ledger`.
- A ledger whose path can no longer be followed, for lack of permission or a loop of links, counts
  as changed.
- Output that's redirected into the ledger isn't refused.
