# Notes

## Rules that must always hold
1. A report is ingested only once it has stopped changing. While the scans show it unchanged, it's
   never ingested again, in the same run or in a later one whose ledger remembers it.
2. A version that's replaced, withdrawn or stopped before its publishing begins is never published.
   No parse or publish call begins once the run has been told to stop, even if it was busy or
   suspended.
3. A grade that's off the scouting scale is never published.
4. No more versions run at once than there are workers, and never two of one file. A version that
   can start doesn't wait, except that a worker takes none until its last one's line is in the
   ledger. None jumps the queue.
5. A failed scan never withdraws a report.
6. A cancel reaches only the version that it was meant for, and an outcome once given never changes.
7. A failed parse or publish call is never repeated sooner than the retry wait.
8. After a stop, the program prints the list within one deadline, and ends once that's written.
9. Every accepted version has exactly one line in the final list. Unless the run is killed or a
   write fails, the ledger gets that same line, exactly once.
10. A complete ledger line is never changed or lost, and the ledger never gets one number twice for
    a file.
11. A refused file is left as it was, and a real ledger that a crash cut at any byte still opens.
12. A run that finds its ledger changed adds nothing more to it, and says so.

## Other rules
**Cancels, retries and stops**
- A version that's canceled twice keeps the first reason, so one that's withdrawn just before a stop
  is `withdrawn`.
- A parse call that's canceled or times out still uses up its line of the scenario. A try that's
  called off during its retry wait uses up none.
- A retry wait belongs to one version. The file's next version doesn't inherit what's left of it,
  even with the same SIZE:STAMP.
- A busy or suspended run can't tell when a signal was sent, so it drops every scan or parse answer
  that it finds along with one. An answer that was due before a `stop` line usually counts, but may
  be dropped if the run was held up past both. Even a valid parse that counts ends as `stopped`, if
  its publish call didn't begin in time.

**Messages**
- In a message, an argument's invalid bytes, direction marks and control characters other than a tab
  are escaped, which keeps it to one line.
- If the list can't be written, standard error gets `output lost: REASON`. If the ledger was lost
  too, its message follows on a second line.

**The ledger**
- A NUMBER in the ledger may have any number of digits.
- A ledger's cut-short last line is removed before watching starts, even if no line is then added,
  unless the ledger was changed while it was being read. Nothing is said of it.
- After a failed write, the run adds nothing more to the ledger. What that write got in stays.
- A signal while the ledger is being read ends the run with an empty list, and exit code 0,
  unless the ledger is refused within the next quarter of a second.
- A run holds an flock on its ledger, so any other program that holds one makes it busy. A ledger
  that can't be locked at all is a `bad ledger`.
- A ledger whose path can no longer be followed, for lack of permission or a loop of links, counts
  as changed.
