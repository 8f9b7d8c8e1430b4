# Notes

## Open questions
- **What counts as an option?** Here it's any argument before SCENARIO that begins with `-`, apart
  from `-` alone. So `-x` is a `bad option`, and a scenario of that name is written `./-x`.
- **May a comment hold a carriage return or a non-ASCII byte?** Here it may not, since the whole
  scenario is ASCII text.
- **What becomes of a version whose publish call fails after a stop?** R11 names no outcome. Here
  it's `unpublished` and not `stopped`, because the failed call may have taken effect.
- **What does a signal do before the scenario has been read?** No watch has begun, so here it ends
  the program as usual, with no output, and a stalled pipe can't hold it. It could instead print
  `total 0 published 0`.
- **May a signal end the program while nobody is reading its list?** P6 wants an end within one
  deadline, and R11 wants the list. Here the list wins, so SIGINT and SIGTERM do nothing until the
  reader takes it or closes the pipe. The program could instead give up, and exit with 3.
- **Is an answer late by the scenario's numbers, or by the clock?** Here it's by the clock. So if
  the machine stalls just as a call begins, an answer that's due before the deadline can time out.
  To go by the numbers, the part that plays the outside would have to judge the deadlines.

## Rules that must always hold
1. A report is ingested only once it has stopped changing, and an unchanged report only once.
2. A version that's replaced, withdrawn or stopped before its publishing begins is never published.
3. A grade that's off the scouting scale is never published.
4. No more versions run at once than there are workers, and never two of one file. A version that
   can start doesn't wait, and none jumps the queue.
5. A failed scan never withdraws a report.
6. Every accepted version has exactly one line in the final list.
7. After a stop, the program prints the list within one deadline, and ends once that's written.
8. A cancel reaches only the version that it was meant for, and an outcome once given never changes.

## Other rules
- A version that's canceled twice keeps the first reason, so one that's withdrawn just before a stop
  is `withdrawn`.
- A parse call that's canceled or times out still uses up its line of the scenario.
- In a message, an argument's invalid bytes, direction marks and control characters other than a tab
  are escaped, which keeps it to one line.
- If the list can't be written, standard error gets `output lost: REASON` and the exit code is 3.
