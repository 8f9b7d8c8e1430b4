# scoutwatch

A baseball club's scouts upload their reports to folders, often slowly and often twice. scoutwatch
watches all of those folders at once. When a report has stopped changing, it parses the report for a
player and a grade, and publishes them. If the scout replaces or removes the report before
publishing begins, it cancels that work. At the end, it lists what became of each version of each
report.

It isn't connected to real folders or services yet. A text file, called a scenario, says what they
answer and how long they take.

SPEC.md has the full rules, and NOTES.md has the choices that the spec left open.

## Running it
Run these commands in the project's folder. They build the program as tmp/main, and play a scenario
in which a scout uploads a new copy of a report while the first is being parsed.

    stet build
    cat > tmp/s.txt <<END
    scan east 0 ok r=100:1
    scan east 0 ok r=100:1
    scan east 0 ok r=120:2
    scan east 0 ok r=120:2
    parse east r 100:1 800 ok Ruiz 55
    parse east r 120:2 100 ok Ruiz 60
    END
    tmp/main tmp/s.txt

After about a second, the program prints:

    east/r 1 100:1 replaced
    east/r 2 120:2 published Ruiz 60
    total 2 published 1

The first two scans of the folder `east` show the file `r` with the same size, 100, and the same
modification stamp, 1. So it's accepted as version 1, and its parse begins. That would take 800 ms,
but the third scan comes sooner and shows that the file has changed. The fourth shows that it has
settled again, and version 2 is parsed and published.

A run ends when every folder has closed or been lost and every version has an outcome. Ctrl-C or
SIGTERM stops it early, and it still prints the list. A publish call that's under way finishes, but
no other call begins, even if the program was busy or suspended when the signal was sent.

### Writing a scenario
Each line gives the answer to one call, which comes after MS milliseconds.

| Line | What it says |
|-|-|
| `scan FOLDER MS ok NAME=SIZE:STAMP ...` | A scan finds these files, of which there may be none. |
| `parse FOLDER NAME SIZE:STAMP MS ok PLAYER GRADE` | That copy of the file gives this player this grade. |
| `parse FOLDER NAME SIZE:STAMP MS bad` | That copy isn't a valid report. |
| `publish FOLDER NAME SIZE:STAMP MS ok` | Publishing that copy succeeds. |
| `stop MS` | The run is told to stop this long after watching starts, as if by Ctrl-C. |

To make a call fail, write `fail` in place of `ok` and whatever follows it. To make it never answer,
write `silent` there.

Every folder that has a scan line is watched. Its lines answer its scans in order, and then the
folder closes. The parse lines for one copy of a file are used in order too, as are its publish
lines, but there the last one repeats. With no line, a parse fails at once and a publish call
succeeds at once.

A scenario is ASCII text, with one space between fields, no carriage returns and at most one `stop`.
Empty lines and lines that start with `#` are ignored. A folder, file or player has a name of up to
64 letters, digits, dots, underscores and hyphens.

### Options
Options go before the scenario, as in `tmp/main --workers 4 --tries 3 tmp/s.txt`.

| Option | What it sets | Range | Default |
|-|-|-|-|
| `--interval MS` | The wait between the end of a folder's scan and the start of its next | 0 to 3600000 | 300 |
| `--workers N` | How many versions may be worked on at once, over all folders | 1 to 64 | 2 |
| `--tries N` | How many parse calls a version gets, and as many publish calls | 1 to 10 | 2 |
| `--deadline MS` | How long a call may take before it counts as failed | 1 to 3600000 | 1000 |
| `--retry-wait MS` | The wait before a failed parse or publish call is repeated | 0 to 3600000 | 0 |
| `--ledger FILE` | The file that remembers reports between runs | | none |

A retry wait keeps a short outage from using up every try. The version keeps its worker meanwhile. A
stop ends the wait at once, and so does a change to the file if publishing hasn't begun.

### Reading the list
Each accepted version has a line with its folder and file, its number, its size and stamp, and one
of these outcomes.

| Outcome | What happened |
|-|-|
| `published PLAYER GRADE` | The report was parsed and published. |
| `replaced` | The file changed before publishing began. |
| `withdrawn` | The file was removed before publishing began. |
| `rejected` | The report was bad, or its grade was off the scouting scale, which has the multiples of 5 from 20 to 80. |
| `failed` | Every try at parsing it failed or timed out. |
| `unpublished` | Publishing began, but no call succeeded before the tries ran out or the run stopped. One that timed out may still have taken effect. |
| `stopped` | The run was stopped before publishing began. |

A line such as `east/r - 30:1 unsettled` means that the file was still empty, or hadn't yet looked
the same twice, when its folder's watch ended. `east/ lost` means that three scans in a row failed,
so the program gave up on that folder. The last line counts the versions that were accepted, and
those that were published.

The exit code is 0 unless one of these applies.
- It's 1 if a folder was lost, or a version was `rejected`, `failed`, `unpublished` or `stopped`.
- It's 2 if the command line or the scenario has a mistake, or the scenario or the ledger can't be
  used. Nothing is watched then.
- It's 3 if the list or the ledger couldn't be written, whatever the outcomes were.

## Remembering reports between runs
With `--ledger FILE`, each version's line is added to FILE as soon as it has its outcome, and the
next run goes on from there. A report that was published or rejected is left alone while it's
unchanged, other work is tried again, and version numbers keep counting up. To see that, play the
example with a new ledger, and then a scenario in which the file hasn't changed.

    rm -f tmp/ledger.txt
    tmp/main --ledger tmp/ledger.txt tmp/s.txt
    echo 'scan east 0 ok r=120:2' > tmp/next.txt
    tmp/main --ledger tmp/ledger.txt tmp/next.txt

The second run lists the report as `earlier`, which counts toward neither the totals nor the exit
code:

    east/r 2 120:2 earlier published Ruiz 60
    total 0 published 0

### The ledger's limits
One run at a time may use a ledger. It survives a kill, but a power cut may lose its newest lines.

A last line that a crash cut short is removed. A file that isn't a ledger is refused and left as it
was. But if it has no line feed at all, a lone word still passes for a cut-short line and is erased,
as is any text that begins with a word and a `/`.

If the ledger is replaced, renamed, removed, cut or added to during a run, the run stops when it
next has a line to add, with `ledger lost: changed during the run` and exit code 3. An edit in place
that keeps the length goes unnoticed, and so may a change during or after the last write. Reading,
copying, touching or linking to the ledger is harmless.

Don't redirect the program's output into its ledger, since nothing will stop you. `>> FILE` adds the
list, so the next run refuses the ledger, and `> FILE` erases it as well.

## How it's laid out
- **Decisions:** `sightings`, `picking` and `steps` in src/ are the spec's three pure functions.
- **State:** `watches` remembers one folder, `schedule` follows every version, and `summary` writes
  the list. None of them waits.
- **Tasks:** `watcher` makes the calls, and reaches folders and services only through the port in
  `outside`.
- **The ledger:** `entries` writes and reads a line, and `history` says what the lines add up to.
  `ledger` holds the file, and a task in `watcher_ledger` adds to it.
- **The outside:** `scenario` reads the file and `player` acts it out. To use real folders and
  services, provide the port in `main` with something else. `signals` wraps whichever provides it.

## What's proved
**Single decisions**
- **P1:** A sighting is accepted exactly when it repeats the last one, isn't empty and wasn't
  accepted already. Once it's accepted, a cancel is asked for exactly when its file changes or goes.
- **P2:** The version picked is the first in the queue whose file isn't running. None is picked only
  if there's no such version or no free place.
- **P3:** A version's next step is to publish exactly when it isn't canceled and its parse gave a
  grade on the scouting scale. It's to try again exactly when the call failed, tries remain and no
  cancel applies.
- A canceled parse ends as `replaced`, `withdrawn` or `stopped`, whatever it answered. Any other
  ends as `rejected` exactly when the report is bad or off the scale, and as `failed` exactly when
  its last try failed. Once publishing has begun, the outcome is `published` if a call succeeds, and
  can otherwise only be `unpublished`.

**A folder's watch**
- A successful scan accepts and cancels just what P1 calls for, in name order. A failed one changes
  no sighting. A folder counts as lost exactly when its last three scans failed.
- The unsettled files are those in the last successful scan that haven't been accepted since they
  last appeared or changed.

**The schedule,** in whatever order scans, answers and a stop reach it
- Each acceptance queues one version, with its file's next number. From then on that version is
  queued, running or ended, and an outcome once given never changes.
- A version that's replaced, withdrawn or stopped before publishing is never cleared to publish, and
  can only end for the first of those reasons.
- A cancel reaches the queued or parsing version of its own folder and name, and no other.
- A successful scan cancels a queued or parsing version exactly when its file has changed or gone,
  and never accepts a second beside it. That's proved of a stand-in for a folder's task
  (src/schedule_scans.stet), which uses the real watch and schedule.
- A stop cancels every version that's queued or parsing, and leaves a publishing one no further try.
  Otherwise a failed call is to be repeated until its phase has used exactly its tries.
- Between two tries, a version is ended exactly if it was canceled while parsing, with that reason,
  or stopped while publishing, as `unpublished`. Otherwise it keeps its place and its tries.
- When a worker asks, a version starts exactly if one can, and it's the earliest accepted that can.
  No more run than there are workers, and never two of one file.
- The schedule is idle exactly when every version has an outcome. It hands each version over once
  for the final list.

**The tasks**
- A folder's task tells its watch each scan's own answer, once, and gives the schedule just what the
  watch found, before it scans again. Only a stop or the end of the watch leaves an answer out.
- A request to stop, once it's heard, is passed on to the schedule.
- **Part of P12:** A worker asks whether a stop has been requested before each parse call, after a
  valid parse and after each retry wait. If so, it makes no parse call, and waits for the schedule
  to be stopped before it asks what comes next. That it's told the truth, and that the wait lasts
  until then, is only tested.
- A worker publishes only the version that the schedule started for it, after the schedule has
  cleared it, with the report that was cleared. It tells the schedule the answer to each call, and
  makes no call after the outcome. Nothing else in the watcher publishes.
- Before each repeat, a worker takes one retry wait, with the length that it was given, and then
  asks the schedule whether the version has ended. It takes one only when the schedule has called
  for a repeat. That the wait lasts that long (P10) is only tested.

**The ledger**
- Of the lines read for a file, the one with the highest number counts. The file is remembered
  exactly if that line is `published` or `rejected`.
- **Part of P7:** A remembered file isn't accepted again while the scans show it unchanged. The
  remembered files to list as `earlier` are those that the first successful scan shows unchanged.
- **Part of P8:** Outcomes are handed over to be written in the order that they were given, with
  none skipped or repeated. If a write reports a failure, the schedule is stopped and nothing more
  is written.
- **Part of P9:** A new version's number is above the highest that was read for its file, and no
  other version of that file in the run has it. A cut-short last line is removed only after the
  ledger has been read without fault, and that removes no complete line. Nothing outside
  src/ledger.stet changes a file.
- **Part of P14:** A write goes ahead only if a look-up just before it finds the file on record, at
  its first length plus what this run has written. Otherwise it's reported as failed.

The rest of P7 to P9 and P14 is only tested:
- reading the ledger's lines, refusing bad ones, and passing them on to the watches and the schedule
- that every outcome becomes the right line, at the file's end, before the run is over
- that a failed write is noticed, and that no complete line is overwritten or lost in another way
- that the right path, file and first length are used, that harmless uses pass, and the message
- the lock that keeps a second run out

**Where the proofs stop.** They say nothing of time or of waking tasks. So it's only tested that
every folder is watched, with one watch that ends when it should, that a stop or a signal is heard,
that a free worker asks for work at once and runs what it's given, that a canceled parse or a
called-off retry wait is given up at once, and that intervals, deadlines and retry waits are kept.

Reading the command line and the scenario, playing it, passing the options on, the final list (which
lines it has, their order and their text) and the exit code are only tested too. Nor is it proved
that the program ends, or never panics.

## What's tested
- **P4 to P6** are checked against the recorded calls of generated scenarios, with simultaneous
  events and in many task orders (src/promises.tests). So is that no time passes while a version
  could start or a canceled parse goes on, and that the outcomes match the publish calls.
- **P10 and P11** are checked on those calls too: no repeat comes before its retry wait is over, and
  none comes later than that. They are tried with a wait and with none.
- **P12** is checked on generated scenarios in which the program is held up while a signal or a
  `stop` line comes. No call begins afterward, and a hold-up that begins just before the stop changes
  nothing in the list. `stop` lines are tried in many task orders, and signals in one.
 are compared with a plain model of R1 to R12, R20 and R21, on
  several hundred generated scenarios (src/model.tests). They have deadlines of up to five seconds,
  answers just before, at and after the deadline, sightings with no parse or publish line, and
  cancels and stops during retry waits.
- **P7 to P9** are checked on generated scenarios and ledgers in many task orders, and the model is
  compared from generated ledgers too. Simulated runs meet kills, a full, failing or hung disk, and
  a second run on the same ledger.
- **P13** is checked on generated ledgers, cut at every byte or damaged, and on generated files with
  no LF, which are erased only if they begin like a ledger's line.
- **P14** is checked on drawn mixes of harmful and harmless changes between a run's outcomes.
- The options and their limits, the scenario's grammar, the exit codes and the spec's examples have
  plain tests.
- Scripts in test/ try the built program with real signals as it reads, watches and prints, with
  200,000 folders at once and with 200,000 files. They try a ledger with a real lock, a kill and a
  failed write, and with 200,000 files. They try the retry wait on the real clock, and with as many.
  They stop it while it's suspended, over many runs, and while it's busy with a million names. They
  change its ledger, and the links and folders that lead there, between two outcomes.

## What's checked at run time
The program can use only the files and folders that its command line names. It panics rather than
list a version that has no outcome, take in a scan's changes after a stop, or accept a version while
the file's last one is still queued or parsing. The proofs about a stop and a cancel rely on those
last two.
