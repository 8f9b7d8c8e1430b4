# scoutwatch

A baseball club's scouts upload their reports to folders, often slowly and often twice. scoutwatch
watches all of those folders at once. When a report has stopped changing, it parses the report for a
player and a grade, and publishes them. If the scout replaces or removes the report before
publishing begins, it cancels that work. At the end, it lists what became of each version of each
report.

It isn't connected to real folders or services yet. A text file, called a scenario, says what they
answer and how long they take.

SPEC.md has the full rules, and NOTES.md has the choices that the spec left open.

## Running it
Run these commands in the project's folder. They build the program as tmp/main, and play a scenario
in which a scout uploads a new copy of a report while the first is being parsed.

    stet build
    cat > tmp/s.txt <<END
    scan east 0 ok r=100:1
    scan east 0 ok r=100:1
    scan east 0 ok r=120:2
    scan east 0 ok r=120:2
    parse east r 100:1 800 ok Ruiz 55
    parse east r 120:2 100 ok Ruiz 60
    END
    tmp/main tmp/s.txt

After about a second, the program prints:

    east/r 1 100:1 replaced
    east/r 2 120:2 published Ruiz 60
    total 2 published 1

The first two scans of the folder `east` show the file `r` with the same size, 100, and the same
modification stamp, 1. So it's accepted as version 1, and its parse begins. That would take 800 ms,
but the third scan comes sooner and shows that the file has changed. The fourth shows that it has
settled again, and version 2 is parsed and published.

A run ends when every folder has closed or been lost and every version has an outcome. Ctrl-C or
SIGTERM stops it early, and it still prints the list. A publish call that's under way finishes, but
no other call begins, even if the program was busy or suspended when the signal was sent.

### Writing a scenario
Each line gives the answer to one call, which comes after MS milliseconds.

| Line | What it says |
|-|-|
| `scan FOLDER MS ok NAME=SIZE:STAMP ...` | A scan finds these files, of which there may be none. |
| `parse FOLDER NAME SIZE:STAMP MS ok PLAYER GRADE` | That copy of the file gives this player this grade. |
| `parse FOLDER NAME SIZE:STAMP MS bad` | That copy isn't a valid report. |
| `publish FOLDER NAME SIZE:STAMP MS ok` | Publishing that copy succeeds. |
| `stop MS` | The run is told to stop this long after watching starts, as if by Ctrl-C. |

To make a call fail, write `fail` in place of `ok` and whatever follows it. To make it never answer,
write `silent` there.

Every folder that has a scan line is watched. Its lines answer its scans in order, and then the
folder closes. The parse lines for one copy of a file are used in order too, as are its publish
lines, but there the last one repeats. With no line, a parse fails at once and a publish call
succeeds at once.

A scenario is ASCII text, with one space between fields, no carriage returns and at most one `stop`.
Empty lines and lines that start with `#` are ignored. A folder, file or player has a name of up to
64 letters, digits, dots, underscores and hyphens.

### Options
Options go before the scenario, as in `tmp/main --workers 4 --tries 3 tmp/s.txt`.

| Option | What it sets | Range | Default |
|-|-|-|-|
| `--interval MS` | The wait between the end of a folder's scan and the start of its next | 0 to 3600000 | 300 |
| `--workers N` | How many versions may be worked on at once, over all folders | 1 to 64 | 2 |
| `--tries N` | How many parse calls a version gets, and as many publish calls | 1 to 10 | 2 |
| `--deadline MS` | How long a call may take before it counts as failed | 1 to 3600000 | 1000 |
| `--retry-wait MS` | The wait before a failed parse or publish call is repeated | 0 to 3600000 | 0 |
| `--ledger FILE` | The file that remembers reports between runs | | none |

A retry wait keeps a short outage from using up every try. The version keeps its worker meanwhile. A
stop ends the wait at once, and so does a change to the file if publishing hasn't begun.

### Reading the list
Each accepted version has a line with its folder and file, its number, its size and stamp, and one
of these outcomes.

| Outcome | What happened |
|-|-|
| `published PLAYER GRADE` | The report was parsed and published. |
| `replaced` | The file changed before publishing began. |
| `withdrawn` | The file was removed before publishing began. |
| `rejected` | The report was bad, or its grade was off the scouting scale, which has the multiples of 5 from 20 to 80. |
| `failed` | Every try at parsing it failed or timed out. |
| `unpublished` | Publishing began, but no call succeeded before the tries ran out or the run stopped. One that timed out may still have taken effect. |
| `stopped` | The run was stopped before publishing began. |

A line such as `east/r - 30:1 unsettled` means that the file was still empty, or hadn't yet looked
the same twice, when its folder's watch ended. `east/ lost` means that three scans in a row failed,
so the program gave up on that folder. The last line counts the versions that were accepted, and
those that were published.

The exit code is 0 unless one of these applies.
- It's 1 if a folder was lost, or a version was `rejected`, `failed`, `unpublished` or `stopped`.
- It's 2 if the command line or the scenario has a mistake, or the scenario or the ledger can't be
  used. Nothing is watched then.
- It's 3 if the list or the ledger couldn't be written, whatever the outcomes were.

## Remembering reports between runs
With `--ledger FILE`, each version's line is added to FILE as soon as it has its outcome, and the
next run goes on from there. A report that was published or rejected is left alone while it's
unchanged, other work is tried again, and version numbers keep counting up. To see that, play the
example with a new ledger, and then a scenario in which the file hasn't changed.

    rm -f tmp/ledger.txt
    tmp/main --ledger tmp/ledger.txt tmp/s.txt
    echo 'scan east 0 ok r=120:2' > tmp/next.txt
    tmp/main --ledger tmp/ledger.txt tmp/next.txt

The second run lists the report as `earlier`, which counts toward neither the totals nor the exit
code:

    east/r 2 120:2 earlier published Ruiz 60
    total 0 published 0

### The ledger's limits
One run at a time may use a ledger. It survives a kill, but a power cut may lose its newest lines.

A last line that a crash cut short is removed. A file that isn't a ledger is refused and left as it
was. But if it has no line feed at all, a lone word still passes for a cut-short line and is erased,
as is any text that begins with a word and a `/`.

If the ledger is replaced, renamed, removed, cut or added to during a run, the run stops when it
next has a line to add, with `ledger lost: changed during the run` and exit code 3. An edit in place
that keeps the length goes unnoticed, and so may a change during or after the last write. Reading,
copying, touching or linking to the ledger is harmless.

Don't redirect the program's output into its ledger, since nothing will stop you. `>> FILE` adds the
list, so the next run refuses the ledger, and `> FILE` erases it as well.

## What you can rely on
Most of the program's decisions are proved, so they hold for every input and every order of events.
What it reads and prints, and everything to do with time, is only tested. A stop counts in the
proofs from when the program hears of it.

### What's proved
**Accepting a report**
- A file is accepted exactly when two successful scans in a row show it the same, it isn't empty,
  and it hasn't been accepted since it last appeared or changed.
- A file is unsettled exactly if the last successful scan showed it, and it hasn't been accepted
  since it last appeared or changed.
- A failed scan neither accepts nor cancels anything. A folder counts as lost exactly when its last
  three scans failed.

**Canceling and publishing**
- A successful scan cancels a version that's queued or being parsed exactly when its file has
  changed or gone, and cancels no other. This is proved of a small stand-in for the loop that scans
  a folder. The real loop is proved to pass on each scan's findings in the same way, until a stop.
- A version that's been replaced, withdrawn or stopped before its publishing begins is never
  published. Its outcome is the first of those that happened.
- A publish call is only ever made with the player and grade that the version's own parse gave, and
  never with a grade that's off the scale.
- A version's outcome is `published` exactly if a publish call for it succeeded. One that wasn't
  canceled is `rejected` exactly if its report is bad or off the scale, and `failed` exactly if its
  last try at parsing failed.
- An outcome never changes, and no call is made for a version after it has one.

**Workers, retries and stops**
- No more versions run at once than there are workers, and never two of one file. A worker that asks
  for a version gets the earliest accepted one that can start, whenever there is one.
- A failed parse or publish call is repeated exactly if tries remain and no cancel or stop has
  called it off. One retry wait comes before each repeat. That it lasts long enough is only tested.
- Once a stop has been heard, it cancels every version that's queued or being parsed, and leaves one
  that's being published no further try. A worker asks about a stop before each parse call, after a
  valid parse and after each retry wait. That a stop is always heard in time is only tested.

**The ledger**
- Of the lines that were read for a file, the one with the highest number counts. The file is
  remembered exactly if that line says `published` or `rejected`, and it then isn't accepted again
  while the scans show it unchanged. Its new versions get higher numbers, each a different one.
  Reading the lines, and passing them on to the rest of the program, is only tested.
- Outcomes are handed over to be written in order, with none skipped or repeated. If a write reports
  a failure, the run is stopped and nothing more is written. That every outcome reaches the file as
  the right line before the run ends, and that a failed write is noticed, is only tested.
- A cut-short last line is removed only after the ledger has been read without fault, and no
  complete line goes with it. That no line is lost in some other way is only tested.
- A write goes ahead only if a check just before it finds the same file, at the length that the run
  expects. That the check starts from the right path, file and length is only tested.

### What's only tested
Besides the parts that are named above, these have tests but no proof:
- The command line and the scenario are read and followed correctly.
- The list has the right lines in the right order, and the messages and the exit code are right.
- Every folder is watched until it should end, and intervals and deadlines are kept.
- A free worker takes the next version at once, and a canceled parse or retry wait is given up at
  once.
- No parse or publish call begins after a stop, even if the program was busy or suspended. The
  run then ends within one deadline, unless the ledger's disk hangs or nobody reads the list.
- A file that isn't a ledger is refused and left as it was, a ledger that's cut at any byte still
  opens, and a second run is kept out of a ledger that's in use.
- The program comes to an end, and doesn't crash.

Some tests compare the list and the running time with a separate, simple model of the spec, on
hundreds of generated scenarios and ledgers. Others record every call while the tasks run in many
different orders, though signals are simulated in just one. Others again simulate kills, a full,
failing or hung disk, and changes to the ledger. The scripts in test/ try the built program with
real signals, locks and files, and with 200,000 files or folders.

### What's checked as it runs
The program can use only the files and folders that its command line names. It would crash rather
than list a version that has no outcome, take in a scan after a stop, or accept a version while the
file's last one is still queued or being parsed. The proofs about stops and cancels rely on those
last two checks.

## Working on the code
`stet prove` checks the proofs, and `stet test --scripts` runs all of the tests. Comments refer to
SPEC.md's rules and promises by number, such as R11 and P4. The modules are in src/.
- `sightings`, `picking` and `steps` make the single decisions: whether to accept or cancel, which
  version to start, and what to do after a call.
- `watches` remembers one folder, `schedule` follows every version, and `summary` writes the list.
  None of them waits.
- `watcher` and its parts hold the tasks, which make the calls and do the waiting. The top of
  watcher_stop.stet says how a stop reaches each of them.
- `entries` writes and reads a ledger's line, `history` says what the lines add up to, and `ledger`
  holds the file. No other module can change a file.
- The watcher reaches folders and services only through the port in `outside`. `scenario` reads the
  scenario, `player` acts it out, and `signals` wraps the player so that a signal counts as a stop.
  To use real folders and services, give the port another provider in `main`.

A module's tests are beside it, and the main*.tests files run the whole program on a simulated
machine. The Python scripts in test/ start the built program through test/harness.py.
