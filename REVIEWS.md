# Reviews

Nothing below is still open. The late stop, the erased file and the ledger that's replaced or cut
during a run have been fixed. The owner settled the other questions as the program behaved.

## 2027-01-06, at 44061b5

### Bug: a report is published after SIGINT or SIGTERM, if the program is busy or suspended
**Input, busy.** The signal comes as another folder's large scan is taken in, 100 ms before the
parse of a/r answers. The ledger is there to show when watching starts.

    python3 - <<'END'
    import os, subprocess, time
    names = " ".join(f"f{i}=1:1" for i in range(1_000_000))
    with open("tmp/s.txt", "w") as file:
        file.write("scan a 0 ok r=1:1\n" * 2 + "parse a r 1:1 650 ok X 50\n")
        file.write(f"scan z 500 ok {names}\n")
    if os.path.exists("tmp/l"): os.remove("tmp/l")
    command = "tmp/main --interval 0 --ledger tmp/l tmp/s.txt".split()
    run = subprocess.Popen(command, stdout=subprocess.PIPE, text=True)
    while not os.path.exists("tmp/l"): time.sleep(0.0005)
    time.sleep(0.55)
    run.terminate()
    print(run.communicate()[0].splitlines()[0], "/ exit", run.returncode)
    END

**Input, suspended,** as by Ctrl-Z and then `kill`. The signal comes 500 ms before the answer.

    printf 'scan a 0 ok r=1:1\nscan a 0 ok r=1:1\nparse a r 1:1 800 ok X 50\n' > tmp/s.txt
    tmp/main --interval 0 tmp/s.txt &
    sleep .2; kill -STOP $!; sleep .1; kill -TERM $!; sleep .6; kill -CONT $!; wait $!

**Right answer.** `a/r 1 1:1 stopped`, `incomplete` and exit code 1. The version was still parsing
at the signal, so it must never be published (R11, P4's "whatever the delays", and rule 2 in
NOTES.md). The events are too far apart to be a tie under R13.

**What it did.** It listed `a/r 1 1:1 published X 50`, wrote that to any ledger, and exited with 0.
- Busy: 10 runs of 10, with either signal. The same with 200,000 names, the signal at 510 ms and the
  answer at 540. Without folder z, or with a `stop` line at the signal's time, all 10 were right.
- Suspended: 20 runs of 20. With one worker and a long queue of instant parses, 18 versions that
  were only queued at the signal were published too.
- A retry wait that runs out after such a signal, while still suspended, is followed by another parse
  or publish call, which R21 rules out (20 of 20 each).
- With `stop 400` in place of the signal, the suspended run still published in 2 runs of 121.

### For the owner to decide
Each of these was seen. SPEC.md or NOTES.md allows it or doesn't say, but it could hurt a user.
1. **A ledger that's replaced during a run loses lines without warning** (NOTES.md's last rule).
   After `cp l l.new; mv l.new l`, which is how many editors save, later outcomes never reached `l`.
   The run exited with 0, and the next published the same report again. A second run started
   meanwhile wasn't refused as busy, and both published `a/s 1`. Should that be `ledger lost`?
2. **Any file with no LF is emptied if it's named as the ledger** (R15). That erased a one-line JSON
   file, and with `--ledger s s` a one-line scenario, each with exit code 0. Should text that can't
   be the start of a ledger line be refused?
3. **A run can exit with 0 and leave a ledger that the next refuses.** `--ledger l s >> l` adds the
   list to the ledger. And if something cuts the ledger in mid-line during a run, the next line is
   joined to the stump. Should either be noticed?

### Tried, and found right
- 1,500 runs on the real clock against a separate model written from the spec, in chains of three
  that share a ledger, with retry waits, cancels, stops and lost folders, but no ties. Every list,
  ledger and exit code agreed.
- Scan, parse and publish answers 1 ms before, at and after deadlines of 1, 2 and 20 ms. A stop 1 ms
  before an answer. A retry wait while other scans keep bringing changes.
- 200,000 files, and as many folders, with and without a ledger or a stop. Each took under 4 s.
- Twelve restarts on 200,000 files, each sent SIGKILL, SIGTERM or SIGINT: the ledger ended with one
  `published` line for each file, and no number twice. Of twelve runs at once, one got the ledger.
- A ledger cut at every byte, 17 kinds of malformed line, and a NUMBER of a million digits.
- Paths that look like options, aren't UTF-8 or go through links; a scenario from a pipe; and closed
  or full standard streams.

## 2027-01-06, second review, at 5ffee33
The code hasn't changed, and the suspended command above still shows its bug. I found no new kind of
bug, but the `stop` line's part in that one is much more common than the 2 in 121 given above.

### Bug, seen above too: a suspended run publishes after its `stop` line, about one time in eight
**Input.** No signal asks for the stop. The run is suspended, as by Ctrl-Z and `fg`, from before the
stop is due until 400 ms after the parse answers.

    printf 'scan a 0 ok r=1:1\nscan a 0 ok r=1:1\nparse a r 1:1 800 ok X 50\nstop 400\n' > tmp/s.txt
    for i in $(seq 100); do
      (tmp/main --interval 0 tmp/s.txt & sleep .2; kill -STOP $!; sleep 1; kill -CONT $!; wait) &
    done 2>/dev/null | grep a/r | sort | uniq -c

**Right answer.** `a/r 1 1:1 stopped` every time (R11 and P4). The stop is due 400 ms before the
answer, so it's no tie. Without the suspension, 100 runs of 100 gave that.

**What it did.** It listed `a/r 1 1:1 published X 50` in 28 runs of 300, and in 11 of 50 run one at
a time. With random times, it published in 93 of 517. So a fix needs checking with `stop` lines as
well as signals, over many runs. README.md's warning mentions only signals.

### For the owner to decide
Each of these was seen, and is as SPEC.md or NOTES.md says. The three above are still open.
1. **A signal during a long ledger's read looks like success.** With a million lines and a bad last
   one, SIGTERM after 100 ms gave `total 0 published 0` and exit code 0. Left alone, the run gave
   `malformed ledger line 1000001` and 2. Should a run that never began to watch exit with 0?
2. **A whole last line with no LF is dropped without a word** (R15), as after a hand edit. With the
   ledger `a/r 1 1:1 published X 50` and no LF, the unchanged report was published again, as version
   1, with exit code 0. Should the run say that it dropped a line?
3. **A rejected report makes only its first run fail** (R17 and R18). The next run lists it as
   `earlier rejected` and exits with 0, so a script that reruns until it gets 0 never reports it.

### Tried, and found right
- Two events that both fall due while the run is suspended, about 2,000 times: a withdrawal before
  a parse's answer, a parse's answer before or after its deadline, and a scan's after its deadline.
- A `stop` line while the run is busy with up to a million names or 200,000 folders, just before a
  parse's answer, a failed or timed-out publish, the end of a retry wait or a third failed scan. A
  cancel just before an answer or the end of a wait. None of about 300 such runs did work too late.
- SIGTERM at 3,000 random moments around the opening of a ledger, and while a long scenario is being
  checked. No signal was lost, and no complete line was harmed.
- A million folders (11 s, 3 GB), and ledgers of five million lines over as many files, folders or
  versions (at most 9 s and 4 GB). A signal during those reads ended the run in about 0.25 s.
- 200,000 files with a ledger: on one processor, beside four busy programs, and beside 20,000 other
  folders. Each took under 10 s. Under constant large scans, a line reached the ledger within 0.7 s
  of when its publish was due to answer, and SIGTERM ended the run within 0.9 s.
- Paths with `..` after a link, a trailing `/` or `/.`, and the ledgers `-`, `~` and /dev/fd/7. An
  argument of 100,000 characters. Closed standard streams with a ledger, which got no stray text. A
  long list into a slow, non-blocking pipe.
