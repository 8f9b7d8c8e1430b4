# Reviews

## 2027-01-06, at 44061b5

### Bug: a report is published after SIGINT or SIGTERM, if the program is busy or suspended
**Input, busy.** The signal comes as another folder's large scan is taken in, 100 ms before the
parse of a/r answers. The ledger is there to show when watching starts.

    python3 - <<'END'
    import os, subprocess, time
    names = " ".join(f"f{i}=1:1" for i in range(1_000_000))
    with open("tmp/s.txt", "w") as file:
        file.write("scan a 0 ok r=1:1\n" * 2 + "parse a r 1:1 650 ok X 50\n")
        file.write(f"scan z 500 ok {names}\n")
    if os.path.exists("tmp/l"): os.remove("tmp/l")
    command = "tmp/main --interval 0 --ledger tmp/l tmp/s.txt".split()
    run = subprocess.Popen(command, stdout=subprocess.PIPE, text=True)
    while not os.path.exists("tmp/l"): time.sleep(0.0005)
    time.sleep(0.55)
    run.terminate()
    print(run.communicate()[0].splitlines()[0], "/ exit", run.returncode)
    END

**Input, suspended,** as by Ctrl-Z and then `kill`. The signal comes 500 ms before the answer.

    printf 'scan a 0 ok r=1:1\nscan a 0 ok r=1:1\nparse a r 1:1 800 ok X 50\n' > tmp/s.txt
    tmp/main --interval 0 tmp/s.txt &
    sleep .2; kill -STOP $!; sleep .1; kill -TERM $!; sleep .6; kill -CONT $!; wait $!

**Right answer.** `a/r 1 1:1 stopped`, `incomplete` and exit code 1. The version was still parsing
at the signal, so it must never be published (R11, P4's "whatever the delays", and rule 2 in
NOTES.md). The events are too far apart to be a tie under R13.

**What it did.** It listed `a/r 1 1:1 published X 50`, wrote that to any ledger, and exited with 0.
- Busy: 10 runs of 10, with either signal. The same with 200,000 names, the signal at 510 ms and the
  answer at 540. Without folder z, or with a `stop` line at the signal's time, all 10 were right.
- Suspended: 20 runs of 20. With one worker and a long queue of instant parses, 18 versions that
  were only queued at the signal were published too.
- A retry wait that runs out after such a signal, while still suspended, is followed by another parse
  or publish call, which R21 rules out (20 of 20 each).
- With `stop 400` in place of the signal, the suspended run still published in 2 runs of 121.

### For the owner to decide
Each of these was seen. SPEC.md or NOTES.md allows it or doesn't say, but it could hurt a user.
1. **A ledger that's replaced during a run loses lines without warning** (NOTES.md's last rule).
   After `cp l l.new; mv l.new l`, which is how many editors save, later outcomes never reached `l`.
   The run exited with 0, and the next published the same report again. A second run started
   meanwhile wasn't refused as busy, and both published `a/s 1`. Should that be `ledger lost`?
2. **Any file with no LF is emptied if it's named as the ledger** (R15). That erased a one-line JSON
   file, and with `--ledger s s` a one-line scenario, each with exit code 0. Should text that can't
   be the start of a ledger line be refused?
3. **A run can exit with 0 and leave a ledger that the next refuses.** `--ledger l s >> l` adds the
   list to the ledger. And if something cuts the ledger in mid-line during a run, the next line is
   joined to the stump. Should either be noticed?

### Tried, and found right
- 1,500 runs on the real clock against a separate model written from the spec, in chains of three
  that share a ledger, with retry waits, cancels, stops and lost folders, but no ties. Every list,
  ledger and exit code agreed.
- Scan, parse and publish answers 1 ms before, at and after deadlines of 1, 2 and 20 ms. A stop 1 ms
  before an answer. A retry wait while other scans keep bringing changes.
- 200,000 files, and as many folders, with and without a ledger or a stop. Each took under 4 s.
- Twelve restarts on 200,000 files, each sent SIGKILL, SIGTERM or SIGINT: the ledger ended with one
  `published` line for each file, and no number twice. Of twelve runs at once, one got the ledger.
- A ledger cut at every byte, 17 kinds of malformed line, and a NUMBER of a million digits.
- Paths that look like options, aren't UTF-8 or go through links; a scenario from a pipe; and closed
  or full standard streams.
