# scoutwatch

Watches the folders that a baseball club's scouts upload reports to. It ingests a report once it has
stopped changing, cancels a version that's replaced or removed before its publication begins, and
ends with a list of what became of each version. A scenario file plays the folders and the services.
SPEC.md has the full rules, and NOTES.md has the choices that it left open.

## Running it
`stet build` writes the program to tmp/main.

    tmp/main [--interval MS] [--workers N] [--tries N] [--deadline MS] SCENARIO

Here a scout uploads a new copy while the first is being parsed:

    cat > tmp/s.txt <<END
    scan east 0 ok r=100:1
    scan east 0 ok r=100:1
    scan east 0 ok r=120:2
    scan east 0 ok r=120:2
    parse east r 100:1 800 ok Ruiz 55
    parse east r 120:2 100 ok Ruiz 60
    END
    tmp/main tmp/s.txt

It prints:

    east/r 1 100:1 replaced
    east/r 2 120:2 published Ruiz 60
    total 2 published 1

Ctrl-C or SIGTERM stops it early, and it still prints the list. It exits with 1 if a folder was lost
or a version went wrong, and with 2 for a mistake in the command line or the scenario.

## How it's laid out
- **Decisions:** `sightings`, `picking` and `steps` in src/ are the spec's three pure functions.
- **State:** `watches` remembers one folder, `schedule` follows every version, and `summary` writes
  the list. None of them waits.
- **Tasks:** `watcher` makes the calls, and reaches the world only through the port in `outside`.
- **The outside:** `scenario` reads the file and `player` acts it out. To use real folders and
  services, provide the port in `main` with something else. `signals` wraps whichever provides it.

## What's proved
- **P1:** A sighting is accepted exactly when it repeats the last one, isn't empty and wasn't
  accepted already. An accepted run is canceled exactly when its file changes or goes.
- **P2:** The version picked is the first in the queue whose file isn't running. None is picked only
  if there's no such version or no free place.
- **P3:** A version's next step is to publish exactly when it isn't canceled and its parse gave a
  grade on the scouting scale. It's to try again exactly when the call failed, tries remain and no
  cancel applies. Once publishing has begun, the outcome is `published` if the call succeeds, and
  can otherwise only be `unpublished`.
- The schedule never holds more running versions than there are workers, and never starts a version
  of a file that it holds as running.
- Recording a failed scan changes no sighting.

These are about single decisions. That the tasks ask for them with the right facts, and act on the
answers, is only tested.

## What's tested
- **P4 to P6** are checked against the recorded calls of generated scenarios, with simultaneous
  events and in many task orders (src/promises.tests).
- The whole list and the running time are compared with a plain model of R1 to R12, on several
  hundred generated scenarios (src/model.tests).
- The options, the scenario's grammar, the exit codes and the spec's examples have plain tests.
- Scripts in test/ try the built program with real signals, 200,000 folders and 200,000 files.

Checked at run time: the program can read only files that its command line names, and it panics
rather than list a version that has no outcome.
