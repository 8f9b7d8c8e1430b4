// The task that adds each outcome to the ledger (R14 and R19). It's the only one that writes, so
// lines can't overlap, and all that end together go in one write.
part of watcher

// How far the ledger has got through the outcomes, in the order that they were given.
type LedgerStatus { is_writing: Bool, line_count: Int = 0, loss: Text? = none }

shared port Writing = LedgerStatus { lines_added, advance, give_up, owes_none_of, lost_because }

// Woken when lines have been added, or the ledger has been lost.
const ledger_changed = tasks.Notify.new()

fn LedgerStatus.new(is_writing: Bool) -> LedgerStatus {
  claim result.lines_added() == 0

  LedgerStatus { is_writing }
}

fn LedgerStatus.lines_added(self) -> Int { @line_count }

fn LedgerStatus.advance(edit self, lines: Int) {
  claim @lines_added() == (old self).lines_added() + lines

  @line_count += lines
}

fn LedgerStatus.give_up(edit self, take reason: Text) { (@is_writing, @loss) = (false, reason) }

fn LedgerStatus.owes_none_of(self, outcomes: Int) -> Bool {
  not @is_writing or @line_count >= outcomes
}

fn LedgerStatus.lost_because(self) -> Text? { @loss }

// Runs until it's canceled or a write fails. A line after that could join one that was cut short.
fn keep_ledger(ledger: Ledger) {
  // It asks for the outcomes from just where it left off, and writes each batch once (P8).
  claim before Versions.ended_after(count) {
    Ledger.add.calls.size == Versions.ended_after.calls.size
      and last Writing.lines_added returned count
      and after Writing.advance(_) returned _ { Writing.lines_added returned _ }
      and Writing.advance.calls.size == Ledger.add.calls.size
  }

  // The count goes up by just the lines of each write, and `run` lets no other task advance it.
  claim before Writing.advance(count) {
    Writing.advance.calls.size + 1 == Ledger.add.calls.size
      and last Versions.ended_after returned ended
      and count == ended.size
  }

  claim before Ledger.add(_, lines, _) {
    Ledger.add.calls.size + 1 == Versions.ended_after.calls.size
      and last Versions.ended_after returned ended
      and lines == entries.lines(ended)
  }

  // Each write expects the length that the last one left (R22).
  claim before Ledger.add(_, _, size) {
    if last Ledger.add(_, lines, previous) returned _ {
      size == previous + lines.size
    } else {
      size == 0
    }
  }

  // A failed write is the last, and stops the run (R19).
  claim before Ledger.add(_, _, _) { not Ledger.add failed _ }
  claim after Ledger.add(_, _, _) failed _ { Versions.stop called and Writing.give_up called }

  var bytes_added = 0
  while work_changed.wait_until(() => Versions.ended_count() > Writing.lines_added()) {
    ended = Versions.ended_after(Writing.lines_added())
    lines = entries.lines(ended)
    tasks.cancel_when(() => ledger.add(lines, bytes_added), time_out_write) catch e {
      Versions.stop()
      Writing.give_up("{e}")
      announce_changes()
      ledger_changed.wake_all()
      return
    }

    bytes_added += lines.size
    Writing.advance(ended.size)
    ledger_changed.wake_all()
  }
}

// Returns once a write has had two seconds to answer after a stop (R19). It takes many short
// sleeps, so that time in which the program was busy or suspended isn't blamed on the disk.
fn time_out_write() {
  wait_until_stopped()
  for _ in 0..20 {
    if tasks.sleep(100ms) is not :woke { return }
  }
}

// Waits until every outcome so far is in the ledger, unless there's none or it's been lost.
fn wait_for_ledger() {
  outcomes = Versions.ended_count()
  _ = ledger_changed.wait_until(() => Writing.owes_none_of(outcomes))
}
