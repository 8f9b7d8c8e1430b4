// scoutwatch [--interval MS] [--workers N] [--tries N] [--deadline MS] [--retry-wait MS]
//   [--ledger FILE] SCENARIO
//
// Watches the scenario's folders until they end, and lists what became of each report.
import io
import sockets { SignalQueue }
import system
import tasks
import ./history { History }
import ./ledger { Ledger }
import ./options { Options }
import ./outside { Outside }
import ./player { Player, Replies, Unused }
import ./scenario { Scenario }
import ./signals { Latch, Signaled, StopOnSignal }
import ./summary { Summary }
import ./watcher { Settings }

// How long the ledger may go on opening after a signal. It's enough for an ordinary one to be made
// or refused, and short enough that a hung disk or a long read doesn't hold up the stop.
const ledger_grace_period = 250ms

fn main() -> u8 {
  // The limits allow an edit to any file that's named, so this keeps edits to the ledger's code.
  claim never uses files except [files.read, ledger.open, Ledger.add]

  chosen = options.read(Env.args()) catch e { return complain(2, e.message()) }
  contents = io.read("{chosen.scenario}") catch _ {
    return complain(2, "unreadable: {chosen.scenario}")
  }

  // Signals are caught only from here, so that they can still end a read from a stalled pipe.
  sockets.receive_signals([:int, :term], received => play(contents, chosen, received))
}

fn play(contents: [u8], chosen: Options, received: SignalQueue) -> u8 {
  played = scenario.read(contents) catch e { return complain(2, "malformed line {e.line_number}") }
  path = chosen.ledger
    else return finish(watch(played, chosen.settings, Frozen.of(History()), none, received))

  (opening, is_signaled) = tasks.race(() => ledger.open("{path}"), () => wait_out_signal(received))
  match take opening {
    :refused(refusal) => complain(2, refusal.message(path))
    :opened(kept, past) if not is_signaled =>
      finish(watch(played, chosen.settings, past, take kept, received))
    // A signal came before any watch began, so there's nothing to list.
    :opened(_, _) | :canceled => finish(Summary { watches: [], outcomes: [] })
  }
}

// Waits for a signal and then for the grace period, and returns whether one came.
fn wait_out_signal(received: SignalQueue) -> Bool {
  if received.next() is none { return false }
  _ = tasks.sleep(ledger_grace_period)
  true
}

fn watch(
  take played: Scenario,
  settings: Settings,
  past: Frozen<History>,
  kept: Ledger?,
  received: SignalQueue,
) -> Summary {
  folders = played.scans.keys()
  with Replies = Unused { scenario: played }, Outside = Player(), Signaled = Latch {} {
    with Outside = StopOnSignal { signals: received } { watcher.run(folders, settings, past, kept) }
  }
}

// Prints the list, and returns the exit code.
fn finish(summary: Summary) -> u8 {
  var exit_code: u8 = 0
  io.write_stdout(summary.text()) catch e { exit_code = complain(3, "output lost: {e}") }
  if summary.ledger_loss is some(reason) { exit_code = complain(3, "ledger lost: {reason}") }
  if exit_code == 0 and summary.is_incomplete() { complain(1, "incomplete") } else { exit_code }
}

// Prints one line on standard error, with any control characters escaped, and returns the code.
fn complain(exit_code: u8, message: Str) -> u8 {
  io.report(exit_code, system.unquoted_line(message))
}
