// scoutwatch [--interval MS] [--workers N] [--tries N] [--deadline MS] SCENARIO
//
// Watches the scenario's folders until they end, and lists what became of each report.
import io
import sockets { SignalQueue }
import system
import ./history { History }
import ./options
import ./outside { Outside }
import ./player { Player, Replies, Unused }
import ./scenario
import ./signals { StopOnSignal }
import ./watcher { Settings }

fn main() -> u8 {
  chosen = options.read(Env.args()) catch e { return report(2, e.message()) }
  contents = io.read("{chosen.scenario}") catch _ {
    return report(2, "unreadable: {chosen.scenario}")
  }

  // Signals are caught only from here, so that they can still end a read from a stalled pipe.
  sockets.receive_signals([:int, :term], received => play(contents, chosen.settings, received))
}

fn play(contents: [u8], settings: Settings, received: SignalQueue) -> u8 {
  played = scenario.read(contents) catch e { return report(2, "malformed line {e.line_number}") }
  folders = played.scans.keys()
  summary = with Replies = Unused { scenario: played }, Outside = Player {} {
    with Outside = StopOnSignal { signals: received } {
      watcher.run(folders, settings, Frozen.of(History()))
    }
  }

  io.write_stdout(summary.text()) catch e { return report(3, "output lost: {e}") }
  if summary.is_incomplete() { report(1, "incomplete") } else { 0 }
}

// Prints one line on standard error, with any control characters escaped, and returns the code.
fn report(exit_code: u8, message: Str) -> u8 { io.report(exit_code, system.unquoted_line(message)) }
