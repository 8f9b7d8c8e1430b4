// The ledger's file, which a run holds alone from before it watches until it ends (R14 and R15).
import io
import ./history { History }

pub type Ledger { file: io.File }

pub type Refusal = bad | busy | malformed(line_number: Int)

// Creates the file if it's absent. A refusal leaves it as it was.
pub fn open(path: Path) -> (Ledger, Frozen<History>) {
  {
    file = open_locked(path)
    contents = file.read_all()
    past = Frozen.of(history.read(contents))
    whole_size = history.complete_lines(contents).size
    if whole_size < contents.size { file.resize(whole_size) }
    (Ledger { file }, past)
  } catch e {
    fail match e {
      io.Error(_) => Refusal.bad
      history.Malformed(malformed) => Refusal.malformed(malformed.line_number)
      Refusal(refusal) => refusal
    }
  }
}

// The system drops the lock when the program ends, even if it's killed.
fn open_locked(path: Path) -> io.File {
  // Merely opening a pipe or a device can have an effect.
  if io.stat(path) is some(found) and found.kind is not :file { fail Refusal.bad }

  var is_new = true
  file = io.create_new(path, replacing: none) catch _ {
    is_new = false
    io.open_to_write(path, durable: false)
  }

  file.lock(wait: 0s) catch e {
    // Even a file that this run has just created may be another's by now.
    if e.reason is :busy { fail Refusal.busy }
    if is_new { io.remove(path, durable: false) }
    fail e
  }

  file
}

// If this fails, whole lines that got in stay, and the next run removes any part of one.
pub fn Ledger.add(self, lines: Str) { @file.add(lines) }

pub fn Refusal.message(self, path: Str) -> Text {
  match self {
    :bad => "bad ledger: {path}"
    :busy => "ledger busy: {path}"
    :malformed(line_number) => "malformed ledger line {line_number}"
  }
}
