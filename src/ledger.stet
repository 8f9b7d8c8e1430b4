// The ledger's file, which a run holds alone from before it watches until it ends (R14 and R15).
// Other threads do the work here, so that neither a hung disk nor a long ledger holds up a stop.
import cores
import io
import ./history { History }

pub type Ledger { file: io.File }

pub type Refusal = bad | busy | malformed(line_number: Int)

pub type Opening = opened(Ledger, Frozen<History>) | refused(Refusal) | canceled

// Creates the file if it's absent. A refusal leaves it as it was.
pub fn open(path: Path) -> Opening {
  // Only a ledger that's been read without fault is cut, and only past its last complete line (P9).
  claim before io.File.resize(_, size) {
    last io.File.read_all returned contents
      and history.read(contents) returned _
      and size == history.complete_lines(contents).size
  }

  {
    file = cores.without_blocking(() => open_locked(path))
    contents = cores.without_blocking(() => file.read_all())
    past = cores.compute(() => Frozen.of(history.read(contents))) else return :canceled
    whole_size = history.complete_lines(contents).size
    if whole_size < contents.size { cores.without_blocking(() => file.resize(whole_size)) }
    :opened(Ledger { file }, past)
  } catch e {
    match e {
      cores.Interrupted(_) => :canceled
      io.Error(_) => :refused(:bad)
      history.Malformed(malformed) => :refused(:malformed(malformed.line_number))
      Refusal(refusal) => :refused(refusal)
    }
  }
}

// The system drops the lock when the program ends, even if it's killed.
fn open_locked(path: Path) -> io.File {
  // Merely opening a pipe or a device can have an effect.
  if io.stat(path) is some(found) and found.kind is not :file { fail Refusal.bad }

  var is_new = true
  file = io.create_new(path, replacing: none) catch _ {
    is_new = false
    io.open_to_write(path, durable: false)
  }

  file.lock(wait: 0s) catch e {
    // Even a file that this run has just created may be another's by now.
    if e.reason is :busy { fail Refusal.busy }
    if is_new { io.remove(path, durable: false) }
    fail e
  }

  file
}

// If this fails, whole lines that got in stay, and the next run removes any part of one.
// It fails if it's canceled, though the write may still go through.
pub fn Ledger.add(self, lines: Str) {
  cores.without_blocking(() => @file.add(lines)) catch cores.Interrupted(_) {
    fail @file.error(:busy)
  }
}

pub fn Refusal.message(self, path: Str) -> Text {
  match self {
    :bad => "bad ledger: {path}"
    :busy => "ledger busy: {path}"
    :malformed(line_number) => "malformed ledger line {line_number}"
  }
}
