// The ledger's file, which a run holds alone from before it watches until it ends (R14, R15, R22).
// Other threads do the work here, so that neither a hung disk nor a long ledger holds up a stop.
import cores
import io
import unix { FileControl }
import ./history { History }

pub type Ledger {
  path: Path,
  file: io.File,      // holds the lock
  appender: io.File,  // the same file, opened to append
  identity: io.Stat,
  first_size: Int,  // before any line is added
}

// Something else has replaced, moved, removed, cut or added to the file.
pub data Changed {}

pub Changed is Shown {
  fn text(self) -> LogLine { "changed during the run" }
}

pub type Refusal = bad | busy | malformed(line_number: Int)

pub type Opening = opened(Ledger, Frozen<History>) | refused(Refusal) | canceled

// Creates the file if it's absent. A refusal leaves it as it was.
pub fn open(path: Path) -> Opening {
  // Only a ledger that's been read without fault is cut, and only past its last complete line (P9).
  claim before io.File.resize(_, size) {
    last io.File.read_all returned contents
      and history.read(contents) returned _
      and size == history.complete_lines(contents).size
      and last leads_to(size: contents.size) returned true
  }

  {
    (file, appender) = cores.without_blocking(() => open_locked(path))
    (identity, contents) = cores.without_blocking(() => (file.stat(), file.read_all()))
    past = cores.compute(() => Frozen.of(history.read(contents))) else return :canceled
    whole_size = history.complete_lines(contents).size
    if whole_size < contents.size {
      // A file that has changed since it was read is left alone, for `add` to report.
      cores.without_blocking(() => {
        if leads_to(path, identity, contents.size) { file.resize(whole_size) }
      })
    }

    :opened(Ledger { path, file, appender, identity, first_size: whole_size }, past)
  } catch e {
    match e {
      cores.Interrupted(_) => :canceled
      io.Error(_) => :refused(:bad)
      history.Malformed(malformed) => :refused(:malformed(malformed.line_number))
      Refusal(refusal) => :refused(refusal)
    }
  }
}

// Returns the locked file, and a handle that appends to it.
// The system drops the lock when the program ends, even if it's killed.
fn open_locked(path: Path) -> (io.File, io.File) {
  // Merely opening a pipe or a device can have an effect.
  if io.stat(path) is some(found) and found.kind is not :file { fail Refusal.bad }

  var is_new = true
  file = io.create_new(path, replacing: none) catch _ {
    is_new = false
    io.open_to_write(path, durable: false)
  }

  appender = {
    file.lock(wait: 0s)
    reopen_to_append(file, path)
  } catch io.Error(e) {
    // Another run holds the lock. Even a file that this run has just created is then that one's.
    if e.reason is :busy { fail Refusal.busy }
    if is_new { io.remove(path, durable: false) }
    fail e
  }

  (file, appender)
}

// `io.File.add` finds the end and then writes there. If the file changed in between, that would put
// its length right again, and hide the change for good.
fn reopen_to_append(file: io.File, path: Path) -> io.File {
  appender = match FileControl.open_append(:path(path), 0o666) {
    :ok(handle) => io.File.of(handle, file.name)
    :failed(reason) => fail file.error(reason)
  }

  // Another program has put a file of its own at the path, which the lock doesn't cover. So the
  // ledger is in use, and what's there now isn't this run's to remove.
  if not appender.stat().is_same_file(file.stat()) { fail Refusal.busy }
  appender
}

// True if the path still leads to that file, and it has that size.
fn leads_to(path: Path, identity: io.Stat, size: Int) -> Bool {
  claim if succeeds {
    result
      == (last io.stat returned some(found) and found.is_same_file(identity) and found.size == size)
  }

  // A path leads nowhere if its links form a loop, or if it may no longer be followed.
  named = io.stat(path) catch io.Error { reason: :invalid | :denied, .. } { none }
  named is some(found) and found.is_same_file(identity) and found.size == size
}

// `bytes_added` is how much this run has added so far.
// If this fails, whole lines that got in stay, and the next run removes any part of one.
// It fails if it's canceled, though the write may still go through.
pub fn Ledger.add(self, lines: Str, bytes_added: Int) {
  // P14: it writes only to a file that it has just found unchanged, and otherwise fails.
  claim before FileControl.append(_, _) {
    last leads_to(identity: @identity, size: @first_size + bytes_added) returned true
  }

  claim if succeeds { FileControl.append returned :done }
  claim never uses files except [files.read, FileControl.append]

  cores.without_blocking(() => {
    if not leads_to(@path, @identity, @first_size + bytes_added) { fail Changed {} }
    if FileControl.append(@appender.handle, lines) is :failed(reason) { fail @file.error(reason) }
  }) catch cores.Interrupted(_) {
    // The caller gave up waiting. This has nothing to do with the lock: `:busy` is also std's
    // reason for a call that timed out, and it supplies the words after `ledger lost:`.
    fail @file.error(:busy)
  }
}

pub fn Refusal.message(self, path: Str) -> Text {
  match self {
    :bad => "bad ledger: {path}"
    :busy => "ledger busy: {path}"
    :malformed(line_number) => "malformed ledger line {line_number}"
  }
}
