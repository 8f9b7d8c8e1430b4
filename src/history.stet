// What a ledger says of earlier runs (R15 to R17).
import big { Nat }
import ./entries { Entry }
import ./grammar
import ./reports { Listing }

// Each file's highest-numbered line, by folder and then by name.
pub type History { folders: Map<Text, Map<Text, Entry>> }

pub data Malformed { line_number: Int }

pub fn History.new() -> History { History { folders: Map() } }

// All of a ledger but a last line that has no LF.
pub fn complete_lines(contents: [u8]) -> [u8] {
  // No complete line is left out (P9), and nothing of another is kept.
  claim result.size <= contents.size and result == contents[..result.size]
  claim every at in result.size..contents.size { contents[at] != '\n' }
  claim result.is_empty() or result.last() == '\n'

  if contents.find_last('\n') is some(at) { contents[..at + 1] } else { contents[..0] }
}

pub fn read(contents: [u8]) -> History {
  // Even a first line that was cut short has to look like a ledger's, since it will be erased.
  if not contents.is_empty() and not begins_with_folder(contents) {
    fail Malformed { line_number: 1 }
  }

  var history = History(), used = Set<(Text, Text, Nat)>(), line_number = 0, rest = contents
  while rest.cut('\n') is (line, some(after)) {
    line_number += 1
    entry = entries.parse(line) else fail Malformed { line_number }
    version = entry.version
    if not used.add((version.folder, version.name, version.number)) {
      fail Malformed { line_number }
    }

    history.add(entry)
    rest = after
  }

  history
}

fn begins_with_folder(contents: [u8]) -> Bool {
  contents.cut('/').0.utf8() is some(folder) and grammar.parse_name(folder) is not none
}

fn History.add(edit self, take entry: Entry) {
  // The entry becomes its file's highest exactly if its number is higher, and nothing else changes.
  claim every folder: Text, name: Text {
    if folder == entry.version.folder
        and name == entry.version.name
        and entry.version.number.value() > (old self).highest_value(folder, name) {
      @highest(folder, name) == entry
    } else {
      @highest(folder, name) == (old self).highest(folder, name)
    }
  }

  version = entry.version
  if version.number.compare(@highest_number(version.folder, version.name)) > 0 {
    @folders.get_or_insert(version.folder, Map())[version.name] = entry
  }
}

pub fn History.highest(self, folder: Str, name: Str) -> read Entry? {
  (try @folders.get(folder)).get(name)
}

// This is 0 for a file that has no line.
pub fn History.highest_number(self, folder: Str, name: Str) -> Nat {
  claim result.value() == @highest_value(folder, name)

  if @highest(folder, name) is some(entry) { entry.version.number } else { Nat.zero() }
}

pub spec fn History.highest_value(self, folder: Str, name: Str) -> Int {
  if @highest(folder, name) is some(entry) { entry.version.number.value() } else { 0 }
}

// The folder's remembered files, as they were when they were ingested.
pub fn History.remembered(self, folder: Str) -> Listing {
  claim every name: Text {
    result.get(name)
      == if @highest(folder, name) is some(entry) and entry.outcome is :published(_) | :rejected {
        entry.version.sighting
      } else {
        none
      }
  }

  var listing = Listing()
  files = @folders.get(folder) else return listing
  for name, entry in files {
    if entry.outcome is :published(_) | :rejected { listing[name] = entry.version.sighting }
  }

  listing
}
