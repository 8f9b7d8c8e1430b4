// The plain values that every other module speaks of.
import big { Nat }

pub type FileSize = Int where 0 <= it <= 1_000_000_000_000
pub type Stamp = Int where 0 <= it <= 1_000_000_000_000

// What a scan shows of a file. The stamp stands for its modification time.
pub data Sighting { size: FileSize, stamp: Stamp }

pub Sighting is Shown {
  fn text(self) -> Text { "{@size}:{@stamp}" }
}

// What a successful scan shows of a folder, by file name.
pub type Listing = Map<Text, Sighting>

// A settled state of one file. Its versions are numbered from 1, with no limit, since a ledger may
// hold any number and the next has to follow it.
pub data Version { folder: Text, name: Text, number: Nat, sighting: Sighting }

// Why a scan cancels a version.
pub type CancelReason = replaced | withdrawn

// Any grade that a parse may answer with, which may be off the scouting scale.
pub type Grade = Int where 0 <= it <= 999

pub data Report { player: Text, grade: Grade }

pub type Outcome =
  | published(Report)
  | replaced
  | withdrawn
  | rejected
  | failed
  | unpublished
  | stopped
