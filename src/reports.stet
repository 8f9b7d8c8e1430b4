// The plain values that every other module speaks of.

pub type FileSize = Int where 0 <= it <= 1_000_000_000_000
pub type Stamp = Int where 0 <= it <= 1_000_000_000_000

// What a scan shows of a file. The stamp stands for its modification time.
pub data Sighting { size: FileSize, stamp: Stamp }

pub Sighting is Shown {
  fn text(self) -> Text { "{@size}:{@stamp}" }
}

// Why a scan cancels a version.
pub type CancelReason = replaced | withdrawn
