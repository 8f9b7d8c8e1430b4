// Decides which queued version starts next (R6 and P2).
import sorted { SortedMap }

pub type Workers = Int where 1 <= it <= 64

pub type FileId = distinct Int

// Counts up over all files, in the order that versions are accepted.
pub type VersionId = distinct Int

// The waiting versions, oldest first, each with its file. It's a sorted map so that a canceled
// version can leave the middle of a long queue cheaply.
pub type Queue = SortedMap<VersionId, FileId>

// Returns the position in the queue of the version to start, or none if none may start.
pub fn pick(queue: Queue, running: [FileId], limit: Workers) -> Int? {
  proved require queue.is_valid()
  spec waiting = queue.entries()
  claim (result is not none)
    == (running.size < limit and any entry in waiting { not running.has(entry.value) })
  claim if result is some(position) {
    0 <= position < waiting.size and not running.has(waiting[position].value)
  }

  claim if result is some(position) {
    every earlier in 0..position { running.has(waiting[earlier].value) }
  }

  if running.size >= limit { return none }
  var position = 0
  for entry in queue.iter() {
    invariant 0 <= position <= waiting.size and _rest.entries() == waiting[position..]

    // Every version that was passed over is waiting for its own file.
    invariant every earlier in 0..position { running.has(waiting[earlier].value) }

    if not running.has(entry.value) { return position }
    position += 1
  }

  none
}
