// Picks from a queue of versions of these files.
fn pick_among(queued: [Int], running: [Int], limit: Workers) -> Int? {
  var queue = Queue.new()
  for position, file in queued { _ = queue.put(VersionId(10 * position), FileId(file)) }
  pick(queue, running.map(file => FileId(file)), limit)
}

test "the first version whose file isn't running is picked" {
  expect pick_among([7, 8, 9], [], 1) == 0
  expect pick_among([7, 8, 9], [8], 2) == 0
  expect pick_among([7, 8, 9], [8, 7], 3) == 2
}

test "nothing is picked when every place is taken, or every queued file is running" {
  expect pick_among([7], [8, 9], 2) is none
  expect pick_among([7, 8], [8, 7], 64) is none
  expect pick_among([], [], 1) is none
}
