const first = Sighting { size: 10, stamp: 1 }
const second = Sighting { size: 20, stamp: 2 }

fn Watch.see(edit self, files: [(Text, Sighting)]) -> List<Change> {
  @record_listing(Map.of_pairs(copy files))
}

test "the versions of one scan are accepted in name byte order" {
  var watch = Watch("east")
  files: List<(Text, Sighting)> = [("b", first), ("a.txt", first), ("a", first), ("Z", first)]
  expect watch.see(files).is_empty()
  expect watch.see(files)
    == [:accept("Z", first), :accept("a", first), :accept("a.txt", first), :accept("b", first)]
}

test "one scan can replace, withdraw and accept" {
  var watch = Watch("east")
  _ = watch.see([("a", first), ("b", first)])
  _ = watch.see([("a", first), ("b", first), ("c", first)])
  expect watch.see([("a", second), ("c", first)])
    == [:cancel("a", :replaced), :cancel("b", :withdrawn), :accept("c", first)]
  expect watch.unsettled() == Map.of_pairs([("a", second)])
}

test "a failed scan is skipped in judging what's consecutive" {
  var watch = Watch("east")
  _ = watch.see([("a", first)])
  watch.record_failure()
  expect watch.unsettled() == Map.of_pairs([("a", first)])
  expect watch.see([("a", first)]) == [:accept("a", first)]
}

test "three failures in a row lose the folder, and a success resets the count" {
  var watch = Watch("east")
  for _ in 0..2 { watch.record_failure() }
  _ = watch.see([])
  for _ in 0..2 { watch.record_failure() }
  expect not watch.is_lost()
  watch.record_failure()
  expect watch.is_lost()
}
