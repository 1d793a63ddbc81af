test "it keeps the start of the sorted list" (items: List<u8>, limit: u8) {
  var best = Shortlist<u8>.new(limit % 8)
  for item in items { best.offer(item, (a, b) => a < b) }
  expected = copy items.sorted().first_items(limit % 8)
  expect best.best_first((a, b) => a < b) == expected
  expect best.to_beat() == if items.size >= limit % 8 { expected.last() } else { none }
  expect best.room() == limit % 8 - expected.size
}
