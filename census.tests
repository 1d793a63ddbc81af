import random

fn expect_plain_count(lists: [List<u32>], term_count: Size, needed: Size, start: Size, end: Size) {
  var counts = Map<u32, Int>()
  for term in lists.flatten() { counts.increment(term) }
  expected = counts.keys().filter(term => start <= term < end and counts[term] >= needed).sorted()

  stored = lists.map(terms => TermList.of(terms, term_count))
  var borrowed = List<read TermList>()
  for each in stored { borrowed.push(each) }
  expect frequent(borrowed, needed, start, end) == expected
}

test "long and short lists together, over several strips" (seed: u64) {
  var rng = random.new(seed)
  term_count = 1 + rng.below(3000)
  lists = List.filled_by(rng.below(40), _ => {
    var terms =
      List.filled_by(1000 >> rng.below(10), _ => u32(rng.below(1 + rng.below(term_count))))
    terms.sort()
    terms.dedup()
    terms
  })

  end = rng.below(term_count + 1)
  expect_plain_count(lists, term_count, 1 + rng.below(1 + lists.size / 2), rng.below(end + 1), end)
}

test "a count that passes what's needed stays found" {
  // Term t is on t lists.
  lists = List.filled_by(70, at => List.filled_by(70 - at, k => u32(at + 1 + k)))
  expect_plain_count(lists, 71, each(1, 2, 7, 8, 9, 16, 63, 64, 70, 71), 0, 71)
}

test "a few short lists among many terms" {
  lists: List<List<u32>> = [[5, 70_000, 99_999], [5, 6, 99_999], [6, 70_000, 99_999]]
  expect_plain_count(lists, 100_000, each(1..5), each(0, 6), each(99_999, 100_000))
}
