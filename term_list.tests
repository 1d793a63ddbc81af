import random
import ./merge

// From no terms to nearly all of them.
fn any_terms(edit rng: random.Rng, term_count: Size) -> List<u32> {
  var terms = List.filled_by((3 * term_count) >> rng.below(12), _ => u32(rng.below(term_count)))
  terms.sort()
  terms.dedup()
  terms
}

test "a list is only stored as bits if it has enough of the terms" {
  eight: List<u32> = [0, 1, 2, 3, 4, 5, 6, 999]
  expect TermList.of(eight, 1000) is :dense(_) and TermList.of(eight, 2000) is :sparse(_)
  expect TermList.of([1, 2], 3) is :sparse(_)
}

test "either form answers as its list would" (seed: u64, limit: u8) {
  var rng = random.new(seed)
  term_count = 1 + rng.below(2500)
  left = any_terms(edit rng, term_count)
  right = any_terms(edit rng, term_count)
  ours = TermList.of(right, term_count)
  expect ours.list() == right and ours.count() == right.size

  shared = merge.common(left, right)
  weights = left.map(_ => u16(rng.below(1 << 16)))
  weight = merge.weight(left, weights, right)
  expect left.filter(term => ours.has(term)) == shared
  expect ours.weigh(left, weights) == Tally { count: shared.size, weight }
  expect ours.last_common(TermList.of(left, term_count), limit)
    == shared.last_items(limit).reversed()
}
