import random
import ./tagging { Tagging }

fn expect_plain_neighbors(papers: [List<Int>]) {
  var tagging = Tagging()
  for numbers in papers { tagging.add(numbers.map(number => "{number}")) }
  catalog = Catalog(tagging)

  var met = List.filled(catalog.term_count(), Set<u32>())
  for numbers in papers {
    terms = numbers.map(number => catalog.find("{number}") else panic("it was added"))
    for term in terms { met[term].extend(terms) }
  }

  for term, found in neighbors_of_all(catalog, Digest(tagging, catalog.term_of_slot)) {
    expect found.list() == met[term].keys().filter(other => other != term).sorted()
  }
}

test "common terms, other terms, and papers that don't fit in a cell" (seed: u64) {
  var rng = random.new(seed)
  term_count = 1 + rng.below(1500)
  expect_plain_neighbors(List.filled_by(rng.below(80), _ => {
    List.filled_by(rng.below(40), _ => rng.below(term_count))
  }))
}

test "more terms than a cell can name" {
  set_time_limit(120s)

  // The 300 hubs have enough papers to be marked, and the last terms to be numbered are theirs.
  expect_plain_neighbors(List.filled_by(34_000, n => [-1 - n % 300, 2 * n, 2 * n + 1]))
}

test "several parts of papers, each with some that don't fit" {
  set_time_limit(120s)

  expect_plain_neighbors(List.filled_by(34_000, n => {
    if n % 1000 == 0 { List.filled_by(20, k => 1000 + n / 100 + k) } else { [n % 256, n / 100] }
  }))
}
