import random
import ./papers { Paper }
import ./samples { catalog_of, day, tagging_of }

fn expect_plain_meetings(terms_of: [List<Int>], notices: Set<Int> = Set()) {
  date = day("1980-01-01")
  papers = List.filled_by(terms_of.size, at => Paper {
    id: "{at}",
    date,
    terms: terms_of[at].map(number => "{number}"),
    retracts: if notices.has(at) { "missing" } else { "" },
  })

  catalog = catalog_of(papers)
  met = Meetings(catalog, tagging_of(papers))
  expect_met_on(papers.filter(each => each.retracts == ""), met.supported, catalog)
  expect_met_on(papers.filter(each => each.retracts != ""), met.barred, catalog)
}

fn expect_met_on(papers: [Paper], lists: [TermList], catalog: Catalog) {
  var met = List.filled(catalog.term_count(), Set<u32>())
  for each in papers {
    terms = each.terms.map(name => catalog.find(name) else panic("it was added"))
    for term in terms { met[term].extend(terms) }
  }

  for term, found in lists {
    expect found.list() == met[term].keys().filter(other => other != term).sorted()
  }
}

test "common terms, other terms, and papers that don't fit in a cell" (seed: u64) {
  var rng = random.new(seed)
  term_count = 1 + rng.below(1500)
  expect_plain_meetings(List.filled_by(rng.below(80), _ => {
    List.filled_by(rng.below(40), _ => rng.below(term_count))
  }))
}

test "terms that meet on barred papers are listed apart" (seed: u64) {
  var rng = random.new(seed)
  term_count = 1 + rng.below(1500)
  terms_of = List.filled_by(rng.below(80), _ => {
    List.filled_by(rng.below(40), _ => rng.below(term_count))
  })

  expect_plain_meetings(terms_of, Set.of(List.filled_by(rng.below(80), _ => rng.below(80))))
}

test "a few long papers, barred or not, among many terms" (seed: u64) {
  set_time_limit(120s)
  var rng = random.new(seed)
  long = List.filled_by(rng.below(8), _ => List.filled_by(rng.below(150), _ => rng.below(600)))
  expect_plain_meetings(
    long + List.filled_by(rng.below(9000), n => [n]),
    Set.of(List.filled_by(rng.below(8), _ => rng.below(8))),
  )
}

test "more terms than a cell can name" {
  set_time_limit(120s)

  // The 300 hubs have enough papers to be marked, and the last terms to be numbered are theirs.
  expect_plain_meetings(List.filled_by(34_000, n => [-1 - n % 300, 2 * n, 2 * n + 1]))
}

test "several parts of papers, each with some that don't fit" {
  set_time_limit(120s)

  expect_plain_meetings(List.filled_by(34_000, n => {
    if n % 1000 == 0 { List.filled_by(20, k => 1000 + n / 100 + k) } else { [n % 256, n / 100] }
  }))
}
