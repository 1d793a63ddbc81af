import random
import ./merge
import ./papers { Paper }
import ./samples { catalog_of, day, graph_of, random_papers, with_notices }

fn expect_plain_sides(papers: [Paper], focus: Focus) {
  catalog = catalog_of(papers)
  supported = graph_of(papers).met.supported
  for term, found in firm(catalog, supported, focus) {
    ours = catalog.papers[term]
    expected = supported[term].list().filter(other => {
      theirs = catalog.papers[other]
      together = merge.common(ours, theirs).count(paper => not catalog.barred.has(paper))
      together >= focus.min_papers
        and 100 * together * papers.size >= focus.min_strength * ours.size * theirs.size
    })

    expect found.list() == expected
  }
}

test "firm sides are those that a plain merge finds" (seed: u64, min_papers: u8, min_strength: u8) {
  expect_plain_sides(random_papers(seed, 400, 60), Focus {
    min_papers: 1 + min_papers % 3,
    min_strength,
  })
}

test "barred papers don't make a side firm" (seed: u64, min_papers: u8, min_strength: u8) {
  expect_plain_sides(with_notices(seed, random_papers(seed, 400, 60)), Focus {
    min_papers: 1 + min_papers % 3,
    min_strength,
  })
}

test "several batches of papers and several runs of terms" {
  var rng = random.new(1)
  date = day("1980-01-01")
  papers = List.filled_by(2 * smallest_batch + 1, n => {
    Paper { id: "{n}", date, terms: List.filled_by(3, _ => "t{rng.below(1 + rng.below(20))}") }
  })

  expect_plain_sides(papers, Focus { min_papers: 3, min_strength: 68 })
}
