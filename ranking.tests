// The package's model is too slow for a graph that takes several rounds or fills many blocks. These
// tests compare the ranking with one that scores every pair by a plain merge.
import random
import ./focus { Focus }
import ./merge
import ./papers { Paper }
import ./samples { any_focus, catalog_of, paper, random_papers, graph_of }

type PlainGraph {
  met: List<List<u32>>,
  neighbors: List<List<u32>>,
  is_wanted: List<Bool>,
  weights: List<u16>,
}

fn plain_links(graph: PlainGraph, first: Int, end: Int, min_bridges: Int) -> List<Link> {
  var links = List<Link>()
  for second in 0..end {
    if second == first or graph.met[first].has(u32(second)) or not graph.is_wanted[second] {
      continue
    }

    shared = merge.common(graph.neighbors[first], graph.neighbors[second])
    if shared.size < min_bridges { continue }
    score = shared.sum(term => Int(graph.weights[term]))
    links.push(Link { first: u32(first), second: u32(second), score, bridge_count: shared.size })
  }

  links
}

fn plain_best(links: [Link], limit: Size) -> List<Link> {
  copy links.sorted_by(link => -link.score).first_items(limit)
}

fn expect_plain_rankings(graph: Graph, limit: Size, min_bridges: Positive) {
  term_count = graph.neighbors.size
  plain = PlainGraph {
    met: List.filled_by(
      term_count,
      term => graph.met.supported[term].list() + graph.met.barred[term].list(),
    ),
    neighbors: graph.neighbors.map(each => each.list()),
    is_wanted: graph.roles.map(role => role == :wanted),
    weights: graph.weights,
  }

  var all = List<Link>()
  for first in 0..term_count {
    if plain.is_wanted[first] { all.append(plain_links(plain, first, first, min_bridges)) }
  }

  expect best_overall(graph, limit, min_bridges) == plain_best(all, limit)

  for first in 0..term_count by 13 {
    expected = plain_best(plain_links(plain, first, term_count, min_bridges), limit)
    expect best_for(graph, u32(first), limit, min_bridges) == expected
  }
}

test "no better link is passed over" (seed: u64, limit: u8, min_bridges: u8) {
  set_time_limit(120s)
  graph = graph_of(random_papers(seed, 600, 300))
  expect_plain_rankings(graph, limit, 1 + min_bridges % 4)
}

test "no better link is passed over under a focus" (seed: u64, limit: u8, min_strength: u8) {
  set_time_limit(120s)
  var rng = random.new(~seed)
  focus = Focus {
    min_papers: 1 + rng.below(2),
    min_strength,
    ignored: List.filled_by(rng.below(30), _ => "t{rng.below(200)}"),
    wanted: List.filled_by(rng.below(600), _ => "t{rng.below(200)}"),
  }

  papers = random_papers(seed, 1000, 200)
  expect_plain_rankings(
    graph_of(papers).with_focus(catalog_of(papers), focus),
    limit,
    1 + rng.below(4),
  )
}

// Some of the large papers overlap or are notices, and some of their terms have no other paper.
test "no better link is passed over among large papers" (seed: u64, limit: u8) {
  set_time_limit(120s)
  var rng = random.new(~seed)
  var papers = random_papers(seed, 150, 300)
  for n in 0..1 + rng.below(4) {
    (start, size) = (rng.below(300), 60 + rng.below(80))
    terms = List.filled_by(size, k => "t{start + k}").filter(_ => rng.below(20) > 0)
    papers.push(Paper {
      ..paper("large{n}", "1980-01-01", terms.join(" ")),
      retracts: if rng.below(6) == 0 { "missing" } else { "" },
    })
  }

  focus = if rng.below(2) == 0 { Focus {} } else { any_focus(seed, 400) }
  expect_plain_rankings(
    graph_of(papers).with_focus(catalog_of(papers), focus),
    limit >> rng.below(8),
    1 + rng.below(3),
  )
}

test "a dense literature" {
  for seed in 0..6 {
    expect_plain_rankings(graph_of(random_papers(u64(seed), 2000, 60)), 5, 2)
  }
}

test "few pairs have enough bridges" (seed: u64, limit: u8, min_bridges: u8) {
  set_time_limit(120s)
  graph = graph_of(random_papers(seed, 1500, 200))
  expect_plain_rankings(graph, limit, 5 + min_bridges % 60)
}

test "a sparse literature with many terms" {
  var rng = random.new(each(u64(1), u64(2)))
  papers = List.filled_by(900, n => {
    paper(
      "{n}",
      "1980-01-01",
      "t{rng.below(1 + rng.below(40))} t{rng.below(900)} t{rng.below(900)}",
    )
  })

  expect_plain_rankings(graph_of(papers), 10, 2)
}

test "ties are settled the same way across rounds" {
  ring = List.filled_by(300, n => paper("{n}", "1980-01-01", "t{n} t{(n + 1) % 300}"))
  expect_plain_rankings(graph_of(ring), each(0, 1, 7, 200, 1000), 1)
}

test "the best link can be between the last two terms" {
  var papers = List.filled_by(600, n => paper("{n}", "1980-01-01", "hub t{n % 300}"))
  papers.push(paper("y", "1980-01-01", "y t1 t2 u"))
  papers.push(paper("z", "1980-01-01", "z t1 t2 u"))
  graph = graph_of(papers)
  expect best_overall(graph, 1, 2).map(link => (link.first, link.second)) == [(303, 302)]
}
