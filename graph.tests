import ./samples { paper, random_papers, catalog_of, graph_of }

fn names_in(catalog: Catalog) -> List<Text> {
  List.filled_by(catalog.term_count(), term => copy catalog.name(u32(term)))
}

test "terms are numbered from the most papers to the fewest, and then by name" {
  papers = [paper("1", "1980-01-01", "z b"), paper("2", "1980-01-01", "a z")]
  catalog = catalog_of(papers)
  graph = graph_of(papers)
  expect names_in(catalog) == ["z", "a", "b"]
  expect graph.neighbors.map(each => each.list()) == [[1, 2], [0], [0]]
  expect graph.weights == [585, 1585, 1585]
  expect graph.reach == [3170, 585, 585]
}

test "no papers make an empty graph" { expect graph_of([]).neighbors.is_empty() }

test "a term's neighbors are the other terms on its papers, in order" (seed: u64) {
  papers = random_papers(seed, 60, 90)
  catalog = catalog_of(papers)
  graph = graph_of(papers)
  names = names_in(catalog)
  for term, name in names {
    beside = papers.filter(each => each.terms.has(name)).flat_map(each => each.terms)
    expected = names.filter(other => other != name and beside.has(other))
    expect graph.neighbors[term].list().map(other => names[other]) == expected
  }
}

test "a rare term among very many has the same neighbors" {
  var papers = List.filled_by(9000, n => paper("{n}", "1980-01-01", "hub t{n}"))
  papers.push(paper("x", "1980-01-01", "t7 rare hub rare t7"))
  catalog = catalog_of(papers)
  expect names_in(catalog)[..3] == ["hub", "t7", "rare"]
  expect graph_of(papers).neighbors[1..4].map(each => each.list()) == [[0, 2], [0, 1], [0]]
}

test bridge_weight {
  1, 1             => 1000
  1, 1023          => 10_000
  512, 1023        => 1000
  1, 1 << 32       => 32_001
  1 << 32, 1 << 32 => 1
}

test "a commoner term is never worth more, and every term is worth something" (
  a: u32,
  b: u32,
  c: u32,
) {
  counts = [Int(a) + 1, Int(b) + 1, Int(c) + 1].sorted()
  expect bridge_weight(counts[0], counts[2]) >= bridge_weight(counts[1], counts[2]) >= 1
}

test "one more paper never makes a term worth more" {
  all_papers = each(1, 3000, 30_000_000, 1 << 32)
  for most in [min(1500, all_papers), all_papers.ceil_div(2), all_papers] {
    expect rises(List.filled_by(min(1500, most), fewer => bridge_weight(most - fewer, all_papers)))
  }
}

test rises {
  []        => true
  [1, 1, 2] => true
  [0, 1]    => false
  [1, 3, 2] => false
}
