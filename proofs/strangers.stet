part of strangers

proof fn term_is_a_bound(graph: Graph, term: Int) {
  require 0 <= term < graph.neighbors.size
  claim every other in 0..graph.neighbors.size {
    max(graph.score(term, other), graph.score(other, term)) <= graph.reach[term]
      and max(graph.bridge_count(term, other), graph.bridge_count(other, term))
        <= graph.neighbors[term].size()
  } by {
    reach_is_a_bound(graph, term, other)
  }
}

// No pair has more than all of the source's neighbors.
proof fn total_is_a_bound(source: Source, graph: Graph) {
  require source.is_for(graph, source.term)
  claim every other in 0..graph.neighbors.size {
    graph.score(source.term, other) <= source.total
      and graph.bridge_count(source.term, other) <= source.neighbors.size
  } by {
    scored_by_list(source, graph, other)
  }
}

spec fn count_missed(graph: Graph, terms: [u32], other: Int) -> Int {
  terms.count(term => not graph.has_neighbor(other, term))
}

spec fn weigh_missed(graph: Graph, terms: [u32], other: Int) -> Int {
  terms.sum(term => if graph.has_neighbor(other, term) { 0 } else { graph.weight(term) })
}

// The terms that are missed weigh at least as much as the same number of the lightest.
proof fn lightest_weigh_least(graph: Graph, terms: [u32], other: Int) {
  require ascends(terms), every term in terms { term < graph.neighbors.size }
  decreases terms.size
  claim terms[..count_missed(graph, terms, other)].sum(term => graph.weight(term))
    <= weigh_missed(graph, terms, other)

  if terms.size > 0 {
    before = terms[..terms.size - 1]
    lightest_weigh_least(graph, before, other)
  }
}

// A pair that clears the bar can't miss more of the rarest `size` than it can afford to.
proof fn few_are_missed(
  source: Source,
  graph: Graph,
  other: Int,
  bar: Bar,
  size: Size,
  most: Size,
) {
  require source.is_for(graph, source.term),
    0 <= other < graph.neighbors.size,
    most <= size <= source.neighbors.size
  require graph.is_wanted(other), clears(graph, source.term, other, bar)

  spec terms = source.neighbors
  spec rarest = terms[terms.size - size..]

  require most == size
    or most == terms.size - bar.bridge_count
    or rarest[..most + 1].sum(term => graph.weight(term))
      > terms.sum(term => graph.weight(term)) - bar.score

  claim graph.count_with_neighbor(rarest, other) >= size - most

  scored_by_list(source, graph, other)
  missed = count_missed(graph, rarest, other)
  prove every term in rarest {
    graph.has_neighbor(term, other) == graph.has_neighbor(other, term)
  }

  prove graph.count_with_neighbor(rarest, other) == size - missed
  prove terms == terms[..terms.size - size] + rarest
  prove missed <= count_missed(graph, terms, other) <= terms.size - bar.bridge_count
  prove weigh_missed(graph, terms, other)
    == terms.sum(term => graph.weight(term)) - graph.score(source.term, other)
  prove weigh_missed(graph, rarest, other) <= weigh_missed(graph, terms, other)
  lightest_weigh_least(graph, rarest, other)
  if missed > most {
    prove rarest[..missed] == rarest[..most + 1] + rarest[most + 1..missed]
    prove rarest[..most + 1].sum(term => graph.weight(term))
      <= rarest[..missed].sum(term => graph.weight(term))
  }
}
