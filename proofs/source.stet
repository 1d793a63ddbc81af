part of source

proof fn term_is_a_bound(graph: Graph, term: Int) {
  require 0 <= term < graph.neighbors.size
  claim every other in 0..graph.neighbors.size {
    max(graph.score(term, other), graph.score(other, term)) <= graph.reach[term]
      and max(graph.bridge_count(term, other), graph.bridge_count(other, term))
        <= graph.neighbors[term].size()
  } by {
    reach_is_a_bound(graph, term, other)
  }
}

spec fn are_bitmaps_of(
  ours: Bitmap,
  theirs: Bitmap,
  graph: Graph,
  first: u32,
  second: u32,
) -> Bool {
  max(first, second) < graph.neighbors.size
    and graph.neighbors[first] == :dense(ours)
    and graph.neighbors[second] == :dense(theirs)
}

proof fn excess_stays(graph: Graph, first: Int, second: Int, end: Int, later_end: Int) {
  require 0 <= end <= later_end,
    every term in end..later_end { not graph.is_bridge(term, first, second) }
  decreases later_end
  claim graph.excess_below(first, second, later_end) == graph.excess_below(first, second, end)

  if end < later_end { excess_stays(graph, first, second, end, later_end - 1) }
}

// No pair has more than all of the source's neighbors.
proof fn total_is_a_bound(source: Source, graph: Graph) {
  require source.is_for(graph, source.term)
  claim every other in 0..graph.neighbors.size {
    graph.score(source.term, other) <= source.total
      and graph.bridge_count(source.term, other) <= source.neighbors.size
  } by {
    scored_by_list(source, graph, other)
  }
}

// A pair's bridges are those of the source's neighbors that the other term has too.
proof fn scored_by_list(source: Source, graph: Graph, other: Int) {
  require source.is_for(graph, source.term), 0 <= other < graph.neighbors.size

  spec terms = source.neighbors
  claim graph.bridge_count(source.term, other)
    == terms.count(term => graph.neighbors[other].holds(term))
  claim graph.score(source.term, other)
    == terms.sum(term => if graph.has_neighbor(other, term) { graph.weight(term) } else { 0 })
  claim graph.score(source.term, other)
    == range_list(0, terms.size)
      .sum(at => if graph.neighbors[other].holds(terms[at]) { Int(source.weights[at]) } else { 0 })

  unfold graph.bridge_count(source.term, other)
  unfold graph.score(source.term, other)
  ascending.sum_over_range(
    terms,
    graph.neighbors.size,
    term => Int(graph.has_neighbor(other, term)),
    term => Int(graph.is_bridge(term, source.term, other)),
  )
  ascending.sum_over_range(
    terms,
    graph.neighbors.size,
    term => if graph.has_neighbor(other, term) { graph.weight(term) } else { 0 },
    term => if graph.is_bridge(term, source.term, other) { graph.weight(term) } else { 0 },
  )
}

spec fn count_missed(graph: Graph, terms: [u32], other: Int) -> Int {
  terms.count(term => not graph.has_neighbor(other, term))
}

spec fn weigh_missed(graph: Graph, terms: [u32], other: Int) -> Int {
  terms.sum(term => if graph.has_neighbor(other, term) { 0 } else { graph.weight(term) })
}

// The terms that are missed weigh at least as much as the same number of the lightest.
proof fn lightest_weigh_least(graph: Graph, terms: [u32], other: Int) {
  require ascends(terms), every term in terms { term < graph.neighbors.size }
  decreases terms.size
  claim terms[..count_missed(graph, terms, other)].sum(term => graph.weight(term))
    <= weigh_missed(graph, terms, other)

  if terms.size > 0 {
    before = terms[..terms.size - 1]
    lightest_weigh_least(graph, before, other)
  }
}

// A pair that clears the bar can't miss more of the rarest `size` than it can afford to.
proof fn few_are_missed(
  source: Source,
  graph: Graph,
  other: Int,
  bar: Bar,
  size: Size,
  most: Size,
) {
  require source.is_for(graph, source.term),
    0 <= other < graph.neighbors.size,
    most <= size <= source.neighbors.size
  require graph.is_wanted(other), clears(graph, source.term, other, bar)

  spec terms = source.neighbors
  spec rarest = terms[terms.size - size..]

  require most == size
    or most == terms.size - bar.bridge_count
    or rarest[..most + 1].sum(term => graph.weight(term))
      > terms.sum(term => graph.weight(term)) - bar.score

  claim graph.count_with_neighbor(rarest, other) >= size - most

  scored_by_list(source, graph, other)
  missed = count_missed(graph, rarest, other)
  prove every term in rarest {
    graph.has_neighbor(term, other) == graph.has_neighbor(other, term)
  }

  prove graph.count_with_neighbor(rarest, other) == size - missed
  prove terms == terms[..terms.size - size] + rarest
  prove missed <= count_missed(graph, terms, other) <= terms.size - bar.bridge_count
  prove weigh_missed(graph, terms, other)
    == terms.sum(term => graph.weight(term)) - graph.score(source.term, other)
  prove weigh_missed(graph, rarest, other) <= weigh_missed(graph, terms, other)
  lightest_weigh_least(graph, rarest, other)
  if missed > most {
    prove rarest[..missed] == rarest[..most + 1] + rarest[most + 1..missed]
    prove rarest[..most + 1].sum(term => graph.weight(term))
      <= rarest[..missed].sum(term => graph.weight(term))
  }
}
