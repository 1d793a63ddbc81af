part of source

spec fn are_bitmaps_of(
  ours: Bitmap,
  theirs: Bitmap,
  graph: Graph,
  first: u32,
  second: u32,
) -> Bool {
  max(first, second) < graph.neighbors.size
    and graph.neighbors[first] == :dense(ours)
    and graph.neighbors[second] == :dense(theirs)
}

proof fn excess_stays(graph: Graph, first: Int, second: Int, end: Int, later_end: Int) {
  require 0 <= end <= later_end,
    every term in end..later_end { not graph.is_bridge(term, first, second) }
  decreases later_end
  claim graph.excess_below(first, second, later_end) == graph.excess_below(first, second, end)

  if end < later_end { excess_stays(graph, first, second, end, later_end - 1) }
}

// A pair's bridges are those of the source's neighbors that the other term has too.
pub proof fn scored_by_list(source: Source, graph: Graph, other: Int) {
  require source.is_for(graph, source.term), 0 <= other < graph.neighbors.size

  spec terms = source.neighbors
  claim graph.bridge_count(source.term, other)
    == terms.count(term => graph.neighbors[other].holds(term))
  claim graph.score(source.term, other)
    == terms.sum(term => if graph.has_neighbor(other, term) { graph.weight(term) } else { 0 })
  claim graph.score(source.term, other)
    == range_list(0, terms.size)
      .sum(at => if graph.neighbors[other].holds(terms[at]) { Int(source.weights[at]) } else { 0 })

  // Kept for a caller's release.
  unfold graph.bridge_count(source.term, other)

  // Kept for a caller's release.
  unfold graph.score(source.term, other)
  ascending.sum_over_range(
    terms,
    graph.neighbors.size,
    term => Int(graph.has_neighbor(other, term)),
    term => Int(graph.is_bridge(term, source.term, other)),
  )
  ascending.sum_over_range(
    terms,
    graph.neighbors.size,
    term => if graph.has_neighbor(other, term) { graph.weight(term) } else { 0 },
    term => if graph.is_bridge(term, source.term, other) { graph.weight(term) } else { 0 },
  )
}
