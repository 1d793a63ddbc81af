part of crowds

spec fn is_one_or_neighbor(graph: Graph, terms: [u32], other: Int) -> Bool {
  any term in terms { term == other or graph.has_neighbor(term, other) }
}

// Whether each term has a vote from every bridge whose neighbor it is, unless it's a leader or a
// leader's neighbor.
spec fn are_voters(lists: [TermList], graph: Graph, bridges: [u32], leaders: Set<u32>) -> Bool {
  (every list in lists { list.is_in_order() }) and every other in 0..graph.neighbors.size {
    is_one_or_neighbor(graph, leaders.keys(), other)
      or votes(lists, other) == graph.count_with_neighbor(bridges, other)
  }
}

// Each of a follower's bridges is its leader, or one of its leader's, or among the rest.
proof fn leader_is_a_bound(graph: Graph, first: Int, term: Int, follower: Follower, rest: [u32]) {
  require follower.covers(graph.neighbors, term),
    lists_just(rest, graph.neighbors.size, other => follower.rest.holds(other))

  spec leader = follower.leader
  claim graph.bridge_count(first, term)
    <= graph.bridge_count(first, leader)
      + Int(graph.has_neighbor(first, leader))
      + rest.count(other => graph.has_neighbor(first, other))
  claim graph.score(first, term)
    <= graph.score(first, leader)
      + weight_for(graph, first, leader)
      + rest.sum(other => weight_for(graph, first, other))

  count = graph.neighbors.size
  ascending.sum_within(
    count,
    leader,
    rest,
    other => Int(graph.has_neighbor(first, other)),
    other => Int(graph.is_bridge(other, first, term)),
    other => Int(graph.is_bridge(other, first, leader)),
  )
  ascending.sum_within(
    count,
    leader,
    rest,
    other => weight_for(graph, first, other),
    other => if graph.is_bridge(other, first, term) { graph.weight(other) } else { 0 },
    other => if graph.is_bridge(other, first, leader) { graph.weight(other) } else { 0 },
  )
}

spec fn weight_for(graph: Graph, first: Int, term: Int) -> Int {
  if graph.has_neighbor(first, term) { graph.weight(term) } else { 0 }
}
