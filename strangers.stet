// Picks the second terms that are worth trying with a source, and rules the rest out unscored.
import ./ascending { ascends, is_in }
import ./crowds
import ./graph { Graph, reach_is_a_bound }
import ./source { Bar, Source, clears, scored_by_list }
import ./tally { Tally }

part proofs/strangers

// A census takes this many times the bridges that a pair could miss and still clear the bar.
const margin = 2

// Starting on a list takes about as long as reading this many words of it.
const census_overhead = 32

// Whether these are two different terms that haven't met, and the second is wanted.
pub spec fn are_strangers(graph: Graph, first: Int, second: Int) -> Bool {
  0 <= first < graph.neighbors.size
    and 0 <= second < graph.neighbors.size
    and first != second
    and not graph.have_met(first, second)
    and graph.is_wanted(second)
}

// Whether the term would clear the bar if all of its neighbors were bridges.
pub fn could_clear(graph: Graph, term: u32, bar: Bar) -> Bool {
  claim result or every other in 0..graph.neighbors.size {
    not clears(graph, term, other, bar) and not clears(graph, other, term, bar)
  }

  proof if term < graph.neighbors.size { term_is_a_bound(graph, term) }
  graph.reach[term] >= bar.score and graph.neighbors[term].count() >= bar.bridge_count
}

// No pair that clears the bar has a term from the result on.
pub fn end_of_hope(graph: Graph, bar: Bar) -> Size {
  claim result <= graph.neighbors.size
  claim every term in result..graph.neighbors.size {
    every other in 0..graph.neighbors.size {
      not clears(graph, term, other, bar) and not clears(graph, other, term, bar)
    }
  } by {
    term_is_a_bound(graph, term)
  }

  graph.end_of_terms_with(bar.score, bar.bridge_count)
}

// Returns where the terms have to end for `count` of them not to be the source's neighbors.
pub fn end_past_neighbors(source: Source, count: Int, term_count: Size) -> Size {
  claim result <= term_count

  var passed = 0
  while source.neighbors.get(passed) is some(term) and term < count + passed { passed += 1 }
  min(count + passed, term_count)
}

// Returns the source's strangers in `start..end` that might clear the bar with it.
pub fn worth_trying(graph: Graph, source: Source, start: Size, end: Size, bar: Bar) -> List<u32> {
  proved require source.is_for(graph, source.term)
  claim ascends(result) and every term in result {
    start <= term < end and are_strangers(graph, source.term, term)
  }

  claim every term in start..end {
    if are_strangers(graph, source.term, term) and clears(graph, source.term, term, bar) {
      is_in(result, term)
    }
  }

  last = min(end, end_of_hope(graph, bar))
  proof total_is_a_bound(source, graph)
  if last <= start or source.total < bar.score or source.neighbors.size < bar.bridge_count {
    return []
  }

  // Either way finds all that can clear the bar. These are rough counts of the words that each
  // reads.
  telling = telling_bridges(graph, source, bar)
  neighbor_count = source.neighbors.partition_point(term => term < last)
    - source.neighbors.partition_point(term => term < start)
  cost_of_trying_all =
    (last - start - neighbor_count) * min(source.neighbors.size, graph.heaviest_in_word.size) / 2
  cost_of_census = telling.terms.size * (census_overhead + (last - start) / 64)
  var found = if cost_of_census < cost_of_trying_all {
    crowds.well_bridged(graph, source, telling.terms, telling.needed, start, last)
  } else {
    List.filled_by(last - start, offset => u32(start + offset))
  }

  prove ascends(found) and every term in found { start <= term < last }
  prove every term in start..last {
    if are_strangers(graph, source.term, term) and clears(graph, source.term, term, bar) {
      is_in(found, term)
    }
  } by {
    prove if cost_of_census >= cost_of_trying_all { found[term - start] == term }
  }

  found.retain(term => may_pair(graph, source, term, bar))
  crowds.without_weak_followers(graph, source, found, bar)
}

// Some of a source's neighbors. A term can't clear the bar without sharing `needed` of them.
data TellingBridges { terms: [u32], needed: Size }

// Picks the source's rarest neighbors, since few terms share much of a rare set.
fn telling_bridges(graph: Graph, source: Source, bar: Bar) -> TellingBridges {
  from source
  proved require source.is_for(graph, source.term) and source.total >= bar.score
  claim every term in result.terms { term < graph.neighbors.size }
  claim every other in 0..graph.neighbors.size {
    if graph.is_wanted(other) and clears(graph, source.term, other, bar) {
      graph.count_with_neighbor(result.terms, other) >= result.needed
    }
  }

  // What a pair can afford to miss.
  spare = Tally {
    count: source.neighbors.size - bar.bridge_count,
    weight: source.total - bar.score,
  }

  // With fewer than `enough`, a pair could miss them all. More than `plenty` rule little else out.
  enough = rarest_to_exceed(source, spare)
  plenty =
    rarest_to_exceed(source, Tally { count: margin * spare.count, weight: margin * spare.weight })
  size = rarest_before_a_flood(graph, source.neighbors.last_items(plenty), enough)

  terms = source.neighbors.last_items(size)
  missed = most_missed(source.weights.last_items(size), spare)
  prove every other in 0..graph.neighbors.size {
    if graph.is_wanted(other) and clears(graph, source.term, other, bar) {
      graph.count_with_neighbor(terms, other) >= size - missed
    }
  } by {
    few_are_missed(source, graph, other, bar, size, missed)
  }

  TellingBridges { terms, needed: size - missed }
}

// Returns how many of the source's rarest neighbors it takes to pass the limit's count or its
// weight, or else how many it has.
fn rarest_to_exceed(source: Source, limit: Tally) -> Size {
  var size: Size = 0, weight = 0
  while size < source.weights.size and size <= limit.count and weight <= limit.weight {
    size += 1
    weight += source.weights[source.weights.size - size]
  }

  size
}

// Each neighbor of a bridge gets a vote in a census, so one bridge can cost more than all the rarer
// ones together. Returns how many come before the first such bridge, counting from the rarest, but
// always keeps `enough`.
fn rarest_before_a_flood(graph: Graph, bridges: [u32], enough: Size) -> Size {
  claim result <= bridges.size

  var all_votes = 0
  for rarer in 0..bridges.size {
    // No list is longer than the list of all terms.
    if all_votes >= graph.neighbors.size { break }

    votes = graph.neighbors[bridges[bridges.size - 1 - rarer]].count()
    if rarer >= enough and votes > all_votes { return rarer }
    all_votes += votes
  }

  bridges.size
}

// Returns how many of the bridges with these weights a pair can afford to miss. It can miss the
// most by missing the lightest, which come first.
fn most_missed(weights: [u16], spare: Tally) -> Size {
  claim result <= weights.size
  claim result == weights.size
    or result == spare.count
    or weights[..result + 1].sum(each => Int(each)) > spare.weight

  var lost = 0
  for missed, weight in weights {
    lost += weight
    if missed == spare.count or lost > spare.weight { return missed }
  }

  weights.size
}

fn may_pair(graph: Graph, source: Source, term: u32, bar: Bar) -> Bool {
  graph.wants(term)
    and term != source.term
    and not graph.met.has(source.term, term)
    and could_clear(graph, term, bar)
}
