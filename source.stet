// The first term of some pairs, and the ways to rule out or to score a second term for it.
import ./ascending { ascends }
import ./bitmap { Tally }
import ./census
import ./graph { Graph }

// A census takes this many times the bridges that a pair could miss and still clear the bar.
const margin = 2

// Starting on a list takes about as long as reading this many words of it.
const census_overhead = 32

// What a pair needs in order to be worth listing.
pub data Bar { score: Int, bridge_count: Int }

// The score is the sum of the weights of the pair's bridges.
pub data Link { first: u32, second: u32, score: Int, bridge_count: Int }

// A pair that has enough bridges, and can't score more than its ceiling.
pub data Hopeful { first: u32, second: u32, ceiling: Int }

// `weights` has one for each of the term's neighbors.
pub type Source { term: u32, neighbors: List<u32>, weights: List<u16> }
  claim ascends(@neighbors)

pub fn Source.new(graph: Graph, term: u32) -> Source {
  neighbors = graph.neighbors[term].list()
  Source { term, weights: neighbors.map(other => graph.weights[other]), neighbors }
}

// Whether the term would clear the bar if all of its neighbors were bridges.
pub fn could_clear(graph: Graph, term: u32, bar: Bar) -> Bool {
  graph.reach[term] >= bar.score and graph.neighbors[term].count() >= bar.bridge_count
}

// Returns where the terms have to end for `count` of them not to be the source's neighbors.
pub fn Source.end_of_strangers(self, count: Int, term_count: Size) -> Size {
  var met = 0
  while @neighbors.get(met) is some(term) and term < count + met { met += 1 }
  min(count + met, term_count)
}

// Returns the terms in `start..end` that the source hasn't met, and might clear the bar with.
pub fn Source.strangers(self, graph: Graph, start: Size, end: Size, bar: Bar) -> List<u32> {
  last = min(end, graph.end_of_terms_with(bar.score, bar.bridge_count))
  if last <= start or not could_clear(graph, @term, bar) { return [] }

  // Either way finds all that can clear the bar. These are rough counts of the words that each
  // reads.
  (rarest, needed) = @telling_bridges(graph, bar)
  met = @neighbors.partition_point(term => term < last)
    - @neighbors.partition_point(term => term < start)
  cost_of_trying_all = (last - start - met) * min(@neighbors.size, graph.heaviest_in_word.size) / 2
  cost_of_census = rarest.size * (census_overhead + (last - start) / 64)
  var found = if cost_of_census < cost_of_trying_all {
    census.frequent(graph.neighbors, rarest, needed, start, last)
  } else {
    List.filled_by(last - start, offset => u32(start + offset))
  }

  found.retain(term => @may_pair(graph, term, bar))
  found
}

// Returns the source's rarest neighbors, and how many of them a term has to share with it in order
// to clear the bar. Few terms have met much of a rare set, so this leaves out the rest once the set
// is a few times as large as what a pair can afford to miss.
fn Source.telling_bridges(self, graph: Graph, bar: Bar) -> ([u32], Size) {
  spare = Tally {
    count: @neighbors.size - bar.bridge_count,
    weight: graph.reach[@term] - bar.score,
  }

  var size: Size = 0, weight = 0
  while size < @neighbors.size
      and size <= margin * spare.count
      and weight <= margin * spare.weight {
    size += 1
    weight += @weights[@weights.size - size]
  }

  // A term can miss the most of them by missing the lightest.
  var missed: Size = 0, lost = 0
  for light in @weights.last_items(size) {
    lost += light
    if missed == spare.count or lost > spare.weight { break }
    missed += 1
  }

  (@neighbors.last_items(size), size - missed)
}

fn Source.may_pair(self, graph: Graph, term: u32, bar: Bar) -> Bool {
  term != @term and not graph.neighbors[@term].has(term) and could_clear(graph, term, bar)
}

// Returns none if the pair can't clear the bar.
pub fn Source.hope(self, graph: Graph, second: u32, bar: Bar) -> Hopeful? {
  // The term that reaches less gives the tighter bound, since it has fewer neighbors to lose.
  (lesser, greater) = if graph.reach[@term] <= graph.reach[second] {
    (@term, second)
  } else {
    (second, @term)
  }

  if graph.neighbors[lesser] is :dense(ours) and graph.neighbors[greater] is :dense(theirs) {
    spare = Tally { count: ours.size - bar.bridge_count, weight: graph.reach[lesser] - bar.score }
    lost = try ours.shortfall(theirs, graph.heaviest_in_word, spare)
    ceiling = graph.reach[lesser] - lost.weight - excess(graph, ours.words[0] & theirs.words[0])
    return if ceiling < bar.score { none } else { Hopeful { first: @term, second, ceiling } }
  }

  link = @link(graph, second)
  if link.score < bar.score or link.bridge_count < bar.bridge_count { return none }
  Hopeful { first: @term, second, ceiling: link.score }
}

// How much too high it is to count some terms of the first word as its heaviest. The commonest
// terms differ far more in weight than those of any other word.
fn excess(graph: Graph, word: u64) -> Int {
  var rest = word, total = 0
  while rest != 0 {
    total += graph.heaviest_in_word[0] - graph.weights[rest.trailing_zeros()]
    rest &= rest - 1
  }

  total
}

// Scores the pair exactly, by intersecting the two lists of neighbors.
pub fn Source.link(self, graph: Graph, second: u32) -> Link {
  overlap = graph.neighbors[second].weigh(@neighbors, @weights)
  Link { first: @term, second, score: overlap.weight, bridge_count: overlap.count }
}
