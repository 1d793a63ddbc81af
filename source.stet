// The first term of some pairs, and how to bound and to score one of those pairs.
import ./ascending { ascends, lists_just }
import ./bitmap { Bitmap }
import ./graph { Graph, scores_are_fair, shortfall_is_exact, excess_grows }
import ./tally { Tally }

part proofs/source

// What a pair needs in order to be worth listing.
pub data Bar { score: Int, bridge_count: Int }

// The score is the sum of the weights of the pair's bridges.
pub data Link { first: u32, second: u32, score: Int, bridge_count: Int }

// A pair that has enough bridges, and can't score more than its ceiling.
pub data Hopeful { first: u32, second: u32, ceiling: Int }

// `weights` has one for each of the term's neighbors. Their total is exact, unlike its reach.
pub type Source {
  pub readonly term: u32,
  pub readonly neighbors: List<u32>,
  pub readonly weights: List<u16>,
  pub readonly total: Int,
}
  claim ascends(@neighbors)

pub spec fn Source.is_for(self, graph: Graph, term: u32) -> Bool {
  @term == term
    and term < graph.neighbors.size
    and lists_just(@neighbors, graph.neighbors.size, other => graph.has_neighbor(term, other))
    and @weights.size == @neighbors.size
    and @total == @weights.sum(each => Int(each))
    and every at, other in @neighbors { @weights[at] == graph.weight(other) }
}

// The link that two terms really have.
pub spec fn link_of(graph: Graph, first: u32, second: u32) -> Link {
  Link {
    first,
    second,
    score: graph.score(first, second),
    bridge_count: graph.bridge_count(first, second),
  }
}

pub spec fn clears(graph: Graph, first: Int, second: Int, bar: Bar) -> Bool {
  graph.score(first, second) >= bar.score and graph.bridge_count(first, second) >= bar.bridge_count
}

pub fn Source.new(graph: Graph, term: u32) -> Source {
  claim result.is_for(graph, term)

  neighbors = graph.neighbors[term].list()
  weights = neighbors.map(other => graph.weights[other])
  Source { term, total: weights.sum(each => Int(each)), weights, neighbors }
}

// Returns none if the pair can't clear the bar.
pub fn Source.hope(self, graph: Graph, second: u32, bar: Bar) -> Hopeful? {
  proved require @is_for(graph, @term) and second < graph.neighbors.size
  claim if result is none { not clears(graph, @term, second, bar) }
  claim if result is some(pair) {
    pair.first == @term
      and pair.second == second
      and pair.ceiling >= graph.score(@term, second)
      and graph.bridge_count(@term, second) >= bar.bridge_count
  }

  // The term that reaches less gives the tighter bound, since it has fewer neighbors to lose.
  (lesser, greater) = if graph.reach[@term] <= graph.reach[second] {
    (@term, second)
  } else {
    (second, @term)
  }

  if graph.neighbors[lesser] is :dense(ours) and graph.neighbors[greater] is :dense(theirs) {
    proof scores_are_fair(graph, lesser, greater)
    proof shortfall_is_exact(graph, lesser, greater, ours, theirs)
    spare = Tally { count: ours.size - bar.bridge_count, weight: graph.reach[lesser] - bar.score }
    lost = try ours.shortfall(theirs, graph.heaviest_in_word, spare)
    ceiling = graph.reach[lesser] - lost.weight - excess(graph, lesser, greater, ours, theirs)
    return if ceiling < bar.score { none } else { Hopeful { first: @term, second, ceiling } }
  }

  link = @link(graph, second)
  if link.score < bar.score or link.bridge_count < bar.bridge_count { return none }
  Hopeful { first: @term, second, ceiling: link.score }
}

// How much too high it is to count each of a pair's bridges in the steep words as its word's
// heaviest.
fn excess(graph: Graph, first: u32, second: u32, ours: Bitmap, theirs: Bitmap) -> Int {
  proved require are_bitmaps_of(ours, theirs, graph, first, second)
  claim result <= graph.excess_below(first, second, 64 * ours.words.size)

  var total = 0
  spec var done = 0
  for k, at in graph.steep_words {
    invariant done == if k == 0 { 0 } else { 64 * graph.steep_words[k - 1] + 64 }
    invariant total <= graph.excess_below(first, second, done)

    proof excess_grows(graph, first, second, done, 64 * at)
    total += excess_in(graph, first, second, at, ours.words[at] & theirs.words[at])
    spec done = 64 * at + 64
  }

  proof excess_grows(graph, first, second, done, 64 * ours.words.size)
  total
}

// `word` has the pair's bridges among the terms of word number `at`.
inline fn excess_in(graph: Graph, first: u32, second: u32, at: Size, word: u64) -> Int {
  proved require every k in 0..64 {
    has_bit(word, k) == graph.is_bridge(64 * at + k, first, second)
  }

  spec before = graph.excess_below(first, second, 64 * at)
  claim before + result == graph.excess_below(first, second, 64 * at + 64)

  var rest = word, total = 0
  spec var done = 0
  while rest != 0 {
    invariant 0 <= done <= 64
      and before + total == graph.excess_below(first, second, 64 * at + done)
    invariant every k in 0..64 { has_bit(rest, k) == (k >= done and has_bit(word, k)) }

    term = 64 * at + rest.trailing_zeros()
    proof bitmap.lowest_bit(rest)
    proof excess_stays(graph, first, second, 64 * at + done, term)
    spec done = rest.trailing_zeros() + 1
    total += graph.heaviest_in_word[at] - graph.weights[term]
    rest &= rest - 1
  }

  proof excess_stays(graph, first, second, 64 * at + done, 64 * at + 64)
  total
}

// Scores the pair exactly, by intersecting the two lists of neighbors.
pub fn Source.link(self, graph: Graph, second: u32) -> Link {
  claim if @is_for(graph, @term) { result == link_of(graph, @term, second) }

  proof if @is_for(graph, @term) and second < graph.neighbors.size {
    scored_by_list(self, graph, second)
  }

  bridges = graph.neighbors[second].weigh(@neighbors, @weights)
  Link { first: @term, second, score: bridges.weight, bridge_count: bridges.count }
}
