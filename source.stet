// The first term of some pairs, and the ways to rule out or to score a second term for it.
import ./ascending { ascends, is_in, lists_just }
import ./bitmap { Bitmap }
import ./crowds
import ./graph { Graph, reach_is_a_bound, scores_are_fair, shortfall_is_exact, excess_grows }
import ./tally { Tally }

part proofs/source

// A census takes this many times the bridges that a pair could miss and still clear the bar.
const margin = 2

// Starting on a list takes about as long as reading this many words of it.
const census_overhead = 32

// What a pair needs in order to be worth listing.
pub data Bar { score: Int, bridge_count: Int }

// The score is the sum of the weights of the pair's bridges.
pub data Link { first: u32, second: u32, score: Int, bridge_count: Int }

// A pair that has enough bridges, and can't score more than its ceiling.
pub data Hopeful { first: u32, second: u32, ceiling: Int }

// `weights` has one for each of the term's neighbors. Their total is exact, unlike its reach.
pub type Source {
  pub readonly term: u32,
  pub readonly neighbors: List<u32>,
  pub readonly weights: List<u16>,
  pub readonly total: Int,
}
  claim ascends(@neighbors)

pub spec fn Source.is_for(self, graph: Graph, term: u32) -> Bool {
  @term == term
    and term < graph.neighbors.size
    and lists_just(@neighbors, graph.neighbors.size, other => graph.has_neighbor(term, other))
    and @weights.size == @neighbors.size
    and @total == @weights.sum(each => Int(each))
    and every at, other in @neighbors { @weights[at] == graph.weight(other) }
}

// The link that two terms really have.
pub spec fn link_of(graph: Graph, first: u32, second: u32) -> Link {
  Link {
    first,
    second,
    score: graph.score(first, second),
    bridge_count: graph.bridge_count(first, second),
  }
}

pub spec fn clears(graph: Graph, first: Int, second: Int, bar: Bar) -> Bool {
  graph.score(first, second) >= bar.score and graph.bridge_count(first, second) >= bar.bridge_count
}

// Whether these are two different terms that haven't met, and the second is wanted.
pub spec fn are_strangers(graph: Graph, first: Int, second: Int) -> Bool {
  0 <= first < graph.neighbors.size
    and 0 <= second < graph.neighbors.size
    and first != second
    and not graph.have_met(first, second)
    and graph.is_wanted(second)
}

pub fn Source.new(graph: Graph, term: u32) -> Source {
  claim result.is_for(graph, term)

  neighbors = graph.neighbors[term].list()
  weights = neighbors.map(other => graph.weights[other])
  Source { term, total: weights.sum(each => Int(each)), weights, neighbors }
}

// Whether the term would clear the bar if all of its neighbors were bridges.
pub fn could_clear(graph: Graph, term: u32, bar: Bar) -> Bool {
  claim result or every other in 0..graph.neighbors.size {
    not clears(graph, term, other, bar) and not clears(graph, other, term, bar)
  }

  proof if term < graph.neighbors.size { term_is_a_bound(graph, term) }
  graph.reach[term] >= bar.score and graph.neighbors[term].count() >= bar.bridge_count
}

// No pair that clears the bar has a term from the result on.
pub fn end_of_hope(graph: Graph, bar: Bar) -> Size {
  claim result <= graph.neighbors.size
  claim every term in result..graph.neighbors.size {
    every other in 0..graph.neighbors.size {
      not clears(graph, term, other, bar) and not clears(graph, other, term, bar)
    }
  } by {
    term_is_a_bound(graph, term)
  }

  graph.end_of_terms_with(bar.score, bar.bridge_count)
}

// Returns where the terms have to end for `count` of them not to be the source's neighbors.
pub fn Source.end_past_neighbors(self, count: Int, term_count: Size) -> Size {
  claim result <= term_count

  var passed = 0
  while @neighbors.get(passed) is some(term) and term < count + passed { passed += 1 }
  min(count + passed, term_count)
}

// Returns the wanted terms in `start..end` that the source hasn't met, and might clear the bar
// with.
pub fn Source.strangers(self, graph: Graph, start: Size, end: Size, bar: Bar) -> List<u32> {
  proved require @is_for(graph, @term)
  claim ascends(result)
    and every term in result { start <= term < end and are_strangers(graph, @term, term) }
  claim every term in start..end {
    if are_strangers(graph, @term, term) and clears(graph, @term, term, bar) { is_in(result, term) }
  }

  last = min(end, end_of_hope(graph, bar))
  proof total_is_a_bound(self, graph)
  if last <= start or @total < bar.score or @neighbors.size < bar.bridge_count { return [] }

  // Either way finds all that can clear the bar. These are rough counts of the words that each
  // reads.
  (rarest, needed) = @telling_bridges(graph, bar)
  neighbor_count = @neighbors.partition_point(term => term < last)
    - @neighbors.partition_point(term => term < start)
  cost_of_trying_all =
    (last - start - neighbor_count) * min(@neighbors.size, graph.heaviest_in_word.size) / 2
  cost_of_census = rarest.size * (census_overhead + (last - start) / 64)
  var found = if cost_of_census < cost_of_trying_all {
    crowds.well_bridged(graph, self, rarest, needed, start, last)
  } else {
    List.filled_by(last - start, offset => u32(start + offset))
  }

  prove ascends(found) and every term in found { start <= term < last }
  prove every term in start..last {
    if are_strangers(graph, @term, term) and clears(graph, @term, term, bar) { is_in(found, term) }
  } by {
    prove if cost_of_census >= cost_of_trying_all { found[term - start] == term }
  }

  found.retain(term => @may_pair(graph, term, bar))
  crowds.without_weak_followers(graph, self, found, bar)
}

// Returns the source's rarest neighbors, and how many of them a term has to share with it in order
// to clear the bar. Few terms are neighbors of much of a rare set, so this leaves out the rest once
// the set is a few times as large as what a pair can afford to miss. It stops sooner at a neighbor
// that it can do without, if that has more neighbors than all the rarer ones, since each would get
// a vote.
fn Source.telling_bridges(self, graph: Graph, bar: Bar) -> ([u32], Size) {
  proved require @is_for(graph, @term) and @total >= bar.score
  claim every term in result.0 { term < graph.neighbors.size }
  claim every other in 0..graph.neighbors.size {
    if graph.is_wanted(other) and clears(graph, @term, other, bar) {
      graph.count_with_neighbor(result.0, other) >= result.1
    }
  }

  spare = Tally { count: @neighbors.size - bar.bridge_count, weight: @total - bar.score }

  var size: Size = 0, weight = 0, all_votes = 0
  while size < @neighbors.size
      and size <= margin * spare.count
      and weight <= margin * spare.weight {
    next = @neighbors.size - 1 - size

    // No list is longer than the list of all terms, so counting can stop there.
    if all_votes < graph.neighbors.size {
      more_votes = graph.neighbors[@neighbors[next]].count()
      has_enough = size > spare.count or weight > spare.weight
      if has_enough and more_votes > all_votes { break }
      all_votes += more_votes
    }

    size += 1
    weight += @weights[next]
  }

  // A term can miss the most of them by missing the lightest.
  var missed: Size = 0, lost = 0
  spec rarest = @neighbors[@neighbors.size - size..]
  for at, light in @weights.last_items(size) {
    invariant missed == at and lost == rarest[..at].sum(term => graph.weight(term))

    lost += light
    if missed == spare.count or lost > spare.weight { break }
    missed += 1
  }

  prove every other in 0..graph.neighbors.size {
    if graph.is_wanted(other) and clears(graph, @term, other, bar) {
      graph.count_with_neighbor(rarest, other) >= size - missed
    }
  } by {
    few_are_missed(self, graph, other, bar, size, missed)
  }

  (@neighbors.last_items(size), size - missed)
}

fn Source.may_pair(self, graph: Graph, term: u32, bar: Bar) -> Bool {
  graph.wants(term)
    and term != @term
    and not graph.met.has(@term, term)
    and could_clear(graph, term, bar)
}

// Returns none if the pair can't clear the bar.
pub fn Source.hope(self, graph: Graph, second: u32, bar: Bar) -> Hopeful? {
  proved require @is_for(graph, @term) and second < graph.neighbors.size
  claim if result is none { not clears(graph, @term, second, bar) }
  claim if result is some(pair) {
    pair.first == @term
      and pair.second == second
      and pair.ceiling >= graph.score(@term, second)
      and graph.bridge_count(@term, second) >= bar.bridge_count
  }

  // The term that reaches less gives the tighter bound, since it has fewer neighbors to lose.
  (lesser, greater) = if graph.reach[@term] <= graph.reach[second] {
    (@term, second)
  } else {
    (second, @term)
  }

  if graph.neighbors[lesser] is :dense(ours) and graph.neighbors[greater] is :dense(theirs) {
    proof scores_are_fair(graph, lesser, greater)
    proof shortfall_is_exact(graph, lesser, greater, ours, theirs)
    spare = Tally { count: ours.size - bar.bridge_count, weight: graph.reach[lesser] - bar.score }
    lost = try ours.shortfall(theirs, graph.heaviest_in_word, spare)
    ceiling = graph.reach[lesser] - lost.weight - excess(graph, lesser, greater, ours, theirs)
    return if ceiling < bar.score { none } else { Hopeful { first: @term, second, ceiling } }
  }

  link = @link(graph, second)
  if link.score < bar.score or link.bridge_count < bar.bridge_count { return none }
  Hopeful { first: @term, second, ceiling: link.score }
}

// How much too high it is to count each of a pair's bridges in the steep words as its word's
// heaviest.
fn excess(graph: Graph, first: u32, second: u32, ours: Bitmap, theirs: Bitmap) -> Int {
  proved require are_bitmaps_of(ours, theirs, graph, first, second)
  claim result <= graph.excess_below(first, second, 64 * ours.words.size)

  var total = 0
  spec var done = 0
  for k, at in graph.steep_words {
    invariant done == if k == 0 { 0 } else { 64 * graph.steep_words[k - 1] + 64 }
    invariant total <= graph.excess_below(first, second, done)

    proof excess_grows(graph, first, second, done, 64 * at)
    total += excess_in(graph, first, second, at, ours.words[at] & theirs.words[at])
    spec done = 64 * at + 64
  }

  proof excess_grows(graph, first, second, done, 64 * ours.words.size)
  total
}

// `word` has the pair's bridges among the terms of word number `at`.
inline fn excess_in(graph: Graph, first: u32, second: u32, at: Size, word: u64) -> Int {
  proved require every k in 0..64 {
    has_bit(word, k) == graph.is_bridge(64 * at + k, first, second)
  }

  spec before = graph.excess_below(first, second, 64 * at)
  claim before + result == graph.excess_below(first, second, 64 * at + 64)

  var rest = word, total = 0
  spec var done = 0
  while rest != 0 {
    invariant 0 <= done <= 64
      and before + total == graph.excess_below(first, second, 64 * at + done)
    invariant every k in 0..64 { has_bit(rest, k) == (k >= done and has_bit(word, k)) }

    term = 64 * at + rest.trailing_zeros()
    proof bitmap.lowest_bit(rest)
    proof excess_stays(graph, first, second, 64 * at + done, term)
    spec done = rest.trailing_zeros() + 1
    total += graph.heaviest_in_word[at] - graph.weights[term]
    rest &= rest - 1
  }

  proof excess_stays(graph, first, second, 64 * at + done, 64 * at + 64)
  total
}

// Scores the pair exactly, by intersecting the two lists of neighbors.
pub fn Source.link(self, graph: Graph, second: u32) -> Link {
  claim if @is_for(graph, @term) { result == link_of(graph, @term, second) }

  proof if @is_for(graph, @term) and second < graph.neighbors.size {
    scored_by_list(self, graph, second)
  }

  bridges = graph.neighbors[second].weigh(@neighbors, @weights)
  Link { first: @term, second, score: bridges.weight, bridge_count: bridges.count }
}
