// Finds the best-bridged pairs of terms that have never shared a paper.
//
// The ranking is exact. A pair is passed over only when a bound shows that it can't make the list.
import ./evidence { Positive }
import ./graph { Graph }
import ./intersect
import ./shortlist { Shortlist }

// How many searches run side by side, and how many terms they try before comparing notes.
const search_count = 32
const round_size = 128

// The score is the sum of the weights of the pair's bridges.
pub data Link { first: u32, second: u32, score: Int, bridge_count: Int }

// Returns the best links from `source`, which is the first term of each.
pub fn best_for(graph: Graph, source: u32, limit: Size, min_bridges: Positive) -> List<Link> {
  var search = Search { min_bridges, best: Shortlist.new(limit) }
  search.try_source(graph, source, graph.neighbors.size)
  search.best.best_first(outranks)
}

// Returns the best links of all. Each pair is tried once, with its higher number first.
pub fn best_overall(graph: Graph, limit: Size, min_bridges: Positive) -> List<Link> {
  term_count = graph.neighbors.size
  var best = Shortlist<Link>.new(limit)
  var searches = List.filled(search_count, Search { min_bridges, best: Shortlist.new(limit) })

  // Common terms tend to score highest, so the first rounds set a bar that most others can't reach.
  for start in 0..term_count by round_size {
    searches.parallel_each((offset, edit search) => {
      for source in start + offset..min(start + round_size, term_count) by search_count {
        search.try_source(graph, u32(source), source)
      }
    })

    for edit search in searches {
      for link in search.best.drain() { best.offer(link, outranks) }
    }

    for edit search in searches { search.shared_bar = bar_of(best) }
  }

  best.best_first(outranks)
}

// One core's share of a ranking.
type Search {
  min_bridges: Positive,
  best: Shortlist<Link>,
  shared_bar: Int = 0,

  // The weight that a walk has brought to each term. All are 0 between walks.
  totals: List<Int> = [],
}

// A link has to score at least this. One that only ties may still win on its terms' numbers.
fn Search.bar(self) -> Int { max(@shared_bar, bar_of(@best)) }

fn bar_of(best: Shortlist<Link>) -> Int { best.to_beat()?.score else 0 }

// Offers the links from `source` to the terms whose numbers are below `end`.
fn Search.try_source(edit self, graph: Graph, source: u32, end: Size) {
  if graph.reach[source] < @bar() { return }

  neighbors = graph.neighbors[source]
  weights = neighbors.map(term => graph.weights[term])

  // The commonest bridges have the longest lists and weigh the least, so a walk leaves them out and
  // credits them to every term. They stay under the bar, so a term that has no others can't matter.
  var skipped: Size = 0, credit = 0
  while weights.get(skipped) is some(weight) and credit + weight < @bar() / 2 {
    credit += weight
    skipped += 1
  }

  // Both ways give the same links. These are rough counts of the numbers that each would read.
  stranger_count = end - neighbors.partition_point(term => term < end)
  walk_cost = neighbors[skipped..].sum(bridge => min(graph.neighbors[bridge].size, end))
  if walk_cost < stranger_count * neighbors.size {
    reached = @walk(graph, neighbors[skipped..], end)
    @try_reached(graph, source, weights, reached, credit)
  } else {
    @try_strangers(graph, source, weights, end)
  }
}

// Tries each term that the source hasn't met. This suits a common source, which has met most.
fn Search.try_strangers(edit self, graph: Graph, source: u32, weights: [u16], end: Size) {
  neighbors = graph.neighbors[source]
  var passed = 0
  for term in 0..end {
    if neighbors.get(passed) == u32(term) {
      passed += 1
    } else if term != source and graph.reach[term] >= @bar() {
      @try_pair(graph, source, weights, u32(term))
    }
  }
}

// Adds each bridge's weight to the totals of its neighbors below `end`, and returns those terms.
fn Search.walk(edit self, graph: Graph, bridges: [u32], end: Size) -> List<u32> {
  @totals.grow_to(end, 0)
  var reached = List<u32>()
  for bridge in bridges {
    weight = graph.weights[bridge]
    for term in graph.neighbors[bridge] {
      if term >= end { break }
      if @totals[term] == 0 { reached.push(term) }  // No weight is 0.
      @totals[term] += weight
    }
  }

  reached
}

// Tries the terms whose totals give them a chance, and clears the totals for the next walk.
fn Search.try_reached(
  edit self,
  graph: Graph,
  source: u32,
  weights: [u16],
  reached: [u32],
  credit: Int,
) {
  for term in graph.neighbors[source] {
    if term < @totals.size { @totals[term] = 0 }
  }

  for term in reached {
    total = replace(edit @totals[term], 0)
    if total > 0 and term != source and total + credit >= @bar() {
      @try_pair(graph, source, weights, term)
    }
  }
}

// `weights` are those of the first term's neighbors.
fn Search.try_pair(edit self, graph: Graph, first: u32, weights: [u16], second: u32) {
  overlap = intersect.weigh(graph.neighbors[first], weights, graph.neighbors[second])
  if overlap.count >= @min_bridges and overlap.weight >= @bar() {
    link = Link { first, second, score: overlap.weight, bridge_count: overlap.count }
    @best.offer(link, outranks)
  }
}

fn outranks(a: Link, b: Link) -> Bool {
  if a.score != b.score { a.score > b.score } else { (a.first, a.second) < (b.first, b.second) }
}
