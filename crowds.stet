// The terms that have the same large papers, which are a crowd.
//
// They have nearly the same long list of neighbors. A search from each term of a paper that read
// every other's list would take the cube of their number. So one term leads each crowd, and a
// search reads its list once, and then just the few other neighbors of each follower.
//
// `Leaders` picks the leaders once for an index, and `Crowds` has each follower's other neighbors
// under one focus. A search uses them in `well_bridged` and `without_weak_followers`.
import parallel
import sorted/numbers
import ./ascending { ascends, is_in, lists_just }
import ./catalog { Catalog }
import ./census { votes }
import ./graph { Graph }
import ./source { Bar, Link, Source, clears, link_of }
import ./tagging { Tagging }
import ./tally { Tally }
import ./term_list { TermList }

part proofs/crowds

// A paper is large if it has this many tags.
const fewest_tags = 64

// A term's crowd takes no notice of papers that are this many times smaller than its largest.
const lopsided = 4

// No fewer followers are worth taking together.
const smallest_crowd = 8

// Looking up one term takes about as long as comparing this many words of two bitmaps.
const words_per_lookup = 64

// The leader of each term that follows one. The list is empty if no paper is large. Any choice of
// leaders gives the same answers.
pub type Leaders { of_term: List<u32?> }

pub fn Leaders.new(catalog: Catalog, tagging: Tagging) -> Leaders {
  if tagging.largest_size() < fewest_tags { return Leaders { of_term: [] } }

  large = parallel.map(catalog.papers, papers => large_among(papers, tagging))

  // A crowd's rarest term is likely to have the fewest neighbors of its own.
  var leader_of = Map<List<u32>, u32>(), of_term = List<u32?>.filled(large.size, none)
  for term, papers in reverse large {
    if papers.is_empty() { continue }
    leader = leader_of.get_or_insert(papers, u32(term))
    if leader != term { of_term[term] = leader }
  }

  Leaders { of_term }
}

fn large_among(papers: [u32], tagging: Tagging) -> List<u32> {
  large = papers.filter(paper => tagging.size_of(paper) >= fewest_tags)
  largest = large.map(paper => tagging.size_of(paper)).max() else return []
  large.filter(paper => lopsided * tagging.size_of(paper) > largest)
}

// `rest` has those of the follower's neighbors that are neither its leader nor its leader's.
data Follower { leader: u32, rest: TermList }

spec fn Follower.covers(self, neighbors: [TermList], term: Int) -> Bool {
  0 <= term < neighbors.size
    and @leader < neighbors.size
    and @rest.fits(neighbors.size)
    and every other in 0..neighbors.size {
      @rest.holds(other)
        == (neighbors[term].holds(other)
          and other != @leader
          and not neighbors[@leader].holds(other))
    }
}

pub type Crowds { pub readonly leaders: Frozen<Leaders>, followers: List<Follower?> }

pub spec fn Crowds.are_for(self, neighbors: [TermList]) -> Bool {
  opaque
  every term, each in @followers {
    if each is some(follower) { follower.covers(neighbors, term) }
  }
}

pub fn Crowds.new(take leaders: Frozen<Leaders>, neighbors: [TermList]) -> Crowds {
  proved require every each in neighbors { each.fits(neighbors.size) }
  claim result.are_for(neighbors)

  followers = parallel.filled_by(leaders.of_term.size, term => {
    follow(neighbors, term, try leaders.of_term[term])
  })

  Crowds { leaders, followers }
}

// Returns none unless the leader has half of the term's neighbors.
fn follow(neighbors: [TermList], term: Size, leader: u32) -> Follower? {
  proved require every each in neighbors { each.fits(neighbors.size) }
  claim if result is some(follower) { follower.covers(neighbors, term) }

  (ours, theirs) = (neighbors[term], neighbors[leader])
  rest = ours.list().filter(other => other != leader and not theirs.has(other))
  if 2 * rest.size >= ours.count() { return none }
  Follower { leader, rest: TermList.of(copy rest, neighbors.size) }
}

fn Crowds.follower(self, term: u32) -> read Follower? {
  if @followers.get(term) is some(some(follower)) { follower } else { none }
}

// Returns the leaders that so many of these terms follow that it pays to take each crowd as a
// whole. That means going through a long list, to spare each follower a pass over a bitmap.
fn leaders_among(graph: Graph, source: Source, terms: [u32]) -> Set<u32> {
  if graph.crowds.followers.is_empty() { return Set() }

  var counts = Map<u32, Int>()
  for term in terms {
    if graph.crowds.follower(term) is some(follower) { counts.increment(follower.leader) }
  }

  least = smallest_crowd * (1 + 2 * source.neighbors.size / graph.heaviest_in_word.size)
  Set.of(counts.keys().filter(leader => counts[leader] >= least))
}

// Returns how the term differs from its leader, if that's one of these.
fn following(graph: Graph, term: u32, leaders: Set<u32>) -> read Follower? {
  from graph
  claim if result is some(follower) {
    leaders.has(follower.leader) and follower.covers(graph.neighbors, term)
  }

  follower = try graph.crowds.follower(term)
  if leaders.has(follower.leader) { follower } else { none }
}

// Returns the terms in `start..end` that are neighbors of `needed` of the bridges, and perhaps
// others.
pub fn well_bridged(
  graph: Graph,
  source: Source,
  bridges: [u32],
  needed: Size,
  start: Size,
  end: Size,
) -> List<u32> {
  proved require end <= graph.neighbors.size
    and every bridge in bridges { bridge < graph.neighbors.size }
  claim ascends(result) and every term in result { start <= term < end }
  claim every term in start..end {
    if graph.count_with_neighbor(bridges, term) >= needed { is_in(result, term) }
  }

  // A leader and its neighbors are all taken, so its followers needn't vote for them.
  leaders = leaders_among(graph, source, bridges)
  found = census.frequent(voters(graph, bridges, leaders), needed, start, end)
  if leaders.is_empty() { return found }

  with_neighbors(found, graph, leaders.keys(), start, end)
}

// Returns a list for each bridge to vote with. A follower of one of the leaders only has its rest.
fn voters(graph: Graph, bridges: [u32], leaders: Set<u32>) -> List<read TermList> {
  from graph
  proved require every bridge in bridges { bridge < graph.neighbors.size }
  claim are_voters(result, graph, bridges, leaders)

  var lists = List<read TermList>()
  lists.reserve(bridges.size)
  for done, bridge in bridges {
    invariant are_voters(lists, graph, bridges[..done], leaders)

    if following(graph, bridge, leaders) is some(follower) {
      if follower.rest.count() > 0 { lists.push(follower.rest) }
    } else {
      lists.push(graph.neighbors[bridge])
    }
  }

  lists
}

// Returns, in order, those of the terms, the leaders and their neighbors that are in `start..end`.
fn with_neighbors(
  take terms: List<u32>,
  graph: Graph,
  leaders: [u32],
  start: Size,
  end: Size,
) -> List<u32> {
  claim ascends(result) and every term in result { start <= term < end }
  claim every term: u32 {
    if start <= term < end and ((old terms).has(term) or is_one_or_neighbor(graph, leaders, term)) {
      result.has(term)
    }
  }

  for done, leader in leaders {
    invariant every term: u32 {
      if (old terms).has(term) or is_one_or_neighbor(graph, leaders[..done], term) {
        terms.has(term)
      }
    }

    terms.push(leader)
    terms.append(graph.neighbors[leader].list())
  }

  terms.retain(term => start <= term < end)
  numbers.sort_u32s(edit terms)
  terms.dedup()
  terms
}

// A follower can only do better than its leader by the rest of its neighbors. So this scores each
// leader once, and leaves out the followers that would still fall short of the bar.
pub fn without_weak_followers(
  graph: Graph,
  source: Source,
  take terms: List<u32>,
  bar: Bar,
) -> List<u32> {
  proved require source.is_for(graph, source.term) and ascends(terms)
  claim ascends(result) and every term in result { (old terms).has(term) }
  claim every term in old terms {
    if clears(graph, source.term, term, bar) { result.has(term) }
  }

  leaders = leaders_among(graph, source, terms)
  if leaders.is_empty() { return terms }

  strong_enough(graph, source, terms, leaders, bar)
}

// This is right for any leaders. It's apart from their choice for a caller's release, whose search
// would otherwise go through that too.
fn strong_enough(
  graph: Graph,
  source: Source,
  terms: [u32],
  leaders: Set<u32>,
  bar: Bar,
) -> List<u32> {
  proved require source.is_for(graph, source.term) and ascends(terms)
  claim ascends(result) and every term in result { terms.has(term) }
  claim every term in terms {
    if clears(graph, source.term, term, bar) { result.has(term) }
  }

  links = leaders.keys().map(leader => source.link(graph, leader))
  terms.filter(term => {
    follower = following(graph, term, leaders) else return true
    if follower.rest.count() * words_per_lookup > graph.heaviest_in_word.size { return true }

    led = links[leaders.position(follower.leader) else panic("it's one of them")]
    follower_could_clear(graph, source, term, follower, led, bar)
  })
}

// `led` is the source's link with the follower's leader.
fn follower_could_clear(
  graph: Graph,
  source: Source,
  term: u32,
  follower: Follower,
  led: Link,
  bar: Bar,
) -> Bool {
  proved require source.is_for(graph, source.term)
    and follower.covers(graph.neighbors, term)
    and led == link_of(graph, source.term, follower.leader)
  claim result or not clears(graph, source.term, term, bar)

  ours = graph.neighbors[source.term]
  var most = Tally { count: led.bridge_count, weight: led.score }
  if ours.has(follower.leader) {
    most = Tally { count: most.count + 1, weight: most.weight + graph.weights[follower.leader] }
  }

  rest = follower.rest.list()
  proof leader_is_a_bound(graph, source.term, term, follower, rest)
  most.weight + rest.sum(other => if ours.has(other) { Int(graph.weights[other]) } else { 0 })
      >= bar.score
    and most.count + rest.count(other => ours.has(other)) >= bar.bridge_count
}
