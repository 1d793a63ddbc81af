// The terms that have the same large papers, which are a crowd.
//
// They have nearly the same long list of neighbors. A search from each term of a paper that read
// every other's list would take the cube of their number. So one term leads each crowd, and a
// search reads its list once, and then just the few other neighbors of each follower.
import parallel
import ./catalog { Catalog }
import ./tagging { Tagging }
import ./term_list { TermList }

// A paper is large if it has this many tags.
const fewest_tags = 64

// A term's crowd takes no notice of papers that are this many times smaller than its largest.
const lopsided = 4

// The leader of each term that follows one. The list is empty if no paper is large. Any choice of
// leaders gives the same answers.
pub type Leaders { of_term: List<u32?> }

pub fn Leaders.new(catalog: Catalog, tagging: Tagging) -> Leaders {
  if tagging.largest_size() < fewest_tags { return Leaders { of_term: [] } }

  large = parallel.map(catalog.papers, papers => large_among(papers, tagging))

  // A crowd's rarest term is likely to have the fewest neighbors of its own.
  var leader_of = Map<List<u32>, u32>(), of_term = List<u32?>.filled(large.size, none)
  for term, papers in reverse large {
    if papers.is_empty() { continue }
    leader = leader_of.get_or_insert(papers, u32(term))
    if leader != term { of_term[term] = leader }
  }

  Leaders { of_term }
}

fn large_among(papers: [u32], tagging: Tagging) -> List<u32> {
  large = papers.filter(paper => tagging.size_of(paper) >= fewest_tags)
  largest = large.map(paper => tagging.size_of(paper)).max() else return []
  large.filter(paper => lopsided * tagging.size_of(paper) > largest)
}

// `rest` has those of the follower's neighbors that are neither its leader nor its leader's.
pub data Follower { leader: u32, rest: TermList }

pub spec fn Follower.covers(self, neighbors: [TermList], term: Int) -> Bool {
  0 <= term < neighbors.size
    and @leader < neighbors.size
    and @rest.fits(neighbors.size)
    and every other in 0..neighbors.size {
      @rest.holds(other)
        == (neighbors[term].holds(other)
          and other != @leader
          and not neighbors[@leader].holds(other))
    }
}

pub type Crowds { pub readonly leaders: Frozen<Leaders>, followers: List<Follower?> }

pub spec fn Crowds.are_for(self, neighbors: [TermList]) -> Bool {
  opaque
  every term, each in @followers {
    if each is some(follower) { follower.covers(neighbors, term) }
  }
}

pub fn Crowds.new(take leaders: Frozen<Leaders>, neighbors: [TermList]) -> Crowds {
  proved require every each in neighbors { each.fits(neighbors.size) }
  claim result.are_for(neighbors)

  followers = parallel.filled_by(leaders.of_term.size, term => {
    follow(neighbors, term, try leaders.of_term[term])
  })

  Crowds { leaders, followers }
}

// Returns none unless the leader has half of the term's neighbors.
fn follow(neighbors: [TermList], term: Size, leader: u32) -> Follower? {
  proved require every each in neighbors { each.fits(neighbors.size) }
  claim if result is some(follower) { follower.covers(neighbors, term) }

  (ours, theirs) = (neighbors[term], neighbors[leader])
  rest = ours.list().filter(other => other != leader and not theirs.has(other))
  if 2 * rest.size >= ours.count() { return none }
  Follower { leader, rest: TermList.of(copy rest, neighbors.size) }
}

pub fn Crowds.follower(self, term: u32) -> read Follower? {
  if @followers.get(term) is some(some(follower)) { follower } else { none }
}

// Returns the leaders that at least this many of the terms follow.
pub fn Crowds.leaders_of(self, terms: [u32], least: Int) -> Set<u32> {
  if @followers.is_empty() { return Set() }

  var counts = Map<u32, Int>()
  for term in terms {
    if @follower(term) is some(follower) { counts.increment(follower.leader) }
  }

  Set.of(counts.keys().filter(leader => counts[leader] >= least))
}
