// The terms of large papers, and what a search for the best pairs can skip among them.
//
// All the terms of a paper have met, so none can be suggested for another. Yet a search from each
// of them would read every other's list, which takes the cube of their number.
import parallel
import ./catalog { Catalog }
import ./meetings { Meetings }
import ./neighbors { Neighbors }
import ./tagging { Tagging }

// A paper with fewer tags isn't worth treating apart.
const smallest_crowd = 64

// A term's largest paper.
pub data Home { paper: u32, size: Size }

// Each term's home, if that's large. The list is empty if no paper is.
pub type Homes { of_term: List<Home?> }

pub spec fn Homes.are_of(self, catalog: Catalog) -> Bool {
  every term, home in @of_term {
    term < catalog.papers.size and if home is some(large) { catalog.papers[term].has(large.paper) }
  }
}

pub fn Homes.new(catalog: Catalog, tagging: Tagging) -> Homes {
  claim result.are_of(catalog)

  if tagging.largest_size() < smallest_crowd { return Homes { of_term: [] } }

  of_term =
    parallel.filled_by(catalog.term_count(), term => home_among(catalog.papers[term], tagging))
  Homes { of_term }
}

fn home_among(papers: [u32], tagging: Tagging) -> Home? {
  claim if result is some(home) { papers.has(home.paper) }

  paper = try papers.max_by(each => tagging.size_of(each))
  size = tagging.size_of(paper)
  if size < smallest_crowd { none } else { Home { paper, size } }
}

pub fn Homes.is_empty(self) -> Bool { @of_term.is_empty() }

pub fn Homes.get(self, term: Int) -> Home? { try @of_term.get(term) }

fn Homes.are_shared(self, term: Int, other: Int) -> Bool {
  @get(term) is some(ours) and @get(other) is some(theirs) and ours.paper == theirs.paper
}

pub type Crowds {
  pub readonly homes: Frozen<Homes>,

  // A term's neighbors that have another home or none, where that might leave out half of them.
  outside: List<Neighbors?>,
}

pub spec fn Crowds.are_for(self, met: Meetings, neighbors: [Neighbors]) -> Bool {
  opaque
  every term in 0..neighbors.size {
    (every other in 0..neighbors.size {
      if other != term and @homes.are_shared(term, other) { met.hold(term, other) }
    }) and if @outside.get(term) is some(some(list)) { are_outside(list, neighbors, @homes, term) }
  }
}

spec fn are_outside(list: Neighbors, neighbors: [Neighbors], homes: Homes, term: Int) -> Bool {
  0 <= term < neighbors.size and list.fits(neighbors.size) and every other in 0..neighbors.size {
    list.holds(other) == (neighbors[term].holds(other) and not homes.are_shared(term, other))
  }
}

pub fn Crowds.new(
  take homes: Frozen<Homes>,
  catalog: Catalog,
  met: ProofOnly<Meetings>,
  neighbors: [Neighbors],
) -> Crowds {
  proved require homes.are_of(catalog) and met.are_of(catalog)
  proved require neighbors.size == catalog.papers.size
    and every each in neighbors { each.fits(neighbors.size) }
  claim identical(result.homes, old homes) and result.are_for(met, neighbors)

  outside = parallel.filled_by(homes.of_term.size, term => outside_of(neighbors, homes, term))
  Crowds { homes, outside }
}

fn outside_of(neighbors: [Neighbors], homes: Homes, term: Size) -> Neighbors? {
  proved require term < neighbors.size and neighbors[term].fits(neighbors.size)
  claim if result is some(list) { are_outside(list, neighbors, homes, term) }

  home = try homes.get(term)
  if neighbors[term].count() > 2 * home.size { return none }

  others = neighbors[term].list().filter(other => not homes.are_shared(term, other))
  Neighbors.of(others, neighbors.size)
}

// Returns the bridge's neighbors, but perhaps not those that the term has met.
pub fn Crowds.leads(self, neighbors: [Neighbors], term: u32, bridge: u32) -> read Neighbors {
  if @homes.are_shared(term, bridge) and @outside[bridge] is some(list) { return list }
  neighbors[bridge]
}
