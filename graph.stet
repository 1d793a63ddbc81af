// Which terms have met, which are neighbors, and what each is worth as a bridge. CONTRIBUTING.md
// says what those words mean.
import parallel
import ./ascending
import ./bitmap { Bitmap, is_set, rough_weight }
import ./catalog { Catalog }
import ./crowds { Crowds, Leaders }
import ./focus { Focus, Role }
import ./meetings { Meetings }
import ./sides
import ./tagging { Tagging }
import ./tally { Tally }
import ./term_list { TermList }

part proofs/graph

// How many words of a bitmap a pair's ceiling takes the exact weights of.
const most_steep_words = 8

pub type Graph {
  // The other terms that each term has met. No focus changes these.
  pub readonly met: Meetings,

  // Each term's neighbors. If the focus drops no side, these are the very lists of `met.supported`.
  pub readonly neighbors: Frozen<List<TermList>>,

  // What the focus lets each term be.
  pub readonly roles: List<Role>,

  // A higher term never weighs less. So the last term in a bitmap's word is its heaviest.
  pub readonly weights: List<u16>,
  pub readonly heaviest_in_word: List<u16>,

  // The few words whose terms differ most in weight, in order. The commonest terms are usually in
  // these. Where most pairs tie, there are few weights, and no other word has two.
  pub readonly steep_words: List<u32>,

  // The total weight of each term's neighbors, where those in a bitmap count as the heaviest in
  // their word. No pair that has the term can score more.
  pub readonly reach: List<Int>,

  // The most that any term from this one on has.
  most_from: List<Tally>,

  pub readonly crowds: Crowds,
}
  claim are_lists(@met, @neighbors, @roles)
  claim @neighbors.size <= 1 << 32
    and @weights.size == @neighbors.size
    and @reach.size == @neighbors.size
  claim are_rising(@weights) and are_heaviest(@heaviest_in_word, @weights)
  claim ascending.ascends(@steep_words) and every word in @steep_words { 64 * word < @weights.size }
  claim every term, each in @neighbors {
    @reach[term] == reach_of(each, @weights, @heaviest_in_word)
  }
  claim are_most_from(@most_from, @neighbors, @reach)
  claim @crowds.are_for(@neighbors)

// Every list is mutual, except that an ignored term has neighbors without being one.
spec fn are_lists(met: Meetings, neighbors: [TermList], roles: [Role]) -> Bool {
  met.fit(neighbors.size)
    and roles.size == neighbors.size
    and (every each in neighbors { each.fits(neighbors.size) })
    and every term, each in neighbors {
      every other, theirs in neighbors {
        met.hold(term, other) == met.hold(other, term)
          and if roles[other] == :ignored {
            not each.holds(other)
          } else {
            roles[term] == :ignored or each.holds(other) == theirs.holds(term)
          }
      }
    }
}

pub spec fn Graph.have_met(self, term: Int, other: Int) -> Bool { @met.hold(term, other) }

pub spec fn Graph.is_wanted(self, term: Int) -> Bool {
  0 <= term < @roles.size and @roles[term] == :wanted
}

pub spec fn Graph.has_neighbor(self, term: Int, other: Int) -> Bool {
  0 <= term < @neighbors.size and @neighbors[term].holds(other)
}

// How many of the terms have the other as a neighbor.
pub spec fn Graph.count_with_neighbor(self, terms: [u32], other: Int) -> Int {
  terms.count(term => @has_neighbor(term, other))
}

pub spec fn Graph.is_bridge(self, term: Int, first: Int, second: Int) -> Bool {
  @has_neighbor(first, term) and @has_neighbor(second, term)
}

pub spec fn Graph.weight(self, term: Int) -> Int { @weights.get(term) else 0 }

// How many bridges a pair has, and their total weight.
pub spec fn Graph.bridge_count(self, first: Int, second: Int) -> Int {
  opaque

  claim 0 <= result <= @neighbors.size

  range_list(0, @neighbors.size).sum(term => Int(@is_bridge(term, first, second)))
}

pub spec fn Graph.score(self, first: Int, second: Int) -> Int {
  opaque

  claim 0 <= result <= 65_535 * @neighbors.size

  range_list(0, @neighbors.size)
    .sum(term => if @is_bridge(term, first, second) { @weight(term) } else { 0 })
}

// No weight is 0, and none is less than one before it.
pub spec fn are_rising(weights: [u16]) -> Bool {
  every later, weight in weights {
    weight >= 1 and every term in 0..later { weights[term] <= weight }
  }
}

// Whether each term has met just the others that the catalog lists a paper under too, and its
// neighbors are just those of them whose sides are supported, and kept by the focus.
pub spec fn Graph.is_of(self, catalog: Catalog, chosen: Focus) -> Bool {
  @met.are_of(catalog)
    and focus.are_roles(@roles, chosen, catalog)
    and are_kept(@neighbors, @met.supported, @roles, catalog, chosen)
}

pub fn Graph.new(catalog: Catalog, take tagging: Tagging) -> Graph {
  proved require catalog.inverts(tagging)
  claim result.is_of(catalog, Focus {})

  leaders = Frozen.of(Leaders(catalog, tagging))
  met = Meetings(catalog, tagging)
  weights = catalog.papers.map(papers => bridge_weight(papers.size, catalog.paper_count))
  if not rises(weights) {
    panic("a rarer term weighs no less, and every term weighs something")
  }

  roles = focus.roles(Focus {}, catalog)
  proof default_keeps_all(met, roles, catalog)
  proof kept_are_lists(met.supported, met, roles, catalog, Focus {})
  with_bounds(met, met.supported, roles, weights, leaders)
}

// Returns the graph of the same catalog under another focus.
pub fn Graph.with_focus(self, catalog: Catalog, chosen: Focus) -> Graph {
  proved require @met.are_of(catalog)
  claim result.is_of(catalog, chosen) and result.weights == @weights

  roles = focus.roles(chosen, catalog)
  var neighbors = @met.supported
  if not focus.takes_any_side(chosen) {
    neighbors = Frozen.of(sides.firm(catalog, @met.supported, chosen))
  }

  if roles.has(:ignored) {
    neighbors = Frozen.of(sides.without_ignored(neighbors, roles))
  }

  proof kept_are_lists(neighbors, @met, roles, catalog, chosen)
  with_bounds(@met, neighbors, roles, @weights, @crowds.leaders)
}

fn with_bounds(
  take met: Meetings,
  take neighbors: Frozen<List<TermList>>,
  take roles: List<Role>,
  take weights: List<u16>,
  take leaders: Frozen<Leaders>,
) -> Graph {
  proved require are_lists(met, neighbors, roles)
    and weights.size == neighbors.size <= 1 << 32
    and are_rising(weights)
  claim identical(result.met, old met) and identical(result.neighbors, old neighbors)
  claim result.roles == old roles and result.weights == old weights

  heaviest_in_word = List.filled_by(bitmap.words_for(weights.size), word => {
    weights[min(64 * word + 63, weights.size - 1)]
  })

  reach = parallel.map(neighbors, each => total_weight(each, weights, heaviest_in_word))
  most_from = most_from_each(neighbors, reach)
  steep_words = steepest(weights)
  crowds = Crowds(leaders, neighbors)
  Graph { met, neighbors, roles, weights, heaviest_in_word, steep_words, reach, most_from, crowds }
}

fn steepest(weights: [u16]) -> List<u32> {
  claim ascending.ascends(result) and every word in result { 64 * word < weights.size }

  spreads = weights.chunks(64).map(word => Int(word[word.size - 1]) - word[0])
  words = List.filled_by(weights.size.ceil_div(64), word => u32(word))
  best = words.sorted_by(word => -spreads[word]).first_items(most_steep_words).map(word => word)
  words.filter(word => spreads[word] > 0 and best.has(word))
}

// Whether the focus lets the term be suggested.
pub fn Graph.wants(self, term: u32) -> Bool {
  claim result == @is_wanted(term)

  @roles[term] == :wanted
}

// The ranking's bounds rest on this, and a proof can't follow the logarithm.
fn rises(weights: [u16]) -> Bool {
  claim result == are_rising(weights)

  not weights.has(0) and weights.is_sorted()
}

fn total_weight(each: TermList, weights: [u16], heaviest_in_word: [u16]) -> Int {
  claim if each.fits(weights.size) { result == reach_of(each, weights, heaviest_in_word) }

  proof if each.fits(weights.size) { reach_is_summed(each, weights, heaviest_in_word) }
  match each {
    :sparse(terms) => terms.sum(term => Int(weights[term]))
    :dense(bits) => bits.total(heaviest_in_word)
  }
}

// No term from the result on has both this much reach and this many neighbors.
pub fn Graph.end_of_terms_with(self, reach: Int, neighbor_count: Int) -> Size {
  claim result <= @neighbors.size
  claim every term in result..@neighbors.size {
    @reach[term] < reach or @neighbors[term].size() < neighbor_count
  }

  end = @most_from.partition_point(most => most.weight >= reach and most.count >= neighbor_count)
  prove if end < @most_from.size {
    @most_from[end].weight < reach or @most_from[end].count < neighbor_count
  }

  end
}

fn most_from_each(neighbors: [TermList], reach: [Int]) -> List<Tally> {
  proved require reach.size == neighbors.size
  claim are_most_from(result, neighbors, reach)

  var most = Tally { count: 0, weight: 0 }, all = List.filled(reach.size, most)
  for term in reverse 0..reach.size {
    invariant every later in term..reach.size {
      most.weight >= reach[later] and most.count >= neighbors[later].size()
    }

    most = Tally {
      count: max(most.count, neighbors[term].count()),
      weight: max(most.weight, reach[term]),
    }

    all[term] = most
  }

  all
}

// The information in a term, in thousandths of a bit. A term on half of the papers is worth about
// 1,000, and one on all of them next to nothing. It's an integer so that sums come out the same in
// any order.
fn bridge_weight(papers_with_term: Size, all_papers: Size) -> u16 {
  require 1 <= papers_with_term <= all_papers <= 1 << 32

  bits = (F64(all_papers + 1) / F64(papers_with_term)).log2()
  u16((1000.0 * bits).ceil().to_int() else panic("the logarithm of a positive number is finite"))
}
