part of graph

spec fn are_kept(
  neighbors: [TermList],
  supported: [TermList],
  roles: [Role],
  catalog: Catalog,
  chosen: Focus,
) -> Bool {
  neighbors.size == supported.size == roles.size and every term, each in neighbors {
    each.fits(supported.size) and every other, role in roles {
      each.holds(other)
        == (supported[term].holds(other)
          and role != :ignored
          and sides.is_firm_in(catalog, chosen, term, other))
    }
  }
}

// This is a lemma of its own for a caller's release.
proof fn default_keeps_all(met: Meetings, roles: [Role], catalog: Catalog) {
  require met.are_of(catalog), focus.are_roles(roles, Focus {}, catalog)
  claim are_kept(met.supported, met.supported, roles, catalog, Focus {})

  // Kept for a caller's release, whose search may not find these.
  prove every role in roles { role != :ignored }
  prove every term in 0..roles.size {
    every other in 0..roles.size {
      if catalog.is_supported(term, other) { sides.is_firm_in(catalog, Focus {}, term, other) }
    }
  }
}

proof fn kept_are_lists(
  neighbors: [TermList],
  met: Meetings,
  roles: [Role],
  catalog: Catalog,
  chosen: Focus,
) {
  require met.are_of(catalog), are_kept(neighbors, met.supported, roles, catalog, chosen)
  claim are_lists(met, neighbors, roles)

  prove every term in 0..neighbors.size {
    every other in 0..neighbors.size {
      met.supported[term].holds(other) == met.supported[other].holds(term)
        and met.hold(term, other) == met.hold(other, term)
        and sides.is_firm_in(catalog, chosen, term, other)
          == sides.is_firm_in(catalog, chosen, other, term)
    }
  } by {
    sides.sides_are_mutual(catalog, chosen, term, other)
  }
}

spec fn are_heaviest(heaviest_in_word: [u16], weights: [u16]) -> Bool {
  heaviest_in_word.size == bitmap.words_for(weights.size)
    and every term, weight in weights { weight <= rough_weight(heaviest_in_word, term) }
}

// What one of these neighbors counts for in their reach.
spec fn share_of(each: TermList, weights: [u16], heaviest_in_word: [u16], term: Int) -> Int {
  if not each.holds(term) { return 0 }
  if each is :dense(_) { rough_weight(heaviest_in_word, term) } else { weights.get(term) else 0 }
}

spec fn reach_of(each: TermList, weights: [u16], heaviest_in_word: [u16]) -> Int {
  opaque
  range_list(0, weights.size).sum(term => share_of(each, weights, heaviest_in_word, term))
}

proof fn reach_is_summed(each: TermList, weights: [u16], heaviest_in_word: [u16]) {
  require each.fits(weights.size)

  spec reach = reach_of(each, weights, heaviest_in_word)
  claim if each is :sparse(terms) { reach == terms.sum(term => Int(weights[term])) }
  claim if each is :dense(bits) {
    reach == range_list(0, 64 * bits.words.size).sum(term => if bitmap.is_set(bits.words, term) {
      rough_weight(heaviest_in_word, term)
    } else {
      0
    })
  }

  if each is :sparse(terms) {
    ascending.sum_over_range(
      terms,
      weights.size,
      term => weights.get(term) else 0,
      term => share_of(each, weights, heaviest_in_word, term),
    )
  }

  if each is :dense(bits) {
    ascending.sum_ends_early(
      weights.size,
      64 * bits.words.size,
      term => share_of(each, weights, heaviest_in_word, term),
    )
  }
}

spec fn are_most_from(most_from: [Tally], neighbors: [TermList], reach: [Int]) -> Bool {
  most_from.size == neighbors.size
    and reach.size == neighbors.size
    and every term, most in most_from {
      every later in term..reach.size {
        most.weight >= reach[later] and most.count >= neighbors[later].size()
      }
    }
}

// A pair's order doesn't matter, and each of its bridges is worth something.
pub proof fn scores_are_fair(graph: Graph, first: Int, second: Int) {
  claim graph.score(first, second) == graph.score(second, first)
  claim graph.bridge_count(first, second) == graph.bridge_count(second, first)
  claim graph.score(first, second) >= graph.bridge_count(first, second)

  unfold graph.bridge_count(second, first)
}

// No pair has more than either of its terms.
pub proof fn reach_is_a_bound(graph: Graph, term: Int, other: Int) {
  require 0 <= term < graph.neighbors.size
  claim graph.score(term, other) <= graph.reach[term]
    and graph.bridge_count(term, other) <= graph.neighbors[term].size()

  term_list.size_is_counted(graph.neighbors[term], graph.neighbors.size)
  unfold graph.score(term, other)
  unfold graph.bridge_count(term, other)
  unfold reach_of(graph.neighbors[term], graph.weights, graph.heaviest_in_word)
}

// How much too high it is to count a term as the heaviest in its word.
pub spec fn Graph.excess_of(self, term: Int) -> Int {
  rough_weight(@heaviest_in_word, term) - @weight(term)
}

// The same for all of a pair's bridges below `end`.
pub spec fn Graph.excess_below(self, first: Int, second: Int, end: Int) -> Int {
  range_list(0, end).sum(term => if @is_bridge(term, first, second) { @excess_of(term) } else { 0 })
}

pub proof fn excess_grows(graph: Graph, first: Int, second: Int, end: Int, later_end: Int) {
  require 0 <= end <= later_end
  decreases later_end
  claim graph.excess_below(first, second, end) <= graph.excess_below(first, second, later_end)

  if end < later_end { excess_grows(graph, first, second, end, later_end - 1) }
}

// Between two bitmaps, a pair has what one term has, less what the other lacks of that.
pub proof fn shortfall_is_exact(graph: Graph, term: Int, other: Int, ours: Bitmap, theirs: Bitmap) {
  require 0 <= term < graph.neighbors.size, 0 <= other < graph.neighbors.size
  require graph.neighbors[term] == :dense(ours), graph.neighbors[other] == :dense(theirs)

  spec end = 64 * ours.words.size
  claim graph.bridge_count(term, other) == ours.size - ours.count_missing(theirs)
  claim graph.score(term, other)
    == graph.reach[term]
      - ours.weigh_missing(theirs, graph.heaviest_in_word)
      - graph.excess_below(term, other, end)

  sums_go_on(graph, term, other, end)
  reach_is_summed(graph.neighbors[term], graph.weights, graph.heaviest_in_word)
  bits_add_up(graph, term, other, ours.words, theirs.words, end)
}

// There are no bridges past the last term.
proof fn sums_go_on(graph: Graph, first: Int, second: Int, end: Int) {
  require end >= graph.neighbors.size
  claim graph.bridge_count(first, second)
    == range_list(0, end).sum(term => Int(graph.is_bridge(term, first, second)))
  claim graph.score(first, second)
    == range_list(0, end)
      .sum(term => if graph.is_bridge(term, first, second) { graph.weight(term) } else { 0 })

  count = graph.neighbors.size
  ascending.sum_ends_early(count, end, term => Int(graph.is_bridge(term, first, second)))
  ascending.sum_ends_early(count, end, term => if graph.is_bridge(term, first, second) {
    graph.weight(term)
  } else {
    0
  })
}

// Each of our terms is either a bridge or missing from theirs.
proof fn bits_add_up(graph: Graph, first: Int, second: Int, ours: [u64], theirs: [u64], end: Int) {
  require end >= 0,
    every term in 0..end {
      graph.is_bridge(term, first, second) == (is_set(ours, term) and is_set(theirs, term))
    }

  spec terms = range_list(0, end)
  spec heaviest = graph.heaviest_in_word

  decreases end

  claim terms.sum(term => Int(is_set(ours, term)))
    == terms.sum(term => Int(graph.is_bridge(term, first, second)))
      + terms.sum(term => Int(is_set(ours, term) and not is_set(theirs, term)))
  claim terms.sum(term => if is_set(ours, term) { rough_weight(heaviest, term) } else { 0 })
    == terms.sum(term => if graph.is_bridge(term, first, second) { graph.weight(term) } else { 0 })
      + graph.excess_below(first, second, end)
      + terms.sum(term => if is_set(ours, term) and not is_set(theirs, term) {
        rough_weight(heaviest, term)
      } else {
        0
      })

  if end > 0 { bits_add_up(graph, first, second, ours, theirs, end - 1) }
}
