// Which terms have shared a paper, and what each is worth as a bridge.
//
// A `term` here is a number. The term with the most papers is 0, and names settle ties, so the
// numbers don't depend on the order in which papers arrived. A `slot` is the number that Records
// gave the same term.
import parallel
import sorted/numbers
import ./bitmap { Tally }
import ./neighbors { Neighbors }
import ./records { Records }

// Enough parts to keep all cores busy, and few enough that each can afford a table of every term.
const part_count = 64

// How many papers ahead to ask for memory, since a term's papers are scattered.
const lookahead = 8

pub type Graph {
  pub readonly slot_of_term: List<u32>,
  pub readonly term_of_slot: List<u32>,

  // The other terms that share a paper with each term.
  pub readonly neighbors: List<Neighbors>,

  // A higher term never weighs less. So the first term in a bitmap's word is its lightest.
  pub readonly weights: List<u16>,
  pub readonly lightest_in_word: List<u16>,

  // The total weight of each term's neighbors. No pair that has the term can score more.
  pub readonly reach: List<Int>,

  // The most that any term from this one on has.
  most_from: List<Tally>,
}

pub fn Graph.new(records: Records) -> Graph {
  by_term = records.papers_by_term
  var slot_of_term = List.filled_by(by_term.size, slot => u32(slot))
  slot_of_term.sort_by(slot => (-by_term.value_at(slot).size, by_term.key_at(slot)[..]))

  var term_of_slot = List.filled(by_term.size, u32(0))
  for term, slot in slot_of_term { term_of_slot[slot] = u32(term) }

  paper_counts: List<Size> = slot_of_term.map(slot => by_term.value_at(slot).size)
  var neighbors = List.filled(by_term.size, Neighbors.sparse([]))
  bounds = even_bounds(paper_counts)
  parallel.parts(edit neighbors, bounds, (part, edit lists) => {
    var is_seen = List.filled(by_term.size, false)
    for k, edit list in lists {
      slot = slot_of_term[bounds[part] + k]
      var beside = slots_beside(records, slot, edit is_seen).map(other => term_of_slot[other])
      numbers.sort_u32s(edit beside)
      list = Neighbors.of(beside, by_term.size)
    }
  })

  weights = paper_counts.map(count => bridge_weight(count, records.citations.size))
  reach = parallel.map(neighbors, each => each.list().sum(term => Int(weights[term])))
  lightest_in_word = List.filled_by(bitmap.words_for(weights.size), word => {
    weights[min(64 * word, weights.size - 1)]
  })

  most_from = most_from_each(neighbors, reach)
  Graph { slot_of_term, term_of_slot, neighbors, weights, lightest_in_word, reach, most_from }
}

// No term from the result on has both this much reach and this many neighbors.
pub fn Graph.end_of_terms_with(self, reach: Int, neighbor_count: Int) -> Size {
  @most_from.partition_point(most => most.weight >= reach and most.count >= neighbor_count)
}

fn most_from_each(neighbors: [Neighbors], reach: [Int]) -> List<Tally> {
  var most = Tally { count: 0, weight: 0 }, all = List.filled(reach.size, most)
  for term in reverse 0..reach.size {
    most = Tally {
      count: max(most.count, neighbors[term].count()),
      weight: max(most.weight, reach[term]),
    }

    all[term] = most
  }

  all
}

// The information in a term, in thousandths of a bit. A term on half of the papers is worth about
// 1,000, and one on all of them next to nothing. It's an integer so that sums come out the same in
// any order.
fn bridge_weight(papers_with_term: Size, all_papers: Size) -> u16 {
  require 1 <= papers_with_term <= all_papers <= 1 << 32

  bits = (F64(all_papers + 1) / F64(papers_with_term)).log2()
  u16((1000.0 * bits).ceil().to_int() else panic("the logarithm of a positive number is finite"))
}

// Cuts the terms into runs that have about the same number of papers.
fn even_bounds(paper_counts: [Size]) -> List<Int> {
  share = paper_counts.sum().ceil_div(part_count)
  var bounds: List<Int> = [0], filled = 0
  for term, count in paper_counts {
    filled += count
    if filled >= share or term == paper_counts.size - 1 {
      bounds.push(term + 1)
      filled = 0
    }
  }

  bounds
}

// Returns the other slots on this slot's papers, once each. `is_seen` starts and ends all false.
fn slots_beside(records: Records, slot: u32, edit is_seen: [Bool]) -> List<u32> {
  papers = records.papers_of(slot)
  var found = List<u32>()
  is_seen[slot] = true
  for at, paper in papers {
    if papers.get(at + 2 * lookahead) is some(far) { records.tag_starts.prefetch(far) }
    if papers.get(at + lookahead) is some(near) { records.tags.prefetch(records.tag_starts[near]) }

    for other in records.terms_of(paper) {
      if not is_seen[other] {
        is_seen[other] = true
        found.push(other)
      }
    }
  }

  is_seen[slot] = false
  for other in found { is_seen[other] = false }
  found
}
