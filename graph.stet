// Which terms have shared a paper, and what each is worth as a bridge.
import parallel
import ./bitmap { Tally }
import ./catalog { Catalog }
import ./digest { Digest }
import ./meetings
import ./neighbors { Neighbors }
import ./tagging { Tagging }

pub type Graph {
  // The other terms that share a paper with each term.
  pub readonly neighbors: List<Neighbors>,

  // A higher term never weighs less. So the last term in a bitmap's word is its heaviest.
  pub readonly weights: List<u16>,
  pub readonly heaviest_in_word: List<u16>,

  // The total weight of each term's neighbors, where those in a bitmap count as the heaviest in
  // their word. No pair that has the term can score more.
  pub readonly reach: List<Int>,

  // The most that any term from this one on has.
  most_from: List<Tally>,
}
  claim every each in @neighbors { each.fits(@neighbors.size) }

// Whether each term's neighbors are just the others that the catalog lists a paper under too.
pub spec fn Graph.is_of(self, catalog: Catalog) -> Bool {
  @neighbors.size == catalog.papers.size
    and every term, each in @neighbors { meetings.are_neighbors(each, catalog, term) }
}

pub fn Graph.new(catalog: Catalog, take tagging: Tagging) -> Graph {
  proved require catalog.inverts(tagging)
  claim result.is_of(catalog)

  spec digested = tagging
  digest = Digest(tagging, catalog.term_of_slot)
  proof meetings.digest_is_right(catalog, digest, digested)
  neighbors = meetings.neighbors_of_all(catalog, digest)
  weights = catalog.papers.map(papers => bridge_weight(papers.size, catalog.paper_count))
  heaviest_in_word = List.filled_by(bitmap.words_for(weights.size), word => {
    weights[min(64 * word + 63, weights.size - 1)]
  })

  reach = parallel.map(neighbors, each => match each {
    :sparse(terms) => terms.sum(term => Int(weights[term]))
    :dense(bits) => bits.total(heaviest_in_word)
  })

  most_from = most_from_each(neighbors, reach)
  Graph { neighbors, weights, heaviest_in_word, reach, most_from }
}

// No term from the result on has both this much reach and this many neighbors.
pub fn Graph.end_of_terms_with(self, reach: Int, neighbor_count: Int) -> Size {
  @most_from.partition_point(most => most.weight >= reach and most.count >= neighbor_count)
}

fn most_from_each(neighbors: [Neighbors], reach: [Int]) -> List<Tally> {
  var most = Tally { count: 0, weight: 0 }, all = List.filled(reach.size, most)
  for term in reverse 0..reach.size {
    most = Tally {
      count: max(most.count, neighbors[term].count()),
      weight: max(most.weight, reach[term]),
    }

    all[term] = most
  }

  all
}

// The information in a term, in thousandths of a bit. A term on half of the papers is worth about
// 1,000, and one on all of them next to nothing. It's an integer so that sums come out the same in
// any order.
fn bridge_weight(papers_with_term: Size, all_papers: Size) -> u16 {
  require 1 <= papers_with_term <= all_papers <= 1 << 32

  bits = (F64(all_papers + 1) / F64(papers_with_term)).log2()
  u16((1000.0 * bits).ceil().to_int() else panic("the logarithm of a positive number is finite"))
}
