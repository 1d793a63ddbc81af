// Which terms have shared a paper, and what each is worth as a bridge.
import parallel
import sorted/numbers
import ./bitmap { Bitmap, Tally }
import ./catalog { Catalog }
import ./neighbors { Neighbors }

// Enough parts to keep all cores busy, and few enough that each can afford a table of every term.
const part_count = 64

// How many papers ahead to ask for memory, since a term's papers are scattered.
const lookahead = 12

// Sorting one paper's terms takes about as long as reading this many terms' marks.
const terms_per_sorted_paper = 4096

pub type Graph {
  // The other terms that share a paper with each term.
  pub readonly neighbors: List<Neighbors>,

  // A higher term never weighs less. So the first term in a bitmap's word is its lightest.
  pub readonly weights: List<u16>,
  pub readonly lightest_in_word: List<u16>,

  // The total weight of each term's neighbors. No pair that has the term can score more.
  pub readonly reach: List<Int>,

  // The most that any term from this one on has.
  most_from: List<Tally>,
}

pub fn Graph.new(catalog: Catalog) -> Graph {
  paper_counts: List<Size> = catalog.papers.map(papers => papers.size)
  var neighbors = List.filled(catalog.term_count(), Neighbors.sparse([]))
  bounds = even_bounds(paper_counts)
  parallel.parts(edit neighbors, bounds, (part, edit lists) => {
    var marks = List.filled(64 * bitmap.words_for(catalog.term_count()), u8(0))
    for k, edit list in lists {
      list = neighbors_of(catalog, u32(bounds[part] + k), edit marks)
    }
  })

  weights = paper_counts.map(count => bridge_weight(count, catalog.paper_count()))
  reach = parallel.map(neighbors, each => each.list().sum(term => Int(weights[term])))
  lightest_in_word = List.filled_by(bitmap.words_for(weights.size), word => {
    weights[min(64 * word, weights.size - 1)]
  })

  most_from = most_from_each(neighbors, reach)
  Graph { neighbors, weights, lightest_in_word, reach, most_from }
}

// No term from the result on has both this much reach and this many neighbors.
pub fn Graph.end_of_terms_with(self, reach: Int, neighbor_count: Int) -> Size {
  @most_from.partition_point(most => most.weight >= reach and most.count >= neighbor_count)
}

fn most_from_each(neighbors: [Neighbors], reach: [Int]) -> List<Tally> {
  var most = Tally { count: 0, weight: 0 }, all = List.filled(reach.size, most)
  for term in reverse 0..reach.size {
    most = Tally {
      count: max(most.count, neighbors[term].count()),
      weight: max(most.weight, reach[term]),
    }

    all[term] = most
  }

  all
}

// The information in a term, in thousandths of a bit. A term on half of the papers is worth about
// 1,000, and one on all of them next to nothing. It's an integer so that sums come out the same in
// any order.
fn bridge_weight(papers_with_term: Size, all_papers: Size) -> u16 {
  require 1 <= papers_with_term <= all_papers <= 1 << 32

  bits = (F64(all_papers + 1) / F64(papers_with_term)).log2()
  u16((1000.0 * bits).ceil().to_int() else panic("the logarithm of a positive number is finite"))
}

// Cuts the terms into runs that have about the same number of papers.
fn even_bounds(paper_counts: [Size]) -> List<Int> {
  share = paper_counts.sum().ceil_div(part_count)
  var bounds: List<Int> = [0], filled = 0
  for term, count in paper_counts {
    filled += count
    if filled >= share or term == paper_counts.size - 1 {
      bounds.push(term + 1)
      filled = 0
    }
  }

  bounds
}

// `marks` has a byte for each bit of a bitmap, and starts and ends all zero.
fn neighbors_of(catalog: Catalog, term: u32, edit marks: [u8]) -> Neighbors {
  papers = catalog.papers[term]
  if papers.size < catalog.term_count() / terms_per_sorted_paper {
    var beside = papers.flat_map(paper => copy catalog.terms_of(paper))
    beside.retain(other => other != term)
    numbers.sort_u32s(edit beside)
    beside.dedup()
    beside.shrink_to_fit()
    return Neighbors.of(beside, catalog.term_count())
  }

  mark_terms(catalog.tags, catalog.starts, papers, edit marks)
  marks[term] = 0
  Neighbors.of_bitmap(Bitmap.take_marks(edit marks), catalog.term_count())
}

simd fn mark_terms(tags: [u32], starts: [Size], papers: [u32], edit marks: [u8]) {
  for at, paper in papers {
    if papers.get(at + 2 * lookahead) is some(far) { starts.prefetch(far) }
    if papers.get(at + lookahead) is some(near) {
      tags.prefetch(starts[near])
      tags.prefetch(starts[Int(near) + 1] - 1)
    }

    for term in tags[starts[paper]..starts[Int(paper) + 1]] { marks[term] = 255 }
  }
}
