// Each paper's terms, in the form that's quickest for finding which terms have met.
//
// The plain way is to read the tags of each paper of each term, and nearly every one of those reads
// misses the cache. So the commonest terms, which have the most papers, are all done here in one
// pass over the papers. That pass also packs each paper's other terms into half a line of cache.
import parallel
import ./tagging { Tagging }

// A bit for each of the commonest terms fills an AVX2 vector.
pub const common_count = 256
pub type CommonSet = [u64; 4]
const no_terms: CommonSet = [0; 4]

// The set that has just one term. The last is empty, and stands for any term that isn't common.
const singletons: List<CommonSet> = List.filled_by(common_count + 1, term => singleton(term))

// A cell has a paper's terms that aren't common, padded with common terms, and then a 0. If those
// terms are too many or too high, it has where they start and end in one of the overflow lists, and
// its last lane is that list's number plus 1.
const cell_terms = 15
type Cell = [u16; 16]
pub const narrow_terms = 1 << 16

// Each part needs a table of every term, so it should have at least a paper for each.
const most_parts = 16
const smallest_part = 1 << 14

// How many papers' slots are turned into terms at a time.
const run_size = 16

// How many papers ahead to ask for memory, since a term's papers are scattered.
const lookahead = 24

pub type Digest {
  // The common terms that each term has met. A common term has met itself.
  pub readonly commons: List<CommonSet>,

  cells: List<Cell>,
  overflows: List<List<u32>>,
}

type Part { commons: List<CommonSet>, overflow: List<u32> }

// The tagging is taken so that its memory is free for what's built next.
pub fn Digest.new(take tagging: Tagging, term_of_slot: [u32]) -> Digest {
  var cells: List<Cell> = List.filled(tagging.paper_count(), [0; 16])
  part_count = (cells.size / max(smallest_part, term_of_slot.size)).clamp(1, most_parts)
  bounds: List<Int> = List.filled_by(part_count + 1, part => cells.size * part / part_count)
  var parts = parallel.map_parts(edit cells, bounds, (part, edit ours) => {
    digest_part(tagging, term_of_slot, u16(part), bounds[part], edit ours)
  })

  var commons = parts[0].commons.take()
  commons.parallel_chunks(4096, (first, edit sets) => {
    for part in parts[1..] {
      for at, edit set in sets { add_all(edit set, part.commons[first + at]) }
    }
  })

  var overflows = List<List<u32>>()
  for edit part in parts { overflows.push(part.overflow.take()) }
  Digest { commons, cells, overflows }
}

// Fills the cells of the papers from `first` on. `number` says which part this is.
simd fn digest_part(
  tagging: Tagging,
  term_of_slot: [u32],
  number: u16,
  first: Size,
  edit cells: [Cell],
) -> Part {
  var commons = List.filled(term_of_slot.size, no_terms), overflow = List<u32>()
  var renamed = List<u32>()
  for start in 0..cells.size by run_size {
    starts = tagging.starts[first + start..first + min(start + run_size, cells.size) + 1]
    slots = tagging.tags[starts[0]..starts[starts.size - 1]]
    renamed.grow_to(slots.size, 0)
    for at, edit term in renamed[..slots.size] {
      term = term_of_slot[slots[at]]
      commons.prefetch(term)
    }

    for at in 0..starts.size - 1 {
      terms = renamed[starts[at] - starts[0]..starts[at + 1] - starts[0]]
      (present, fits) = pack(terms, edit cells[start + at])
      for term in terms { add_all(edit commons[term], present) }
      if not fits { spill(terms, number, edit overflow, edit cells[start + at]) }
    }
  }

  Part { commons, overflow }
}

// Returns the common terms, and whether the others all fit in the cell.
inline fn pack(terms: [u32], edit cell: Cell) -> (CommonSet, Bool) {
  sets = singletons[..common_count + 1]
  var present = no_terms, others: Size = 0, all_bits: u32 = 0
  for term in terms {
    add_all(edit present, sets[min(Int(term), common_count)])
    cell[min(others, cell_terms)] = u16.wrap(term)
    others += Int(term >= common_count)
    all_bits |= term
  }

  cell[cell_terms] = 0
  (present, others <= cell_terms and all_bits < narrow_terms)
}

fn spill(terms: [u32], number: u16, edit overflow: List<u32>, edit cell: Cell) {
  put_size(edit cell[..4], overflow.size)
  for term in terms {
    if term >= common_count { overflow.push(term) }
  }

  put_size(edit cell[4..8], overflow.size)
  cell[cell_terms] = number + 1
}

// Visits the papers' terms that aren't common, in no order and with repeats. It also visits the
// cells' padding, so the caller has to ignore common terms.
pub inline fn Digest.each_other_term(self, papers: [u32], visit: fn(u32)) {
  var overflowed = List<[u32]>()
  for paper in papers.first_items(lookahead) { @cells.prefetch(paper) }
  for at, paper in papers {
    if papers.get(at + lookahead) is some(ahead) { @cells.prefetch(ahead) }

    cell = @cells[paper][..]
    if cell[cell_terms] == 0 {
      for lane in 0..cell_terms { visit(cell[lane]) }
    } else {
      terms = @overflows[cell[cell_terms] - 1][size_in(cell[..4])..size_in(cell[4..8])]
      terms.prefetch(0)
      terms.prefetch(terms.size - 1)
      overflowed.push(terms)
    }
  }

  for terms in overflowed {
    for term in terms { visit(term) }
  }
}

pub inline fn has(set: CommonSet, term: u32) -> Bool { (set[term / 64] >> (term % 64)) & 1 != 0 }

inline fn add_all(edit set: CommonSet, more: CommonSet) {
  for word in 0..4 { set[word] |= more[word] }
}

fn singleton(term: Int) -> CommonSet {
  var set = no_terms
  if term < common_count { set[term / 64] = u64(1) << (term % 64) }
  set
}

inline fn put_size(edit lanes: [u16], size: Size) {
  for k in 0..4 { lanes[k] = u16.wrap(size >> (16 * k)) }
}

inline fn size_in(lanes: [u16]) -> Int {
  var size = 0
  for k in 0..4 { size |= Int(lanes[k]) << (16 * k) }
  size
}
