// Each paper's terms, in the form that's quickest for finding which sides are supported.
//
// The plain way is to read the tags of each paper of each term, and nearly every one of those reads
// misses the cache. So the commonest terms, which have the most papers, are all done here in one
// pass over the papers. That pass also packs each paper's other terms into half a line of cache.
// A barred paper is digested as if it had no terms.
import parallel
import ./ascending { is_in }
import ./barred { Barred }
import ./tagging { Tagging }

part proofs/digest

// A bit for each of the commonest terms fills an AVX2 vector.
pub const common_count = 256
pub type CommonSet = [u64; 4]
const no_terms: CommonSet = [0; 4]

// The set that has just one term. The last is empty, and stands for any term that isn't common.
const singletons = Singletons { sets: List.filled_by(common_count + 1, term => singleton(term)) }

type Singletons { sets: List<CommonSet> }
  claim @sets.size == common_count + 1
  claim every term, set in @sets {
    every common in 0..common_count { is_member(set, common) == (common == term) }
  }

// A cell has a paper's terms that aren't common, padded with common terms, and then a 0. If those
// terms are too many or too high, it has where they start and end in one of the overflow lists, and
// its last lane is that list's number plus 1.
const cell_terms = 15
type Cell = [u16; 16]
const blank_cell: Cell = [0; 16]
pub const narrow_terms = 1 << 16

// Each part needs a table of every term, so it should have at least a paper for each.
const most_parts = 16
const smallest_part = 1 << 14

// How many papers' slots are turned into terms at a time.
const run_size = 16

// How many papers ahead to ask for memory, since a term's papers are scattered.
const lookahead = 24

pub type Digest {
  // The common terms on each term's papers, other than barred ones. That can include the term.
  pub readonly commons: List<CommonSet>,

  cells: List<Cell>,
  overflows: List<List<u32>>,
}

type Part { commons: List<CommonSet>, overflow: List<u32> }

pub spec fn is_member(set: CommonSet, term: Int) -> Bool {
  0 <= term < common_count and has_bit(set[term / 64], term % 64)
}

// Each paper's terms.
pub spec fn terms_by_paper(tagging: Tagging, term_of_slot: [u32]) -> List<List<u32>> {
  claim result.size == tagging.starts.size - 1

  range_list(0, tagging.starts.size - 1).map(
    p => tagging.tags[tagging.starts[p]..tagging.starts[p + 1]].map(
      slot => term_of_slot.get(slot) else 0
    )
  )
}

// The same, but with none for a barred paper.
pub spec fn supporting_terms(
  tagging: Tagging,
  term_of_slot: [u32],
  barred: Barred,
) -> List<List<u32>> {
  claim result.size == tagging.starts.size - 1

  all = terms_by_paper(tagging, term_of_slot)
  range_list(0, all.size).map(p => if barred.holds(p) { List<u32>() } else { all[p] })
}

// Whether one of the papers in `first..end` has both terms.
pub spec fn share_one_of(papers: [List<u32>], first: Int, end: Int, term: Int, other: Int) -> Bool {
  any p in first..end {
    0 <= p < papers.size and is_in(papers[p], term) and is_in(papers[p], other)
  }
}

// Whether this is right about papers that have these terms.
pub spec fn Digest.describes(self, papers: [List<u32>]) -> Bool {
  @cells.size == papers.size
    and are_commons(@commons, papers, 0, papers.size)
    and every p, terms in papers { have_same_others(@visits(p), terms) }
}

// What `each_other_term` visits for a paper.
pub spec fn Digest.visits(self, paper: Int) -> List<u32> {
  cell = @cells.get(paper) else return []
  visits_of(cell, @overflows.get(cell[cell_terms] - 1) else [])
}

// The tagging is taken so that its memory is free for what's built next.
pub fn Digest.new(take tagging: Tagging, term_of_slot: [u32], barred: Barred) -> Digest {
  spec papers = supporting_terms(old tagging, term_of_slot, barred)
  claim result.commons.size == term_of_slot.size and result.describes(papers)

  var cells: List<Cell> = List.filled(tagging.paper_count(), blank_cell)
  part_count = (cells.size / max(smallest_part, term_of_slot.size)).clamp(1, most_parts)
  bounds: List<Int> = List.filled_by(part_count + 1, part => cells.size * part / part_count)
  var parts = parallel.map_parts(edit cells, bounds, (part, edit ours) => {
    invariant every p in bounds[part]..cells.size { cells[p] == blank_cell }
    invariant every number in 0..part {
      every p in bounds[number]..bounds[number + 1] {
        is_cell_for(
          cells[p],
          papers[p],
          number,
          spilled(papers, bounds[number], bounds[number + 1]),
        )
      }
    }

    digest_part(tagging, term_of_slot, barred, u16(part), bounds[part], edit ours)
  })

  prove every number, part in parts {
    part.commons.size == term_of_slot.size
      and are_commons(part.commons, papers, bounds[number], bounds[number + 1])
      and part.overflow == spilled(papers, bounds[number], bounds[number + 1])
  }

  spec made = parts
  var commons = parts[0].commons.take()
  commons.parallel_chunks(4096, (first, edit sets) => {
    invariant every term, set in commons {
      is_union(set, made, term, if term < first { made.size } else { 1 })
    }

    for number in 1..parts.size {
      invariant every at, set in sets { is_union(set, made, first + at, number) }

      add_each(edit sets, parts[number].commons[first..first + sets.size])
    }
  })

  var overflows = List<List<u32>>()
  for edit part in parts { overflows.push(part.overflow.take()) }

  proof parts_make_a_whole(papers, bounds, made, commons)
  proof cells_make_a_whole(papers, bounds, cells, overflows)
  Digest { commons, cells, overflows }
}

// Fills the cells of the papers from `first` on. `number` says which part this is.
simd fn digest_part(
  tagging: Tagging,
  term_of_slot: [u32],
  barred: Barred,
  number: u16,
  first: Size,
  edit cells: [Cell],
) -> Part {
  spec papers = supporting_terms(tagging, term_of_slot, barred)
  proved require first + cells.size <= papers.size and every cell in cells { cell == blank_cell }
  claim result.commons.size == term_of_slot.size
    and are_commons(result.commons, papers, first, first + cells.size)
  claim result.overflow == spilled(papers, first, first + cells.size)
  claim every at, cell in cells {
    is_cell_for(cell, papers[first + at], number, result.overflow)
  }

  var commons = List.filled(term_of_slot.size, no_terms), overflow = List<u32>()
  var renamed = List<u32>(), start: Size = 0
  while start < cells.size {
    invariant is_digested(papers, first, start, number, cells, commons, overflow)

    starts = tagging.starts[first + start..first + min(start + run_size, cells.size) + 1]
    slots = tagging.tags[starts[0]..starts[starts.size - 1]]
    renamed.grow_to(slots.size, 0)
    for at, edit term in renamed[..slots.size] {
      invariant every k in 0..at { renamed[k] == (term_of_slot.get(slots[k]) else 0) }

      term = term_of_slot[slots[at]]
      commons.prefetch(term)
    }

    for at in 0..starts.size - 1 {
      invariant commons.size == term_of_slot.size
        and is_digested(papers, first, start + at, number, cells, commons, overflow)

      end = if barred.has(first + start + at) { starts[at] } else { starts[at + 1] }
      terms = renamed[starts[at] - starts[0]..end - starts[0]]
      spec old_cells = cells
      spec old_commons = commons
      spec old_overflow = overflow
      digest_paper(terms, number, edit cells[start + at], edit commons, edit overflow)
      proof one_more_paper(
        papers,
        first,
        start + at,
        number,
        old_cells,
        cells,
        old_commons,
        commons,
        old_overflow,
        overflow,
      )
    }

    start += starts.size - 1
  }

  Part { commons, overflow }
}

inline fn digest_paper(
  terms: [u32],
  number: u16,
  edit cell: Cell,
  edit commons: [CommonSet],
  edit overflow: List<u32>,
) {
  proved require cell == blank_cell
  claim overflow == old overflow + spill_of(terms) and is_cell_for(cell, terms, number, overflow)
  claim adds_commons(old commons, commons, terms, terms)

  (present, fits) = pack(terms, edit cell)
  for term in terms { add_all(edit commons[term], present) }

  if not fits { spill(terms, number, edit overflow, edit cell) }
}

// Returns the common terms, and whether the others all fit in the cell.
inline fn pack(terms: [u32], edit cell: Cell) -> (CommonSet, Bool) {
  proved require cell == blank_cell
  claim every common in 0..common_count { is_member(result.0, common) == is_in(terms, common) }
  claim result.1 == fits_in_cell(terms) and cell[cell_terms] == 0
  claim if result.1 { have_same_others(visits_of(cell, []), terms) }

  sets = singletons.sets[..common_count + 1]
  var present = no_terms, others: Size = 0, all_bits: u32 = 0
  for done, term in terms {
    spec before = others_in(terms[..done])

    invariant others == before.size
      and (all_bits < narrow_terms) == every k in 0..done { terms[k] < narrow_terms }
    invariant if all_bits < narrow_terms {
      every lane in 0..cell_terms {
        if lane < others { cell[lane] == before[lane] } else { cell[lane] < common_count }
      }
    }

    add_all(edit present, sets[min(Int(term), common_count)])
    cell[min(others, cell_terms)] = u16.wrap(term)
    others += Int(term >= common_count)
    all_bits |= term
  }

  cell[cell_terms] = 0
  (present, others <= cell_terms and all_bits < narrow_terms)
}

fn spill(terms: [u32], number: u16, edit overflow: List<u32>, edit cell: Cell) {
  claim overflow == old overflow + others_in(terms) and cell[cell_terms] == number + 1
  claim size_at(cell[..4]) == old overflow.size and size_at(cell[4..8]) == overflow.size

  put_size(edit cell[..4], overflow.size)
  for term in terms {
    if term >= common_count { overflow.push(term) }
  }

  put_size(edit cell[4..8], overflow.size)
  cell[cell_terms] = number + 1
}

// Visits the papers' terms that aren't common, in no order and with repeats. It also visits the
// cells' padding, so the caller has to ignore common terms. `visited` records them for its proof.
pub inline fn Digest.each_other_term(
  self,
  papers: [u32],
  edit visited: ProofOnly<List<u32>>,
  visit: fn(u32),
) {
  proved require visited.size == 0
  claim every term: u32 {
    visited.has(term) == any paper in papers { @visits(paper).has(term) }
  }

  var overflowed = List<[u32]>()
  for paper in papers.first_items(lookahead) { @cells.prefetch(paper) }
  for at, paper in papers {
    invariant every term: u32 {
      (visited.has(term) or any terms in overflowed { terms.has(term) })
        == any k in 0..at { @visits(papers[k]).has(term) }
    }

    if papers.get(at + lookahead) is some(ahead) { @cells.prefetch(ahead) }

    cell = @cells[paper][..]
    if cell[cell_terms] == 0 {
      spec before = visited
      for lane in 0..cell_terms {
        invariant visited == before + @visits(paper)[..lane]

        visit(cell[lane])
        visited = proof_only(visited + [u32(cell[lane])])
      }
    } else {
      terms = @overflows[cell[cell_terms] - 1][size_in(cell[..4])..size_in(cell[4..8])]
      prove terms == @visits(paper)
      terms.prefetch(0)
      terms.prefetch(terms.size - 1)
      overflowed.push(terms)
    }
  }

  spec in_cells = visited
  for done, terms in overflowed {
    invariant every term: u32 {
      visited.has(term) == (in_cells.has(term) or any k in 0..done { overflowed[k].has(term) })
    }

    spec before = visited
    for at, term in terms {
      invariant visited == before + terms[..at]

      visit(term)
      visited = proof_only(visited + [term])
    }
  }
}

// How many tags are on those of the papers that don't fit in a cell.
pub fn Digest.spilled_count(self, papers: [u32]) -> Int {
  papers.sum(paper => {
    cell = @cells[paper][..]
    if cell[cell_terms] == 0 { 0 } else { size_in(cell[4..8]) - size_in(cell[..4]) }
  })
}

pub inline fn has(set: CommonSet, term: u32) -> Bool {
  claim result == is_member(set, term)

  (set[term / 64] >> (term % 64)) & 1 != 0
}

inline fn add_all(edit set: CommonSet, more: CommonSet) {
  claim every common in 0..common_count {
    is_member(set, common) == (is_member(old set, common) or is_member(more, common))
  }

  for word in 0..4 { set[word] |= more[word] }
}

inline fn add_each(edit sets: [CommonSet], more: [CommonSet]) {
  claim every at, set in sets {
    every common in 0..common_count {
      is_member(set, common) == (is_member((old sets)[at], common) or is_member(more[at], common))
    }
  }

  for at, edit set in sets { add_all(edit set, more[at]) }
}

fn singleton(term: Int) -> CommonSet {
  claim every common in 0..common_count { is_member(result, common) == (common == term) }

  var set = no_terms
  if term < common_count { set[term / 64] = u64(1) << (term % 64) }
  set
}

inline fn put_size(edit lanes: [u16], size: Size) {
  proved require lanes.size == 4
  claim size_at(lanes) == size

  for k in 0..4 { lanes[k] = u16.wrap(size >> (16 * k)) }
}

inline fn size_in(lanes: [u16]) -> Int {
  proved require lanes.size == 4
  claim result == size_at(lanes)

  var size = 0
  for k in 0..4 { size += Int(lanes[k]) << (16 * k) }
  size
}
