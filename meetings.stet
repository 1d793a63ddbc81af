// Works out which terms have shared a paper.
//
// The plain way is to read the tags of each paper of each term, and nearly every one of those reads
// misses the cache. So the commonest terms, which have the most papers, are all done together in
// one pass over the papers. That pass also packs each paper's other terms into half a line of
// cache.
import parallel
import sorted/numbers
import ./bitmap { Bitmap }
import ./catalog { Catalog }
import ./neighbors { Neighbors }

// A bit for each of the commonest terms fills an AVX2 vector.
const common_count = 256
type CommonSet = [u64; 4]
const no_terms: CommonSet = [0; 4]

// The set that has just one term. The last is empty, and stands for any term that isn't common.
const singletons: List<CommonSet> = List.filled_by(common_count + 1, term => singleton(term))

// A cell has a paper's terms that aren't common, and then some that are, as padding. Its last lane
// is 0 if they all fit, or else 1.
const cell_terms = 15
type Cell = [u16; 16]
const narrow_terms = 1 << 16

// Each part needs a table of every term, so there are only enough to keep the cores busy.
const paper_parts = 16
const term_parts = 64
const smallest_part = 1 << 14

// How many papers ahead to ask for memory, since a term's papers are scattered.
const lookahead = 24

// Marking one paper's terms, or sorting them, takes about as long as reading this many marks.
const marks_per_marked_paper = 128
const marks_per_sorted_paper = 4096

// `commons` has the set of common terms that each term has met.
type Digest { cells: List<Cell>, commons: List<CommonSet> }

pub fn neighbors_of_all(catalog: Catalog) -> List<Neighbors> {
  digest = digest_of(catalog)
  var all = List.filled(catalog.term_count(), Neighbors.sparse([]))
  bounds = even_bounds(catalog)
  parallel.parts(edit all, bounds, (part, edit lists) => {
    var marks = List.filled(max(narrow_terms, 64 * bitmap.words_for(catalog.term_count())), u8(0))
    for at, edit list in lists {
      list = neighbors_of(catalog, digest, u32(bounds[part] + at), edit marks)
    }
  })

  all
}

fn digest_of(catalog: Catalog) -> Digest {
  var cells: List<Cell> = List.filled(catalog.paper_count(), [0; 16])
  part_count = (cells.size / smallest_part).clamp(1, paper_parts)
  bounds: List<Int> = List.filled_by(part_count + 1, part => cells.size * part / part_count)
  var tables = parallel.map_parts(edit cells, bounds, (part, edit ours) => {
    digest_papers(catalog, bounds[part], edit ours)
  })

  var commons = tables.remove(0)
  commons.parallel_chunks(4096, (first, edit sets) => {
    for table in tables {
      for at, edit set in sets { add_all(edit set, table[first + at]) }
    }
  })

  Digest { cells, commons }
}

// Fills the cells of the papers from `first` on, and returns the common terms that each term met.
simd fn digest_papers(catalog: Catalog, first: Size, edit cells: [Cell]) -> List<CommonSet> {
  var commons = List.filled(catalog.term_count(), no_terms)
  sets = singletons[..common_count + 1]
  for at, edit cell in cells {
    terms = catalog.terms_of(u32(first + at))
    var present = no_terms, others: Size = 0, all_bits: u32 = 0
    for term in terms {
      commons.prefetch(term)
      add_all(edit present, sets[min(Int(term), common_count)])
      cell[min(others, cell_terms)] = u16.wrap(term)
      others += Int(term >= common_count)
      all_bits |= term
    }

    cell[cell_terms] = u16((others > cell_terms) | (all_bits >= narrow_terms))
    for term in terms { add_all(edit commons[term], present) }
  }

  commons
}

// Roughly how long a term takes, counted in papers.
fn cost_of(catalog: Catalog, term: Int) -> Int {
  if term < common_count { return catalog.term_count() / 8 }

  papers = catalog.papers[term].size
  papers + min(catalog.term_count(), papers * marks_per_sorted_paper) / marks_per_marked_paper
}

// Cuts the terms into runs that take about the same time.
fn even_bounds(catalog: Catalog) -> List<Int> {
  costs = List.filled_by(catalog.term_count(), term => cost_of(catalog, term))
  share = max(smallest_part, costs.sum().ceil_div(term_parts))
  var bounds: List<Int> = [0], filled = 0
  for term, cost in costs {
    filled += cost
    if filled >= share or term == costs.size - 1 {
      bounds.push(term + 1)
      filled = 0
    }
  }

  bounds
}

// `marks` has a byte for each bit of a bitmap, and starts and ends all zero.
fn neighbors_of(catalog: Catalog, digest: Digest, term: u32, edit marks: [u8]) -> Neighbors {
  term_count = catalog.term_count()
  if term < common_count {
    mark_those_that_met(digest.commons, term, edit marks[..term_count])
  } else if catalog.papers[term].size >= term_count / marks_per_sorted_paper {
    mark_terms(catalog, digest.cells, catalog.papers[term], edit marks)
    mark_exactly(digest.commons[term], edit marks[..common_count])
  } else {
    return Neighbors.of(sorted_beside(catalog, term), term_count)
  }

  marks[term] = 0
  Neighbors.of_bitmap(
    Bitmap.take_marks(edit marks[..64 * bitmap.words_for(term_count)]),
    term_count,
  )
}

simd fn mark_those_that_met(commons: [CommonSet], common: u32, edit marks: [u8]) {
  require common < common_count, marks.size == commons.size

  for term, set in commons { marks[term] = mark_of(set, common) }
}

// The cells' padding leaves the marks of the common terms wrong.
simd fn mark_terms(catalog: Catalog, cells: [Cell], papers: [u32], edit marks: [u8]) {
  require marks.size >= narrow_terms

  var unpacked = List<u32>()
  for paper in papers.first_items(lookahead) { cells.prefetch(paper) }
  for at, paper in papers {
    if papers.get(at + lookahead) is some(ahead) { cells.prefetch(ahead) }

    if cells[paper][cell_terms] == 0 {
      for lane in 0..cell_terms { marks[cells[paper][lane]] = 255 }
    } else {
      catalog.starts.prefetch(paper)
      unpacked.push(paper)
    }
  }

  for batch in unpacked.chunks(lookahead) {
    for paper in batch { catalog.prefetch_terms(paper) }
    for paper in batch {
      for term in catalog.terms_of(paper) { marks[term] = 255 }
    }
  }
}

simd fn mark_exactly(set: CommonSet, edit marks: [u8]) {
  require marks.size == common_count

  for word in 0..4 {
    for bit in 0..64 {
      marks[64 * word + bit] = if (set[word] >> bit) & 1 != 0 { 255 } else { 0 }
    }
  }
}

// This suits a term with so few papers that reading every term's mark would take longer.
fn sorted_beside(catalog: Catalog, term: u32) -> List<u32> {
  var beside = List<u32>()
  for paper in catalog.papers[term] { beside.extend(catalog.terms_of(paper)) }
  beside.retain(other => other != term)
  numbers.sort_u32s(edit beside)
  beside.dedup()
  copy beside[..]
}

inline fn mark_of(set: CommonSet, term: u32) -> u8 {
  if (set[term / 64] >> (term % 64)) & 1 != 0 { 255 } else { 0 }
}

inline fn add_all(edit set: CommonSet, more: CommonSet) {
  for word in 0..4 { set[word] |= more[word] }
}

fn singleton(term: Int) -> CommonSet {
  var set = no_terms
  if term < common_count { set[term / 64] = u64(1) << (term % 64) }
  set
}
