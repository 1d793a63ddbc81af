// Works out which terms have shared a paper.
import parallel
import sorted/numbers
import ./bitmap { Bitmap }
import ./catalog { Catalog }
import ./digest { CommonSet, Digest, common_count, narrow_terms }
import ./neighbors { Neighbors }

// Each part needs a table of every term, so there are only enough to keep the cores busy.
const most_parts = 64
const smallest_part = 1 << 14

// Marking one paper's terms, or sorting them, takes about as long as reading this many marks.
const marks_per_marked_paper = 128
const marks_per_sorted_paper = 4096

pub fn neighbors_of_all(catalog: Catalog, tags: Digest) -> List<Neighbors> {
  var all = List.filled(catalog.term_count(), Neighbors.sparse([]))
  bounds = even_bounds(catalog)
  parallel.parts(edit all, bounds, (part, edit lists) => {
    var marks = List.filled(max(narrow_terms, 64 * bitmap.words_for(catalog.term_count())), u8(0))
    for at, edit list in lists {
      list = neighbors_of(catalog, tags, u32(bounds[part] + at), edit marks)
    }
  })

  all
}

// Roughly how long a term takes, counted in papers.
fn cost_of(catalog: Catalog, term: Int) -> Int {
  if term < common_count { return catalog.term_count() / 8 }

  papers = catalog.papers[term].size
  papers + min(catalog.term_count(), papers * marks_per_sorted_paper) / marks_per_marked_paper
}

// Cuts the terms into runs that take about the same time.
fn even_bounds(catalog: Catalog) -> List<Int> {
  costs = List.filled_by(catalog.term_count(), term => cost_of(catalog, term))
  share = max(smallest_part, costs.sum().ceil_div(most_parts))
  var bounds: List<Int> = [0], filled = 0
  for term, cost in costs {
    filled += cost
    if filled >= share or term == costs.size - 1 {
      bounds.push(term + 1)
      filled = 0
    }
  }

  bounds
}

// `marks` has a byte for each bit of a bitmap, and starts and ends all zero.
fn neighbors_of(catalog: Catalog, tags: Digest, term: u32, edit marks: [u8]) -> Neighbors {
  term_count = catalog.term_count()
  if term < common_count {
    mark_those_that_met(tags.commons, term, edit marks[..term_count])
  } else if catalog.papers[term].size >= term_count / marks_per_sorted_paper {
    mark_others(tags, catalog.papers[term], edit marks)
    mark_commons(tags.commons[term], edit marks[..common_count])
  } else {
    return Neighbors.of(sorted_beside(tags, catalog.papers[term], term), term_count)
  }

  marks[term] = 0
  Neighbors.of_bitmap(
    Bitmap.take_marks(edit marks[..64 * bitmap.words_for(term_count)]),
    term_count,
  )
}

simd fn mark_those_that_met(commons: [CommonSet], common: u32, edit marks: [u8]) {
  require common < common_count, marks.size == commons.size

  for term, set in commons {
    marks[term] = if digest.has(set, common) { 255 } else { 0 }
  }
}

// This leaves the marks of the common terms wrong.
simd fn mark_others(tags: Digest, papers: [u32], edit marks: [u8]) {
  require marks.size >= narrow_terms

  tags.each_other_term(papers, term => { marks[term] = 255 })
}

simd fn mark_commons(set: CommonSet, edit marks: [u8]) {
  require marks.size == common_count

  for word in 0..4 {
    for bit in 0..64 {
      marks[64 * word + bit] = if (set[word] >> bit) & 1 != 0 { 255 } else { 0 }
    }
  }
}

// This suits a term with so few papers that reading every term's mark would take longer.
fn sorted_beside(tags: Digest, papers: [u32], term: u32) -> List<u32> {
  var others = List<u32>()
  tags.each_other_term(papers, other => {
    if other >= common_count and other != term { others.push(other) }
  })

  numbers.sort_u32s(edit others)
  others.dedup()

  var commons = List<u32>()
  for at, word in tags.commons[term] { bitmap.push_positions(edit commons, word, 64 * at) }
  commons + others
}
