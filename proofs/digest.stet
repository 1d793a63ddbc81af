part of digest

spec fn others_in(terms: [u32]) -> List<u32> { terms.filter(term => term >= common_count) }

spec fn have_same_others(ours: [u32], theirs: [u32]) -> Bool {
  (every term in ours { term < common_count or theirs.has(term) })
    and every term in theirs { term < common_count or ours.has(term) }
}

spec fn fits_in_cell(terms: [u32]) -> Bool {
  others_in(terms).size <= cell_terms and every term in terms { term < narrow_terms }
}

spec fn spill_of(terms: [u32]) -> List<u32> {
  if fits_in_cell(terms) { [] } else { others_in(terms) }
}

// The overflow list of the papers in `first..end`.
spec fn spilled(papers: [List<u32>], first: Int, end: Int) -> List<u32> {
  decreases end - first

  if end <= first {
    []
  } else {
    spilled(papers, first, end - 1) + spill_of(papers.get(end - 1) else [])
  }
}

spec fn size_at(lanes: [u16]) -> Int {
  require lanes.size == 4

  lanes[0] + lanes[1] * (1 << 16) + lanes[2] * (1 << 32) + lanes[3] * (1 << 48)
}

spec fn visits_of(cell: Cell, overflow: [u32]) -> List<u32> {
  if cell[cell_terms] == 0 { return cell[..cell_terms].map(term => u32(term)) }
  if size_at(cell[..4]) <= size_at(cell[4..8]) <= overflow.size {
    overflow[size_at(cell[..4])..size_at(cell[4..8])]
  } else {
    []
  }
}

// Whether a cell of this part, which has this overflow list, is right for a paper with these terms.
spec fn is_cell_for(cell: Cell, terms: [u32], part: Int, overflow: [u32]) -> Bool {
  opaque
  have_same_others(visits_of(cell, overflow), terms)
    and (cell[cell_terms] == 0
      or (cell[cell_terms] == part + 1 and size_at(cell[4..8]) <= overflow.size))
}

// Whether these are the common terms that are on each term's papers in `first..end`.
spec fn are_commons(commons: [CommonSet], papers: [List<u32>], first: Int, end: Int) -> Bool {
  every term, set in commons {
    every common in 0..common_count {
      is_member(set, common) == share_one_of(papers, first, end, term, common)
    }
  }
}

// Whether the only change is that each of the terms has gained the common ones among `others`.
spec fn adds_commons(before: [CommonSet], after: [CommonSet], terms: [u32], others: [u32]) -> Bool {
  after.size == before.size and every term, set in after {
    every common in 0..common_count {
      is_member(set, common)
        == (is_member(before[term], common) or (is_in(terms, term) and is_in(others, common)))
    }
  }
}

// Whether a part that starts at paper `first` has digested just `done` papers.
spec fn is_digested(
  papers: [List<u32>],
  first: Size,
  done: Size,
  part: Int,
  cells: [Cell],
  commons: [CommonSet],
  overflow: [u32],
) -> Bool {
  done <= cells.size
    and first + done <= papers.size
    and are_commons(commons, papers, first, first + done)
    and overflow == spilled(papers, first, first + done)
    and (every at in 0..done { is_cell_for(cells[at], papers[first + at], part, overflow) })
    and every at in done..cells.size { cells[at] == blank_cell }
}

proof fn one_more_paper(
  papers: [List<u32>],
  first: Size,
  done: Size,
  part: Int,
  old_cells: [Cell],
  cells: [Cell],
  old_commons: [CommonSet],
  commons: [CommonSet],
  old_overflow: [u32],
  overflow: [u32],
) {
  require is_digested(papers, first, done, part, old_cells, old_commons, old_overflow)
  require first + done < papers.size, done < cells.size, cells.size == old_cells.size
  require every at, cell in cells { at == done or cell == old_cells[at] }

  spec terms = papers[first + done]

  require overflow == old_overflow + spill_of(terms),
    is_cell_for(cells[done], terms, part, overflow)
  require adds_commons(old_commons, commons, terms, terms)

  claim is_digested(papers, first, done + 1, part, cells, commons, overflow)
}

// Whether the set has just what the first `count` parts found for the term.
spec fn is_union(set: CommonSet, parts: [Part], term: Int, count: Int) -> Bool {
  count <= parts.size and every common in 0..common_count {
    is_member(set, common) == any k in 0..count {
      0 <= term < parts[k].commons.size and is_member(parts[k].commons[term], common)
    }
  }
}

spec fn are_bounds(bounds: [Int], size: Int) -> Bool {
  bounds.size >= 1
    and bounds[0] == 0
    and bounds[bounds.size - 1] == size
    and every k in 1..bounds.size { 0 <= bounds[k - 1] <= bounds[k] <= size }
}

spec fn part_of(bounds: [Int], at: Int, count: Int) -> Int {
  require 1 <= count < bounds.size
  decreases count
  claim 0 <= result < count
  claim if bounds[0] <= at < bounds[count] { bounds[result] <= at < bounds[result + 1] }

  if count == 1 or bounds[count - 1] <= at { count - 1 } else { part_of(bounds, at, count - 1) }
}

proof fn parts_make_a_whole(
  papers: [List<u32>],
  bounds: [Int],
  parts: [Part],
  commons: [CommonSet],
) {
  require parts.size >= 1, bounds.size == parts.size + 1, are_bounds(bounds, papers.size)
  require every k, part in parts {
    part.commons.size == commons.size
      and are_commons(part.commons, papers, bounds[k], bounds[k + 1])
  }

  require every term, set in commons { is_union(set, parts, term, parts.size) }
  claim are_commons(commons, papers, 0, papers.size)

  prove every term, set in commons {
    every common in 0..common_count {
      every p, terms in papers {
        if is_in(terms, term) and is_in(terms, common) { is_member(set, common) }
      }
    }
  } by {
    k = part_of(bounds, p, parts.size)
    prove share_one_of(papers, bounds[k], bounds[k + 1], term, common)
  }
}

proof fn cells_make_a_whole(
  papers: [List<u32>],
  bounds: [Int],
  cells: [Cell],
  overflows: [List<u32>],
) {
  require overflows.size >= 1,
    bounds.size == overflows.size + 1,
    are_bounds(bounds, papers.size),
    cells.size == papers.size
  require every k, overflow in overflows {
    every p in bounds[k]..bounds[k + 1] { is_cell_for(cells[p], papers[p], k, overflow) }
  }

  claim every p, cell in cells {
    have_same_others(visits_of(cell, overflows.get(cell[cell_terms] - 1) else []), papers[p])
  } by {
    k = part_of(bounds, p, overflows.size)
    prove is_cell_for(cell, papers[p], k, overflows[k])
    unfold is_cell_for(cell, papers[p], k, overflows[k])
  }
}
