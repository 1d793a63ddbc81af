// Works out which terms have met, and which of their sides are supported.
import parallel
import sorted/numbers
import ./ascending { ascends, is_in, lists_just }
import ./bitmap { Bitmap, is_set }
import ./catalog { Catalog }
import ./digest { CommonSet, Digest, common_count, is_member, share_one_of, narrow_terms }
import ./postings
import ./runs
import ./tagging { Tagging }
import ./term_list { TermList }

part proofs/meetings

// Each of these jobs takes about as long as reading this many marks: marking the terms in one cell
// of a digest, sorting those, and sorting one tag that isn't in a cell.
const marks_per_marked_cell = 128
const marks_per_sorted_cell = 4096
const marks_per_sorted_tag = 64

// The other terms that each term has met, by the kind of paper that they share. Either kind rules a
// pair out, but a barred one doesn't make a side of a bridge.
pub data Meetings { supported: Frozen<List<TermList>>, barred: Frozen<List<TermList>> }

pub spec fn Meetings.fit(self, term_count: Size) -> Bool {
  @supported.size == term_count
    and @barred.size == term_count
    and (every each in @supported { each.fits(term_count) })
    and every each in @barred { each.fits(term_count) }
}

pub spec fn Meetings.hold(self, term: Int, other: Int) -> Bool {
  (0 <= term < @supported.size and @supported[term].holds(other))
    or (0 <= term < @barred.size and @barred[term].holds(other))
}

pub spec fn Meetings.are_of(self, catalog: Catalog) -> Bool {
  @supported.size == catalog.papers.size
    and @barred.size == catalog.papers.size
    and (every term, each in @supported { are_supported_with(each, catalog, term) })
    and every term, each in @barred { are_on_barred(each, catalog, term) }
}

pub fn Meetings.new(catalog: Catalog, take tagging: Tagging) -> Meetings {
  proved require catalog.inverts(tagging)
  claim result.are_of(catalog)

  barred = parallel.filled_by(catalog.term_count(), term => on_barred(catalog, tagging, u32(term)))
  spec digested = tagging
  tags = Digest(tagging, catalog.term_of_slot, catalog.barred)
  proof digest_is_right(catalog, tags, digested)
  Meetings { supported: Frozen.of(supported_with_each(catalog, tags)), barred: Frozen.of(barred) }
}

pub fn Meetings.has(self, term: u32, other: u32) -> Bool {
  claim if @fit(@supported.size) { result == @hold(term, other) }

  @supported[term].has(other) or @barred[term].has(other)
}

// There are two ways to list the terms of some papers: sort their tags, or mark each in a table
// and then read every term's mark. Both give the same list, and this picks the quicker. The tags
// outside the cells are counted last, since that reads each paper.
inline fn should_mark(term_count: Size, cell_count: Size, count_other_tags: fn() -> Int) -> Bool {
  cell_count > term_count / marks_per_sorted_cell
    or count_other_tags() > term_count / marks_per_sorted_tag
}

// Whether these are just the other terms that share a barred paper with this one.
pub spec fn are_on_barred(others: TermList, catalog: Catalog, term: Int) -> Bool {
  others.fits(catalog.papers.size) and every other in 0..catalog.papers.size {
    others.holds(other) == (other != term and catalog.share_barred(term, other))
  }
}

// The digest leaves barred papers out, so this takes their tags from the tagging.
fn on_barred(catalog: Catalog, tagging: Tagging, term: u32) -> TermList {
  proved require catalog.inverts(tagging) and term < catalog.papers.size
  claim are_on_barred(result, catalog, term)

  if catalog.barred.is_empty() { return :sparse([]) }

  papers = catalog.papers[term].filter(paper => catalog.barred.has(paper))
  slots = slots_on(tagging, papers)
  var others = slots.map(slot => catalog.term_of_slot[slot])
  proof slots_are_barred(catalog, tagging, term, papers, slots, others)
  numbers.sort_u32s(edit others)
  others.dedup()
  prove ascends(others)
  prove every other: u32 { others.has(other) == catalog.share_barred(term, other) }
  TermList.of(others.filter(other => other != term), catalog.term_count())
}

// Returns the slots that the papers have. If they're to be sorted, their repeats are left in.
fn slots_on(tagging: Tagging, papers: [u32]) -> List<u32> {
  claim every slot: u32 { result.has(slot) == is_on_any(tagging, papers, slot) }

  slot_count = tagging.vocabulary.slots.size
  if not should_mark(slot_count, 0, () => papers.sum(paper => tagging.size_of(paper))) {
    var slots = List<u32>()
    for paper in papers { slots.extend(tagging.slots_of(paper)) }

    return slots
  }

  var marks = List.filled(64 * bitmap.words_for(slot_count), u8(0))
  for done, paper in papers {
    invariant every slot, mark in marks {
      mark == if is_on_any(tagging, papers[..done], slot) { 255 } else { 0 }
    }

    mark_each(tagging.slots_of(paper), edit marks)
  }

  Bitmap.take_marks(edit marks).list()
}

fn mark_each(slots: [u32], edit marks: [u8]) {
  claim every slot in slots { slot < marks.size }
  claim every slot, mark in marks {
    mark == if is_in(slots, slot) { 255 } else { (old marks)[slot] }
  }

  for slot in slots { marks[slot] = 255 }
}

// Whether these are just the other terms that share a paper with this one that isn't barred.
pub spec fn are_supported_with(others: TermList, catalog: Catalog, term: Int) -> Bool {
  others.fits(catalog.papers.size) and every other in 0..catalog.papers.size {
    others.holds(other) == (other != term and catalog.is_supported(term, other))
  }
}

// Whether the digest's answers are those of the catalog's lists.
pub spec fn is_digest_of(tags: Digest, catalog: Catalog) -> Bool {
  tags.commons.size == catalog.papers.size
    and (every term, set in tags.commons {
      every common in 0..common_count {
        is_member(set, common) == catalog.is_supported(term, common)
      }
    })
    and every term, list in catalog.papers {
      every other: u32 {
        if other >= common_count {
          (any paper in list { tags.visits(paper).has(other) }) == catalog.is_supported(term, other)
        }
      }
    }
}

fn supported_with_each(catalog: Catalog, tags: Digest) -> List<TermList> {
  proved require is_digest_of(tags, catalog)
  claim result.size == catalog.papers.size
    and every term, others in result { are_supported_with(others, catalog, term) }

  var all = List.filled(catalog.term_count(), TermList.sparse([]))
  bounds = runs.even_bounds(List.filled_by(all.size, term => cost_of(catalog, term)))
  parallel.parts(edit all, bounds, (part, edit lists) => {
    find_run(catalog, tags, bounds[part], edit lists)
  })

  all
}

// `lists` are those of the terms from `first` on.
fn find_run(catalog: Catalog, tags: Digest, first: Size, edit lists: [TermList]) {
  proved require is_digest_of(tags, catalog) and first + lists.size <= catalog.papers.size
  claim every at, list in lists { are_supported_with(list, catalog, first + at) }

  var marks = List.filled(max(narrow_terms, 64 * bitmap.words_for(catalog.term_count())), u8(0))
  for at, edit list in lists {
    list = supported_with(catalog, tags, u32(first + at), edit marks)
  }
}

// Roughly how long a term takes, counted in papers.
fn cost_of(catalog: Catalog, term: Int) -> Int {
  if term < common_count { return catalog.term_count() / 8 }

  papers = catalog.papers[term].size
  papers + min(catalog.term_count(), papers * marks_per_sorted_cell) / marks_per_marked_cell
}

// `marks` has a byte for each bit of a bitmap, and starts and ends all zero.
fn supported_with(catalog: Catalog, tags: Digest, term: u32, edit marks: [u8]) -> TermList {
  proved require is_digest_of(tags, catalog)
    and term < catalog.papers.size
    and every mark in marks { mark == 0 }
  claim are_supported_with(result, catalog, term) and every mark in marks { mark == 0 }

  (term_count, papers) = (catalog.term_count(), catalog.papers[term][..])
  if term < common_count {
    mark_supported_with(tags.commons, term, edit marks[..term_count])
  } else if should_mark(term_count, papers.size, () => tags.spilled_count(papers)) {
    mark_others(tags, papers, edit marks)
    mark_commons(tags.commons[term], edit marks[..common_count])
  } else {
    return TermList.of(supported_by_sorting(catalog, tags, term), term_count)
  }

  prove every other, mark in marks {
    mark == if catalog.is_supported(term, other) { 255 } else { 0 }
  }

  marks[term] = 0
  TermList.of_bitmap(Bitmap.take_marks(edit marks[..64 * bitmap.words_for(term_count)]), term_count)
}

simd fn mark_supported_with(commons: [CommonSet], common: u32, edit marks: [u8]) {
  require common < common_count, marks.size == commons.size
  claim every term, mark in marks {
    mark == if is_member(commons[term], common) { 255 } else { 0 }
  }

  for term, set in commons {
    marks[term] = if digest.has(set, common) { 255 } else { 0 }
  }
}

// This leaves the marks of the common terms wrong.
simd fn mark_others(tags: Digest, papers: [u32], edit marks: [u8]) {
  require marks.size >= narrow_terms
  claim every term, mark in marks {
    mark
      == if any paper in papers { is_in(tags.visits(paper), term) } {
        255
      } else {
        (old marks)[term]
      }
  }

  var visited: ProofOnly<List<u32>> = proof_only([])
  tags.each_other_term(papers, edit visited, term => {
    invariant every each, mark in marks {
      mark == if is_in(visited, each) { 255 } else { (old marks)[each] }
    }

    marks[term] = 255
  })
}

simd fn mark_commons(set: CommonSet, edit marks: [u8]) {
  require marks.size == common_count
  claim every common, mark in marks {
    mark == if is_member(set, common) { 255 } else { 0 }
  }

  for word in 0..4 {
    for bit in 0..64 {
      marks[64 * word + bit] = if (set[word] >> bit) & 1 != 0 { 255 } else { 0 }
    }
  }
}

// Returns the other terms of the term's supported sides, by sorting.
fn supported_by_sorting(catalog: Catalog, tags: Digest, term: u32) -> List<u32> {
  proved require is_digest_of(tags, catalog) and common_count <= term < catalog.papers.size
  claim lists_just(
    result,
    catalog.papers.size,
    other => other != term and catalog.is_supported(term, other),
  )

  var others = List<u32>(), visited: ProofOnly<List<u32>> = proof_only([])
  tags.each_other_term(catalog.papers[term], edit visited, other => {
    invariant every each: u32 {
      others.has(each) == (visited.has(each) and each >= common_count and each != term)
    }

    if other >= common_count and other != term { others.push(other) }
  })

  numbers.sort_u32s(edit others)
  others.dedup()
  prove ascends(others)
  prove every each: u32 {
    others.has(each) == (each >= common_count and each != term and catalog.is_supported(term, each))
  }

  var commons = List<u32>()
  for at, word in tags.commons[term] {
    invariant lists_just(commons, 64 * at, common => is_member(tags.commons[term], common))

    bitmap.push_positions(edit commons, word, 64 * at)
  }

  commons + others
}
