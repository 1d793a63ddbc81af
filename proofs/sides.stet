part of sides

spec fn are_lists_of(supported: [TermList], catalog: Catalog) -> Bool {
  supported.size == catalog.papers.size and every each in supported { each.fits(supported.size) }
}

spec fn are_not_ignored(kept: TermList, all: TermList, roles: [Role]) -> Bool {
  kept.fits(roles.size)
    and every term, role in roles { kept.holds(term) == (all.holds(term) and role != :ignored) }
}

// Whether these are the terms below `end` that the paper is listed under.
spec fn has_terms_below(terms: [u32], catalog: Catalog, paper: Int, end: Int) -> Bool {
  lists_just(
    terms,
    end,
    term => 0 <= term < catalog.papers.size and is_in(catalog.papers[term], paper),
  )
}

spec fn are_terms_of(terms_of: [List<u32>], catalog: Catalog) -> Bool {
  terms_of.size == catalog.paper_count and every paper, terms in terms_of {
    has_terms_below(terms, catalog, paper, catalog.papers.size)
  }
}

// How many of the papers have the term, and aren't barred.
spec fn times_among(papers: [u32], barred: Barred, terms_of: [List<u32>], term: Int) -> Int {
  papers.count(
    paper => not barred.holds(paper) and paper < terms_of.size and is_in(terms_of[paper], term)
  )
}

proof fn counts_are_shared(catalog: Catalog, terms_of: [List<u32>], term: Int, other: Int) {
  require are_terms_of(terms_of, catalog),
    0 <= term < catalog.papers.size,
    0 <= other < catalog.papers.size
  claim times_among(catalog.papers[term], catalog.barred, terms_of, other)
    == catalog.support(term, other).size

  shared_are_counted(catalog.papers[term], catalog.papers[other], catalog.barred, terms_of, other)
}

// This is apart from the catalog, whose claims slow the induction too much for a caller's release.
proof fn shared_are_counted(
  ours: [u32],
  theirs: [u32],
  barred: Barred,
  terms_of: [List<u32>],
  other: Int,
) {
  require every paper in ours {
    paper < terms_of.size and is_in(terms_of[paper], other) == theirs.has(paper)
  }

  decreases ours.size
  claim times_among(ours, barred, terms_of, other)
    == shared(ours, theirs).filter(paper => not barred.holds(paper)).size

  if ours.size > 0 {
    (before, last) = (ours[..ours.size - 1], ours[ours.size - 1])
    shared_are_counted(before, theirs, barred, terms_of, other)
  }
}

// A side is as firm from either end.
pub proof fn sides_are_mutual(catalog: Catalog, focus: Focus, term: Int, other: Int) {
  require 0 <= term < catalog.papers.size, 0 <= other < catalog.papers.size
  claim is_firm_in(catalog, focus, term, other) == is_firm_in(catalog, focus, other, term)

  (ours, theirs) = (catalog.papers[term], catalog.papers[other])
  ascending.same_members(shared(ours, theirs), shared(theirs, ours))
}
