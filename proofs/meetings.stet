part of meetings

proof fn digest_is_right(catalog: Catalog, tags: Digest, tagging: Tagging) {
  spec papers = digest.supporting_terms(tagging, catalog.term_of_slot, catalog.barred)

  require catalog.inverts(tagging), tags.describes(papers), tags.commons.size == catalog.papers.size

  claim is_digest_of(tags, catalog)

  lists_agree(catalog, tagging)
  prove every term, list in catalog.papers {
    every other: u32 {
      catalog.is_supported(term, other) == any paper in list { papers[paper].has(other) }
    }
  }

  prove every term, list in catalog.papers {
    every other in 0..common_count {
      catalog.is_supported(term, other) == share_one_of(papers, 0, papers.size, term, other)
    }
  } by {
    prove catalog.is_supported(term, u32(other))
      == any paper in list { papers[paper].has(u32(other)) }
  }
}

proof fn lists_agree(catalog: Catalog, tagging: Tagging) {
  require catalog.inverts(tagging)

  spec papers = digest.terms_by_paper(tagging, catalog.term_of_slot)
  claim every terms in papers {
    every term in terms { term < catalog.papers.size }
  }

  claim every term, list in catalog.papers {
    every paper, terms in papers { is_in(list, paper) == is_in(terms, term) }
  }

  prove every slot, term in catalog.term_of_slot {
    every paper, terms in papers {
      postings.has_tag(tagging.tags, tagging.starts, paper, slot) == is_in(terms, term)
    }
  }
}

spec fn is_on_any(tagging: Tagging, papers: [u32], slot: Int) -> Bool {
  any paper in papers {
    paper + 1 < tagging.starts.size
      and is_in(tagging.tags[tagging.starts[paper]..tagging.starts[paper + 1]], slot)
  }
}

// From the slots on a term's barred papers to the terms that share one with it.
proof fn slots_are_barred(
  catalog: Catalog,
  tagging: Tagging,
  term: u32,
  papers: [u32],
  slots: [u32],
  others: [u32],
) {
  require catalog.inverts(tagging), term < catalog.papers.size
  require every paper: u32 {
    papers.has(paper) == (catalog.papers[term].has(paper) and catalog.barred.holds(paper))
  }

  require every slot: u32 { slots.has(slot) == is_on_any(tagging, papers, slot) }
  require others.size == slots.size,
    every at, slot in slots {
      slot < catalog.term_of_slot.size and others[at] == catalog.term_of_slot[slot]
    }

  claim every other: u32 { others.has(other) == catalog.share_barred(term, other) }

  spec terms_of = digest.terms_by_paper(tagging, catalog.term_of_slot)
  lists_agree(catalog, tagging)
  prove every other: u32 {
    others.has(other) == any slot in slots { catalog.term_of_slot[slot] == other }
  }

  prove every paper in papers {
    paper < terms_of.size and every other in terms_of[paper] { others.has(other) }
  } by {
    own = tagging.tags[tagging.starts[paper]..tagging.starts[paper + 1]]
    prove every at, slot in own {
      slots.has(slot) and terms_of[paper][at] == catalog.term_of_slot[slot]
    }
  }

  prove every other in others {
    any paper in papers { terms_of[paper].has(other) }
  }
}
