part of meetings

proof fn digest_is_right(catalog: Catalog, tags: Digest, tagging: Tagging) {
  spec papers = digest.supporting_terms(tagging, catalog.term_of_slot, catalog.barred)

  require catalog.inverts(tagging), tags.describes(papers), tags.commons.size == catalog.papers.size

  claim is_digest_of(tags, catalog)

  lists_agree(catalog, tagging)
  prove every term, list in catalog.papers {
    every other: u32 {
      catalog.are_tied(term, other) == any paper in list { papers[paper].has(other) }
    }
  }

  prove every term, list in catalog.papers {
    every other in 0..common_count {
      catalog.are_tied(term, other) == meet_in(papers, 0, papers.size, term, other)
    }
  } by {
    prove catalog.are_tied(term, u32(other)) == any paper in list { papers[paper].has(u32(other)) }
  }
}

proof fn lists_agree(catalog: Catalog, tagging: Tagging) {
  require catalog.inverts(tagging)

  spec papers = digest.terms_by_paper(tagging, catalog.term_of_slot)
  claim every terms in papers {
    every term in terms { term < catalog.papers.size }
  }

  claim every term, list in catalog.papers {
    every paper, terms in papers { is_in(list, paper) == is_in(terms, term) }
  }

  prove every slot, term in catalog.term_of_slot {
    every paper, terms in papers {
      postings.has_tag(tagging.tags, tagging.starts, paper, slot) == is_in(terms, term)
    }
  }
}
