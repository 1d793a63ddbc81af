part of evidence

spec fn has_earliest(kept: [u32], papers: [u32], all: [Citation], limit: Size) -> Bool {
  kept.size == min(limit, papers.size)
    and (every paper in kept { papers.has(paper) })
    and every paper in papers {
      kept.has(paper) or (kept.size == limit and every each in kept { precedes(all, each, paper) })
    }
}

spec fn are_earliest(cited: [u32], papers: [u32], all: [Citation], limit: Size) -> Bool {
  has_earliest(cited, papers, all, limit) and every later, paper in cited {
    every at in 0..later { precedes(all, cited[at], paper) }
  }
}

spec fn are_citations_of(citations: [Citation], cited: [u32], all: [Citation]) -> Bool {
  citations.size == cited.size
    and every at, paper in cited { paper < all.size and citations[at] == all[paper] }
}

proof fn precedes_is_an_order(all: [Citation], papers: [u32]) {
  claim is_strict_weak_order(papers, (a, b) => precedes(all, a, b))
}

proof fn one_more_is_offered(
  before: [u32],
  after: [u32],
  papers: [u32],
  paper: u32,
  all: [Citation],
  limit: Size,
) {
  require has_earliest(before, papers, all, limit),
    not papers.has(paper),
    after.size == min(limit, before.size + 1)
  require every each in after { each == paper or before.has(each) }
  require every each in before + [paper] {
    after.has(each)
      or (before.size == limit and every kept in after { not precedes(all, each, kept) })
  }

  require if before.size == limit and after.has(paper) {
    any each in before { precedes(all, paper, each) }
  }

  claim has_earliest(after, papers + [paper], all, limit)
}

proof fn only_one_earliest(
  ours: [u32],
  theirs: [u32],
  papers: [u32],
  all: [Citation],
  limit: Size,
) {
  require are_earliest(ours, papers, all, limit), are_earliest(theirs, papers, all, limit)
  claim ours == theirs

  prove every at in 0..ours.size { ours[at] == theirs[at] } by {
    prove papers.has(ours[at]) and papers.has(theirs[at])
    prove not precedes(all, ours[at], theirs[at])
  }
}

pub proof fn only_one_evidence(
  ours: Evidence,
  theirs: Evidence,
  papers: [u32],
  all: [Citation],
  limit: Size,
) {
  require ours.is_from(papers, all, limit), theirs.is_from(papers, all, limit)
  claim ours == theirs

  prove every one: List<u32> {
    every other: List<u32> {
      if are_earliest(one, papers, all, limit) and are_earliest(other, papers, all, limit) {
        one == other
      }
    }
  } by {
    only_one_earliest(one, other, papers, all, limit)
  }
}

// What the papers' numbers say is true of the papers themselves.
pub proof fn evidence_is_true(
  side: Evidence,
  both: [u32],
  supplied: [Paper],
  all: [Citation],
  one: Text,
  other: Text,
  limit: Size,
) {
  require side.is_from(both, all, limit), all == supplied.map(paper => paper.citation())
  require both.size == literature.count_support(supplied, one, other)
  require ascending.lists_just(
    both,
    supplied.size,
    at => 0 <= at < supplied.size and literature.supports(supplied[at], supplied, one, other),
  )
  claim literature.is_evidence(side, supplied, one, other, limit)

  prove every cited: List<u32> {
    if are_earliest(cited, both, all, limit) and are_citations_of(side.citations, cited, all) {
      literature.is_evidence(side, supplied, one, other, limit)
    }
  } by {
    prove every at, citation in side.citations {
      both.has(cited[at])
        and literature.supports(supplied[cited[at]], supplied, one, other)
        and literature.cites(citation, supplied[cited[at]])
    }

    prove every at, paper in supplied {
      if literature.supports(paper, supplied, one, other)
          and not side.citations.has(paper.citation()) {
        every k, citation in side.citations { not comes_before(all[at], citation) }
      }
    } by {
      prove not cited.has(u32(at))
      prove every each in cited { precedes(all, each, u32(at)) }
    }
  }
}
