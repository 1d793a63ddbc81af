// The papers that support one side of a bridge.
import ./ascending { shared }
import ./catalog { Catalog }
import ./citing { Citations }
import ./intersect
import ./literature
import ./papers { Citation, Paper, comes_before }
import ./shortlist { Shortlist }

part proofs/evidence

pub type Positive = Size where it >= 1

// How many papers have both terms, and the earliest of them in order of date. Retracted papers and
// notices are left out.
pub data Evidence { paper_count: Size, citations: List<Citation> }
  where 1 <= citations.size <= paper_count

pub fn count_together(catalog: Catalog, term: u32, other: u32) -> Int {
  claim result == shared(catalog.papers[term], catalog.papers[other]).size

  intersect.count(catalog.papers[term], catalog.papers[other])
}

// Whether the evidence counts these papers, and cites the earliest `limit` of them.
pub spec fn Evidence.is_from(self, papers: [u32], all: [Citation], limit: Size) -> Bool {
  opaque
  @paper_count == papers.size and any cited: List<u32> {
    are_earliest(cited, papers, all, limit) and are_citations_of(@citations, cited, all)
  }
}

pub fn gather(
  catalog: Catalog,
  citations: any Citations,
  term: u32,
  other: u32,
  max_citations: Positive,
) -> Evidence {
  proved require catalog.is_supported(term, other) and citations.all().size == catalog.paper_count
  claim result.is_from(catalog.support(term, other), citations.all(), max_citations)

  var both = intersect.common(catalog.papers[term], catalog.papers[other])
  if not catalog.barred.is_empty() { both.retain(paper => not catalog.barred.has(paper)) }
  for paper in both.first_items(8) { citations.prefetch(paper) }
  cited = earliest(citations, both, max_citations)
  Evidence { paper_count: both.size, citations: cited.map(paper => citations.citation(paper)) }
}

fn earliest(citations: any Citations, papers: [u32], limit: Positive) -> List<u32> {
  spec all = citations.all()
  proved require ascending.ascends(papers)
  claim are_earliest(result, papers, all, limit)

  var best = Shortlist<u32>.new(limit)
  for done, paper in papers {
    invariant best.limit == limit and best.is_ordered((a, b) => is_earlier(citations, a, b))
    invariant has_earliest(best.items(), papers[..done], all, limit)

    spec before = best.items()
    proof precedes_is_an_order(all, before + [paper])
    prove is_strict_weak_order(before + [paper], (a, b) => is_earlier(citations, a, b))
    best.offer(paper, (a, b) => is_earlier(citations, a, b))
    proof one_more_is_offered(before, best.items(), papers[..done], paper, all, limit)
  }

  proof precedes_is_an_order(all, best.items())
  prove is_strict_weak_order(best.items(), (a, b) => is_earlier(citations, a, b))
  cited = best.best_first((a, b) => is_earlier(citations, a, b))
  prove cited.size == best.items().size
    and every paper: u32 { cited.has(paper) == best.items().has(paper) }
  cited
}

fn is_earlier(citations: any Citations, paper: u32, other: u32) -> Bool {
  claim never panics
  claim terminates
  claim result == precedes(citations.all(), paper, other)

  if max(paper, other) >= citations.count() { return paper < other }

  (date, other_date) = (citations.date_code(paper), citations.date_code(other))
  if date != other_date { return date < other_date }
  (citations.id(paper), paper) < (citations.id(other), other)
}

// The order in which papers are cited. No two have the same id, and all that are compared exist,
// but the proofs of the heap and the sort need an order for any two numbers.
spec fn precedes(all: [Citation], paper: u32, other: u32) -> Bool {
  if max(paper, other) >= all.size { return paper < other }
  comes_before(all[paper], all[other])
    or (not comes_before(all[other], all[paper]) and paper < other)
}
