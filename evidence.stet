// The papers that tie two terms together.
import time { Date }
import ./catalog { Catalog }
import ./intersect
import ./papers { Citation, Citations, comes_before }
import ./shortlist { Shortlist }

pub type Positive = Size where it >= 1

// How many papers have both terms, and the earliest of them in order of date.
pub data Evidence { paper_count: Size, citations: List<Citation> }
  where 1 <= citations.size <= paper_count

pub fn count_together(catalog: Catalog, term: u32, other: u32) -> Int {
  intersect.count(catalog.papers[term], catalog.papers[other])
}

// The two terms have to share a paper.
pub fn gather(
  catalog: Catalog,
  citations: any Citations,
  cutoff: Date,
  term: u32,
  other: u32,
  max_citations: Positive,
) -> Evidence {
  shared = intersect.common(catalog.papers[term], catalog.papers[other])
  for paper in shared.first_items(8) { citations.prefetch(paper) }
  var earliest = Shortlist<u32>.new(max_citations)
  for paper in shared { earliest.offer(paper, (a, b) => is_earlier(citations, a, b)) }

  cited = earliest.best_first((a, b) => is_earlier(citations, a, b))
  Evidence {
    paper_count: shared.size,
    citations: cited.map(paper => cite(catalog, citations, cutoff, paper, term, other)),
  }
}

fn is_earlier(citations: any Citations, paper: u32, other: u32) -> Bool {
  claim never panics
  claim terminates
  claim result == precedes(citations.all(), paper, other)

  if max(paper, other) >= citations.count() { return paper < other }

  (date, other_date) = (citations.date_code(paper), citations.date_code(other))
  proof papers.codes_keep_order(citations.all()[paper].date, citations.all()[other].date)
  if date != other_date { return date < other_date }
  (citations.id(paper), paper) < (citations.id(other), other)
}

// The order in which papers are cited. No two have the same id, and all that are compared exist,
// but the proofs of the heap and the sort need an order for any two numbers.
spec fn precedes(all: [Citation], paper: u32, other: u32) -> Bool {
  if max(paper, other) >= all.size { return paper < other }
  comes_before(all[paper], all[other])
    or (not comes_before(all[other], all[paper]) and paper < other)
}

// A false citation would be worse than a panic, so this doesn't trust the intersection, and looks
// the paper up under both terms with a plain search.
fn cite(
  catalog: Catalog,
  citations: any Citations,
  cutoff: Date,
  paper: u32,
  term: u32,
  other: u32,
) -> Citation {
  claim result == citations.citation(paper) and result.date <= cutoff
  claim catalog.papers[term].has(paper) and catalog.papers[other].has(paper)

  if not (is_listed(catalog.papers[term], paper) and is_listed(catalog.papers[other], paper)) {
    panic("a cited paper has both terms")
  }

  citation = citations.citation(paper)
  if citation.date > cutoff { panic("a cited paper is dated by the cutoff") }
  citation
}

fn is_listed(papers: [u32], paper: u32) -> Bool {
  papers.get(papers.partition_point(other => other < paper)) == paper
}
