// The papers that tie two terms together.
import ./catalog { Catalog }
import ./intersect
import ./papers { Citation }
import ./shortlist { Shortlist }

pub type Positive = Size where it >= 1

// How many papers have both terms, and the earliest of them in order of date.
pub data Evidence { paper_count: Size, citations: List<Citation> }
  where 1 <= citations.size <= paper_count

pub fn count_together(catalog: Catalog, term: u32, other: u32) -> Int {
  intersect.count(catalog.papers[term], catalog.papers[other])
}

// The two terms have to share a paper.
pub fn gather(
  catalog: Catalog,
  citations: [Citation],
  term: u32,
  other: u32,
  max_citations: Positive,
) -> Evidence {
  shared = intersect.common(catalog.papers[term], catalog.papers[other])
  var earliest = Shortlist<u32>.new(max_citations)
  for paper in shared { earliest.offer(paper, (a, b) => is_earlier(citations, a, b)) }

  cited = earliest.best_first((a, b) => is_earlier(citations, a, b))
  Evidence {
    paper_count: shared.size,
    citations: cited.map(paper => cite(catalog, citations, paper, term, other)),
  }
}

fn is_earlier(citations: [Citation], paper: u32, other: u32) -> Bool {
  citations[paper].is_before(citations[other])
}

// A false citation would be worse than a panic, so this looks at the paper's own tags and doesn't
// trust the intersection.
fn cite(catalog: Catalog, citations: [Citation], paper: u32, term: u32, other: u32) -> Citation {
  claim result == citations[paper]
  claim catalog.terms_of(paper).has(term) and catalog.terms_of(paper).has(other)

  tags = catalog.terms_of(paper)
  if not (tags.has(term) and tags.has(other)) { panic("a cited paper has both terms") }
  citations[paper]
}
