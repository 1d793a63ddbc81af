// The papers that tie two terms together.
import ./intersect
import ./papers { Citation }
import ./records { Records }
import ./shortlist { Shortlist }

pub type Positive = Size where it >= 1

// How many papers have both terms, and the earliest of them in order of date.
pub data Evidence { paper_count: Size, citations: List<Citation> }
  where 1 <= citations.size <= paper_count

pub fn count_together(records: Records, slot: u32, other_slot: u32) -> Int {
  intersect.count(records.papers_of(slot), records.papers_of(other_slot))
}

// The two terms have to share a paper.
pub fn gather(records: Records, slot: u32, other_slot: u32, max_citations: Positive) -> Evidence {
  shared = intersect.common(records.papers_of(slot), records.papers_of(other_slot))
  var earliest = Shortlist<u32>.new(max_citations)
  for paper in shared { earliest.offer(paper, (a, b) => is_earlier(records, a, b)) }

  cited = earliest.best_first((a, b) => is_earlier(records, a, b))
  Evidence {
    paper_count: shared.size,
    citations: cited.map(paper => cite(records, paper, slot, other_slot)),
  }
}

fn is_earlier(records: Records, paper: u32, other: u32) -> Bool {
  records.citations[paper].is_before(records.citations[other])
}

// A false citation would be worse than a panic, so this looks at the paper's own tags and doesn't
// trust the intersection.
fn cite(records: Records, paper: u32, slot: u32, other_slot: u32) -> Citation {
  claim result == records.citations[paper] and result.date <= records.cutoff
  claim records.terms_of(paper).has(slot) and records.terms_of(paper).has(other_slot)

  tags = records.terms_of(paper)
  if not (tags.has(slot) and tags.has(other_slot)) { panic("a cited paper has both terms") }
  records.citations[paper]
}
