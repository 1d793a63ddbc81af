// The papers up to a cutoff date, with their terms turned into numbers. This is the only way into
// an index, so it's the one place that keeps later papers out.
import time { Date }
import ./papers { Citation, Paper }

// Papers and terms are numbered with u32s.
const max_count = 1 << 32

// Why a paper was refused. The text is the paper's id.
pub type BadPaper = blank_id | repeated_id(Text) | blank_term(Text) | index_full

BadPaper is Shown {
  fn text(self) -> Text {
    match self {
      :blank_id => "a paper has a blank id"
      :repeated_id(id) => "two papers have the id {id}"
      :blank_term(id) => "paper {id} has a blank term"
      :index_full => "an index can't hold more than 2^32 papers or terms"
    }
  }
}

// Papers and terms are both numbered in the order that they arrived.
pub type Records {
  pub readonly cutoff: Date,
  pub readonly citations: List<Citation> = [],
  ids: Set<Text> = Set(),

  // Each term's papers, in ascending order.
  pub readonly papers_by_term: Map<Text, List<u32>> = Map(),

  // Paper p's terms are tags[tag_starts[p]..tag_starts[p + 1]].
  pub readonly tags: List<u32> = [],
  pub readonly tag_starts: List<Size> = [0],
}
  claim every citation in @citations { citation.date <= @cutoff }

pub fn Records.new(cutoff: Date) -> Records { Records { cutoff } }

pub fn Records.add(edit self, paper: Paper) fails BadPaper {
  claim @cutoff == old @cutoff
  claim if paper.date > @cutoff { succeeds and identical(self, old self) }
  claim if fails { identical(self, old self) }
  claim if succeeds and paper.date <= @cutoff {
    @citations == old @citations + [Citation { id: paper.id, title: paper.title, date: paper.date }]
  }

  // This comes first, since even a refusal would let a later paper affect a replay.
  if paper.date > @cutoff { return }

  if paper.id.is_blank() { fail :blank_id }
  if @ids.has(paper.id) { fail :repeated_id(paper.id) }
  if paper.terms.any(term => term.is_blank()) { fail :blank_term(paper.id) }
  if @citations.size >= max_count or @papers_by_term.size + paper.terms.size > max_count {
    fail :index_full
  }

  number = u32(@citations.size)
  for name in paper.terms {
    term = @papers_by_term.position_or_insert(name, [])
    edit tagged = @papers_by_term.value_at(term)
    if tagged.last() != number {
      tagged.push(number)
      @tags.push(u32(term))
    }
  }

  @tag_starts.push(@tags.size)
  @ids.add(paper.id)
  @citations.push(paper.citation())
}

pub fn Records.terms_of(self, paper: u32) -> [u32] {
  @tags[@tag_starts[paper]..@tag_starts[Int(paper) + 1]]
}

pub fn Records.papers_of(self, slot: u32) -> [u32] { @papers_by_term.value_at(slot) }
