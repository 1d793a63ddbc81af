// The papers that are barred from supporting a bridge: each notice, and the paper that it retracts.
import parallel
import ./citing { Citations }
import ./literature { is_barred }
import ./papers { Citation, Paper }

// The ids that notices have or name. They're only matched with papers once all have arrived, so a
// notice can come before its paper or after it.
pub type Notices { ids: Set<Text> = Set() }

pub spec fn Notices.bar(self, id: Text) -> Bool { @ids.has(id) }

pub spec fn Notices.are_of(self, papers: [Paper]) -> Bool {
  every id: Text { @bar(id) == is_barred(id, papers) }
}

pub fn Notices.new() -> Notices {
  claim result.are_of([])

  Notices {}
}

// Does nothing unless the paper is a notice.
pub fn Notices.add(edit self, paper: Paper) {
  claim every id: Text {
    @bar(id) == ((old self).bar(id) or literature.bars(paper, id))
  }

  if not paper.is_notice() { return }
  @ids.add(paper.id)
  @ids.add(paper.retracts)
}

// Does what adding each paper would, but looks for the notices on all cores.
pub fn Notices.of(papers: [read Paper]) -> Notices {
  claim result.are_of(papers)

  found = parallel.filter(papers, paper => paper.is_notice())
  var notices = Notices()
  for done, notice in found {
    invariant notices.are_of(found[..done])

    notices.add(notice)
  }

  notices
}

// Whether each paper is barred. The list is empty if there are no notices.
pub type Barred { flags: List<Bool> }

pub spec fn Barred.holds(self, paper: Int) -> Bool { 0 <= paper < @flags.size and @flags[paper] }

pub spec fn Barred.are_of(self, papers: [Paper]) -> Bool {
  every at, paper in papers { @holds(at) == is_barred(paper.id, papers) }
}

pub fn Barred.new(notices: Notices, citations: any Citations) -> Barred {
  claim every at, citation in citations.all() { result.holds(at) == notices.bar(citation.id) }

  if notices.ids.is_empty() { return Barred { flags: [] } }

  flags = parallel.filled_by(citations.count(), paper => notices.ids.has(citations.id(u32(paper))))
  Barred { flags }
}

pub fn Barred.is_empty(self) -> Bool {
  claim if result {
    every paper: Int { not @holds(paper) }
  }

  @flags.is_empty()
}

pub inline fn Barred.has(self, paper: Size) -> Bool {
  claim result == @holds(paper)

  paper < @flags.size and @flags[paper]
}
