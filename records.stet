// The papers up to a cutoff date, with their terms turned into numbers. They arrive one at a
// time, and this is the one place that says which are refused.
import time { Date }
import ./barred { Notices }
import ./literature
import ./papers { Citation, Paper }
import ./shelf { Shelf }
import ./tagging { Tagging }

// Papers and terms are numbered with u32s.
pub const max_count = 1 << 32

// Why a paper was refused. The text is the paper's id.
pub type BadPaper = blank_id | repeated_id(Text) | blank_term(Text) | index_full

BadPaper is Shown {
  fn text(self) -> Text {
    match self {
      :blank_id => "a paper has a blank id"
      :repeated_id(id) => "two papers have the id {id}"
      :blank_term(id) => "paper {id} has a blank term"
      :index_full => "an index can't hold more than 2^32 papers or terms"
    }
  }
}

// Papers are numbered in the order that they arrived.
pub type Records {
  pub readonly cutoff: Date,
  pub readonly shelf: Shelf = Shelf(),
  ids: Set<Text> = Set(),
  pub readonly tagging: Tagging = Tagging(),
  pub readonly notices: Notices = Notices(),
}
  claim every citation in @shelf.all() { citation.date <= @cutoff }
  claim @shelf.all().size == @tagging.all().size
  claim every id: Text {
    @ids.has(id) == any citation in @shelf.all() { citation.id == id }
  }

pub fn Records.new(cutoff: Date) -> Records {
  claim result.cutoff == cutoff
    and result.tagging.all().size == 0
    and result.tagging.vocabulary.slots.size == 0
    and result.notices.are_of([])

  Records { cutoff }
}

pub spec fn Records.has_flaw(self, paper: Paper) -> Bool {
  paper.id.is_blank()
    or (any term in paper.terms { term.is_blank() })
    or any citation in @shelf.all() { citation.id == paper.id }
}

pub spec fn Records.has_room_for(self, paper: Paper) -> Bool {
  @shelf.all().size < max_count and @tagging.vocabulary.slots.size + paper.terms.size <= max_count
}

pub fn Records.add(edit self, paper: Paper) fails BadPaper {
  claim @cutoff == old @cutoff
  claim if paper.date > @cutoff { succeeds and identical(self, old self) }
  claim if fails { identical(self, old self) }
  claim if succeeds and paper.date <= @cutoff {
    @shelf.all()
      == (old @shelf).all() + [Citation { id: paper.id, title: paper.title, date: paper.date }]
  }

  claim if succeeds and paper.date <= @cutoff {
    @tagging.all() == (old @tagging).all() + [paper.terms]
  }

  claim if succeeds and paper.date <= @cutoff {
    every id: Text {
      @notices.bar(id) == ((old @notices).bar(id) or literature.bars(paper, id))
    }
  }

  claim @tagging.vocabulary.slots.size <= old @tagging.vocabulary.slots.size + paper.terms.size
  claim if paper.date <= @cutoff {
    fails == ((old self).has_flaw(paper) or not (old self).has_room_for(paper))
  }

  // This comes first, since even a refusal would let a later paper affect a replay.
  if paper.date > @cutoff { return }

  if paper.id.is_blank() { fail :blank_id }
  if @ids.has(paper.id) { fail :repeated_id(paper.id) }
  if paper.terms.any(term => term.is_blank()) { fail :blank_term(paper.id) }
  if @shelf.count() >= max_count or @tagging.vocabulary.slots.size + paper.terms.size > max_count {
    fail :index_full
  }

  @tagging.add(paper.terms)
  @ids.add(paper.id)
  @shelf.add(paper)
  @notices.add(paper)
}

pub fn Records.into_parts(take self) -> (Shelf, Tagging) {
  claim identical(result.0, old @shelf) and identical(result.1, old @tagging)

  (take @shelf, take @tagging)
}
