// Which papers have which terms, both ways round.
//
// A `term` is a number. The term with the most papers is 0, and names settle ties, so the numbers
// don't depend on the order in which papers arrived.
import parallel
import ./postings
import ./tagging { Tagging }
import ./vocabulary { Vocabulary }

pub type Catalog {
  vocabulary: Vocabulary,
  slot_of_term: List<u32>,
  term_of_slot: List<u32>,

  // Each term's papers, in ascending order.
  pub readonly papers: List<List<u32>>,

  // Paper p's terms are tags[starts[p]..starts[p + 1]], with any repeats that it had.
  pub readonly tags: List<u32>,
  pub readonly starts: List<Size>,
}

pub fn Catalog.new(take tagging: Tagging) -> Catalog {
  (vocabulary, tags_by_slot, starts) = tagging.into_parts()
  var tags = tags_by_slot
  var by_slot = postings.invert(tags, starts, vocabulary.count())

  var slot_of_term = List.filled_by(vocabulary.count(), slot => u32(slot))
  parallel.sort_by(edit slot_of_term, slot => (-by_slot[slot].size, vocabulary.name(slot)))
  var term_of_slot = List.filled(vocabulary.count(), u32(0))
  for term, slot in slot_of_term { term_of_slot[slot] = u32(term) }

  tags.parallel_chunks(1 << 16, (_, edit chunk) => {
    for edit tag in chunk { tag = term_of_slot[tag] }
  })

  papers = slot_of_term.map(slot => by_slot[slot].take())
  Catalog { vocabulary, slot_of_term, term_of_slot, papers, tags, starts }
}

pub fn Catalog.paper_count(self) -> Size { @starts.size - 1 }

pub fn Catalog.term_count(self) -> Size { @papers.size }

pub fn Catalog.find(self, name: Str) -> u32? { @term_of_slot[try @vocabulary.find(name)] }

pub fn Catalog.name(self, term: u32) -> Str { @vocabulary.name(@slot_of_term[term]) }

pub fn Catalog.terms_of(self, paper: u32) -> [u32] {
  @tags[@starts[paper]..@starts[Int(paper) + 1]]
}

pub inline fn Catalog.prefetch_terms(self, paper: u32) {
  @tags.prefetch(@starts[paper])
  @tags.prefetch(@starts[Int(paper) + 1] - 1)
}
