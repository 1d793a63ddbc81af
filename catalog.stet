// The terms' names, and the papers that have each.
//
// A `term` is a number. The term with the most papers is 0, and names settle ties, so the numbers
// don't depend on the order in which papers arrived.
import parallel
import ./postings
import ./tagging { Tagging }

pub type Catalog {
  slots: Map<Text, u32>,
  slot_of_term: List<u32>,
  pub readonly term_of_slot: List<u32>,
  pub readonly paper_count: Size,

  // Each term's papers, in ascending order.
  pub readonly papers: List<List<u32>>,
}

pub fn Catalog.new(tagging: Tagging) -> Catalog {
  slots = tagging.vocabulary.slots
  var by_slot = postings.invert(tagging.tags, tagging.starts, slots.size)

  var slot_of_term = List.filled_by(slots.size, slot => u32(slot))
  parallel.sort_by(edit slot_of_term, slot => (-by_slot[slot].size, slots.key_at(slot)[..]))
  var term_of_slot = List.filled(slots.size, u32(0))
  for term, slot in slot_of_term { term_of_slot[slot] = u32(term) }

  papers = slot_of_term.map(slot => by_slot[slot].take())
  Catalog { slots, slot_of_term, term_of_slot, paper_count: tagging.paper_count(), papers }
}

pub fn Catalog.term_count(self) -> Size { @papers.size }

pub fn Catalog.find(self, name: Str) -> u32? { @term_of_slot[try @slots.get(name)] }

pub fn Catalog.name(self, term: u32) -> Str { @slots.key_at(@slot_of_term[term]) }
