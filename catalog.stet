// The terms' names, and the papers that have each.
//
// A `term` is a number. The term with the most papers is 0, and names settle ties, so the numbers
// don't depend on the order in which papers arrived.
import parallel
import ./ascending { ascends, shared }
import ./barred { Barred }
import ./postings { has_tag }
import ./tagging { Tagging }

part proofs/catalog

pub type Catalog {
  slots: Map<Text, u32>,
  slot_of_term: List<u32>,
  pub readonly term_of_slot: List<u32>,
  pub readonly paper_count: Size,

  // Each term's papers, in ascending order.
  pub readonly papers: List<List<u32>>,

  // These are listed like any other paper, but don't support a bridge.
  pub readonly barred: Barred,
}
  claim @slots.size == @papers.size and are_inverse(@slot_of_term, @term_of_slot, @papers.size)
  claim every slot, entry in @slots.entry_list() { entry.value == slot }
  claim every list in @papers {
    ascends(list) and every paper in list { paper < @paper_count }
  }
  claim every later, list in @papers {
    every term in 0..later { @papers[term].size >= list.size }
  }

spec fn are_inverse(there: [u32], back: [u32], count: Int) -> Bool {
  there.size == count
    and back.size == count
    and (every at, to in there { to < count and back[to] == at })
    and every at, to in back { to < count and there[to] == at }
}

// The name of each term.
pub spec fn Catalog.names(self) -> List<Text> {
  claim result.size == @papers.size

  @slot_of_term.map(slot => @slots.keys()[slot])
}

// Whether each paper is listed under just the terms that these lists give it.
pub spec fn Catalog.describes(self, terms_of: [List<Text>]) -> Bool {
  @paper_count == terms_of.size
    and (every terms in terms_of {
      every name in terms { @names().has(name) }
    })
    and every term, list in @papers {
      every paper, terms in terms_of {
        (any listed in list { listed == paper }) == terms.has(@names()[term])
      }
    }
}

// Whether some paper is listed under both terms.
pub spec fn Catalog.have_met(self, term: Int, other: Int) -> Bool {
  claim if result { 0 <= term < @papers.size and 0 <= other < @papers.size }

  0 <= term < @papers.size
    and 0 <= other < @papers.size
    and any paper in @papers[term] { @papers[other].has(paper) }
}

// Whether some paper that isn't barred is listed under both.
pub spec fn Catalog.is_supported(self, term: Int, other: Int) -> Bool {
  claim if result { 0 <= term < @papers.size and 0 <= other < @papers.size }

  0 <= term < @papers.size
    and 0 <= other < @papers.size
    and any paper in @papers[term] { @papers[other].has(paper) and not @barred.holds(paper) }
}

// Whether some barred paper is listed under both.
pub spec fn Catalog.share_barred(self, term: Int, other: Int) -> Bool {
  0 <= term < @papers.size
    and 0 <= other < @papers.size
    and any paper in @papers[term] { @papers[other].has(paper) and @barred.holds(paper) }
}

// The papers that support the side of a bridge between two terms.
pub spec fn Catalog.support(self, term: Int, other: Int) -> List<u32> {
  shared(@papers.get(term) else [], @papers.get(other) else [])
    .filter(paper => not @barred.holds(paper))
}

// Whether a paper is listed under just the terms of its slots.
pub spec fn Catalog.inverts(self, tagging: Tagging) -> Bool {
  @paper_count == tagging.starts.size - 1
    and @papers.size == tagging.vocabulary.slots.size
    and every slot, term in @term_of_slot {
      postings.is_list_for(@papers[term], tagging.tags, tagging.starts, slot)
    }
}

pub fn Catalog.new(tagging: Tagging, take barred: Barred) -> Catalog {
  claim result.inverts(tagging) and result.describes(tagging.all())
  claim identical(result.barred, old barred)

  slots = tagging.vocabulary.slots
  var by_slot = postings.invert(tagging.tags, tagging.starts, slots.size)

  var slot_of_term = List.filled_by(slots.size, slot => u32(slot))
  parallel.sort_by(edit slot_of_term, slot => (-by_slot[slot].size, slots.key_at(slot)[..]))
  term_of_slot = inverse(slot_of_term)

  spec lists = by_slot
  var papers = List<List<u32>>()
  papers.reserve(slots.size)
  for term, slot in slot_of_term {
    invariant papers.size == term and every k in 0..term { papers[k] == lists[slot_of_term[k]] }
    invariant every k in term..slots.size { by_slot[slot_of_term[k]] == lists[slot_of_term[k]] }

    papers.push(by_slot[slot].take())
  }

  catalog = Catalog {
    slots,
    slot_of_term,
    term_of_slot,
    paper_count: tagging.paper_count(),
    papers,
    barred,
  }

  proof inverting_describes(catalog, tagging)
  catalog
}

fn inverse(order: [u32]) -> List<u32> {
  proved require every at, to in order {
    to < order.size and every k in 0..at { order[k] != to }
  }

  proved require every to in 0..order.size {
    any each in order { each == to }
  }

  claim are_inverse(order, result, order.size)

  var back = List.filled(order.size, u32(0))
  for at, to in order { back[to] = u32(at) }
  back
}

pub proof fn names_differ(catalog: Catalog, term: Int, other: Int) {
  require 0 <= term < catalog.papers.size, 0 <= other < catalog.papers.size
  claim (catalog.names()[term] == catalog.names()[other]) == (term == other)
}

pub fn Catalog.term_count(self) -> Size {
  claim result == @papers.size <= 1 << 32

  @papers.size
}

pub fn Catalog.find(self, name: Str) -> u32? {
  claim (result is not none) == @names().has(name)
  claim if result is some(term) { term < @papers.size and @names()[term] == name }

  prove every slot, term in @term_of_slot { @names()[term] == @slots.keys()[slot] }
  @term_of_slot[try @slots.get(name)]
}

pub fn Catalog.name(self, term: u32) -> Str {
  claim term < @papers.size and result == @names()[term]

  @slots.key_at(@slot_of_term[term])
}
