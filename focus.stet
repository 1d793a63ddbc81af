// What a search is narrowed to.
import ./catalog { Catalog }
import ./literature { is_allowed }

pub type PaperCount = Int where it >= 1
pub type Percentage = Int where it >= 0

// The lists may repeat a term, or have terms that no indexed paper has.
pub data Focus {
  // How many papers each side of a bridge must have, leaving out retracted ones and notices.
  min_papers: PaperCount = 1,

  // How common each side must be, where 100 is as common as chance.
  min_strength: Percentage = 0,

  // These are never a bridge, and never suggested, even if they're wanted too.
  ignored: List<Text> = [],

  // If there's a list, only its terms are suggested. A bridge needn't be on it.
  wanted: List<Text>? = none,
}

// Whether a side that `together` papers support is firm, if its terms have `one` and `other` of
// `all` the papers.
pub fn is_firm(focus: Focus, together: Int, one: Size, other: Size, all: Size) -> Bool {
  claim result == is_firm_with(focus, together, one, other, all)

  // The strength has up to 63 bits, and no count is over 2^32, so these fit.
  together >= focus.min_papers
    and 100 * i128(together) * i128(all) >= i128(focus.min_strength) * i128(one) * i128(other)
}

pub spec fn is_firm_with(focus: Focus, together: Int, one: Int, other: Int, all: Int) -> Bool {
  together >= focus.min_papers and 100 * together * all >= focus.min_strength * one * other
}

// Whether every supported side is firm.
pub fn takes_any_side(focus: Focus) -> Bool { focus.min_papers == 1 and focus.min_strength == 0 }

// What a focus lets a term be.
pub type Role = ignored | bridge | wanted

pub spec fn are_roles(all: [Role], focus: Focus, catalog: Catalog) -> Bool {
  all.size == catalog.papers.size and every term, name in catalog.names() {
    (all[term] == :ignored) == focus.ignored.has(name)
      and (all[term] == :wanted) == is_allowed(name, focus)
  }
}

// Returns each term's role.
pub fn roles(focus: Focus, catalog: Catalog) -> List<Role> {
  claim are_roles(result, focus, catalog)

  var all =
    List.filled(catalog.term_count(), if focus.wanted is none { Role.wanted } else { :bridge })
  if focus.wanted is some(names) { assign(edit all, catalog, names, :wanted) }
  assign(edit all, catalog, focus.ignored, :ignored)
  all
}

fn assign(edit all: [Role], catalog: Catalog, names: [Text], role: Role) {
  proved require all.size == catalog.papers.size
  claim every term, name in catalog.names() {
    all[term] == if names.has(name) { role } else { (old all)[term] }
  }

  for done, name in names {
    invariant every term, each in catalog.names() {
      all[term] == if names[..done].has(each) { role } else { (old all)[term] }
    }

    if catalog.find(name) is some(term) { all[term] = role }
  }
}
