// What a search is narrowed to.
import ./catalog { Catalog }

pub type PaperCount = Int where it >= 1
pub type Percentage = Int where it >= 0

// The lists may repeat a term, or have terms that no indexed paper has.
pub data Focus {
  // How many papers each side of a bridge must have.
  min_papers: PaperCount = 1,

  // How common each side must be, where 100 is as common as chance.
  min_strength: Percentage = 0,

  // These are never a bridge, and never suggested, even if they're wanted too.
  ignored: List<Text> = [],

  // If there's a list, only its terms are suggested. A bridge needn't be on it.
  wanted: List<Text>? = none,
}

// Whether two terms that share `together` papers can be a side of a bridge, if they have `one` and
// `other` of `all` the papers.
pub fn is_firm(focus: Focus, together: Int, one: Size, other: Size, all: Size) -> Bool {
  // The strength has up to 63 bits, and no count is over 2^32, so these fit.
  together >= focus.min_papers
    and 100 * i128(together) * i128(all) >= i128(focus.min_strength) * i128(one) * i128(other)
}

// Whether one shared paper always makes a tie firm.
pub fn takes_any_tie(focus: Focus) -> Bool { focus.min_papers == 1 and focus.min_strength == 0 }

// What a focus lets a term be.
pub type Role = ignored | bridge | wanted

// Returns each term's role.
pub fn roles(focus: Focus, catalog: Catalog) -> List<Role> {
  var all =
    List.filled(catalog.term_count(), if focus.wanted is none { Role.wanted } else { :bridge })
  if focus.wanted is some(names) { assign(edit all, catalog, names, :wanted) }
  assign(edit all, catalog, focus.ignored, :ignored)
  all
}

fn assign(edit all: [Role], catalog: Catalog, names: [Text], role: Role) {
  for name in names {
    if catalog.find(name) is some(term) { all[term] = role }
  }
}
