// What a search is narrowed to.
import ./catalog { Catalog }

// The lists may repeat a term, or have terms that no indexed paper has.
pub data Focus {
  // These are never a bridge, and never suggested, even if they're wanted too.
  ignored: List<Text> = [],

  // If there's a list, only its terms are suggested. A bridge needn't be on it.
  wanted: List<Text>? = none,
}

// What a focus lets a term be.
pub type Role = ignored | bridge | wanted

// Returns each term's role.
pub fn roles(focus: Focus, catalog: Catalog) -> List<Role> {
  var all =
    List.filled(catalog.term_count(), if focus.wanted is none { Role.wanted } else { :bridge })
  if focus.wanted is some(names) { assign(edit all, catalog, names, :wanted) }
  assign(edit all, catalog, focus.ignored, :ignored)
  all
}

fn assign(edit all: [Role], catalog: Catalog, names: [Text], role: Role) {
  for name in names {
    if catalog.find(name) is some(term) { all[term] = role }
  }
}
