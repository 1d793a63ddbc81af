// Terms that have just the same papers, as most genes of a screen do.
//
// They have the same strangers and the same score with each. So once the pairs of one have failed
// to make a list, those of a later one needn't be tried.
import ./catalog { Catalog }
import ./crowds { Homes }
import ./focus { Role }

// Each term's first wanted twin, if that's an earlier term. Only those with a home are compared.
pub type Twins { first: List<u32?> }

pub spec fn Twins.are_of(self, catalog: Catalog, roles: [Role]) -> Bool {
  @first.size <= min(catalog.papers.size, roles.size) and every term, first in @first {
    if first is some(twin) {
      twin < term
        and roles[twin] == :wanted
        and catalog.papers[twin] == catalog.papers[term]
        and catalog.papers[term].size > 0
    }
  }
}

pub fn Twins.new(catalog: Catalog, homes: Homes, roles: [Role]) -> Twins {
  proved require roles.size == catalog.papers.size and homes.are_of(catalog)
  claim result.are_of(catalog, roles)

  var twins = Twins { first: [] }, first_with = Map<List<u32>, u32>()
  if homes.is_empty() { return twins }

  for term, papers in catalog.papers {
    invariant twins.first.size == term and twins.are_of(catalog, roles)
    invariant every list, twin in first_with {
      twin < term and roles[twin] == :wanted and catalog.papers[twin] == list
    }

    if homes.get(term) is none or roles[term] != :wanted {
      twins.first.push(none)
    } else if first_with.get(papers) is some(twin) {
      twins.first.push(twin)
    } else {
      first_with[papers] = u32(term)
      twins.first.push(none)
    }
  }

  twins
}

pub fn Twins.get(self, term: u32) -> u32? { try @first.get(term) }
