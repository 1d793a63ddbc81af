// Works out which of the terms that a term has met can be its bridges under a focus.
import parallel
import ./focus { Role }
import ./neighbors { Neighbors }

// An ignored term keeps its own list, since it can still be asked about by name.
pub fn without_ignored(lists: [Neighbors], roles: [Role]) -> List<Neighbors> {
  parallel.map(lists, each => {
    Neighbors.of(each.list().filter(term => roles[term] != :ignored), roles.size)
  })
}
