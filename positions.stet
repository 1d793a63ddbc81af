// Finds the suggestions that a paper has both terms of, in a time that doesn't depend on how many
// others there are.
import ./network { Suggestion }

// Where each pair is in a list of suggestions, by its first term and then its second.
pub type Positions { by_first: Map<Text, Map<Text, List<Size>>> }

pub spec fn Positions.has(self, first: Text, second: Text, at: Size) -> Bool {
  @by_first.get(first) is some(by_second) and by_second.get(second) is some(all) and all.has(at)
}

pub spec fn Positions.are_of(self, suggestions: [Suggestion]) -> Bool {
  every first: Text {
    every second: Text {
      every at: Size {
        @has(first, second, at)
          == (at < suggestions.size
            and suggestions[at].first == first
            and suggestions[at].second == second)
      }
    }
  }
}

pub fn Positions.new(suggestions: [Suggestion]) -> Positions {
  claim result.are_of(suggestions)

  var positions = Positions { by_first: Map() }
  for at, pair in suggestions {
    invariant positions.are_of(suggestions[..at])

    positions.by_first.get_or_insert(pair.first, Map()).get_or_insert(pair.second, []).push(at)
  }

  positions
}

// Returns the positions of the pairs that are among these terms.
pub fn Positions.within(self, terms: [Text]) -> List<Size> {
  claim every at: Size { result.has(at) == @has_any(terms, terms, at) }

  var found = List<Size>()
  for done, first in terms {
    // It has just the pairs whose first terms are done.
    invariant every at: Size { found.has(at) == @has_any(terms[..done], terms, at) }

    by_second = @by_first.get(first) else continue
    for k, second in terms {
      invariant every at: Size {
        found.has(at) == (@has_any(terms[..done], terms, at) or @has_any([first], terms[..k], at))
      }

      if by_second.get(second) is some(all) { found.extend(all) }
    }
  }

  found
}

pub spec fn Positions.has_any(self, firsts: [Text], seconds: [Text], at: Size) -> Bool {
  any first in firsts {
    any second in seconds { @has(first, second, at) }
  }
}
