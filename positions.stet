// Finds the suggestions that a paper has both terms of. That takes about as long as trying each
// pair of its different terms, or each suggestion, whichever is less.
import ./network { Suggestion }

// Trying every pair of this many tags is quicker than making a set of them.
const few_tags = 32

// Where each pair is in a list of suggestions, by its first term and then its second.
pub type Positions { by_first: Map<Text, Map<Text, List<Size>>> }

pub spec fn Positions.has(self, first: Text, second: Text, at: Size) -> Bool {
  @by_first.get(first) is some(by_second) and is_under(by_second, second, at)
}

pub spec fn Positions.are_of(self, suggestions: [Suggestion]) -> Bool {
  every first: Text {
    every second: Text {
      every at: Size {
        @has(first, second, at)
          == (at < suggestions.size
            and suggestions[at].first == first
            and suggestions[at].second == second)
      }
    }
  }
}

pub fn Positions.new(suggestions: [Suggestion]) -> Positions {
  claim result.are_of(suggestions)

  var positions = Positions { by_first: Map() }
  for at, pair in suggestions {
    invariant positions.are_of(suggestions[..at])

    positions.by_first.get_or_insert(pair.first, Map()).get_or_insert(pair.second, []).push(at)
  }

  positions
}

// Returns the positions of the pairs that are among these terms, once each.
pub fn Positions.within(self, terms: [Text]) -> List<Size> {
  claim every at: Size { result.has(at) == @has_any(terms, terms, at) }

  if terms.size > few_tags { @within_many(terms) } else { @within_few(terms) }
}

fn Positions.within_few(self, terms: [Text]) -> List<Size> {
  claim every at: Size { result.has(at) == @has_any(terms, terms, at) }

  var found = List<Size>()
  for done, first in terms {
    // It has just the pairs whose first terms are done.
    invariant every at: Size { found.has(at) == @has_any(terms[..done], terms, at) }

    by_second = @by_first.get(first) else continue
    for k, second in terms {
      invariant every at: Size {
        found.has(at) == (@has_any(terms[..done], terms, at) or @has_any([first], terms[..k], at))
      }

      if by_second.get(second) is some(all) { found.extend(all) }
    }
  }

  found.sort()
  found.dedup()
  found
}

fn Positions.within_many(self, terms: [Text]) -> List<Size> {
  claim every at: Size { result.has(at) == @has_any(terms, terms, at) }

  if not terms.any(name => @by_first.has(name)) { return [] }

  var present = Set<Str>()
  for done, name in terms {
    invariant every each: Text { present.has(each) == terms[..done].has(each) }

    present.add(name)
  }

  var found = List<Size>()
  for first in present {
    // It has just the pairs whose first terms are done.
    invariant every at: Size {
      found.has(at) == any each in terms { not _rest.has(each) and @has_any([each], terms, at) }
    }

    if @by_first.get(first) is some(by_second) {
      more = among(by_second, present)
      prove every at: Size { more.has(at) == @has_any([first], terms, at) }
      found.append(more)
    }
  }

  found
}

// Returns the positions under the second terms that are present, by trying whichever are fewer.
fn among(by_second: Map<Text, List<Size>>, present: Set<Str>) -> List<Size> {
  claim every at: Size {
    result.has(at) == any second: Text { present.has(second) and is_under(by_second, second, at) }
  }

  var found = List<Size>()
  if by_second.size < present.size {
    for second, all in by_second {
      invariant every at: Size {
        found.has(at) == any each: Text {
          present.has(each) and not _rest.has(each) and is_under(by_second, each, at)
        }
      }

      if present.has(second) { found.extend(all) }
    }
  } else {
    for second in present {
      invariant every at: Size {
        found.has(at) == any each: Text {
          present.has(each) and not _rest.has(each) and is_under(by_second, each, at)
        }
      }

      if by_second.get(second) is some(all) { found.extend(all) }
    }
  }

  found
}

spec fn is_under(by_second: Map<Text, List<Size>>, second: Text, at: Size) -> Bool {
  by_second.get(second) is some(all) and all.has(at)
}

pub spec fn Positions.has_any(self, firsts: [Text], seconds: [Text], at: Size) -> Bool {
  any first in firsts {
    any second in seconds { @has(first, second, at) }
  }
}
