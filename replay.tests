import random
import ./evidence { Evidence }
import ./network { Bridge }
import ./samples { paper }

const cutoff = Date { year: 1985, month: 12, day: 31 }

fn suggestion(first: Str, second: Str) -> Suggestion {
  side = Evidence { paper_count: 1, citations: [paper("old", "1980-01-01", "").citation()] }
  bridge = Bridge { term: "bridge", weight: 1, with_first: side, with_second: side }
  Suggestion { first, second, cutoff, score: 1, bridge_count: 1, bridges: [bridge] }
}

// Which end of each suggestion the later papers have.
type End = first | second

// Any search that visits a suggestion for having just one of a paper's terms would pass the limit
// on a test's steps.
test "a paper costs little, however many suggestions it has one term of" {
  end = each(End.all)
  suggestions = List.filled_by(20_000, n => match end {
    :first => suggestion("shared", "t{n}")
    :second => suggestion("t{n}", "shared")
  })

  // One paper in two confirms the same suggestion.
  later = List.filled_by(60_000, n => {
    paper("{n}", "1990-01-01", "a b c d e f shared {if n % 2 == 0 { "g" } else { "t7" }}")
  })

  var trial = Replay(Index.of([], cutoff), suggestions)
  if each(true, false) {
    expect papers_that_matter(trial, later).size == 30_000
  } else {
    for each in later { trial.observe(each) }
    expect trial.confirmed_count() == 1 and trial.outcomes[7].confirmed_by?.id == "1"
  }
}

// Pairing each of a paper's terms with every other would pass the limit on a test's steps.
test "a paper costs little, however many terms it has or repeats" (seed: u64) {
  var rng = random.new(seed)
  name_count = 2 << rng.below(14)
  suggestions = List.filled_by(rng.below(2000), _ => {
    suggestion("t{rng.below(1 + rng.below(name_count))}", "t{rng.below(name_count)}")
  })

  terms = List.filled_by(1 + rng.below(20_000 >> rng.below(12)), _ => "t{rng.below(name_count)}")
  present = Set.of(terms)
  expected = List
    .filled_by(suggestions.size, at => at)
    .filter(at => present.has(suggestions[at].first) and present.has(suggestions[at].second))

  // Each pair is found once.
  expect Positions(suggestions).within(terms).sorted() == expected
}
