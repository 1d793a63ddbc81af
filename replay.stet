// Tests the suggestions of an earlier date against the papers that came after it.
import parallel
import time { Date }
import ./network { Suggestion }
import ./papers { Citation, Paper, dated }
import ./sieve { Sieve }

// How many papers a core takes at a time.
const batch_size = 4096

// `confirmed_by` is the first paper after the cutoff that had both terms, if there was one.
pub data Outcome { suggestion: Suggestion, confirmed_by: Citation? = none }

// The suggestions are fixed before any later paper is seen, and keep their order.
pub type Replay {
  pub readonly cutoff: Date,
  pub readonly outcomes: List<Outcome>,
  positions_by_first_term: Map<Text, List<Size>>,
}
  claim every outcome in @outcomes {
    if outcome.confirmed_by is some(citation) { citation.date > @cutoff }
  }
  claim every _, positions in @positions_by_first_term {
    every at in positions { at < @outcomes.size }
  }

// The cutoff is that of the index that made the suggestions.
pub fn Replay.new(cutoff: Date, suggestions: [Suggestion]) -> Replay {
  claim result.cutoff == cutoff and result.outcomes.size == suggestions.size
  claim every at, outcome in result.outcomes {
    outcome.suggestion == suggestions[at] and outcome.confirmed_by is none
  }

  var positions_by_first_term = Map<Text, List<Size>>()
  for at, suggestion in suggestions {
    positions_by_first_term.get_or_insert(suggestion.first, []).push(at)
  }

  outcomes = suggestions.map(suggestion => Outcome { suggestion })
  Replay { cutoff, outcomes, positions_by_first_term }
}

// Papers may come in any order. One that's dated by the cutoff is ignored.
pub fn Replay.observe(edit self, paper: Paper) {
  claim @cutoff == old @cutoff and @outcomes.size == old @outcomes.size
  claim every at, outcome in @outcomes { follows_from(outcome, (old @outcomes)[at], paper) }

  if paper.date <= @cutoff { return }

  for term in paper.terms {
    positions = @positions_by_first_term.get(term) else continue
    for at in positions { @outcomes[at].consider(paper) }
  }
}

// Returns the later papers that have both terms of a suggestion. Observing any other does nothing.
pub fn papers_that_matter(trial: Replay, papers: [Paper]) -> List<read Paper> {
  from papers

  if trial.outcomes.is_empty() { return [] }

  sieve = Sieve(trial.outcomes.map(each => (each.suggestion.first[..], each.suggestion.second[..])))
  batches = parallel.filled_by(papers.size.ceil_div(batch_size), batch => {
    later = dated(papers.chunk_up_to(batch, batch_size), date => date > trial.cutoff)
    var found = List<read Paper>()
    for at in sieve.sift(later.map(paper => paper.terms[..])) {
      if trial.has_pair(later[at]) { found.push(later[at]) }
    }

    found
  })

  batches.flatten()
}

fn Replay.has_pair(self, paper: Paper) -> Bool {
  paper.terms.any(term => {
    positions = @positions_by_first_term.get(term) else return false
    positions.any(at => paper.terms.has(@outcomes[at].suggestion.second))
  })
}

pub fn Replay.confirmed_count(self) -> Int {
  @outcomes.count(outcome => outcome.confirmed_by is not none)
}

fn Outcome.consider(edit self, paper: Paper) {
  if not (paper.terms.has(@suggestion.second) and paper.terms.has(@suggestion.first)) { return }

  citation = paper.citation()
  if @confirmed_by is some(earlier) and not citation.is_before(earlier) { return }
  @confirmed_by = citation
}

// Whether the outcomes are of exactly these suggestions, in this order.
pub spec fn Replay.holds(self, suggestions: [Suggestion]) -> Bool {
  @outcomes.size == suggestions.size
    and every at, outcome in @outcomes { outcome.suggestion == suggestions[at] }
}

// A paper leaves the suggestion alone, and can only confirm it by having both of its terms.
spec fn follows_from(after: Outcome, before: Outcome, paper: Paper) -> Bool {
  after.suggestion == before.suggestion
    and (after.confirmed_by == before.confirmed_by
      or (after.confirmed_by
          == some(Citation { id: paper.id, title: paper.title, date: paper.date })
        and paper.terms.has(before.suggestion.first)
        and paper.terms.has(before.suggestion.second)))
}
