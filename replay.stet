// Tests the suggestions of an earlier date against the papers that came after it.
import parallel
import time { Date }
import ./citing { Borrowed }
import ./focus { Focus }
import ./ids { Ids }
import ./index { Index }
import ./intake { dated }
import ./literature { are_made_at, is_new, is_sound }
import ./network { Options, Suggestion }
import ./papers { Citation, Paper, sorts_before }
import ./positions { Positions }
import ./sieve { Sieve }

// How many papers a core takes at a time.
const batch_size = 4096

// `confirmed_by` is the first paper after the cutoff that had both terms, if there was one.
pub data Outcome { suggestion: Suggestion, confirmed_by: Citation? = none }

// A suggestion was made at another cutoff than that of the index it was to be replayed from.
pub data WrongCutoff { index: Date, suggestion: Date }

WrongCutoff is Shown {
  fn text(self) -> Text {
    "a suggestion has the cutoff {@suggestion}, but the index has the cutoff {@index}"
  }
}

// The suggestions are fixed before any later paper is seen, and keep their order.
pub type Replay {
  pub readonly cutoff: Date,
  pub readonly outcomes: List<Outcome>,
  positions: Positions,

  // Those of the index. A later record with one of them is an old paper that was sent again.
  ids: Frozen<Ids>,
}
  claim every outcome in @outcomes { outcome.suggestion.cutoff == @cutoff }
  claim every outcome in @outcomes {
    if outcome.confirmed_by is some(citation) {
      citation.date > @cutoff and @ids.lacks(citation.id)
    }
  }
  claim @positions.are_of(@outcomes.map(outcome => outcome.suggestion))

// Starts to test some of an index's suggestions, or refuses the first that has another cutoff.
pub fn Replay.new(index: Index, suggestions: [Suggestion]) -> Replay fails WrongCutoff {
  claim succeeds == are_made_at(suggestions, index.cutoff())
  claim if fails WrongCutoff(problem) {
    problem.index == index.cutoff()
      and problem.suggestion != problem.index
      and any at, pair in suggestions {
        pair.cutoff == problem.suggestion and are_made_at(suggestions[..at], index.cutoff())
      }
  }

  claim if succeeds {
    result.cutoff == index.cutoff()
      and result.holds(suggestions)
      and every outcome in result.outcomes { outcome.confirmed_by is none }
  }

  claim if succeeds {
    every papers: List<Paper> {
      if index.is_of(papers) { result.comes_after(papers) }
    }
  }

  if suggestions.first_where(pair => pair.cutoff != index.cutoff()) is some(stray) {
    fail WrongCutoff { index: index.cutoff(), suggestion: stray.cutoff }
  }

  start(index.cutoff(), index.ids, suggestions)
}

// Replays a list, with no Index. `past` has those of its papers up to the cutoff. This isn't a
// method, so that other packages can't call it.
pub fn of_list(
  cutoff: Date,
  past: [read Paper],
  suggestions: [Suggestion],
  papers: [Paper],
) -> Replay {
  proved require are_made_at(suggestions, cutoff)
  claim result.cutoff == cutoff and result.holds(suggestions)
  claim result.comes_after(past) and result.has_first_confirmations(papers)

  var trial = start(cutoff, Frozen.of(Ids.of(Borrowed { papers: past })), suggestions)
  confirming = papers_that_matter(trial, papers)
  for done, paper in confirming {
    invariant trial.has_first_confirmations(confirming[..done])

    trial.observe(paper)
  }

  trial
}

fn start(cutoff: Date, take ids: Frozen<Ids>, suggestions: [Suggestion]) -> Replay {
  proved require are_made_at(suggestions, cutoff)
  claim result.cutoff == cutoff and result.holds(suggestions)
  claim every outcome in result.outcomes { outcome.confirmed_by is none }
  claim identical(result.ids, old ids)

  outcomes = suggestions.map(suggestion => Outcome { suggestion })
  Replay { cutoff, outcomes, positions: Positions(suggestions), ids }
}

// Papers may come in any order. One is ignored if it's dated by the cutoff, or if its id is blank
// or in the index.
pub fn Replay.observe(edit self, paper: Paper) {
  claim @cutoff == old @cutoff and @outcomes.size == old @outcomes.size
  claim identical(@ids, old @ids)
  claim every at, outcome in @outcomes {
    outcome
      == if @confirms(paper, outcome.suggestion) {
        (old @outcomes)[at].with_earlier(paper)
      } else {
        (old @outcomes)[at]
      }
  }

  if paper.date <= @cutoff { return }

  matched = @positions.within(paper.terms)
  if matched.all(at => @outcomes[at].is_confirmed_before(paper.date)) { return }

  // This is the slowest test, and few papers get this far.
  if not @ids.is_new(paper.id) { return }

  for done, at in matched {
    invariant every k, outcome in old @outcomes {
      @outcomes[k] == if matched[..done].has(k) { outcome.with_earlier(paper) } else { outcome }
    }

    @outcomes[at].confirm(paper)
  }
}

// Returns the papers that confirm a suggestion. Observing any other does nothing.
fn papers_that_matter(trial: Replay, papers: [Paper]) -> List<read Paper> {
  from papers
  claim every paper in result { papers.has(paper) }
  claim every paper in papers {
    if trial.is_confirmed_by(paper) { result.has(paper) }
  }

  if trial.outcomes.is_empty() { return [] }

  sieve = Sieve(trial.outcomes.map(each => (each.suggestion.first[..], each.suggestion.second[..])))
  batches = parallel.filled_by(papers.size.ceil_div(batch_size), batch => {
    sifted(trial, sieve, papers.chunk_up_to(batch, batch_size))
  })

  prove every at, paper in papers {
    if trial.is_confirmed_by(paper) { batches[at / batch_size].has(paper) }
  } by {
    // Kept for a caller's release, whose search may not find this.
    prove papers.chunk_up_to(at / batch_size, batch_size)[at % batch_size] == paper
  }

  batches.flatten()
}

fn sifted(trial: Replay, sieve: Sieve, papers: [Paper]) -> List<read Paper> {
  from papers
  proved require every each in trial.outcomes {
    sieve.admits(each.suggestion.first, each.suggestion.second)
  }

  claim every paper in result { papers.has(paper) }
  claim every paper in papers {
    if trial.is_confirmed_by(paper) { result.has(paper) }
  }

  later = dated(papers, date => date > trial.cutoff)
  passed = sieve.sift(later.map(paper => paper.terms[..]))
  prove every at, paper in later {
    if trial.is_confirmed_by(paper) { passed.has(at) }
  }

  var found = List<read Paper>()
  for done, at in passed {
    invariant every k in 0..done {
      passed[k] < later.size
        and if trial.is_confirmed_by(later[passed[k]]) { found.has(later[passed[k]]) }
    }

    if trial.has_new_pair(later[at]) { found.push(later[at]) }
  }

  found
}

fn Replay.has_new_pair(self, paper: Paper) -> Bool {
  claim if @is_confirmed_by(paper) { result }

  not @positions.within(paper.terms).is_empty() and @ids.is_new(paper.id)
}

pub fn Replay.confirmed_count(self) -> Int {
  @outcomes.count(outcome => outcome.confirmed_by is not none)
}

fn Outcome.is_confirmed_before(self, date: Date) -> Bool {
  @confirmed_by is some(cited) and cited.date < date
}

fn Outcome.confirm(edit self, paper: Paper) {
  claim self == (old self).with_earlier(paper)

  citation = paper.citation()
  if @confirmed_by is some(earlier) and not citation.is_before(earlier) { return }
  @confirmed_by = citation
}

// Whether the outcomes are of exactly these suggestions, in this order.
pub spec fn Replay.holds(self, suggestions: [Suggestion]) -> Bool {
  @outcomes.size == suggestions.size
    and every at, outcome in @outcomes { outcome.suggestion == suggestions[at] }
}

// Whether the ids that it passes over are just the blank ones, and those of these papers.
pub spec fn Replay.comes_after(self, past: [Paper]) -> Bool {
  every id: Text { @ids.lacks(id) == is_new(id, past) }
}

// Whether each suggestion is sound for these papers, and each confirmation is new to them.
pub spec fn Replay.is_sound(self, past: [Paper], options: Options, focus: Focus) -> Bool {
  every outcome in @outcomes {
    is_sound(outcome.suggestion, past, options, focus)
      and if outcome.confirmed_by is some(cited) { is_new(cited.id, past) }
  }
}

// Whether each outcome names the first of these papers that confirms it, or none if none does.
pub spec fn Replay.has_first_confirmations(self, papers: [Paper]) -> Bool {
  every outcome in @outcomes { @is_first_confirmation(outcome, papers) }
}

spec fn Replay.is_first_confirmation(self, outcome: Outcome, papers: [Paper]) -> Bool {
  cited = outcome.confirmed_by
    else return every paper in papers { not @confirms(paper, outcome.suggestion) }

  (any paper in papers {
    @confirms(paper, outcome.suggestion) and cited == paper.citation()
  })
    and every paper in papers {
      if @confirms(paper, outcome.suggestion) { not sorts_before(paper.citation(), cited) }
    }
}

spec fn Replay.confirms(self, paper: Paper, pair: Suggestion) -> Bool {
  paper.date > @cutoff
    and @ids.lacks(paper.id)
    and paper.terms.has(pair.first)
    and paper.terms.has(pair.second)
}

pub spec fn Replay.is_confirmed_by(self, paper: Paper) -> Bool {
  any outcome in @outcomes { @confirms(paper, outcome.suggestion) }
}

// The outcome with this paper as its confirmation, unless it has one that's as early.
spec fn Outcome.with_earlier(self, paper: Paper) -> Outcome {
  if @confirmed_by is some(cited) and not sorts_before(paper.citation(), cited) { return self }
  Outcome { ..self, confirmed_by: paper.citation() }
}
