// Rules that compare two calls of the package. Nothing here runs.
import time { Date, Year }
import ./bridges { BadPaper, Focus, Index, Options, Paper, Replay, Suggestion, UnknownTerm }
import ./literature { as_of, have_met, is_allowed, is_bridge, is_firm, is_new }

// Whether two lists differ only in papers that are dated after the cutoff.
spec fn have_same_past(ours: [Paper], theirs: [Paper], cutoff: Date) -> Bool {
  ours.filter(paper => paper.date <= cutoff) == theirs.filter(paper => paper.date <= cutoff)
}

pub proof fn later_papers_change_no_index(ours: [Paper], theirs: [Paper], cutoff: Date) {
  require have_same_past(ours, theirs, cutoff)

  claim if indexed(ours, cutoff) returns one and indexed(theirs, cutoff) returns other {
    identical(one, other)
  }
}

pub proof fn later_papers_change_no_replay_of_a_term(
  ours: [Paper],
  theirs: [Paper],
  year: Year,
  term: Str,
  options: Options,
  focus: Focus,
) {
  require have_same_past(ours, theirs, Date { year, month: 12, day: 31 })

  claim if replayed_term(ours, year, term, options, focus) returns one
      and replayed_term(theirs, year, term, options, focus) returns other {
    one == other
  }
}

pub proof fn later_papers_change_no_replay_of_pairs(
  ours: [Paper],
  theirs: [Paper],
  year: Year,
  options: Options,
  focus: Focus,
) {
  require have_same_past(ours, theirs, Date { year, month: 12, day: 31 })

  claim if replayed_pairs(ours, year, options, focus) returns one
      and replayed_pairs(theirs, year, options, focus) returns other {
    one == other
  }
}

// So where an index has no focus, the claims are about every term and every shared paper.
pub proof fn the_default_focus_drops_nothing(
  papers: [Paper],
  term: Text,
  first: Text,
  second: Text,
) {
  claim is_allowed(term, Focus {})
  claim is_bridge(papers, term, first, second, Focus {})
    == (term != first
      and term != second
      and have_met(papers, first, term)
      and have_met(papers, second, term))
}

// Later papers aren't checked, so this has to hold even if their ids are blank or repeated.
pub fn order_of_observing_changes_nothing(trial: Replay, one: Paper, other: Paper) -> Bool {
  claim result

  var ours = copy trial, theirs = copy trial
  ours.observe(one)
  ours.observe(other)
  theirs.observe(other)
  theirs.observe(one)
  ours.outcomes == theirs.outcomes
}

// Every replay of a list claims to have its first confirmations, and those leave it no choice.
pub proof fn order_of_a_list_changes_no_confirmation(
  one: Replay,
  other: Replay,
  ours: [Paper],
  theirs: [Paper],
) {
  require one.cutoff == other.cutoff and other.holds(one.outcomes.map(each => each.suggestion))
  require one.comes_after(as_of(ours, one.cutoff)), other.comes_after(as_of(theirs, one.cutoff))
  require one.has_first_confirmations(ours), other.has_first_confirmations(theirs)
  require every paper: Paper { ours.has(paper) == theirs.has(paper) }
  claim one.outcomes == other.outcomes

  prove every paper: Paper {
    as_of(ours, one.cutoff).has(paper) == as_of(theirs, one.cutoff).has(paper)
  }

  prove every id: Text {
    is_new(id, as_of(ours, one.cutoff)) == is_new(id, as_of(theirs, one.cutoff))
  }

  prove every at, outcome in one.outcomes { outcome == other.outcomes[at] }
}

// How a call ended. A refusal counts too, since one could give a later paper away.
type Ending<T> = answered(T) | refused(BadPaper) | unknown(UnknownTerm)

fn indexed(papers: [Paper], cutoff: Date) -> Ending<Index> {
  :answered(Index.of(papers, cutoff) catch problem { return :refused(problem) })
}

fn replayed_term(
  papers: [Paper],
  year: Year,
  term: Str,
  options: Options,
  focus: Focus,
) -> Ending<List<Suggestion>> {
  trial = bridges.replay_term(papers, year, term, options, focus) catch e {
    return match e {
      BadPaper(problem) => :refused(problem)
      UnknownTerm(problem) => :unknown(problem)
    }
  }

  :answered(suggestions_of(trial))
}

fn replayed_pairs(
  papers: [Paper],
  year: Year,
  options: Options,
  focus: Focus,
) -> Ending<List<Suggestion>> {
  trial = bridges.replay_pairs(papers, year, options, focus) catch problem {
    return :refused(problem)
  }

  :answered(suggestions_of(trial))
}

fn suggestions_of(trial: Replay) -> List<Suggestion> {
  trial.outcomes.map(outcome => outcome.suggestion)
}
