// Rules that compare two calls of the package. Nothing here runs.
import time { Date, Year }
import ./bridges {
  BadPaper, Evidence, Focus, Index, Options, Paper, Replay, Suggestion, UnknownTerm,
}
import ./literature {
  as_of, count_support, count_together, have_met, is_allowed, is_barred, is_bridge, is_evidence,
  is_firm, is_new, is_supported,
}

// Whether two lists differ only in papers that are dated after the cutoff.
spec fn have_same_past(ours: [Paper], theirs: [Paper], cutoff: Date) -> Bool {
  ours.filter(paper => paper.date <= cutoff) == theirs.filter(paper => paper.date <= cutoff)
}

pub proof fn later_papers_change_no_index(ours: [Paper], theirs: [Paper], cutoff: Date) {
  require have_same_past(ours, theirs, cutoff)

  claim if indexed(ours, cutoff) returns one and indexed(theirs, cutoff) returns other {
    identical(one, other)
  }
}

pub proof fn later_papers_change_no_replay_of_a_term(
  ours: [Paper],
  theirs: [Paper],
  year: Year,
  term: Str,
  options: Options,
  focus: Focus,
) {
  require have_same_past(ours, theirs, Date { year, month: 12, day: 31 })

  claim if replayed_term(ours, year, term, options, focus) returns one
      and replayed_term(theirs, year, term, options, focus) returns other {
    one == other
  }
}

pub proof fn later_papers_change_no_replay_of_pairs(
  ours: [Paper],
  theirs: [Paper],
  year: Year,
  options: Options,
  focus: Focus,
) {
  require have_same_past(ours, theirs, Date { year, month: 12, day: 31 })

  claim if replayed_pairs(ours, year, options, focus) returns one
      and replayed_pairs(theirs, year, options, focus) returns other {
    one == other
  }
}

// So where an index has no focus, the claims are about every term and every supported side.
pub proof fn the_default_focus_drops_nothing(
  papers: [Paper],
  term: Text,
  first: Text,
  second: Text,
) {
  claim is_allowed(term, Focus {})
  claim is_bridge(papers, term, first, second, Focus {})
    == (term != first
      and term != second
      and is_supported(papers, first, term)
      and is_supported(papers, second, term))
}

// And where there are no notices, every paper that has both terms supports their side.
pub proof fn only_notices_drop_papers(papers: [Paper], one: Text, other: Text) {
  require every paper in papers { paper.retracts.is_blank() }
  claim is_supported(papers, one, other) == have_met(papers, one, other)
  claim count_support(papers, one, other) == count_together(papers, one, other)
}

// Every side of a listed bridge is claimed to be evidence. This is the harm that it rules out.
pub proof fn no_side_rests_on_a_retraction(
  side: Evidence,
  papers: [Paper],
  one: Text,
  other: Text,
  limit: Size,
  notice: Paper,
) {
  require is_evidence(side, papers, one, other, limit)
  require papers.has(notice), not notice.retracts.is_blank()
  claim every citation in side.citations {
    citation.id != notice.id and citation.id != notice.retracts
  }

  claim side.paper_count <= papers.count(paper => {
    paper.terms.has(one)
      and paper.terms.has(other)
      and paper.retracts.is_blank()
      and paper.id != notice.retracts
  })
}

// So it makes no difference to a bridge whether a notice arrives before or after its paper.
pub proof fn order_changes_no_bridge(
  ours: [Paper],
  theirs: [Paper],
  term: Text,
  first: Text,
  second: Text,
  focus: Focus,
) {
  require is_permutation(ours, theirs)
  claim is_bridge(ours, term, first, second, focus) == is_bridge(theirs, term, first, second, focus)
  claim count_support(ours, first, term) == count_support(theirs, first, term)

  order_changes_no_side(ours, theirs, first, term, focus)
  order_changes_no_side(ours, theirs, second, term, focus)
}

proof fn order_changes_no_side(
  ours: [Paper],
  theirs: [Paper],
  one: Text,
  other: Text,
  focus: Focus,
) {
  require is_permutation(ours, theirs)
  claim count_support(ours, one, other) == count_support(theirs, one, other)
  claim is_supported(ours, one, other) == is_supported(theirs, one, other)
  claim is_firm(ours, one, other, focus) == is_firm(theirs, one, other, focus)

  prove every id: Text { is_barred(id, ours) == is_barred(id, theirs) }
}

// Later papers aren't checked, so this has to hold even if their ids are blank or repeated.
pub fn order_of_observing_changes_nothing(trial: Replay, one: Paper, other: Paper) -> Bool {
  claim result

  var ours = copy trial, theirs = copy trial
  ours.observe(one)
  ours.observe(other)
  theirs.observe(other)
  theirs.observe(one)
  ours.outcomes == theirs.outcomes
}

// Every replay of a list claims to have its first confirmations, and those leave it no choice.
pub proof fn order_of_a_list_changes_no_confirmation(
  one: Replay,
  other: Replay,
  ours: [Paper],
  theirs: [Paper],
) {
  require one.cutoff == other.cutoff and other.holds(one.outcomes.map(each => each.suggestion))
  require one.comes_after(as_of(ours, one.cutoff)), other.comes_after(as_of(theirs, one.cutoff))
  require one.has_first_confirmations(ours), other.has_first_confirmations(theirs)
  require every paper: Paper { ours.has(paper) == theirs.has(paper) }
  claim one.outcomes == other.outcomes

  prove every paper: Paper {
    as_of(ours, one.cutoff).has(paper) == as_of(theirs, one.cutoff).has(paper)
  }

  prove every id: Text {
    is_new(id, as_of(ours, one.cutoff)) == is_new(id, as_of(theirs, one.cutoff))
  }

  prove every at, outcome in one.outcomes { outcome == other.outcomes[at] }
}

// How a call ended. A refusal counts too, since one could give a later paper away.
type Ending<T> = answered(T) | refused(BadPaper) | unknown(UnknownTerm)

fn indexed(papers: [Paper], cutoff: Date) -> Ending<Index> {
  :answered(Index.of(papers, cutoff) catch problem { return :refused(problem) })
}

fn replayed_term(
  papers: [Paper],
  year: Year,
  term: Str,
  options: Options,
  focus: Focus,
) -> Ending<List<Suggestion>> {
  trial = bridges.replay_term(papers, year, term, options, focus) catch e {
    return match e {
      BadPaper(problem) => :refused(problem)
      UnknownTerm(problem) => :unknown(problem)
    }
  }

  :answered(suggestions_of(trial))
}

fn replayed_pairs(
  papers: [Paper],
  year: Year,
  options: Options,
  focus: Focus,
) -> Ending<List<Suggestion>> {
  trial = bridges.replay_pairs(papers, year, options, focus) catch problem {
    return :refused(problem)
  }

  :answered(suggestions_of(trial))
}

fn suggestions_of(trial: Replay) -> List<Suggestion> {
  trial.outcomes.map(outcome => outcome.suggestion)
}
