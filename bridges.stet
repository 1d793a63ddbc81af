// Finds topics that were never studied together, but are joined by many shared intermediate topics,
// and cites the papers behind each bridge.
//
//     index = bridges.Index.of(papers, cutoff)
//     found = index.suggest("Raynaud Disease")

pub module

import time { Date, Year }
import ./citing { Borrowed }
import ./evidence
import ./focus
import ./ids { Ids }
import ./index
import ./intake
import ./literature { are_made_at, as_of, is_new, is_sound }
import ./network { Network }
import ./papers
import ./records
import ./replay

pub type Paper = papers.Paper
pub type BadPaper = records.BadPaper
pub type Builder = index.Builder
pub type Index = index.Index

pub type Options = network.Options
pub type Positive = evidence.Positive
pub type UnknownTerm = network.UnknownTerm
pub type Suggestion = network.Suggestion
pub type Bridge = network.Bridge
pub type Evidence = evidence.Evidence
pub type Citation = papers.Citation

pub type Focus = focus.Focus
pub type PaperCount = focus.PaperCount
pub type Percentage = focus.Percentage

pub type Replay = replay.Replay
pub type Outcome = replay.Outcome
pub type WrongCutoff = replay.WrongCutoff

// This is only for claims.
pub type Literature = literature.Literature

// Suggests links for a term from the papers up to the end of a year, and then looks for each link
// in the rest. If the papers don't fit in a list, use a Builder and then a Replay.
pub fn replay_term(
  papers: [Paper],
  year: Year,
  term: Str,
  options: Options = Options {},
  focus: Focus = Focus {},
) -> Replay fails BadPaper | UnknownTerm {
  claim if succeeds { result.cutoff == Date { year, month: 12, day: 31 } }
  claim if succeeds {
    result.comes_after(as_of(papers, result.cutoff)) and result.has_first_confirmations(papers)
  }

  claim if succeeds {
    every outcome in result.outcomes {
      is_sound(outcome.suggestion, as_of(papers, result.cutoff), options, focus)
        and if outcome.confirmed_by is some(cited) {
          is_new(cited.id, as_of(papers, result.cutoff))
        }
    }
  }

  // It suggests what that year's index would under the focus, and fails where that would.
  spec cutoff = Date { year, month: 12, day: 31 }
  claim if Index.of(papers, cutoff) returns index
      and index.with_focus(focus) returns focused
      and focused.suggest(term, options) returns expected {
    succeeds and result.holds(expected)
  }

  claim if Index.of(papers, cutoff) returns index
      and index.with_focus(focus) returns focused
      and focused.suggest(term, options) fails UnknownTerm(problem) {
    fails UnknownTerm(same) and same == problem
  }

  claim if Index.of(papers, cutoff) fails BadPaper(problem) {
    fails BadPaper(same) and same == problem
  }

  past = intake.up_to(papers, end_of(year))
  then = Network.of(past, end_of(year)).with_focus(focus)
  found = then.suggest(Borrowed { papers: past }, term, options)
  proof network.suggestions_are_true(
    then,
    past,
    Borrowed { papers: past }.all(),
    found,
    then.find(term),
    term,
    options,
  )
  prove every other: List<Suggestion> {
    if then.suggests(other, Borrowed { papers: past }.all(), then.find(term), options) {
      other == found
    }
  } by {
    network.only_one_answer(
      then,
      other,
      found,
      Borrowed { papers: past }.all(),
      then.find(term),
      options,
    )
  }

  follow_up(end_of(year), past, found, papers)
}

// Does the same for the best pairs of the whole literature.
pub fn replay_pairs(
  papers: [Paper],
  year: Year,
  options: Options = Options {},
  focus: Focus = Focus {},
) -> Replay fails BadPaper {
  claim if succeeds { result.cutoff == Date { year, month: 12, day: 31 } }
  claim if succeeds {
    result.comes_after(as_of(papers, result.cutoff)) and result.has_first_confirmations(papers)
  }

  claim if succeeds {
    every outcome in result.outcomes {
      is_sound(outcome.suggestion, as_of(papers, result.cutoff), options, focus)
        and if outcome.confirmed_by is some(cited) {
          is_new(cited.id, as_of(papers, result.cutoff))
        }
    }
  }

  spec cutoff = Date { year, month: 12, day: 31 }
  claim if Index.of(papers, cutoff) returns index
      and index.with_focus(focus) returns focused
      and focused.suggest_pairs(options) returns expected {
    succeeds and result.holds(expected)
  }

  claim if Index.of(papers, cutoff) fails BadPaper(problem) {
    fails BadPaper(same) and same == problem
  }

  past = intake.up_to(papers, end_of(year))
  then = Network.of(past, end_of(year)).with_focus(focus)
  found = then.suggest_pairs(Borrowed { papers: past }, options)
  proof network.suggestions_are_true(
    then,
    past,
    Borrowed { papers: past }.all(),
    found,
    none,
    none,
    options,
  )
  prove every other: List<Suggestion> {
    if then.suggests(other, Borrowed { papers: past }.all(), none, options) { other == found }
  } by {
    network.only_one_answer(then, other, found, Borrowed { papers: past }.all(), none, options)
  }

  follow_up(end_of(year), past, found, papers)
}

fn end_of(year: Year) -> Date { Date { year, month: 12, day: 31 } }

fn follow_up(
  cutoff: Date,
  past: [read Paper],
  suggestions: [Suggestion],
  papers: [Paper],
) -> Replay {
  proved require are_made_at(suggestions, cutoff)
  claim result.cutoff == cutoff and result.holds(suggestions)
  claim result.comes_after(past) and result.has_first_confirmations(papers)

  var trial = replay.start(cutoff, Frozen.of(Ids.of(Borrowed { papers: past })), suggestions)
  confirming = replay.papers_that_matter(trial, papers)
  for done, paper in confirming {
    invariant trial.has_first_confirmations(confirming[..done])

    trial.observe(paper)
  }

  trial
}
