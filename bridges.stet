// Finds topics that were never studied together, but are joined by many shared intermediate topics,
// and cites the papers behind each bridge.
//
//     index = bridges.Index.of(papers, cutoff)
//     found = index.suggest("Raynaud Disease")

pub module

import time { Date, Year }
import ./evidence
import ./focus
import ./index
import ./literature { as_of }
import ./network
import ./papers
import ./past { Past }
import ./records
import ./replay

pub type Paper = papers.Paper
pub type BadPaper = records.BadPaper
pub type Builder = index.Builder
pub type Index = index.Index

pub type Options = network.Options
pub type Positive = evidence.Positive
pub type UnknownTerm = network.UnknownTerm
pub type Suggestion = network.Suggestion
pub type Bridge = network.Bridge
pub type Evidence = evidence.Evidence
pub type Citation = papers.Citation

pub type Focus = focus.Focus
pub type PaperCount = focus.PaperCount
pub type Percentage = focus.Percentage

pub type Replay = replay.Replay
pub type Outcome = replay.Outcome
pub type WrongCutoff = replay.WrongCutoff

// This is only for claims.
pub type Literature = literature.Literature

// Suggests links for a term from the papers up to the end of a year, and then looks for each link
// in the rest. If the papers don't fit in a list, use a Builder and then a Replay.
pub fn replay_term(
  papers: [Paper],
  year: Year,
  term: Str,
  options: Options = Options {},
  focus: Focus = Focus {},
) -> Replay fails BadPaper | UnknownTerm {
  spec cutoff = Date { year, month: 12, day: 31 }
  spec earlier = as_of(papers, cutoff)
  claim if succeeds { result.cutoff == cutoff }
  claim if succeeds {
    result.comes_after(earlier) and result.has_first_confirmations(papers)
  }

  claim if succeeds { result.is_sound(earlier, options, focus) }

  // It suggests what that year's index would under the focus, and fails where that would.
  claim if Index.of(papers, cutoff) returns index
      and index.with_focus(focus) returns focused
      and focused.suggest(term, options) returns expected {
    succeeds and result.holds(expected)
  }

  claim if Index.of(papers, cutoff) returns index
      and index.with_focus(focus) returns focused
      and focused.suggest(term, options) fails UnknownTerm(problem) {
    fails UnknownTerm(same) and same == problem
  }

  claim if Index.of(papers, cutoff) fails BadPaper(problem) {
    fails BadPaper(same) and same == problem
  }

  then = Past(papers, year, focus)
  then.follow_up(then.suggest(term, options), papers)
}

// Does the same for the best pairs of the whole literature.
pub fn replay_pairs(
  papers: [Paper],
  year: Year,
  options: Options = Options {},
  focus: Focus = Focus {},
) -> Replay fails BadPaper {
  spec cutoff = Date { year, month: 12, day: 31 }
  spec earlier = as_of(papers, cutoff)
  claim if succeeds { result.cutoff == cutoff }
  claim if succeeds {
    result.comes_after(earlier) and result.has_first_confirmations(papers)
  }

  claim if succeeds { result.is_sound(earlier, options, focus) }

  claim if Index.of(papers, cutoff) returns index
      and index.with_focus(focus) returns focused
      and focused.suggest_pairs(options) returns expected {
    succeeds and result.holds(expected)
  }

  claim if Index.of(papers, cutoff) fails BadPaper(problem) {
    fails BadPaper(same) and same == problem
  }

  then = Past(papers, year, focus)
  then.follow_up(then.suggest_pairs(options), papers)
}
