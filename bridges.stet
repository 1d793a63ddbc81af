// Finds topics that were never studied together, but are joined by many shared intermediate topics,
// and cites the papers behind each bridge.
//
//     index = bridges.Index.of(papers, cutoff)
//     found = index.suggest("Raynaud Disease")

pub module

import time { Date, Year }
import ./evidence
import ./index
import ./intake { Borrowed }
import ./network { Network }
import ./papers
import ./records
import ./replay

pub type Paper = papers.Paper
pub type BadPaper = records.BadPaper
pub type Builder = index.Builder
pub type Index = index.Index

pub type Options = network.Options
pub type Positive = evidence.Positive
pub type UnknownTerm = network.UnknownTerm
pub type Suggestion = network.Suggestion
pub type Bridge = network.Bridge
pub type Evidence = evidence.Evidence
pub type Citation = papers.Citation

pub type Replay = replay.Replay
pub type Outcome = replay.Outcome

// Suggests links for a term from the papers up to the end of a year, and then looks for each link
// in the rest. If the papers don't fit in a list, use a Builder and then a Replay.
pub fn replay_term(papers: [Paper], year: Year, term: Str, options: Options = Options {}) -> Replay
    fails BadPaper | UnknownTerm {
  claim if succeeds { result.cutoff == Date { year, month: 12, day: 31 } }
  claim if succeeds { result.has_first_confirmations(papers) }
  tested claim if succeeds {
    result.holds(Index.of(papers, Date { year, month: 12, day: 31 }).suggest(term, options))
  }

  past = intake.up_to(papers, end_of(year))
  then = Network(end_of(year), intake.tag(past, end_of(year)))
  follow_up(end_of(year), then.suggest(Borrowed { papers: past }, term, options), papers)
}

// Does the same for the best pairs of the whole literature.
pub fn replay_pairs(papers: [Paper], year: Year, options: Options = Options {}) -> Replay
    fails BadPaper {
  claim if succeeds { result.cutoff == Date { year, month: 12, day: 31 } }
  claim if succeeds { result.has_first_confirmations(papers) }
  tested claim if succeeds {
    result.holds(Index.of(papers, Date { year, month: 12, day: 31 }).suggest_pairs(options))
  }

  past = intake.up_to(papers, end_of(year))
  then = Network(end_of(year), intake.tag(past, end_of(year)))
  follow_up(end_of(year), then.suggest_pairs(Borrowed { papers: past }, options), papers)
}

fn end_of(year: Year) -> Date { Date { year, month: 12, day: 31 } }

fn follow_up(cutoff: Date, suggestions: [Suggestion], papers: [Paper]) -> Replay {
  claim result.cutoff == cutoff and result.holds(suggestions)
  claim result.has_first_confirmations(papers)

  var trial = Replay(cutoff, suggestions)
  confirming = replay.papers_that_matter(trial, papers)
  for done, paper in confirming {
    invariant trial.cutoff == cutoff and trial.holds(suggestions)
    invariant trial.has_first_confirmations(confirming[..done])

    trial.observe(paper)
  }

  trial
}
