// A literature as it stood on one day, and the questions that it answers.
import parallel
import time { Date }
import ./catalog { Catalog }
import ./evidence { Evidence, Positive }
import ./graph { Graph }
import ./intake
import ./papers { Paper }
import ./ranking
import ./records { BadPaper, Records }
import ./shelf { Shelf }
import ./source { Link }
import ./tagging { Tagging }

pub data Options {
  // How many suggestions to return.
  max_suggestions: Size = 20,

  // A pair with fewer bridges isn't suggested.
  min_bridges: Positive = 2,

  // How many of a pair's bridges to list. All of them count toward its score.
  max_bridges: Positive = 10,

  // How many papers to cite on each side of a bridge.
  max_citations: Positive = 3,
}

// Two terms that no paper had together by the cutoff. The score is the total weight of all
// `bridge_count` of their bridges, and `bridges` has the rarest of those.
pub data Suggestion {
  first: Text,
  second: Text,
  score: Int,
  bridge_count: Int,
  bridges: List<Bridge>,
} where 1 <= bridges.size <= bridge_count

// A term that shares papers with both terms of a pair. Its weight is in thousandths of a bit, and
// is higher the fewer papers it has.
pub data Bridge { term: Text, weight: Int, with_first: Evidence, with_second: Evidence }

// No paper had this term by the cutoff.
pub data UnknownTerm { term: Text }

UnknownTerm is Shown {
  fn text(self) -> Text { "no paper has the term {@term} by the cutoff date" }
}

// Makes an Index from papers that arrive one at a time, in any order.
pub type Builder { records: Records }

pub fn Builder.new(cutoff: Date) -> Builder { Builder { records: Records(cutoff) } }

// Adds a paper, unless it's dated after the cutoff. A failure leaves the builder as it was.
pub fn Builder.add(edit self, paper: Paper) fails BadPaper {
  claim if paper.date > old @records.cutoff { succeeds and identical(self, old self) }
  claim if fails { identical(self, old self) }

  @records.add(paper)
}

pub fn Builder.finish(take self) -> Index {
  cutoff = @records.cutoff
  (shelf, tagging) = (take @records).into_parts()
  index_of(cutoff, shelf, tagging)
}

pub type Index { cutoff_date: Date, shelf: Shelf, catalog: Catalog, graph: Graph }

// Indexes the papers that are dated on or before the cutoff.
pub fn Index.of(papers: [Paper], cutoff: Date) -> Index fails BadPaper {
  past = intake.up_to(papers, cutoff)
  tagging = intake.tag_if_sound(past) else return builder_of(papers, cutoff).finish()
  index_of(cutoff, Shelf.of(past), tagging)
}

fn index_of(cutoff: Date, take shelf: Shelf, take tagging: Tagging) -> Index {
  catalog = Catalog(tagging)
  Index { cutoff_date: cutoff, shelf, graph: Graph(catalog), catalog }
}

fn builder_of(papers: [Paper], cutoff: Date) -> Builder fails BadPaper {
  claim same as builder_at_the_time

  var builder = Builder(cutoff)
  for paper in papers { builder.add(paper) }
  builder
}

// What someone would have had on the cutoff day, when no later paper existed. This is only here for
// the claim above.
fn builder_at_the_time(papers: [Paper], cutoff: Date) -> Builder fails BadPaper {
  var builder = Builder(cutoff)
  for paper in papers {
    if paper.date <= cutoff { builder.add(paper) }
  }

  builder
}

pub fn Index.cutoff(self) -> Date { @cutoff_date }

pub fn Index.paper_count(self) -> Size { @catalog.paper_count() }

// Every term, from the one with the most papers to the one with the fewest, and then by name.
pub fn Index.terms(self) -> List<Text> {
  List.filled_by(@catalog.term_count(), term => copy @catalog.name(u32(term)))
}

// Returns how many papers have both terms.
pub fn Index.papers_together(self, first: Str, second: Str) -> Int fails UnknownTerm {
  evidence.count_together(@catalog, @find(first), @find(second))
}

// Returns the bridges between two terms, rarest first, whether or not the two have met.
pub fn Index.bridges_between(
  self,
  first: Str,
  second: Str,
  options: Options = Options {},
) -> List<Bridge> fails UnknownTerm {
  @cite_bridges(@find(first), @find(second), options)
}

// Returns the terms that have never shared a paper with this one, best bridged first. Ties go to
// the one that's earlier in `terms`. The given term is the first of each pair.
pub fn Index.suggest(self, term: Str, options: Options = Options {}) -> List<Suggestion>
    fails UnknownTerm {
  links = ranking.best_for(@graph, @find(term), options.max_suggestions, options.min_bridges)
  parallel.map(links, link => @suggestion(link, options))
}

// Returns the best bridged of all the pairs that have never shared a paper. The first term of each
// is the one that's later in `terms`. Ties go by the order of the first terms, and then the second.
pub fn Index.suggest_pairs(self, options: Options = Options {}) -> List<Suggestion> {
  links = ranking.best_overall(@graph, options.max_suggestions, options.min_bridges)
  parallel.map(links, link => @suggestion(link, options))
}

fn Index.suggestion(self, link: Link, options: Options) -> Suggestion {
  // The ranking went by lists of neighbors, so the lists of papers are a second witness.
  if evidence.count_together(@catalog, link.first, link.second) > 0 {
    panic("a suggested pair has no paper in common")
  }

  Suggestion {
    first: @catalog.name(link.first),
    second: @catalog.name(link.second),
    score: link.score,
    bridge_count: link.bridge_count,
    bridges: @cite_bridges(link.first, link.second, options),
  }
}

fn Index.cite_bridges(self, first: u32, second: u32, options: Options) -> List<Bridge> {
  // The rarest terms have the highest numbers.
  rarest = @graph.neighbors[first].last_common(@graph.neighbors[second], options.max_bridges)
  rarest.map(term => Bridge {
    term: @catalog.name(term),
    weight: @graph.weights[term],
    with_first: evidence.gather(@catalog, @shelf, first, term, options.max_citations),
    with_second: evidence.gather(@catalog, @shelf, second, term, options.max_citations),
  })
}

fn Index.find(self, name: Str) -> u32 fails UnknownTerm {
  @catalog.find(name) else fail UnknownTerm { term: name }
}
