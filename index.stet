// A literature as it stood on one day, and the questions that it answers.
import time { Date }
import ./evidence
import ./intake
import ./network { Bridge, Network, Options, Suggestion, UnknownTerm }
import ./papers { Citations, Paper }
import ./records { BadPaper, Records }
import ./shelf { Shelf }

// Makes an Index from papers that arrive one at a time, in any order.
pub type Builder { records: Records }

pub fn Builder.new(cutoff: Date) -> Builder { Builder { records: Records(cutoff) } }

// Adds a paper, unless it's dated after the cutoff. A failure leaves the builder as it was.
pub fn Builder.add(edit self, paper: Paper) fails BadPaper {
  claim if paper.date > old @records.cutoff { succeeds and identical(self, old self) }
  claim if fails { identical(self, old self) }

  @records.add(paper)
}

pub fn Builder.finish(take self) -> Index {
  cutoff = @records.cutoff
  (shelf, tagging) = (take @records).into_parts()
  Index { network: Network(cutoff, tagging), shelf }
}

pub type Index { network: Network, shelf: Shelf }
  claim every citation in @shelf.all() { citation.date <= @network.cutoff }
  claim @shelf.all().size == @network.catalog.paper_count

// Indexes the papers that are dated on or before the cutoff.
pub fn Index.of(papers: [Paper], cutoff: Date) -> Index fails BadPaper {
  past = intake.up_to(papers, cutoff)
  Index { network: Network.of(past, cutoff), shelf: Shelf.of(past) }
}

pub fn Index.cutoff(self) -> Date { @network.cutoff }

pub fn Index.paper_count(self) -> Size { @network.catalog.paper_count }

// Every term, from the one with the most papers to the one with the fewest, and then by name.
pub fn Index.terms(self) -> List<Text> {
  List.filled_by(@network.catalog.term_count(), term => copy @network.catalog.name(u32(term)))
}

// Returns how many papers have both terms.
pub fn Index.papers_together(self, first: Str, second: Str) -> Int fails UnknownTerm {
  evidence.count_together(@network.catalog, @network.find(first), @network.find(second))
}

// Returns the bridges between two terms, rarest first, whether or not the two have met.
pub fn Index.bridges_between(
  self,
  first: Str,
  second: Str,
  options: Options = Options {},
) -> List<Bridge> fails UnknownTerm {
  @network.cite_bridges(@shelf, @network.find(first), @network.find(second), options)
}

// Returns the terms that have never shared a paper with this one, best bridged first. Ties go to
// the one that's earlier in `terms`. The given term is the first of each pair.
pub fn Index.suggest(self, term: Str, options: Options = Options {}) -> List<Suggestion>
    fails UnknownTerm {
  @network.suggest(@shelf, term, options)
}

// Returns the best bridged of all the pairs that have never shared a paper. The first term of each
// is the one that's later in `terms`. Ties go by the order of the first terms, and then the second.
pub fn Index.suggest_pairs(self, options: Options = Options {}) -> List<Suggestion> {
  @network.suggest_pairs(@shelf, options)
}
