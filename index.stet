// A literature as it stood on one day, and the questions that it answers.
import time { Date }
import ./ascending
import ./barred { Barred }
import ./evidence
import ./focus { Focus }
import ./ids { Ids }
import ./intake
import ./literature {
  Literature, are_few_enough, are_flawless, are_made_at, as_of, count_together, is_flawed, is_known,
  is_sound,
}
import ./network { Bridge, Network, Options, Suggestion, UnknownTerm }
import ./papers { Citation, Paper }
import ./records { BadPaper, Records }
import ./shelf { Shelf }

// Makes an Index from papers that arrive one at a time, in any order.
pub type Builder { records: Records }

// Whether these are the papers that it has taken in, in order.
pub spec fn Builder.holds(self, papers: [Paper]) -> Bool {
  @records.tagging.all() == papers.map(paper => paper.terms)
    and @records.shelf.all() == papers.map(paper => paper.citation())
    and @records.notices.are_of(papers)
    and @records.tagging.vocabulary.slots.size <= papers.sum(paper => paper.terms.size)
}

pub spec fn Builder.cutoff(self) -> Date { @records.cutoff }

pub fn Builder.new(cutoff: Date) -> Builder {
  claim result.cutoff() == cutoff and result.holds([])

  Builder { records: Records(cutoff) }
}

// Adds a paper, unless it's dated after the cutoff. A failure leaves the builder as it was.
pub fn Builder.add(edit self, paper: Paper) fails BadPaper {
  claim if paper.date > old @records.cutoff { succeeds and identical(self, old self) }
  claim if fails { identical(self, old self) }
  claim @cutoff() == (old self).cutoff()
  claim if succeeds and paper.date <= @cutoff() {
    every papers: List<Paper> {
      if (old self).holds(papers) { @holds(papers + [paper]) }
    }
  }

  claim if paper.date <= @cutoff() {
    every papers: List<Paper> {
      if (old self).holds(papers) and are_few_enough(papers + [paper]) {
        fails == is_flawed(paper, papers)
      }
    }
  }

  @records.add(paper)
}

pub fn Builder.finish(take self) -> Index {
  claim result.cutoff() == (old self).cutoff() and result.focus() == Focus {}
  claim every papers: List<Paper> {
    if (old self).holds(papers) { result.is_of(papers) }
  }

  cutoff = @records.cutoff
  barred = Barred(@records.notices, @records.shelf)
  (shelf, tagging) = (take @records).into_parts()
  Index {
    network: Network(cutoff, tagging, barred),
    ids: Frozen.of(Ids.of(shelf)),
    shelf: Frozen.of(shelf),
  }
}

// The ids are shared with each replay that starts from the index.
pub type Index { network: Network, shelf: Frozen<Shelf>, internal readonly ids: Frozen<Ids> }
  claim every citation in @shelf.all() { citation.date <= @network.cutoff }
  claim @shelf.all().size == @network.catalog.paper_count
  claim @ids.are_of(@shelf.all())

// Whether these are the papers that were indexed.
pub spec fn Index.is_of(self, papers: [Paper]) -> Bool { @network.is_of(papers, @shelf.all()) }

// Whether the index has this network, and these citations for its papers.
pub spec fn is_made_of(index: Index, network: Network, all: [Citation]) -> Bool {
  identical(index.network, network) and index.shelf.all() == all
}

pub spec fn Index.focus(self) -> Focus { @network.focus }

// Those papers, with the index's terms, their weights and its focus.
pub spec fn Index.literature(self, papers: [Paper]) -> Literature {
  claim result.papers == papers and result.focus == @focus()
  claim if @is_of(papers) { result.is_fair() } by {
    network.weights_are_fair(@network, papers, @shelf.all())
  }

  @network.literature(papers)
}

// Indexes the papers that are dated on or before the cutoff.
pub fn Index.of(papers: [Paper], cutoff: Date) -> Index fails BadPaper {
  claim if succeeds {
    result.cutoff() == cutoff and result.focus() == Focus {} and result.is_of(as_of(papers, cutoff))
  }

  claim if are_few_enough(as_of(papers, cutoff)) { succeeds == are_flawless(as_of(papers, cutoff)) }

  past = intake.up_to(papers, cutoff)
  network = Network.of(past, cutoff)
  shelf = Shelf.of(past)
  Index { network, ids: Frozen.of(Ids.of(shelf)), shelf: Frozen.of(shelf) }
}

// Returns an index of the same papers whose searches keep to this focus, in place of any that this
// one has. The two share most of their memory.
pub fn Index.with_focus(self, focus: Focus) -> Index {
  claim result.focus() == focus and result.cutoff() == @cutoff()
  claim if focus == @focus() { identical(result, self) }
  claim every papers: List<Paper> {
    result.is_of(papers) == @is_of(papers)
      and result.literature(papers).terms == @literature(papers).terms
      and result.literature(papers).weights == @literature(papers).weights
  }

  Index { network: @network.with_focus(focus), shelf: @shelf, ids: @ids }
}

pub fn Index.cutoff(self) -> Date { @network.cutoff }

pub fn Index.paper_count(self) -> Size {
  claim every papers: List<Paper> {
    if @is_of(papers) { result == papers.size }
  }

  @network.catalog.paper_count
}

// Every term, from the one with the most papers to the one with the fewest, and then by name.
pub fn Index.terms(self) -> List<Text> {
  claim every papers: List<Paper> {
    if @is_of(papers) { result == @literature(papers).terms }
  }

  List.filled_by(@network.catalog.term_count(), term => copy @network.catalog.name(u32(term)))
}

// Returns how many papers have both terms, including retracted ones and notices.
pub fn Index.papers_together(self, first: Str, second: Str) -> Int fails UnknownTerm {
  claim every papers: List<Paper> {
    if @is_of(papers) {
      if succeeds {
        result == count_together(papers, first, second)
      } else {
        not is_known(papers, first) or not is_known(papers, second)
      }
    }
  }

  (one, other) = (@network.find(first), @network.find(second))
  prove every papers: List<Paper> {
    if @is_of(papers) {
      ascending.shared(@network.catalog.papers[one], @network.catalog.papers[other]).size
        == count_together(papers, first, second)
    }
  } by {
    network.lists_are_true(@network, papers, @shelf.all(), one, other)
  }

  evidence.count_together(@network.catalog, one, other)
}

// Returns the bridges between two terms, rarest first, whether or not the two have met.
pub fn Index.bridges_between(
  self,
  first: Str,
  second: Str,
  options: Options = Options {},
) -> List<Bridge> fails UnknownTerm {
  claim every papers: List<Paper> {
    if @is_of(papers) {
      if succeeds {
        @literature(papers).are_bridges(result, first, second, options)
      } else {
        not is_known(papers, first) or not is_known(papers, second)
      }
    }
  }

  (one, other) = (@network.find(first), @network.find(second))
  bridges = @network.cite_bridges(@shelf.value, one, other, options)
  prove every papers: List<Paper> {
    if @is_of(papers) {
      @literature(papers).are_bridges(bridges, first, second, options)
    }
  } by {
    network.bridges_are_true(@network, papers, @shelf.all(), bridges, one, other, options)
  }

  bridges
}

// Returns the terms that have never shared a paper with this one, best bridged first. Ties go to
// the one that's earlier in `terms`. The given term is the first of each pair.
pub fn Index.suggest(self, term: Str, options: Options = Options {}) -> List<Suggestion>
    fails UnknownTerm {
  claim if succeeds { are_made_at(result, @cutoff()) }
  claim every papers: List<Paper> {
    if @is_of(papers) {
      if succeeds {
        (every pair in result { is_sound(pair, papers, options, @focus()) })
          and @literature(papers).are_best(result, term, options)
      } else {
        not is_known(papers, term)
      }
    }
  }

  found = @network.suggest(@shelf.value, term, options)
  prove every papers: List<Paper> {
    if @is_of(papers) {
      (every pair in found { is_sound(pair, papers, options, @focus()) })
        and @literature(papers).are_best(found, term, options)
    }
  } by {
    network.suggestions_are_true(
      @network,
      papers,
      @shelf.all(),
      found,
      @network.find(term),
      term,
      options,
    )
  }

  found
}

// Returns the best bridged of all the pairs that have never shared a paper. The first term of each
// is the one that's later in `terms`. Ties go by the order of the first terms, and then the second.
pub fn Index.suggest_pairs(self, options: Options = Options {}) -> List<Suggestion> {
  claim are_made_at(result, @cutoff())
  claim every papers: List<Paper> {
    if @is_of(papers) {
      (every pair in result { is_sound(pair, papers, options, @focus()) })
        and @literature(papers).are_best(result, none, options)
    }
  }

  found = @network.suggest_pairs(@shelf.value, options)
  prove every papers: List<Paper> {
    if @is_of(papers) {
      (every pair in found { is_sound(pair, papers, options, @focus()) })
        and @literature(papers).are_best(found, none, options)
    }
  } by {
    network.suggestions_are_true(@network, papers, @shelf.all(), found, none, none, options)
  }

  found
}
