// What a replay of a list knows at the end of its year. That's what an Index would, except that it
// cites the caller's own papers, and so copies none of them.
import time { Date, Year }
import ./citing { Borrowed }
import ./focus { Focus }
import ./index { Index, is_made_of }
import ./intake
import ./literature { are_made_at, as_of, is_sound }
import ./network { Network, Options, Suggestion, UnknownTerm }
import ./papers { Citation, Paper }
import ./records { BadPaper }
import ./replay { Replay }

pub type Past { papers: List<read Paper>, network: Network }
  claim @network.is_of(@papers, @papers.map(paper => paper.citation()))

spec fn Past.citations(self) -> List<Citation> { @papers.map(paper => paper.citation()) }

// Whether it knows just what the index does.
pub spec fn Past.is_like(self, index: Index) -> Bool { is_made_of(index, @network, @citations()) }

pub spec fn Past.are_sound(self, found: [Suggestion], options: Options) -> Bool {
  are_made_at(found, @network.cutoff)
    and every pair in found { is_sound(pair, @papers, options, @network.focus) }
}

pub fn Past.new(papers: [Paper], year: Year, focus: Focus) -> Past fails BadPaper {
  from papers
  spec end = Date { year, month: 12, day: 31 }
  claim if succeeds {
    result.network.cutoff == end
      and result.network.focus == focus
      and identical(result.papers, as_of(papers, end))
  }

  claim if Index.of(papers, end) returns index and index.with_focus(focus) returns focused {
    succeeds and result.is_like(focused)
  }

  claim if Index.of(papers, end) fails BadPaper(problem) {
    fails BadPaper(same) and same == problem
  }

  cutoff = Date { year, month: 12, day: 31 }
  earlier = intake.up_to(papers, cutoff)
  Past { network: Network.of(earlier, cutoff).with_focus(focus), papers: earlier }
}

pub fn Past.suggest(self, term: Str, options: Options) -> List<Suggestion> fails UnknownTerm {
  claim if succeeds { @are_sound(result, options) }
  claim every index: Index {
    if @is_like(index) and index.suggest(term, options) returns expected {
      succeeds and result == expected
    }
  }

  claim every index: Index {
    if @is_like(index) and index.suggest(term, options) fails UnknownTerm(problem) {
      fails UnknownTerm(same) and same == problem
    }
  }

  found = @network.suggest(Borrowed { papers: @papers }, term, options)
  proof network_has_the_answer(self, found, @network.find(term), term, options)
  found
}

pub fn Past.suggest_pairs(self, options: Options) -> List<Suggestion> {
  claim @are_sound(result, options)
  claim every index: Index {
    if @is_like(index) and index.suggest_pairs(options) returns expected { result == expected }
  }

  found = @network.suggest_pairs(Borrowed { papers: @papers }, options)
  proof network_has_the_answer(self, found, none, none, options)
  found
}

// Looks for the first of all the papers that confirms each suggestion.
pub fn Past.follow_up(self, suggestions: [Suggestion], papers: [Paper]) -> Replay {
  proved require are_made_at(suggestions, @network.cutoff)
  claim result.cutoff == @network.cutoff and result.holds(suggestions)
  claim result.comes_after(@papers) and result.has_first_confirmations(papers)

  replay.of_list(@network.cutoff, @papers, suggestions, papers)
}

proof fn network_has_the_answer(
  past: Past,
  found: [Suggestion],
  first: u32?,
  name: Text?,
  options: Options,
) {
  spec names = past.network.catalog.names()
  spec all = past.citations()

  require past.network.suggests(found, all, first, options)
  require if first is some(term) { term < names.size and name == names[term] } else { name is none }

  claim every pair in found { is_sound(pair, past.papers, options, past.network.focus) }
  claim every other: List<Suggestion> {
    if past.network.suggests(other, all, first, options) { other == found }
  } by {
    network.only_one_answer(past.network, other, found, all, first, options)
  }

  network.suggestions_are_true(past.network, past.papers, all, found, first, name, options)
}
