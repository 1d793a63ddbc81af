// What a replay of a list knows at the end of its year. That's what an Index would, except that it
// cites the caller's own papers, and so copies none of them.
import time { Date, Year }
import ./citing { Borrowed }
import ./focus { Focus }
import ./intake
import ./literature { are_made_at, is_sound }
import ./network { Network, Options, Suggestion, UnknownTerm }
import ./papers { Citation, Paper }
import ./records { BadPaper }
import ./replay { Replay }

pub type Past { papers: List<read Paper>, network: Network }
  claim @network.is_of(@papers, @papers.map(paper => paper.citation()))

spec fn Past.citations(self) -> List<Citation> { @papers.map(paper => paper.citation()) }

// Whether these are sound suggestions for a term, or else for the whole literature, and an Index of
// the same papers can give no others.
pub spec fn Past.is_answer(self, found: [Suggestion], first: u32?, options: Options) -> Bool {
  (every pair in found { is_sound(pair, @papers, options, @network.focus) })
    and every other: List<Suggestion> {
      if @network.suggests(other, @citations(), first, options) { other == found }
    }
}

pub fn Past.new(papers: [Paper], year: Year, focus: Focus) -> Past fails BadPaper {
  from papers

  cutoff = Date { year, month: 12, day: 31 }
  earlier = intake.up_to(papers, cutoff)
  Past { network: Network.of(earlier, cutoff).with_focus(focus), papers: earlier }
}

pub fn Past.suggest(self, term: Str, options: Options) -> List<Suggestion> fails UnknownTerm {
  claim if succeeds { are_made_at(result, @network.cutoff) }
  claim if succeeds {
    @network.find(term) returns first and @is_answer(result, first, options)
  }

  found = @network.suggest(Borrowed { papers: @papers }, term, options)
  proof network_has_the_answer(self, found, @network.find(term), term, options)
  found
}

pub fn Past.suggest_pairs(self, options: Options) -> List<Suggestion> {
  claim are_made_at(result, @network.cutoff) and @is_answer(result, none, options)

  found = @network.suggest_pairs(Borrowed { papers: @papers }, options)
  proof network_has_the_answer(self, found, none, none, options)
  found
}

// Looks for the first of all the papers that confirms each suggestion.
pub fn Past.follow_up(self, suggestions: [Suggestion], papers: [Paper]) -> Replay {
  proved require are_made_at(suggestions, @network.cutoff)
  claim result.cutoff == @network.cutoff and result.holds(suggestions)
  claim result.comes_after(@papers) and result.has_first_confirmations(papers)

  replay.of_list(@network.cutoff, @papers, suggestions, papers)
}

proof fn network_has_the_answer(
  past: Past,
  found: [Suggestion],
  first: u32?,
  name: Text?,
  options: Options,
) {
  spec names = past.network.catalog.names()
  spec all = past.citations()

  require past.network.suggests(found, all, first, options)
  require if first is some(term) { term < names.size and name == names[term] } else { name is none }

  claim past.is_answer(found, first, options)

  network.suggestions_are_true(past.network, past.papers, all, found, first, name, options)
  prove every other: List<Suggestion> {
    if past.network.suggests(other, all, first, options) { other == found }
  } by {
    network.only_one_answer(past.network, other, found, all, first, options)
  }
}
