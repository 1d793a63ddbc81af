// What makes an answer right, in terms of the papers that were supplied. The claims of the public
// calls use these words. They share no code with the index, and never run.
// CONTRIBUTING.md sets the words for two terms side by side.
import time { Date }
import ./evidence { Evidence }
import ./focus { Focus }
import ./network { Bridge, Options, Suggestion }
import ./papers { Citation, Paper, comes_before }

pub spec fn as_of(papers: [Paper], cutoff: Date) -> List<Paper> {
  papers.filter(paper => paper.date <= cutoff)
}

// Whether an index has to refuse the paper, if these came before it.
pub spec fn is_flawed(paper: Paper, earlier: [Paper]) -> Bool {
  paper.id.is_blank()
    or (any term in paper.terms { term.is_blank() })
    or any other in earlier { other.id == paper.id }
}

pub spec fn are_flawless(papers: [Paper]) -> Bool {
  every at, paper in papers { not is_flawed(paper, papers[..at]) }
}

// An index is sure to have room for this many papers and terms.
pub spec fn are_few_enough(papers: [Paper]) -> Bool {
  papers.size <= 1 << 32 and papers.sum(paper => paper.terms.size) <= 1 << 32
}

pub spec fn is_known(papers: [Paper], term: Text) -> Bool {
  any paper in papers { paper.terms.has(term) }
}

pub spec fn has_both(paper: Paper, one: Text, other: Text) -> Bool {
  paper.terms.has(one) and paper.terms.has(other)
}

pub spec fn have_met(papers: [Paper], one: Text, other: Text) -> Bool {
  any paper in papers { has_both(paper, one, other) }
}

pub spec fn count_together(papers: [Paper], one: Text, other: Text) -> Int {
  papers.count(paper => has_both(paper, one, other))
}

// Whether this is a notice that has the id, or retracts it.
pub spec fn bars(notice: Paper, id: Text) -> Bool {
  not notice.retracts.is_blank() and (notice.id == id or notice.retracts == id)
}

// No two papers of an index have the same id, so this says whether one is retracted or a notice.
pub spec fn is_barred(id: Text, papers: [Paper]) -> Bool {
  any notice in papers { bars(notice, id) }
}

// Whether one of the papers can stand on the side of a bridge between two terms.
pub spec fn supports(paper: Paper, papers: [Paper], one: Text, other: Text) -> Bool {
  has_both(paper, one, other) and not is_barred(paper.id, papers)
}

pub spec fn is_supported(papers: [Paper], one: Text, other: Text) -> Bool {
  any paper in papers { supports(paper, papers, one, other) }
}

pub spec fn count_support(papers: [Paper], one: Text, other: Text) -> Int {
  papers.count(paper => supports(paper, papers, one, other))
}

// Whether two terms have the focus's least papers and least strength. A claim's sums are exact.
pub spec fn is_firm(papers: [Paper], one: Text, other: Text, focus: Focus) -> Bool {
  opaque
  together = count_support(papers, one, other)
  together >= focus.min_papers
    and 100 * together * papers.size
      >= focus.min_strength * count_together(papers, one, one)
        * count_together(papers, other, other)
}

pub spec fn is_allowed(term: Text, focus: Focus) -> Bool {
  not focus.ignored.has(term) and if focus.wanted is some(wanted) { wanted.has(term) }
}

pub spec fn is_bridge(
  papers: [Paper],
  term: Text,
  first: Text,
  second: Text,
  focus: Focus,
) -> Bool {
  term != first
    and term != second
    and is_supported(papers, first, term)
    and is_supported(papers, second, term)
    and not focus.ignored.has(term)
    and is_firm(papers, first, term, focus)
    and is_firm(papers, second, term, focus)
}

pub spec fn cites(citation: Citation, paper: Paper) -> Bool {
  citation.id == paper.id and citation.title == paper.title and citation.date == paper.date
}

pub spec fn repeat_an_id(papers: [Paper]) -> Bool {
  any later, paper in papers {
    any at in 0..later { papers[at].id == paper.id }
  }
}

// Whether this counts the papers that support two terms' side, and cites the earliest of them in
// order, once each.
pub spec fn is_evidence(
  side: Evidence,
  papers: [Paper],
  one: Text,
  other: Text,
  limit: Size,
) -> Bool {
  opaque
  side.paper_count == count_support(papers, one, other)
    and side.citations.size == min(limit, side.paper_count) >= 1
    and (every citation in side.citations {
      any paper in papers {
        supports(paper, papers, one, other) and cites(citation, paper)
      }
    })
    and (every later, citation in side.citations {
      every at in 0..later {
        not comes_before(citation, side.citations[at])
          and (citation.id != side.citations[at].id or repeat_an_id(papers))
      }
    })
    and every paper in papers {
      if supports(paper, papers, one, other) and not side.citations.has(paper.citation()) {
        every citation in side.citations { not comes_before(paper.citation(), citation) }
      }
    }
}

pub spec fn is_cited(
  bridge: Bridge,
  papers: [Paper],
  first: Text,
  second: Text,
  options: Options,
  focus: Focus,
) -> Bool {
  is_bridge(papers, bridge.term, first, second, focus)
    and is_evidence(bridge.with_first, papers, first, bridge.term, options.max_citations)
    and is_evidence(bridge.with_second, papers, second, bridge.term, options.max_citations)
}

// The harm that must never happen: a pair that was studied together, a false citation, or a term
// or a bridge that the focus rules out.
pub spec fn is_sound(pair: Suggestion, papers: [Paper], options: Options, focus: Focus) -> Bool {
  pair.first != pair.second
    and is_allowed(pair.second, focus)
    and not have_met(papers, pair.first, pair.second)
    and every bridge in pair.bridges {
      is_cited(bridge, papers, pair.first, pair.second, options, focus)
    }
}

// A later record with any other id is an old or nameless one, and must never count as a discovery.
pub spec fn is_new(id: Text, past: [Paper]) -> Bool {
  not id.is_blank() and every paper in past { paper.id != id }
}

pub spec fn are_made_at(found: [Suggestion], cutoff: Date) -> Bool {
  every pair in found { pair.cutoff == cutoff }
}

// Some papers, their terms, what each of those is worth as a bridge, and the focus of a search.
pub spec data Literature {
  papers: List<Paper>,
  terms: List<Text>,
  weights: List<Int>,
  focus: Focus,
}

// Whether every term is here once and is worth something, but never more than a rarer one.
pub spec fn Literature.is_fair(self) -> Bool {
  @weights.size == @terms.size
    and (every paper in @papers {
      every term in paper.terms { @terms.has(term) }
    })
    and every at, term in @terms {
      @weights[at] >= 1 and every k, other in @terms {
        (term == other) == (at == k)
          and if count_together(@papers, term, term) > count_together(@papers, other, other) {
            @weights[at] <= @weights[k]
          }
      }
    }
}

pub spec fn Literature.weight(self, at: Int) -> Int { @weights.get(at) else 0 }

pub spec fn Literature.bridge_count(self, first: Text, second: Text) -> Int {
  opaque
  @terms.count(term => is_bridge(@papers, term, first, second, @focus))
}

pub spec fn Literature.score(self, first: Text, second: Text) -> Int {
  opaque
  range_list(0, @terms.size)
    .sum(at => if is_bridge(@papers, @terms[at], first, second, @focus) { @weight(at) } else { 0 })
}

// Whether these are a pair's heaviest bridges, each once and with its own weight and papers.
pub spec fn Literature.are_bridges(
  self,
  bridges: [Bridge],
  first: Text,
  second: Text,
  options: Options,
) -> Bool {
  opaque
  bridges.size <= options.max_bridges
    and (every later, bridge in bridges {
      is_cited(bridge, @papers, first, second, options, @focus)
        and (any at, term in @terms { term == bridge.term and bridge.weight == @weight(at) })
        and every at in 0..later {
          bridges[at].term != bridge.term and bridges[at].weight >= bridge.weight
        }
    })
    and every at, term in @terms {
      if is_bridge(@papers, term, first, second, @focus) {
        (any bridge in bridges { bridge.term == term })
          or (bridges.size == options.max_bridges
            and every bridge in bridges { bridge.weight >= @weight(at) })
      }
    }
}

pub spec fn Literature.could_suggest(self, first: Text, second: Text, options: Options) -> Bool {
  first != second
    and not have_met(@papers, first, second)
    and is_allowed(second, @focus)
    and @bridge_count(first, second) >= options.min_bridges
}

// A term that's asked about by name may be on either of the focus's lists, or neither.
pub spec fn Literature.could_be_first(self, term: Text, only_first: Text?) -> Bool {
  if only_first is some(name) { term == name } else { is_allowed(term, @focus) }
}

pub spec fn is_about(pair: Suggestion, one: Text, other: Text) -> Bool {
  (pair.first == one and pair.second == other) or (pair.first == other and pair.second == one)
}

// Whether these are the best pairs that have this first term, or else the best of all. Each is
// there once with its true score, from the highest down, and one is only left out of a list that's
// full of pairs that score as much.
pub spec fn Literature.are_best(
  self,
  found: [Suggestion],
  only_first: Text?,
  options: Options,
) -> Bool {
  opaque
  found.size <= options.max_suggestions
    and (every later, pair in found {
      @could_be_first(pair.first, only_first)
        and @could_suggest(pair.first, pair.second, options)
        and pair.score == @score(pair.first, pair.second)
        and pair.bridge_count == @bridge_count(pair.first, pair.second)
        and @are_bridges(pair.bridges, pair.first, pair.second, options)
        and every at in 0..later {
          found[at].score >= pair.score and not is_about(found[at], pair.first, pair.second)
        }
    })
    and every first in @terms {
      every second in @terms {
        if @could_be_first(first, only_first) and @could_suggest(first, second, options) {
          (any pair in found { is_about(pair, first, second) })
            or (found.size == options.max_suggestions
              and every pair in found { pair.score >= @score(first, second) })
        }
      }
    }
}
