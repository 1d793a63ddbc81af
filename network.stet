// The terms of a literature and how they're connected. This is all of an index but its citations,
// which a replay takes from the caller's own papers.
import parallel
import time { Date }
import ./ascending { lists_highest, shared }
import ./barred { Barred, Notices }
import ./catalog { Catalog }
import ./citing { Borrowed, Citations }
import ./evidence { Evidence, Positive }
import ./focus { Focus }
import ./graph { Graph }
import ./intake
import ./literature {
  are_few_enough, are_flawless, are_made_at, Literature, count_support, count_together, has_both,
  have_met, is_allowed, is_bridge, is_cited, is_evidence, is_sound, is_supported, supports,
}
import ./papers { Citation, Paper }
import ./ranking { Query, is_ranking }
import ./records { BadPaper }
import ./sides
import ./source { Link, link_of }
import ./strangers
import ./tagging { Tagging }

part proofs/network, proofs/answers

pub data Options {
  // How many suggestions to return.
  max_suggestions: Size = 20,

  // A pair with fewer bridges isn't suggested.
  min_bridges: Positive = 2,

  // How many of a pair's bridges to list. All of them count toward its score.
  max_bridges: Positive = 10,

  // How many papers to cite on each side of a bridge.
  max_citations: Positive = 3,
}

// Two terms that no paper had together by the cutoff. The score is the total weight of all
// `bridge_count` of their bridges, and `bridges` has the rarest of those.
pub data Suggestion {
  first: Text,
  second: Text,
  cutoff: Date,
  score: Int,
  bridge_count: Int,
  bridges: List<Bridge>,
} where 1 <= bridges.size <= bridge_count

// A term that shares papers with both terms of a pair. Its weight is in thousandths of a bit, and
// is higher the fewer papers it has.
pub data Bridge { term: Text, weight: Int, with_first: Evidence, with_second: Evidence }

// No paper had this term by the cutoff.
pub data UnknownTerm { term: Text }

UnknownTerm is Shown {
  fn text(self) -> Text { "no paper has the term {@term} by the cutoff date" }
}

pub type Network {
  pub readonly cutoff: Date,
  pub readonly catalog: Frozen<Catalog>,
  pub readonly focus: Focus,
  graph: Graph,
}
  claim @graph.is_of(@catalog, @focus)

// Whether these are the papers that it was made from, and `all` has their citations.
pub spec fn Network.is_of(self, papers: [Paper], all: [Citation]) -> Bool {
  @catalog.describes(papers.map(paper => paper.terms))
    and @catalog.barred.are_of(papers)
    and all == papers.map(paper => paper.citation())
}

pub spec fn Network.literature(self, papers: [Paper]) -> Literature {
  Literature {
    papers,
    terms: @catalog.names(),
    weights: @graph.weights.map(weight => Int(weight)),
    focus: @focus,
  }
}

pub fn Network.new(cutoff: Date, take tagging: Tagging, take barred: Barred) -> Network {
  claim result.cutoff == cutoff
    and result.focus == Focus {}
    and result.catalog.describes((old tagging).all())
    and identical(result.catalog.barred, old barred)

  catalog = Catalog(tagging, barred)
  Network { cutoff, focus: Focus {}, graph: Graph(catalog, tagging), catalog: Frozen.of(catalog) }
}

// The papers have to be those up to the cutoff.
pub fn Network.of(past: [read Paper], cutoff: Date) -> Network fails BadPaper {
  proved require every paper in past { paper.date <= cutoff }
  claim if succeeds {
    result.cutoff == cutoff
      and result.focus == Focus {}
      and result.catalog.describes(past.map(paper => paper.terms))
      and result.catalog.barred.are_of(past)
  }

  claim if are_few_enough(past) { succeeds == are_flawless(past) }

  tagging = intake.tag(past, cutoff)
  Network(cutoff, tagging, Barred(Notices.of(past), Borrowed { papers: past }))
}

pub fn Network.with_focus(take self, focus: Focus) -> Network {
  claim result.focus == focus
    and result.cutoff == old @cutoff
    and identical(result.catalog, old @catalog)
  claim result.graph.weights == old @graph.weights
  claim if focus == old @focus { identical(result, old self) }

  if focus == @focus { return self }
  Network { cutoff: @cutoff, catalog: @catalog, focus, graph: @graph.with_focus(@catalog, focus) }
}

pub fn Network.find(self, name: Str) -> u32 fails UnknownTerm {
  claim succeeds == @catalog.names().has(name)
  claim if succeeds {
    result < @catalog.papers.size and @catalog.names()[result] == name
  }

  @catalog.find(name) else fail UnknownTerm { term: name }
}

// Whether these are the suggestions for a term, or else for the whole literature, where `all` has
// each paper's citation.
pub spec fn Network.suggests(
  self,
  found: [Suggestion],
  all: [Citation],
  first: u32?,
  options: Options,
) -> Bool {
  opaque
  any links: List<Link> {
    is_ranking(links, @graph, query_for(first, options)) and @describe(found, links, all, options)
  }
}

pub fn Network.suggest(
  self,
  citations: any Citations,
  term: Str,
  options: Options,
) -> List<Suggestion> fails UnknownTerm {
  proved require citations.all().size == @catalog.paper_count
  claim succeeds == @catalog.names().has(term)
  claim if succeeds {
    @find(term) returns first and @suggests(result, citations.all(), first, options)
  }

  claim if succeeds { are_made_at(result, @cutoff) }

  links = ranking.best_for(@graph, @find(term), options.max_suggestions, options.min_bridges)
  @suggestions(citations, links, options)
}

pub fn Network.suggest_pairs(self, citations: any Citations, options: Options) -> List<Suggestion> {
  proved require citations.all().size == @catalog.paper_count
  claim @suggests(result, citations.all(), none, options) and are_made_at(result, @cutoff)

  links = ranking.best_overall(@graph, options.max_suggestions, options.min_bridges)
  @suggestions(citations, links, options)
}

fn Network.suggestions(
  self,
  citations: any Citations,
  links: [Link],
  options: Options,
) -> List<Suggestion> {
  proved require citations.all().size == @catalog.paper_count
  claim @describe(result, links, citations.all(), options)

  // With `parallel.map`, a caller's release can't follow the closure's `proved require`.
  parallel.filled_by(links.size, at => {
    link = links[at]
    Suggestion {
      first: @catalog.name(link.first),
      second: @catalog.name(link.second),
      cutoff: @cutoff,
      score: link.score,
      bridge_count: link.bridge_count,
      bridges: @cite_bridges(citations, link.first, link.second, options),
    }
  })
}

// Whether these are the rarest bridges of two terms.
pub spec fn Network.are_bridges(
  self,
  bridges: [Bridge],
  all: [Citation],
  first: u32,
  second: u32,
  options: Options,
) -> Bool {
  opaque
  any terms: List<u32> {
    @are_rarest(terms, first, second, options)
      and @name(bridges, terms, all, first, second, options)
  }
}

pub fn Network.cite_bridges(
  self,
  citations: any Citations,
  first: u32,
  second: u32,
  options: Options,
) -> List<Bridge> {
  proved require citations.all().size == @catalog.paper_count
  claim @are_bridges(result, citations.all(), first, second, options)

  // The rarest terms have the highest numbers.
  rarest = @graph.neighbors[first].last_common(@graph.neighbors[second], options.max_bridges)
  prove @are_rarest(rarest, first, second, options)
  var bridges = List<Bridge>()
  bridges.reserve(rarest.size)
  for done, term in rarest {
    invariant @name(bridges, rarest[..done], citations.all(), first, second, options)

    bridges.push(Bridge {
      term: @catalog.name(term),
      weight: @graph.weights[term],
      with_first: evidence.gather(@catalog, citations, first, term, options.max_citations),
      with_second: evidence.gather(@catalog, citations, second, term, options.max_citations),
    })
  }

  bridges
}
