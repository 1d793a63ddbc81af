// The terms of a literature and how they're connected. This is all of an index but its citations,
// which a replay takes from the caller's own papers.
import parallel
import time { Date }
import ./catalog { Catalog }
import ./evidence { Evidence, Positive }
import ./graph { Graph }
import ./papers { Citations }
import ./ranking
import ./source { Link }
import ./tagging { Tagging }

pub data Options {
  // How many suggestions to return.
  max_suggestions: Size = 20,

  // A pair with fewer bridges isn't suggested.
  min_bridges: Positive = 2,

  // How many of a pair's bridges to list. All of them count toward its score.
  max_bridges: Positive = 10,

  // How many papers to cite on each side of a bridge.
  max_citations: Positive = 3,
}

// Two terms that no paper had together by the cutoff. The score is the total weight of all
// `bridge_count` of their bridges, and `bridges` has the rarest of those.
pub data Suggestion {
  first: Text,
  second: Text,
  score: Int,
  bridge_count: Int,
  bridges: List<Bridge>,
} where 1 <= bridges.size <= bridge_count

// A term that shares papers with both terms of a pair. Its weight is in thousandths of a bit, and
// is higher the fewer papers it has.
pub data Bridge { term: Text, weight: Int, with_first: Evidence, with_second: Evidence }

// No paper had this term by the cutoff.
pub data UnknownTerm { term: Text }

UnknownTerm is Shown {
  fn text(self) -> Text { "no paper has the term {@term} by the cutoff date" }
}

pub type Network { pub readonly cutoff: Date, pub readonly catalog: Catalog, graph: Graph }
  claim @graph.is_of(@catalog)

pub fn Network.new(cutoff: Date, take tagging: Tagging) -> Network {
  claim result.cutoff == cutoff and result.catalog.describes((old tagging).all())

  catalog = Catalog(tagging)
  Network { cutoff, graph: Graph(catalog, tagging), catalog }
}

pub fn Network.find(self, name: Str) -> u32 fails UnknownTerm {
  @catalog.find(name) else fail UnknownTerm { term: name }
}

pub fn Network.suggest(
  self,
  citations: any Citations,
  term: Str,
  options: Options,
) -> List<Suggestion> fails UnknownTerm {
  links = ranking.best_for(@graph, @find(term), options.max_suggestions, options.min_bridges)
  parallel.map(links, link => @suggestion(citations, link, options))
}

pub fn Network.suggest_pairs(self, citations: any Citations, options: Options) -> List<Suggestion> {
  links = ranking.best_overall(@graph, options.max_suggestions, options.min_bridges)
  parallel.map(links, link => @suggestion(citations, link, options))
}

fn Network.suggestion(self, citations: any Citations, link: Link, options: Options) -> Suggestion {
  // The ranking went by lists of neighbors, so the lists of papers are a second witness.
  if evidence.count_together(@catalog, link.first, link.second) > 0 {
    panic("a suggested pair has no paper in common")
  }

  Suggestion {
    first: @catalog.name(link.first),
    second: @catalog.name(link.second),
    score: link.score,
    bridge_count: link.bridge_count,
    bridges: @cite_bridges(citations, link.first, link.second, options),
  }
}

pub fn Network.cite_bridges(
  self,
  citations: any Citations,
  first: u32,
  second: u32,
  options: Options,
) -> List<Bridge> {
  // The rarest terms have the highest numbers.
  rarest = @graph.neighbors[first].last_common(@graph.neighbors[second], options.max_bridges)
  rarest.map(term => Bridge {
    term: @catalog.name(term),
    weight: @graph.weights[term],
    with_first: evidence.gather(@catalog, citations, @cutoff, first, term, options.max_citations),
    with_second: evidence.gather(@catalog, citations, @cutoff, second, term, options.max_citations),
  })
}
