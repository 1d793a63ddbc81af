part of network

spec fn query_for(first: u32?, options: Options) -> Query {
  Query { first, limit: options.max_suggestions, min_bridges: options.min_bridges }
}

spec fn Network.is_named(self, term: u32, name: Str) -> Bool {
  term < @catalog.papers.size and @catalog.names()[term] == name
}

spec fn Network.are_rarest(self, terms: [u32], first: u32, second: u32, options: Options) -> Bool {
  lists_highest(terms, options.max_bridges, 1 << 32, term => @graph.is_bridge(term, first, second))
}

// Whether each bridge has its term's name, weight and papers.
spec fn Network.name(
  self,
  bridges: [Bridge],
  terms: [u32],
  all: [Citation],
  first: u32,
  second: u32,
  options: Options,
) -> Bool {
  bridges.size == terms.size and every at, bridge in bridges {
    @is_named(terms[at], bridge.term)
      and bridge.weight == @graph.weight(terms[at])
      and bridge.with_first.is_from(@catalog.support(first, terms[at]), all, options.max_citations)
      and bridge.with_second.is_from(
        @catalog.support(second, terms[at]),
        all,
        options.max_citations,
      )
  }
}

// Whether each suggestion has its link's names, score and bridges.
spec fn Network.describe(
  self,
  found: [Suggestion],
  links: [Link],
  all: [Citation],
  options: Options,
) -> Bool {
  found.size == links.size and every at, pair in found {
    @is_named(links[at].first, pair.first)
      and @is_named(links[at].second, pair.second)
      and pair.cutoff == @cutoff
      and pair.score == links[at].score
      and pair.bridge_count == links[at].bridge_count
      and @are_bridges(pair.bridges, all, links[at].first, links[at].second, options)
  }
}

proof fn only_one_naming(
  network: Network,
  ours: [Bridge],
  theirs: [Bridge],
  terms: [u32],
  all: [Citation],
  first: u32,
  second: u32,
  options: Options,
) {
  require network.name(ours, terms, all, first, second, options),
    network.name(theirs, terms, all, first, second, options)
  claim ours == theirs

  prove every at, term in terms { ours[at] == theirs[at] } by {
    evidence.only_one_evidence(
      ours[at].with_first,
      theirs[at].with_first,
      network.catalog.support(first, term),
      all,
      options.max_citations,
    )
    evidence.only_one_evidence(
      ours[at].with_second,
      theirs[at].with_second,
      network.catalog.support(second, term),
      all,
      options.max_citations,
    )
  }
}

proof fn only_one_list_of_bridges(
  network: Network,
  ours: [Bridge],
  theirs: [Bridge],
  all: [Citation],
  first: u32,
  second: u32,
  options: Options,
) {
  require network.are_bridges(ours, all, first, second, options),
    network.are_bridges(theirs, all, first, second, options)
  claim ours == theirs

  prove every one: List<u32> {
    every other: List<u32> {
      if network.are_rarest(one, first, second, options)
          and network.name(ours, one, all, first, second, options)
          and network.are_rarest(other, first, second, options)
          and network.name(theirs, other, all, first, second, options) {
        ours == theirs
      }
    }
  } by {
    ascending.only_one_highest(
      one,
      other,
      options.max_bridges,
      1 << 32,
      term => network.graph.is_bridge(term, first, second),
    )
    only_one_naming(network, ours, theirs, one, all, first, second, options)
  }
}

proof fn only_one_description(
  network: Network,
  ours: [Suggestion],
  theirs: [Suggestion],
  links: [Link],
  all: [Citation],
  options: Options,
) {
  require network.describe(ours, links, all, options), network.describe(theirs, links, all, options)
  claim ours == theirs

  prove every at, link in links { ours[at] == theirs[at] } by {
    only_one_list_of_bridges(
      network,
      ours[at].bridges,
      theirs[at].bridges,
      all,
      link.first,
      link.second,
      options,
    )
  }
}

// So it makes no difference whether the citations are on a shelf or in the caller's papers.
pub proof fn only_one_answer(
  network: Network,
  ours: [Suggestion],
  theirs: [Suggestion],
  all: [Citation],
  first: u32?,
  options: Options,
) {
  require network.suggests(ours, all, first, options), network.suggests(theirs, all, first, options)
  claim ours == theirs

  query = query_for(first, options)
  prove every one: List<Link> {
    every other: List<Link> {
      if is_ranking(one, network.graph, query)
          and network.describe(ours, one, all, options)
          and is_ranking(other, network.graph, query)
          and network.describe(theirs, other, all, options) {
        ours == theirs
      }
    }
  } by {
    ranking.only_one_ranking(one, other, network.graph, query)
    only_one_description(network, ours, theirs, one, all, options)
  }
}
