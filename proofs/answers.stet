// From the numbers of terms and papers back to the papers that were supplied.
part of network

// The lists of two terms share just the papers that have both.
pub proof fn lists_are_true(
  network: Network,
  papers: [Paper],
  all: [Citation],
  term: u32,
  other: u32,
) {
  require network.is_of(papers, all),
    term < network.catalog.papers.size,
    other < network.catalog.papers.size

  spec one = network.catalog.names()[term]
  spec two = network.catalog.names()[other]
  spec both = shared(network.catalog.papers[term], network.catalog.papers[other])
  claim ascending.lists_just(
    both,
    papers.size,
    at => 0 <= at < papers.size and has_both(papers[at], one, two),
  )
  claim both.size == count_together(papers, one, two)
  claim network.catalog.have_met(term, other) == have_met(papers, one, two)

  prove every at, paper in papers {
    ascending.is_in(network.catalog.papers[term], at) == paper.terms.has(one)
  }

  list_is_counted(both, papers, one, two)
}

// Those of them that aren't barred are the ones that support the terms' side of a bridge.
proof fn support_is_true(
  network: Network,
  papers: [Paper],
  all: [Citation],
  term: u32,
  other: u32,
) {
  spec names = network.catalog.names()

  require network.is_of(papers, all), term < names.size, other < names.size

  spec one = names[term]
  spec two = names[other]
  spec support = network.catalog.support(term, other)
  claim ascending.lists_just(
    support,
    papers.size,
    at => 0 <= at < papers.size and supports(papers[at], papers, one, two),
  )
  claim support.size == count_support(papers, one, two)
  claim network.catalog.is_supported(term, other) == is_supported(papers, one, two)

  lists_are_true(network, papers, all, term, other)
  support_is_counted(support, papers, one, two)
}

proof fn sizes_are_true(network: Network, papers: [Paper], all: [Citation], term: u32) {
  spec names = network.catalog.names()

  require network.is_of(papers, all), term < names.size

  claim count_together(papers, names[term], names[term]) == network.catalog.papers[term].size

  lists_are_true(network, papers, all, term, term)
}

proof fn firmness_is_true(
  network: Network,
  papers: [Paper],
  all: [Citation],
  term: u32,
  other: u32,
) {
  spec names = network.catalog.names()

  require network.is_of(papers, all), term < names.size, other < names.size

  claim sides.is_firm_in(network.catalog, network.focus, term, other)
    == literature.is_firm(papers, names[term], names[other], network.focus)

  support_is_true(network, papers, all, term, other)

  // The strength needs the papers of both terms.
  sizes_are_true(network, papers, all, term)
  sizes_are_true(network, papers, all, other)
}

proof fn neighbors_are_true(network: Network, papers: [Paper], all: [Citation], term: u32) {
  spec names = network.catalog.names()

  require network.is_of(papers, all), term < names.size

  claim every other, name in names {
    (name == names[term]) == (other == term)
      and network.graph.have_met(term, other)
        == (other != term and have_met(papers, names[term], name))
      and network.graph.has_neighbor(term, other)
        == (other != term
          and is_supported(papers, names[term], name)
          and not network.focus.ignored.has(name)
          and literature.is_firm(papers, names[term], name, network.focus))
  } by {
    lists_are_true(network, papers, all, term, u32(other))
    support_is_true(network, papers, all, term, u32(other))
    firmness_is_true(network, papers, all, term, u32(other))
    catalog.names_differ(network.catalog, term, other)
  }
}

proof fn scores_are_true(
  network: Network,
  papers: [Paper],
  all: [Citation],
  first: u32,
  second: u32,
) {
  spec names = network.catalog.names()
  spec truth = network.literature(papers)

  require network.is_of(papers, all), first < names.size, second < names.size

  claim every term, name in names {
    network.graph.is_bridge(term, first, second)
      == is_bridge(papers, name, names[first], names[second], network.focus)
  }

  claim network.graph.score(first, second) == truth.score(names[first], names[second])
  claim network.graph.bridge_count(first, second) == truth.bridge_count(names[first], names[second])
  claim strangers.are_strangers(network.graph, first, second)
    == (names[first] != names[second]
      and not have_met(papers, names[first], names[second])
      and is_allowed(names[second], network.focus))
  claim network.graph.is_wanted(first) == is_allowed(names[first], network.focus)

  neighbors_are_true(network, papers, all, first)
  neighbors_are_true(network, papers, all, second)
  prove every term, name in names {
    network.graph.is_bridge(term, first, second)
      == is_bridge(papers, name, names[first], names[second], network.focus)
  }

  unfold network.graph.score(first, second)
  unfold network.graph.bridge_count(first, second)
  unfold truth.score(names[first], names[second])
  unfold truth.bridge_count(names[first], names[second])
  prove every n in 0..names.size + 1 {
    names[..n].count(name => is_bridge(papers, name, names[first], names[second], network.focus))
      == range_list(0, n).sum(term => Int(network.graph.is_bridge(term, first, second)))
  }
}

pub proof fn weights_are_fair(network: Network, papers: [Paper], all: [Citation]) {
  require network.is_of(papers, all)
  claim network.literature(papers).is_fair()

  names = network.catalog.names()
  prove every term, name in names {
    count_together(papers, name, name) == network.catalog.papers[term].size
  } by {
    sizes_are_true(network, papers, all, u32(term))
  }
}

proof fn side_is_true(
  network: Network,
  papers: [Paper],
  all: [Citation],
  side: Evidence,
  term: u32,
  other: u32,
  limit: Size,
) {
  spec names = network.catalog.names()

  require network.is_of(papers, all),
    term < names.size,
    other < names.size,
    side.is_from(network.catalog.support(term, other), all, limit)

  claim is_evidence(side, papers, names[term], names[other], limit)

  support_is_true(network, papers, all, term, other)
  evidence.evidence_is_true(
    side,
    network.catalog.support(term, other),
    papers,
    all,
    names[term],
    names[other],
    limit,
  )
}

pub proof fn bridges_are_true(
  network: Network,
  papers: [Paper],
  all: [Citation],
  bridges: [Bridge],
  first: u32,
  second: u32,
  options: Options,
) {
  spec names = network.catalog.names()
  spec truth = network.literature(papers)

  require network.is_of(papers, all),
    first < names.size,
    second < names.size,
    network.are_bridges(bridges, all, first, second, options)

  claim truth.are_bridges(bridges, names[first], names[second], options)
  claim every bridge in bridges {
    is_cited(bridge, papers, names[first], names[second], options, network.focus)
  }

  // Kept for a caller's release.
  unfold network.are_bridges(bridges, all, first, second, options)
  prove every terms: List<u32> {
    if network.are_rarest(terms, first, second, options)
        and network.name(bridges, terms, all, first, second, options) {
      truth.are_bridges(bridges, names[first], names[second], options)
    }
  } by {
    scores_are_true(network, papers, all, first, second)
    prove every at, bridge in bridges {
      is_cited(bridge, papers, names[first], names[second], options, network.focus)
    } by {
      side_is_true(network, papers, all, bridge.with_first, first, terms[at], options.max_citations)
      side_is_true(
        network,
        papers,
        all,
        bridge.with_second,
        second,
        terms[at],
        options.max_citations,
      )
    }

    prove every later, bridge in bridges {
      every at in 0..later {
        bridges[at].term != bridge.term and bridges[at].weight >= bridge.weight
      }
    } by {
      catalog.names_differ(network.catalog, terms[at], terms[later])
    }

    prove every at, bridge in bridges {
      truth.terms[terms[at]] == bridge.term and bridge.weight == truth.weight(terms[at])
    }

    prove every term, name in names {
      if is_bridge(papers, name, names[first], names[second], network.focus) {
        (any bridge in bridges { bridge.term == name })
          or (bridges.size == options.max_bridges
            and every bridge in bridges { bridge.weight >= truth.weight(term) })
      }
    } by {
      listed_or_lighter(network, all, bridges, terms, first, second, options, term)
    }

    // Kept for a caller's release.
    unfold truth.are_bridges(bridges, names[first], names[second], options)
  }

  // Kept for a caller's release.
  unfold truth.are_bridges(bridges, names[first], names[second], options)
}

// A bridge is only left out of a full list of heavier ones. This is a lemma of its own for a
// caller's release.
proof fn listed_or_lighter(
  network: Network,
  all: [Citation],
  bridges: [Bridge],
  terms: [u32],
  first: u32,
  second: u32,
  options: Options,
  term: Int,
) {
  require network.are_rarest(terms, first, second, options),
    network.name(bridges, terms, all, first, second, options),
    0 <= term < network.catalog.papers.size
  claim if network.graph.is_bridge(term, first, second) {
    (any bridge in bridges { bridge.term == network.catalog.names()[term] })
      or (bridges.size == options.max_bridges
        and every bridge in bridges { bridge.weight >= network.graph.weight(term) })
  }
}

proof fn none_is_left_out(
  network: Network,
  papers: [Paper],
  all: [Citation],
  found: [Suggestion],
  links: [Link],
  only_first: u32?,
  options: Options,
  first: u32,
  second: u32,
) {
  spec names = network.catalog.names()
  spec truth = network.literature(papers)

  require network.is_of(papers, all),
    first < names.size,
    second < names.size,
    if only_first is some(term) { term == first } else { is_allowed(names[first], network.focus) }
  require is_ranking(links, network.graph, query_for(only_first, options)),
    network.describe(found, links, all, options)
  require truth.could_suggest(names[first], names[second], options)

  claim (any pair in found { literature.is_about(pair, names[first], names[second]) })
    or (found.size == options.max_suggestions
      and every pair in found { pair.score >= truth.score(names[first], names[second]) })

  scores_are_true(network, papers, all, first, second)
  graph.scores_are_fair(network.graph, first, second)
  (one, other) = if only_first is none and first < second {
    (second, first)
  } else {
    (first, second)
  }

  prove query_for(only_first, options).allows(network.graph, one, other)
  prove ranking.covers(links, options.max_suggestions, link_of(network.graph, one, other))
}

proof fn ranking_is_true(
  network: Network,
  papers: [Paper],
  all: [Citation],
  found: [Suggestion],
  links: [Link],
  only_first: u32?,
  name: Text?,
  options: Options,
) {
  spec names = network.catalog.names()
  spec truth = network.literature(papers)

  require network.is_of(papers, all),
    if only_first is some(term) { term < names.size and name == names[term] } else { name is none }
  require is_ranking(links, network.graph, query_for(only_first, options)),
    network.describe(found, links, all, options)

  claim truth.are_best(found, name, options)
    and every pair in found { is_sound(pair, papers, options, network.focus) }

  prove every at, pair in found {
    truth.could_be_first(pair.first, name)
      and is_sound(pair, papers, options, network.focus)
      and truth.could_suggest(pair.first, pair.second, options)
      and pair.score == truth.score(pair.first, pair.second)
      and pair.bridge_count == truth.bridge_count(pair.first, pair.second)
      and truth.are_bridges(pair.bridges, pair.first, pair.second, options)
  } by {
    scores_are_true(network, papers, all, links[at].first, links[at].second)
    bridges_are_true(network, papers, all, pair.bridges, links[at].first, links[at].second, options)
  }

  prove every one, a in names {
    every other, b in names { (a == b) == (one == other) }
  }

  prove every one, first in names {
    every other, second in names {
      if truth.could_be_first(first, name) and truth.could_suggest(first, second, options) {
        (any pair in found { literature.is_about(pair, first, second) })
          or (found.size == options.max_suggestions
            and every pair in found { pair.score >= truth.score(first, second) })
      }
    }
  } by {
    none_is_left_out(network, papers, all, found, links, only_first, options, u32(one), u32(other))
  }
}

pub proof fn suggestions_are_true(
  network: Network,
  papers: [Paper],
  all: [Citation],
  found: [Suggestion],
  only_first: u32?,
  name: Text?,
  options: Options,
) {
  spec names = network.catalog.names()

  require network.is_of(papers, all),
    if only_first is some(term) { term < names.size and name == names[term] } else { name is none }
  require network.suggests(found, all, only_first, options)

  claim network.literature(papers).are_best(found, name, options)
    and every pair in found { is_sound(pair, papers, options, network.focus) }

  prove every links: List<Link> {
    if is_ranking(links, network.graph, query_for(only_first, options))
        and network.describe(found, links, all, options) {
      network.literature(papers).are_best(found, name, options)
        and every pair in found { is_sound(pair, papers, options, network.focus) }
    }
  } by {
    ranking_is_true(network, papers, all, found, links, only_first, name, options)
  }
}

proof fn list_is_counted(both: [u32], papers: [Paper], one: Text, two: Text) {
  require ascending.lists_just(
    both,
    papers.size,
    at => 0 <= at < papers.size and has_both(papers[at], one, two),
  )
  claim both.size == count_together(papers, one, two)

  ascending.sum_over_range(
    both,
    papers.size,
    _ => 1,
    at => Int(0 <= at < papers.size and has_both(papers[at], one, two)),
  )
}

proof fn support_is_counted(support: [u32], papers: [Paper], one: Text, two: Text) {
  require ascending.lists_just(
    support,
    papers.size,
    at => 0 <= at < papers.size and supports(papers[at], papers, one, two),
  )
  claim support.size == count_support(papers, one, two)

  ascending.sum_over_range(
    support,
    papers.size,
    _ => 1,
    at => Int(0 <= at < papers.size and supports(papers[at], papers, one, two)),
  )
}
