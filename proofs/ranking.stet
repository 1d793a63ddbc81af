part of ranking

spec fn Ranking.covers(self, link: Link) -> Bool { covers(@best.items(), @best.limit, link) }

spec fn Ranking.lowest_score(self) -> Int {
  if @best.items().size < @best.limit or @best.limit == 0 { 0 } else { @best.items()[0].score }
}

// The pairs are tried in the order of this term of theirs.
spec fn Query.turn_of(self, first: u32, second: u32) -> Int {
  if @first is none { first } else { second }
}

// Whether the best links of the pairs whose turn is before `end` are listed, and no others.
spec fn Ranking.is_right_up_to(self, graph: Graph, query: Query, end: Int) -> Bool {
  @best.limit == query.limit
    and @min_bridges == query.min_bridges
    and (every link in @best.items() {
      query.allows(graph, link.first, link.second)
        and query.turn_of(link.first, link.second) < end
        and link == link_of(graph, link.first, link.second)
    })
    and every first: u32 {
      every second: u32 {
        if query.allows(graph, first, second) and query.turn_of(first, second) < end {
          @covers(link_of(graph, first, second))
        }
      }
    }
}

spec fn are_in_order(pairs: [Hopeful]) -> Bool {
  every later, pair in pairs {
    every at in 0..later {
      pairs[at].first < pair.first
        or (pairs[at].first == pair.first and pairs[at].second < pair.second)
    }
  }
}

spec fn has_pair(pairs: [Hopeful], first: u32, second: u32) -> Bool {
  any pair in pairs { pair.first == first and pair.second == second }
}

// Whether these have every pair of the term with one of `seconds` that clears the bar.
spec fn are_among(pairs: [Hopeful], graph: Graph, term: u32, seconds: [u32], bar: Bar) -> Bool {
  are_in_order(pairs)
    and (every pair in pairs {
      pair.first == term
        and seconds.has(pair.second)
        and pair.ceiling >= graph.score(term, pair.second)
        and graph.bridge_count(term, pair.second) >= bar.bridge_count
    })
    and every second in seconds {
      if clears(graph, term, second, bar) { has_pair(pairs, term, second) }
    }
}

// Whether these have every pair that clears the bar, of those whose turn is in `start..end`.
spec fn are_hopefuls(
  pairs: [Hopeful],
  graph: Graph,
  query: Query,
  bar: Bar,
  start: Int,
  end: Int,
) -> Bool {
  are_in_order(pairs)
    and (every pair in pairs {
      query.allows(graph, pair.first, pair.second)
        and start <= query.turn_of(pair.first, pair.second) < end
        and pair.ceiling >= graph.score(pair.first, pair.second)
    })
    and every first: u32 {
      every second: u32 {
        if query.allows(graph, first, second)
            and start <= query.turn_of(first, second) < end
            and clears(graph, first, second, bar) {
          has_pair(pairs, first, second)
        }
      }
    }
}

proof fn batches_join(batches: [List<Hopeful>], graph: Graph, term: u32, seconds: [u32], bar: Bar) {
  require ascends(seconds), batches.size == seconds.size.ceil_div(batch_size)
  require every at, batch in batches {
    are_among(
      batch,
      graph,
      term,
      seconds[at * batch_size..min((at + 1) * batch_size, seconds.size)],
      bar,
    )
  }

  claim are_among(batches.flat_map(batch => batch), graph, term, seconds, bar)

  prove every count in 0..batches.size + 1 {
    are_among(
      batches[..count].flat_map(batch => batch),
      graph,
      term,
      seconds[..min(count * batch_size, seconds.size)],
      bar,
    )
  } by {
    if count > 0 {
      start = (count - 1) * batch_size
      end = min(count * batch_size, seconds.size)
      prove seconds[..end] == seconds[..start] + seconds[start..end]
      two_batches_join(
        batches[..count - 1].flat_map(batch => batch),
        batches[count - 1],
        graph,
        term,
        seconds[..start],
        seconds[start..end],
        bar,
      )
    }
  }
}

proof fn two_batches_join(
  left: [Hopeful],
  right: [Hopeful],
  graph: Graph,
  term: u32,
  earlier: [u32],
  later: [u32],
  bar: Bar,
) {
  require are_among(left, graph, term, earlier, bar), are_among(right, graph, term, later, bar)
  require every one in earlier {
    every other in later { one < other }
  }

  claim are_among(left + right, graph, term, earlier + later, bar)
}

proof fn rows_join(rows: [List<Hopeful>], graph: Graph, query: Query, bar: Bar, start: Int) {
  require query.first is none,
    every at, row in rows {
      are_hopefuls(row, graph, query, bar, start + at, start + at + 1)
    }

  claim are_hopefuls(rows.flat_map(row => row), graph, query, bar, start, start + rows.size)
}

// Whether no pair is here twice or listed already, and each ceiling is one.
spec fn are_new(pairs: [Hopeful], listed: [Link], graph: Graph) -> Bool {
  pairs.all_distinct(pair => (pair.first, pair.second)) and every pair in pairs {
    pair.ceiling >= graph.score(pair.first, pair.second)
      and every link in listed { link.first != pair.first or link.second != pair.second }
  }
}

// Whether the only change is that these pairs have been considered.
spec fn Ranking.has_admitted(self, before: Ranking, pairs: [Hopeful], graph: Graph) -> Bool {
  @min_bridges == before.min_bridges
    and @best.limit == before.best.limit
    and (every link in @best.items() {
      before.best.items().has(link)
        or any pair in pairs { link == link_of(graph, pair.first, pair.second) }
    })
    and (every pair in pairs { @covers(link_of(graph, pair.first, pair.second)) })
    and every link: Link {
      if before.covers(link) { @covers(link) }
    }
}

// A batch has been considered once those of its pairs have that weren't covered already.
proof fn admissions_join(
  first: Ranking,
  before: Ranking,
  after: Ranking,
  earlier: [Hopeful],
  batch: [Hopeful],
  worthy: [Hopeful],
  graph: Graph,
) {
  require before.has_admitted(first, earlier, graph), after.has_admitted(before, worthy, graph)
  require every pair in worthy { batch.has(pair) }
  require every pair in batch {
    worthy.has(pair) or before.covers(link_of(graph, pair.first, pair.second))
  }

  claim after.has_admitted(first, earlier + batch, graph)
}

spec fn Ranking.is_at_bar(self, bar: Bar) -> Bool {
  bar.score == @lowest_score() + 1 and bar.bridge_count == @min_bridges
}

// A later pair that doesn't clear the bar can't make the list.
proof fn bar_is_fair(ranking: Ranking, graph: Graph, query: Query, start: Int) {
  require ranking.is_right_up_to(graph, query, start)
  claim every first: u32 {
    every second: u32 {
      if query.allows(graph, first, second)
          and query.turn_of(first, second) >= start
          and graph.score(first, second) <= ranking.lowest_score() {
        ranking.covers(link_of(graph, first, second))
      }
    }
  } by {
    scores_are_fair(graph, first, second)
    top_is_worst(ranking.best.items(), outranks)
  }
}

proof fn round_is_right(
  before: Ranking,
  after: Ranking,
  pairs: [Hopeful],
  graph: Graph,
  query: Query,
  start: Int,
  end: Int,
) {
  require start <= end,
    before.is_right_up_to(graph, query, start),
    after.has_admitted(before, pairs, graph)
  require any bar: Bar {
    before.is_at_bar(bar) and are_hopefuls(pairs, graph, query, bar, start, end)
  }

  claim after.is_right_up_to(graph, query, end)

  bar_is_fair(before, graph, query, start)
}

pub proof fn only_one_ranking(ours: [Link], theirs: [Link], graph: Graph, query: Query) {
  require is_ranking(ours, graph, query), is_ranking(theirs, graph, query)
  claim ours == theirs

  prove every link in ours { covers(theirs, query.limit, link) }
  prove every link in theirs { covers(ours, query.limit, link) }

  size = min(ours.size, theirs.size)
  prove every at in 0..size { ours[at] == theirs[at] } by {
    prove covers(theirs, query.limit, ours[at]) and covers(ours, query.limit, theirs[at])
    prove not is_ahead(ours[at], theirs[at])
    prove not is_ahead(theirs[at], ours[at])
  }
}
