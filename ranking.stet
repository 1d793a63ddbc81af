// Finds the best-bridged pairs of terms that have never shared a paper.
//
// The ranking is exact. A pair is passed over only when a bound shows that it can't make the list.
import parallel
import ./ascending { ascends }
import ./evidence { Positive }
import ./graph { Graph, scores_are_fair }
import ./shortlist { Shortlist, top_is_worst }
import ./source { Bar, Hopeful, Link, Source, clears, link_of }
import ./strangers { are_strangers, could_clear, end_of_hope, end_past_neighbors, worth_trying }

part proofs/ranking

// Common terms tend to score highest, so trying this many first sets a bar that few others reach.
const first_tries = 64

// How many sources are searched side by side before the bar is raised.
const round_size = 128

// The fewest pairs that are worth scoring side by side, and how many one core bounds at a time.
const batch_size = 8

// What's asked for: the pairs that have one first term, or else each pair of wanted terms with its
// higher term first.
pub spec data Query { first: u32?, limit: Size, min_bridges: Positive }

pub spec fn Query.allows(self, graph: Graph, first: u32, second: u32) -> Bool {
  are_strangers(graph, first, second)
    and graph.bridge_count(first, second) >= @min_bridges
    and if @first is some(term) { first == term } else { second < first and graph.is_wanted(first) }
}

// Whether these are the best links that the query allows, from the best down.
pub spec fn is_ranking(links: [Link], graph: Graph, query: Query) -> Bool {
  links.size <= query.limit
    and (every link in links {
      query.allows(graph, link.first, link.second)
        and link == link_of(graph, link.first, link.second)
    })
    and (every later, link in links {
      every at in 0..later { is_ahead(links[at], link) }
    })
    and every first: u32 {
      every second: u32 {
        if query.allows(graph, first, second) {
          covers(links, query.limit, link_of(graph, first, second))
        }
      }
    }
}

// Whether the link is listed, or else the list is full of better ones.
pub spec fn covers(links: [Link], limit: Size, link: Link) -> Bool {
  links.has(link) or (links.size == limit and every listed in links { is_ahead(listed, link) })
}

pub spec fn is_ahead(a: Link, b: Link) -> Bool {
  a.score > b.score
    or (a.score == b.score and (a.first < b.first or (a.first == b.first and a.second < b.second)))
}

// Returns the best links from `term`, which is the first term of each.
pub fn best_for(graph: Graph, term: u32, limit: Size, min_bridges: Positive) -> List<Link> {
  spec query = Query { first: term, limit, min_bridges }
  claim is_ranking(result, graph, query)

  var ranking = Ranking.new(limit, min_bridges)
  proof bar_is_fair(ranking, graph, query, 0)
  if limit == 0 or not could_clear(graph, term, ranking.bar()) { return [] }

  source = Source(graph, term)
  term_count = graph.neighbors.size
  split = end_past_neighbors(source, first_tries + limit, term_count)
  ranking.try_seconds(graph, source, 0, split, proof_only(query))
  ranking.try_seconds(graph, source, split, term_count, proof_only(query))
  ranking.finish(proof_only(graph), proof_only(query))
}

fn Ranking.try_seconds(
  edit self,
  graph: Graph,
  source: Source,
  start: Size,
  end: Size,
  query: ProofOnly<Query>,
) {
  proved require query.first is some(term) and source.is_for(graph, term)
  proved require start <= end and @is_right_up_to(graph, query, start)
  claim @is_right_up_to(graph, query, end)

  bar = @bar()
  seconds = worth_trying(graph, source, start, end, bar)
  batches = parallel.filled_by(seconds.size.ceil_div(batch_size), batch => {
    hopefuls_among(
      graph,
      source,
      seconds[batch * batch_size..min((batch + 1) * batch_size, seconds.size)],
      bar,
    )
  })

  hopefuls = batches.flatten()
  proof batches_join(batches, graph, source.term, seconds, bar)
  prove are_hopefuls(hopefuls, graph, query, bar, start, end)
  spec before = self
  @admit(hopefuls, proof_only(graph), pair => source.link(graph, pair.second))
  proof round_is_right(before, self, batches.flat_map(batch => batch), graph, query, start, end)
}

fn hopefuls_among(graph: Graph, source: Source, seconds: [u32], bar: Bar) -> List<Hopeful> {
  proved require source.is_for(graph, source.term)
    and ascends(seconds)
    and every second in seconds { second < graph.neighbors.size }
  claim are_among(result, graph, source.term, seconds, bar)

  var found = List<Hopeful>()
  for second in seconds {
    if source.hope(graph, second, bar) is some(pair) { found.push(pair) }
  }

  found
}

// Returns the best links of all. Each pair is tried once, with its higher number first.
pub fn best_overall(graph: Graph, limit: Size, min_bridges: Positive) -> List<Link> {
  spec query = Query { first: none, limit, min_bridges }
  claim is_ranking(result, graph, query)

  if limit == 0 { return [] }

  var ranking = Ranking.new(limit, min_bridges), start: Size = 0
  term_count = graph.neighbors.size
  while start < end_of_hope(graph, ranking.bar()) {
    // The list is already right for the pairs whose first terms are below `start`.
    invariant ranking.is_right_up_to(graph, query, start)

    end = min(start + round_size, term_count)
    ranking.try_firsts(graph, start, end, proof_only(query))
    start = end
  }

  proof round_is_right(ranking, ranking, [], graph, query, start, max(start, term_count))
  ranking.finish(proof_only(graph), proof_only(query))
}

fn Ranking.try_firsts(edit self, graph: Graph, start: Size, end: Size, query: ProofOnly<Query>) {
  proved require query.first is none
    and start <= end <= graph.neighbors.size
    and @is_right_up_to(graph, query, start)
  claim @is_right_up_to(graph, query, end)

  bar = @bar()
  rows = parallel.filled_by(
    end - start,
    offset => hopefuls_below(graph, u32(start + offset), bar, query),
  )
  proof rows_join(rows, graph, query, bar, start)
  spec before = self
  @admit(
    rows.flatten(),
    proof_only(graph),
    pair => Source(graph, pair.first).link(graph, pair.second),
  )
  proof round_is_right(before, self, rows.flat_map(row => row), graph, query, start, end)
}

fn hopefuls_below(graph: Graph, term: u32, bar: Bar, query: ProofOnly<Query>) -> List<Hopeful> {
  proved require query.first is none and query.min_bridges == bar.bridge_count
  claim are_hopefuls(result, graph, query, bar, term, term + 1)

  if not graph.wants(term) or not could_clear(graph, term, bar) { return [] }

  source = Source(graph, term)
  hopefuls_among(graph, source, worth_trying(graph, source, 0, term, bar), bar)
}

// The best links so far. Each call of `admit` has to bring later pairs than the calls before it,
// in the order that settles ties.
type Ranking { min_bridges: Positive, best: Shortlist<Link> }
  claim @best.is_ordered(outranks)
  claim every one in @best.items() {
    every other in @best.items() {
      one == other or one.first != other.first or one.second != other.second
    }
  }

fn Ranking.new(limit: Size, min_bridges: Positive) -> Ranking {
  claim result.min_bridges == min_bridges
    and result.best.limit == limit
    and result.best.items().size == 0

  Ranking { min_bridges, best: Shortlist.new(limit) }
}

// A later pair loses a tie, so it has to score more than the worst that's listed.
fn Ranking.bar(self) -> Bar {
  Bar { score: @score_to_beat() + 1, bridge_count: @min_bridges }
}

fn Ranking.score_to_beat(self) -> Int {
  claim result == @lowest_score()
  claim @best.items().size < @best.limit or every link in @best.items() { link.score >= result }

  @best.to_beat()?.score else 0
}

fn Ranking.finish(self, graph: ProofOnly<Graph>, query: ProofOnly<Query>) -> List<Link> {
  proved require any end: Size {
    end >= graph.neighbors.size and @is_right_up_to(graph, query, end)
  }

  claim is_ranking(result, graph, query)

  @best.best_first(outranks)
}

// Scores the pairs from the most promising down, until the rest can't make the list.
fn Ranking.admit(
  edit self,
  take hopefuls: List<Hopeful>,
  graph: ProofOnly<Graph>,
  score: pure fn(Hopeful) -> Link,
) {
  proved require are_new(hopefuls, @best.items(), graph)
  proved require every pair in hopefuls {
    if score(pair) returns link { link == link_of(graph, pair.first, pair.second) }
  }

  claim @has_admitted(old self, old hopefuls, graph)

  spec unsorted = hopefuls
  hopefuls.sort_by_int(pair => -pair.ceiling)

  // Kept for a caller's release.
  proof permutation_distinct(hopefuls, unsorted, pair => (pair.first, pair.second))
  prove are_new(hopefuls, @best.items(), graph)
  var done: Size = 0
  while done < hopefuls.size {
    invariant done <= hopefuls.size and @has_admitted(old self, hopefuls[..done], graph)

    to_beat = @score_to_beat()
    next = hopefuls[done..].first_items(max(batch_size, max(@best.room(), done / 4)))
    batch = next[..next.partition_point(pair => pair.ceiling >= to_beat)]
    if batch.is_empty() {
      prove every at in done..hopefuls.size { hopefuls[at].ceiling < to_beat }

      // Kept for a caller's release.
      prove every at in done..hopefuls.size {
        @covers(link_of(graph, hopefuls[at].first, hopefuls[at].second))
      }

      break
    }

    // Thousands of pairs may tie with the worst that's listed, and only an earlier one can replace
    // it.
    worst = @best.to_beat()
    worthy = batch.filter(pair => could_replace(pair, worst))
    proof top_is_worst(@best.items(), outranks)
    prove every pair in batch {
      worthy.has(pair) or @covers(link_of(graph, pair.first, pair.second))
    }

    spec before = self
    @offer_each(worthy, graph, score)
    proof admissions_join(old self, before, self, hopefuls[..done], batch, worthy, graph)
    done += batch.size
  }

  // Kept for a caller's release.
  prove @has_admitted(old self, hopefuls, graph)

  // Kept for a caller's release.
  prove every pair: Hopeful { hopefuls.has(pair) == unsorted.has(pair) }
}

// Whether the pair would outrank the worst that's listed, if it scored as much as its ceiling.
fn could_replace(pair: Hopeful, worst: Link?) -> Bool {
  listed = worst else return true
  would_outrank(pair.first, pair.second, pair.ceiling, listed)
}

fn Ranking.offer_each(
  edit self,
  pairs: [Hopeful],
  graph: ProofOnly<Graph>,
  score: pure fn(Hopeful) -> Link,
) {
  proved require are_new(pairs, @best.items(), graph)
  proved require every pair in pairs {
    if score(pair) returns link { link == link_of(graph, pair.first, pair.second) }
  }

  claim @has_admitted(old self, pairs, graph)

  links = parallel.map(pairs, score)
  prove every at, link in links { link == link_of(graph, pairs[at].first, pairs[at].second) }
  for at, link in links {
    invariant @has_admitted(old self, pairs[..at], graph)

    @offer(link)
  }
}

inline fn Ranking.offer(edit self, link: Link) {
  proved require every listed in @best.items() {
    listed.first != link.first or listed.second != link.second
  }

  claim @min_bridges == old @min_bridges and @best.limit == old @best.limit
  claim every listed in @best.items() { listed == link or (old @best).items().has(listed) }
  claim @covers(link) and every other: Link {
    if (old self).covers(other) { @covers(other) }
  }

  @best.offer(link, outranks)
}

fn outranks(a: Link, b: Link) -> Bool {
  claim result == is_ahead(a, b)

  would_outrank(a.first, a.second, a.score, b)
}

// A pair's rank depends on its score and its terms, and not on how many bridges it has.
fn would_outrank(first: u32, second: u32, score: Int, other: Link) -> Bool {
  if score != other.score {
    score > other.score
  } else {
    (first, second) < (other.first, other.second)
  }
}
