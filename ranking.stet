// Finds the best-bridged pairs of terms that have never shared a paper.
//
// The ranking is exact. A pair is passed over only when a bound shows that it can't make the list.
import parallel
import ./evidence { Positive }
import ./graph { Graph }
import ./shortlist { Shortlist }
import ./source { Bar, Hopeful, Link, Source, could_clear, end_of_hope }

// Common terms tend to score highest, so trying this many first sets a bar that few others reach.
const first_tries = 64

// How many sources are searched side by side before the bar is raised.
const round_size = 128

// The fewest pairs that are worth scoring side by side, and how many one core bounds at a time.
const batch_size = 8

// Returns the best links from `term`, which is the first term of each.
pub fn best_for(graph: Graph, term: u32, limit: Size, min_bridges: Positive) -> List<Link> {
  var ranking = Ranking.new(limit, min_bridges)
  if limit == 0 or not could_clear(graph, term, ranking.bar()) { return [] }

  source = Source(graph, term)
  term_count = graph.neighbors.size
  split = source.end_of_strangers(first_tries + limit, term_count)
  for (start, end) in [(0, split), (split, term_count)] {
    bar = ranking.bar()
    strangers = source.strangers(graph, start, end, bar)
    hopefuls = parallel.map(strangers.chunks(batch_size).list(), batch => {
      batch.filter_map(second => source.hope(graph, second, bar))
    })

    ranking.admit(hopefuls.flatten(), pair => source.link(graph, pair.second))
  }

  ranking.best.best_first(outranks)
}

// Returns the best links of all. Each pair is tried once, with its higher number first.
pub fn best_overall(graph: Graph, limit: Size, min_bridges: Positive) -> List<Link> {
  if limit == 0 { return [] }

  var ranking = Ranking.new(limit, min_bridges)
  term_count = graph.neighbors.size
  for start in 0..term_count by round_size {
    bar = ranking.bar()
    if start >= end_of_hope(graph, bar) { break }

    hopefuls = parallel.filled_by(min(round_size, term_count - start), offset => {
      hopefuls_below(graph, u32(start + offset), bar)
    })

    ranking.admit(hopefuls.flatten(), pair => Source(graph, pair.first).link(graph, pair.second))
  }

  ranking.best.best_first(outranks)
}

fn hopefuls_below(graph: Graph, term: u32, bar: Bar) -> List<Hopeful> {
  if not could_clear(graph, term, bar) { return [] }

  source = Source(graph, term)
  source.strangers(graph, 0, term, bar).filter_map(second => source.hope(graph, second, bar))
}

// The best links so far. Each call of `admit` has to bring later pairs than the calls before it,
// in the order that settles ties.
type Ranking { min_bridges: Positive, best: Shortlist<Link> }

fn Ranking.new(limit: Size, min_bridges: Positive) -> Ranking {
  Ranking { min_bridges, best: Shortlist.new(limit) }
}

// A later pair loses a tie, so it has to score more than the worst that's listed.
fn Ranking.bar(self) -> Bar {
  Bar { score: @score_to_beat() + 1, bridge_count: @min_bridges }
}

fn Ranking.score_to_beat(self) -> Int { @best.to_beat()?.score else 0 }

// Scores the pairs from the most promising down, until the rest can't make the list.
fn Ranking.admit(edit self, take hopefuls: List<Hopeful>, score: pure fn(Hopeful) -> Link) {
  hopefuls.sort_by_int(pair => -pair.ceiling)
  var done: Size = 0
  while done < hopefuls.size {
    to_beat = @score_to_beat()
    next = hopefuls[done..].first_items(max(batch_size, max(@best.room(), done / 4)))
    batch = next[..next.partition_point(pair => pair.ceiling >= to_beat)]
    if batch.is_empty() { return }

    for link in parallel.map(batch, score) { @best.offer(link, outranks) }
    done += batch.size
  }
}

fn outranks(a: Link, b: Link) -> Bool {
  if a.score != b.score { a.score > b.score } else { (a.first, a.second) < (b.first, b.second) }
}
