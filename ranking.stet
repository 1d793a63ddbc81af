// Finds the best-bridged pairs of terms that have never shared a paper.
//
// The ranking is exact. A pair is passed over only when a bound shows that it can't make the list.
import ./evidence { Positive }
import ./graph { Graph }
import ./intersect
import ./shortlist { Shortlist }

// The score is the sum of the weights of the pair's bridges.
pub data Link { first: u32, second: u32, score: Int, bridge_count: Int }

// Returns the best links from `source`, which is the first term of each.
pub fn best_for(graph: Graph, source: u32, limit: Size, min_bridges: Positive) -> List<Link> {
  var best = Shortlist<Link>.new(limit)
  neighbors = graph.neighbors[source]
  weights = neighbors.map(term => graph.weights[term])
  var passed = 0
  for term in 0..graph.neighbors.size {
    if neighbors.get(passed) == u32(term) {
      passed += 1
    } else if term != source and graph.reach[term] >= (best.to_beat()?.score else 0) {
      overlap = intersect.weigh(neighbors, weights, graph.neighbors[term])
      if overlap.count >= min_bridges {
        link = Link {
          first: source,
          second: u32(term),
          score: overlap.weight,
          bridge_count: overlap.count,
        }

        best.offer(link, outranks)
      }
    }
  }

  best.best_first(outranks)
}

fn outranks(a: Link, b: Link) -> Bool {
  if a.score != b.score { a.score > b.score } else { (a.first, a.second) < (b.first, b.second) }
}
