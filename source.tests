import random
import ./papers { Paper }
import ./samples { graph_of, paper }

// A few papers of any size, so that a few weights are each shared by many terms.
fn overlapping_papers(seed: u64) -> List<Paper> {
  var rng = random.new(seed)
  List.filled_by(2 + rng.below(5), n => {
    start = rng.below(300)
    paper("{n}", "1980-01-01", List.filled_by(10 + rng.below(200), k => "t{start + k}").join(" "))
  })
}

// A later pair loses a tie, so the bar is one more than the score of all the pairs that tie.
test "among a few weights, a pair that only ties is never kept for scoring" (seed: u64) {
  graph = graph_of(overlapping_papers(seed))
  for term in 0..graph.neighbors.size by 23 {
    source = Source(graph, u32(term))
    for other in 0..graph.neighbors.size by 7 {
      score = source.link(graph, u32(other)).score
      expect source.hope(graph, u32(other), Bar { score: score + 1, bridge_count: 1 }) is none
    }
  }
}
