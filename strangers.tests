import random
import ./merge
import ./papers { Paper }
import ./samples { graph_of, paper }

type TagCount = Size where it <= 5

// A thousand or so keywords, in small fields that only the common tags join.
fn fields_with_tags(seed: u64, tag_count: TagCount) -> List<Paper> {
  var rng = random.new(seed)
  field_size = 2 + rng.below(12)
  List.filled_by(1500, n => {
    field = n % (1200 / field_size)
    tags = List.filled_by(tag_count, tag => "tag{tag}").filter(_ => rng.below(8) > 0)
    keywords = List.filled_by(1 + rng.below(4), _ => "k{field}.{rng.below(field_size)}")
    paper("{n}", "1980-01-01", (tags + keywords).join(" "))
  })
}

// Nearly every pair shares the tags, so trying those takes the square of the number of terms.
test "if the common tags can't clear the bar, no pair is tried just for sharing them" (
  seed: u64,
  tag_count: TagCount,
  more: u8,
) {
  graph = graph_of(fields_with_tags(seed, tag_count))
  term_count = graph.neighbors.size
  by_score = Bar {
    score: graph.weights[..tag_count].sum(weight => Int(weight)) + 1 + 100 * Int(more),
    bridge_count: 1 + Int(more) % 3,
  }

  for bar in [by_score, Bar { score: 1, bridge_count: tag_count + 1 }] {
    for term in tag_count..term_count by 17 {
      ours = graph.neighbors[term].list()
      for other in worth_trying(graph, Source(graph, u32(term)), 0, term_count, bar) {
        shared = merge.common(ours, graph.neighbors[other].list())
        expect shared.any(bridge => bridge >= tag_count)
      }
    }
  }
}
