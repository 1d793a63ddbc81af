import random
import ./focus { Focus }
import ./merge
import ./papers { Paper }
import ./samples { any_focus, catalog_of, graph_of, paper, random_papers }

type TagCount = Size where it <= 5

// A thousand or so keywords, in small fields that only the common tags join.
fn fields_with_tags(seed: u64, tag_count: TagCount) -> List<Paper> {
  var rng = random.new(seed)
  field_size = 2 + rng.below(12)
  List.filled_by(1500, n => {
    field = n % (1200 / field_size)
    tags = List.filled_by(tag_count, tag => "tag{tag}").filter(_ => rng.below(8) > 0)
    keywords = List.filled_by(1 + rng.below(4), _ => "k{field}.{rng.below(field_size)}")
    paper("{n}", "1980-01-01", (tags + keywords).join(" "))
  })
}

// Nearly every pair shares the tags, so trying those takes the square of the number of terms.
test "if the common tags can't clear the bar, no pair is tried just for sharing them" (
  seed: u64,
  tag_count: TagCount,
  more: u8,
) {
  graph = graph_of(fields_with_tags(seed, tag_count))
  term_count = graph.neighbors.size
  by_score = Bar {
    score: graph.weights[..tag_count].sum(weight => Int(weight)) + 1 + 100 * Int(more),
    bridge_count: 1 + Int(more) % 3,
  }

  for bar in [by_score, Bar { score: 1, bridge_count: tag_count + 1 }] {
    for term in tag_count..term_count by 17 {
      ours = graph.neighbors[term].list()
      for other in Source(graph, u32(term)).strangers(graph, 0, term_count, bar) {
        shared = merge.common(ours, graph.neighbors[other].list())
        expect shared.any(bridge => bridge >= tag_count)
      }
    }
  }
}

// A few papers of any size, so that a few weights are each shared by many terms.
fn overlapping_papers(seed: u64) -> List<Paper> {
  var rng = random.new(seed)
  List.filled_by(2 + rng.below(5), n => {
    start = rng.below(300)
    paper("{n}", "1980-01-01", List.filled_by(10 + rng.below(200), k => "t{start + k}").join(" "))
  })
}

// A later pair loses a tie, so the bar is one more than the score of all the pairs that tie.
test "among a few weights, a pair that only ties is never kept for scoring" (seed: u64) {
  graph = graph_of(overlapping_papers(seed))
  for term in 0..graph.neighbors.size by 23 {
    source = Source(graph, u32(term))
    for other in 0..graph.neighbors.size by 7 {
      score = source.link(graph, u32(other)).score
      expect source.hope(graph, u32(other), Bar { score: score + 1, bridge_count: 1 }) is none
    }
  }
}

// Some papers overlap, some are notices, and many of their terms have small papers too. The other
// terms make the bitmaps long enough for crowds to be taken as wholes.
fn crowds_among_many(seed: u64) -> List<Paper> {
  var rng = random.new(seed)
  var papers = random_papers(seed, 150, 400)
  papers.append(List.filled_by(20_000, n => paper("k{n}", "1980-01-01", "k{n}")))
  for n in 0..1 + rng.below(4) {
    start = rng.below(200)
    terms = List.filled_by(70 + rng.below(100), k => "t{start + k}").filter(_ => rng.below(30) > 0)
    papers.push(Paper {
      ..paper("large{n}", "1980-01-01", terms.join(" ")),
      retracts: if rng.below(8) == 0 { "missing" } else { "" },
    })
  }

  papers
}

test "taking crowds as wholes loses no stranger that clears the bar" (seed: u64) {
  set_time_limit(120s)
  var rng = random.new(~seed)
  papers = crowds_among_many(seed)
  focus = if rng.below(2) == 0 { Focus {} } else { Focus { ..any_focus(seed, 400), min_papers: 1 } }
  graph = graph_of(papers).with_focus(catalog_of(papers), focus)
  linked = List
    .filled_by(graph.neighbors.size, term => u32(term))
    .filter(term => graph.neighbors[term].count() > 0)
  for chunk in linked.chunks(40) {
    source = Source(graph, chunk[0])
    links = linked
      .filter(
        term => term != source.term and graph.wants(term) and not graph.met.has(source.term, term)
      )
      .map(term => source.link(graph, term))
    some_link = rng.choice(links) else continue
    bar = Bar { score: max(1, some_link.score), bridge_count: max(1, some_link.bridge_count) }
    strangers = source.strangers(graph, 0, graph.neighbors.size, bar)
    for link in links {
      if link.score >= bar.score and link.bridge_count >= bar.bridge_count {
        expect strangers.has(link.second)
      }
    }
  }
}
