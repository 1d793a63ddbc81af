import random
import ./focus { Focus }
import ./papers { Paper }
import ./samples { any_focus, catalog_of, genes, graph_of, paper, random_papers }
import ./strangers

// Each term that follows a leader, with that leader and the rest of its neighbors.
fn followers_of(papers: [Paper]) -> Map<Text, Text> {
  (catalog, graph) = (catalog_of(papers), graph_of(papers))
  var found = Map<Text, Text>()
  for term in 0..catalog.term_count() {
    follower = graph.crowds.follower(u32(term)) else continue
    names = ([follower.leader] + follower.rest.list()).map(each => copy catalog.name(each))
    found[catalog.name(u32(term))] = names.join(" ")
  }

  found
}

test "small papers make no crowd" {
  expect followers_of([paper("a", "1980-01-01", genes(100, 163))]).is_empty()
}

test "terms follow the last that has the same large papers" {
  found = followers_of([
    paper("a", "1980-01-01", genes(100, 400)),
    paper("b", "1980-01-01", genes(300, 600)),
    paper("c", "1980-01-01", "g100 x"),
    paper("d", "1980-01-01", genes(100, 170)),
  ])

  expect found.size == 497
  expect [found["g100"], found["g101"], found["g300"], found["g400"]]
    == ["g299 x", "g299", "g399", "g599"]
}

// Some papers overlap, some are notices, and many of their terms have small papers too. The other
// terms make the bitmaps long enough for crowds to be taken as wholes.
fn crowds_among_many(seed: u64) -> List<Paper> {
  var rng = random.new(seed)
  var papers = random_papers(seed, 150, 400)
  papers.append(List.filled_by(20_000, n => paper("k{n}", "1980-01-01", "k{n}")))
  for n in 0..1 + rng.below(4) {
    start = rng.below(200)
    terms = List.filled_by(70 + rng.below(100), k => "t{start + k}").filter(_ => rng.below(30) > 0)
    papers.push(Paper {
      ..paper("large{n}", "1980-01-01", terms.join(" ")),
      retracts: if rng.below(8) == 0 { "missing" } else { "" },
    })
  }

  papers
}

test "taking crowds as wholes loses no stranger that clears the bar" (seed: u64) {
  set_time_limit(120s)
  var rng = random.new(~seed)
  papers = crowds_among_many(seed)
  focus = if rng.below(2) == 0 { Focus {} } else { Focus { ..any_focus(seed, 400), min_papers: 1 } }
  graph = graph_of(papers).with_focus(catalog_of(papers), focus)
  linked = List
    .filled_by(graph.neighbors.size, term => u32(term))
    .filter(term => graph.neighbors[term].count() > 0)
  for chunk in linked.chunks(40) {
    source = Source(graph, chunk[0])
    links = linked
      .filter(
        term => term != source.term and graph.wants(term) and not graph.met.has(source.term, term)
      )
      .map(term => source.link(graph, term))
    some_link = rng.choice(links) else continue
    bar = Bar { score: max(1, some_link.score), bridge_count: max(1, some_link.bridge_count) }
    found = strangers.worth_trying(graph, source, 0, graph.neighbors.size, bar)
    for link in links {
      if link.score >= bar.score and link.bridge_count >= bar.bridge_count {
        expect found.has(link.second)
      }
    }
  }
}
