import ./papers { Paper }
import ./samples { catalog_of, genes, graph_of, paper }

// Each term that follows a leader, with that leader and the rest of its neighbors.
fn followers_of(papers: [Paper]) -> Map<Text, Text> {
  (catalog, graph) = (catalog_of(papers), graph_of(papers))
  var found = Map<Text, Text>()
  for term in 0..catalog.term_count() {
    follower = graph.crowds.follower(u32(term)) else continue
    names = ([follower.leader] + follower.rest.list()).map(each => copy catalog.name(each))
    found[catalog.name(u32(term))] = names.join(" ")
  }

  found
}

test "small papers make no crowd" {
  expect followers_of([paper("a", "1980-01-01", genes(100, 163))]).is_empty()
}

test "terms follow the last that has the same large papers" {
  found = followers_of([
    paper("a", "1980-01-01", genes(100, 400)),
    paper("b", "1980-01-01", genes(300, 600)),
    paper("c", "1980-01-01", "g100 x"),
    paper("d", "1980-01-01", genes(100, 170)),
  ])

  expect found.size == 497
  expect [found["g100"], found["g101"], found["g300"], found["g400"]]
    == ["g299 x", "g299", "g399", "g599"]
}
