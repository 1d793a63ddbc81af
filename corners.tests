// Exact answers in the corners where a change to the package's insides would most likely show.
import time { Date }
import ./answers { ids, summary, verdicts }
import ./bridges { Builder, Focus, Index, Options, Paper, Replay, UnknownTerm }
import ./samples { a_and_b, genes, notice, of_year }

const cutoff = Date { year: 1985, month: 12, day: 31 }

test "a builder keeps the first of two records with one id" {
  (a, b, again) = (a_and_b()[0], a_and_b()[1], of_year("a", 1980, "x y"))
  var ours = Builder(cutoff), theirs = Builder(cutoff)
  for each in [a, b] { ours.add(each) }
  expect ours.add(again) fails :repeated_id("a")
  expect ours.finish().suggest("x").map(summary) == ["y 1170 via n m"]

  for each in [again, b] { theirs.add(each) }
  expect theirs.add(a) fails :repeated_id("a")
  index = theirs.finish()
  expect index.terms() == ["y", "m", "n", "x"] and index.suggest("x").is_empty()
  expect index.suggest("x", Options { min_bridges: 1 }).map(summary)
    == ["m 585 via y", "n 585 via y"]
}

test "a bad id is refused before a blank term, and before a term is looked up" {
  bad = Paper { ..of_year("a", 1980, ""), terms: ["x", " "] }
  expect Index.of(a_and_b() + [bad], cutoff) fails :repeated_id("a")
  expect bridges.replay_term(a_and_b() + [bad], 1985, "q") fails :repeated_id("a")

  nameless = Paper { ..bad, id: " " }
  expect Index.of(a_and_b() + [nameless], cutoff) fails :blank_id
  expect bridges.replay_term(a_and_b() + [nameless], 1985, "q") fails :blank_id
}

test "the first unknown term is named, even if no suggestions are asked for" {
  index = Index.of(a_and_b(), cutoff)
  expect index.bridges_between("p", "q") fails UnknownTerm { term: "p" }
  expect index.papers_together("p", "q") fails UnknownTerm { term: "p" }
  expect index.bridges_between("x", "q") fails UnknownTerm { term: "q" }
  expect index.suggest("q", Options { max_suggestions: 0 }) fails UnknownTerm { term: "q" }
}

test "names and ids are ordered by their bytes" {
  rows = [("9", "x"), ("10", "x"), ("c", "é"), ("d", "a"), ("e", "Z")]
  index = Index.of(rows.map(((id, term)) => of_year(id, 1980, "{term} m n")), cutoff)
  expect index.terms() == ["m", "n", "x", "Z", "a", "é"]

  found = index.suggest("x")
  expect found.map(summary) == ["Z 528 via n m", "a 528 via n m", "é 528 via n m"]
  expect found.flat_map(pair => pair.bridges).all(bridge => ids(bridge.with_first) == "10 9")
}

test "a term can be paired with itself" {
  index = Index.of(a_and_b(), cutoff)
  found = index.bridges_between("x", "x").map(bridge => {
    "{bridge.term} {bridge.weight}: {ids(bridge.with_first)}, {ids(bridge.with_second)}"
  })

  expect found == ["n 585: a, a", "m 585: a, a"]
  expect index.papers_together("x", "x") == 1 and index.papers_together("m", "m") == 2
}

fn two_screens() -> List<Paper> {
  [of_year("s1", 1980, genes(100, 200)), of_year("s2", 1980, genes(150, 250))]
}

const only_two = Options { max_suggestions: 2 }

// Each pair's terms, score and count of bridges, and the first that it lists.
fn best_two(index: Index) -> List<Text> {
  index.suggest_pairs(only_two).map(pair => {
    "{pair.first} {pair.second} {pair.score} {pair.bridge_count} {pair.bridges[0].term}"
  })
}

test "ties between crowds go by name, even if a focus ignores their terms" {
  index = Index.of(two_screens(), cutoff)
  expect best_two(index) == ["g200 g100 29250 50 g199", "g200 g101 29250 50 g199"]
  expect best_two(index.with_focus(Focus { ignored: ["g199", "g200"] }))
    == ["g201 g100 28665 49 g198", "g201 g101 28665 49 g198"]
}

test "a retracted screen supports no bridge, but its terms have still met" {
  more = [notice("r", "1980-06-01", "s2"), of_year("t", 1980, "g249 g150 g151")]
  index = Index.of(two_screens() + more, cutoff)
  found = index.suggest_pairs(only_two)
  expect found.map(pair => "{pair.first} {summary(pair)}")
    == ["g100 g249 1474 via g151 g150", "g101 g249 1474 via g151 g150"]
  for bridge in found.flat_map(pair => pair.bridges) {
    expect ids(bridge.with_first) == "s1" and ids(bridge.with_second) == "t"
  }

  expect index.papers_together("g200", "g201") == 1
}

// A replay reads a paper of more than 32 tags in another way.
test "a later paper's repeats change nothing, however many it has" {
  repeats = each(31, 32)
  later = [
    of_year("c", 1986, "x ".repeat(repeats) + "x"),
    of_year("a", 1987, "x ".repeat(repeats) + "y"),
    of_year("e", 1989, "x ".repeat(repeats) + "y"),
    of_year("d", 1989, "y ".repeat(repeats) + "x"),
  ]

  expect verdicts(bridges.replay_term(a_and_b() + later, 1985, "x")) == ["x y 1170 via n m: d"]

  index = Index.of(a_and_b(), cutoff)
  var trial = Replay(index, index.suggest("x"))
  for each in later { trial.observe(each) }
  expect verdicts(trial) == ["x y 1170 via n m: d"]
}
