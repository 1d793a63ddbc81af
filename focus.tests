import ./answers { ids, summary, verdicts }
import ./bridges { Index, Options, Replay }
import ./comparisons { expect_later_papers_only_confirm, expect_model_answers }
import ./model { Model }
import ./papers { Paper }
import ./samples { Small, any_focus, day, mixed_with_1986, paper, random_papers }

// k weighs 4427, m and n 2619, and h 69.
fn forty_two() -> List<Paper> {
  groups = [
    (2, "x m h"),
    (2, "x n h"),
    (2, "y m n h"),
    (2, "w m n h"),
    (1, "x k h"),
    (1, "z k m n h"),
    (1, "x w"),
    (31, "h"),
  ]
  tags = groups.flat_map(((count, terms)) => List.filled(count, terms))
  List.filled_by(tags.size, at => paper("p{at + 1}", "1980-06-01", tags[at]))
}

fn in_1985() -> Index { Index.of(forty_two(), day("1985-12-31")) }

const unfocused: List<Text> = ["z 9734 via k n m h", "y 5307 via n m h"]

// The suggestions for x. No focus may change the index, or leave anything behind for the next.
fn about_x(focus: Focus, options: Options = Options {}) -> List<Text> {
  index = in_1985()
  focused = index.with_focus(focus)
  found = focused.suggest("x", options).map(summary)
  expect index.suggest("x").map(summary) == unfocused
  expect focused.with_focus(Focus {}) == index
  found
}

fn best_pairs(focus: Focus) -> List<Text> {
  in_1985().with_focus(focus).suggest_pairs().map(pair => "{pair.first} {pair.second} {pair.score}")
}

test "the default focus changes nothing" { expect about_x(Focus {}) == unfocused }

test "only wanted terms are suggested, and the limit applies to those" {
  expect about_x(Focus { wanted: ["y", "q"] }, Options { max_suggestions: 1 })
    == ["y 5307 via n m h"]
  expect about_x(Focus { wanted: ["y", "x", "y", "", "Z", "z "] }) == ["y 5307 via n m h"]
  expect about_x(Focus { wanted: [] }).is_empty()
}

test "both terms of a best pair are wanted" {
  expect best_pairs(Focus { wanted: ["x", "y", "z"] }) == ["z x 9734", "y x 5307", "z y 5307"]
  expect best_pairs(Focus { wanted: ["z"] }).is_empty()
}

test "an ignored term is never a bridge, and never suggested" {
  rest: List<Text> = ["y 5238 via n m", "z 5238 via n m"]
  expect about_x(Focus { ignored: ["h", "k", "q"] }) == rest
  expect about_x(Focus { ignored: ["h", "k", "q", "x", "h", ""] }) == rest
  expect about_x(Focus { ignored: ["z"] }) == ["y 5307 via n m h"]
  expect about_x(Focus { ignored: ["y"], wanted: ["y"] }).is_empty()
}

test "an ignored term can still be asked about" {
  expect about_x(Focus { ignored: ["x"] }) == unfocused
  expect in_1985().with_focus(Focus { ignored: ["x"] }).papers_together("x", "w") == 1
}

test "each side needs the least papers, but one paper still rules a pair out" {
  expect about_x(Focus { min_papers: 2 }) == ["y 5307 via n m h"]
  expect about_x(Focus { min_papers: each(3, Int.max_value()) }).is_empty()
}

test "each side needs the least strength, and equal is enough" {
  expect about_x(Focus { min_strength: 200 }) == ["z 9665 via k n m", "y 5238 via n m"]
  expect about_x(Focus { min_strength: 201 }).is_empty()
  expect about_x(Focus { min_strength: 201 }, Options { min_bridges: 1 }) == ["z 4427 via k"]
  expect about_x(Focus { min_strength: each(9_000_000_000_000_000_000, Int.max_value()) })
    .is_empty()
}

test "strengths are compared exactly in the largest index" {
  most = 1 << 32
  expect is_firm(Focus { min_strength: 100 }, most, most, most, most)
  expect not is_firm(Focus { min_strength: 100 }, most - 2, most - 1, most - 1, most)
  expect not is_firm(Focus { min_strength: Int.max_value() }, most, most, most, most)
  expect is_firm(Focus { min_strength: 100 * most }, 1, 1, 1, most)
  expect not is_firm(Focus { min_strength: 100 * most + 1 }, 1, 1, 1, most)
}

const firm = Focus { min_papers: 2, min_strength: 200 }

test "the best pairs have firm sides" { expect best_pairs(firm) == ["y x 5238", "y w 5238"] }

test "the bridges between two named terms keep to a focus, but not to its wanted list" {
  index = in_1985().with_focus(Focus { ..firm, wanted: [] })
  found = index.bridges_between("x", "w")
  expect found.map(bridge => "{bridge.term}: {ids(bridge.with_first)}, {ids(bridge.with_second)}")
    == ["n: p3 p4, p7 p8", "m: p1 p2, p7 p8"]
  expect index.papers_together("x", "w") == 1
}

test "every kind of replay keeps to a focus, and one paper still confirms a pair" {
  later = [
    paper("r1", "1987-06-01", "x z k m n"),
    paper("r2", "1988-06-01", "z k m n"),
    paper("r3", "1990-06-01", "x y"),
  ].list()

  for_x = bridges.replay_term(forty_two() + later, 1985, "x", focus: firm)
  for_pairs = bridges.replay_pairs(forty_two() + later, 1985, focus: firm)
  expect verdicts(for_x) == ["x y 5238 via n m: r3"]
  expect verdicts(for_pairs) == ["y x 5238 via n m: r3", "y w 5238 via n m: open"]

  index = in_1985().with_focus(firm)
  var trial = Replay(each(index, in_1985()), index.suggest("x") + index.suggest_pairs())
  for each in later { trial.observe(each) }
  expect trial.outcomes == for_x.outcomes + for_pairs.outcomes
}

test "every answer under a focus is the model's" (seed: u64, limit: Small, min_bridges: Small) {
  literature = random_papers(seed, 70, 12)
  focus = any_focus(seed, 12)
  options = Options { max_suggestions: limit, min_bridges: min_bridges.ceil_div(2), max_bridges: 2 }
  index = Index.of(literature, day("1987-12-31")).with_focus(focus)
  expect_model_answers(index, Model(literature, day("1987-12-31"), focus), options)
}

test "a named term gets the same answer on either list or neither" (seed: u64) {
  index = Index.of(random_papers(seed, 70, 12), day("1989-12-31"))
  focus = any_focus(seed, 12)
  drawn = index.with_focus(focus)
  for term in index.terms() {
    ignored = focus.ignored.filter(name => name != term)
    wanted = focus.wanted.map(names => names.filter(name => name != term))
    for other in [
      Focus { ..focus, ignored, wanted },
      Focus { ..focus, ignored: ignored + [term], wanted },
      Focus { ..focus, ignored, wanted: wanted.map(names => names + [term]) },
    ] {
      moved = index.with_focus(other)
      expect moved.suggest(term) == drawn.suggest(term)
      expect moved.bridges_between(index.terms()[0], term)
        == drawn.bridges_between(index.terms()[0], term)
    }
  }
}

test "later papers change nothing that a focused replay suggests" (seed: u64, noise: List<Paper>) {
  cutoff = day("1985-12-31")
  earlier = random_papers(seed, 120, 14).filter(each => each.date <= cutoff)

  // These reuse the earlier papers' ids, and only they have some of the focus's terms.
  mixed = mixed_with_1986(seed, earlier, random_papers(seed +% 1, 200, 20) + noise)
  options = Options { min_bridges: 1 }
  expect_later_papers_only_confirm(Index.of(earlier, cutoff), mixed, options, any_focus(seed, 20))
}
