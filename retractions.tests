import random
import time { Date }
import ./answers { ids, summary, verdicts }
import ./bridges { Builder, Focus, Index, Options, Paper }
import ./comparisons { expect_later_papers_only_confirm, expect_model_answers }
import ./model { Model }
import ./samples { Small, any_focus, notice, one_at_a_time, paper, random_papers, with_notices }

const cutoff = Date { year: 1985, month: 12, day: 31 }
const one_is_enough = Options { min_bridges: 1 }

// With one more record that has no terms, k weighs 2170, n 1585 and m 848.
fn seven() -> List<Paper> {
  tags = ["x m", "x m", "x n", "y m n", "y m n", "x k", "z k m"]
  List.filled_by(7, at => paper("p{at + 1}", "{1971 + at}-06-01", tags[at]))
}

fn r1(retracts: Str) -> Paper { notice("r1", "1984-06-01", retracts) }

fn seven_and(more: [Paper]) -> Index { Index.of(seven() + more, cutoff) }

fn about_x(index: Index, options: Options = Options {}) -> List<Text> {
  index.suggest("x", options).map(summary)
}

// x's side of m, in each of its suggestions.
fn sides_of_m(index: Index, options: Options = Options {}) -> List<Text> {
  index.suggest("x", options).map(pair => {
    side = pair.bridges[1].with_first
    "{side.paper_count}: {ids(side)}"
  })
}

const z_and_y: List<Text> = ["z 3018 via k m", "y 2433 via n m"]
const only_y: List<Text> = ["y 2433 via n m"]

test "a notice for an id that no paper has retracts nothing" {
  index = seven_and([r1(each("p99", "P6"))])
  expect about_x(index) == z_and_y and sides_of_m(index) == ["2: p1 p2", "2: p1 p2"]
}

test "a retracted paper is neither cited nor counted on a side" {
  index = seven_and([r1("p1")])
  expect about_x(index) == z_and_y
  expect sides_of_m(index, Options { max_citations: each(3, 1) }) == ["1: p2", "1: p2"]
  expect index.papers_together("x", "m") == 2
}

test "a bridge with no papers left on a side is gone before any limit applies" {
  index = seven_and([r1("p6")])
  expect about_x(index, Options { max_suggestions: each(20, 1) }) == only_y
  expect index.bridges_between("x", "z", Options { max_bridges: each(10, 1) })
      .map(bridge => bridge.term)
    == ["m"]
  expect index.suggest_pairs().map(pair => "{pair.first} {pair.second} {pair.score}")
    == ["y x 2433"]
}

// x and k have the bridge m, but they met in p6.
test "a retracted paper still rules its pairs out" {
  expect about_x(seven_and([r1("p6")]), one_is_enough) == ["y 2433 via n m", "z 848 via m"]
}

test "a notice rules its pairs out too" {
  expect about_x(seven_and([Paper { ..r1("p99"), terms: ["x", "z"] }])) == only_y
}

test "a notice may come before its paper, be dated before it, or have its terms" {
  expect about_x(one_at_a_time([r1("p6")] + seven(), cutoff)) == only_y
  expect about_x(seven_and([notice("r1", "1975-06-01", "p6")])) == only_y
  expect about_x(seven_and([Paper { ..r1("p6"), terms: ["x", "k"] }])) == only_y
}

test "a retracted paper doesn't count toward the least papers" {
  expect about_x(seven_and([r1("p1")]).with_focus(Focus { min_papers: 2 }), one_is_enough)
    .is_empty()
  expect about_x(seven_and([r1("p99")]).with_focus(Focus { min_papers: 2 }), one_is_enough)
    == ["y 848 via m"]
}

test "a strength loses a retracted paper from its side, but not from its terms or its total" {
  index = seven_and([r1("p1")])
  expect about_x(index.with_focus(Focus { min_strength: 40 }), one_is_enough) == z_and_y
  expect about_x(index.with_focus(Focus { min_strength: 41 }), one_is_enough)
    == ["z 2170 via k", "y 1585 via n"]
}

test "retracting a notice, or its paper again, undoes nothing" {
  expect about_x(seven_and([r1("p6"), notice("r2", "1985-06-01", each("r1", "p6"))]))
    == ["y 2737 via n m"]
}

test "a notice that's refused retracts nothing" {
  var builder = Builder(cutoff)
  for each in seven() + [r1("")] { builder.add(each) }
  expect builder.add(r1("p6")) fails :repeated_id("r1")
  index = builder.finish()
  expect about_x(index) == z_and_y and sides_of_m(index) == ["2: p1 p2", "2: p1 p2"]
}

test "a replay suggests nothing that rests on a retracted paper" {
  papers = seven() + [r1("p6"), paper("p8", "1990-06-01", "x y")]
  expect verdicts(bridges.replay_term(papers, 1985, "x")) == ["x y 2433 via n m: p8"]
  expect verdicts(bridges.replay_pairs(papers, 1985)) == ["y x 2433 via n m: p8"]
}

test "a notice after the cutoff retracts nothing" {
  papers = seven() + [r1(""), notice("r2", "1986-01-01", "p6")]
  expect verdicts(bridges.replay_term(papers, 1985, "x")) == z_and_y.map(each => "x {each}: open")
}

test "a later paper confirms even if it's a notice or retracted" {
  later = [
    Paper { ..notice("r2", "1986-01-01", "p1"), terms: ["x", "z"] },
    paper("p8", "1990-06-01", "x y"),
  ]
  expect verdicts(bridges.replay_term(seven() + [r1("p8")] + later, 1985, "x"))
    == ["x z 3018 via k m: r2", "x y 2433 via n m: p8"]
}

test "if every paper is barred, the terms are known but have no bridges" {
  index = Index.of(seven().map(each => Paper { ..each, retracts: each.id }), cutoff)
  expect index.terms() == seven_and([]).terms() and index.paper_count() == 7
  expect about_x(index, one_is_enough).is_empty() and index.suggest_pairs(one_is_enough).is_empty()
  expect index.bridges_between("x", "y").is_empty()
}

test "every answer is the model's" (seed: u64, limit: Small, min_bridges: Small) {
  papers = with_notices(seed, random_papers(seed, 70, 12))
  options = Options { max_suggestions: limit, min_bridges, max_bridges: 2, max_citations: 2 }
  focus = each(Focus {}, any_focus(seed, 12))
  index = Index.of(papers, cutoff).with_focus(focus)
  expect index.with_focus(Focus {}) == one_at_a_time(papers, cutoff)
  expect_model_answers(index, Model(papers, cutoff, focus), options)
}

test "neither the order of arrival nor later notices change a suggestion" (seed: u64) {
  papers = with_notices(seed, random_papers(seed, 120, 20))
  var earlier = papers.filter(each => each.date <= cutoff), rng = random.new(seed)
  rng.shuffle(edit earlier)

  focus = each(Focus {}, any_focus(seed, 20))
  expect_later_papers_only_confirm(one_at_a_time(earlier, cutoff), papers, one_is_enough, focus)
}
