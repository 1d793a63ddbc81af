// Inputs of awkward shapes, each of which the built package has to answer in seconds. This isn't a
// script of its own, since scripts run side by side and would slow each other down.
import random
import time { Date }
import ../bridges { Focus, Index, Options, Paper, Replay, Suggestion }
import ./checks { check }

const time_limit = 10s
pub const cutoff = Date { year: 2009, month: 12, day: 31 }

pub fn check_all() {
  one_large_paper()
  many_genomes()
  two_screens()
  drugs_and_assays()
  later_screens()
  repeated_terms()
  retracted_screens()
}

fn one_large_paper() {
  var papers = List.filled_by(700_000, k => paper("k{k}", ["kw{k}"])) + two_strangers()
  papers.push(paper("large", names("z", 0, 3000)))
  found = timed("one large paper", () => Index.of(papers, cutoff).suggest_pairs())
  check(summaries(found) == ["y x 36836 2"], "y and x are the only pair")
}

fn many_genomes() {
  papers = List.filled_by(200, k => paper("p{k}", names("o{k}g", 0, 1000) + ["Genome"]))
  found = timed("many genomes", () => Index.of(papers, cutoff).suggest_pairs())
  check(found.is_empty(), "one shared tag makes no pair")
}

fn two_screens() {
  papers = [paper("a", names("g", 0, 12_000)), paper("b", names("g", 6000, 18_000))]
  found = timed("two screens", () => Index.of(papers, cutoff).suggest_pairs())
  seconds = names("g", 0, 6000).sorted().first_items(20).map(name => name)
  check(seconds[..3] == ["g0", "g1", "g10"] and seconds[19] == "g1014", "ties go by name")
  check(summaries(found) == seconds.map(name => "g12000 {name} 3510000 6000"), "the first ties win")
}

fn drugs_and_assays() {
  papers = List.filled_by(20_000, k => paper("p{k}", names("assay", 0, 200) + ["drug{k}"]))
  drugs = names("drug", 0, 20_000).sorted()
  var expected = List<Text>()
  for first in 1..7 {
    for second in 0..first { expected.push("{drugs[first]} {drugs[second]} 200 200") }
  }

  check(expected[0] == "drug1 drug0 200 200", "the first two drugs by name are the best pair")
  check(expected[19] == "drug10001 drug1000 200 200", "ties go by the first name, then the second")
  for focus in [Focus {}, Focus { wanted: drugs }] {
    found =
      timed("drugs and assays", () => Index.of(papers, cutoff).with_focus(focus).suggest_pairs())
    check(summaries(found) == expected[..20], "the first tied drugs win")
  }
}

fn later_screens() {
  var rng = random.new(6)
  screens = List.filled_by(1000, k => Paper {
    id: "s{k}",
    date: Date { year: 2010 + rng.below(10), month: 1 + rng.below(12), day: 1 },
    terms: half_the_genes(edit rng),
  })

  papers = small_studies(edit rng) + screens
  options = Options { max_suggestions: 10_000 }
  trial = timed("later screens", () => bridges.replay_pairs(papers, 2009, options))
  check(trial.outcomes.size == 10_000, "there are enough pairs")
  check_confirmations(trial, screens)
  check_one_at_a_time("later screens", trial, papers)
}

fn repeated_terms() {
  terms = List.filled_by(400, k => if k % 2 == 0 { "x" } else { "y" }).map(name => copy name)
  later = List.filled_by(100_000, k => Paper {
    id: "l{k}",
    date: Date { year: 2012, month: 6, day: 1 },
    terms,
  })

  papers = two_strangers() + later
  trial = timed("repeated terms", () => bridges.replay_term(papers, 2009, "x"))
  check(summaries(trial.outcomes.map(each => each.suggestion)) == ["x y 1170 2"], "y is suggested")
  check(trial.outcomes[0].confirmed_by?.id == "l0", "the first paper confirms it")
  check_one_at_a_time("repeated terms", trial, papers)
}

fn retracted_screens() {
  var rng = random.new(8)
  studies = small_studies(edit rng)
  screens = List.filled_by(300, k => paper("s{k}", half_the_genes(edit rng)))
  notices = screens.map(each => Paper { ..paper("r{each.id}", []), retracts: each.id })
  papers = studies + screens + notices
  index = timed("retracted screens", () => Index.of(papers, cutoff))
  check(index.paper_count() == 100_600, "screens and notices are counted")
  check(index.suggest("g0").is_empty(), "the screens still rule every pair out")

  unscreened = Index.of(studies, cutoff)
  for study in studies[..20] {
    (first, second) = (study.terms[0], study.terms[1])
    check(sides(index, first, second) == sides(unscreened, first, second), "no screen is on a side")
  }
}

fn sides(index: Index, first: Str, second: Str) -> List<Text> {
  all = index.bridges_between(first, second, Options { max_bridges: 20_000 })
  all.map(bridge => "{bridge.term} {bridge.with_first} {bridge.with_second}").sorted()
}

fn check_confirmations(trial: Replay, later: [Paper]) {
  in_order = later.sorted_by(each => (each.date, each.id[..]))
  var waiting = copy trial.outcomes
  for each in in_order {
    if waiting.is_empty() { return }

    terms = Set.of(each.terms)
    waiting.retain(outcome => {
      has_both = terms.has(outcome.suggestion.first) and terms.has(outcome.suggestion.second)
      check(has_both == (outcome.confirmed_by?.id == each.id), "the first with both is cited")
      not has_both
    })
  }

  check(waiting.all(outcome => outcome.confirmed_by is none), "nothing else is confirmed")
}

fn check_one_at_a_time(what: Str, expected: Replay, papers: [Paper]) {
  outcomes = timed("{what}, one at a time", () => {
    var trial = Replay(Index.of(papers, cutoff), expected.outcomes.map(each => each.suggestion))
    for each in papers { trial.observe(each) }
    trial.outcomes
  })

  check(outcomes == expected.outcomes, "a paper at a time gives what a list does")
}

fn small_studies(edit rng: random.Rng) -> List<Paper> {
  List.filled_by(100_000, k => paper("p{k}", List.filled_by(6, _ => "g{rng.below(20_000)}")))
}

fn half_the_genes(edit rng: random.Rng) -> List<Text> {
  names("g", 0, 20_000).filter(_ => rng.below(2) == 0)
}

pub fn two_strangers() -> List<Paper> { [paper("a", ["x", "m", "n"]), paper("b", ["y", "m", "n"])] }

pub fn paper(id: Str, take terms: List<Text>) -> Paper {
  Paper { id, date: Date { year: 2000, month: 6, day: 1 }, terms }
}

pub fn names(prefix: Str, start: Int, end: Int) -> List<Text> {
  List.filled_by(end - start, k => "{prefix}{start + k}")
}

fn summaries(found: [Suggestion]) -> List<Text> {
  found.map(pair => "{pair.first} {pair.second} {pair.score} {pair.bridge_count}")
}

pub fn timed<T, E>(what: Str, call: fn() -> T fails E) -> T fails E {
  start = Clock.monotonic()
  answer = call()
  took = Clock.monotonic() - start
  Console.print("{what}: {took.float_seconds().to_fixed(2)} s")
  check(took < time_limit, "{what} takes under {time_limit}, and not {took}")
  answer
}
