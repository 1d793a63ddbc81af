// Runs the built package on inputs of awkward shapes, each of which has to be answered in seconds.
import random
import time { Date }
import ../bridges { Focus, Index, Options, Paper, Replay, Suggestion }

const time_limit = 10s
const cutoff = Date { year: 2009, month: 12, day: 31 }

fn main() {
  one_large_paper()
  many_genomes()
  for seed in 0..6 { any_large_papers(seed) }
  two_screens()
  drugs_and_assays()
  for seed in 0..6 { any_screens(seed) }
  for seed in 0..2 { any_drugs(seed) }
  later_screens()
  repeated_terms()
  retracted_screens()
  for seed in 0..3 { any_retractions(seed) }
}

fn one_large_paper() {
  var papers = List.filled_by(700_000, k => paper("k{k}", ["kw{k}"])) + two_strangers()
  papers.push(paper("large", names("z", 0, 3000)))
  found = timed("one large paper", () => Index.of(papers, cutoff).suggest_pairs())
  check(summaries(found) == ["y x 36836 2"], "y and x are the only pair")
}

fn many_genomes() {
  papers = List.filled_by(200, k => paper("p{k}", names("o{k}g", 0, 1000) + ["Genome"]))
  found = timed("many genomes", () => Index.of(papers, cutoff).suggest_pairs())
  check(found.is_empty(), "one shared tag makes no pair")
}

// A few large papers among many rare keywords. Their terms are new, or keywords, or some of each.
fn any_large_papers(seed: Int) {
  var rng = random.new(u64(seed))
  keywords = 600_000
  var papers = List.filled_by(keywords, k => paper("k{k}", ["kw{k}", "kw{rng.below(keywords)}"]))
  for n in 0..1 + rng.below(3) {
    terms = List.filled_by(2500 + rng.below(2000), k => {
      if k % 2 < seed % 3 { "kw{rng.below(keywords)}" } else { "gene{n}.{k}" }
    })

    papers.push(paper("large{n}", terms + names("tag", 0, rng.below(3))))
  }

  focus = if seed < 3 { Focus {} } else { Focus { min_strength: 200, ignored: ["kw7"] } }
  check_best_pairs("large papers {seed}", papers + two_strangers(), focus)
}

fn two_screens() {
  papers = [paper("a", names("g", 0, 12_000)), paper("b", names("g", 6000, 18_000))]
  found = timed("two screens", () => Index.of(papers, cutoff).suggest_pairs())
  seconds = names("g", 0, 6000).sorted().first_items(20).map(name => name)
  check(seconds[..3] == ["g0", "g1", "g10"] and seconds[19] == "g1014", "ties go by name")
  check(summaries(found) == seconds.map(name => "g12000 {name} 3510000 6000"), "the first ties win")
}

fn drugs_and_assays() {
  papers = List.filled_by(20_000, k => paper("p{k}", names("assay", 0, 200) + ["drug{k}"]))
  drugs = names("drug", 0, 20_000).sorted()
  var expected = List<Text>()
  for first in 1..7 {
    for second in 0..first { expected.push("{drugs[first]} {drugs[second]} 200 200") }
  }

  check(expected[0] == "drug1 drug0 200 200", "the best pair is the ticket's")
  check(expected[19] == "drug10001 drug1000 200 200", "the last pair is the ticket's")
  for focus in [Focus {}, Focus { wanted: drugs }] {
    found =
      timed("drugs and assays", () => Index.of(papers, cutoff).with_focus(focus).suggest_pairs())
    check(summaries(found) == expected[..20], "the first tied drugs win")
  }
}

// A few screens that overlap in a chain or at random, alone or among many keywords. In the last
// draws their genes are some of those keywords, so no two have the same papers.
fn any_screens(seed: Int) {
  var rng = random.new(u64(seed))
  var papers = List.filled_by(if seed < 2 { 0 } else { 400_000 }, k => paper("k{k}", ["kw{k}"]))
  (prefix, size) = (if seed < 4 { "g" } else { "kw" }, 8000 + rng.below(2000))
  for n in 0..2 + rng.below(3) {
    terms = if seed % 2 == 0 {
      names(prefix, n * size * 2 / 3, n * size * 2 / 3 + size)
    } else {
      names(prefix, 0, 2 * size).filter(_ => rng.below(2) == 0)
    }

    papers.push(paper("screen{n}", terms))
  }

  check_best_pairs("screens {seed}", papers + two_strangers(), Focus {})
}

// A few groups of drugs, each with its own run of assays.
fn any_drugs(seed: Int) {
  var rng = random.new(u64(seed))
  panels =
    List.filled_by(1 + rng.below(4), _ => names("assay", rng.below(50), 100 + rng.below(200)))
  papers = List.filled_by(25_000, k => paper("p{k}", ["drug{k}"] + panels[k % panels.size]))
  wanted = if seed == 0 { none } else { names("drug", 0, 25_000) }
  check_best_pairs("drugs {seed}", papers, Focus { wanted })
}

// A search for one term takes none of the shortcuts between sources, so it can check the best
// pairs.
fn check_best_pairs(what: Str, papers: [Paper], focus: Focus) {
  (index, found) = timed(what, () => {
    focused = Index.of(papers, cutoff).with_focus(focus)
    best = focused.suggest_pairs()
    (focused, best)
  })

  check(not found.is_empty(), "{what} have a pair")
  lowest = if found.size == 20 { found[19].score } else { 0 }
  for term in [found[0].first, found[found.size - 1].second] + papers[papers.size - 3].terms[..3] {
    alone = index.suggest(term, Options { max_bridges: 1 }).map(pair => pair.score)
    listed = found.filter(pair => pair.first == term or pair.second == term).map(pair => pair.score)
    check(alone.starts_with(listed), "{term} has its best pairs listed")
    check(alone[listed.size..].all(score => score <= lowest), "no better pair has {term}")
  }
}

fn later_screens() {
  var rng = random.new(6)
  screens = List.filled_by(1000, k => Paper {
    id: "s{k}",
    date: Date { year: 2010 + rng.below(10), month: 1 + rng.below(12), day: 1 },
    terms: half_the_genes(edit rng),
  })

  papers = small_studies(edit rng) + screens
  options = Options { max_suggestions: 10_000 }
  trial = timed("later screens", () => bridges.replay_pairs(papers, 2009, options))
  check(trial.outcomes.size == 10_000, "there are enough pairs")
  check_confirmations(trial, screens)
  check_one_at_a_time("later screens", trial, papers)
}

fn repeated_terms() {
  terms = List.filled_by(400, k => if k % 2 == 0 { "x" } else { "y" }).map(name => copy name)
  later = List.filled_by(100_000, k => Paper {
    id: "l{k}",
    date: Date { year: 2012, month: 6, day: 1 },
    terms,
  })

  papers = two_strangers() + later
  trial = timed("repeated terms", () => bridges.replay_term(papers, 2009, "x"))
  check(summaries(trial.outcomes.map(each => each.suggestion)) == ["x y 1170 2"], "y is suggested")
  check(trial.outcomes[0].confirmed_by?.id == "l0", "the first paper confirms it")
  check_one_at_a_time("repeated terms", trial, papers)
}

fn retracted_screens() {
  var rng = random.new(8)
  studies = small_studies(edit rng)
  screens = List.filled_by(300, k => paper("s{k}", half_the_genes(edit rng)))
  notices = screens.map(each => Paper { ..paper("r{each.id}", []), retracts: each.id })
  papers = studies + screens + notices
  index = timed("retracted screens", () => Index.of(papers, cutoff))
  check(index.paper_count() == 100_600, "screens and notices are counted")
  check(index.suggest("g0").is_empty(), "the screens still rule every pair out")

  standing = Index.of(studies, cutoff)
  for study in studies[..20] {
    (first, second) = (study.terms[0], study.terms[1])
    check(sides(index, first, second) == sides(standing, first, second), "no screen is on a side")
  }
}

// Many large papers, alone or among many keywords, which are retracted or stand.
fn any_retractions(seed: Int) {
  var rng = random.new(u64(seed))
  (count, gene_count) = (200 + rng.below(40), 8000 + rng.below(2000))
  large = List.filled_by(count, k => {
    paper("s{k}", names("g", 0, gene_count).filter(_ => rng.below(2) == 0))
  })

  (are_retracted, keyword_count) = (seed != 2, if seed == 0 { 0 } else { 600_000 })
  var papers = List.filled_by(keyword_count, k => paper("k{k}", ["kw{k}"])) + large
  if are_retracted {
    papers.append(large.map(each => Paper { ..each, id: "r{each.id}", retracts: each.id }))
  }

  index = timed("retractions {seed}", () => Index.of(papers, cutoff))
  check(
    index.bridges_between("g0", "g1").is_empty() == are_retracted,
    "only standing papers bridge",
  )
  check(index.suggest("g0").is_empty(), "any paper rules a pair out")
}

fn sides(index: Index, first: Str, second: Str) -> List<Text> {
  all = index.bridges_between(first, second, Options { max_bridges: 20_000 })
  all.map(bridge => "{bridge.term} {bridge.with_first} {bridge.with_second}").sorted()
}

fn check_confirmations(trial: Replay, later: [Paper]) {
  in_order = later.sorted_by(each => (each.date, each.id[..]))
  var waiting = copy trial.outcomes
  for each in in_order {
    if waiting.is_empty() { return }

    terms = Set.of(each.terms)
    waiting.retain(outcome => {
      has_both = terms.has(outcome.suggestion.first) and terms.has(outcome.suggestion.second)
      check(has_both == (outcome.confirmed_by?.id == each.id), "the first with both is cited")
      not has_both
    })
  }

  check(waiting.all(outcome => outcome.confirmed_by is none), "nothing else is confirmed")
}

fn check_one_at_a_time(what: Str, expected: Replay, papers: [Paper]) {
  outcomes = timed("{what}, one at a time", () => {
    var trial = Replay(Index.of(papers, cutoff), expected.outcomes.map(each => each.suggestion))
    for each in papers { trial.observe(each) }
    trial.outcomes
  })

  check(outcomes == expected.outcomes, "a paper at a time gives what a list does")
}

fn small_studies(edit rng: random.Rng) -> List<Paper> {
  List.filled_by(100_000, k => paper("p{k}", List.filled_by(6, _ => "g{rng.below(20_000)}")))
}

fn half_the_genes(edit rng: random.Rng) -> List<Text> {
  names("g", 0, 20_000).filter(_ => rng.below(2) == 0)
}

fn two_strangers() -> List<Paper> { [paper("a", ["x", "m", "n"]), paper("b", ["y", "m", "n"])] }

fn paper(id: Str, take terms: List<Text>) -> Paper {
  Paper { id, date: Date { year: 2000, month: 6, day: 1 }, terms }
}

fn names(prefix: Str, start: Int, end: Int) -> List<Text> {
  List.filled_by(end - start, k => "{prefix}{start + k}")
}

fn summaries(found: [Suggestion]) -> List<Text> {
  found.map(pair => "{pair.first} {pair.second} {pair.score} {pair.bridge_count}")
}

fn timed<T, E>(what: Str, call: fn() -> T fails E) -> T fails E {
  start = Clock.monotonic()
  answer = call()
  took = Clock.monotonic() - start
  Console.print("{what}: {took.float_seconds().to_fixed(2)} s")
  check(took < time_limit, "{what} takes under {time_limit}, and not {took}")
  answer
}

fn check(holds: Bool, what: Str) {
  if not holds { panic("expected that {what}") }
}
