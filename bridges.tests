import random
import ./answers { ids, verdicts }
import ./comparisons { expect_later_papers_only_confirm, expect_model_answers }
import ./model { Model }
import ./samples { Small, a_and_b, day, mixed_with_1986, of_year, paper, random_papers }

// Oil and Raynaud's meet only in 1989. Before that, humans, viscosity and platelets join them.
fn two_literatures() -> List<Paper> {
  [
    paper("o1", "1982-03-01", "oil viscosity humans"),
    paper("o2", "1979-05-01", "oil platelets humans"),
    paper("o3", "1979-05-01", "oil platelets"),
    paper("o4", "1978-01-01", "oil platelets"),
    paper("r1", "1976-01-01", "raynaud viscosity humans"),
    paper("r2", "1985-12-31", "raynaud platelets humans"),
    paper("h1", "1980-01-01", "asthma humans"),
    paper("trial", "1989-02-01", "oil raynaud humans placebo"),
  ]
}

fn in_1985() -> Index { Index.of(two_literatures(), day("1985-12-31")) }

test "an index knows only the papers up to its cutoff" {
  past = in_1985()
  expect past.cutoff() == day("1985-12-31") and past.paper_count() == 7
  expect past.terms() == ["humans", "oil", "platelets", "raynaud", "viscosity", "asthma"]
  expect past.papers_together("oil", "platelets") == 3
  expect past.papers_together("oil", "raynaud") == 0
  expect past.papers_together("oil", "placebo") fails UnknownTerm { term: "placebo" }
  expect past.bridges_between("Oil", "raynaud") fails UnknownTerm { term: "Oil" }
}

test "bridges come rarest first, with the earliest papers on each side" {
  found = in_1985().bridges_between("oil", "raynaud", Options { max_citations: 2 })
  expect found.map(bridge => bridge.term) == ["viscosity", "platelets", "humans"]
  expect found.map(bridge => bridge.weight) == [2000, 1000, 679]
  expect found[1].with_first.paper_count == 3 and ids(found[1].with_first) == "o4 o2"
  expect found[1].with_second.paper_count == 1 and ids(found[1].with_second) == "r2"
}

test "a bad paper is refused by name" {
  twice = two_literatures() + [paper("o1", "1970-01-01", "oil")]
  expect Index.of(twice, day("1985-12-31")) fails :repeated_id("o1")
}

fn expect_model_answers_in_1985(literature: [Paper], options: Options) {
  cutoff = day("1985-12-31")
  expect_model_answers(Index.of(literature, cutoff), Model(literature, cutoff), options)
}

test "counts and bridges are the model's" (seed: u64, max_bridges: u8, max_citations: u8) {
  options = Options { max_bridges: 1 + max_bridges % 8, max_citations: 1 + max_citations % 4 }
  expect_model_answers_in_1985(random_papers(seed, 80, 8), options)
}

fn seconds(found: [Suggestion]) -> List<Text> { found.map(each => each.second) }

test "a term's suggestions are the bridged terms that it hasn't met" {
  [only] = in_1985().suggest("raynaud", Options { max_bridges: 1 }) else panic("one suggestion")
  expect (only.first, only.second, only.score, only.bridge_count) == ("raynaud", "oil", 3679, 3)
  expect only.bridges.map(bridge => bridge.term) == ["viscosity"]
  expect seconds(in_1985().suggest("raynaud", Options { min_bridges: 1 })) == ["oil", "asthma"]
  expect in_1985().suggest("raynaud", Options { min_bridges: 4 }).is_empty()
  expect in_1985().suggest("raynaud", Options { max_suggestions: 0 }).is_empty()
  expect in_1985().suggest("placebo") fails UnknownTerm { term: "placebo" }
}

test "one paper on the cutoff day is enough to rule a pair out" {
  expect seconds(Index.of(two_literatures(), day("1989-01-31")).suggest("raynaud")) == ["oil"]
  expect Index.of(two_literatures(), day("1989-02-01")).suggest("raynaud").is_empty()
}

test "two rare bridges outrank three very common ones" {
  var literature = List.filled_by(50, n => paper("filler{n}", "1980-01-01", "humans male female"))
  literature.push(paper("a", "1980-01-01", "start humans male female rare1 rare2"))
  literature.push(paper("b", "1980-01-01", "popular humans male female"))
  literature.push(paper("c", "1980-01-01", "hidden rare1 rare2"))
  expect seconds(Index.of(literature, day("1985-12-31")).suggest("start")) == ["hidden", "popular"]
}

test "a term's suggestions are the model's" (seed: u64, limit: Small, min_bridges: Small) {
  options = Options { max_suggestions: limit, min_bridges, max_bridges: 3 }
  expect_model_answers_in_1985(random_papers(seed, 50, 16), options)
}

test "the whole literature's suggestions name each pair once" {
  found = in_1985().suggest_pairs()
  expect found.map(each => "{each.first}+{each.second}") == ["raynaud+oil", "viscosity+platelets"]
  expect found.map(each => each.score) == [3679, 3679]
  expect Index.of([], day("1985-12-31")).suggest_pairs().is_empty()
}

test "the whole literature's suggestions are the model's" (
  seed: u64,
  limit: u8,
  min_bridges: Small,
) {
  options = Options { max_suggestions: limit % 32, min_bridges, max_bridges: 3 }
  expect_model_answers_in_1985(random_papers(seed, 50, 16), options)
}

// Trying all 200 million pairs would pass the limit on a test's steps.
test "pairs that only share the tags of every paper aren't all tried" {
  literature = List.filled_by(10_000, n => paper("{n}", "1980-01-01", "humans male a{n} b{n}"))
  found = Index.of(literature, day("1985-12-31")).suggest_pairs(Options { max_suggestions: 2 })
  expect found.map(each => (each.first, each.second, each.score))
    == [("a1", "a0", 2), ("a10", "a0", 2)]
}

// What's said of each pair of those papers, before its confirmation.
const oil = "raynaud oil 3679 via viscosity platelets humans"
const asthma = "raynaud asthma 679 via humans"
const platelets = "viscosity platelets 3679 via raynaud oil humans"

test "a replay finds the paper that later confirmed a suggestion" {
  trial = replay_term(two_literatures(), 1985, "raynaud", Options { min_bridges: 1 })
  expect trial.cutoff == day("1985-12-31")
  expect verdicts(trial) == ["{oil}: trial", "{asthma}: open"] and trial.confirmed_count() == 1
  expect verdicts(replay_pairs(two_literatures(), 1985)) == ["{oil}: trial", "{platelets}: open"]
}

test "a replay can't start from a term that only later papers have" {
  expect replay_term(two_literatures(), 1985, "placebo") fails UnknownTerm { term: "placebo" }
  expect replay_pairs(two_literatures(), each(0, 9999)).confirmed_count() == 0
}

test "only a paper after the cutoff confirms, and the earliest is kept" {
  var trial = Replay(in_1985(), in_1985().suggest("raynaud"))
  trial.observe(paper("same day", "1985-12-31", "oil raynaud"))
  trial.observe(paper("one side", "1986-01-01", "raynaud viscosity"))
  expect verdicts(trial) == ["{oil}: open"]
  for id in ["b", "a", "c", "a"] { trial.observe(paper(id, "1986-01-01", "oil raynaud")) }
  trial.observe(paper("0", "1986-01-02", "oil raynaud"))
  expect verdicts(trial) == ["{oil}: a"]
}

test "a later paper that's supplied again with another title is cited alike in either order" {
  draft = Paper { ..paper("again", "1986-01-01", "oil raynaud"), title: "Fish oil in Raynauds" }
  mended = Paper { ..draft, title: "Fish oil in Raynaud's" }
  one = replay_term(two_literatures() + [draft, mended], 1985, "raynaud")
  other = replay_term(two_literatures() + [mended, draft], 1985, "raynaud")
  expect one.outcomes[0].confirmed_by == other.outcomes[0].confirmed_by
  expect one.outcomes[0].confirmed_by == mended.citation()
}

test "a replay starts from any list of an index's suggestions" {
  past = Index.of(a_and_b(), day("1985-12-31"))
  empty = Replay(past, [])
  expect empty.outcomes.is_empty() and empty.cutoff == day("1985-12-31")

  var trial = Replay(past, past.suggest("y") + past.suggest("x"))
  trial.observe(of_year("c", 1992, "x y"))
  expect verdicts(trial) == ["y x 1170 via n m: c", "x y 1170 via n m: c"]
    and past.paper_count() == 2
}

test "a replay refuses a suggestion from another cutoff than its index's" {
  then = day("1985-12-31")
  other = day(each("1990-12-31", "1975-12-31", "1985-12-30"))
  found = Index.of(a_and_b(), then).suggest("x")
  expect Replay(Index.of(a_and_b(), other), found) fails WrongCutoff(problem)
    and problem == WrongCutoff { index: other, suggestion: then }
}

test "a replay names the first suggestion from another cutoff, wherever it is" {
  cutoffs = ["1990-12-31", "1985-12-31", "1995-12-31"].map(date => day(date))
  found = cutoffs.flat_map(cutoff => Index.of(a_and_b(), cutoff).suggest("x"))
  expect Replay(Index.of(a_and_b(), cutoffs[0]), found) fails WrongCutoff(problem)
    and "{problem}"
      == "a suggestion has the cutoff 1985-12-31, but the index has the cutoff 1990-12-31"
}

// The one outcome of replaying 1985 for x, with these papers after a and b.
fn outcome_with(more: [Paper]) -> Outcome {
  trial = replay_term(a_and_b() + more, 1985, "x")
  [only] = trial.outcomes else panic("one suggestion")
  expect only.suggestion.second == "y"
  expect trial.confirmed_count() == Int(only.confirmed_by is not none)
  only
}

test "an indexed paper that's sent again confirms nothing" {
  again = of_year("a", 1987, "x m n y")
  discovery = of_year("c", 1992, "x y")
  found = outcome_with([again, discovery])
  expect found.suggestion.score == 1170 and found.confirmed_by == discovery.citation()
  expect outcome_with([again]) == Outcome { suggestion: found.suggestion }
}

test "a later record with a blank id confirms nothing" {
  trial = replay_pairs(a_and_b() + [of_year("", 1987, "x y"), of_year(" ", 1988, "x y")], 1985)
  expect verdicts(trial) == ["y x 1170 via n m: open"]
}

test "an id is only passed over if the index has it, spelled the same" {
  on_the_day = paper("e", "1985-12-31", "")
  later = of_year("e", 1987, "x y")
  indexed = outcome_with([on_the_day, later])
  expect indexed.suggestion.score == 2000 and indexed.confirmed_by is none
  expect outcome_with([on_the_day, of_year("E", 1987, "x y")]).confirmed_by?.id == "E"

  too_late = outcome_with([paper("e", "1986-01-01", ""), later])
  expect too_late.suggestion.score == 1170 and too_late.confirmed_by == later.citation()
}

test "a later paper with a blank term still confirms" {
  expect outcome_with([Paper { ..of_year("d", 1987, ""), terms: ["x", "y", ""] }]).confirmed_by?.id
    == "d"
}

fn builder_of_a_and_b() -> Builder {
  var builder = Builder(day("1985-12-31"))
  for each in a_and_b() { builder.add(each) }
  builder
}

test "a replay knows its index's ids without being shown the older papers" {
  past = builder_of_a_and_b().finish()
  var trial = each(Replay(past, past.suggest("x")), replay_term(a_and_b(), 1985, "x"))
  later = [of_year("a", 1987, "x m n y"), of_year("c", 1992, "x y")].list()
  for each in each(later, later.reversed()) { trial.observe(each) }
  expect verdicts(trial) == ["x y 1170 via n m: c"]
}

test "a later paper can confirm with the id of one that was refused" {
  var builder = builder_of_a_and_b()
  expect builder.add(Paper { ..of_year("f", 1980, ""), terms: ["x", ""] }) fails :blank_term("f")
  past = builder.finish()
  var trial = Replay(past, past.suggest("x"))
  trial.observe(of_year("f", 1987, "x y"))
  expect verdicts(trial) == ["x y 1170 via n m: f"]
}

test "a replay's outcomes are the first later papers with both terms" (seed: u64) {
  literature = random_papers(seed, 120, 20)
  trial = replay_pairs(literature, 1983)
  expected = Model(literature, day("1983-12-31")).suggest_pairs(Options {})
  expect trial.outcomes.map(each => each.suggestion) == expected

  by_date = literature.sorted_by(each => (each.date, each.id[..]))
  for outcome in trial.outcomes {
    pair = outcome.suggestion
    first = by_date.first_where(each => each.terms.has(pair.first) and each.terms.has(pair.second))
    expect outcome.confirmed_by?.id == first?.id
    expect (first?.date.year else 1984) > 1983
  }
}

test "a replay's outcomes are those of observing every paper" (seed: u64, limit: u8) {
  literature = random_papers(seed, 200, 40)
  past = Index.of(literature, day("1982-12-31"))
  options = Options { max_suggestions: limit, min_bridges: 1, max_bridges: 1 }
  var trials = [replay_pairs(literature, 1982, options)].list()
  for term in past.terms().last_items(2) {
    trials.push(replay_term(literature, 1982, term, options))
  }

  for trial in trials {
    var plain = Replay(past, trial.outcomes.map(each => each.suggestion))
    for each in literature { plain.observe(each) }
    expect trial.outcomes == plain.outcomes
  }
}

// Later papers get any of a few ids: blank, an earlier paper's, nearly that, or each other's.
fn with_later_ids_mixed_up(seed: u64, cutoff: Date) -> List<Paper> {
  var literature = random_papers(seed, 150, 14), rng = random.new(seed)
  for edit each in literature {
    if each.date <= cutoff { continue }
    number = rng.below(80)
    each.id = match rng.below(8) {
      0 => " \t\n".first_bytes(number % 4)
      1 => "P{number}"
      2 => "p{number} "
      else => "p{number}"
    }
  }

  literature
}

test "every kind of replay has the model's confirmations, whatever the later ids" (seed: u64) {
  cutoff = day("1982-12-31")
  literature = with_later_ids_mixed_up(seed, cutoff)
  later = literature.filter(each => each.date > cutoff)
  options = Options { min_bridges: 1, max_bridges: 1 }
  past = Index.of(literature, cutoff)
  var trials = [replay_pairs(literature, 1982, options)].list()
  for term in past.terms() { trials.push(replay_term(literature, 1982, term, options)) }

  // These two see the later papers one at a time, and the second comes from a list without them.
  for start in [
    Replay(past, past.suggest_pairs(options)),
    replay_pairs(literature.filter(each => each.date <= cutoff), 1982, options),
  ] {
    var trial = start
    for each in later { trial.observe(each) }
    trials.push(trial)
  }

  plain = Model(literature, cutoff)
  for outcome in trials.flat_map(trial => trial.outcomes) {
    expect outcome.confirmed_by == plain.confirmation(outcome.suggestion, literature)
  }
}

test "a confirmation is found at either edge of a core's batch" {
  earlier = two_literatures().filter(each => each.id != "trial")
  var literature = earlier + List.filled(8193 - earlier.size, paper("other", "1990-01-01", "oil"))
  literature[each(4095, 4096, 8191, 8192)] = paper("trial", "1989-02-01", "oil raynaud")
  expect verdicts(replay_term(literature, 1985, "raynaud")) == ["{oil}: trial"]
  expect verdicts(replay_pairs(literature, 1985)) == ["{oil}: trial", "{platelets}: open"]
}

// `start` has 20,000 suggestions, and 60,000 later papers have it. Only the last confirms one.
fn well_studied() -> List<Paper> {
  [paper("first", "1980-01-01", "start bridge")]
    + List.filled_by(20_000, n => paper("old{n}", "1980-01-01", "bridge t{n}"))
    + List.filled_by(60_000, n => paper("new{n}", "1990-01-01", "start a b c d e f g h"))
    + [paper("last", "1991-01-01", "start t7")]
}

// Comparing every paper with every suggestion would pass the limit on a test's steps.
test "a replay of all of a term's suggestions doesn't try each on every paper" {
  options = Options { max_suggestions: 20_000, min_bridges: 1 }
  trial = replay_term(well_studied(), 1985, "start", options)
  expect trial.outcomes.size == 20_000
  expect verdicts(trial).filter(each => not each.ends_with("open"))
    == ["start t7 1 via bridge: last"]
}

test "neither later papers nor the order of arrival changes a suggestion" (
  seed: u64,
  noise: List<Paper>,
) {
  cutoff = day("1985-12-31")
  earlier = random_papers(seed, 120, 20).filter(each => each.date <= cutoff)

  // These reuse the earlier papers' ids and terms, and the noise has blank and odd ones.
  mixed = mixed_with_1986(seed, earlier, random_papers(seed +% 1, 200, 30) + noise)
  expect_later_papers_only_confirm(Index.of(earlier, cutoff), mixed)
}

test "failures and citations read as text" {
  problems: List<BadPaper> = [:blank_id, :repeated_id("p1"), :blank_term("p1")]
  expect problems.map(problem => "{problem}")
    == ["a paper has a blank id", "two papers have the id p1", "paper p1 has a blank term"]
  expect "{UnknownTerm { term: "oil" }}" == "no paper has the term oil by the cutoff date"
  expect "{Citation { id: "p1", title: "", date: day("1980-02-29") }}" == "p1 (1980-02-29)"
}
