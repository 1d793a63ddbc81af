// Runs the built package on a million papers, on real threads, and checks its answers against
// the papers themselves. Then it times some inputs of awkward shapes.
import parallel
import time { Date }
import ../bridges { Builder, Evidence, Focus, Index, Options, Paper, Replay, Suggestion }
import ../bench/synthetic
import ./checks { check }
import ./shapes

const paper_count = 1_000_000
const term_count = 30_000
const cutoff = Date { year: 1994, month: 12, day: 31 }
const day_after_cutoff = Date { year: 1995, month: 1, day: 1 }

fn main() {
  check_a_million_papers()
  shapes.check_all()
}

fn check_a_million_papers() {
  papers = List.filled_by(paper_count, number => synthetic.paper(number, term_count))
  var builder = Builder(cutoff)
  for paper in papers { builder.add(paper) }
  index = builder.finish()

  pairs = index.suggest_pairs(Options { max_suggestions: 50 })
  check(pairs.size == 50, "the whole literature has suggestions")
  check_pairs_against_terms(index, pairs)

  min_bridges = pairs[10].bridge_count
  few = index.suggest_pairs(Options { max_suggestions: 1000, min_bridges })
  expected = pairs.filter(pair => pair.bridge_count >= min_bridges)
  check(few.starts_with(expected) and few.size < 1000, "a high min_bridges leaves the same pairs")

  terms = index.terms()
  var found = pairs
  for rank in [300, 3000, 29_000] { found.append(index.suggest(terms[rank])) }
  check(found.size == 110, "each term has suggestions")
  check_against_papers(found, papers)
  check_replays_on_all_cores(index, found)
  check_whole_list(index, papers, terms[3000])
  check_focus(index, papers)
  check_retractions(found, papers)
}

// Retracts the papers that these suggestions cite and thousands more, and checks what's left.
fn check_retractions(before: [Suggestion], take papers: List<Paper>) {
  var retracted = Set.of(papers.chunks(300).map(chunk => chunk[0].id))
  for bridge in before.flat_map(pair => pair.bridges) {
    cited = bridge.with_first.citations + bridge.with_second.citations
    retracted.extend(cited.map(citation => citation.id))
  }

  notices = papers
    .filter(paper => retracted.has(paper.id))
    .map(paper => { Paper { ..paper, id: "R{paper.id}", retracts: paper.id } })

  var builder = Builder(cutoff)
  for paper in notices { builder.add(paper) }
  for paper in papers { builder.add(paper) }
  index = builder.finish()

  var found = index.suggest_pairs()
  papers.append(notices)
  replayed = bridges.replay_pairs(papers, cutoff.year).outcomes.map(outcome => outcome.suggestion)
  check(found == replayed, "notices that come first have the effect of those that come last")

  for pair in before.last_items(60).chunks(20).map(chunk => chunk[0]) {
    found.append(index.suggest(pair.first))
  }

  check(found.size == 80, "there are still suggestions")
  check_against_papers(found, papers, retracted: retracted)
}

// Tries several focuses on one index at once, and checks the suggestions of the narrowest.
fn check_focus(index: Index, papers: [Paper]) {
  terms = index.terms()
  wanted = terms.chunks(6).map(chunk => chunk[0])
  focus = Focus { min_papers: 3, min_strength: 200, ignored: terms.first_items(300), wanted }

  // Each core tries its own focus on the one index.
  answers = parallel.map([focus, Focus {}, Focus { wanted }, focus], each => {
    focused = index.with_focus(each)
    var found = focused.suggest_pairs()
    for rank in [200, 601, 3000] { found.append(focused.suggest(terms[rank])) }
    found
  })

  found = answers[0]
  check(found.size == 80 and found == answers[3], "a focus gives the same suggestions each time")
  check(answers[1].starts_with(index.suggest_pairs()), "the default focus changes nothing")

  for at, pair in found {
    for term in if at < 20 { [pair.first, pair.second].list() } else { [pair.second].list() } {
      check(wanted.has(term) and not focus.ignored.has(term), "{term} is allowed")
    }
  }

  check_against_papers(found, papers, focus)
}

// Replays of one index share its ids.
fn check_replays_on_all_cores(index: Index, found: [Suggestion]) {
  cited = parallel.filled_by(10_000, number => {
    pair = found[number % found.size]
    var trial = Replay(index, [pair])
    for id in [pair.bridges[0].with_first.citations[0].id, "new"] {
      trial.observe(Paper { id, date: day_after_cutoff, terms: [pair.first, pair.second] })
    }

    trial.outcomes[0].confirmed_by?.id == "new"
  })

  check(not cited.has(false), "each core's replays cite the new paper")
}

// What's done with a whole list on all cores has to agree with what's done a paper at a time.
fn check_whole_list(index: Index, take papers: List<Paper>, term: Str) {
  check(Index.of(papers, cutoff) == index, "a list gives the same index as a builder")

  var for_pairs = Replay(index, index.suggest_pairs())
  var for_term = Replay(index, index.suggest(term))
  for paper in papers {
    for_pairs.observe(paper)
    for_term.observe(paper)
  }

  check(for_pairs.confirmed_count() > 0 and for_term.confirmed_count() > 0, "some come true")
  check(
    bridges.replay_pairs(papers, cutoff.year).outcomes == for_pairs.outcomes,
    "the pairs' replays agree",
  )
  check(
    bridges.replay_term(papers, cutoff.year, term).outcomes == for_term.outcomes,
    "the term's replays agree",
  )

  before = for_pairs.outcomes + for_term.outcomes
  again = sent_again(papers, before.map(outcome => outcome.suggestion))
  for paper in again {
    for_pairs.observe(paper)
    for_term.observe(paper)
  }

  check(for_pairs.outcomes + for_term.outcomes == before, "observing old papers changes nothing")

  papers.append(again)
  after = bridges.replay_pairs(papers, cutoff.year).outcomes
    + bridges.replay_term(papers, cutoff.year, term).outcomes
  check(after == before, "old papers in a list change nothing")
}

// Each indexed paper, with the terms of a suggestion and the first date after the cutoff.
fn sent_again(papers: [Paper], found: [Suggestion]) -> List<Paper> {
  var again = papers.filter(paper => paper.date <= cutoff)
  for at, edit paper in again {
    paper.date = day_after_cutoff
    paper.terms.extend([found[at % found.size].first, found[at % found.size].second])
  }

  again
}

// The search of all pairs has to agree with the search for one term.
fn check_pairs_against_terms(index: Index, pairs: [Suggestion]) {
  lowest = pairs[pairs.size - 1].score
  for term in index.terms().first_items(1000).chunks(5).map(chunk => chunk[0]) + [pairs[0].first] {
    alone = index.suggest(term, Options { max_suggestions: pairs.size, max_bridges: 1 })
    expected = alone.map(pair => pair.score).filter(score => score > lowest)
    listed = pairs.filter(pair => pair.first == term or pair.second == term)
    scores = listed.map(pair => pair.score).filter(score => score > lowest)
    check(scores == expected, "the best pairs include the best of {term}")
  }
}

// What the papers up to the cutoff say about the terms of some suggestions.
type Counts {
  all_papers: Int = 0,
  papers_with: Map<Text, Int> = Map(),

  // The terms that each of those has met, with how many papers support that side, which may be 0.
  support: Map<Text, Map<Text, Int>> = Map(),
}

fn Counts.new(found: [Suggestion], papers: [Paper], retracted: Set<Text>) -> Counts {
  var counts = Counts {}
  for pair in found {
    counts.support[pair.first] = Map()
    counts.support[pair.second] = Map()
  }

  for paper in papers {
    if paper.date > cutoff { continue }
    is_barred = paper.retracts != "" or retracted.has(paper.id)
    tags = Set.of(paper.terms)
    counts.all_papers += 1
    for term in tags {
      counts.papers_with.increment(term)
      if edit counts.support.get(term) is some(met) {
        for other in tags { met.get_or_insert(other, 0) += Int(not is_barred) }
      }
    }
  }

  counts
}

fn Counts.is_firm(self, end: Str, bridge: Str, focus: Focus) -> Bool {
  count = @support[end].get(bridge) else 0
  count >= focus.min_papers
    and 100 * count * @all_papers >= focus.min_strength * @papers_with[end] * @papers_with[bridge]
}

// Works out each pair's bridges from the papers. `retracted` has the ids that their notices name.
fn check_against_papers(
  found: [Suggestion],
  papers: [Paper],
  focus: Focus = Focus {},
  retracted: Set<Text> = Set(),
) {
  counts = Counts(found, papers, retracted)
  for pair in found {
    met = counts.support[pair.first]
    check(not met.has(pair.second), "{pair.first} hasn't met {pair.second}")

    all = met.keys().filter(term => {
      not focus.ignored.has(term)
        and counts.is_firm(pair.first, term, focus)
        and counts.is_firm(pair.second, term, focus)
    })

    check(pair.bridge_count == all.size, "{pair.first} and {pair.second} have {all.size} bridges")
    for bridge in pair.bridges {
      check(all.has(bridge.term), "{bridge.term} is one of them")
      for (side, end) in [(bridge.with_first, pair.first), (bridge.with_second, pair.second)] {
        check(side.paper_count == counts.support[end][bridge.term], "a side counts its support")
        check(not side.citations.any(cited => retracted.has(cited.id)), "no retraction is cited")
        check_citations(side, end, bridge.term)
      }
    }
  }
}

fn check_citations(side: Evidence, end: Str, bridge: Str) {
  for citation in side.citations {
    number = citation.id.trim_prefix("PMID").to_int() else panic("{citation.id} isn't an id")
    check(0 <= number < paper_count, "{citation.id} was supplied")
    paper = synthetic.paper(number, term_count)
    check((citation.title, citation.date) == (paper.title, paper.date), "{citation.id} is accurate")
    check(paper.date <= cutoff, "{citation.id} is early enough")
    check(paper.terms.has(end) and paper.terms.has(bridge), "{citation.id} has both terms")
  }
}
