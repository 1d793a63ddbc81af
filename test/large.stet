// Runs the built package on a million papers, on real threads, and checks its answers against
// the papers themselves. Then it times some inputs of awkward shapes.
import parallel
import time { Date }
import ../bridges { Builder, Evidence, Focus, Index, Options, Paper, Replay, Suggestion }
import ../bench/synthetic
import ./shapes

const paper_count = 1_000_000
const term_count = 30_000
const cutoff = Date { year: 1994, month: 12, day: 31 }
const day_after_cutoff = Date { year: 1995, month: 1, day: 1 }

fn main() {
  var builder = Builder(cutoff)
  for number in 0..paper_count { builder.add(synthetic.paper(number, term_count)) }
  index = builder.finish()

  pairs = index.suggest_pairs(Options { max_suggestions: 50 })
  check(pairs.size == 50, "the whole literature has suggestions")
  check_pairs_against_terms(index, pairs)

  min_bridges = pairs[10].bridge_count
  few = index.suggest_pairs(Options { max_suggestions: 1000, min_bridges })
  expected = pairs.filter(pair => pair.bridge_count >= min_bridges)
  check(few.starts_with(expected) and few.size < 1000, "a high min_bridges leaves the same pairs")

  terms = index.terms()
  var found = pairs
  for rank in [300, 3000, 29_000] { found.append(index.suggest(terms[rank])) }
  check(found.size == 110, "each term has suggestions")
  check_against_papers(found)
  check_replays_on_all_cores(index, found)
  check_whole_list(index, terms[3000])
  check_focus(index)
  check_retractions(found)
  shapes.check_all()
}

// Retracts the papers that these suggestions cite and thousands more, and checks what's left.
fn check_retractions(before: [Suggestion]) {
  var papers = List.filled_by(paper_count, number => synthetic.paper(number, term_count))
  var retracted = Set.of(papers.chunks(300).map(chunk => chunk[0].id))
  for bridge in before.flat_map(pair => pair.bridges) {
    cited = bridge.with_first.citations + bridge.with_second.citations
    retracted.extend(cited.map(citation => citation.id))
  }

  notices = papers
    .filter(paper => retracted.has(paper.id))
    .map(paper => { Paper { ..paper, id: "R{paper.id}", retracts: paper.id } })

  var builder = Builder(cutoff)
  for paper in notices { builder.add(paper) }
  for paper in papers { builder.add(paper) }
  index = builder.finish()

  var found = index.suggest_pairs()
  papers.append(notices)
  replayed = bridges.replay_pairs(papers, cutoff.year).outcomes.map(outcome => outcome.suggestion)
  check(found == replayed, "notices that come first have the effect of those that come last")

  for pair in before.last_items(60).chunks(20).map(chunk => chunk[0]) {
    found.append(index.suggest(pair.first))
  }

  check(found.size == 80, "there are still suggestions")

  // For each suggested term, the terms that it has met, and how many standing papers each has.
  var standing = Map<Text, Map<Text, Int>>()
  for pair in found {
    standing[pair.first] = Map()
    standing[pair.second] = Map()
  }

  for paper in papers {
    if paper.date > cutoff { continue }
    stands = paper.retracts == "" and not retracted.has(paper.id)
    tags = Set.of(paper.terms)
    for term in tags {
      if edit standing.get(term) is some(counts) {
        for other in tags { counts.get_or_insert(other, 0) += Int(stands) }
      }
    }
  }

  for pair in found {
    (ours, theirs) = (standing[pair.first], standing[pair.second])
    check(not ours.has(pair.second), "{pair.first} hasn't met {pair.second}")
    left = ours.count((term, count) => count > 0 and (theirs.get(term) else 0) > 0)
    check(pair.bridge_count == left, "{pair.first} and {pair.second} have {left} bridges")
    for bridge in pair.bridges {
      for (side, end) in [(bridge.with_first, pair.first), (bridge.with_second, pair.second)] {
        check(side.paper_count == standing[end][bridge.term], "{bridge.term} counts what stands")
        check(not side.citations.any(cited => retracted.has(cited.id)), "no retraction is cited")
        check_citations(side, end, bridge.term)
      }
    }
  }
}

// Works out some terms' ties from the papers, and compares their suggestions under a focus.
fn check_focus(index: Index) {
  terms = index.terms()
  wanted = terms.chunks(6).map(chunk => chunk[0])
  focus = Focus { min_papers: 3, min_strength: 200, ignored: terms.first_items(300), wanted }

  // Each core tries its own focus on the one index.
  answers = parallel.map([focus, Focus {}, Focus { wanted }, focus], each => {
    focused = index.with_focus(each)
    var found = focused.suggest_pairs()
    for rank in [200, 601, 3000] { found.append(focused.suggest(terms[rank])) }
    found
  })

  found = answers[0]
  check(found.size == 80 and found == answers[3], "a focus gives the same suggestions each time")
  check(answers[1].starts_with(index.suggest_pairs()), "the default focus changes nothing")

  var papers_with = Map<Text, Int>(), together = Map<Text, Map<Text, Int>>()
  for pair in found {
    together[pair.first] = Map()
    together[pair.second] = Map()
  }

  for number in 0..paper_count {
    paper = synthetic.paper(number, term_count)
    if paper.date > cutoff { continue }
    tags = Set.of(paper.terms)
    for term in tags {
      papers_with.increment(term)
      if edit together.get(term) is some(counts) {
        for other in tags { counts.increment(other) }
      }
    }
  }

  for at, pair in found {
    for term in if at < 20 { [pair.first, pair.second].list() } else { [pair.second].list() } {
      check(wanted.has(term) and not focus.ignored.has(term), "{term} is allowed")
    }

    check(not together[pair.first].has(pair.second), "{pair.first} hasn't met {pair.second}")
    firm = together[pair.first].keys().filter(term => {
      not focus.ignored.has(term) and [pair.first, pair.second].all(end => {
        count = together[end].get(term) else 0
        count >= 3 and count * index.paper_count() >= 2 * papers_with[end] * papers_with[term]
      })
    })

    check(pair.bridge_count == firm.size, "{pair.first} and {pair.second} have {firm.size} bridges")
    for bridge in pair.bridges {
      check(firm.has(bridge.term), "{bridge.term} meets the focus")
      check_citations(bridge.with_first, pair.first, bridge.term)
      check_citations(bridge.with_second, pair.second, bridge.term)
    }
  }
}

// Replays of one index share its ids.
fn check_replays_on_all_cores(index: Index, found: [Suggestion]) {
  cited = parallel.filled_by(10_000, number => {
    pair = found[number % found.size]
    var trial = Replay(index, [pair])
    for id in [pair.bridges[0].with_first.citations[0].id, "new"] {
      trial.observe(Paper { id, date: day_after_cutoff, terms: [pair.first, pair.second] })
    }

    trial.outcomes[0].confirmed_by?.id == "new"
  })

  check(not cited.has(false), "each core's replays cite the new paper")
}

// What's done with a whole list on all cores has to agree with what's done a paper at a time.
fn check_whole_list(index: Index, term: Str) {
  var papers = List.filled_by(paper_count, number => synthetic.paper(number, term_count))
  check(Index.of(papers, cutoff) == index, "a list gives the same index as a builder")

  var for_pairs = Replay(index, index.suggest_pairs())
  var for_term = Replay(index, index.suggest(term))
  for paper in papers {
    for_pairs.observe(paper)
    for_term.observe(paper)
  }

  check(for_pairs.confirmed_count() > 0 and for_term.confirmed_count() > 0, "some come true")
  check(
    bridges.replay_pairs(papers, cutoff.year).outcomes == for_pairs.outcomes,
    "the pairs' replays agree",
  )
  check(
    bridges.replay_term(papers, cutoff.year, term).outcomes == for_term.outcomes,
    "the term's replays agree",
  )

  before = for_pairs.outcomes + for_term.outcomes
  again = sent_again(papers, before.map(outcome => outcome.suggestion))
  for paper in again {
    for_pairs.observe(paper)
    for_term.observe(paper)
  }

  check(for_pairs.outcomes + for_term.outcomes == before, "observing old papers changes nothing")

  papers.append(again)
  after = bridges.replay_pairs(papers, cutoff.year).outcomes
    + bridges.replay_term(papers, cutoff.year, term).outcomes
  check(after == before, "old papers in a list change nothing")
}

// Each indexed paper, with the terms of a suggestion and the first date after the cutoff.
fn sent_again(papers: [Paper], found: [Suggestion]) -> List<Paper> {
  var again = papers.filter(paper => paper.date <= cutoff)
  for at, edit paper in again {
    paper.date = day_after_cutoff
    paper.terms.extend([found[at % found.size].first, found[at % found.size].second])
  }

  again
}

// The search of all pairs has to agree with the search for one term.
fn check_pairs_against_terms(index: Index, pairs: [Suggestion]) {
  lowest = pairs[pairs.size - 1].score
  for term in index.terms().first_items(1000).chunks(5).map(chunk => chunk[0]) + [pairs[0].first] {
    alone = index.suggest(term, Options { max_suggestions: pairs.size, max_bridges: 1 })
    expected = alone.map(pair => pair.score).filter(score => score > lowest)
    listed = pairs.filter(pair => pair.first == term or pair.second == term)
    scores = listed.map(pair => pair.score).filter(score => score > lowest)
    check(scores == expected, "the best pairs include the best of {term}")
  }
}

fn check_against_papers(found: [Suggestion]) {
  // Each suggested term gets the set of terms on its papers, which includes itself.
  var met = Map<Text, Set<Text>>()
  for pair in found {
    met[pair.first] = Set()
    met[pair.second] = Set()
  }

  for number in 0..paper_count {
    paper = synthetic.paper(number, term_count)
    if paper.date > cutoff { continue }
    for term in paper.terms {
      if edit met.get(term) is some(others) { others.extend(paper.terms) }
    }
  }

  for pair in found {
    check(not met[pair.first].has(pair.second), "{pair.first} hasn't met {pair.second}")
    shared = met[pair.first].count(term => met[pair.second].has(term))
    check(pair.bridge_count == shared, "{pair.first} and {pair.second} have {shared} bridges")
    for bridge in pair.bridges {
      check_citations(bridge.with_first, pair.first, bridge.term)
      check_citations(bridge.with_second, pair.second, bridge.term)
    }
  }
}

fn check_citations(side: Evidence, end: Str, bridge: Str) {
  for citation in side.citations {
    number = citation.id.trim_prefix("PMID").to_int() else panic("{citation.id} isn't an id")
    check(0 <= number < paper_count, "{citation.id} was supplied")
    paper = synthetic.paper(number, term_count)
    check((citation.title, citation.date) == (paper.title, paper.date), "{citation.id} is accurate")
    check(paper.date <= cutoff, "{citation.id} is early enough")
    check(paper.terms.has(end) and paper.terms.has(bridge), "{citation.id} has both terms")
  }
}

fn check(holds: Bool, what: Str) {
  if not holds { panic("expected that {what}") }
}
