// Draws more inputs of the kinds in test/shapes.stet, and times them. Run it on an idle machine, by
// `stet build slow/drawn_shapes.stet -o tmp/drawn && tmp/drawn`.
import random
import ../bridges { Focus, Index, Options, Paper }
import ../test/checks { check }
import ../test/shapes { cutoff, names, paper, timed, two_strangers }

fn main() {
  for seed in 0..6 { any_large_papers(seed) }
  for seed in 0..6 { any_screens(seed) }
  for seed in 0..2 { any_drugs(seed) }
  for seed in 0..3 { any_retractions(seed) }
}

// A few large papers among many rare keywords. Their terms are new, or keywords, or some of each.
fn any_large_papers(seed: Int) {
  var rng = random.new(u64(seed))
  keywords = 600_000
  var papers = List.filled_by(keywords, k => paper("k{k}", ["kw{k}", "kw{rng.below(keywords)}"]))
  for n in 0..1 + rng.below(3) {
    terms = List.filled_by(2500 + rng.below(2000), k => {
      if k % 2 < seed % 3 { "kw{rng.below(keywords)}" } else { "gene{n}.{k}" }
    })

    papers.push(paper("large{n}", terms + names("tag", 0, rng.below(3))))
  }

  focus = if seed < 3 { Focus {} } else { Focus { min_strength: 200, ignored: ["kw7"] } }
  check_best_pairs("large papers {seed}", papers + two_strangers(), focus)
}

// A few screens that overlap in a chain or at random, alone or among many keywords. In the last
// draws their genes are some of those keywords, so no two have the same papers.
fn any_screens(seed: Int) {
  var rng = random.new(u64(seed))
  var papers = List.filled_by(if seed < 2 { 0 } else { 400_000 }, k => paper("k{k}", ["kw{k}"]))
  (prefix, size) = (if seed < 4 { "g" } else { "kw" }, 8000 + rng.below(2000))
  for n in 0..2 + rng.below(3) {
    terms = if seed % 2 == 0 {
      names(prefix, n * size * 2 / 3, n * size * 2 / 3 + size)
    } else {
      names(prefix, 0, 2 * size).filter(_ => rng.below(2) == 0)
    }

    papers.push(paper("screen{n}", terms))
  }

  check_best_pairs("screens {seed}", papers + two_strangers(), Focus {})
}

// A few groups of drugs, each with its own run of assays.
fn any_drugs(seed: Int) {
  var rng = random.new(u64(seed))
  panels =
    List.filled_by(1 + rng.below(4), _ => names("assay", rng.below(50), 100 + rng.below(200)))
  papers = List.filled_by(25_000, k => paper("p{k}", ["drug{k}"] + panels[k % panels.size]))
  wanted = if seed == 0 { none } else { names("drug", 0, 25_000) }
  check_best_pairs("drugs {seed}", papers, Focus { wanted })
}

// The search of all pairs has to agree with the searches for single terms.
fn check_best_pairs(what: Str, papers: [Paper], focus: Focus) {
  (index, found) = timed(what, () => {
    focused = Index.of(papers, cutoff).with_focus(focus)
    best = focused.suggest_pairs()
    (focused, best)
  })

  check(not found.is_empty(), "{what} have a pair")
  lowest = if found.size == 20 { found[19].score } else { 0 }
  for term in [found[0].first, found[found.size - 1].second] + papers[papers.size - 3].terms[..3] {
    alone = index.suggest(term, Options { max_bridges: 1 }).map(pair => pair.score)
    listed = found.filter(pair => pair.first == term or pair.second == term).map(pair => pair.score)
    check(alone.starts_with(listed), "{term} has its best pairs listed")
    check(alone[listed.size..].all(score => score <= lowest), "no better pair has {term}")
  }
}

// Many large papers, alone or among many keywords, which are retracted or stand.
fn any_retractions(seed: Int) {
  var rng = random.new(u64(seed))
  (count, gene_count) = (200 + rng.below(40), 8000 + rng.below(2000))
  large = List.filled_by(count, k => {
    paper("s{k}", names("g", 0, gene_count).filter(_ => rng.below(2) == 0))
  })

  (are_retracted, keyword_count) = (seed != 2, if seed == 0 { 0 } else { 600_000 })
  var papers = List.filled_by(keyword_count, k => paper("k{k}", ["kw{k}"])) + large
  if are_retracted {
    papers.append(large.map(each => Paper { ..each, id: "r{each.id}", retracts: each.id }))
  }

  index = timed("retractions {seed}", () => Index.of(papers, cutoff))
  check(
    index.bridges_between("g0", "g1").is_empty() == are_retracted,
    "barred papers make no bridge",
  )
  check(index.suggest("g0").is_empty(), "any paper rules a pair out")
}
