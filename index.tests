import random
import ./samples { day, one_at_a_time, paper, random_papers }

// Returns the index, or else why it was refused.
fn outcome(build: fn() -> Index fails BadPaper) -> (Index?, BadPaper?) {
  (build() catch problem { return (none, problem) }, none)
}

fn expect_same_as_one_at_a_time(papers: [Paper]) {
  cutoff = day("1985-12-31")
  expect outcome(() => Index.of(papers, cutoff)) == outcome(() => one_at_a_time(papers, cutoff))
}

test "a list is indexed as its papers would be one at a time" (seed: u64) {
  expect_same_as_one_at_a_time(random_papers(seed, 2500, 400))
}

test "any list is indexed or refused as its papers would be" (papers: List<Paper>) {
  expect_same_as_one_at_a_time(papers)
}

test "the first bad paper is the one that's refused" (seed: u64) {
  var papers = random_papers(seed, 100, 10), rng = random.new(seed)
  for bad in [
    paper(" ", "1980-01-01", "a"),
    paper("p0", "1980-01-01", "a"),
    Paper { id: "x", date: day("1980-01-01"), terms: ["a", "\t"] },
  ] {
    if rng.below(2) == 0 { papers.insert(rng.below(papers.size + 1), bad) }
  }

  expect_same_as_one_at_a_time(papers)
}

test "an id is found again in another core's batch" {
  date = day("1980-01-01")
  var papers = List.filled_by(40_000, n => Paper { id: "{n}", date, terms: [] })
  expect Index.of(papers, date).paper_count() == 40_000
  papers.push(papers[7])
  expect Index.of(papers, date) fails :repeated_id("7")
}
