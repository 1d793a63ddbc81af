// Times an example of each shape that README.md calls slow. It takes a few minutes.
import random
import ../bridges { Focus, Index, Options }
import ../test/shapes { cutoff, names, paper }
import ./medline

fn main() {
  overlapping_papers()
  many_terms()
  equally_common_terms()
  very_large_papers()
  many_suggestions()
}

fn overlapping_papers() {
  var rng = random.new(1)
  genes = names("g", 0, 100_000)
  large = List.filled_by(20, k => paper("s{k}", genes.filter(_ => rng.below(20) == 0)))
  index = Index.of(List.filled_by(700_000, k => paper("k{k}", ["kw{k}"])) + large, cutoff)
  report("the best pairs, with 20 papers of 5,000 terms", () => index.suggest_pairs().size)
}

fn many_terms() {
  var papers = medline.literature(3_000_000)
  for k, edit each in papers { each.terms.push("kw{k % 900_000}") }
  index = Index.of(papers, cutoff)
  report("the best pairs of 900,000 terms", () => index.suggest_pairs().size)

  loose = index.with_focus(Focus { min_strength: 200 })
  report("the same, under a loose focus", () => loose.suggest_pairs().size)
}

fn equally_common_terms() {
  var rng = random.new(1)
  papers = List.filled_by(700_000, k => {
    paper("p{k}", List.filled_by(10, _ => "t{rng.below(70_000)}"))
  })

  index = Index.of(papers, cutoff)
  report("the best pairs of 70,000 equally common terms", () => index.suggest_pairs().size)
}

fn very_large_papers() {
  var rng = random.new(1)
  genes = names("g", 0, 20_000)
  papers = List.filled_by(300, k => paper("s{k}", genes.filter(_ => rng.below(2) == 0)))
  report("indexing 300 papers of 10,000 terms", () => Index.of(papers, cutoff).paper_count())
}

fn many_suggestions() {
  papers = List.filled_by(500_000, k => paper("a{k}", ["start", "bridge"]))
    + List.filled_by(100_000, k => paper("b{k}", ["bridge", "t{k}"]))
  index = Index.of(papers, cutoff)
  options = Options { max_suggestions: 10_000, min_bridges: 1 }
  report(
    "10,000 suggestions for a term of 500,000 papers",
    () => index.suggest("start", options).size,
  )
}

fn report<E>(what: Str, count: fn() -> Int fails E) fails E {
  start = Clock.monotonic()
  found = count()
  Console.print("{what} ({found}): {(Clock.monotonic() - start).float_seconds().to_fixed(2)} s")
}
