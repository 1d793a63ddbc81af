// Times the intersection against a plain merge, and then the package on a made-up literature.
// Its arguments are the numbers of papers and of terms.
import random
import time { Date }
import extra/timing
import ../ascending { ascends }
import ../bridges { Builder, Replay }
import ../intersect
import ../merge
import ./synthetic

fn main() -> u8 {
  sizes = Env.args().map(arg => Size.of(try arg.to_int()))
  [some(paper_count), some(term_count)] = sizes else return usage()
  if term_count < 100 { return usage() }

  for (short, long) in [(30, 30), (4000, 4000), (1000, 8000), (100, 100_000)] {
    time_intersections(short, long)
  }

  time_literature(paper_count, term_count)
  0
}

fn usage() -> u8 {
  Log.line("usage: bench PAPERS TERMS, with at least 100 terms")
  2
}

type Pair { left: List<u32>, right: List<u32> }
  claim ascends(@left) and ascends(@right)

fn time_intersections(short: Size, long: Size) {
  var rng = random.new(1)
  pairs = timing.inputs(List.filled_by(64, _ => {
    Pair { left: draw(edit rng, short, 8 * long), right: draw(edit rng, long, 8 * long) }
  }))

  report = timing.run((edit bench) => {
    bench.time("merge", pairs, pair => merge.common(pair.left, pair.right).size)
    bench.time("common", pairs, pair => intersect.common(pair.left, pair.right).size)
    bench.time("count", pairs, pair => intersect.count(pair.left, pair.right))
  })

  Console.print("Lists of about {short} and {long}\n{report.comparison_text("merge")}\n")
}

fn draw(edit rng: random.Rng, size: Size, span: Int) -> List<u32> {
  claim ascends(result)

  var numbers = List.filled_by(size, _ => u32(rng.below(span)))
  numbers.sort()
  numbers.dedup()
  numbers
}

fn time_literature(paper_count: Size, term_count: Size) {
  cutoff = Date { year: 1994, month: 12, day: 31 }
  var watch = Clock.monotonic(), builder = Builder(cutoff)
  for number in 0..paper_count { builder.add(synthetic.paper(number, term_count)) }
  lap(edit watch, "made and added {paper_count} papers")

  index = builder.finish()
  lap(edit watch, "indexed the {index.paper_count()} up to {cutoff}")

  terms = index.terms()
  for rank in [0, terms.size / 100, terms.size / 10, terms.size / 2, terms.size - 1] {
    term = terms.get(rank) else continue
    found = index.suggest(term)
    lap(edit watch, "{found.size} suggestions for the term of rank {rank}")
  }

  pairs = index.suggest_pairs()
  lap(edit watch, "{pairs.size} best pairs, which score {pairs.sum(pair => pair.score)} in all")

  var trial = Replay(index, pairs)
  for number in 0..paper_count { trial.observe(synthetic.paper(number, term_count)) }
  lap(edit watch, "made the papers again, and confirmed {trial.confirmed_count()} pairs")
}

fn lap(edit watch: MonotonicTime, what: Str) {
  milliseconds = 1000.0 * (Clock.monotonic() - watch).float_seconds()
  Console.print("{milliseconds.to_fixed(1).pad_start(10)} ms  {what}")
  watch = Clock.monotonic()
}
