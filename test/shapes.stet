// Runs the built package on inputs of awkward shapes, each of which has to be answered in seconds.
import time { Date }
import ../bridges { Index, Paper, Suggestion }

const time_limit = 10s
const cutoff = Date { year: 2009, month: 12, day: 31 }

fn main() {
  one_large_paper()
  many_genomes()
}

fn one_large_paper() {
  var papers = List.filled_by(700_000, k => paper("k{k}", ["kw{k}"])) + two_strangers()
  papers.push(paper("large", names("z", 0, 3000)))
  found = timed("one large paper", () => Index.of(papers, cutoff).suggest_pairs())
  check(summaries(found) == ["y x 36836 2"], "y and x are the only pair")
}

fn many_genomes() {
  papers = List.filled_by(200, k => paper("p{k}", names("o{k}g", 0, 1000) + ["Genome"]))
  found = timed("many genomes", () => Index.of(papers, cutoff).suggest_pairs())
  check(found.is_empty(), "one shared tag makes no pair")
}

fn two_strangers() -> List<Paper> { [paper("a", ["x", "m", "n"]), paper("b", ["y", "m", "n"])] }

fn paper(id: Str, take terms: List<Text>) -> Paper {
  Paper { id, date: Date { year: 2000, month: 6, day: 1 }, terms }
}

fn names(prefix: Str, start: Int, end: Int) -> List<Text> {
  List.filled_by(end - start, k => "{prefix}{start + k}")
}

fn summaries(found: [Suggestion]) -> List<Text> {
  found.map(pair => "{pair.first} {pair.second} {pair.score} {pair.bridge_count}")
}

fn timed<T, E>(what: Str, call: fn() -> T fails E) -> T fails E {
  start = Clock.monotonic()
  answer = call()
  took = Clock.monotonic() - start
  Console.print("{what}: {took.float_seconds().to_fixed(2)} s")
  check(took < time_limit, "{what} takes under {time_limit}, and not {took}")
  answer
}

fn check(holds: Bool, what: Str) {
  if not holds { panic("expected that {what}") }
}
