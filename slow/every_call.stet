// Makes every call that the package offers, for slow/release.sh. A release only proves the claims
// of the code that it reaches.
import time { Date }
import ../bridges { Builder, Focus, Index, Paper, Replay }

const cutoff = Date { year: 1985, month: 12, day: 31 }

fn paper(id: Str, year: Int, terms: List<Text>) -> Paper {
  Paper { id, date: Date.of(year, 6, 1) else panic("not a year"), terms }
}

fn main() {
  papers = [
    paper("a", 1980, ["x", "m", "n"]),
    paper("b", 1980, ["y", "m", "n"]),
    paper("c", 1980, ["z", "m", "n"]),
    Paper { ..paper("r", 1982, []), retracts: "c" },
    paper("d", 1990, ["x", "y"]),
  ]

  var builder = Builder(cutoff)
  for each in papers { builder.add(each) }
  index = builder.finish()
  Console.print("{index.paper_count()} papers by {index.cutoff()}: {index.terms().join(" ")}")
  Console.print("{index.papers_together("m", "n")} with m and n")
  Console.print("{index.bridges_between("x", "y").size} bridges")
  Console.print("{Index.of(papers, cutoff).suggest("x").size} for x")

  focus = Focus { min_strength: 50, ignored: ["z"], wanted: ["x", "y"] }
  var trial = Replay(index, index.with_focus(focus).suggest_pairs())
  for each in papers { trial.observe(each) }
  show(trial)
  show(bridges.replay_pairs(papers, 1985, focus: focus))
  show(bridges.replay_term(papers, 1985, "x", focus: focus))
}

fn show(trial: Replay) {
  pairs = trial.outcomes.map(each => "{each.suggestion.first} and {each.suggestion.second}")
  Console.print("{pairs.join(", ")}: {trial.confirmed_count()} confirmed")
}
