// Replays 1985 for one term, which is Raynaud Disease unless you pass another. The papers in
// papers.csv are invented, after Don Swanson's discovery of the link to fish oil.
import bridges { Evidence, Options, Outcome, Paper }
import csv { Csv }
import time { Date }

const sample: Str = embed "papers.csv"
const year = 1985

data Row { id: Text, date: Date, title: Text, terms: Text }

Row is Csv

fn main() {
  term = Env.args().first() else "Raynaud Disease"
  papers = csv.decode<Row>(sample, ',').map(row => Paper {
    id: row.id,
    title: row.title,
    date: row.date,
    terms: row.terms.split(';').map(name => copy name),
  })

  options = Options { max_suggestions: 3, max_bridges: 3, max_citations: 1 }
  replay = bridges.replay_term(papers, year, "{term}", options)
  Console.print("Never studied with {term} by {replay.cutoff}:")
  for outcome in replay.outcomes { print_outcome(outcome) }
  Console.print("\nLater papers confirmed {replay.confirmed_count()} of {replay.outcomes.size}.")
}

fn print_outcome(outcome: Outcome) {
  pair = outcome.suggestion
  Console.print("\n{pair.second}: score {pair.score}, from {pair.bridge_count} bridges")
  for bridge in pair.bridges {
    Console.print("  via {bridge.term} ({bridge.weight})")
    print_citations(bridge.with_first)
    print_citations(bridge.with_second)
  }

  if outcome.confirmed_by is some(citation) { Console.print("  confirmed by {citation}") }
}

fn print_citations(side: Evidence) {
  for citation in side.citations { Console.print("    {citation}") }
}
