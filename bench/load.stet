// Times a whole study of a literature like MEDLINE, through the package's public calls. Each line
// ends with a checksum of the answers, so that two builds can be compared. Its arguments are the
// numbers of papers and of notices.
import fnv
import time { Date }
import ../bridges { Focus, Index, Options, Paper, Replay, Suggestion }
import ./medline

const asked_terms = 1000

fn main() {
  paper_count = Size.of(Env.args().first()?.to_int() else 3_000_000) else 0
  notice_count = Size.of(Env.args().get(1)?.to_int() else 0) else 0
  start = Clock.monotonic()
  var papers = medline.literature(paper_count)
  papers.append(medline.notices(papers, notice_count))
  report(Clock.monotonic() - start, "made {paper_count} papers and {notice_count} notices")
  report(study(papers), "in the package")
}

// Returns the time that the package's calls took.
fn study(papers: [Paper]) -> Duration {
  var watch = Watch {}
  index = watch.time(() => Index.of(papers, Date { year: 2009, month: 12, day: 31 }))
  watch.lap("indexed {index.paper_count()} papers")

  terms = index.terms()
  pairs = search(edit watch, index)
  min_bridges = pairs.map(pair => pair.bridge_count).sorted().last_items(40).first() else 1
  few = watch.time(() => index.suggest_pairs(Options { max_suggestions: 1000, min_bridges }))
  watch.note(few)
  watch.lap("{few.size} pairs with {min_bridges} bridges")

  for year in [1985, 1995, 2005] {
    watch.note_replay(watch.time(() => bridges.replay_pairs(papers, year)))
    watch.lap("replayed {year} for the best pairs")

    watch.note_replay(watch.time(() => bridges.replay_term(papers, year, terms[terms.size / 20])))
    watch.lap("replayed {year} for one term")
  }

  firm = Focus {
    min_papers: 3,
    min_strength: 200,
    ignored: terms.first_items(6) + spread(terms, 300),
  }

  narrow = Focus { ..firm, wanted: spread(terms.reversed(), 5000) }
  for (focus, name) in [(narrow, "5000 wanted terms"), (firm, "no wanted list")] {
    focused = watch.time(() => index.with_focus(focus))
    watch.lap("focused, with {name}")
    _ = search(edit watch, focused)
  }

  watch.note_replay(watch.time(() => bridges.replay_pairs(papers, 2005, focus: narrow)))
  watch.lap("replayed 2005 under a focus")
  watch.total
}

// Asks about terms from common to rare, and then for the best pairs, which it returns.
fn search(edit watch: Watch, index: Index) -> List<Suggestion> {
  for term in spread(index.terms(), asked_terms) {
    watch.note(watch.time(() => index.suggest(term)))
  }

  watch.lap("suggestions for {asked_terms} terms")

  pairs = watch.time(() => index.suggest_pairs(Options { max_suggestions: 1000 }))
  watch.note(pairs)
  watch.lap("{pairs.size} best pairs")
  pairs
}

fn spread(terms: [Text], count: Size) -> List<Text> {
  List.filled_by(count, k => terms[k * terms.size / count])
}

type Watch { total: Duration = 0s, since_lap: Duration = 0s, checksum: u64 = 0 }

fn Watch.time<T, E>(edit self, call: fn() -> T fails E) -> T fails E {
  start = Clock.monotonic()
  answer = call()
  @since_lap += Clock.monotonic() - start
  answer
}

fn Watch.note(edit self, found: [Suggestion]) { @checksum = fnv.hash_64("{@checksum} {found}") }

fn Watch.note_replay(edit self, replay: Replay) {
  @checksum = fnv.hash_64("{@checksum} {replay.outcomes}")
}

fn Watch.lap(edit self, what: Str) {
  report(@since_lap, "{what.pad_end(36)} {@checksum.hex(16)}")
  @total += replace(edit @since_lap, 0s)
}

fn report(took: Duration, what: Str) {
  Console.print("{(1000.0 * took.float_seconds()).to_fixed(1).pad_start(10)} ms  {what}")
}
