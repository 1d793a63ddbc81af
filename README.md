# bridges

This Stet package finds topics that were never studied together, but are joined by many shared intermediate topics. If some papers link fish oil to blood viscosity, and others link blood viscosity to Raynaud's disease, then viscosity is a *bridge* between the two. The package ranks such pairs, cites the papers on both sides of each bridge, and can replay an earlier year to see which suggestions came true.

To work on the package itself, read [CONTRIBUTING.md](CONTRIBUTING.md).

## Use it
Add it to your project with `stet add PATH_TO_THIS_FOLDER lit/bridges`. Put this in src/main.stet, and `stet run src/main.stet` prints the lines below it.

```stet
import time { Date }
import lit/bridges { Index, Paper }

fn paper(id: Str, year: Int, terms: List<Text>) -> Paper {
  Paper { id, date: Date.of(year, 12, 31) else panic("not a year"), terms }
}

fn main() {
  papers = [
    paper("p1", 1979, ["fish oil", "platelets"]),
    paper("p2", 1981, ["fish oil", "viscosity"]),
    paper("p3", 1983, ["raynaud", "platelets", "viscosity"]),
    paper("p4", 1989, ["raynaud", "fish oil"]),
  ]

  index = Index.of(papers, Date { year: 1985, month: 12, day: 31 })
  for pair in index.suggest("raynaud") {
    for bridge in pair.bridges {
      cited = "{bridge.with_first.citations[0].id} and {bridge.with_second.citations[0].id}"
      Console.print("{pair.second}, via {bridge.term}: see {cited}")
    }
  }

  for outcome in bridges.replay_term(papers, 1985, "raynaud").outcomes {
    if outcome.confirmed_by is some(citation) { Console.print("confirmed by {citation}") }
  }
}
```
```text
fish oil, via viscosity: see p3 and p2
fish oil, via platelets: see p3 and p1
confirmed by p4 (1989-12-31)
```

Your first `stet release` proves the package's claims again, which takes about two minutes. Commit the proofs/found/ that it writes. For a longer example that reads CSV, run `stet build demo/main.stet -o tmp/demo && tmp/demo Migraine` in this folder.

| Call | What it does |
|-|-|
| `Index.of(papers, cutoff)` | Indexes the papers that are dated on or before the cutoff. |
| `Builder(cutoff)`, `add(paper)`, `finish()` | Does the same a paper at a time, if they don't fit in a list. |
| `index.suggest(term, options)` | Ranks the terms that never shared a paper with this one. |
| `index.suggest_pairs(options)` | Ranks all the pairs that never shared a paper. |
| `index.bridges_between(a, b, options)` | Lists the bridges between any two terms. |
| `index.with_focus(focus)` | Returns an index on which those three calls keep to a focus. |
| `index.papers_together(a, b)`, `terms()`, `paper_count()`, `cutoff()` | Say what was indexed. |
| `replay_term(papers, year, term, options, focus)`, `replay_pairs(papers, year, options, focus)` | Suggest from the papers up to the end of a year, and find the first later paper that has each pair. |
| `Replay(index, suggestions)`, `observe(paper)` | Look for those later papers one at a time, and keep the answers in `outcomes`. Any list of suggestions will do, but one from another cutoff fails with `WrongCutoff`. |

You can leave out `options` and a replay's `focus`. The defaults are `Options { max_suggestions: 20, min_bridges: 2, max_bridges: 10, max_citations: 3 }`. The last two only limit how many bridges and papers are listed.

A pair's score is the sum of the weights of all its bridges. A bridge weighs 1000 × log2((all papers + 1) / papers with that term), rounded up. So a term on one paper in a thousand is worth about 10,000, and one on half of them about 1,000.

## Focus a search
In a large literature, nearly every term shares a paper with every popular one by accident, so most searches give much the same answer. A `Focus` narrows them.

| Setting | Default | What it does |
|-|-|-|
| `min_papers` | 1 | Each side of a bridge needs this many papers. |
| `min_strength` | 0 | Each side must be this common, as a percentage of chance: 100 × the side's papers × all papers ≥ `min_strength` × the papers with one term × the papers with the other. |
| `ignored` | `[]` | These terms are never a bridge and never suggested, even if they're wanted too. |
| `wanted` | `none` | Given a list, only its terms are suggested, so an empty one gives nothing. In `suggest_pairs` both terms must be on it. A bridge needn't be. |

Start from `index.with_focus(Focus { min_papers: 3, min_strength: 200, ignored: ["Humans", "Rats"] })`, and keep the result for all your questions. The terms to ignore are those that say who was studied, and they're near the front of `index.terms()`. If you get too few suggestions, lower `min_papers`. If they're too general, raise `min_strength`.

A bridge that's dropped is gone from a pair's score, count and list before any limit applies. Weights still come from all the papers, one shared paper still rules a pair out, and one new paper still confirms it. The lists may have terms that the index lacks. A new focus replaces any earlier one, and the first index stays as it was.

## Pass on retractions
A paper whose `retracts` isn't blank is a *notice*, as in `Paper { id: "r1", date, terms: [], retracts: "p2" }`. Supply it like any other paper, before or after the one that it retracts.

Neither a notice nor a retracted paper is cited or counted on the side of a bridge, and a bridge with no papers left on a side is gone. Otherwise both are papers like any other. They count toward weights, `papers_together` and the other totals, they rule out the pairs whose terms they have, and a later one can confirm a pair.

A notice may be dated before its paper, or name an id that you never supply. Retracting a notice doesn't undo it. One that's refused, or dated after the cutoff, retracts nothing.

## How far to trust a replay
- **Only a new record confirms a pair.** Databases send old papers again with new tags and dates, so a replay passes over a later record whose id is blank or in the index. An old paper under another id still counts.
- **A retraction only counts from its notice's date.** A replay of 1985 can cite a paper that was retracted in 1990.
- **Every paper needs a whole date.** If you only know the year, use its last day, so that the paper is never indexed before it was published.
- **A paper's date is trusted for all of its terms.** If an old paper was tagged with a term that was coined later, a replay knows more than a reader could have at the time.

## Speed
All these times are from four cores of an AMD EPYC. The table is for 3 million made-up papers shaped like MEDLINE, with 5 to 20 of 30,000 terms each. That run peaks at about 3.5 GB, most of which is the caller's list of papers. To repeat it, run `stet build bench/load.stet -o tmp/load && tmp/load`.

| Job | Time |
|-|-|
| `Index.of`, for the 2.3 million papers up to 2009 | 0.4 s |
| `suggest`, for 1,000 terms | 0.3 s |
| `suggest_pairs`, for the best 1,000 | 0.05 s |
| `with_focus`, with the settings above and 300 ignored terms | 0.8 s |
| `suggest`, for 1,000 terms under that focus | 0.8 s |
| One replay with no focus, including its indexing | 0.2 to 0.3 s |

A `Builder` uses one core until `finish`, so pass a list if your papers fit in one. These shapes of input are slow:
- **Many large papers that overlap at random, among very many terms,** slow `suggest_pairs` down. It takes 50 s for twenty papers of 5,000 terms among 800,000.
- **Very many terms** do too. With 900,000 it takes 6 s, or 20 s under a focus that has a `min_strength` and no `min_papers`.
- **Terms that are all about equally common** leave few pairs to rule out, so it takes 7 s for 70,000.
- **Very large papers** take time and memory in the square of their terms, to index or to focus. Indexing 300 papers of 10,000 terms takes 3 s.
- **Very many suggestions** each have their citations found afresh, so 10,000 for a term on half a million papers take 18 s.

## What's proved and what's tested
**These are proved** for any papers, options and focus. literature.stet and proved.stet have the exact words.
- Papers after the cutoff change no index, no suggestion and no refusal. A replay suggests what that year's index would, or fails as it would.
- A suggested pair never shared an indexed paper, even a retracted one or a notice.
- Suggestions come once each, from the highest score down. Each has its true score and number of bridges, and lists its heaviest. A pair that qualifies is only left out of a full list of pairs that score at least as much.
- Each side of a listed bridge counts the indexed papers that have both of its terms, other than retracted ones and notices. It cites the earliest of them, with the id, title and date that you supplied. Those counts, and which terms are bridges, don't depend on the order of the papers.
- Every bridge and every suggested term meets the focus. The default focus drops nothing, and no focus changes the terms, their order or their weights.
- A replay cites the earliest later paper that it was given with both terms and a new id, in whatever order they come. Its cutoff is that of its index and of each suggestion, and starting one fails just when those differ.
- The SIMD intersections give just what a plain merge does, and so do lists that are stored as bits.
- A paper up to the cutoff is refused just when it has a blank id, a repeated id or a blank term, as long as there are at most 2^32 papers and 2^32 tags. A refusal leaves a `Builder` as it was. A question only fails for a term that no indexed paper has.
- `paper_count` and `papers_together` count the indexed papers, and `terms` has each of their terms once.

The proofs are about the papers that were accepted, so one that a `Builder` refused rules out no pair. If you start a `Replay` yourself, it's up to you to pass that index's own suggestions. The proofs assume that Stet's libraries are right, and that several cores give the same result as one.

**One rule is checked whenever an index is built,** with a panic if it fails. Every term weighs something, and a commoner one never weighs more than a rarer one.

**These are only tested.** The tests compare answers with those of a slow model on random papers, and check a run on a million made-up ones.
- A weight is the logarithm given above.
- Whole answers are the same in whatever order the papers arrive, down to the order of equal scores. The exception is two records with one id, of which a `Builder` keeps the first that it accepts.
- `Index.of` builds the very same index as a `Builder`, and a refusal names the right paper and reason.
- A term that's asked about by name gets the same answer whichever of a focus's lists it's on, and `confirmed_count` counts the confirmed outcomes.
- No call panics or runs forever. Sample inputs with a few large papers, many tied pairs or long later papers each take under 10 s.
- A program that adds the package can be released.
