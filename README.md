# bridges

A Stet package that finds topics that were never studied together, but are joined by many shared intermediate topics. If some papers tie fish oil to blood viscosity, and others tie blood viscosity to Raynaud's disease, then viscosity is a *bridge* between the two. The package ranks such pairs, cites the papers on both sides of each bridge, and can replay an earlier year to see which suggestions came true.

## Use it
Add it to your project with `stet add PATH_TO_THIS_FOLDER lit/bridges`.

```stet
import time { Date }
import lit/bridges { Index, Paper }

fn paper(id: Str, year: Int, terms: List<Text>) -> Paper {
  Paper { id, date: Date.of(year, 12, 31) else panic("not a year"), terms }
}

fn main() {
  papers = [
    paper("p1", 1979, ["fish oil", "platelets"]),
    paper("p2", 1981, ["fish oil", "viscosity"]),
    paper("p3", 1983, ["raynaud", "platelets", "viscosity"]),
    paper("p4", 1989, ["raynaud", "fish oil"]),
  ]

  index = Index.of(papers, Date { year: 1985, month: 12, day: 31 })
  for pair in index.suggest("raynaud") {
    for bridge in pair.bridges {
      cited = "{bridge.with_first.citations[0].id} and {bridge.with_second.citations[0].id}"
      Console.print("{pair.second}, via {bridge.term}: see {cited}")
    }
  }

  for outcome in bridges.replay_term(papers, 1985, "raynaud").outcomes {
    if outcome.confirmed_by is some(citation) { Console.print("confirmed by {citation}") }
  }
}
```
```text
fish oil, via viscosity: see p3 and p2
fish oil, via platelets: see p3 and p1
confirmed by p4 (1989-12-31)
```

demo/main.stet is a longer example, which reads its papers from CSV. Build and run it with `stet build demo/main.stet -o tmp/demo && tmp/demo Migraine`.

| Call | What it does |
|-|-|
| `Index.of(papers, cutoff)` | Indexes the papers that are dated on or before the cutoff. |
| `Builder(cutoff)`, `add(paper)`, `finish()` | Does the same a paper at a time, for a database that's too large for a list. |
| `index.suggest(term, options)` | Ranks the terms that never shared a paper with this one. |
| `index.suggest_pairs(options)` | Ranks all the pairs that never shared a paper. |
| `index.bridges_between(a, b, options)` | Lists the bridges between any two terms. |
| `index.papers_together(a, b)` | Counts the papers that have both terms. |
| `index.terms()`, `paper_count()`, `cutoff()` | Say what was indexed. |
| `replay_term(papers, year, term, options)`, `replay_pairs(papers, year, options)` | Suggest from the papers up to the end of a year, and find the first later paper that has each pair. |
| `Replay(index, suggestions)`, `observe(paper)` | Looks for those later papers one at a time. The answers are in `outcomes`. You may drop, reorder or combine suggestions first. Each carries its `cutoff`, and the first that differs from the index's is refused with `WrongCutoff`, which gives both dates. |

`options` can be left out. Its defaults are `Options { max_suggestions: 20, min_bridges: 2, max_bridges: 10, max_citations: 3 }`. The last two limit how many bridges are listed for a pair, and how many papers are cited on each side of one.

A pair's score is the sum of the weights of all its bridges. A bridge weighs 1000 × log2((all papers + 1) / papers with that term), rounded up. So a term on one paper in a thousand is worth about 10,000, one on half of them about 1,000, and one on all of them next to nothing.

## How far to trust a replay
- **Only a new record confirms a pair.** Databases send old papers again, with new tags and the date of the revision. So a replay passes over a later record whose id is blank or is that of a paper in the index. Ids are compared as they're spelled, so an old paper under another id still counts.
- **Every paper needs a whole date.** If you only know the year, use its last day. An earlier one could let the paper into an index before it was published.
- **A paper's date is trusted for all of its terms.** If the database tagged an old paper with a term that was coined later, the package can't see that, and a replay knows more than a reader could have at the time.

## Speed
Each term has a sorted list of its papers and one of its neighbors. Lists are intersected eight numbers against eight with SIMD, or by searching if one is far longer. A dense list of neighbors is stored as bits, which give the bounds that rule out most pairs before any is scored, without changing the ranking.

`Index.of`, the replays and the suggestions use all cores. A `Builder` uses one until `finish`, so pass a list if your papers fit in one.

These times are for 3 million made-up papers shaped like MEDLINE, with 5 to 20 of 30,000 terms each, on four cores of a Xeon. To measure your own, run `stet build bench/load.stet -o tmp/load && tmp/load`.

| | Time |
|-|-|
| `Index.of`, for the 2.3 million papers up to 2009 | 0.5 s |
| `suggest`, for 1,000 terms from common to rare | 0.45 s |
| `suggest_pairs`, for the best 1,000 | 0.08 s |
| The same, with a `min_bridges` that only 40 pairs meet | 0.02 s |
| One replay, from 1985 to 2005 | 0.25 to 0.47 s |

The peak memory is 3.0 GB, of which the caller's list of papers is 2.4 GB. Memory also grows with the number of pairs that share a paper, so a paper with n terms can cost up to 16n² bytes.

An index keeps its ids and shares them with its replays, so starting a `Replay` costs no more for a large one. A later record's id is only looked up if it has a suggestion's terms. If 1.5 million old papers all come back with such terms, a list's replay takes about 0.5 s, and observing all 3 million takes 1 s and not 0.3 s.

Other shapes take longer. If all the terms are about equally common, few pairs can be ruled out, and the time of `suggest_pairs` grows with the square of their number, to 2 to 4 s for 70,000. With 900,000 terms, most of them rare keywords, it takes about 5 s. Each suggestion's citations are found afresh, so 100,000 suggestions for a term on half a million papers take 11 s.

bench/main.stet times a `Builder`, and the intersections against a plain merge. With `30000000 30000` as its arguments, it takes 39 s to make and add 30 million papers and 3 s to `finish`, in 4.6 GB. For two lists of 4,000, counting what they share is 10 times as fast as the merge, and listing it 4 times.

## What's proved, checked and tested
**Proved** for any papers and options, from the supplied papers to the answer. literature.stet has the exact words, and proved.stet has the rules that compare two calls.
- **Later papers change nothing.** Two lists that have the same papers up to the cutoff, in the same order, give the same `Index.of`, the same suggestions from `replay_term` and `replay_pairs`, and the same refusal. A later paper never changes a `Builder`, and is never refused by one. No index holds a citation that's dated after its cutoff.
- **A replay suggests exactly what that year's `Index.of` would,** and fails where that would, with the same failure.
- **A suggested pair never shared a paper** by the cutoff, whether it comes from `Index.of`, a `Builder` or a replay.
- **Citations are real.** Each side of a listed bridge counts the supplied papers up to the cutoff that have both of its terms, and cites the earliest of them, with the id, title and date that were supplied.
- **No better pair is left out.** Each suggestion has its true number of bridges and their total weight, is listed once and in order of score, and lists its heaviest bridges. A pair that qualifies is only missing from a full list of pairs that score at least as much. This covers every bound and early stop.
- **The vector intersections equal a plain merge,** in counts, items and weights, and every caller passes them ascending lists. Lists that are stored as bits give the same answers.
- **A replay finds the first confirming paper:** the earliest after the cutoff that has both terms and an id that's neither blank nor in the index, or none if there's none. `observe` keeps the earliest such paper that it has seen, even if it's never shown the older ones, and never changes a suggestion. The order of the later papers makes no difference.
- **A replay has one cutoff.** A suggestion carries its index's, and a replay's is that of its index and of each of its suggestions. Starting one fails just when a suggestion's differs, and names the first that does.
- **Only bad input is refused.** With up to 2^32 papers and 2^32 tags in all, `Index.of` and `Builder.add` fail just when a paper up to the cutoff has a blank id, a repeated id or a blank term. A refused paper leaves a `Builder` as it was. `suggest`, `bridges_between` and `papers_together` only fail for a term that no indexed paper has.
- `paper_count` and `papers_together` are the true counts, and `terms` has every indexed paper's terms, once each.

**Where the proofs stop**
- They're about calls that end with an answer or a refusal. That no call panics or runs forever is only tested.
- They take each term's weight from the index. That it's the logarithm given above, and so that a common bridge really is discounted, is only tested.
- They assume Stet's own libraries, and that work on several cores gives a plain loop's result.

**Checked whenever an index is built,** with a panic if it fails
- Every term weighs something, and a commoner one never weighs more than a rarer one. The proof of the ranking relies on this check.

**Only tested**
- The suggestions don't depend on the order in which papers arrive. That includes the order of `terms`, which settles equal scores.
- `Index.of` builds the very same index as a `Builder`, and names the same bad paper.
- Terms, weights, scores, rankings, citations and confirmations equal those of a slow model that works straight from the papers.
- Common tags alone don't make a ranking try every pair, and a replay doesn't try every suggestion on every paper, or every indexed id on a later one.
- On a million papers and real threads, test/large.stet checks suggestions and citations against the papers that were supplied, and the work on all cores against that of a paper at a time. It then sends every indexed paper again, with a suggestion's terms, and checks that no outcome changes.
