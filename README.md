# bridges

A Stet package that finds topics that were never studied together, but are joined by many shared intermediate topics. If some papers tie fish oil to blood viscosity, and others tie blood viscosity to Raynaud's disease, then viscosity is a *bridge* between the two. The package ranks such pairs, cites the papers on both sides of each bridge, and can replay an earlier year to see which suggestions came true.

## Use it
Add it to your project with `stet add PATH_TO_THIS_FOLDER lit/bridges`. Your first `stet release` proves the package's claims again, which takes about two minutes on four cores. Commit the proofs/found/ that it writes.

```stet
import time { Date }
import lit/bridges { Index, Paper }

fn paper(id: Str, year: Int, terms: List<Text>) -> Paper {
  Paper { id, date: Date.of(year, 12, 31) else panic("not a year"), terms }
}

fn main() {
  papers = [
    paper("p1", 1979, ["fish oil", "platelets"]),
    paper("p2", 1981, ["fish oil", "viscosity"]),
    paper("p3", 1983, ["raynaud", "platelets", "viscosity"]),
    paper("p4", 1989, ["raynaud", "fish oil"]),
  ]

  index = Index.of(papers, Date { year: 1985, month: 12, day: 31 })
  for pair in index.suggest("raynaud") {
    for bridge in pair.bridges {
      cited = "{bridge.with_first.citations[0].id} and {bridge.with_second.citations[0].id}"
      Console.print("{pair.second}, via {bridge.term}: see {cited}")
    }
  }

  for outcome in bridges.replay_term(papers, 1985, "raynaud").outcomes {
    if outcome.confirmed_by is some(citation) { Console.print("confirmed by {citation}") }
  }
}
```
```text
fish oil, via viscosity: see p3 and p2
fish oil, via platelets: see p3 and p1
confirmed by p4 (1989-12-31)
```

demo/main.stet is a longer example, which reads its papers from CSV. Build and run it with `stet build demo/main.stet -o tmp/demo && tmp/demo Migraine`.

| Call | What it does |
|-|-|
| `Index.of(papers, cutoff)` | Indexes the papers that are dated on or before the cutoff. |
| `Builder(cutoff)`, `add(paper)`, `finish()` | Does the same a paper at a time, for a database that's too large for a list. |
| `index.suggest(term, options)` | Ranks the terms that never shared a paper with this one. |
| `index.suggest_pairs(options)` | Ranks all the pairs that never shared a paper. |
| `index.bridges_between(a, b, options)` | Lists the bridges between any two terms. |
| `index.with_focus(focus)` | Returns an index of the same papers, on which those three calls keep to a [focus](#focus-a-search). |
| `index.papers_together(a, b)` | Counts the papers that have both terms, even [retracted](#pass-on-retractions) ones. |
| `index.terms()`, `paper_count()`, `cutoff()` | Say what was indexed. |
| `replay_term(papers, year, term, options, focus)`, `replay_pairs(papers, year, options, focus)` | Suggest from the papers up to the end of a year, and find the first later paper that has each pair. |
| `Replay(index, suggestions)`, `observe(paper)` | Looks for those later papers one at a time. The answers are in `outcomes`. You may drop, reorder or combine suggestions first. Each carries its `cutoff`, and the first that differs from the index's is refused with `WrongCutoff`, which gives both dates. |

`options` and a replay's `focus` can be left out. The default options are `Options { max_suggestions: 20, min_bridges: 2, max_bridges: 10, max_citations: 3 }`. The last two limit how many bridges are listed for a pair, and how many papers are cited on each side of one.

A pair's score is the sum of the weights of all its bridges. A bridge weighs 1000 × log2((all papers + 1) / papers with that term), rounded up. So a term on one paper in a thousand is worth about 10,000, one on half of them about 1,000, and one on all of them next to nothing.

## Focus a search
In a large literature, nearly every term has met every popular one by accident, so most searches give much the same answer. A `Focus` counts only firm ties, and only the terms that you care about.

```stet
import lit/bridges { Focus, Index, Paper }

fn study(index: Index, papers: [Paper], drugs: List<Text>) {
  focus = Focus { min_papers: 3, min_strength: 200, ignored: ["Humans", "Rats"], wanted: drugs }

  focused = index.with_focus(focus)  // Do this once, and ask as often as you like.
  for pair in focused.suggest("Raynaud Disease") { Console.print("{pair.second}: {pair.score}") }

  trial = bridges.replay_term(papers, 1985, "Raynaud Disease", focus: focus)
  Console.print("{trial.confirmed_count()} came true")
}
```

| Setting | Default | What it does |
|-|-|-|
| `min_papers` | 1 | Each side of a bridge needs this many papers. |
| `min_strength` | 0 | Each side must be this common, as a percentage of chance: 100 × the side's papers × all papers ≥ `min_strength` × the papers with one × the papers with the other. |
| `ignored` | `[]` | These terms are never a bridge and never suggested, even if they're wanted too. |
| `wanted` | `none` | Given a list, only its terms are suggested, so an empty one gives nothing. In `suggest_pairs` both terms must be on it. A bridge needn't be, so `bridges_between` takes no notice of it. |

**Start from `min_papers: 3` and `min_strength: 200`,** and ignore the tags that say who was studied, such as Humans, Animals, Male and Female. The front of `index.terms()` is the place to look for those. Set both numbers, since one paper makes a very strong tie between two rare terms, and three are no surprise between two common ones. If a rare term or a small literature gets too few suggestions, lower `min_papers` to 2 or 1. If the suggestions are still too general, raise `min_strength`.

A bridge that's dropped is gone from a pair's score, count and list before any limit applies. Weights still come from all the papers, one shared paper still rules a pair out, and one new paper still confirms it. A term that you ask about by name may be on either list, and the lists may have terms that the index lacks.

`with_focus` leaves the first index as it was. On an index that has a focus already, it replaces that focus.

## Pass on retractions
A paper that names another's id in `retracts` is a *notice*. Supply it like any other paper, in a list or to a `Builder`, before or after the paper that it retracts.

```stet
import time { Date }
import lit/bridges { Index, Paper }

fn without_p2(papers: [Paper], cutoff: Date) -> Index {
  notice = Paper { id: "r1", date: Date { year: 1984, month: 6, day: 1 }, terms: [], retracts: "p2" }
  Index.of(papers + [notice], cutoff)
}
```

Neither a retracted paper nor a notice supports a bridge. Neither is cited on a side or counted among its papers, including for a focus's `min_papers` and `min_strength`. If a side has no papers left, the bridge is gone from the pair's score, count and list before any limit applies.

Otherwise both are papers like any other. They count toward weights, the order of terms, `paper_count`, `papers_together`, and each term's papers and the total in a strength. Either one still rules out a pair whose terms it has, and a later one can confirm a pair.

A blank `retracts`, which is the default, names no paper, and other ids are compared as they're spelled. A notice may be dated before its paper, or name an id that you never supply or that another notice names. Retracting a notice doesn't undo it. One that's refused, or dated after the cutoff, retracts nothing.

## How far to trust a replay
- **Only a new record confirms a pair.** Databases send old papers again, with new tags and the date of the revision. So a replay passes over a later record whose id is blank or is that of a paper in the index. Ids are compared as they're spelled, so an old paper under another id still counts.
- **A retraction only counts from its notice's date.** Later papers never influence a replay, so one of 1985 can cite a paper that was retracted in 1990.
- **Every paper needs a whole date.** If you only know the year, use its last day. An earlier one could let the paper into an index before it was published.
- **A paper's date is trusted for all of its terms.** If the database tagged an old paper with a term that was coined later, the package can't see that, and a replay knows more than a reader could have at the time.

## Speed
Each term has a sorted list of its papers and one of its neighbors. Lists are intersected eight numbers against eight with SIMD, or by searching if one is far longer. A dense list of neighbors is stored as bits, which give the bounds that rule out most pairs before any is scored, without changing the ranking. Terms that have the same large papers are searched as one crowd.

`Index.of`, `with_focus`, the replays and the suggestions use all cores. A `Builder` uses one until `finish`, so pass a list if your papers fit in one.

These times are for 3 million made-up papers shaped like MEDLINE, with 5 to 20 of 30,000 terms each, on four cores of a Xeon. To measure your own, run `stet build bench/load.stet -o tmp/load && tmp/load`.

| | Time |
|-|-|
| `Index.of`, for the 2.3 million papers up to 2009 | 0.5 s |
| `suggest`, for 1,000 terms from common to rare | 0.45 s |
| `suggest_pairs`, for the best 1,000 | 0.08 s |
| The same, with a `min_bridges` that only 40 pairs meet | 0.02 s |
| One replay, from 1985 to 2005 | 0.25 to 0.47 s |

The peak memory is 3.0 GB, of which the caller's list of papers is 2.4 GB. Memory also grows with the number of pairs that share a paper, so a paper with n terms can cost up to 16n² bytes.

These are for the same index under a focus with `min_papers` 3, `min_strength` 200 and 300 ignored terms, on four cores of an EPYC.

| | 5,000 wanted terms | No wanted list |
|-|-|-|
| `with_focus` | 0.85 s | 0.9 s |
| `suggest`, for 1,000 terms | 0.6 s | 0.95 s |
| `suggest_pairs`, for the best 1,000 | 0.1 s | 0.3 s |
| In all | 1.6 s | 2.2 s |

A replay of a list takes longer by what `with_focus` does. Nearly all of that goes on counting the papers that each pair shares, which raises the peak memory by 0.35 GB. A focus that only has lists needs no counts, and takes under 0.1 s. With 30 million papers, `with_focus` takes 15 s, and raises the peak by 0.8 GB. A looser focus can be slower to search: with just one of the four settings, 1,000 terms took from 0.6 to 8 s.

5,000 notices among the 3 million papers add about 0.1 s to `Index.of` or to a replay of a list, and 20 MB to the peak. To try that, run `tmp/load 3000000 5000`. With a million notices, `Index.of` takes 1.2 s. 3,000 notices for papers of 1,000 terms add 0.6 s. The field `retracts` makes the caller's list about 75 MB larger than it was in the tables above, and `Index.of` about 0.03 s slower.

An index keeps its ids and shares them with its replays, so starting a `Replay` costs no more for a large one. A later record's id is only looked up if it has a suggestion's terms. If 1.5 million old papers all come back with such terms, a list's replay takes about 0.5 s, and observing all 3 million takes 1 s and not 0.3 s.

A few papers with thousands of terms, many tied pairs, and later papers that are long or repeat their terms all take seconds. These times include indexing.

| | Time |
|-|-|
| The best pairs, with one paper of 3,000 terms among 700,000 | 0.5 s |
| The same, for 200 papers of 1,000 genes each | 2 s |
| The same, for two overlapping screens of 12,000 genes | 0.7 s |
| The same, for 20,000 drugs that share 200 assays | 0.1 s |
| A replay of 10,000 pairs against 1,000 screens of 10,000 genes | 1.3 s |
| `Index.of`, with 300 such screens, whether or not they're retracted | 3 s |

**These shapes are still slow.**
- **Many large papers that overlap at random, among very many terms.** `suggest_pairs` takes 1 s for six papers of 5,000 terms among 700,000, but 35 s for twenty, and over three minutes for 300 papers of 1,000. `suggest` for one term isn't affected.
- **Very many terms.** With 900,000, most of them rare keywords, `suggest_pairs` takes about 5 s. Under a focus with a `min_strength` but a `min_papers` of 1, it can take ten times as long.
- **Terms that are all about equally common.** Few pairs can be ruled out, and the time of `suggest_pairs` grows with the square of their number, to 2 to 4 s for 70,000.
- **Very large papers.** Indexing a paper takes time in the square of its terms, and so does `with_focus` with a `min_papers` or a `min_strength`. One of 20,000 terms takes about 1 s to index, and the 300 screens 3 s more to focus.
- **Very many suggestions.** Each one's citations are found afresh, so 100,000 for a term on half a million papers take 11 s.

bench/main.stet times a `Builder`, and the intersections against a plain merge. With `30000000 30000` as its arguments, it takes 39 s to make and add 30 million papers and 3 s to `finish`, in 4.6 GB. For two lists of 4,000, counting what they share is 10 times as fast as the merge, and listing it 4 times.

## What's proved, checked and tested
**Proved** for any papers, options and focus, and for a list, a `Builder` or a replay alike. literature.stet has the exact words, and proved.stet has the rules that compare two calls.
- **Later papers change nothing.** Adding, dropping or changing papers after the cutoff changes no index, no suggestion of a replay and no refusal. A `Builder` ignores such a paper, and never refuses it.
- **A replay suggests what that year's index would.** Under the same focus, `replay_term` and `replay_pairs` give the same suggestions as `Index.of`, or the same failure.
- **A suggested pair never shared an indexed paper,** even a retracted one or a notice, whatever the focus.
- **A focus is kept.** No bridge is an ignored term, and both of its sides have the least papers and strength. Only terms that the focus allows are suggested. The default focus drops nothing, and no focus changes the terms, their order or their weights.
- **Citations are real.** Each side of a listed bridge counts the indexed papers that have both of its terms, other than retracted ones and notices. It cites the earliest of them, with the id, title and date that you supplied.
- **No bridge rests on a paper that was retracted by the cutoff,** or on a notice. If a side has only such papers, the bridge is neither counted nor listed. Whether a term is a bridge, and how many papers its sides have, don't depend on the order in which papers and notices arrive.
- **No better pair is left out.** Suggestions come once each, from the highest score down. Each has its true score and number of bridges under the focus, and lists its heaviest bridges. A pair that qualifies is only missing if the list is full of pairs that score at least as much.
- **The SIMD intersections equal a plain merge,** in counts, items and weights. Lists that are stored as bits give the same answers.
- **A replay finds the first confirming paper,** in whatever order the later papers come. That's the earliest one after the cutoff that has both terms, and whose id is neither blank nor in the index. It may be retracted or a notice. `observe` picks from the papers that you've shown it, and never changes a suggestion.
- **A replay has one cutoff,** which is that of its index and of each of its suggestions. Starting one fails just when a suggestion has another, and the error gives the first such date.
- **Only bad input is refused.** `Index.of` and `Builder.add` fail just when a paper up to the cutoff has a blank id, a repeated id or a blank term, as long as there are at most 2^32 papers and 2^32 tags in all. A refused paper leaves a `Builder` as it was. `suggest`, `bridges_between` and `papers_together` only fail for a term that no indexed paper has.
- **The counts are true.** `paper_count` and `papers_together` count the indexed papers, and `terms` has every term of theirs, once each.

**Where the proofs stop**
- They're about the indexed papers, which are those up to the cutoff that weren't refused. If you carry on after a `Builder` refuses a paper, that paper rules out no pair and retracts nothing.
- If you start a `Replay` yourself, only the cutoffs are compared. It's up to you to pass suggestions that came from that index.
- They take each term's weight from the index. That it's the logarithm given above, and so that a common bridge really is discounted, is only tested.
- They're about calls that end with an answer or a refusal. That no call panics or runs forever is only tested.
- They assume that Stet's own libraries are right, and that work on several cores gives the same result as on one.

**Checked whenever an index is built,** with a panic if it fails
- Every term weighs something, and a commoner one never weighs more than a rarer one. The proof of the ranking relies on this check.

**Only tested**
- Whole answers are the same in whatever order papers and notices arrive, down to their citations and the order of `terms`, which settles equal scores. The exception is two records by the cutoff that share an id: a `Builder` keeps the first that it accepts, and refuses the other.
- `Index.of` builds the very same index as a `Builder`. A refusal names the right paper and reason.
- `confirmed_count` is the number of outcomes that have a confirmation.
- Terms, weights, scores, rankings, citations and confirmations equal those of a slow model that works straight from the papers, with and without a focus or notices.
- A term that's asked about by name gets the very same answer whichever of a focus's lists it's on.
- A few common tags don't make a ranking try every pair. A replay doesn't try every suggestion on every paper, or every indexed id on a later one.
- No time is proved. test/shapes.stet gives large papers, ties, repeated terms and retracted screens 10 s each, and slow/drawn_shapes.stet draws more of those kinds.
- A program that adds the package can be released. slow/release.sh tries three, so run it after any change to the package's code or proofs. The proofs passing here doesn't show that they will for a caller.
- On a million papers and real threads, test/large.stet checks suggestions and citations against the papers that were supplied, and the work on all cores against that of a paper at a time. It then sends every indexed paper again, with a suggestion's terms, and checks that no outcome changes. It also tries several focuses on one index at once, and checks one's bridges against the papers. Last, it retracts thousands of papers, with the notices first and then last, and checks the bridges that are left.
