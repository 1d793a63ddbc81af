# Reviews

## 2027-01-09, second review (f0ff2fd)
I found four bugs. One stops a caller from releasing, and three are about time. I saw no wrong answer, lost paper or panic. Times are for a `stet build` on four cores, with the cutoff at the end of 2009 and the default options unless I say otherwise.

### Bug 1: a program that adds the package can't be released
- **Input.** Run `stet new ex tool`, and remove its sample code and tests. Run `stet add PATH_TO_THIS_FOLDER lit/bridges`, put README.md's first example in src/main.stet, and run `stet release`. This is with stet 20270105-b000e3838.
- **The right result** is a release in out/. SPEC.md asks for a package that other programs import, README.md says to add it this way, and a `stet build` isn't for shipping.
- **The program** builds and prints the right answer, but its release ends with `FAILED: 6 claims aren't proved`, and writes no program. All six are the package's own, so the caller has nothing to mend. They're reported at census.stet:93, bitmap.stet:53, bridges.stet:177, proofs/graph.stet:138, proofs/ties.stet:38 and proofs/ids.stet:21.
- **The same six fail** with `--fresh --thorough`, and a release still fails after `stet prove deps`, which passes. A program that only calls `Index.of([], cutoff).paper_count()` fails too, at proofs/ids.stet:21.
- **It doesn't show inside this project.** `stet prove --thorough` and `stet release` pass here, and so does a release of the same example from demo/. So the toolchain may have a part in it. I didn't try `stet publish`, or marking the package as trusted.

### Bug 2: among many terms, one paper with thousands of them makes `suggest_pairs` take minutes
This needs no ties, unlike the last review's bug. The large paper is in none of the first input's best pairs, and the second input has no pair to suggest.

| Input | Time | Nearly the same input | Time |
|-|-|-|-|
| bench/medline.stet's 3 million papers, where paper k also has `kw{k % 900000}`. One more paper, of 2000, has `gene0` to `gene4999`. | **159 s** | Without that paper, or with 3,000 genes on it | 6.5 s |
| 200 papers of 2000, one for each genome. Paper j has `Genome`, and its own 1,000 genes `o{j}g0` to `o{j}g999`. | **160 s** | 120 such papers | 8.5 s |

- **The right result** is the same answer in seconds. README.md gives about 5 s for 900,000 terms, and only warns that a large paper costs memory. The 5,000 genes have met nothing but each other, so none of them can be suggested.
- **The program** takes the times in bold. Indexing takes under 3 s, and `suggest` for a gene under 0.1 s. With `min_papers` 3 and `min_strength` 200, the first input takes 0.3 s.
- **A quicker case.** Take 700,000 papers that each have one term of their own, and two with x, m, n and y, m, n. Adding one paper of 1,000, 2,000 or 3,000 new terms gives 1, 8 or 28 s.

### Bug 3: a replay takes minutes when later papers have many terms
- **Input.** 100,000 papers of 2000 each have six random genes of 20,000. 1,000 screens, dated from 2010 to 2019, each have a random half of those genes. Call `replay_pairs` for 2009 with `max_suggestions: 10000`.
- **The right result** takes a second or two. Even trying every suggestion on every screen is only 10 million checks, and README.md says that a replay does less than that. The same number of later tags, on 500,000 papers of 20 genes, takes 0.8 s.
- **The program** takes **275 s**, of which making the suggestions is under 0.5 s. With the default 20 suggestions it takes 1.3 s.
- **Repeated terms do it too,** though NOTES.md counts them once. Replay x for the two papers x, m, n and y, m, n. 100,000 later papers that list x and y 200 times each, as a text miner might, take 30 s. Papers of the same length that list them once take 0.4 s. A single later paper that lists each 10,000 times takes 790 MB.

### Bug 4: retracting papers that have many terms costs far more than the ticket allows
- **Input.** Add 3,000 papers of 2000, each with 1,000 random genes of 20,000, to bench/medline.stet's 3 million. Then add a notice for each, which has its paper's terms and date.
- **The right result** is an `Index.of` of at most about 3 s. It takes 1.1 s without the notices, and TICKET.md says that a few thousand add "no more than a second or two in all".
- **The program** takes **10.7 s**. The same records with a blank `retracts` take 2.4 s. With 300 genes a paper, it's within the limit.
- **Larger papers are worse.** Add 300 screens, dated 2000, to bug 3's 100,000 papers. `Index.of` takes 3 s, and 45 s once each screen has a notice with no terms.

### For the owner to decide
These add to the last review's list. Each follows README.md or NOTES.md, and uses a (1980: x, m, n) and b (1980: y, m, n).

1. **A notice with its paper's own id depends on the order.** Give a `Builder` the notice a (1982, no terms, retracts a), and carry on after the refusal. If it comes last, it's refused and a is cited. If it comes first, a is refused and x is unknown. Rule 11 of NOTES.md doesn't mention this exception.
2. **One revised record lets early replays work and makes later ones fail.** README.md says that databases send old papers again. With a sent again in 1988, a replay of 1985 works, but one of 1990 fails with `repeated_id`.
3. **A revision of a later paper confirms a pair, with the revision's date.** With d (1987: x) and d again (1999: x, y), a replay of 1985 cites "d (1999-06-01)". README.md's heading says that only a new record confirms.

### What I tried
- **Large vocabularies.** 240 random literatures of 255 to 200,000 terms, mostly at the edges of words, strips and 16-bit numbers, with notices, focuses and tied dates. The best pairs, five terms' suggestions and a replay all matched a new model in Python, down to ties and citations. 169 had some best pairs.
- **Other builds.** Each of those ran in a plain build, with `--dev`, with `--no-avx512`, on one core and on three, as JavaScript and as WASI. Node 22 itself crashed on some WASI runs, which all matched once I passed it `--no-turbo-fast-api-calls`.
- **Callers.** Releases inside and outside the project. A copy of a `Builder` finished before a notice arrives, a copy of a `Replay`, a replay with repeated suggestions, a term paired with itself, and 20,000 focused searches in a caller's own parallel loop.

## 2027-01-09, after retractions (2413c8b)
I found one bug, which is about time. I saw no wrong answer, lost paper or panic.

### Bug: `suggest_pairs` takes minutes when many pairs tie for the best score
All the records below have distinct ids and the date 2000-06-01. The cutoff is the end of 2009, and the call is `suggest_pairs()` with the default options, in a `stet build` on four cores.

| Input | Time | Nearly the same input | Time |
|-|-|-|-|
| Two papers, like two genome-wide screens. One has the terms `g0` to `g11999`, and the other `g6000` to `g17999`. | **157 s** | `g0` to `g12031`, and `g6016` to `g18047` | 1.2 s |
| 20,000 papers. Paper k has `drug{k}`, and the same 200 tags `assay0` to `assay199`. | **44 s** | 192 tags | 0.01 s |
| A record with just two terms for each of 38,000 drugs (`drug{k}`) and 300 assays (`assay{d}`), under a focus that wants the drugs. | **279 s** | 320 assays | under 0.01 s |

- **The right result** is 20 pairs within a few seconds, as on the right. Those inputs have as many ties, and two of them are larger. README.md gives 2 to 4 s for 70,000 terms that are equally common, and says that common tags alone don't make a ranking try every pair.
- **The program** returns 20 pairs with the right top score, but only after the times in bold. The first input grows with about the cube of its size: 0.6 s for 3,000 terms, 40 s for 12,000 and 157 s for 18,000. `suggest` for one term takes at most 0.03 s on all three.
- **It needn't be a whole literature.** The 100,000 papers of bench/medline.stet take 0.02 s. Adding two papers that each have a random half of 20,000 genes makes that 22 s.

### For the owner to decide
Each of these follows README.md or NOTES.md, but could mislead a user. Each adds to a (1980: x, m, n) and b (1980: y, m, n), and replays 1985 for x.

1. **A retraction after the cutoff goes unmentioned.** With a notice of 1990 for a, y is still suggested and a is still cited. This is the open question in NOTES.md.
2. **A retracted paper or a notice counts as a discovery.** c (1987: x, y) confirms y, though a notice of 1988 retracts c. So does a notice of 1988 that has x and y. Both raise `confirmed_count`, and the citation doesn't show it.
3. **A retracted paper hides a pair.** With c (1981: x, y) and a notice of 1982 for c, nothing is suggested.
4. **A notice is lost if it's refused or misspelled.** A notice for a is refused if it has a blank term, or has a's own id. A list then fails as a whole, and a `Builder` whose caller carries on still cites a. With `retracts: "a "`, a is cited and there's no error.
5. **A refused paper doesn't rule its pair out.** A `Builder` refuses f (1981: x, y and a blank term), and a revision of a (1983: x, m, n, y). If the caller carries on, y is suggested. f, sent again in 1987, then confirms it.
6. **A replay takes another index's suggestions** if the cutoffs agree. Start one from an index that also has c (1981: x, y), with the suggestions of a and b alone, and d (1987: x, y) "confirms" a pair that this index already had. Start it from an empty index, and a, sent again in 1987 with y, confirms it.
7. **Spelling matters.** c (1981: X, y) doesn't rule out x and y, and a, sent again in 1987 with y under the id A, confirms them.
8. **A loose focus can be ten times as slow as none.** I gave each of bench/medline.stet's 3 million papers three keywords, mostly rare, for 966,000 terms in all. `suggest_pairs` takes 5 s with no focus, and 0.5 s with the settings that README.md starts from. With `min_papers` lowered to 1, as it advises for rare terms, it takes 45 s.

### What I tried
- **Answers.** About 82,000 questions on 4,800 random literatures all matched a separate model in Python. Some 14,000 had a nonempty answer. Each went to a list and to a `Builder` fed in reverse, and each ranking to both kinds of replay.
- **Odd input, in those literatures.** Up to 70,000 papers, with sizes at the edges of batches and words. Long, non-ASCII and nearly equal names. The years 0 and 9999. Blank and repeated later ids. Notices for themselves, for other notices and for missing papers. One focus after another, a strength of 9 × 10^18, and limits from the least to 2^56.
- **Times.** Twelve focuses on 3 million papers, and most of them again with rare keywords. Three of them with half of the papers retracted, with one date for all, and with papers or notices that have thousands of terms. A dozen shapes with many ties.
- **Callers.** README.md's examples in a project that adds the package, and the demo.
