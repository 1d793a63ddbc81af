# Reviews

## 2027-01-09, after retractions (2413c8b)
I found one bug, which is about time. I saw no wrong answer, lost paper or panic.

### Bug: `suggest_pairs` takes minutes when many pairs tie for the best score
All the records below have distinct ids and the date 2000-06-01. The cutoff is the end of 2009, and the call is `suggest_pairs()` with the default options, in a `stet build` on four cores.

| Input | Time | Nearly the same input | Time |
|-|-|-|-|
| Two papers, like two genome-wide screens. One has the terms `g0` to `g11999`, and the other `g6000` to `g17999`. | **157 s** | `g0` to `g12031`, and `g6016` to `g18047` | 1.2 s |
| 20,000 papers. Paper k has `drug{k}`, and the same 200 tags `assay0` to `assay199`. | **44 s** | 192 tags | 0.01 s |
| A record with just two terms for each of 38,000 drugs (`drug{k}`) and 300 assays (`assay{d}`), under a focus that wants the drugs. | **279 s** | 320 assays | under 0.01 s |

- **The right result** is 20 pairs within a few seconds, as on the right. Those inputs have as many ties, and two of them are larger. README.md gives 2 to 4 s for 70,000 terms that are equally common, and says that common tags alone don't make a ranking try every pair.
- **The program** returns 20 pairs with the right top score, but only after the times in bold. The first input grows with about the cube of its size: 0.6 s for 3,000 terms, 40 s for 12,000 and 157 s for 18,000. `suggest` for one term takes at most 0.03 s on all three.
- **It needn't be a whole literature.** The 100,000 papers of bench/medline.stet take 0.02 s. Adding two papers that each have a random half of 20,000 genes makes that 22 s.

### For the owner to decide
Each of these follows README.md or NOTES.md, but could mislead a user. Each adds to a (1980: x, m, n) and b (1980: y, m, n), and replays 1985 for x.

1. **A retraction after the cutoff goes unmentioned.** With a notice of 1990 for a, y is still suggested and a is still cited. This is the open question in NOTES.md.
2. **A retracted paper or a notice counts as a discovery.** c (1987: x, y) confirms y, though a notice of 1988 retracts c. So does a notice of 1988 that has x and y. Both raise `confirmed_count`, and the citation doesn't show it.
3. **A retracted paper hides a pair.** With c (1981: x, y) and a notice of 1982 for c, nothing is suggested.
4. **A notice is lost if it's refused or misspelled.** A notice for a is refused if it has a blank term, or has a's own id. A list then fails as a whole, and a `Builder` whose caller carries on still cites a. With `retracts: "a "`, a is cited and there's no error.
5. **A refused paper doesn't rule its pair out.** A `Builder` refuses f (1981: x, y and a blank term), and a revision of a (1983: x, m, n, y). If the caller carries on, y is suggested. f, sent again in 1987, then confirms it.
6. **A replay takes another index's suggestions** if the cutoffs agree. Start one from an index that also has c (1981: x, y), with the suggestions of a and b alone, and d (1987: x, y) "confirms" a pair that this index already had. Start it from an empty index, and a, sent again in 1987 with y, confirms it.
7. **Spelling matters.** c (1981: X, y) doesn't rule out x and y, and a, sent again in 1987 with y under the id A, confirms them.
8. **A loose focus can be ten times as slow as none.** I gave each of bench/medline.stet's 3 million papers three keywords, mostly rare, for 966,000 terms in all. `suggest_pairs` takes 5 s with no focus, and 0.5 s with the settings that README.md starts from. With `min_papers` lowered to 1, as it advises for rare terms, it takes 45 s.

### What I tried
- **Answers.** About 82,000 questions on 4,800 random literatures all matched a separate model in Python. Some 14,000 had a nonempty answer. Each went to a list and to a `Builder` fed in reverse, and each ranking to both kinds of replay.
- **Odd input, in those literatures.** Up to 70,000 papers, with sizes at the edges of batches and words. Long, non-ASCII and nearly equal names. The years 0 and 9999. Blank and repeated later ids. Notices for themselves, for other notices and for missing papers. One focus after another, a strength of 9 × 10^18, and limits from the least to 2^56.
- **Times.** Twelve focuses on 3 million papers, and most of them again with rare keywords. Three of them with half of the papers retracted, with one date for all, and with papers or notices that have thousands of terms. A dozen shapes with many ties.
- **Callers.** README.md's examples in a project that adds the package, and the demo.
