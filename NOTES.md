# Notes

## Open questions about the spec
- **How much is a common bridge discounted?** The spec gives no formula. A bridge is worth the information in its term, log2((papers + 1) / papers with the term), and a pair scores the sum of its bridges. Only bridges are discounted. The two ends aren't, so well-studied terms tend to rank high.
- **What date does a paper with only a year get?** The caller has to supply a whole date. The last day of the year is the safe choice, since it can't let the paper into a replay too early.
- **What if the database tagged an old paper with a term that was coined later?** The package can't see that. It trusts each paper's date for all of its terms.

## Rules that must always hold
1. The fast intersection finds exactly what a plain merge finds.
2. I'm never told that two topics are unconnected if a paper had both by the cutoff date.
3. Every bridge cites at least one paper on each side. Each is a paper that I supplied, dated by the cutoff, and tagged with both terms of its side.
4. Papers after the cutoff change nothing that a replay suggests: not a score, an order, a citation or an error.
5. No better pair is left out of a ranking, and a common bridge never counts for more than a rarer one.
6. The same papers give the same answers, in whatever order they arrive.

## Other rules
- Terms and ids are compared exactly as they're spelled. Case and synonyms are the database's job.
