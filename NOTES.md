# Notes

## Open questions about the spec
None.

## Rules that must always hold
1. The fast intersection finds exactly what a plain merge finds.
2. I'm never told that two topics are unconnected if a paper had both by the cutoff date, whatever the focus, even if that paper is retracted or a notice.
3. Every bridge cites at least one paper on each side. Each is a paper that I supplied, dated by the cutoff, and tagged with both terms of its side. No bridge cites or counts a notice, or a paper that a notice dated by the cutoff retracts.
4. Papers after the cutoff change nothing that a replay suggests, with or without a focus: not a score, an order, a citation or an error. They never make it fail, and a notice among them retracts nothing.
5. No better pair is left out of a ranking, and a common bridge never counts for more than a rarer one.
6. Under a focus, every bridge that's counted or listed meets it on both sides, every suggested term is allowed by it, and rule 5 holds among the pairs that meet it.
7. The same papers give the same answers in whatever order they arrive, so a notice has the same effect before its paper as after it. The one exception is when I supply a paper at a time and two records by the cutoff share an id, even if one is a notice: the first that's accepted stays, and the other is refused.
8. A replay's cutoff is always that of its index and of every one of its suggestions.
9. A confirmation always cites a paper after the cutoff that has both terms, and whose id is neither blank nor in the index. It's the first such paper.

## Other rules
- Only bridges are discounted. The two ends of a pair aren't, so well-studied terms tend to rank high.
- Terms and ids are compared exactly as they're spelled. Case and synonyms are the database's job.
- A term that a paper lists twice counts once. A paper with no terms still counts toward the total in a weight.
- A paper with several faults is refused for the first of these: a blank id, a repeated id, a blank term. A list is refused for its first bad paper, before any term is looked up.
- A later paper can confirm a pair even if it has a blank term, shares its id with other later records, or has the id of a paper that a `Builder` refused.
- Asking about a term that no paper had by the cutoff fails with `UnknownTerm`, even if later papers have it or no suggestions are asked for. If both terms of a call are unknown, the error names the first.
- A term may be paired with itself in `papers_together` and `bridges_between`.
- A paper is a notice even if the id that it retracts is its own.
- A term that's asked about by name is treated alike whichever of a focus's lists it's on, but its sides of a bridge still need the least papers and strength.
- A focus's lists may repeat a term, or have one that's blank. That's never an error.
- Terms are ordered from the most papers to the fewest, and then by the bytes of their names. Equal scores are settled in that order, and a pair's bridges are listed in its reverse.
- In `suggest_pairs`, a pair's first term is the later one in that order.
- Papers of the same day are ordered by the bytes of their ids, both on a side of a bridge and in a replay. If later papers have the same id too, a replay cites the one whose title sorts first.
- In a strength, only the count of the side's own papers leaves out retracted ones and notices.
- Starting a `Replay` only compares cutoffs, so it takes the suggestions of another index that has the same one, and those made under any focus. `WrongCutoff` gives the index's date, and that of the first suggestion that differs.
- An index holds at most 2^32 papers and 2^32 terms.
