# Notes

## Open questions about the spec
None.

## Rules that must always hold
1. The fast intersection finds exactly what a plain merge finds.
2. I'm never told that two topics are unconnected if a paper had both by the cutoff date, whatever the focus, even if that paper is retracted or a notice.
3. Every bridge cites at least one paper on each side. Each is a paper that I supplied, dated by the cutoff, and tagged with both terms of its side.
4. Papers after the cutoff change nothing that a replay suggests, with or without a focus: not a score, an order, a citation or an error. They never make it fail.
5. No better pair is left out of a ranking, and a common bridge never counts for more than a rarer one.
6. The same papers give the same answers, in whatever order they arrive. The one exception is when I supply a paper at a time and two records by the cutoff share an id: the first that's accepted stays, and the other is refused.
7. A replay's cutoff is always that of its index and of every one of its suggestions.
8. A confirmation always cites a paper after the cutoff that has both terms, and whose id is neither blank nor in the index. It's the first such paper.
9. Under a focus, every bridge that's counted or listed meets it on both sides, every suggested term is allowed by it, and no better pair that meets it is left out.
10. No bridge cites or counts a notice, or a paper that a notice dated by the cutoff retracts.
11. A notice has the same effect whether it arrives before or after its paper, with rule 6's exception for records that share an id.
12. A notice that's dated after the cutoff retracts nothing.

## Other rules
- A bridge weighs the logarithm that README.md gives. Only bridges are discounted. The two ends of a pair aren't, so well-studied terms tend to rank high.
- The caller supplies a whole date, and should use the last day of the year if only the year is known.
- A paper's date is trusted for all of its terms, even one that was coined later.
- Terms and ids are compared exactly as they're spelled. Case and synonyms are the database's job.
- A paper is refused if its id is blank or already indexed, or if one of its terms is blank. A paper after the cutoff isn't checked, so it's never refused.
- A later paper can confirm a pair even if it has a blank term, shares its id with other later records, or has the id of a paper that a `Builder` refused.
- A term that a paper lists twice counts once. A paper with no terms still counts toward the total in a weight.
- Asking about a term that no paper had by the cutoff fails with `UnknownTerm`, even if later papers have it.
- One shared paper is enough to rule a pair out, and one new later paper to confirm it, whatever the focus. It's enough for a side of a bridge unless it's retracted or a notice, or the focus asks for more.
- A paper is a notice if the id that it retracts isn't blank, even if that's its own id or that of no indexed paper.
- A notice that's retracted still retracts its paper. One that's refused retracts nothing.
- A later paper can confirm a pair even if it's retracted or a notice.
- A focus replaces the one before it, so a second can bring back what the first dropped.
- A term that's asked about by name is treated alike whichever list it's on, but its sides of a bridge still need the least papers and strength.
- A focus's lists may repeat a term, or have one that's blank or that no indexed paper has. That's never an error.
- Weights, counts of papers and the order of terms come from all indexed papers, whatever the focus or the notices. In a strength, only the count of the side's own papers leaves out retracted ones and notices.
- Terms are ordered from the most papers to the fewest, and then by name. Equal scores are settled in that order, and a pair's bridges are listed in its reverse.
- In `suggest_pairs`, each pair appears once, and its first term is the later one in that order.
- Each side of a bridge cites its earliest papers that are neither retracted nor notices. Papers of the same day are ordered by id, there and in a replay. If later papers have the same id too, a replay cites the one whose title sorts first.
- Starting a `Replay` only compares cutoffs, so it takes the suggestions of another index that has the same one, and those made under any focus.
- An index holds at most 2^32 papers and 2^32 terms.
