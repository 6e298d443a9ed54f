# Notes

## Open questions about the spec
- **Which files?** The spec names no formats. The vocabulary is an OBO file, as the Gene Ontology publishes it. OBO doesn't say which genes have which function, so a fourth file does.
- **Which test, and which correction?** The score is a one-sided Fisher's exact test, corrected by Benjamini and Hochberg's method. A term is significant at q ≤ 0.05.
- **Which terms count as tested?** Every term that has a measured gene under it, even if none of those is hers. Choosing the tests by her list would make the correction too kind.
- **Do measured genes with no known function count?** Yes: they were measured. Some other tools drop them, and so give different scores.
- **When does one child explain a result?** When the term and the child are both significant, and the term's other genes aren't unusual (p > 0.05, uncorrected) once the child's genes are taken out of the experiment.

## Rules that must always hold
1. A gene counts once under a term, however many paths lead there and however often my files repeat it.
2. A term has all the genes of the terms below it, and no others but its own.
3. Only genes that I measured enter the comparison, and I'm told which of mine were left out.
4. A term's score is the real chance of a share as large as mine, corrected for every term tested, and the most surprising term comes first.
5. Filtering the screen never changes a term's score or the number of tests it is corrected for.
6. I'm never told that a child explains a result while the rest of the term is still unusual without it.
