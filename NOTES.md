# Notes

## Open questions about the spec
- **Should the ranking warn when many measured genes have no term?** Today only `i` counts them. Names that match the annotations only in part can make a result out of nothing: if all 6,000 measured genes have a term, but only 1,500 match by name and 100 of her 200 are among those, the term gets q = 8.5e-15. Systematic names against a GAF file do this, since synonyms aren't used. The alternatives are a warning above some share, matching synonyms, or dropping such genes.
- **Is a heading a gene?** A first line such as `gene` counts as one, and as hers if both lists have it. So does `NA`. They're named under `i` if they're on her list. The alternative is to guess which lines aren't genes.
- **Is a gene that's measured under both its symbol and its database's id one gene?** Today it's two, and a GAF line goes only to the symbol. The alternatives are to merge them or to refuse the files.
- **Which files?** The spec names no formats. The vocabulary is an OBO file, as the Gene Ontology publishes it. OBO doesn't say which genes have which function, so a fourth file does.
- **Which test, and which correction?** The score is a one-sided Fisher's exact test, corrected by Benjamini and Hochberg's method. A term is significant at q ≤ 0.05.
- **Which terms count as tested?** Every term that has a measured gene under it, even if none of those is hers. Choosing the tests by her list would make the correction too kind.
- **Do measured genes with no known function count?** Yes: they were measured. Some other tools drop them, and so give different scores.
- **When does one child explain a result?** When the term and the child are both significant, and the term's other genes aren't unusual (p > 0.05, uncorrected) once the child's genes are taken out of the experiment.

## Rules that must always hold
1. A gene counts once under a term, however many paths lead there and however often my files repeat it.
2. A term has all the genes of the terms below it, and no others but its own.
3. Only genes that I measured enter the comparison, and I'm told which of mine were left out.
4. A term's score is the real chance of a share as large as mine, corrected for every term tested, and the most surprising term comes first.
5. Filtering the screen never changes a term's score or the number of tests it is corrected for.
6. I'm never told that a child explains a result while the rest of the term is still unusual without it.

## Other rules that a user would notice
- Gene names match exactly, with case, since `dl` and `Dl` are different genes in a fly.
- Spaces of any kind and invisible characters, such as a byte-order mark, are dropped from around a name, an id, a line and a search's words.
- Blank lines and lines that begin with `#` are skipped in the lists and the annotations, and so are annotations that begin with `!`. A line ends with LF or CR LF, and not with CR alone.
- A line of a gene list that has several tab-separated columns is refused. A heading counts as a gene, unless it begins with `#`.
- A GAF line is matched by its symbol if that was measured, and otherwise by its database's id. Synonyms aren't used. A line with the qualifier NOT is skipped, and doesn't cancel another line. All evidence codes count.
- A term's `alt_id` stands for it in the files, but a search doesn't find it. Obsolete terms are dropped, and annotations to them or to unknown terms are skipped, with a warning.
- All of a vocabulary's branches are ranked and corrected together.
- A vocabulary is refused if it has a cycle, an id that two terms share, a parent that's missing or obsolete, or anything after an id but modifiers in braces and a comment. Modifiers are ignored, so a link that one makes conditional, such as by `gci_relation`, always counts.
- The program also refuses to start if there's nothing to compare: none of the listed genes was measured, every measured gene is listed, or no measured gene has a term. A refusal exits with 1.
- A list that has more genes than were measured is accepted, with a warning that the files may be swapped.
- A p-value or a q-value is shown with two digits, or with more if it's above 0.05 and would otherwise read as 0.050.
- Of terms with the same p-value, the smaller comes first, and a child before its parent.
- If several children could each explain a term, the one that leaves the least surprise is named, and then the higher ranked.
- A search needs each of its words somewhere in the term's name or id, whatever the case. Filters apply only to the ranking, so an open term shows all its relatives.
- A term's page is made for a screen of at least 80 by 24. On a smaller one, its sentences come first, and its boxes may have no room. A gene's name is wrapped, and never cut.
