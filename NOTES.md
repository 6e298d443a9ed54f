# Notes

## Open questions about the spec
None.

## Rules that must always hold
1. A gene counts once under a term, however many paths lead there and however often my files repeat it.
2. A term has all the genes of the terms below it, and no others but its own.
3. Only genes that I measured, and that have a term, enter the comparison. Each gene on my list is either compared, or named as left out for just one reason.
4. A term's score is the real chance of a share as large as mine, corrected for every term tested, and the most surprising term comes first.
5. Filtering the screen never changes a term's score or the number of tests it is corrected for.
6. I'm never told that a child explains a result while the rest of the term is still unusual without it.
7. Adding genes that have no term to either list never changes a score, the order of the terms or a verdict.
8. How my files' lines end never changes a result.

## Other rules that a user would notice
- A term is tested if it has a measured gene under it, even if none of those is mine. Choosing the tests by my list would make the correction too kind.
- Above the ranking are how many of my genes are compared and among how many, how many of mine weren't measured or have no term, and how many measured genes in all have none. A count of zero isn't mentioned. All of it can be read at 80 by 24. On a much smaller screen it comes first, and the ranking may have no room.
- If more than half of the measured genes have no term, the ranking also warns that their names may not match the annotations. Exactly half gets no warning.
- Each name in the measured file is one gene, even if two are one gene's symbol and its database's id.
- Gene names match exactly, with case, since `dl` and `Dl` are different genes in a fly.
- Spaces of any kind and invisible characters, such as a byte-order mark, are dropped from around a name, an id, a line and a search's words.
- Blank lines and lines that begin with `#` are skipped in the lists and the annotations, and so are annotations that begin with `!`. In all four files, LF, CR LF and CR alone each end one line, in any mix, and a line's number in a message counts them so.
- A line of a gene list that has several tab-separated columns is refused. Nothing guesses at headings or `NA`: they're names like any other, and are left out, since no annotation gives them a term.
- A GAF line is matched by its symbol if that was measured, and otherwise by its database's id. Synonyms aren't used. A line with the qualifier NOT is skipped, and doesn't cancel another line. All evidence codes count.
- A term's `alt_id` stands for it in the files. Obsolete terms are dropped, and annotations to them or to unknown terms are skipped, with a warning.
- All of a vocabulary's branches are ranked and corrected together.
- A vocabulary is refused if it has a cycle, an id that two terms share, a parent that's missing or obsolete, or anything after an id but modifiers in braces and a comment. Modifiers are ignored, so a link that one makes conditional, such as by `gci_relation`, always counts. Those after a term's name stay part of it.
- The program also refuses to start if there's nothing to compare: none of the listed genes was measured, every measured gene is listed, no measured gene has a term, none of the listed genes that were measured has one, or every measured gene that has one is listed. It says the first of these that applies, and the last two come after any fault in a file. A refusal exits with 1.
- A list that has more genes than were measured is accepted, with a warning that the files may be swapped.
- A p-value or a q-value is shown with two digits, or with more if it's above 0.05 and would otherwise read as 0.050.
- Of terms with the same p-value, the smaller comes first, and a child before its parent.
- If several children could each explain a term, the one that leaves the least surprise is named, and then the higher ranked.
- A search needs each of its words somewhere in the term's name or id, or as the whole of one of its `alt_id`s, whatever the case. A part of an `alt_id` doesn't match. Filters apply only to the ranking, so an open term shows all its relatives.
- Esc and a letter within 50 ms of it are read as Alt with that letter, and not as two keys.
- A term's page is made for a screen of at least 80 by 24. On a smaller one, its sentences come first, and its boxes may have no room. A gene's name is wrapped, and never cut.
