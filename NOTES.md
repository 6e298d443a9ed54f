# Notes

## Rules that must always hold
1. A gene counts once under a term, however many paths lead there and however often my files repeat it.
2. A term has all the genes of the terms below it, and no others but its own.
3. Only genes that I measured, that have a term and that my choices keep enter the comparison. Each gene on my list is either compared, or named as left out for just one reason: not measured, no term, or by my choices.
4. A term's score is the real chance of a share as large as mine, corrected for every term tested, and the most surprising term comes first.
5. Filtering the screen never changes a term's score or the number of tests it is corrected for.
6. I'm never told that a child explains a result while the rest of the term is still unusual without it.
7. Adding genes that have no term to either list never changes a score, the order of the terms or a verdict. If I measure a second name for a measured gene, the run is refused.
8. How my files' lines end never changes a result.
9. Which terms are tested never depends on which genes are on my list, and every q-value is corrected for exactly those terms.
10. A size limit never changes the counts or the p-value of a term that's still tested.
11. Skipping an evidence code gives the same scores, order and verdicts as deleting its lines from my file.
12. A gene is never in the list of genes, the counts or the score of a term that a NOT line rules it out of, unless that line's code is ND or I skip it.
13. The order of my annotations' lines never changes a score, the order of the terms or a verdict.
14. A NOT line never changes which terms another gene has.
15. With no NOT line, or none that has anything to overrule, the results are those of the other lines alone.
16. Adding ND lines to files that are accepted never changes a score, the order of the terms or a verdict.
17. A term's lines are all read, up to the next `[Term]`, `[Typedef]` or `[Instance]`, or the file is refused.

## Other rules that a user would notice
- A term is tested if it's in the branch that I chose, has a compared gene under it, even if none of those is mine, and is within the sizes that I chose. Choosing the tests by my list would make the correction too kind.
- An untested term has counts and genes, but no score or verdict. Its page gives the first reason that applies: another branch, no compared gene, too small or too large. `i` counts the terms by those reasons, and mentions a branch or a size only if it ruled some term out. Among parents and children it comes after the tested ones, and has `untested` for a q-value.
- An untested child never explains a term. If it has a compared gene it can still be named as the child that comes nearest, and the page then says that it wasn't tested. In a tie, a tested child is named.
- A gene is left out by my choices if it would be compared without them, and isn't with them. Any other measured gene that isn't compared has no term. So the counts of genes with no term are the same whatever I choose, except that they leave out a gene that's compared because I skip its NOT line. The warnings about names and about unknown terms are always the same.
- Above the ranking are what I chose, how many of my genes are compared and among how many, how many of mine were left out for each reason, and how many measured genes in all have no term or were left out by my choices. A count of zero isn't mentioned. All of it can be read at 80 by 24, above at least five rows of the ranking. On a much smaller screen it comes first, and the ranking may have no room.
- A measured gene is unmatched if it has no term, no ND line and no overruled line. So a gene whose lines only have NOT or an unknown term is unmatched. If more than half of the measured genes are, the ranking warns that their names may not match the annotations. Exactly half gets no warning. The refusal for having no gene with a term asks about names only if all are unmatched.
- Each name in the measured file is one gene. The run is refused at the first GAF line whose symbol and database's id are two different measured names, even if that line is skipped, has the code ND or has an unknown term. A second name that's only on my list is left out as not measured.
- Gene names match exactly, with case, since `dl` and `Dl` are different genes in a fly.
- Spaces of any kind and invisible characters, such as a byte-order mark, are dropped from around a name, an id, a line and a search's words. That goes for a branch and an evidence code too, in a file or an option.
- Blank lines and lines that begin with `#` are skipped in the lists and the annotations, and so are annotations that begin with `!`. In all four files, LF, CR LF and CR alone each end one line, in any mix, and a line's number in a message counts them so.
- A line of the annotations that has only blanks after its second column is a two-column line, even if it's as wide as a GAF line. It's skipped if its gene or its term is blank, so it doesn't count as a match for that gene's name. A name with no tab is refused, and so is a later column with text in a line that's too short for GAF.
- A line of a gene list that has several tab-separated columns is refused. Nothing guesses at headings or `NA`: they're names like any other, and are left out, since no annotation gives them a term.
- A GAF line is matched by whichever was measured, its symbol or its database's id. Synonyms aren't used.
- NOT counts anywhere in a GAF line's qualifier, in any case, if no letter of any alphabet touches it. So `NOT_enables` has it, and `cannot` doesn't.
- A GAF line is refused if its first column is blank, or if it has anything but blanks after its 17th, whatever gene it names. No other stray tab or joined line is looked for.
- A NOT line overrules each line that gives its gene its term or a term below it, by `is_a` or `part_of` and in any branch. An overruled line gives the gene no term at all, not even a parent that the NOT says nothing about. A line for a broader term still counts.
- The last thing in `i` is the measured genes that had a line overruled, whether or not they're compared. A line that I skip can still be overruled, but a NOT line that I skip overrules nothing.
- A line with the code ND, in any case, gives no term, overrules nothing and can't be overruled. It still has to be well formed, and without NOT it still gets the warning if its term is unknown.
- Every other evidence code counts unless I skip it. `--skip-evidence` can be repeated, and its codes add up. Of any other option that's repeated, the last counts.
- A skipped code gets a warning only if no GAF line has it at all, even a line with NOT, an unmeasured gene or an unknown term. A line that I skip still has to be well formed.
- A term's `alt_id` stands for it in the files. Obsolete terms are dropped, and annotations to them or to unknown terms are skipped, with a warning.
- Without `--branch`, all of a vocabulary's branches are ranked and corrected together. With it, a term that has no branch counts as in another.
- `default-namespace` is read only above the first stanza. An empty `namespace` counts as none, and of two in one term the last counts. A branch that only obsolete terms have isn't in use.
- A line of the vocabulary that begins with `[` is refused unless it's one of rule 17's headings, even in the header, an obsolete term or a stanza that isn't a term. A heading's case matters, and it may have a comment.
- A vocabulary is also refused if it has a cycle, an id that two terms share, a parent that's missing or obsolete, or anything after an id but modifiers in braces and a comment. Modifiers are ignored, so a link that one makes conditional, such as by `gci_relation`, always counts. Those after a term's name stay part of it.
- The program also refuses to start if there's nothing to compare: none of the listed genes was measured, every measured gene is listed, no measured gene has a term, none of the listed genes that were measured has one, or every measured gene that has one is listed. It says the first of these that applies, and the last two come after any fault in a file. All of these are judged as if I had chosen nothing, except that a gene that's compared because I skip its NOT line has a term. After them come, in order: no term has my branch, or my choices leave none of my genes, only my genes, or no term to test. A refusal exits with 1.
- Before any file is read, the program exits with 2 for a size that isn't a whole number of at least 1 (or doesn't fit in 64 bits), a minimum above the maximum, or an empty branch name or code.
- A list that has more genes than were measured is accepted, with a warning that the files may be swapped.
- A p-value or a q-value is shown with two digits, or with more if it's above 0.05 and would otherwise read as 0.050.
- Of terms with the same p-value, the smaller comes first, and a child before its parent.
- If several children could each explain a term, the one that leaves the least surprise is named, and then the higher ranked.
- A search needs each of its words somewhere in the term's name or id, or as the whole of one of its `alt_id`s, whatever the case. A part of an `alt_id` doesn't match. Filters apply only to the ranking, so an open term shows all its relatives.
- Esc and a letter within 50 ms of it are read as Alt with that letter, and not as two keys.
- A term's page is made for a screen of at least 80 by 24. On a smaller one, its sentences come first, and its boxes may have no room. A gene's name is wrapped, and never cut.
