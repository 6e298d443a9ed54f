# Notes

## Rules that must always hold
1. A term has its own genes and all those of the terms below it, and no others. Each counts once, however many paths lead there and however often my files repeat it.
2. Only genes that I measured, that have a term and that my choices keep enter the comparison. Each gene on my list is either compared, or named as left out for just one reason: not measured, no term, or by my choices.
3. A term's score is the real chance of a share as large as mine, corrected for exactly the terms tested, and the most surprising term comes first. Which terms are tested never depends on which genes are on my list.
4. Filtering the screen never changes a term's score or the number of tests it is corrected for.
5. A size limit never changes the counts or the p-value of a term that's still tested.
6. Skipping an evidence code gives the same scores, order and verdicts as deleting its lines from my file.
7. I'm never told that a child explains a result while the rest of the term is still unusual without it.
8. No score, order of the terms or verdict changes if I add genes that have no term to either list, add ND lines to files that are accepted, or reorder my annotations' lines. How my files' lines end changes no result at all.
9. If I measure a second name for a measured gene, the run is refused.
10. A gene is never in the list of genes, the counts or the score of a term that a NOT line rules it out of, unless that line's code is ND or I skip it. A NOT line never changes which terms another gene has, and one with nothing to overrule changes no result.
11. A term's lines are all read, up to the next `[Term]`, `[Typedef]` or `[Instance]`, or the file is refused.

## Other rules that a user would notice

### Reading the files
- **Lines.** LF, CR LF and CR alone each end one line, in any mix, and a line's number in a message counts them so. Blank lines and lines that begin with `#` are ignored in the lists and the annotations, and so are annotations that begin with `!`. Spaces of any kind and invisible characters, such as a byte-order mark, are dropped from around a name, an id, a line, a branch, a code and a search's words, in a file or an option.
- **Names.** Gene names match exactly, with case, since `dl` and `Dl` are different genes in a fly. A heading or `NA` in a list is a name like any other. The run is refused at the first GAF line whose symbol and database's id are two different measured names, even if that line is skipped, has the code ND or has an unknown term. A second name that's only on my list is left out as not measured.
- **Columns.** A line of a gene list with several tab-separated columns is refused. A line of the annotations with only blanks after its second column is a two-column line, however wide it is. If its gene or its term is blank, it's ignored, and doesn't match that gene's name. Any other line has to be a GAF line, of at least 15 columns, with text in its first and only blanks after its 17th. Otherwise it's refused, whatever gene it names, and even if it's skipped or has the code ND.
- **NOT.** It counts anywhere in a qualifier, in any case, if no letter of any alphabet touches it. So `NOT_enables` has it, and `cannot` doesn't. It reaches narrower terms by `is_a` and `part_of`, in any branch, and can overrule a line that I skip. It's ignored if its gene wasn't measured, or its term is unknown or obsolete.
- **ND.** The code counts in any case, and its line can't be overruled.
- **Terms.** A term's `alt_id` stands for it in the files, and obsolete terms are dropped. Modifiers in braces are ignored, but those after a term's name stay part of it. A vocabulary is refused if it has a cycle, an id that two terms share, a parent that's missing or obsolete, or anything after an id but modifiers and a comment. So is one with a line that begins with `[` and isn't one of rule 11's headings, wherever that line is. A heading's case matters, and it may have a comment.
- **Branches.** `default-namespace` is read only above the first stanza. An empty `namespace` counts as none, and of two in one term the last counts. A branch that only obsolete terms have isn't in use. Without `--branch`, all branches are ranked and corrected together. With it, a term that has no branch counts as in another.

### Options and refusals
- `--skip-evidence` can be repeated, and its codes add up. Of any other option that's repeated, the last counts.
- Before any file is read, the program exits with 2 for a size that isn't a whole number of at least 1 (or doesn't fit in 64 bits), a minimum above the maximum, or an empty branch name or code. Any other refusal exits with 1.
- A run with nothing to compare is refused, for the first of these that applies:
  1. None of the listed genes was measured, or every measured gene is listed.
  2. After any fault in a file: no measured gene has a term, none of the listed genes that were measured has one, or every measured gene that has one is listed. These are judged as if I had chosen nothing, except that a gene that's compared because I skip its NOT line has a term.
  3. No term has my branch, or my choices leave none of my genes, only my genes, or no term to test.

### Counts and warnings
- Above the ranking are what I chose, how many of my genes are compared and among how many, how many of mine were left out for each reason, and how many measured genes in all have no term or were left out by my choices. A count of zero isn't mentioned. All of it, with the warnings, can be read at 80 by 24, above at least five rows of the ranking. On a much smaller screen it comes first, and the ranking may have no room.
- A gene is left out by my choices if it would be compared without them, and isn't with them. So the counts of genes with no term are the same whatever I choose, except that they leave out a gene that's compared because I skip its NOT line.
- A measured gene is unmatched if it has no term, no ND line and no overruled line, whatever I choose. So a gene whose lines only have NOT or an unknown term is unmatched. If more than half of the measured genes are, the ranking warns that their names may not match the annotations. The refusal for having no gene with a term asks about names only if all are.
- The ranking also warns if my list has more genes than were measured, since the files may be swapped. It warns of a measured gene's line that has an unknown or obsolete term and no NOT, even if I skip it or its code is ND. It warns of a skipped code that no GAF line has at all, whatever that line's gene, term or qualifier.
- The last thing in `i` is the measured genes that had a line overruled, whether or not they're compared. It counts them, and names mine.

### The ranking and a term's page
- Of terms with the same p-value, the smaller comes first, and a child before its parent.
- A p-value or a q-value is shown with two digits, or with more if it's above 0.05 and would otherwise read as 0.050.
- The ranking has Term, Yours, Measured and q-value. On a screen of at least 77 columns it also has #, Expected and Surprise, and from 107 it has Id and p-value too.
- If several children could each explain a term, the one that leaves the least surprise is named, and then the higher ranked. If none does, the child that "comes nearest" is chosen in the same way, among all that have a compared gene. In a tie a tested child is named, and if an untested one is, the page says that it wasn't tested.
- An untested term has no score or verdict. Its page gives the first reason that applies: another branch, no compared gene, too small or too large. `i` counts the terms by those reasons, and mentions a branch or a size only if it ruled some term out. Among parents and children it comes after the tested ones, and has `untested` for a q-value.
- A search needs each of its words somewhere in the term's name or id, or as the whole of an `alt_id`, whatever the case. Filters apply only to the ranking, so an open term shows all its relatives.
- A term's page is made for a screen of at least 80 by 24. On a smaller one, its sentences come first, and its boxes may have no room. A gene's name is wrapped, and never cut.
- Esc and a letter within 50 ms of it are read as Alt with that letter, and not as two keys.
