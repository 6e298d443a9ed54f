# Reviews

## 2027-01-09, of 03ceb0f
One small bug, which needs two kinds of name in the measured file.

"The ticket's files" are these. The root R has the children P and B, and P has A and C. GAF lines with the code IEA give g1–g6 to A, g2 and g7–g12 to C, and g3 and g13–g30 to B. The measured genes are g1–g30, and the list is g1–g5, g7 and g13. A NOT line has the qualifier `NOT|enables` and the code IDA.

### Tried, on the built program in a terminal
- 1,200 generated experiments of up to 35 terms and 400 genes, with NOT lines, every choice and each line ending, against a separate model in exact fractions. The 1,074 that were accepted had the right counts, scores, order, ↓ marks and counts in `i`. The rest were rightly refused.
- Files that were doubled, joined, cut short, compressed, not UTF-8, linked, piped, or replaced during a run. Names with control characters, and searches with accents and punctuation.
- Random keys, clicks, pastes and resizes down to 1 by 1, opening a term again after going back, signals, and names of 280 characters at 80 by 24. Nothing panicked, or opened the wrong term.
- 48,000 terms with a million lines (0.6 s), four million lines that end in CR (1.9 s), a chain of 3,000 terms, and a term with 100,000 children.

### Bug: measuring a gene that has no term can cancel a NOT line
- **Input.** The ticket's files, and a NOT line for A whose symbol is X and whose database's id is g1, as in the ticket's case 5. Run it, then add X to the measured genes and run it again.
- **Right answer.** The same scores both times. X has no term, as the program itself says, and by rule 7 in NOTES.md adding such a gene never changes a score. So it compares 6 among 29, A has 4 of 5 genes and q = 0.015, and P has q = 0.046.
- **What it did.** The first run is right. The second compares 7 among 30, A has 5 of 6 and q = 0.0041, and P has q = 0.021. A's page lists g1 again, and `i` counts no gene with an overruled line. There's no warning.

README.md advises one kind of name throughout, but NOTES.md allows both. Its rule that a measured symbol comes before the id gives the second answer, so that rule and rule 7 disagree here.

### For the owner to decide
These look deliberate, or come from a damaged file. Each can give a wrong result with no warning in the ranking. All start from the ticket's files.
1. **Skipping a code puts back a gene that's known to lack the function.** With a NOT line for g1 and A, `--skip-evidence IDA` lists g1 under A, on an automatic line alone, and q goes from 0.015 to 0.0041. Not even `i` says that a NOT line was skipped. This is an open question in NOTES.md.
2. **A NOT line for a broader term also takes the gene out of unrelated terms.** Give A the second parent B. A NOT line for g1 and P then takes g1 out of B too, and out of the comparison. `i` does name it. This follows from the other open question.
3. **A NOT line about one isoform rules out the whole gene.** With an isoform's id in column 17 of that line for g1 and A, g1 still leaves A.
4. **A NOT line under a gene's older symbol is ignored,** though it has the same database's id as g1's other lines. g1 stays under A. Joining GAF files of two releases can do this.
5. **A conditional link always counts.** With `relationship: part_of B {gci_relation="part_of", gci_filler="NCBITaxon:7954"}` in A, B goes from 2 of 19 genes to 6 of 24, whatever the species.
6. **Of two joined vocabularies, the second gets the first's `default-namespace`.** `--branch` with the first's name then tests the second's terms too, and corrects for them.
7. **Some damaged files are accepted.** A vocabulary cut before its last line, C's `is_a: P`, makes C a root, and P's q goes from 0.021 to 0.0021. A GAF line cut within its second column is ignored. Of two GAF lines that were joined with no line ending, the second is lost, even if it's a NOT line.

## 2027-01-09, of 5604881
One more small bug, which needs a vocabulary with a wrapped line. The code is the same as in the review above, so its bug is still open. "The ticket's files" are the same too.

### Tried, on the built program in a terminal
- Terms' pages and moving among them, on 299 generated experiments with 70 random actions each, against a separate model in exact fractions. They had branches, size limits, filters, and accented and double-width names. Every page's numbers, verdict, named child, relatives and visible genes were right, with each kind of verdict seen. Enter always opened the selected term, also after going back, filtering or reading `i`.
- Ways to write OBO and GAF that the tests don't have, odd spellings of the options, and genes that share a name.
- Holding Esc, typing ahead, clicking during a search, suspending and resizing, closing the terminal, `NO_COLOR`, and running with no terminal.
- 60,000 genes and 45,000 terms at 80 by 24. No number was cut, even a q-value of 4.0e-10900, and a key took 3 ms on the largest term's page, or 30 ms in a search. A vocabulary of 480 MB loaded in 8 s, and a significant term with 30,000 children in 4 s.

### Bug: a wrapped line that begins with `[` silently loses the rest of its term
- **Input.** The ticket's files with a NOT line for g3 and A, as in its case 3. Give C a definition whose source is wrapped onto the next line:

      [Term]
      id: C
      name: C
      def: "Does C." \
        [GOC:ab]
      is_a: P

- **Right answer.** Case 3's, as with the definition on one line, since a definition has no part in a score and `is_a` makes a parent. P has 5 of 11 genes and q = 0.11, and isn't significant. Refusing the file would also do, as the program does for a wrapped line with no colon.
- **What it did.** It dropped `is_a: P`. P has 4 of 5 genes and q = 0.014, and its page says "Significant" and "One child explains this: A". C isn't among its children. There's no warning, and nothing in `i`. The ranking is the same without the backslash.

As I recall, OBO 1.2 lets a backslash continue a line, and the Gene Ontology's own files don't wrap. I couldn't check either here.

### For the owner to decide
These go on from the seven above, and also start from the ticket's files. All but the last can give a wrong result with no warning.

8. **A gene whose only line says "no data" is compared.** GAF files give such a gene a root term with the code ND. Measure 270 more genes, each with one ND line for R. C goes from q = 0.89 to 0.015, and A no longer explains P. That's the harm for which genes with no term are left out. `--skip-evidence ND` puts it right, but without it README.md's "have a known function" doesn't hold. This is the likeliest to matter, since it needs only ordinary files.
9. **Two genes with one symbol are merged, even across species.** A line for A with the symbol g13, but another database id and another taxon, takes A's q from 0.0041 to 4.0e-4. Such a NOT line with the symbol g1 rules her g1 out of A.
10. **A line can go to the wrong gene with one kind of name throughout.** A line for A about an unmeasured gene, whose database's id happens to be g13, puts the measured g13 under A, and q is again 4.0e-4.
11. **Other spellings of a link are ignored.** With `relationship: OBO_REL:part_of P` in place of C's `is_a: P`, or with only `intersection_of` lines, C is a root, and P's q goes from 0.021 to 0.0021.
12. **A NOT that's slightly misspelled counts as a line that gives the term.** With the qualifier `NOT enables`, or `"NOT|enables"` in quotes, a line for g13 and A puts g13 under A, and q goes from 0.0041 to 4.0e-4. A NOT line that begins with a stray tab is ignored.
13. **A two-column file is refused for a trailing tab, or for a gene with an empty term,** as a spreadsheet may save it. The message names the line. A gene list accepts a trailing tab, and NOTES.md says that spaces of any kind are dropped from around a line.
