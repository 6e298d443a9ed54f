# What These Genes Share

A terminal browser that ranks the gene functions that turn up unusually often in your list of genes, compared with all those that you measured and that have a known function. Open a term to see its parents, its children, its genes, and whether one child explains the result.

To build it, and try it on a small made-up experiment:

    stet build
    tmp/main --list sample/list.txt --measured sample/measured.txt \
      --vocabulary sample/vocabulary.obo --annotations sample/annotations.tsv

```
Comparing 26 of your genes among 179 measured genes that have a term
Left out of your list: 2 not measured, 1 with no term
Left out of all 184 measured: 5 with no term
29 terms tested, 11 significant at q ≤ 0.05. ↓ means that one child explains it.
╭ Ranking ─────────────────────────────────────────────────────────────────────╮
│ #   Term                          Yours Measured Expected q-value Surprise   │
│ 1   DNA damage response              22       41      6.0 7.6e-12 ━━━━━━━━━━┃│
│ 2 ↓ response to stress               24       61      8.9 4.4e-10 ━━━━━━━━╸ ┃│
│ 3   double-strand break repair       12       15      2.2  2.2e-8 ━━━━━━━   ┃│
│ 4 ↓ DNA repair                       13       30      4.4  1.1e-4 ━━━╸      ┃│
```

## Your files
| Option | What the file has |
|-|-|
| `--list` | Your interesting genes, one on each line |
| `--measured` | All the genes that you measured, including those, one on each line |
| `--vocabulary` | The terms, in OBO format, such as the Gene Ontology's go-basic.obo. `is_a` and `part_of` make a parent |
| `--annotations` | Which genes have which terms: an uncompressed GAF file, or a gene, a tab and a term's id on each line |

Use one kind of name throughout: either the annotations' symbols, or their database's ids. Each name in the measured file is one gene, and synonyms aren't matched.

The program only reads these files, and writes none. Generated files as large as the Gene Ontology and a human GAF (48,000 terms and a million annotations) load in about a second.

## A curator's NOT
A GAF line with the qualifier NOT rules its gene out of its term. It overrules every line that gives the gene that term or a narrower one, wherever it is in the file. An overruled line gives the gene nothing, in broader terms either, though another of its lines may still lead there. `i` counts the measured genes that had a line overruled, and names yours.

A NOT line that names an unmeasured gene, or an unknown or obsolete term, is ignored. So is one whose evidence code you skip, so skipping a code can put a gene back in a term.

## Choosing what is tested
These work in any mix, and hold for the whole run. Unlike the screen's filters, they change the scores, and the ranking says what you chose.

| Option | What it does |
|-|-|
| `--skip-evidence IEA,ND` | Skips each GAF line that has one of these evidence codes, in any case. Two-column lines always count. You're warned of a code that no line has |
| `--branch NAME` | Tests only that branch's terms, and compares only the genes under them. A term's branch is its `namespace`, or else the vocabulary's `default-namespace`. Genes still pass up links from other branches |
| `--min-size N`, `--max-size N` | Test only the terms with at least, or at most, N compared genes, yours or not. The same genes are compared |

An untested term isn't in the ranking, but you can open it from a parent or a child. Its page has its counts and genes, and says why it wasn't tested.

## Keys
| Key | What it does |
|-|-|
| ↑ ↓, Page Up, Page Down, Home, End | Move |
| Enter | Open the selected term |
| Tab | Move among a term's parents, children and genes |
| Esc or Backspace, and `r` | Go back one step, and all the way to the ranking |
| `/` | Search the ranking's names and ids. An older id (`alt_id`) has to be typed whole |
| `s` | Show only significant terms |
| `e` | Hide the terms that one child explains |
| Esc, in the ranking | Clear the filters |
| `i` | List what was left out of your files or overruled, and count the untested terms |
| `?` | Explain the numbers |
| `q` | Quit |

## The numbers
Only the measured genes that have a term are compared. A gene has none if no usable line of the annotations gives it one: a line that has NOT, is overruled, or has an obsolete or unknown term doesn't count. Such genes are left out of your list and the background alike. So is a gene that has a term, but only by evidence that you skip or only outside your branch, which is left out "by your choices". The ranking counts both kinds, and `i` names yours.

A term's p-value is the chance that a random list of as many of the compared genes would have at least as many under it as yours (Fisher's exact test, one-sided). Its q-value allows for exactly the terms tested (Benjamini-Hochberg), which are those that have a compared gene and fit your choices. It's significant at q ≤ 0.05.

One child *explains* a term if both are significant, and the rest of the term has p > 0.05 once the child's genes are taken out of the experiment. An untested child never does. That's a guide to which term to report, and not a further test.

## What's proved, and what's only tested
Proved for any input, of a run that gets as far as its results. Nothing is proved about whether it does.
- **The vocabulary.** One that's accepted has a term for each entry and no other. A term is found by its own ids and no others, it has its entry's branch, its parents are exactly those that its entry names, and its children are exactly the terms that have it as a parent. Turning the file's text into entries is only tested, including which branch each has, and so is which vocabularies are refused.
- **The annotations.** A line is recorded for the measured gene and the term that it names, as giving the term or, with NOT, as denying it, and for no other term. A line whose evidence you skip isn't among those that are counted or that overrule, and skipping changes nothing about how any other line is read. Telling a comment from an annotation, reading the names, the qualifier NOT and the evidence code from a line, matching that code to yours, noting unknown terms and missing codes, and feeding in every line are only tested.
- **A NOT line** that isn't skipped keeps its gene out of its term's genes and counts, by every path. A line *stands* exactly if it isn't skipped, and no such NOT line names its gene with its term or one above it. A gene loses no line unless a NOT line names a term that it would otherwise be under. A gene's terms go only by its own lines, and the order of the lines changes no term's genes, counts or p-value. The genes recorded as having a line overruled are exactly those that had one, each once.
- **The genes compared** are exactly those that you measured and that have a term by a line that stands. If you chose a branch, they also have to be under one of its terms by such lines. One counts as yours exactly if it's on your list. The genes recorded as not measured are exactly those of yours that weren't, and those recorded as having no term are exactly the measured genes that aren't compared, and would have none if you skipped nothing. Each measured gene is counted once: as compared, as having no term, or as left out by your choices. A run that's accepted has at least one of your genes and one other to compare, and a term to test. Reading the two lists and the options is only tested, and so is which runs are refused.
- **A term's genes** are exactly the compared genes that a line that stands gives to it or to a term below it, in any branch. Each is listed once and counted once, however many paths lead there.
- **The ranking** has each term that's in your branch, has a compared gene and is within your sizes exactly once, and no other term. Each other term has the first reason that applies. With the same annotations, any other list of the measured genes has the same terms tested. The smallest p-value comes first. Of terms that tie, the smaller comes first, and a child before its parent.
- **A term's score** is its own, and its p-value is worked out from its own counts and those of the other genes that are compared. A size limit changes no term's counts, and no p-value of a term that's still tested. That the working gives Fisher's exact test is only tested.
- **A q-value** follows Benjamini and Hochberg's formula over every term in the ranking. It's at most 1, and never falls as you go down the ranking. The formula is proved as the computer works it out, in rounded logarithms. That it's close to the exact value, and never below the p-value, is only tested.
- **A term's verdict** is its own. A child is said to explain it only if it was tested and meets the rule above, and if any child does, the one that leaves the least surprise is named, and then the higher ranked. If none does, the child named as nearest is chosen in the same way, among all that have a compared gene. What's left without a child counts exactly the term's genes that aren't the child's. The comparison with 0.05 is only tested.
- **A filter** gives exactly the ranked terms that pass it, once each and in the ranking's order, and with no filter it gives them all. Matching a search's words to a name or an id is only tested.

The screen has no way to change the results, which the compiler checks, and a filter gives only a list of terms.

Checked on every run: no term is below itself, and the logarithm of each p-value and q-value is a finite number.

How the rest is tested:
- The p-values are compared with a count of every possible list in small experiments, and with exact arithmetic in large ones. In every experiment of up to 24 genes, two of them tie exactly when the true chances do.
- A slow model in exact fractions gives the same genes, scores, order and verdicts, on generated experiments of up to 17 terms and 56 genes, with and without generated choices and NOT lines.
- On generated experiments, skipping an evidence code gives the same scores, order and verdicts as deleting its lines, including those with NOT.
- On generated experiments, shuffling the lines changes no q-value, order or verdict, and nor do NOT lines that have nothing to overrule. `i` counts and names the same overruled genes as the slow model.
- On generated experiments, adding genes with no term to either list changes no score, order or verdict, and the screen counts and names each left-out gene of yours for just one reason.
- The four files give the same results whatever spaces and invisible characters are put around their names, and however their lines end. A bad line's number is checked after generated endings. A vocabulary's generated ids are read as written, or refused.
- What's drawn on the screen is only tested. The ranking, and an open term's parents and children, are compared with the results on generated experiments, and its score, verdict and genes on one that has every verdict. A row has to read the same after generated keys and clicks. Long names are tried on screens of generated sizes. The ranking keeps five rows at 80 by 24 with a genome's counts, every warning and 25 skipped codes.
- The built program is run on the sample, and on a genome's worth of generated data, with no option, with all four, and with 30,000 NOT lines.
