# What These Genes Share

A terminal browser that ranks the gene functions that turn up unusually often in your list of genes, compared with all those that you measured and that have a known function. Open a term to see its parents, its children, its genes, and whether one child explains the result.

To build it, and try it on a small made-up experiment:

    stet build
    tmp/main --list sample/list.txt --measured sample/measured.txt \
      --vocabulary sample/vocabulary.obo --annotations sample/annotations.tsv

```
Comparing 26 of your genes among 179 measured genes that have a term
Left out of your list: 2 not measured, 1 with no term
Left out of all 184 measured: 5 with no term
29 terms tested, 11 significant at q ≤ 0.05. ↓ means that one child explains it.
╭ Ranking ─────────────────────────────────────────────────────────────────────╮
│ #   Term                          Yours Measured Expected q-value Surprise   │
│ 1   DNA damage response              22       41      6.0 7.6e-12 ━━━━━━━━━━┃│
│ 2 ↓ response to stress               24       61      8.9 4.4e-10 ━━━━━━━━╸ ┃│
│ 3   double-strand break repair       12       15      2.2  2.2e-8 ━━━━━━━   ┃│
│ 4 ↓ DNA repair                       13       30      4.4  1.1e-4 ━━━╸      ┃│
```

## Your files
| Option | What the file has |
|-|-|
| `--list` | Your interesting genes, one on each line |
| `--measured` | All the genes that you measured, including those, one on each line |
| `--vocabulary` | The terms, in OBO format, such as the Gene Ontology's go-basic.obo. `is_a` and `part_of` make a parent. Lines can't be wrapped, and one that begins with `[` has to be `[Term]`, `[Typedef]` or `[Instance]` |
| `--annotations` | Which genes have which terms: an uncompressed GAF file, or a gene, a tab and a term's id on each line. In such a table, empty columns after the second are ignored, and a line with an empty gene or term is skipped |

Give each gene one name: either its symbol in the annotations, or its database's id. Different genes may go by different kinds. If a GAF line's symbol and id are two different measured names, the run is refused until you keep just one. Synonyms aren't matched.

The program only reads these files, and writes none. Generated files as large as the Gene Ontology and a human GAF (48,000 terms and a million annotations) load in about a second.

## A curator's NOT
A GAF line with the word NOT in its qualifier, in any case, rules its gene out of its term. It overrules every line that gives the gene that term or a narrower one, wherever it is in the file. An overruled line gives the gene nothing, in broader terms either, though another of its lines may still lead there. `i` counts the measured genes that had a line overruled, and names yours.

A NOT line that has the code ND, or names an unmeasured gene or an unknown or obsolete term, is ignored. So is one whose evidence code you skip, so skipping a code can put a gene back in a term.

## Choosing what is tested
These work in any mix, and hold for the whole run. Unlike the screen's filters, they change the scores, and the ranking says what you chose.

| Option | What it does |
|-|-|
| `--skip-evidence IEA,NAS` | Skips each GAF line that has one of these evidence codes, in any case. Two-column lines always count. You're warned of a code that no line has |
| `--branch NAME` | Tests only that branch's terms, and compares only the genes under them. A term's branch is its `namespace`, or else the vocabulary's `default-namespace`. Genes still pass up links from other branches |
| `--min-size N`, `--max-size N` | Test only the terms with at least, or at most, N compared genes, yours or not. The same genes are compared |

An untested term isn't in the ranking, but you can open it from a parent or a child. Its page has its counts and genes, and says why it wasn't tested.

## Keys
| Key | What it does |
|-|-|
| ↑ ↓, Page Up, Page Down, Home, End | Move |
| Enter | Open the selected term |
| Tab | Move among a term's parents, children and genes |
| Esc or Backspace, and `r` | Go back one step, and all the way to the ranking |
| `/` | Search the ranking's names and ids. An older id (`alt_id`) has to be typed whole |
| `s` | Show only significant terms |
| `e` | Hide the terms that one child explains |
| Esc, in the ranking | Clear the filters |
| `i` | List what was left out of your files or overruled, and count the untested terms |
| `?` | Explain the numbers |
| `q` | Quit |

## The numbers
Only the measured genes that have a term are compared. A gene has none if no usable line of the annotations gives it one: a line that has NOT or the code ND ("no data"), is overruled, or has an obsolete or unknown term doesn't count. Such genes are left out of your list and the background alike. So is a gene that has a term, but only by evidence that you skip or only outside your branch, which is left out "by your choices". The ranking counts both kinds, and `i` names yours. It warns if most measured genes have no term, but a gene with an ND line or an overruled line doesn't count toward that, since its name did match.

A term's p-value is the chance that a random list of as many of the compared genes would have at least as many under it as yours (Fisher's exact test, one-sided). Its q-value allows for exactly the terms tested (Benjamini-Hochberg), which are those that have a compared gene and fit your choices. It's significant at q ≤ 0.05.

One child *explains* a term if both are significant, and the rest of the term has p > 0.05 once the child's genes are taken out of the experiment. An untested child never does. That's a guide to which term to report, and not a further test.

## What's proved, and what's only tested
These rules are proved for any run that gets as far as its results. They start from what was read from your files and options, and end before anything is drawn.
- **The vocabulary** has just the terms that were read, each with its own ids, branch and parents. A term's children are exactly the terms that have it as a parent.
- **A line of the annotations** goes to the gene and the term that it names, and to no other. A GAF line goes to whichever you measured, its symbol or its database's id. A well-formed line is refused exactly if those are two different measured names, even if you skip it.
- **A line counts** exactly if it gives a measured gene a term of the vocabulary, its code isn't ND, you don't skip its evidence, and no NOT line overrules it. A NOT line that has the code ND, or that you skip, overrules nothing.
- **Any other NOT line** keeps its gene out of its term's genes and counts. It overrules just that gene's lines for that term and the narrower ones. The genes reported as having a line overruled are exactly those that had one, even a line that you skip.
- **A gene's terms** depend on no other gene's lines. The order of the lines changes no term's genes, counts or p-value.
- **The genes compared** are exactly the measured genes with a line that counts. If you chose a branch, they also have to be under one of its terms. One is yours exactly if it's on your list. There's always at least one of yours, one other, and a term to test.
- **A gene that's left out** has just one reason. It's "not measured" if it's only on your list. It's left out "by your choices" if it would be compared had you chosen nothing. Otherwise it has "no term".
- **A term's genes** are exactly the compared genes with a line that counts, for that term or one below it in any branch. Each is listed and counted once, however many paths lead there.
- **The terms tested** are exactly those that are in your branch, have a compared gene and are within your sizes. Which genes are on your list has no part in that. An untested term's reason is the first of those that it fails.
- **The ranking** has each tested term once, with the smallest p-value first. In a tie the smaller term comes first, and a child before its parent.
- **A term's p-value** is worked out from its own counts and those of the other compared genes. A size limit changes no counts, and no p-value of a term that's still tested.
- **A q-value** follows Benjamini and Hochberg's formula over all the tested terms, with the computer's rounding. It's at most 1, and never falls as you go down the ranking.
- **A child explains a term** only if it was tested and meets the rule under "The numbers", and no such child is overlooked. The rest of the term is exactly its genes that aren't the child's. Of several such children, the one that leaves the least surprise is named, and in a tie the higher ranked. If there's none, the child that "comes nearest" is chosen in the same way.
- **A filter** gives exactly the ranked terms that pass it, once each and in the ranking's order. With no filter, none is hidden.

These are only tested:
- **Reading your files and options,** and passing all that was read to the proved code. That includes recognizing a NOT, an evidence code, a parent and a branch, the warnings, and which other lines, files and runs are refused.
- **The arithmetic:** that a p-value is Fisher's exact test, that equal chances tie, that a q-value is close to the exact one and never below its p-value, and that Expected is right.
- **The comparison with 0.05,** on which "significant" and "explains" depend.
- **Which children can come nearest.** It should be all those with a compared gene, tested or not.
- **Matching a search's words** to a name or an id.
- **All that's drawn on the screen.**

The compiler checks that nothing you do on the screen, such as filtering, can change the results.

Checked on every run: no term is below itself, and the logarithm of each p-value and q-value is a finite number.

How the rest is tested:
- The p-values are compared with a count of every possible list in small experiments, and with exact arithmetic in large ones. In every experiment of up to 24 genes, two of them tie exactly when the true chances do.
- A slow model in exact fractions gives the same genes, scores, order and verdicts, on generated experiments of up to 17 terms and 56 genes, with and without generated choices and NOT lines.
- On generated experiments, skipping an evidence code gives the same scores, order and verdicts as deleting its lines, including those with NOT.
- On generated experiments, shuffling the lines changes no q-value, order or verdict, and nor do ND lines, or NOT lines that have nothing to overrule. `i` counts and names the same overruled genes as the slow model.
- The two questions about names are tried on generated genes that have no term, for every kind of reason, with and without skipped evidence.
- On generated experiments, adding genes with no term to either list changes no score, order or verdict, and the screen counts and names each left-out gene of yours for just one reason. On generated lines, measuring one more name changes no other gene's lines, or else it's a second name and is refused.
- The four files give the same results whatever spaces and invisible characters are put around their names, and however their lines end. A bad line's number is checked after generated endings. A vocabulary's generated ids are read as written, or refused. So are a term's parents, with generated headings and damaged lines among them.
- NOT is found in generated qualifiers. A GAF line that follows a stray tab, or is joined to the GAF line before, is refused. A generated table with empty cells gives what its full rows do.
- On the screen, the ranking and an open term's parents and children are compared with the results on generated experiments, and its score, verdict and genes on one that has every verdict. After generated keys and clicks, a row has to read the same, and `r` has to reach the ranking. Long names are tried on screens of generated sizes. The ranking keeps five rows at 80 by 24 with a genome's counts, every warning and 25 skipped codes.
- The built program is run on the sample, and on a genome's worth of generated data, with no option, with all four, and with 30,000 NOT lines and 4,000 genes that have only an ND line.
