# What These Genes Share

An experiment leaves you with a list of interesting genes, and a larger list of all the genes that you measured. This terminal program ranks the gene functions that turn up unusually often in your list, allowing for the number of functions tested. Each function is a term of a vocabulary, such as the Gene Ontology. You can open a term to see its parents, its children, its genes, and whether one child explains the result.

These commands build it, and run it on a small made-up experiment:

    stet build
    tmp/main --list sample/list.txt --measured sample/measured.txt \
      --vocabulary sample/vocabulary.obo --annotations sample/annotations.tsv

The screen begins like this. Press Enter to open a term, and `q` to quit.

```
Comparing 26 of your genes among 179 measured genes that have a term
Left out of your list: 2 not measured, 1 with no term
Left out of all 184 measured: 5 with no term
29 terms tested, 11 significant at q ≤ 0.05. ↓ means that one child explains it.
╭ Ranking ─────────────────────────────────────────────────────────────────────╮
│ #   Term                          Yours Measured Expected q-value Surprise   │
│ 1   DNA damage response              22       41      6.0 7.6e-12 ━━━━━━━━━━┃│
│ 2 ↓ response to stress               24       61      8.9 4.4e-10 ━━━━━━━━╸ ┃│
│ 3   double-strand break repair       12       15      2.2  2.2e-8 ━━━━━━━   ┃│
│ 4 ↓ DNA repair                       13       30      4.4  1.1e-4 ━━━╸      ┃│
```

Of the 41 measured genes under "DNA damage response", 22 are on the list, where a random list would have 6. The q-value says how surprising that is.

## Your files
To run it on your own experiment, give it these four files. It only reads them, and writes none.

| Option | What the file has |
|-|-|
| `--list` | Your interesting genes, one on each line |
| `--measured` | All the genes that you measured, including those, one on each line |
| `--vocabulary` | The terms, in OBO format, such as the Gene Ontology's go-basic.obo. Its lines can't be wrapped |
| `--annotations` | Which genes have which terms: an uncompressed GAF file, or a gene, a tab and a term's id on each line |

Give each gene one name, which is either its symbol in the annotations or its database's id. Different genes may go by different kinds. If you measured both names of a gene, the run is refused. Synonyms aren't matched.

Generated files as large as the Gene Ontology and a human GAF (48,000 terms and a million annotations) load in a second or two.

## Choosing what is tested
These options work in any mix, and hold for the whole run. Unlike the screen's filters, they change the scores, and the ranking says what you chose.

| Option | What it does |
|-|-|
| `--skip-evidence IEA,NAS` | Skips each GAF line that has one of these evidence codes, in any case. Two-column lines always count |
| `--branch NAME` | Tests only that branch's terms, and compares only the genes under them. A term's branch is its `namespace`, or else the vocabulary's `default-namespace`. Genes still pass up links from other branches |
| `--min-size N`, `--max-size N` | Test only the terms with at least, or at most, N compared genes, yours or not. The same genes are compared |

An untested term isn't in the ranking, but you can open it from a parent or a child. Its page has its counts and genes, and says why it wasn't tested.

## Keys
| Key | What it does |
|-|-|
| ↑ ↓, Page Up, Page Down, Home, End | Move |
| Enter | Open the selected term |
| Tab | Move among a term's parents, children and genes |
| Esc or Backspace, and `r` | Go back one step, and all the way to the ranking |
| `/` | Search the ranking's names and ids. An older id (`alt_id`) has to be typed whole |
| `s` | Show only significant terms |
| `e` | Hide the terms that one child explains |
| Esc, in the ranking | Clear the filters |
| `i` | List what was left out of your files or overruled, and count the untested terms |
| `?` | Explain the numbers |
| `q` | Quit |

## The numbers
Only the measured genes that have a term are compared. A line of the annotations gives no term if its term is obsolete or unknown, or if its code is ND ("no data"). A gene with no term is left out of your list and the measured genes alike. So is one that has a term only by evidence that you skip, or only outside your branch, which is left out "by your choices". The ranking counts both kinds, and `i` names yours.

A GAF line with NOT in its qualifier rules its gene out of its term. It overrules every line that gives the gene that term or a narrower one. An overruled line gives the gene nothing, in broader terms either, though another of its lines may still lead there. A NOT line that has the code ND, or whose code you skip, overrules nothing. So skipping a code can put a gene back in a term.

A term's p-value is the chance that a random list of as many of the compared genes would have at least as many under it as yours (Fisher's exact test, one-sided). Its q-value allows for exactly the terms tested (Benjamini-Hochberg). Those are the terms that fit your choices and have a compared gene, even if none of them is yours. A term is significant at q ≤ 0.05.

One child *explains* a term if both are significant, and the rest of the term has p > 0.05 once the child's genes are taken out of the experiment. An untested child never does. That's a guide to which term to report, and not a further test.

## Limits
A NOT about one isoform rules out the whole gene, and one under a gene's older symbol is missed. Species aren't told apart, so genes with one symbol are merged, and a line whose database's id is another gene's measured name can go to that gene. Only `is_a` and `part_of`, in their usual spellings, make a parent, and a conditional link always counts. Joined vocabularies share the first one's `default-namespace`. Some damage goes unnoticed: a file that's cut short, a GAF line that's joined to a comment or to a two-column line, or a stray tab beside a symbol.

## What's proved, and what's only tested
The proofs start from what was read from your files and options, and end before anything is drawn. These hold for any run that gets as far as its results:
- The vocabulary has just the terms and links that were read, and a line of the annotations goes only to the gene and the term that it names.
- The genes compared are exactly those described under "The numbers". Each other gene is left out for just one reason.
- A term has exactly the compared genes that were given it or a term below it, and counts each once. It never has a gene that a NOT line rules out of it, and the order of the lines changes no count.
- The terms tested are exactly those described above, whichever genes are on your list. The ranking has each once, with the smallest p-value first.
- A p-value is worked out from the term's own counts and those of the other compared genes. A q-value follows Benjamini and Hochberg's formula over all the tested terms, with the computer's rounding.
- A child is said to explain a term only if it meets the rule above, and whenever one meets it, one is named.
- A filter gives exactly the ranked terms that pass it, in order. The compiler also checks that nothing you do on the screen can change a score.

These are only tested:
- Reading your files and options is tested on examples, and on generated files that are untidy or damaged. That includes recognizing a NOT, a code or a parent, passing on all that was read, the warnings and most refusals.
- The arithmetic of a p-value is compared with exact counts. Expected, and the comparison with 0.05 on which "significant" and "explains" depend, are only tested too.
- The search's matching, the keys and all that's drawn are tested on examples, generated experiments and generated keys.

The tests also compare whole results with a slow model in exact fractions, and run the built program on a genome's worth of generated data. Every run checks that no term is below itself, and that the logarithm of each p-value and q-value is finite.

To run the proofs and the tests, use `stet prove --thorough` and `stet test --thorough --scripts`. NOTES.md has the program's finer rules.
