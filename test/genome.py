#!/usr/bin/env python3
"""Browses an experiment as large as the Gene Ontology on a human genome, and checks the best term's
numbers against sets and exact whole numbers."""
import math
import random
from pathlib import Path

from terminal import Browser

TERMS, GENES, MEASURED, ANNOTATIONS = 48_000, 25_000, 20_000, 1_000_000
WITHOUT_TERMS, PLANTED = 4_000, 300

rng = random.Random(1)
parents = [[]] + [
    {rng.randrange(term // 4, term // 3 + 1) for _ in range(rng.choice([1, 1, 2, 3]))}
    for term in range(1, TERMS)
]

# As in a real file, the same function is reported many times over.
functions = [
    (rng.randrange(WITHOUT_TERMS, GENES), rng.randrange(TERMS // 2))
    for _ in range(ANNOTATIONS // 4)
]
under = [set() for _ in range(TERMS)]
for gene, term in functions:
    if gene < MEASURED:
        under[term].add(gene)
for term in reversed(range(TERMS)):
    for parent in parents[term]:
        under[parent] |= under[term]

listed = set(rng.sample(range(MEASURED), 1000)) | under[PLANTED]

with open("vocabulary.obo", "w") as file:
    for term in rng.sample(range(TERMS), TERMS):
        file.write(f'[Term]\nid: GO:{term:07}\nname: function {term}\ndef: "{"Words. " * 60}" []\n')
        file.writelines(f"is_a: GO:{parent:07} ! function {parent}\n" for parent in parents[term])
with open("annotations.tsv", "w") as file:
    other_columns = "PMID:1\tIDA\t\tP\tA protein\t\tprotein\ttaxon:9606\t20200101\tDB\t\t"
    for gene, term in functions * 4:
        file.write(f"DB\tP{gene}\tG{gene}\tinvolved_in\tGO:{term:07}\t{other_columns}\n")
Path("measured.txt").write_text("".join(f"G{gene}\n" for gene in range(MEASURED)))
Path("list.txt").write_text("".join(f"G{gene}\n" for gene in [*listed, *range(MEASURED, GENES)]))


def shown(log10):
    return f"{10 ** (log10 % 1):.1f}e{math.floor(log10)}"


# All of the planted term's genes are listed, so its p-value is the chance of drawing them all.
size, tests = len(under[PLANTED]), sum(1 for genes in under if genes)
compared = under[0]
mine = listed & compared
log_p = math.log10(math.comb(len(mine), size)) - math.log10(math.comb(len(compared), size))

browser = Browser(".")
browser.wait_for(
    f"Comparing {len(mine):,} of your genes among {len(compared):,} measured",
    f"5,000 not measured, {len(listed - mine):,} with no term",
    f"all 20,000 measured: {MEASURED - len(compared):,} with no term",
    f"{tests:,} terms tested",
)
browser.press("\r")
browser.wait_for(
    f"function {PLANTED} GO:",
    f"You have {size:,} of its {size:,} measured genes",
    f"p = {shown(log_p)}, and q = {shown(log_p + math.log10(tests))}",
)
browser.press("re/GO:0000000\r\r")
browser.wait_for(f"of its {len(under[0]):,} measured genes")
browser.press("i")
browser.wait_for("5,000, left out")
browser.quit()
