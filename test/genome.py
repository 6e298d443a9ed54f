#!/usr/bin/env python3
"""Browses an experiment as large as the Gene Ontology on a human genome, and checks the best term's
numbers against sets and exact whole numbers, first with no option, then with them all, and then
with NOT and ND lines."""
import math
import random
from pathlib import Path

from terminal import Browser

TERMS, GENES, MEASURED, ANNOTATIONS = 48_000, 25_000, 20_000, 1_000_000
WITHOUT_TERMS, PLANTED = 4_000, 300

rng = random.Random(1)
parents = [[]] + [
    {rng.randrange(term // 4, term // 3 + 1) for _ in range(rng.choice([1, 1, 2, 3]))}
    for term in range(1, TERMS)
]

# As in a real file, the same function is reported many times over.
functions = [
    (rng.randrange(WITHOUT_TERMS, GENES), rng.randrange(TERMS // 2))
    for _ in range(ANNOTATIONS // 4)
]


def genes_by_term(lines):
    under = [set() for _ in range(TERMS)]
    for gene, term in lines:
        if gene < MEASURED:
            under[term].add(gene)
    for term in reversed(range(TERMS)):
        for parent in parents[term]:
            under[parent] |= under[term]
    return under


def branch(term):
    return "biological_process" if term >= 100 and term % 3 == 0 else "molecular_function"


def code(gene, term):
    return "IEA" if gene % 10 == 0 or (gene + term) % 2 == 0 else "IDA"


under = genes_by_term(functions)
listed = set(rng.sample(range(MEASURED), 1000)) | under[PLANTED]

with open("vocabulary.obo", "w") as file:
    for term in rng.sample(range(TERMS), TERMS):
        file.write(f'[Term]\nid: GO:{term:07}\nname: function {term}\ndef: "{"Words. " * 60}" []\n')
        file.write(f"namespace: {branch(term)}\n")
        file.writelines(f"is_a: GO:{parent:07} ! function {parent}\n" for parent in parents[term])
with open("annotations.tsv", "w") as file:
    other_columns = "\tP\tA protein\t\tprotein\ttaxon:9606\t20200101\tDB\t\t"
    for gene, term in functions * 4:
        file.write(f"DB\tP{gene}\tG{gene}\tinvolved_in\tGO:{term:07}\t")
        file.write(f"PMID:1\t{code(gene, term)}\t{other_columns}\n")
Path("measured.txt").write_text("".join(f"G{gene}\n" for gene in range(MEASURED)))
Path("list.txt").write_text("".join(f"G{gene}\n" for gene in [*listed, *range(MEASURED, GENES)]))


def shown(log10):
    return f"{10 ** (log10 % 1):.1f}e{math.floor(log10)}"


def planted_page(size, compared, tests):
    """The planted term's genes are all listed, so its p is the chance of drawing them all."""
    ways = math.comb(len(listed & compared), size)
    log_p = math.log10(ways) - math.log10(math.comb(len(compared), size))
    return (
        f"function {PLANTED} GO:",
        f"You have {size:,} of its {size:,} measured genes",
        f"p = {shown(log_p)}, and q = {shown(log_p + math.log10(tests))}",
    )


compared, tests = under[0], sum(1 for genes in under if genes)
mine = listed & compared

browser = Browser(".")
browser.wait_for(
    f"Comparing {len(mine):,} of your genes among {len(compared):,} measured",
    f"5,000 not measured, {len(listed - mine):,} with no term",
    f"all 20,000 measured: {MEASURED - len(compared):,} with no term",
    f"{tests:,} terms tested",
)
browser.press("\r")
browser.wait_for(*planted_page(len(under[PLANTED]), compared, tests))
browser.press("re/GO:0000000\r\r")
browser.wait_for(f"of its {len(under[0]):,} measured genes")
browser.press("i")
browser.wait_for("5,000, left out")
browser.quit()

curated = genes_by_term((gene, term) for gene, term in functions if code(gene, term) != "IEA")
in_branch = [curated[term] for term in range(TERMS) if branch(term) == "biological_process"]
kept, tests = set().union(*in_branch), sum(1 for genes in in_branch if 10 <= len(genes) <= 2000)

browser = Browser(
    ".", "--skip-evidence=IEA", "--branch=biological_process", "--min-size=10", "--max-size=2000"
)
browser.wait_for(
    f"Comparing {len(listed & kept):,} of your genes among {len(kept):,} measured",
    f"{len(listed - mine):,} with no term, {len(mine - kept):,} by your choices",
    f"{MEASURED - len(compared):,} with no term, {len(compared - kept):,} by your choices",
    f"{tests:,} terms tested",
)
browser.press("\r")
browser.wait_for(*planted_page(len(curated[PLANTED]), kept, tests), "Branch: biological_process")
browser.quit()

# Most genes get a NOT line, for one of their terms or a term anywhere above it, up to the root.
denied = [set() for _ in range(GENES)]
with open("annotations.tsv", "a") as file:
    for gene, term in rng.sample(functions, 30_000):
        while term > 0 and rng.random() < 0.7:
            term = rng.choice(sorted(parents[term]))
        denied[gene].add(term)
        file.write(f"DB\tP{gene}\tG{gene}\tNOT|involved_in\tGO:{term:07}\t")
        file.write(f"PMID:1\tIDA\t{other_columns}\n")

    # The genes that have no term get a line for the root, which says that there's no data.
    for gene in range(WITHOUT_TERMS):
        file.write(f"DB\tP{gene}\tG{gene}\tinvolved_in\tGO:0000000\tPMID:1\tND\t{other_columns}\n")

above = []
for term in range(TERMS):
    above.append({term}.union(*(above[parent] for parent in parents[term])))
standing = genes_by_term((gene, term) for gene, term in functions if not denied[gene] & above[term])
overruled = {gene for gene, term in functions if gene < MEASURED and denied[gene] & above[term]}
left, tests = standing[0], sum(1 for genes in standing if genes)

browser = Browser(".")
browser.wait_for(
    f"Comparing {len(listed & left):,} of your genes among {len(left):,} measured",
    f"all 20,000 measured: {MEASURED - len(left):,} with no term",
    f"{tests:,} terms tested",
)
browser.press("\r")
browser.wait_for(*planted_page(len(standing[PLANTED]), left, tests))
browser.press("i\x1b[F")
browser.wait_for(f"All measured genes with an overruled line: {len(overruled):,}, ruled out")
browser.quit()
