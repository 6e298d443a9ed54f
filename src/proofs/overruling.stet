part of overruling

// If no line stands for a gene where it's ruled out, it isn't under such a term by any path.
pub proof fn stays_out(
  vocabulary: Vocabulary,
  lines: [List<Gene>],
  denied: [List<Gene>],
  term: TermIndex,
  gene: Gene,
) {
  require lines.size == vocabulary.terms.size, denied.size == lines.size, term < lines.size
  require every at, genes in lines {
    not genes.has(gene) or not is_ruled_out(vocabulary, denied, at, gene)
  }

  claim if is_ruled_out(vocabulary, denied, term, gene) {
    not membership.is_under(vocabulary, lines, term, gene)
  }

  decreases vocabulary.terms.size - term

  prove every child in vocabulary.terms[term].children {
    if is_ruled_out(vocabulary, denied, term, gene) {
      not membership.is_under(vocabulary, lines, child, gene)
    }
  } by {
    prove vocabulary.terms[child].parents.has(term)
    stays_out(vocabulary, lines, denied, child, gene)
  }
}
