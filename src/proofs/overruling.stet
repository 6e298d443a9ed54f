part of overruling

// If no line stands for a gene where it's ruled out, it isn't under such a term by any path.
pub proof fn stays_out(
  vocabulary: Vocabulary,
  lines: [List<Gene>],
  denied: [List<Gene>],
  term: TermIndex,
  gene: Gene,
) {
  require lines.size == vocabulary.terms.size, denied.size == lines.size, term < lines.size
  require every at, genes in lines {
    not genes.has(gene) or not is_ruled_out(vocabulary, denied, at, gene)
  }

  claim if is_ruled_out(vocabulary, denied, term, gene) {
    not membership.is_under(vocabulary, lines, term, gene)
  }

  decreases vocabulary.terms.size - term

  prove every child in vocabulary.terms[term].children {
    if is_ruled_out(vocabulary, denied, term, gene) {
      not membership.is_under(vocabulary, lines, child, gene)
    }
  } by {
    stays_out(vocabulary, lines, denied, child, gene)
  }
}

pub proof fn ruling_goes_by_own_lines(
  vocabulary: Vocabulary,
  denied: [List<Gene>],
  other: [List<Gene>],
  term: TermIndex,
  gene: Gene,
) {
  require membership.agree_on(denied, other, gene), term < vocabulary.terms.size
  claim is_ruled_out(vocabulary, denied, term, gene) == is_ruled_out(vocabulary, other, term, gene)
  decreases term

  prove every parent in vocabulary.terms[term].parents {
    is_ruled_out(vocabulary, denied, parent, gene) == is_ruled_out(vocabulary, other, parent, gene)
  } by {
    ruling_goes_by_own_lines(vocabulary, denied, other, parent, gene)
  }
}

proof fn needs_a_conflict(
  vocabulary: Vocabulary,
  given: [List<Gene>],
  denied: [List<Gene>],
  term: TermIndex,
  gene: Gene,
) {
  require given.size == vocabulary.terms.size, denied.size == given.size, term < given.size
  require not has_conflict(vocabulary, given, denied, gene)

  claim if membership.is_under(vocabulary, given, term, gene) {
    not is_ruled_out(vocabulary, denied, term, gene)
  }

  decreases term

  prove every parent in vocabulary.terms[term].parents {
    if membership.is_under(vocabulary, given, term, gene) {
      not is_ruled_out(vocabulary, denied, parent, gene)
    }
  } by {
    needs_a_conflict(vocabulary, given, denied, parent, gene)
  }
}
