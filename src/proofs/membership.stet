part of membership

// A list of the genes that pass a test, with no repeats, has the same counts as the test.
pub proof fn counted_once(
  genes: [Gene],
  is_listed: [Bool],
  wanted: Bool,
  passes: fn(Gene) -> Bool,
) {
  require has_no_repeats(genes), is_listed.size <= Size.largest()
  require every gene: Gene { genes.has(gene) == (gene < is_listed.size and passes(gene)) }
  claim genes.count(gene => is_listed[gene] == wanted) == count_where(is_listed, wanted, passes)

  same_count(
    genes,
    is_listed.size,
    gene => gene < is_listed.size and is_listed[gene] == wanted,
    gene => 0 <= gene < min(is_listed.size, Size.largest())
      and passes(gene)
      and is_listed[gene] == wanted,
  )
}

// `counted` is `given` with only the genes of the branch.
pub proof fn branch_keeps_links(
  vocabulary: Vocabulary,
  given: [List<Gene>],
  counted: [List<Gene>],
  branch: Text?,
  term: TermIndex,
) {
  require counted.size == given.size, given.size == vocabulary.terms.size, term < given.size
  require every at, genes in counted {
    every gene: Gene {
      genes.has(gene) == (given[at].has(gene) and is_in_branch(vocabulary, given, branch, gene))
    }
  }

  claim every gene: Gene {
    is_under(vocabulary, counted, term, gene)
      == (is_under(vocabulary, given, term, gene) and is_in_branch(vocabulary, given, branch, gene))
  }

  decreases vocabulary.terms.size - term

  prove every child in vocabulary.terms[term].children {
    every gene: Gene {
      is_under(vocabulary, counted, child, gene)
        == (is_under(vocabulary, given, child, gene)
          and is_in_branch(vocabulary, given, branch, gene))
    }
  } by {
    branch_keeps_links(vocabulary, given, counted, branch, child)
  }
}

// A term's two counts have the same sum, whichever genes are on the list.
pub proof fn size_ignores_list(
  is_listed: [Bool],
  other: [Bool],
  vocabulary: Vocabulary,
  given: [List<Gene>],
  term: Int,
) {
  require is_listed.size == other.size
  claim count_under(is_listed, vocabulary, given, term, true)
      + count_under(is_listed, vocabulary, given, term, false)
    == count_under(other, vocabulary, given, term, true)
      + count_under(other, vocabulary, given, term, false)
}

// Counting along a list with no repeats is the same as trying each number in turn.
proof fn same_count(genes: [Gene], end: Int, in_list: fn(Gene) -> Bool, in_range: fn(Int) -> Bool) {
  require has_no_repeats(genes), every gene in genes { gene < end }
  require every number in 0..end {
    in_range(number) == any gene in genes { gene == number and in_list(gene) }
  }

  claim genes.count(in_list) == range_list(0, end).count(in_range)
  decreases end

  if end > 0 {
    same_count(
      if genes.last() == end - 1 { genes[..genes.size - 1] } else { genes },
      end - 1,
      in_list,
      in_range,
    )
  }
}

// The two sets of lines name the gene for the same terms, in whatever order and however often.
pub spec fn agree_on(lines: [List<Gene>], other: [List<Gene>], gene: Gene) -> Bool {
  lines.size == other.size
    and every term, genes in lines { genes.has(gene) == other[term].has(gene) }
}

pub proof fn under_goes_by_own_lines(
  vocabulary: Vocabulary,
  lines: [List<Gene>],
  other: [List<Gene>],
  term: TermIndex,
  gene: Gene,
) {
  require agree_on(lines, other, gene), term < vocabulary.terms.size
  claim is_under(vocabulary, lines, term, gene) == is_under(vocabulary, other, term, gene)
  decreases vocabulary.terms.size - term

  prove every child in vocabulary.terms[term].children {
    is_under(vocabulary, lines, child, gene) == is_under(vocabulary, other, child, gene)
  } by {
    under_goes_by_own_lines(vocabulary, lines, other, child, gene)
  }
}

pub proof fn counts_go_by_lines(
  is_listed: [Bool],
  vocabulary: Vocabulary,
  lines: [List<Gene>],
  other: [List<Gene>],
  term: TermIndex,
) {
  require every gene: Gene { agree_on(lines, other, gene) }
  require term < vocabulary.terms.size
  claim every wanted: Bool {
    count_under(is_listed, vocabulary, lines, term, wanted)
      == count_under(is_listed, vocabulary, other, term, wanted)
  }

  prove every gene: Gene {
    is_under(vocabulary, lines, term, gene) == is_under(vocabulary, other, term, gene)
  }
}

pub proof fn total_goes_by_lines(is_listed: [Bool], lines: [List<Gene>], other: [List<Gene>]) {
  require every gene: Gene { agree_on(lines, other, gene) }
  claim every wanted: Bool {
    count_with_terms(is_listed, lines, wanted) == count_with_terms(is_listed, other, wanted)
  }

  prove every gene: Gene { has_term(lines, gene) == has_term(other, gene) }
}
