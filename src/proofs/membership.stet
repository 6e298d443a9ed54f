part of membership

proof fn counted_once(
  genes: [Gene],
  is_listed: [Bool],
  vocabulary: Vocabulary,
  direct: [List<Gene>],
  term: Int,
  wanted: Bool,
) {
  require has_no_repeats(genes), every gene in genes { gene < is_listed.size }
  require every gene: Gene { genes.has(gene) == is_under(vocabulary, direct, term, gene) }
  claim genes.count(gene => is_listed[gene] == wanted)
    == count_under(is_listed, vocabulary, direct, term, wanted)

  same_count(
    genes,
    is_listed.size,
    gene => gene < is_listed.size and is_listed[gene] == wanted,
    gene => 0 <= gene < min(is_listed.size, 1 << 56)
      and is_under(vocabulary, direct, term, gene)
      and is_listed[gene] == wanted,
  )
}

// `genes` are the measured genes that have no term.
proof fn splits_by_terms(genes: [Gene], is_listed: [Bool], direct: [List<Gene>], wanted: Bool) {
  require has_no_repeats(genes), every gene in genes { gene < is_listed.size }
  require is_listed.size <= 1 << 56
  require every gene: Gene {
    genes.has(gene) == (gene < is_listed.size and not has_term(direct, gene))
  }

  claim genes.count(gene => is_listed[gene] == wanted) + count_with_terms(is_listed, direct, wanted)
    == is_listed.count(each => each == wanted)

  same_count(
    genes,
    is_listed.size,
    gene => gene < is_listed.size and is_listed[gene] == wanted,
    gene => 0 <= gene < min(is_listed.size, 1 << 56)
      and not has_term(direct, gene)
      and is_listed[gene] == wanted,
  )
}

// Counting along a list with no repeats is the same as trying each number in turn.
proof fn same_count(genes: [Gene], end: Int, in_list: fn(Gene) -> Bool, in_range: fn(Int) -> Bool) {
  require has_no_repeats(genes), every gene in genes { gene < end }
  require every number in 0..end {
    in_range(number) == any gene in genes { gene == number and in_list(gene) }
  }

  claim genes.count(in_list) == range_list(0, end).count(in_range)
  decreases end

  if end > 0 {
    same_count(
      if genes.last() == end - 1 { genes[..genes.size - 1] } else { genes },
      end - 1,
      in_list,
      in_range,
    )
  }
}
