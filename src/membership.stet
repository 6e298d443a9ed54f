// Works out which genes are under each term. Throughout, `given` has the genes that were given each
// term itself.
import ./chance { Counts }
import ./experiment { Gene }
import ./vocabulary { TermIndex, Vocabulary }

part proofs/membership

// A gene is under a term if it was given that term, or is under one of the term's children.
pub spec fn is_under(vocabulary: Vocabulary, given: [List<Gene>], term: Int, gene: Gene) -> Bool {
  decreases vocabulary.terms.size - term

  if not 0 <= term < min(vocabulary.terms.size, given.size) { return false }
  given[term].has(gene)
    or any child in vocabulary.terms[term].children { is_under(vocabulary, given, child, gene) }
}

pub spec fn has_no_repeats(genes: [Gene]) -> Bool {
  every i in 0..genes.size {
    every j in 0..i { genes[j] < genes[i] }
  }
}

// Goes through the measured genes one at a time, and counts those that pass the test and are on the
// list, or else those that pass it and aren't. A list in a proof can have any size, so its
// positions are limited to those that fit in a Gene. No real list comes near that.
pub spec fn count_where(is_listed: [Bool], wanted: Bool, passes: fn(Gene) -> Bool) -> Int {
  range_list(0, is_listed.size).count(
    gene => 0 <= gene < min(is_listed.size, Size.largest())
      and passes(gene)
      and is_listed[gene] == wanted
  )
}

pub spec fn count_under(
  is_listed: [Bool],
  vocabulary: Vocabulary,
  given: [List<Gene>],
  term: Int,
  wanted: Bool,
) -> Int {
  count_where(is_listed, wanted, gene => is_under(vocabulary, given, term, gene))
}

// Counts the genes that are under this term but not under this child.
pub spec fn count_without(
  is_listed: [Bool],
  vocabulary: Vocabulary,
  given: [List<Gene>],
  term: Int,
  child: Int,
  wanted: Bool,
) -> Int {
  count_where(
    is_listed,
    wanted,
    gene => is_under(vocabulary, given, term, gene)
      and not is_under(vocabulary, given, child, gene),
  )
}

pub spec fn has_term(given: [List<Gene>], gene: Gene) -> Bool {
  any genes in given { genes.has(gene) }
}

// The gene is under some term of the branch. With no branch, any term will do.
pub spec fn is_in_branch(
  vocabulary: Vocabulary,
  given: [List<Gene>],
  branch: Text?,
  gene: Gene,
) -> Bool {
  branch is none or any at, term in vocabulary.terms {
    term.branch == branch and is_under(vocabulary, given, at, gene)
  }
}

pub spec fn count_with_terms(is_listed: [Bool], given: [List<Gene>], wanted: Bool) -> Int {
  count_where(is_listed, wanted, gene => has_term(given, gene))
}

// A term has all the genes of each child, so its counts are the child's and the rest's together.
pub proof fn splits_at_child(
  is_listed: [Bool],
  vocabulary: Vocabulary,
  given: [List<Gene>],
  term: TermIndex,
  child: TermIndex,
) {
  require given.size == vocabulary.terms.size, term < given.size
  require vocabulary.terms[term].children.has(child)
  claim every wanted: Bool {
    count_under(is_listed, vocabulary, given, term, wanted)
      == count_under(is_listed, vocabulary, given, child, wanted)
        + count_without(is_listed, vocabulary, given, term, child, wanted)
  }
}

// The members are exactly the genes under the term, and each is listed and counted once.
pub spec fn is_right(
  members: Members,
  is_listed: [Bool],
  vocabulary: Vocabulary,
  given: [List<Gene>],
  term: Int,
) -> Bool {
  has_no_repeats(members.genes)
    and every gene: Gene {
      members.genes.has(gene) == is_under(vocabulary, given, term, gene)
    }
    and members.counts.listed == count_under(is_listed, vocabulary, given, term, true)
    and members.counts.unlisted == count_under(is_listed, vocabulary, given, term, false)
}

// A term's genes in ascending order, and how many of them are on the list.
pub data Members { genes: List<Gene>, counts: Counts }

pub fn members_by_term(
  is_listed: [Bool],
  vocabulary: Vocabulary,
  given: [List<Gene>],
) -> List<Members> {
  claim result.size == vocabulary.terms.size and given.size == result.size
  claim every term, members in result { is_right(members, is_listed, vocabulary, given, term) }

  var by_term = List<Members>()
  for term, genes in genes_by_term(vocabulary, given) {
    invariant by_term.size == term
    invariant every done, members in by_term {
      is_right(members, is_listed, vocabulary, given, done)
    }

    by_term.push(Members { genes, counts: count(genes, is_listed) })
    proof counted_once(genes, is_listed, true, gene => is_under(vocabulary, given, term, gene))
    proof counted_once(genes, is_listed, false, gene => is_under(vocabulary, given, term, gene))
  }

  by_term
}

// Keeps only the genes that are under some term of the branch. Those keep their other terms too.
pub fn in_branch(
  gene_count: Size,
  vocabulary: Vocabulary,
  given: [List<Gene>],
  branch: Text?,
) -> List<List<Gene>> {
  claim result.size == given.size
  claim every term, genes in result {
    every gene: Gene {
      genes.has(gene) == (given[term].has(gene) and is_in_branch(vocabulary, given, branch, gene))
    }
  }

  if branch is none { return copy given }

  var by_term = genes_by_term(vocabulary, given)
  for at, term in vocabulary.terms {
    if term.branch != branch { by_term[at].clear() }
  }

  is_kept = marks(gene_count, by_term)
  given.map(genes => genes.filter(gene => is_kept[gene]))
}

// For each measured gene, whether some term has it.
pub fn marks(gene_count: Size, by_term: [List<Gene>]) -> List<Bool> {
  claim result.size == gene_count
  claim every gene, is_marked in result { is_marked == has_term(by_term, gene) }

  var is_given = List.filled(gene_count, false)
  for genes in by_term {
    for gene in genes { is_given[gene] = true }
  }

  is_given
}

pub fn genes_by_term(vocabulary: Vocabulary, given: [List<Gene>]) -> List<List<Gene>> {
  require given.size == vocabulary.terms.size
  claim result.size == vocabulary.terms.size
  claim every genes in result { has_no_repeats(genes) }
  claim every term, genes in result {
    every gene: Gene { genes.has(gene) == is_under(vocabulary, given, term, gene) }
  }

  // Children come after their parents, so going backward finds each child's genes complete.
  var by_term = given.map(_ => List<Gene>())
  for term in reverse 0..given.size {
    invariant every done in term..given.size {
      every gene: Gene {
        by_term[done].has(gene) == is_under(vocabulary, given, done, gene)
      }
    }

    by_term[term] = merged(given[term], vocabulary.terms[term].children, by_term)
  }

  by_term
}

fn merged(own: [Gene], children: [Size], by_term: [List<Gene>]) -> List<Gene> {
  require every child in children { child < by_term.size }
  claim has_no_repeats(result)
  claim every gene: Gene {
    result.has(gene) == (own.has(gene) or any child in children { by_term[child].has(gene) })
  }

  var genes = copy own
  for at, child in children {
    invariant every gene: Gene {
      genes.has(gene) == (own.has(gene) or any done in children[..at] { by_term[done].has(gene) })
    }

    genes.extend(by_term[child])
  }

  genes.sort()
  genes.dedup()
  genes
}

pub fn count(genes: [Gene], is_listed: [Bool]) -> Counts {
  require every gene in genes { gene < is_listed.size }

  Counts {
    listed: genes.count(gene => is_listed[gene] == true),
    unlisted: genes.count(gene => is_listed[gene] == false),
  }
}
