// Sorts the measured genes into those that are compared and those that are left out.
import ./annotations { Annotations }
import ./chance { Counts }
import ./experiment { Experiment, Gene }
import ./membership { Members, count_where, count_with_terms, has_term }
import ./overruling
import ./vocabulary { Vocabulary }

pub type Fates {
  // For each term, the compared genes that were given that very term.
  pub readonly counted: List<List<Gene>>,
  // The measured genes that have a term and that her choices keep.
  pub readonly compared: Counts,
  // The other measured genes, which are left out of every count and score.
  pub readonly without_terms: Members,
  pub readonly left_by_choices: Members,
  // The measured genes that had a line overruled, whether or not they're compared.
  pub readonly overruled: List<Gene>,
  // The measured genes whose names may not match the annotations. No line gives them a term, even
  // one that's skipped or overruled, and none says that there's no data on them.
  pub readonly unmatched: List<Gene>,
}

type Fate = compared | left_by_choices | without_terms

pub fn Fates.new(
  experiment: Experiment,
  vocabulary: Vocabulary,
  annotations: Annotations,
  branch: Text?,
) -> Fates {
  // The lines that no NOT line overrules: of those that she didn't skip, and of them all.
  spec gene_count = experiment.measured.size
  spec standing = overruling.standing(gene_count, vocabulary, annotations.kept)
  spec without_choices = overruling.standing(gene_count, vocabulary, annotations.all)
  spec is_listed = experiment.is_listed

  // By the lines that are kept, a gene has all of its terms if it's under some term of the chosen
  // branch, and otherwise none.
  claim result.counted.size == vocabulary.terms.size
  claim every term, genes in result.counted {
    every gene: Gene {
      genes.has(gene)
        == (standing[term].has(gene)
          and membership.is_in_branch(vocabulary, standing, branch, gene))
    }
  }

  // So her list has no part in that.
  claim identical(result.counted, membership.in_branch(gene_count, vocabulary, standing, branch))

  // The genes that are compared are exactly the measured genes that keep a term.
  claim result.compared.listed == count_with_terms(is_listed, result.counted, true)
  claim result.compared.unlisted == count_with_terms(is_listed, result.counted, false)

  // Each of the other measured genes is recorded as left out for one reason, and is counted once.
  claim every gene: Gene {
    result.without_terms.genes.has(gene)
      == (gene < gene_count
        and not has_term(without_choices, gene)
        and not has_term(result.counted, gene))
  }

  claim every gene: Gene {
    result.left_by_choices.genes.has(gene)
      == (gene < gene_count
        and has_term(without_choices, gene)
        and not has_term(result.counted, gene))
  }

  claim result.with_terms().listed + result.without_terms.counts.listed
    == is_listed.count(each => each)
  claim result.with_terms().total() + result.without_terms.counts.total() == gene_count

  // What she chooses doesn't change how many genes have a term, unless she skips a NOT line.
  claim if annotations.kept.denied == annotations.all.denied {
    result.with_terms().listed == count_with_terms(is_listed, without_choices, true)
      and result.with_terms().unlisted == count_with_terms(is_listed, without_choices, false)
  }

  // Each gene that had a line overruled counts once.
  claim membership.has_no_repeats(result.overruled)
  claim every gene: Gene {
    result.overruled.has(gene)
      == (gene < gene_count and overruling.has_overruled_line(vocabulary, annotations, gene))
  }

  (gene_count, is_listed) = (experiment.measured.size, experiment.is_listed)
  standing = overruling.standing(gene_count, vocabulary, annotations.kept)
  without_choices = overruling.standing(gene_count, vocabulary, annotations.all)
  counted = membership.in_branch(gene_count, vocabulary, standing, branch)
  fates = fate_of_each(is_listed, without_choices, counted)
  without_terms = genes_with(:without_terms, fates, is_listed)
  Fates {
    counted,
    compared: genes_with(:compared, fates, is_listed).counts,
    left_by_choices: genes_with(:left_by_choices, fates, is_listed),
    overruled: overruling.overruled_genes(gene_count, vocabulary, annotations),
    unmatched: unmatched_among(without_terms.genes, gene_count, annotations),
    without_terms,
  }
}

// The counts of the genes that are compared, or would be if she had chosen nothing.
pub fn Fates.with_terms(self) -> Counts { @compared.plus(@left_by_choices.counts) }

spec fn are_right(fates: [Fate], without_choices: [List<Gene>], counted: [List<Gene>]) -> Bool {
  every gene, fate in fates {
    match fate {
      :compared => has_term(counted, gene)
      :left_by_choices => has_term(without_choices, gene) and not has_term(counted, gene)
      :without_terms => not has_term(without_choices, gene) and not has_term(counted, gene)
    }
  }
}

fn fate_of_each(
  is_listed: [Bool],
  without_choices: [List<Gene>],
  counted: [List<Gene>],
) -> List<Fate> {
  claim result.size == is_listed.size and are_right(result, without_choices, counted)
  claim every wanted: Bool {
    count_with(:compared, result, is_listed, wanted) == count_with_terms(is_listed, counted, wanted)
  }

  // Every measured gene has one fate.
  claim every wanted: Bool {
    count_with(:compared, result, is_listed, wanted)
        + count_with(:left_by_choices, result, is_listed, wanted)
        + count_with(:without_terms, result, is_listed, wanted)
      == is_listed.count(each => each == wanted)
  }

  claim if every gene: Gene {
    has_term(without_choices, gene) or not has_term(counted, gene)
  } {
    every wanted: Bool {
      count_with(:compared, result, is_listed, wanted)
          + count_with(:left_by_choices, result, is_listed, wanted)
        == count_with_terms(is_listed, without_choices, wanted)
    }
  }

  is_compared = membership.marks(is_listed.size, counted)
  would_be_compared = membership.marks(is_listed.size, without_choices)
  List<Fate>.filled_by(is_listed.size, gene => if is_compared[gene] {
    :compared
  } else if would_be_compared[gene] {
    :left_by_choices
  } else {
    :without_terms
  })
}

spec fn count_with(fate: Fate, fates: [Fate], is_listed: [Bool], wanted: Bool) -> Int {
  count_where(is_listed, wanted, gene => fates.get(gene) == fate)
}

fn genes_with(fate: Fate, fates: [Fate], is_listed: [Bool]) -> Members {
  require fates.size == is_listed.size
  claim membership.has_no_repeats(result.genes)
  claim every gene: Gene { result.genes.has(gene) == (fates.get(gene) == fate) }
  claim result.counts.listed == count_with(fate, fates, is_listed, true)
  claim result.counts.unlisted == count_with(fate, fates, is_listed, false)

  genes = List<Gene>.filled_by(fates.size, gene => gene).filter(gene => fates[gene] == fate)

  // Counting along that list is counting the genes with this fate, both on her list and off it.
  proof membership.counted_once(genes, is_listed, true, gene => fates.get(gene) == fate)
  proof membership.counted_once(genes, is_listed, false, gene => fates.get(gene) == fate)
  Members { genes, counts: membership.count(genes, is_listed) }
}

fn unmatched_among(
  without_terms: [Gene],
  gene_count: Size,
  annotations: Annotations,
) -> List<Gene> {
  is_given = membership.marks(gene_count, annotations.all.given)
  without_terms.filter(gene => not is_given[gene] and not annotations.with_no_data.has(gene))
}
