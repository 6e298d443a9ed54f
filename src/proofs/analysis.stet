// Rules that compare two runs. Nothing calls these, and each is proved to be true whenever both of
// its runs get as far as their results.
part of analysis

// The same terms are tested, whichever of the measured genes are on her list.
pub fn tests_ignore_the_list(
  hers: Experiment,
  other: Experiment,
  vocabulary: Vocabulary,
  annotations: Annotations,
  choices: Choices,
) -> ProofOnly<Bool> {
  require hers.measured.size == other.measured.size
  claim result

  first = Analysis(hers, vocabulary, annotations, choices)
  second = Analysis(other, vocabulary, annotations, choices)
  prove every term in 0..vocabulary.terms.size {
    first.ranking.untested[term] == second.ranking.untested[term]
  } by {
    membership.size_ignores_list(
      hers.is_listed, other.is_listed, vocabulary, first.fates.counted, term,
    )
  }

  proof_only(
    every term in 0..vocabulary.terms.size {
      (first.score(term) is none) == (second.score(term) is none)
    }
  )
}

// The lines that are kept say the same of this gene, in whatever order and however often.
spec fn keep_same_lines(annotations: Annotations, other: Annotations, gene: Gene) -> Bool {
  membership.agree_on(annotations.kept.given, other.kept.given, gene)
    and membership.agree_on(annotations.kept.denied, other.kept.denied, gene)
}

// The run counts what's left of the kept lines, for the genes that are then in the branch.
spec fn counts_what_stands(run: Analysis, standing: [List<Gene>]) -> Bool {
  standing.size == run.fates.counted.size
    and run.annotations.kept.given.size == standing.size
    and every term, genes in standing {
      every gene: Gene {
        genes.has(gene)
            == (run.annotations.kept.given[term].has(gene)
              and not overruling.is_ruled_out(
                run.vocabulary, run.annotations.kept.denied, term, gene,
              ))
          and run.fates.counted[term].has(gene)
            == (genes.has(gene)
              and membership.is_in_branch(run.vocabulary, standing, run.choices.branch, gene))
      }
    }
}

proof fn counts_own_lines(
  first: Analysis,
  standing: [List<Gene>],
  second: Analysis,
  other: [List<Gene>],
  gene: Gene,
) {
  require counts_what_stands(first, standing), counts_what_stands(second, other)
  require identical(first.vocabulary, second.vocabulary),
    first.choices.branch == second.choices.branch
  require keep_same_lines(first.annotations, second.annotations, gene)
  claim membership.agree_on(first.fates.counted, second.fates.counted, gene)

  vocabulary = first.vocabulary
  prove every term in 0..standing.size { standing[term].has(gene) == other[term].has(gene) } by {
    overruling.ruling_goes_by_own_lines(
      vocabulary, first.annotations.kept.denied, second.annotations.kept.denied, term, gene,
    )
  }

  prove every term in 0..standing.size {
    membership.is_under(vocabulary, standing, term, gene)
      == membership.is_under(vocabulary, other, term, gene)
  }
}

// A gene's terms go only by its own lines, so no line for another gene changes them, NOT or not.
pub fn terms_go_by_own_lines(
  experiment: Experiment,
  vocabulary: Vocabulary,
  annotations: Annotations,
  other_annotations: Annotations,
  choices: Choices,
  gene: Gene,
) -> ProofOnly<Bool> {
  proved require keep_same_lines(annotations, other_annotations, gene)
  claim result

  first = Analysis(experiment, vocabulary, annotations, choices)
  second = Analysis(experiment, vocabulary, other_annotations, choices)
  (standing, other) = (first.standing(), second.standing())
  proof counts_own_lines(first, standing, second, other, gene)
  prove every term in 0..vocabulary.terms.size {
    first.members[term].genes.has(gene) == second.members[term].genes.has(gene)
  } by {
    membership.under_goes_by_own_lines(
      vocabulary, first.fates.counted, second.fates.counted, term, gene,
    )
  }

  proof_only(
    every term in 0..vocabulary.terms.size {
      first.members[term].genes.has(gene) == second.members[term].genes.has(gene)
    }
  )
}

fn Analysis.standing(self) -> List<List<Gene>> {
  overruling.standing(@experiment.measured.size, @vocabulary, @annotations.kept)
}

// Two runs that keep the same lines and choose the same branch have the same counts and p-values,
// whatever order the lines are in, whatever sizes they choose and whatever other lines they skip.
pub fn only_lines_and_branch_count(
  experiment: Experiment,
  vocabulary: Vocabulary,
  annotations: Annotations,
  choices: Choices,
  other_annotations: Annotations,
  other_choices: Choices,
) -> ProofOnly<Bool> {
  require choices.branch == other_choices.branch
  proved require every gene: Gene { keep_same_lines(annotations, other_annotations, gene) }
  claim result

  first = Analysis(experiment, vocabulary, annotations, choices)
  second = Analysis(experiment, vocabulary, other_annotations, other_choices)
  (standing, other) = (first.standing(), second.standing())
  prove every gene: Gene {
    membership.agree_on(first.fates.counted, second.fates.counted, gene)
  } by {
    counts_own_lines(first, standing, second, other, gene)
  }

  proof membership.total_goes_by_lines(
    experiment.is_listed, first.fates.counted, second.fates.counted,
  )
  prove every term in 0..vocabulary.terms.size {
    first.members[term].counts == second.members[term].counts
  } by {
    membership.counts_go_by_lines(
      experiment.is_listed, vocabulary, first.fates.counted, second.fates.counted, term,
    )
  }

  proof_only(
    first.fates.compared == second.fates.compared and every term in 0..vocabulary.terms.size {
      first.members[term].counts == second.members[term].counts
        and if first.score(term) is some(score) and second.score(term) is some(again) {
          identical(score.p, again.p)
        }
    }
  )
}
