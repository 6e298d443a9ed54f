// Rules that compare two runs. Nothing calls these, and each is proved to be true whenever both of
// its runs get as far as their results.
part of analysis

// The same terms are tested, whichever of the measured genes are on her list.
pub fn tests_ignore_the_list(
  hers: Experiment,
  other: Experiment,
  vocabulary: Vocabulary,
  annotations: Annotations,
  choices: Choices,
) -> ProofOnly<Bool> {
  require hers.measured.size == other.measured.size
  claim result

  first = Analysis(hers, vocabulary, annotations, choices)
  second = Analysis(other, vocabulary, annotations, choices)
  prove every term in 0..vocabulary.terms.size {
    first.untested[term] == second.untested[term]
  } by {
    membership.size_ignores_list(hers.is_listed, other.is_listed, vocabulary, first.counted, term)
  }

  proof_only(
    every term in 0..vocabulary.terms.size {
      (first.score(term) is none) == (second.score(term) is none)
    }
  )
}

// Two runs that keep the same lines and choose the same branch have the same counts and p-values,
// whatever sizes they choose and whatever other lines they skip.
pub fn only_lines_and_branch_count(
  experiment: Experiment,
  vocabulary: Vocabulary,
  annotations: Annotations,
  choices: Choices,
  other_annotations: Annotations,
  other_choices: Choices,
) -> ProofOnly<Bool> {
  require annotations.kept == other_annotations.kept, choices.branch == other_choices.branch
  require annotations.kept_denied == other_annotations.kept_denied
  claim result

  first = Analysis(experiment, vocabulary, annotations, choices)
  second = Analysis(experiment, vocabulary, other_annotations, other_choices)
  proof_only(
    first.all == second.all and every term in 0..vocabulary.terms.size {
      first.members[term].counts == second.members[term].counts
        and if first.score(term) is some(score) and second.score(term) is some(again) {
          identical(score.p, again.p)
        }
    }
  )
}
