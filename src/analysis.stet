// Everything that's worked out from the researcher's files. It's made once and has no way to
// change, so nothing that she does on the screen can move a score.
import ./annotations { Annotations }
import ./choices { Choices }
import ./experiment { Experiment, Gene }
import ./explanation { Explanation }
import ./fates { Fates }
import ./membership { Members }
import ./overruling
import ./ranking { Ranking, Score }
import ./vocabulary { TermIndex, Vocabulary }

part proofs/analysis

pub type Analysis {
  pub readonly experiment: Experiment,
  pub readonly vocabulary: Vocabulary,
  pub readonly annotations: Annotations,
  pub readonly choices: Choices,
  pub readonly fates: Fates,
  pub readonly ranking: Ranking,

  // These have an item for each term.
  pub readonly members: List<Members>,
  pub readonly explanations: List<Explanation> = [],
}
  claim @members.size == @vocabulary.terms.size and @ranking.untested.size == @members.size
  claim @fates.counted.size == @members.size
  claim every term, members in @members {
    membership.is_right(members, @experiment.is_listed, @vocabulary, @fates.counted, term)
  }
  claim every score in @ranking.scores {
    score.term < @members.size
      and @members[score.term].counts.listed + @members[score.term].counts.unlisted > 0
  }

pub fn Analysis.new(
  take experiment: Experiment,
  take vocabulary: Vocabulary,
  take annotations: Annotations,
  take choices: Choices,
) -> Analysis {
  spec standing = old overruling.standing(experiment.measured.size, vocabulary, annotations.kept)

  // Neither of the sizes has any part in which genes are compared.
  claim identical(result.fates, Fates(experiment, vocabulary, annotations, choices.branch))

  claim result.members.size == vocabulary.terms.size
  claim every term, members in result.members {
    membership.is_right(members, experiment.is_listed, vocabulary, result.fates.counted, term)
  }

  // Genes still pass up every link, even from another branch.
  claim every term, members in result.members {
    every gene: Gene {
      members.genes.has(gene)
        == (membership.is_under(vocabulary, standing, term, gene)
          and membership.is_in_branch(vocabulary, standing, choices.branch, gene))
    }
  } by {
    membership.branch_keeps_links(vocabulary, standing, result.fates.counted, choices.branch, term)
  }

  // A gene is never under a term that a NOT line denies it, unless she skipped that line.
  claim every term, members in result.members {
    every gene in annotations.kept.denied[term] { not members.genes.has(gene) }
  } by {
    overruling.stays_out(vocabulary, standing, annotations.kept.denied, term, gene)
  }

  // The terms are ranked by their own counts, among just the genes that are compared.
  claim identical(
    result.ranking,
    Ranking(vocabulary, result.members.map(under => under.counts), result.fates.compared, choices),
  )

  // Of a child and its parent that tie, the child comes first.
  claim every term, parent in vocabulary.terms {
    every child in parent.children {
      if result.place(child) is some(at) and result.place(term) is some(parent_at) {
        result.ranking.scores[at].p.ln != result.ranking.scores[parent_at].p.ln or at < parent_at
      }
    }
  }

  // A tested child's parent has genes enough to be tested.
  claim every term, parent in vocabulary.terms {
    every child in parent.children {
      result.ranking.untested[child] is not none
        or result.ranking.untested[term] is not some(:no_genes | :too_small)
    }
  }

  // The verdict that the screen reads for a term is that term's own.
  claim result.explanations.size == vocabulary.terms.size
  claim every term, verdict in result.explanations {
    identical(verdict, explanation.explain(result, term))
  }

  claim every term, verdict in result.explanations {
    if verdict is :one_child(rest) {
      vocabulary.terms[term].children.has(rest.child)
        and result.is_significant(term)
        and result.is_significant(rest.child)
        and not explanation.remainder(result, term, rest.child).p.is_small()
    }
  }

  // The screen names genes and terms from the same inputs that were counted.
  claim identical(result.experiment, experiment)
    and identical(result.vocabulary, vocabulary)
    and identical(result.annotations, annotations)
    and result.choices == choices

  fates = Fates(experiment, vocabulary, annotations, choices.branch)
  members = membership.members_by_term(experiment.is_listed, vocabulary, fates.counted)
  prove every term, parent in vocabulary.terms {
    every child in parent.children {
      members[child].counts.listed <= members[term].counts.listed
        and members[child].counts.unlisted <= members[term].counts.unlisted
    }
  } by {
    membership.splits_at_child(experiment.is_listed, vocabulary, fates.counted, term, child)
  }

  ranking = Ranking(vocabulary, members.map(under => under.counts), fates.compared, choices)

  // An explanation needs the scores of the term's children, so these come last.
  var analysis = Analysis { experiment, vocabulary, annotations, choices, fates, ranking, members }
  analysis.explanations =
    List.filled_by(analysis.members.size, term => explanation.explain(analysis, term))
  analysis
}

// A term that isn't tested has no place and no score.
pub fn Analysis.place(self, term: TermIndex) -> Size? { @ranking.place(term) }

pub fn Analysis.score(self, term: TermIndex) -> Score? { @ranking.score(term) }

pub fn Analysis.is_significant(self, term: TermIndex) -> Bool {
  claim result == any score in @ranking.scores { score.term == term and score.q.is_small() }

  @score(term) is some(score) and score.is_significant()
}

pub fn Analysis.has_genes(self, term: TermIndex) -> Bool { @members[term].counts.total() > 0 }

pub fn Analysis.is_explained(self, term: TermIndex) -> Bool { @explanations[term] is :one_child(_) }

// How many of the term's genes a random list of the same size would have, on average.
pub fn Analysis.expected(self, term: TermIndex) -> F64 {
  F64(@members[term].counts.total()) * F64(@fates.compared.listed) / F64(@fates.compared.total())
}

// Sorts some terms as the ranking has them, with those that weren't tested at the end.
pub fn Analysis.in_ranked_order(self, terms: [TermIndex]) -> List<TermIndex> {
  terms.sorted_by(term => @place(term) else @ranking.scores.size)
}
