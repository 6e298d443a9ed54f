// Everything that's worked out from the researcher's files. It's made once and has no way to
// change, so nothing that she does on the screen can move a score.
import ./annotations { Annotations }
import ./chance
import ./choices { Choices, Untested }
import ./experiment { Experiment, Gene }
import ./explanation { Explanation }
import ./fates { Fates }
import ./membership { Members }
import ./overruling
import ./ranking { Score }
import ./vocabulary { TermIndex, Vocabulary }

part proofs/analysis

pub type Analysis {
  pub readonly experiment: Experiment,
  pub readonly vocabulary: Vocabulary,
  pub readonly annotations: Annotations,
  pub readonly choices: Choices,
  pub readonly fates: Fates,
  // One score for each term that was tested, the most surprising first.
  pub readonly scores: List<Score>,

  // These have an item for each term. A place is a position in `scores`.
  pub readonly members: List<Members>,
  pub readonly untested: List<Untested?>,
  pub readonly explanations: List<Explanation> = [],
  places: List<Size?>,
}
  claim @members.size == @vocabulary.terms.size and @places.size == @members.size
  claim @fates.counted.size == @members.size
  claim every term, members in @members {
    membership.is_right(members, @experiment.is_listed, @vocabulary, @fates.counted, term)
  }
  claim every score in @scores {
    score.term < @members.size
      and @members[score.term].counts.listed + @members[score.term].counts.unlisted > 0
  }
  // A term's place leads to its own score, and each score is at its term's place.
  claim every term, place in @places {
    place is not some(at) or at < @scores.size and @scores[at].term == term
  }
  claim every at, score in @scores { score.term < @places.size and @places[score.term] == at }

pub fn Analysis.new(
  take experiment: Experiment,
  take vocabulary: Vocabulary,
  take annotations: Annotations,
  take choices: Choices,
) -> Analysis {
  spec standing = old overruling.standing(experiment.measured.size, vocabulary, annotations.kept)

  // Neither of the sizes has any part in which genes are compared.
  claim identical(result.fates, Fates(experiment, vocabulary, annotations, choices.branch))

  claim result.members.size == vocabulary.terms.size
  claim every term, members in result.members {
    membership.is_right(members, experiment.is_listed, vocabulary, result.fates.counted, term)
  }

  // Genes still pass up every link, even from another branch.
  claim every term, members in result.members {
    every gene: Gene {
      members.genes.has(gene)
        == (membership.is_under(vocabulary, standing, term, gene)
          and membership.is_in_branch(vocabulary, standing, choices.branch, gene))
    }
  } by {
    membership.branch_keeps_links(vocabulary, standing, result.fates.counted, choices.branch, term)
  }

  // A gene is never under a term that a NOT line denies it, unless she skipped that line.
  claim every term, members in result.members {
    every gene in annotations.kept.denied[term] { not members.genes.has(gene) }
  } by {
    overruling.stays_out(vocabulary, standing, annotations.kept.denied, term, gene)
  }

  claim result.untested.size == vocabulary.terms.size
  claim every term, reason in result.untested {
    reason
      == choices.why_untested(vocabulary.terms[term].branch, result.members[term].counts.total())
  }

  claim every term, reason in result.untested {
    result.scores.count(score => score.term == term) == if reason is none { 1 } else { 0 }
  }

  // The score that the screen reads for a term comes from that term's own counts.
  claim every term, members in result.members {
    match result.score(term) {
      some(score) => score.term == term
        and identical(
          score.p,
          chance.p_value(members.counts, result.fates.compared.minus(members.counts)),
        )
      none => result.untested[term] is not none
    }
  }

  claim every at, later in result.scores {
    every score in result.scores[..at] {
      ranking.comes_before(
        score,
        result.members[score.term].counts,
        later,
        result.members[later.term].counts,
      ) and score.q.ln <= later.q.ln
    }
  }

  // Of a child and its parent that tie, the child comes first.
  claim every term, parent in vocabulary.terms {
    every child in parent.children {
      if result.place(child) is some(at) and result.place(term) is some(parent_at) {
        result.scores[at].p.ln != result.scores[parent_at].p.ln or at < parent_at
      }
    }
  }

  // A tested child's parent has genes enough to be tested.
  claim every term, parent in vocabulary.terms {
    every child in parent.children {
      result.untested[child] is not none
        or result.untested[term] is not some(:no_genes | :too_small)
    }
  }

  claim every at, score in result.scores {
    chance.is_q_value(score.q, result.scores.map(each => each.p), at)
  }

  // The verdict that the screen reads for a term is that term's own.
  claim result.explanations.size == vocabulary.terms.size
  claim every term, verdict in result.explanations {
    identical(verdict, explanation.explain(result, term))
  }

  claim every term, verdict in result.explanations {
    if verdict is :one_child(rest) {
      vocabulary.terms[term].children.has(rest.child)
        and result.is_significant(term)
        and result.is_significant(rest.child)
        and not explanation.remainder(result, term, rest.child).p.is_small()
    }
  }

  // The screen names genes and terms from the same inputs that were counted.
  claim identical(result.experiment, experiment)
    and identical(result.vocabulary, vocabulary)
    and identical(result.annotations, annotations)
    and result.choices == choices

  fates = Fates(experiment, vocabulary, annotations, choices.branch)
  members = membership.members_by_term(experiment.is_listed, vocabulary, fates.counted)
  prove every term, parent in vocabulary.terms {
    every child in parent.children {
      members[child].counts.listed <= members[term].counts.listed
        and members[child].counts.unlisted <= members[term].counts.unlisted
    }
  } by {
    membership.splits_at_child(experiment.is_listed, vocabulary, fates.counted, term, child)
  }

  untested = List.filled_by(
    members.size,
    term => choices.why_untested(vocabulary.terms[term].branch, members[term].counts.total()),
  )
  scores = ranking.rank(
    members.map(under => under.counts),
    untested.map(reason => reason is none),
    fates.compared,
  )

  var places = List<Size?>.filled(members.size, none)
  for place, score in scores {
    invariant every term, found in places {
      found is not some(at) or at < place and scores[at].term == term
    }

    invariant every at in 0..place { places[scores[at].term] == at }

    places[score.term] = place
  }

  // An explanation needs the scores of the term's children, so these come last.
  var analysis = Analysis {
    experiment,
    vocabulary,
    annotations,
    choices,
    fates,
    scores,
    members,
    untested,
    places,
  }

  analysis.explanations =
    List.filled_by(analysis.members.size, term => explanation.explain(analysis, term))
  analysis
}

// A term that isn't tested has no place and no score.
pub fn Analysis.place(self, term: TermIndex) -> Size? { @places[term] }

pub fn Analysis.score(self, term: TermIndex) -> Score? { @scores[try @place(term)] }

pub fn Analysis.is_significant(self, term: TermIndex) -> Bool {
  claim result == any score in @scores { score.term == term and score.q.is_small() }

  @score(term) is some(score) and score.is_significant()
}

pub fn Analysis.has_genes(self, term: TermIndex) -> Bool { @members[term].counts.total() > 0 }

pub fn Analysis.is_explained(self, term: TermIndex) -> Bool { @explanations[term] is :one_child(_) }

// How many of the term's genes a random list of the same size would have, on average.
pub fn Analysis.expected(self, term: TermIndex) -> F64 {
  F64(@members[term].counts.total()) * F64(@fates.compared.listed) / F64(@fates.compared.total())
}

// Sorts some terms as the ranking has them, with those that weren't tested at the end.
pub fn Analysis.in_ranked_order(self, terms: [TermIndex]) -> List<TermIndex> {
  terms.sorted_by(term => @place(term) else @scores.size)
}
