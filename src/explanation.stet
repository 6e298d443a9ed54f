// Decides whether one child explains why a term is significant.
import ./analysis { Analysis }
import ./chance { Chance, Counts }
import ./membership
import ./vocabulary { TermIndex }

// What's left of a term when one child's genes are taken out of the experiment. `p` is uncorrected.
pub data Remainder { child: TermIndex, counts: Counts, p: Chance }

pub type Explanation =
  // The term isn't significant.
  | nothing_to_explain
  // It has none with a compared gene.
  | no_children
  // The child is significant, and the rest of the term isn't unusual.
  | one_child(Remainder)
  // The rest stays unusual whichever child is taken out. This child comes nearest.
  | shared(Remainder)
  // The rest isn't unusual without this child, but each such child is either untested or not
  // significant by itself.
  | inconclusive(Remainder)

// A child's genes are all among its parent's, so taking them out leaves the genes outside the term
// as they were.
pub fn remainder(analysis: Analysis, term: TermIndex, child: TermIndex) -> Remainder {
  spec is_listed = analysis.experiment.is_listed
  spec vocabulary = analysis.vocabulary
  spec counted = analysis.fates.counted
  claim result.child == child

  // What's left is exactly the term's genes that aren't the child's.
  claim if vocabulary.terms[term].children.has(child) {
    result.counts.listed
        == membership.count_without(is_listed, vocabulary, counted, term, child, true)
      and result.counts.unlisted
        == membership.count_without(is_listed, vocabulary, counted, term, child, false)
  } by {
    membership.splits_at_child(is_listed, vocabulary, counted, term, child)
  }

  claim identical(
    result.p,
    chance.p_value(result.counts, analysis.fates.compared.minus(analysis.members[term].counts)),
  )

  inside = analysis.members[term].counts
  counts = inside.minus(analysis.members[child].counts)
  Remainder { child, counts, p: chance.p_value(counts, analysis.fates.compared.minus(inside)) }
}

// The child that leaves the least surprise is preferred, and of two that tie, the higher ranked.
// A child that wasn't tested is below all those that were.
pub spec fn is_preferred(analysis: Analysis, rest: Remainder, other: Remainder) -> Bool {
  if rest.p.ln != other.p.ln { return rest.p.ln > other.p.ln }
  analysis.place(other.child) is not some(other_place)
    or analysis.place(rest.child) is some(place) and place <= other_place
}

pub fn explain(analysis: Analysis, term: TermIndex) -> Explanation {
  spec children = analysis.vocabulary.terms[term].children
  claim if result is :one_child(rest) {
    children.has(rest.child)
      and analysis.place(rest.child) is not none
      and analysis.is_significant(term)
      and analysis.is_significant(rest.child)
      and not remainder(analysis, term, rest.child).p.is_small()
  }

  // An explanation is never overlooked.
  claim if analysis.is_significant(term) and result is not :one_child(_) {
    every child in children {
      not analysis.is_significant(child) or remainder(analysis, term, child).p.is_small()
    }
  }

  claim (result is :nothing_to_explain) == not analysis.is_significant(term)
  claim if analysis.is_significant(term) {
    (result is :no_children) == every child in children { not analysis.has_genes(child) }
  }

  // The numbers that are shown are those of the child that's named.
  claim if result is :one_child(rest) | :shared(rest) | :inconclusive(rest) {
    children.has(rest.child)
      and analysis.has_genes(rest.child)
      and identical(rest, remainder(analysis, term, rest.child))
  }

  // Of the children that could explain the term, the preferred one is named.
  claim if result is :one_child(rest) {
    every child in children {
      if analysis.is_significant(child) and not remainder(analysis, term, child).p.is_small() {
        is_preferred(analysis, rest, remainder(analysis, term, child))
      }
    }
  }

  // If none could, the one that's named comes nearest of all that have genes, tested or not.
  claim if result is :shared(rest) | :inconclusive(rest) {
    every child in children {
      not analysis.has_genes(child)
        or is_preferred(analysis, rest, remainder(analysis, term, child))
    }
  }

  claim if result is :shared(rest) { rest.p.is_small() }
  claim if result is :inconclusive(rest) { not rest.p.is_small() }

  if not analysis.is_significant(term) { return :nothing_to_explain }

  candidates = remainders(analysis, term)
  nearest = preferred(analysis, candidates) else return :no_children
  explaining =
    candidates.filter(rest => not rest.p.is_small() and analysis.is_significant(rest.child))
  if preferred(analysis, explaining) is some(rest) { return :one_child(rest) }

  if nearest.p.is_small() { :shared(nearest) } else { :inconclusive(nearest) }
}

// What's left without each child that has a compared gene.
fn remainders(analysis: Analysis, term: TermIndex) -> List<Remainder> {
  spec children = analysis.vocabulary.terms[term].children
  claim every rest in result {
    children.has(rest.child)
      and analysis.has_genes(rest.child)
      and identical(rest, remainder(analysis, term, rest.child))
  }

  claim every child in children {
    not analysis.has_genes(child) or any rest in result { rest.child == child }
  }

  analysis.vocabulary.terms[term].children
    .filter(child => analysis.has_genes(child))
    .map(child => remainder(analysis, term, child))
}

fn preferred(analysis: Analysis, candidates: [Remainder]) -> Remainder? {
  proved require every rest in candidates { rest.child < analysis.members.size }

  claim (result is none) == candidates.is_empty()
  claim if result is some(best) {
    (any rest in candidates { identical(rest, best) })
      and every rest in candidates { is_preferred(analysis, best, rest) }
  }

  candidates.min_by(
    rest => (-rest.p.ln, analysis.place(rest.child) else analysis.ranking.scores.size)
  )
}
