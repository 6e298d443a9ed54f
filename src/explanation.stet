// Decides whether one child explains why a term is significant.
import ./analysis { Analysis }
import ./chance { Chance, Counts }
import ./vocabulary { TermIndex }

// What's left of a term when one child's genes are taken out of the experiment. `p` is uncorrected.
pub data Remainder { child: TermIndex, counts: Counts, p: Chance }

pub type Explanation =
  // The term isn't significant.
  | nothing_to_explain
  // It has none with a measured gene.
  | no_children
  // The child is significant, and the rest of the term isn't unusual.
  | one_child(Remainder)
  // The rest stays unusual whichever child is taken out. This child comes nearest.
  | shared(Remainder)
  // The rest isn't unusual without this child, but no such child is significant by itself.
  | inconclusive(Remainder)

// A child's genes are all among its parent's, so taking them out leaves the genes outside the term
// as they were.
pub fn remainder(analysis: Analysis, term: TermIndex, child: TermIndex) -> Remainder {
  inside = analysis.members[term].counts
  counts = inside.minus(analysis.members[child].counts)
  Remainder { child, counts, p: chance.p_value(counts, analysis.all.minus(inside)) }
}

pub fn explain(analysis: Analysis, term: TermIndex) -> Explanation {
  spec children = analysis.vocabulary.terms[term].children
  claim if result is :one_child(rest) {
    children.has(rest.child)
      and analysis.is_significant(term)
      and analysis.is_significant(rest.child)
      and not remainder(analysis, term, rest.child).p.is_small()
  }

  // An explanation is never overlooked.
  claim if analysis.is_significant(term) and result is not :one_child(_) {
    every child in children {
      not analysis.is_significant(child) or remainder(analysis, term, child).p.is_small()
    }
  }

  if not analysis.is_significant(term) { return :nothing_to_explain }

  // The child that leaves the least surprise comes first, and of two that tie, the higher ranked.
  remainders = analysis.in_ranked_order(analysis.vocabulary.terms[term].children)
    .filter(child => analysis.place(child) is not none)
    .map(child => remainder(analysis, term, child))
    .sorted_by(rest => -rest.p.ln)
  nearest = remainders.first() else return :no_children
  if remainders.first_where(rest => not rest.p.is_small() and analysis.is_significant(rest.child))
      is some(rest) {
    return :one_child(rest)
  }

  if nearest.p.is_small() { :shared(nearest) } else { :inconclusive(nearest) }
}
