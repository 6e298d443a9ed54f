// Chooses which rows of the ranking are on the screen.
import text_search
import ./analysis { Analysis }
import ./blanks
import ./vocabulary { Term, TermIndex }

pub data Filter { search: Text = "", only_significant: Bool = false, hides_explained: Bool = false }

// A filter gives only terms, and no numbers, so it has no way to rescore what it keeps.
pub fn Filter.rows(self, analysis: Analysis) -> List<TermIndex> {
  // The rows are exactly the tested terms that pass.
  claim every term in result { term < analysis.vocabulary.terms.size }
  claim every term in 0..analysis.vocabulary.terms.size {
    result.has(term) == (analysis.place(term) is not none and @keeps(analysis, term))
  }

  // With no filter, nothing is hidden.
  claim if self == Filter {} { result == analysis.ranking.scores.map(score => score.term) }

  // Each is ranked below all those before it, so none is there twice.
  claim every row, term in result {
    every earlier in result[..row] {
      analysis.place(earlier) is some(above)
        and analysis.place(term) is some(below)
        and above < below
    }
  }

  analysis.ranking.scores.map(score => score.term).filter(term => @keeps(analysis, term))
}

fn Filter.keeps(self, analysis: Analysis, term: TermIndex) -> Bool {
  claim result
    == ((not @only_significant or analysis.is_significant(term))
      and (not @hides_explained or analysis.explanations[term] is not :one_child(_))
      and @matches(analysis.vocabulary.terms[term]))

  if @only_significant and not analysis.is_significant(term) { return false }
  if @hides_explained and analysis.is_explained(term) { return false }

  @matches(analysis.vocabulary.terms[term])
}

fn Filter.matches(self, term: Term) -> Bool {
  claim if @search.is_empty() { result }

  blanks.words(@search).all(word => {
    text_search.contains(term.name, word)
      or text_search.contains(term.id, word)
      or term.other_ids.any(id => text_search.equals_no_case(id, word))
  })
}
