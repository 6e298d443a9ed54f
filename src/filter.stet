// Chooses which rows of the ranking are on the screen.
import text_search
import ./analysis { Analysis }
import ./vocabulary { TermIndex }

pub data Filter { search: Text = "", only_significant: Bool = false, hides_explained: Bool = false }

// A filter gives only terms, and no numbers, so it has no way to rescore what it keeps.
pub fn Filter.rows(self, analysis: Analysis) -> List<TermIndex> {
  analysis.scores.map(score => score.term).filter(term => @keeps(analysis, term))
}

fn Filter.keeps(self, analysis: Analysis, term: TermIndex) -> Bool {
  if @only_significant and not analysis.is_significant(term) { return false }
  if @hides_explained and analysis.is_explained(term) { return false }

  described = analysis.vocabulary.terms[term]
  @search.words().all(
    word => text_search.contains(described.name, word) or text_search.contains(described.id, word)
  )
}
