// Where the researcher is in the results. It holds no scores, only which terms to show.
import ./analysis { Analysis }
import ./vocabulary { TermIndex }

pub type Browser {
  // The ranking's rows, and which of them is selected.
  pub readonly rows: List<TermIndex>,
  pub selected: Size = 0,
}

pub fn Browser.new(analysis: Analysis) -> Browser {
  Browser { rows: analysis.scores.map(score => score.term) }
}
