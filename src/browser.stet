// Where the researcher is in the results. It holds no scores, only which terms to show.
import ./analysis { Analysis }
import ./filter { Filter }
import ./vocabulary { TermIndex }

// A page of text that covers the rest of the screen.
pub table Sheet | title: Str {
  help          | "How to read the results"
  inputs        | "What was made of your files"
}

pub table Pane | title: Str {
  parents      | "Parents"
  children     | "Children"
  genes        | "Genes"
}

// A term that's open, with its focus and selections, which going back to it restores.
pub data Visit {
  term: TermIndex,
  pane: Pane,
  parent_row: Size = 0,
  child_row: Size = 0,
  gene_row: Size = 0,
}

pub type Browser {
  pub readonly filter: Filter = Filter {},
  // Whether keys go to the search box.
  pub is_typing: Bool = false,
  // The rows of the ranking that pass the filter, and which of them is selected.
  pub readonly rows: List<TermIndex>,
  pub selected: Size = 0,
  // The terms that were opened on the way here. The last is on the screen, or else the ranking is.
  pub trail: List<Visit> = [],
  pub sheet: Sheet? = none,
}

pub fn Browser.new(analysis: Analysis) -> Browser {
  claim result.filter == Filter {}
    and result.rows == analysis.ranking.scores.map(score => score.term)

  Browser { rows: Filter {}.rows(analysis) }
}

// The selected term stays selected if it passes the new filter.
pub fn Browser.set_filter(edit self, analysis: Analysis, take filter: Filter) {
  claim @filter == filter and @rows == filter.rows(analysis)
  claim if (old @rows).get(old @selected) is some(term) and @rows.has(term) {
    @rows.get(@selected) == term
  }

  rows = filter.rows(analysis)
  @selected = if @rows.get(@selected) is some(term) { rows.find(term) else 0 } else { 0 }
  (@filter, @rows) = (filter, rows)
}

pub fn Browser.open(edit self, analysis: Analysis, term: TermIndex) {
  opened = analysis.vocabulary.terms[term]
  pane: Pane = if not opened.children.is_empty() {
    :children
  } else if not opened.parents.is_empty() {
    :parents
  } else {
    :genes
  }

  @trail.push(Visit { term, pane })
}

pub fn Browser.go_back(edit self) { _ = @trail.pop() }

pub fn Browser.go_to_ranking(edit self) { (@trail, @sheet) = ([], none) }
