// The first screen: the terms, with the most surprising at the top.
import extra/term_ui as ui
import extra/tui { Run, Style }
import ./analysis { Analysis }
import ./browser { Browser }
import ./chance
import ./term_table { Column }

pub fn show(analysis: Analysis, edit browser: Browser) {
  summary(analysis)
  ui.panel("Ranking", height: :fill, () => ui.with_size((width, _) => {
    browser.selected =
      term_table.show("ranking", analysis, columns_for(width), browser.rows, browser.selected)
  }))

  if browser.rows.get(browser.selected) is some(term) and ui.is_pressed(:enter, help: "open") {
    browser.open(analysis, term)
  }
}

fn summary(analysis: Analysis) {
  title = "Your {analysis.all.listed.with_noun("gene", "genes")} among {analysis.all.total().with_commas()} measured"
  left_out = analysis.experiment.left_out.size
  warning = if left_out == 0 {
    ""
  } else {
    "  ({left_out.with_commas()} more left out as not measured)"
  }

  ui.styled_text([
    Run { text: title, style: Style { bold: true } },
    Run { text: warning, style: Style { color: :yellow } },
  ])

  tested = analysis.scores.size.with_noun("term", "terms")
  significant = analysis.scores.count(score => score.is_significant())
  ui.text(
    "{tested} tested, {significant.with_commas()} significant at q ≤ {chance.threshold}. ↓ means that one child explains it."
  )
}

fn columns_for(width: Size) -> List<Column> {
  if width >= 105 { return copy Column.all[..] }
  if width >= 75 {
    return [:rank, :term, :yours, :measured, :expected, :q, :surprise]
  }

  [:term, :yours, :measured, :q]
}
