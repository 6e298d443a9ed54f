// The first screen: the terms, with the most surprising at the top.
import extra/term_ui as ui
import extra/tui { Style }
import ./analysis { Analysis }
import ./browser { Browser }
import ./chance
import ./choices { Choices }
import ./filter { Filter }
import ./term_table { Column }
import ./warnings { Warning }

const caution = Style { color: :yellow }

// A term's name gets the width that the other columns leave. At these widths, which are inside the
// ranking's two borders, that's still some 25 characters. The smaller fits a screen of 80 columns.
const width_for_most_columns = 75
const width_for_all_columns = 105

pub fn show(analysis: Analysis, edit browser: Browser) {
  summary(analysis)
  ui.panel(title(analysis, browser), height: :fill, () => ui.with_size((width, _) => {
    if browser.rows.is_empty() {
      return ui.label("No term passes the filter.", style: ui.theme().muted)
    }

    browser.selected =
      term_table.show("ranking", analysis, columns_for(width), browser.rows, browser.selected)
  }))

  if browser.is_typing {
    search_box(analysis, edit browser)
  } else {
    shortcuts(analysis, edit browser)
  }
}

fn shortcuts(analysis: Analysis, edit browser: Browser) {
  if browser.rows.get(browser.selected) is some(term) and ui.is_pressed(:enter, help: "open") {
    browser.open(analysis, term)
  }

  if ui.is_pressed(:char('/'), help: "search") { browser.is_typing = true }

  var filter = browser.filter
  if ui.is_pressed(:char('s'), help: "significant") {
    filter.only_significant = not filter.only_significant
  }

  if ui.is_pressed(:char('e'), help: "hide ↓") {
    filter.hides_explained = not filter.hides_explained
  }

  if ui.is_pressed(:escape) { filter = Filter {} }
  if filter != browser.filter { browser.set_filter(analysis, filter) }
}

// The ranking is filtered as she types.
fn search_box(analysis: Analysis, edit browser: Browser) {
  var filter = browser.filter
  ui.focus("search")  // In every pass, so that the focus can't leave while the box is open.
  ui.row(gap: 1, () => {
    ui.label("Search:")
    if ui.text_input("search", edit filter.search, placeholder: "words of a name, or an id") {
      browser.is_typing = false
    }
  })

  if ui.is_pressed(:escape) { (filter.search, browser.is_typing) = ("", false) }
  if ui.is_pressed(:down) or ui.is_pressed(:up) { browser.is_typing = false }
  if filter != browser.filter { browser.set_filter(analysis, filter) }
}

fn title(analysis: Analysis, browser: Browser) -> Text {
  var conditions = List<Text>()
  if browser.filter.only_significant { conditions.push("significant") }
  if browser.filter.hides_explained { conditions.push("without ↓") }
  if not browser.filter.search.is_empty() { conditions.push("\"{browser.filter.search}\"") }
  if conditions.is_empty() { return "Ranking" }

  count = "{browser.rows.size.with_commas()} of {analysis.ranking.scores.size.with_commas()}"
  "Showing {count}: {conditions.join(", ")} (Esc shows all)"
}

fn summary(analysis: Analysis) {
  (all, experiment) = (analysis.fates.compared, analysis.experiment)
  ui.text(
    "Comparing {all.listed.with_commas()} of your genes among {all.total().with_commas()} measured genes that have a term",
    style: Style { bold: true },
  )

  chosen = choice_phrases(analysis.choices)
  if not chosen.is_empty() { ui.text("You chose: {chosen.join("; ")}") }

  (unmeasured, without_terms) = (experiment.unmeasured.size, analysis.fates.without_terms.counts)
  by_choices = analysis.fates.left_by_choices.counts
  left_out("your list", [
    (unmeasured, "not measured"),
    (without_terms.listed, "with no term"),
    (by_choices.listed, "by your choices"),
  ])
  left_out("all {experiment.measured.size.with_commas()} measured", [
    (without_terms.total(), "with no term"),
    (by_choices.total(), "by your choices"),
  ])

  for warning in warnings.about(analysis) { ui.text(warning_text(warning), style: caution) }

  tested = analysis.ranking.scores.size.with_noun("term", "terms")
  significant = analysis.ranking.scores.count(score => score.is_significant())
  ui.text(
    "{tested} tested, {significant.with_commas()} significant at q ≤ {chance.threshold}. ↓ means that one child explains it."
  )
}

fn warning_text(warning: Warning) -> Text {
  match warning {
    :names_may_not_match =>
      "Most measured genes have no term. Their names may not match the annotations."
    :files_may_be_swapped =>
      "Your list has more genes than were measured. Are the two files swapped?"
    :unknown_terms(count) => {
      terms = count.with_noun("unknown or obsolete term", "unknown or obsolete terms")
      "Annotations to {terms} were skipped."
    }
    :missing_codes(codes) => "No line has the evidence {codes.join(", ")}."
  }
}

fn choice_phrases(choices: Choices) -> List<Text> {
  var phrases = List<Text>()
  if choices.branch is some(branch) { phrases.push("the branch {branch}") }
  match (choices.min_size, choices.max_size) {
    (some(least), some(most)) => phrases.push("terms of {least.with_commas()} to {genes(most)}")
    (some(least), none) => phrases.push("terms of at least {genes(least)}")
    (none, some(most)) => phrases.push("terms of at most {genes(most)}")
    (none, none) => {}
  }

  if not choices.skipped_codes.is_empty() {
    phrases.push("to skip the evidence {choices.skipped_codes.join(", ")}")
  }

  phrases
}

fn genes(count: Int) -> Text { count.with_noun("gene", "genes") }

// Says how many genes were left out for each reason, unless none was.
fn left_out(source: Str, reasons: [(Size, Text)]) {
  parts = reasons
    .filter(((count, _)) => count > 0)
    .map(((count, reason)) => "{count.with_commas()} {reason}")
  if not parts.is_empty() {
    ui.text("Left out of {source}: {parts.join(", ")}", style: caution)
  }
}

fn columns_for(width: Size) -> List<Column> {
  if width >= width_for_all_columns { return copy Column.all[..] }
  if width >= width_for_most_columns {
    return [:rank, :term, :yours, :measured, :expected, :q, :surprise]
  }

  [:term, :yours, :measured, :q]
}
