// The screen of one term: its score, its parents, its children and its genes.
import unicode
import extra/term_ui as ui
import extra/tui { Run, Style }
import ./analysis { Analysis }
import ./browser { Pane, Visit }
import ./choices { Untested }
import ./explanation { Remainder }
import ./term_table { Column, amount_text }
import ./vocabulary { TermIndex }

// A box of terms has two borders and a heading.
const box_rows = 3

// The box of genes has two borders, a mark, a space and a scroll bar.
const box_columns = 5

// Returns the parent or child that the researcher has just chosen to open.
pub fn show(analysis: Analysis, edit visit: Visit) -> TermIndex? {
  var opened: TermIndex? = none
  ui.with_size((_, screen_height) => {
    // The definition gets a share of the screen, to leave room for the boxes.
    heading(analysis, visit.term, definition_rows: screen_height / 20 * 2)
    ui.text(score_sentences(analysis, visit.term))
    if analysis.ranking.untested[visit.term] is none { explanation_text(analysis, visit.term) }
    ui.with_size((width, height) => { opened = boxes(analysis, edit visit, width, height) })
  })

  opened
}

fn boxes(analysis: Analysis, edit visit: Visit, width: Size, height: Size) -> TermIndex? {
  // The parents get up to a third of the rows for terms, and the children get the rest.
  parent_rows = max((height - 2 * box_rows) / 3, 1)
  ui.autofocus(visit.pane.name)
  var opened: TermIndex? = none
  ui.row(height: :fill, () => {
    ui.column(width: :fill, () => {
      term = analysis.vocabulary.terms[visit.term]
      parent_height = ui.Length.fixed(min(term.parents.size, parent_rows) + box_rows)
      parent = relatives(analysis, :parents, term.parents, parent_height, edit visit.parent_row)
      child = relatives(analysis, :children, term.children, :fill, edit visit.child_row)
      opened = parent else child
    })

    genes(analysis, edit visit, width)
  })

  for pane in Pane.all {
    if ui.has_focus(pane.name) { visit.pane = pane }
  }

  opened
}

fn heading(analysis: Analysis, index: TermIndex, definition_rows: Size) {
  term = analysis.vocabulary.terms[index]
  branch = term.branch.map(name => "  Branch: {name}") else ""
  ui.styled_text([
    Run { text: analysis.vocabulary.name(index), style: Style { bold: true } },
    Run { text: "  {term.id}{branch}", style: ui.theme().muted },
  ])

  if not term.definition.is_empty() {
    ui.column(
      height: :at_most(definition_rows),
      () => ui.text(term.definition, style: ui.theme().muted),
    )
  }
}

fn score_sentences(analysis: Analysis, term: TermIndex) -> Text {
  counts = analysis.members[term].counts
  share = "You have {counts.listed.with_commas()} of its {counts.total().with_noun("measured gene", "measured genes")}"
  if analysis.ranking.untested[term] is some(reason) {
    sentence = "Not tested, since {why(reason)}."
    return if counts.total() == 0 { sentence } else { "{share}.\n{sentence}" }
  }

  score = analysis.score(term) else panic("a term that's tested has a score")
  expected = analysis.expected(term)
  times = F64(counts.listed) / expected
  verdict = if score.is_significant() { "Significant" } else { "Not significant" }
  tests = analysis.ranking.scores.size.with_noun("test", "tests")
  """
    {share}, {amount_text(times)} times the {amount_text(expected)} expected.
    {verdict}: p = {score.p.text()}, and q = {score.q.text()} after allowing for {tests}.
    """
}

table why(reason: Untested) -> Str {
  :other_branch => "it's in another branch than the one that you chose"
  :no_genes     => "no compared gene is under it"
  :too_small    => "it's too small for the sizes that you chose"
  :too_large    => "it's too large for the sizes that you chose"
}

fn explanation_text(analysis: Analysis, term: TermIndex) {
  (verdict, reason): (Text, Text) = match analysis.explanations[term] {
    :nothing_to_explain => ("", "There's no significant result for a child to explain.")
    :no_children => ("No child explains this.", " The term has no child with compared genes.")
    :one_child(rest) => (
      "One child explains this: {analysis.vocabulary.name(rest.child)}.",
      " Without it, {what_remains(rest)}.",
    )
    :shared(rest) | :inconclusive(rest) if analysis.ranking.untested[rest.child] is not none => (
      "No one child explains this.",
      " {analysis.vocabulary.name(rest.child)} comes nearest, but wasn't tested. Without it, {what_remains(rest)}.",
    )
    :shared(rest) => (
      "No one child explains this.",
      " Even without {analysis.vocabulary.name(rest.child)}, which comes nearest, {what_remains(rest)}.",
    )
    :inconclusive(rest) => (
      "No one child explains this.",
      " Without {analysis.vocabulary.name(rest.child)}, {what_remains(rest)}, but that child isn't significant itself.",
    )
  }

  ui.styled_text([
    Run { text: verdict, style: Style { bold: true, color: :yellow } },
    Run { text: reason },
  ])
}

fn what_remains(rest: Remainder) -> Text {
  if rest.counts.total() == 0 { return "no genes are left" }
  genes_left = rest.counts.total().with_noun("gene", "genes")
  "you have {rest.counts.listed.with_commas()} of the {genes_left} left (p = {rest.p.text()})"
}

// Lists the parents or the children, and returns the one on which Enter was just pressed.
fn relatives(
  analysis: Analysis,
  pane: Pane,
  terms: [TermIndex],
  height: ui.Length,
  edit row: Size,
) -> TermIndex? {
  var opened: TermIndex? = none
  ui.panel("{pane.title} ({terms.size.with_commas()})", height: height, () => {
    if terms.is_empty() { return ui.label("None", style: ui.theme().muted) }
    ranked = analysis.in_ranked_order(terms)
    row = term_table.show(pane.name, analysis, [Column.term, :yours, :measured, :q], ranked, row)
    if ui.is_pressed(:enter, help: "open") { opened = ranked[row] }
  })

  opened
}

fn genes(analysis: Analysis, edit visit: Visit, screen_width: Size) {
  all = analysis.members[visit.term].genes
  is_listed = analysis.experiment.is_listed
  yours_first = all.filter(gene => is_listed[gene]) + all.filter(gene => not is_listed[gene])

  // Ids often differ only at their ends, so the box widens for a long name, and then wraps it.
  longest = all.map(gene => unicode.display_width(analysis.experiment.name(gene))).max() else 0
  width = (longest + box_columns).clamp(screen_width / 4, screen_width / 3)
  ui.panel("{Pane.genes.title} (● yours)", width: :fixed(width), () => {
    if all.is_empty() { return ui.label("None compared", style: ui.theme().muted) }
    visit.gene_row = ui.list(Pane.genes.name, yours_first.size, visit.gene_row, row => {
      gene = yours_first[row]
      (mark, style) = if is_listed[gene] {
        ("● ", Style { color: :cyan })
      } else {
        ("  ", Style {})
      }

      ui.row(() => {
        ui.label(mark, style: style, width: :fixed(2))
        ui.text(analysis.experiment.name(gene), style: style, width: :fill)
      })
    })
  })
}
