// A table of terms. It's told which terms to list, and reads every number from the analysis.
import extra/term_ui as ui
import extra/tui { Style }
import ./analysis { Analysis }
import ./vocabulary { TermIndex }

pub table Column | title: Str | width: ui.Length | align: ui.Align {
  rank           | "#"        | :fit             | :right
  id             | "Id"       | :at_most(16)     | :left
  term           | "  Term"   | :fill            | :left
  yours          | "Yours"    | :fit             | :right
  measured       | "Measured" | :fit             | :right
  expected       | "Expected" | :fit             | :right
  p              | "p-value"  | :fit             | :right
  q              | "q-value"  | :fit             | :right
  surprise       | "Surprise" | :fixed(bar_size) | :left
}

const bar_size = 10

const significant = Style { color: :green }

// Returns the row that's selected now.
pub fn show(
  name: Str,
  analysis: Analysis,
  columns: [Column],
  terms: [TermIndex],
  selected: Size,
) -> Size {
  headings = columns.map(column => ui.TableColumn {
    title: column.title,
    width: column.width,
    align: column.align,
  })

  ui.table_list(name, headings, terms.size, selected, (row, at) => {
    (term, column) = (terms[row], columns[at])
    is_marked = column is :q | :surprise and analysis.is_significant(term)
    style = if is_marked { significant } else { Style {} }
    ui.label(cell(analysis, term, column), style: style, align: column.align)
  })
}

fn cell(analysis: Analysis, term: TermIndex, column: Column) -> Text {
  counts = analysis.members[term].counts
  match column {
    :rank => analysis.place(term).map(place => "{place + 1}") else "-"
    :id => analysis.vocabulary.terms[term].id
    :term if analysis.is_explained(term) => "↓ {analysis.vocabulary.name(term)}"
    :term => "  {analysis.vocabulary.name(term)}"
    :yours => counts.listed.with_commas()
    :measured => counts.total().with_commas()
    :expected => amount_text(analysis.expected(term))
    :p => analysis.score(term).map(score => score.p.text()) else "-"
    :q => analysis.score(term).map(score => score.q.text()) else "untested"
    :surprise => bar(analysis, term)
  }
}

// The bar's length goes by -log q. The best term of the whole ranking fills it, unless even that is
// above 1e-4, so that a weak result doesn't look strong.
fn bar(analysis: Analysis, term: TermIndex) -> Text {
  score = analysis.score(term) else return ""
  share = score.q.ln / min(analysis.ranking.scores[0].q.ln, 1e-4.ln())
  halves = (share * F64(2 * bar_size)).round().to_int_clamped(0, 2 * bar_size)
  "━".repeat(halves / 2) + "╸".repeat(halves % 2)
}

// The least number that's 10 when it's rounded to two digits. So 0.999 is 1.0, and not 1.00.
const rounds_to_ten = 9.95

// Gives one decimal place, or more where it takes that to show two digits of a small amount.
pub fn amount_text(amount: F64) -> Text {
  var places = 1
  while 0.0 < amount * 10.0.powi(places) < rounds_to_ten { places += 1 }
  amount.to_fixed(places)
}

expect [0.0, 0.00153, 0.88, 0.999, 26.34].map(amount => amount_text(amount))
  == ["0.0", "0.0015", "0.88", "1.0", "26.3"]
