// Two pages of text: how to read the results, and what was made of the researcher's files.
import extra/term_ui as ui
import extra/tui { Run, Style }
import ./analysis { Analysis }
import ./browser { Sheet }
import ./chance
import ./choices { Untested }
import ./experiment { Gene }

// A paragraph that begins with some words in bold.
type Paragraph { lead: Text = "", text: Text }

// Long lists of names are cut into paragraphs, since only those in view are laid out.
const names_per_paragraph = 6

pub fn show(analysis: Analysis, sheet: Sheet) {
  paragraphs = match sheet {
    :help => help()
    :inputs => inputs(analysis)
  }

  ui.panel(sheet.title, padding: (1, 0), () => ui.scroll_list(sheet.name, paragraphs.size, at => {
    Paragraph { lead, text } = paragraphs[at]
    if at > 0 and not lead.is_empty() { ui.label("") }
    ui.styled_text([Run { text: lead, style: Style { bold: true } }, Run { text }])
  }))
}

fn help() -> List<Paragraph> {
  [
    Paragraph {
      lead: "Yours and Measured",
      text: " count the genes under a term or any term below it, each once."
        + " Expected is how many a random list as long as yours would have."
        + " Genes with no term are left out, of your list and of the measured genes alike,"
        + " and so are those that your choices leave out.",
    },
    Paragraph {
      lead: "The p-value",
      text: " is the chance that such a list would have at least as many as yours"
        + " (Fisher's exact test, one-sided).",
    },
    Paragraph {
      lead: "The q-value",
      text: " allows for every term that was tested (Benjamini-Hochberg): those that have a compared"
        + " gene, and that fit any choices you made."
        + " A term is significant at q ≤ {chance.threshold}, and its Surprise grows as q shrinks."
        + " Filters only hide rows, and never change these numbers.",
    },
    Paragraph {
      lead: "One child explains a term (↓)",
      text: " if both are significant, and the rest of the term has p > {chance.threshold}"
        + " once the child's genes are taken out of the experiment."
        + " A child that wasn't tested never does.",
    },
  ]
}

fn inputs(analysis: Analysis) -> List<Paragraph> {
  (experiment, without_terms) = (analysis.experiment, analysis.fates.without_terms)
  names_under("Your genes that weren't measured", "left out", experiment.unmeasured.keys())
    + names_under(
      "Your genes that have no term",
      "left out",
      your_names(analysis, without_terms.genes),
    )
    + [heading("All measured genes that have no term", without_terms.genes.size, "left out")]
    + left_by_choices(analysis)
    + Untested.all.filter_map(reason => untested_heading(analysis, reason))
    + names_under(
      "Annotations' terms that are unknown or obsolete",
      "skipped",
      analysis.annotations.unknown_terms.keys(),
    )
    + overruled(analysis)
}

fn left_by_choices(analysis: Analysis) -> List<Paragraph> {
  (left, fate) = (analysis.fates.left_by_choices, "left out by your choices")
  if left.genes.is_empty() { return [] }
  names_under("Your other genes that aren't compared", fate, your_names(analysis, left.genes))
    + [heading("All other measured genes that aren't compared", left.genes.size, fate)]
}

fn overruled(analysis: Analysis) -> List<Paragraph> {
  (genes, fate) = (analysis.fates.overruled, "ruled out of a term by NOT")
  names_under("Your genes with an overruled line", fate, your_names(analysis, genes))
    + [heading("All measured genes with an overruled line", genes.size, fate)]
}

fn your_names(analysis: Analysis, genes: [Gene]) -> List<Text> {
  experiment = analysis.experiment
  genes.filter(gene => experiment.is_listed[gene]).map(gene => "{experiment.name(gene)}")
}

// A reason that comes only from a choice isn't mentioned unless some term has it.
fn untested_heading(analysis: Analysis, reason: Untested) -> Paragraph? {
  count = analysis.ranking.untested.count(each => each == reason)
  if count == 0 and reason is not :no_genes { return none }
  heading(untested_title(reason), count, "not tested")
}

table untested_title(reason: Untested) -> Str {
  :other_branch => "Terms in another branch"
  :no_genes     => "Terms that have no compared gene"
  :too_small    => "Terms that are too small"
  :too_large    => "Terms that are too large"
}

fn heading(title: Str, count: Size, fate: Str) -> Paragraph {
  Paragraph {
    lead: "{title}: ",
    text: if count == 0 { "none" } else { "{count.with_commas()}, {fate}" },
  }
}

fn names_under(title: Str, fate: Str, names: [Text]) -> List<Paragraph> {
  [heading(title, names.size, fate)]
    + names.chunks(names_per_paragraph).map(chunk => Paragraph { text: chunk.join("  ") })
}
