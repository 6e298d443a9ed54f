// What the screen shows, and what each key does.
import extra/term_ui as ui
import ./experiment { Experiment, Gene }
import ./vocabulary { Vocabulary }

pub fn show(experiment: Experiment, vocabulary: Vocabulary, genes: [List<Gene>]) {
  ui.label("Your {experiment.listed_count()} genes among {experiment.measured.size} measured")
  ui.scroll_list(
    "terms",
    vocabulary.terms.size,
    at => ui.label("{vocabulary.terms[at].name}: {genes[at].size} genes"),
  )
  if ui.is_pressed(:char('q'), help: "quit") { ui.quit() }
  ui.key_help()
}
