// What the screen shows, and what each key does.
import extra/term_ui as ui
import ./experiment { Experiment }
import ./vocabulary { Vocabulary }

pub fn show(experiment: Experiment, vocabulary: Vocabulary) {
  ui.label("Your {experiment.listed_count()} genes among {experiment.measured.size} measured")
  ui.scroll_list("terms", vocabulary.terms.size, at => ui.label(vocabulary.terms[at].name))
  if ui.is_pressed(:char('q'), help: "quit") { ui.quit() }
  ui.key_help()
}
