// What the screen shows, and what each key does.
import extra/term_ui as ui
import ./experiment { Experiment }

pub fn show(experiment: Experiment) {
  ui.label("Your {experiment.listed_count()} genes among {experiment.measured.size} measured")
  ui.spacer()
  if ui.is_pressed(:char('q'), help: "quit") { ui.quit() }
  ui.key_help()
}
