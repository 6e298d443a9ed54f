// What the screen shows, and what each key does.
import extra/term_ui as ui
import ./analysis { Analysis }
import ./browser { Browser }
import ./ranking_view

// This runs again after every key, so change the state only inside a handler, such as
// `if ui.is_pressed(…)`.
pub fn show(analysis: Analysis, edit browser: Browser) {
  ranking_view.show(analysis, edit browser)
  if ui.is_pressed(:char('q'), help: "quit") { ui.quit() }
  ui.key_help()
}
