// What the screen shows, and what each key does.
import extra/term_ui as ui
import ./analysis { Analysis }

pub fn show(analysis: Analysis) {
  ui.label("Your {analysis.all.listed} genes among {analysis.all.total()} measured")
  ui.scroll_list("terms", analysis.scores.size, place => {
    score = analysis.scores[place]
    ui.label("{analysis.vocabulary.terms[score.term].name}: q = {score.q.text()}")
  })

  if ui.is_pressed(:char('q'), help: "quit") { ui.quit() }
  ui.key_help()
}
