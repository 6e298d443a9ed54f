// What the screen shows, and what each key does.
import extra/term_ui as ui
import extra/tui { Run }
import ./analysis { Analysis }
import ./browser { Browser }
import ./ranking_view
import ./sheet_view
import ./term_view

// This runs again after every key, so change the state only inside a handler, such as
// `if ui.is_pressed(…)`.
pub fn show(analysis: Analysis, edit browser: Browser) {
  if browser.sheet is some(sheet) {
    sheet_view.show(analysis, sheet)
    if is_back_pressed() { browser.sheet = none }
  } else if browser.trail.is_empty() {
    ranking_view.show(analysis, edit browser)
  } else {
    // Each visit is a component of its own, so it doesn't inherit the focus of the one before.
    ui.component("visit {browser.trail.size}", () => open_term(analysis, edit browser))
  }

  if browser.is_typing {
    return key_hint("enter", "keep this search, or press escape to drop it")
  }

  is_in_ranking = browser.sheet is none and browser.trail.is_empty()
  if not is_in_ranking and ui.is_pressed(:char('r'), help: "ranking") { browser.go_to_ranking() }
  if ui.is_pressed(:char('i'), help: "inputs") { browser.sheet = :inputs }
  if ui.is_pressed(:char('?'), help: "help") { browser.sheet = :help }
  if ui.is_pressed(:char('q'), help: "quit") { ui.quit() }
  ui.with_size(height: :fit, (width, _) => ui.row(gap: 2, () => {
    // The widgets handle these keys themselves, so `key_help` doesn't know of them.
    if width >= 80 {
      key_hint("↑↓", "move")
      if browser.sheet is none and not browser.trail.is_empty() { key_hint("tab", "box") }
    }

    ui.key_help()
  }))
}

fn open_term(analysis: Analysis, edit browser: Browser) {
  if term_view.show(analysis, edit browser.trail[browser.trail.size - 1]) is some(relative) {
    browser.open(analysis, relative)
  }

  if is_back_pressed() { browser.go_back() }
}

fn is_back_pressed() -> Bool {
  ui.is_pressed(:escape, help: "back") or ui.is_pressed(:backspace)
}

fn key_hint(key: Str, action: Str) {
  ui.styled_text(
    [Run { text: "{key} " }, Run { text: action, style: ui.theme().muted }],
    wraps: false,
  )
}
