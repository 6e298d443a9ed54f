// A Session runs the view on the sample experiment, with no terminal.
import extra/tui { Frame }
import ./sample

const down = "\x1b[B"
const end = "\x1b[F"

fn render(edit session: ui.Session, analysis: Analysis, edit browser: Browser) -> Frame {
  session.render((edit provider) => with ui.View = edit provider { show(analysis, edit browser) })
}

fn frame_after(keys: Str, size: (Int, Int) = (80, 24)) -> Frame {
  analysis = sample.analyze()
  var browser = Browser(analysis), session = ui.Session.new(size)
  session.send_keys(keys, uses_alt: false)
  render(edit session, analysis, edit browser)
}

// Drops the borders and bars, and puts one space between words.
fn words_of(text: Str) -> Text {
  var plain = ""
  for char in text.chars {
    plain.push_char(if char is '─'..='▟' { ' ' } else { char })
  }

  plain.words().list().join(" ")
}

fn screen_after(keys: Str) -> Text { words_of(frame_after(keys).text()) }

fn selection_after(keys: Str) -> Text { words_of(ui.highlighted_text(frame_after(keys))) }

test "the ranking says what was compared, and begins with the most surprising term" {
  screen = screen_after("")
  expect screen.contains("Your 27 genes among 184 measured (2 more left out as not measured)")
  expect screen.contains("29 terms tested, 11 significant at q ≤ 0.05")
  expect selection_after("") == "1 DNA damage response 22 41 6.0 1.9e-11"
  expect selection_after(down).starts_with("2 ")
  expect selection_after(end).starts_with("29 ")
}

test "a wide screen also has ids and p-values" {
  expect words_of(frame_after("", (120, 24)).text())
    .contains("1 FN:0006 DNA damage response 22 41 6.0 6.7e-13 1.9e-11")
}

test "a screen of any size can be drawn" (columns: u8, rows: u8) {
  _ = frame_after("", (Int(columns), Int(rows)))
}
