// A Session runs the view on the sample experiment, with no terminal.
import extra/tui { Frame }
import ./sample

const down = "\x1b[B"
const escape = "\x1b"
const end = "\x1b[F"

fn render(edit session: ui.Session, analysis: Analysis, edit browser: Browser) -> Frame {
  session.render((edit provider) => with ui.View = edit provider { show(analysis, edit browser) })
}

fn frame_after(keys: Str, size: (Int, Int) = (80, 24)) -> Frame {
  analysis = sample.analyze()
  var browser = Browser(analysis), session = ui.Session.new(size)
  session.send_keys(keys, uses_alt: false)
  render(edit session, analysis, edit browser)
}

// Drops the borders and bars, and puts one space between words.
fn words_of(text: Str) -> Text {
  var plain = ""
  for char in text.chars {
    plain.push_char(if char is '─'..='▟' { ' ' } else { char })
  }

  plain.words().list().join(" ")
}

fn screen_after(keys: Str) -> Text { words_of(frame_after(keys).text()) }

fn selection_after(keys: Str) -> Text { words_of(ui.highlighted_text(frame_after(keys))) }

test "the ranking says what was compared, and begins with the most surprising term" {
  screen = screen_after("")
  expect screen.contains("Your 27 genes among 184 measured (2 more left out as not measured)")
  expect screen.contains("29 terms tested, 11 significant at q ≤ 0.05")
  expect not screen.contains("swapped") and not screen.contains("skipped")
  expect selection_after("") == "1 DNA damage response 22 41 6.0 1.9e-11"
  expect selection_after(down).starts_with("2 ")
  expect selection_after(end).starts_with("29 ")
}

test "a wide screen also has ids and p-values" {
  expect words_of(frame_after("", (120, 24)).text())
    .contains("1 FN:0006 DNA damage response 22 41 6.0 6.7e-13 1.9e-11")
}

test "opening a term shows its score, parents, children and genes" {
  screen = screen_after("{down.repeat(3)}\r")
  expect screen.starts_with("DNA repair FN:0010 Restoring DNA after damage.")
  expect screen.contains("You have 13 of its 30 measured genes, 3.0 times the 4.4 expected.")
  expect screen.contains("Significant: p = 2.0e-5, and q = 1.2e-4 after allowing for 29 tests.")
  expect screen.contains("DNA damage response 22 41") and screen.contains("DNA metabolism 13 48")
  expect screen.contains("Children (3)") and screen.contains("mismatch repair 0 7")
}

test "a term's genes are listed once each, with hers first" {
  // MRE11 was given both double-strand break repair and one of its children.
  expect screen_after("{down}{down}\r").count("MRE11") == 1
  expect selection_after("{down}{down}\r\t") == "● ATM"
  expect selection_after("{down}{down}\r\t{end}") == "XRCC6"
}

test "Enter follows a child or a parent" {
  expect screen_after("\r\r").starts_with("DNA repair FN:0010")
  expect screen_after("\r\t\t\r").starts_with("response to stress FN:0002")
}

test "a term says whether one child explains it, and the ranking marks those that one does" {
  expect screen_after("{down.repeat(3)}\r").contains(
    "One child explains this: double-strand break repair. Without it, you have 1 of the 15 genes left (p = 0.77)."
  )
  expect screen_after("\r").contains(
    "No one child explains this. Even without DNA damage checkpoint, which comes nearest, you have 15 of the 32 genes left (p = 2.8e-9)."
  )
  expect screen_after("{end}\r").contains("no significant result for a child to explain")
  expect screen_after("").contains("4 ↓ DNA repair") and screen_after("").contains("1 DNA damage")
}

test "going back restores the focus and the selection" {
  expect selection_after("\r{down}\r{escape}").starts_with("DNA damage checkpoint")
  expect selection_after("\r\t\t\r{escape}").starts_with("↓ response to stress")
  expect selection_after("{down}\r\r\x7f\x7f").starts_with("2 ↓ response to stress")
  expect selection_after("{down}\r\r\rr").starts_with("2 ↓ response to stress")
}

test "a term with no measured genes can be opened, but has no score" {
  cell_cycle = "{down.repeat(12)}\r"
  expect selection_after("{cell_cycle}{end}").starts_with("meiosis 0 0 -")
  screen = screen_after("{cell_cycle}{end}\r")
  expect screen.contains("Not tested") and not screen.contains("DMC1")
}

test "a filtered term keeps its rank and its score, and the number of tests stays" {
  keys = each("/dna repair\r", "s/dna repair{down}", "s{down}{down}{down}")
  expect selection_after(keys) == "4 ↓ DNA repair 13 30 4.4 1.2e-4"
  expect screen_after(keys).contains("29 terms tested, 11 significant")
  expect screen_after("{keys}\r").contains("q = 1.2e-4 after allowing for 29 tests")
}

test "the title says what's filtered, and Esc shows everything again" {
  expect screen_after("se/rep\r").contains(`Showing 1 of 29: significant, without ↓, "rep"`)
  expect screen_after("se/rep\r{escape}").contains("Ranking")
  expect screen_after("s/rep{escape}").contains("Showing 11 of 29: significant (")
  expect screen_after("ss").contains("Ranking")
}

test "the selection stays on its term while that passes the filter" {
  expect selection_after("{down}{down}e").starts_with("3 double-strand")
  expect selection_after("{down}e").starts_with("1 DNA damage response")
}

test "letters in a search aren't shortcuts, and an empty result opens nothing" {
  screen = screen_after("/qse\r\r")
  expect screen.contains(`Showing 0 of 29: "qse"`) and screen.contains("No term passes")
  expect selection_after("/qse\r{escape}{down}").starts_with("2 ")
}

test "whatever keys and clicks came before, each row reads as it does with no filter" (
  choices: List<u8>,
) {
  analysis = sample.analyze()
  var browser = Browser(analysis), session = ui.Session.new((120, 40))
  unfiltered =
    render(edit session, analysis, edit browser).text().lines().map(line => words_of(line))
  for choice in choices.first_items(30) {
    events = session.active_events()
    session.send_event(events[choice % events.size])
    lines = render(edit session, analysis, edit browser).text().lines().map(line => words_of(line))
    if not browser.trail.is_empty() or browser.sheet is not none { continue }

    rows = lines.filter(line => line.contains(" FN:"))
    expect rows.size == browser.rows.size and rows.all(row => unfiltered.has(row))
    expect lines[..2] == unfiltered[..2]
  }
}

test "i names the genes that were left out, and those that have no term" {
  screen = screen_after("i")
  expect screen.contains("Your genes that weren't measured: 2, left out DMC1 FDXR")
  expect screen.contains("Your genes that have no term: 1, still counted PVT1")
  expect screen.contains("All measured genes that have no term: 5, still counted")
  expect screen.contains("Terms that have no measured gene: 1, not tested")
  expect screen.contains("unknown or obsolete: none")
}

test "the help closes onto the screen that it covered" {
  expect screen_after("?").contains("Benjamini-Hochberg")
  expect selection_after("\r{down}?{escape}").starts_with("DNA damage checkpoint")
}

test "every key is listed on a screen of 80 columns" {
  expect screen_after(each("", "\r", "?")).ends_with("i inputs ? help q quit")
}

test "a small screen drops the definition, and still has a term's parents and children" {
  screen = words_of(frame_after("\r", (60, 18)).text())
  expect screen.contains("response to") and screen.contains("DNA repair 13 30")
  expect not screen.contains("What a cell does") and screen.ends_with("q quit")
}

test "a screen of any size can be drawn" (columns: u8, rows: u8) {
  _ = frame_after(each("", "\r", "/", "?", "i"), (Int(columns), Int(rows)))
}
