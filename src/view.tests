// A Session runs the view on the sample experiment, with no terminal.
import extra/tui { Frame }
import ./choices { Choices }
import ./experiment { Experiment }
import ./explanation { Explanation }
import ./helpers { analysis_of, down, end, escape, words_of }
import ./model
import ./sample
import ./term_table
import ./vocabulary { Entry, Vocabulary }

fn render(edit session: ui.Session, analysis: Analysis, edit browser: Browser) -> Frame {
  session.render((edit provider) => with ui.View = edit provider { show(analysis, edit browser) })
}

fn frame_after(keys: Str, size: (Int, Int) = (80, 24)) -> Frame {
  frame_of(sample.analyze(), keys, size)
}

fn frame_of(analysis: Analysis, keys: Str, size: (Int, Int)) -> Frame {
  var browser = Browser(analysis), session = ui.Session.new(size)
  session.send_keys(keys, uses_alt: false)
  render(edit session, analysis, edit browser)
}

fn screen_after(keys: Str) -> Text { words_of(frame_after(keys).text()) }

fn selection_after(keys: Str) -> Text { words_of(ui.highlighted_text(frame_after(keys))) }

test "the ranking says what was compared, and begins with the most surprising term" {
  screen = screen_after("")
  expect screen.starts_with("Comparing 26 of your genes among 179 measured genes that have a term")
  expect screen.contains("Left out of your list: 2 not measured, 1 with no term")
  expect screen.contains("Left out of all 184 measured: 5 with no term")
  expect screen.contains("29 terms tested, 11 significant at q ≤ 0.05")
  expect not screen.contains("swapped") and not screen.contains("skipped")
  expect not screen.contains("may not match")
  expect selection_after("") == "1 DNA damage response 22 41 6.0 7.6e-12"
  expect selection_after(down).starts_with("2 ")
  expect selection_after(end).starts_with("29 ")
}

test "a wide screen also has ids and p-values" {
  expect words_of(frame_after("", (120, 24)).text())
    .contains("1 FN:0006 DNA damage response 22 41 6.0 2.6e-13 7.6e-12")
}

test "the ranking has more columns from a width of 77, and all of them from 107" {
  (width, headings) = each(
    (76, "Term Yours Measured q-value"),
    (each(77, 106), "# Term Yours Measured Expected q-value Surprise"),
    (107, "# Id Term Yours Measured Expected p-value q-value Surprise"),
  )

  expect frame_after("", (width, 24)).text().lines().any(line => words_of(line) == headings)
}

test "opening a term shows its score, parents, children and genes" {
  screen = screen_after("{down.repeat(3)}\r")
  expect screen.starts_with("DNA repair FN:0010 Restoring DNA after damage.")
  expect screen.contains("You have 13 of its 30 measured genes, 3.0 times the 4.4 expected.")
  expect screen.contains("Significant: p = 1.6e-5, and q = 1.1e-4 after allowing for 29 tests.")
  expect screen.contains("DNA damage response 22 41") and screen.contains("DNA metabolism 13 48")
  expect screen.contains("Children (3)") and screen.contains("mismatch repair 0 7")
}

test "a term's genes are listed once each, with hers first" {
  // MRE11 was given both double-strand break repair and one of its children.
  expect screen_after("{down}{down}\r").count("MRE11") == 1
  expect selection_after("{down}{down}\r\t") == "● ATM"
  expect selection_after("{down}{down}\r\t{end}") == "XRCC6"
}

test "Enter follows a child or a parent" {
  expect screen_after("\r\r").starts_with("DNA repair FN:0010")
  expect screen_after("\r\t\t\r").starts_with("response to stress FN:0002")
}

test "a term says whether one child explains it, and the ranking marks those that one does" {
  expect screen_after("{down.repeat(3)}\r").contains(
    "One child explains this: double-strand break repair. Without it, you have 1 of the 15 genes left (p = 0.75)."
  )
  expect screen_after("\r").contains(
    "No one child explains this. Even without DNA damage checkpoint, which comes nearest, you have 15 of the 32 genes left (p = 1.2e-9)."
  )
  expect screen_after("{end}\r").contains("no significant result for a child to explain")
  expect screen_after("").contains("4 ↓ DNA repair") and screen_after("").contains("1 DNA damage")
}

test "going back restores the focus and the selection" {
  expect selection_after("\r{down}\r{escape}").starts_with("DNA damage checkpoint")
  expect selection_after("\r\t\t\r{escape}").starts_with("↓ response to stress")
  expect selection_after("{down}\r\r\x7f\x7f").starts_with("2 ↓ response to stress")
  expect selection_after("{down}\r\r\rr").starts_with("2 ↓ response to stress")
}

test "a term with no measured genes can be opened, but has no score" {
  cell_cycle = "{down.repeat(12)}\r"
  expect selection_after("{cell_cycle}{end}").starts_with("meiosis 0 0 untested")
  screen = screen_after("{cell_cycle}{end}\r")
  expect screen.contains("Not tested") and not screen.contains("DMC1")
}

test "a filtered term keeps its rank and its score, and the number of tests stays" {
  keys = each("/dna repair\r", "s/dna repair{down}", "s{down}{down}{down}")
  expect selection_after(keys) == "4 ↓ DNA repair 13 30 4.4 1.1e-4"
  expect screen_after(keys).contains("29 terms tested, 11 significant")
  expect screen_after("{keys}\r").contains("q = 1.1e-4 after allowing for 29 tests")
}

test "the title says what's filtered, and Esc shows everything again" {
  expect screen_after("se/rep\r").contains(`Showing 1 of 29: significant, without ↓, "rep"`)
  expect screen_after("se/rep\r{escape}").contains("Ranking")
  expect screen_after("s/rep{escape}").contains("Showing 11 of 29: significant (")
  expect screen_after("ss").contains("Ranking")
}

test "the selection stays on its term while that passes the filter" {
  expect selection_after("{down}{down}e").starts_with("3 double-strand")
  expect selection_after("{down}e").starts_with("1 DNA damage response")
}

test "letters in a search aren't shortcuts, and an empty result opens nothing" {
  screen = screen_after("/qse\r\r")
  expect screen.contains(`Showing 0 of 29: "qse"`) and screen.contains("No term passes")
  expect selection_after("/qse\r{escape}{down}").starts_with("2 ")
}

test "whatever keys and clicks came before, each row reads as it does with no filter" (
  choices: List<u8>,
) {
  analysis = sample.analyze()
  var browser = Browser(analysis), session = ui.Session.new((120, 40))
  unfiltered =
    render(edit session, analysis, edit browser).text().lines().map(line => words_of(line))
  for choice in choices.first_items(30) {
    events = session.active_events()
    session.send_event(events[choice % events.size])
    lines = render(edit session, analysis, edit browser).text().lines().map(line => words_of(line))
    if not browser.trail.is_empty() or browser.sheet is not none { continue }

    rows = lines.filter(line => line.contains(" FN:"))
    expect rows.size == browser.rows.size and rows.all(row => unfiltered.has(row))
    expect lines[..4] == unfiltered[..4]
  }
}

test "whatever keys and clicks came before, r goes to the ranking and keeps its filter" (
  choices: List<u8>,
) {
  analysis = sample.analyze()
  var browser = Browser(analysis), session = ui.Session.new((80, 24))
  _ = render(edit session, analysis, edit browser)
  for choice in choices.first_items(30) {
    events = session.active_events().filter(event => event is not :key(:char('q'), _))
    session.send_event(events[choice % events.size])
    _ = render(edit session, analysis, edit browser)
  }

  // In the search box, r is a letter.
  if browser.is_typing { return }

  before = (browser.filter, browser.selected)
  session.send_keys("r", uses_alt: false)
  expect render(edit session, analysis, edit browser).text().starts_with("Comparing 26 of your")
  expect (browser.filter, browser.selected) == before
}

// The claims end at the analysis and the list of rows, and the next two tests go on from there to
// the screen.
test "under any filter, the screen has the rows that pass, each with its own numbers" (seed: u64) {
  world = model.large_world(seed)
  analysis = world.analyze()
  (only_significant, hides_explained) = (each(false, true), each(false, true))
  search = each("", "1")

  var expected = List<Text>()
  for place, score in analysis.ranking.scores {
    (id, counts) = (analysis.vocabulary.terms[score.term].id, analysis.members[score.term].counts)
    is_explained = analysis.explanations[score.term] is :one_child(_)
    if only_significant and not score.q.is_small() { continue }
    if hides_explained and is_explained or not id.contains(search) { continue }

    mean = F64(counts.total() * analysis.fates.compared.listed) / F64(world.compared().size)
    name = if is_explained { "↓ {id}" } else { id }
    numbers = "{counts.listed} {counts.total()} {term_table.amount_text(mean)}"
    expected.push("{place + 1} {id} {name} {numbers} {score.p.text()} {score.q.text()}")
  }

  keys = "{"s".repeat(Int(only_significant))}{"e".repeat(Int(hides_explained))}/{search}\r"
  lines = frame_of(analysis, keys, (120, 30)).text().lines().map(line => words_of(line))
  expect lines.filter(line => line.bytes.first() is some('0'..='9') and not line.contains("tested"))
    == expected
  tested = analysis.ranking.scores.size.with_noun("term", "terms")
  significant = analysis.ranking.scores.count(score => score.q.is_small())
  expect lines.any(line => line.starts_with("{tested} tested, {significant} significant at"))
}

test "only a significant term is marked in green, and its bar goes by its q-value" (seed: u64) {
  analysis = model.large_world(seed).analyze()
  frame = frame_of(analysis, "", (120, 30))
  heading =
    frame.text().lines().find_where(line => line.contains("Surprise")) else panic("no table")
  rows = frame.runs()[heading + 1..][..analysis.ranking.scores.size].map(row => copy row)
  for place, score in analysis.ranking.scores {
    expect rows[place].any(run => run.style.color == :green) == score.q.is_small()

    // The best term's bar has 10 cells, or else q = 1e-4 would.
    text = rows[place].map(run => run.text).join("")
    cells = F64(text.count("━")) + F64(text.count("╸")) / 2.0
    expect (cells - 10.0 * score.q.ln / min(analysis.ranking.scores[0].q.ln, 1e-4.ln())).abs()
      < 0.251
  }
}

test "an open term gives its own score, verdict and genes" {
  world = model.large_world(21)
  (analysis, slow) = (world.analyze(), model.Model(world))
  expect model.Kind.all.all(
    kind => slow.tested().any(term => slow.verdict(term, slow.tested()).kind == kind)
  )
  for place, score in analysis.ranking.scores {
    screen = words_of(frame_of(analysis, "{down.repeat(place)}\r", (200, 70)).text())
    expect screen.starts_with("{analysis.vocabulary.name(score.term)} ")
    expect screen.contains(
      "{if score.q.is_small() { "Significant" } else { "Not significant" }}: p = {score.p.text()}, and q = {score.q.text()} after allowing for {analysis.ranking.scores.size} tests."
    )
    expect screen.contains(verdict_sentences(analysis, analysis.explanations[score.term]))

    counts = analysis.members[score.term].counts
    mean = F64(counts.total()) * F64(analysis.fates.compared.listed) / F64(world.compared().size)
    times = term_table.amount_text(F64(counts.listed) / mean)
    expect screen.contains("{times} times the {term_table.amount_text(mean)} expected.")

    names = analysis.members[score.term].genes.map(gene => {
      "{if analysis.experiment.is_listed[gene] { "●" } else { "" }}{analysis.experiment.name(gene)}"
    })

    expect genes_on(screen).sorted() == names.sorted()
  }
}

// The model's genes are a g and a number. Hers keep their mark.
fn genes_on(screen: Str) -> List<Text> {
  screen.replace("● g", "●g")
    .words()
    .map(word => "{word}")
    .filter(word => word.trim_prefix("●").strip_prefix("g")?.to_int() is not none)
}

fn verdict_sentences(analysis: Analysis, verdict: Explanation) -> Text {
  rest = match verdict {
    :nothing_to_explain => return "There's no significant result for a child to explain."
    :no_children => return "No child explains this. The term has no child with compared genes."
    :one_child(rest) | :shared(rest) | :inconclusive(rest) => rest
  }

  (child, genes) = (analysis.vocabulary.name(rest.child), rest.counts.total())
  left = if genes == 0 {
    "no genes are left"
  } else {
    "you have {rest.counts.listed} of the {genes.with_noun("gene", "genes")} left (p = {rest.p.text()})"
  }

  match verdict {
    :one_child(_) => "One child explains this: {child}. Without it, {left}."
    :shared(_) => "No one child explains this. Even without {child}, which comes nearest, {left}."
    else => "No one child explains this. Without {child}, {left}, but that child isn't significant"
  }
}

test "a page says that the child it names wasn't tested, and not that it isn't significant" {
  var pages = 0
  for seed in u64(0)..200 {
    analysis = model.chosen_world(seed).analyze()
    for place, score in analysis.ranking.scores {
      :shared(rest) | :inconclusive(rest) = analysis.explanations[score.term] else continue
      screen = words_of(frame_of(analysis, "{down.repeat(place)}\r", (200, 30)).text())
      is_untested = analysis.place(rest.child) is none
      expect screen.contains(
        "{analysis.vocabulary.name(rest.child)} comes nearest, but wasn't tested."
      ) == is_untested
      expect not (is_untested and screen.contains("isn't significant"))
      pages += Int(is_untested)
    }
  }

  expect pages >= 5
}

test "an open term lists all its parents and children, and Enter opens the one that's selected" (
  seed: u64,
  choice: u8,
) {
  world = if each(false, true) { model.chosen_world(seed) } else { model.large_world(seed) }
  analysis = world.analyze()
  if analysis.ranking.scores.is_empty() { return }
  place = choice % analysis.ranking.scores.size
  id = analysis.vocabulary.terms[analysis.ranking.scores[place].term].id
  number = id.trim_prefix("t").to_int() else panic("an id is a t and a number")
  child_numbers = List
    .filled_by(world.parents.size, other => other)
    .filter(other => world.parents[other].has(number))

  // Untested parents are in the order that the term names them, and children in the vocabulary's.
  parents = in_ranked_order(analysis, terms_of(analysis, Set.of(world.parents[number]).into_list()))
  children = in_ranked_order(analysis, terms_of(analysis, child_numbers).sorted())

  // These two boxes are in the first 90 columns, below the sentences.
  open = "{down.repeat(place)}\r"
  lines = frame_of(analysis, open, (120, 50))
    .text()
    .lines()
    .filter(line => line.starts_with("╭") or line.starts_with("│"))
    .map(line => words_of(line.char_list()[..90].map(char => "{char}").join("")))
    .filter(line => not line.is_empty())
  expect lines == box_of(analysis, "Parents", parents) + box_of(analysis, "Children", children)

  to_parents = if children.is_empty() { "" } else { "\t\t" }
  for (tabs, relatives) in [(to_parents, parents), ("", children)] {
    for row, relative in relatives {
      page = frame_of(analysis, "{open}{tabs}{down.repeat(row)}\r", (80, 24)).text()
      expect page.starts_with("{analysis.vocabulary.name(relative)} ")
    }
  }
}

// Takes the model's numbers.
fn terms_of(analysis: Analysis, numbers: [Int]) -> List<Size> {
  numbers.filter_map(number => analysis.vocabulary.find("t{number}"))
}

// Terms that weren't tested come last, in the order that they had.
fn in_ranked_order(analysis: Analysis, terms: [Size]) -> List<Size> {
  ranked = analysis.ranking.scores.map(score => score.term).filter(term => terms.has(term))
  ranked + terms.filter(term => not ranked.has(term))
}

fn box_of(analysis: Analysis, title: Str, terms: [Size]) -> List<Text> {
  heading = if terms.is_empty() { "None" } else { "Term Yours Measured q-value" }
  var lines: List<Text> = ["{title} ({terms.size})", heading]
  for term in terms {
    mark = if analysis.explanations[term] is :one_child(_) { "↓ " } else { "" }
    counts = analysis.members[term].counts
    q = analysis.score(term).map(score => score.q.text()) else "untested"
    lines.push("{mark}{analysis.vocabulary.name(term)} {counts.listed} {counts.total()} {q}")
  }

  lines
}

test "i names the genes that were left out, and those that have no term" {
  screen = screen_after("i")
  expect screen.contains("Your genes that weren't measured: 2, left out DMC1 FDXR")
  expect screen.contains("Your genes that have no term: 1, left out PVT1")
  expect screen.contains("All measured genes that have no term: 5, left out")
  expect screen.contains("Terms that have no compared gene: 1, not tested")
  expect screen.contains("unknown or obsolete: none")
}

test "i names every gene that was left out, however many lines that takes" {
  listed = List.filled_by(20, gene => gene)
  world = model.World { parents: [[]], given: [(0, 0)], measured: [0, 20], listed }
  names = listed[1..].map(gene => "g{gene}").join(" ")
  expect words_of(frame_of(world.analyze(), "i", (80, 24)).text())
    .contains("weren't measured: 19, left out {names} Your genes that have no term: none")
}

test "i names every one of her genes that has no term" {
  world = model.World { parents: [[]], given: [(0, 0)], measured: [0, 1, 2, 3], listed: [0, 1, 3] }
  expect words_of(frame_of(world.analyze(), "i", (80, 24)).text())
    .contains("no term: 2, left out g1 g3 All measured genes that have no term: 3,")
}

test "each gene on her list is compared, or else is counted and named for one reason" (seed: u64) {
  world = each(model.large_world(seed), model.chosen_world(seed), model.disputed_world(seed))
  (listed, measured, compared) = (Set.of(world.listed), Set.of(world.measured), world.compared())
  unmeasured = listed.difference(measured)
  with_terms = world.with_terms()
  without_terms = listed.intersection(measured).difference(with_terms)
  by_choices = listed.intersection(with_terms).difference(compared)

  ranking = words_of(frame_of(world.analyze(), "", (80, 24)).text())
  yours = listed.intersection(compared).size
  expect ranking.starts_with("Comparing {yours} of your genes among {compared.size} measured")
  (summary, in_all) = ranking.cut_text("Left out of all {measured.size} measured: ")
  expect count_before(summary, " not measured") == unmeasured.size
  expect count_before(summary, " with no term") == without_terms.size
  expect count_before(in_all else "", " with no term") == measured.size - with_terms.size
  expect count_before(summary, " by your choices") == by_choices.size
  expect count_before(in_all else "", " by your choices") == with_terms.size - compared.size

  sheet = words_of(frame_of(world.analyze(), "i", (80, 24)).text())
  (reasons, _) = sheet.cut_text("Your genes with an overruled line")
  (first, rest) = reasons.cut_text("Your genes that have no term")
  (second, third) = (rest else "").cut_text("Your other genes that aren't compared")
  expect genes_on(first).sorted() == unmeasured.keys().map(gene => "g{gene}").sorted()
  expect genes_on(second).sorted() == without_terms.keys().map(gene => "g{gene}").sorted()
  expect genes_on(third else "").sorted() == by_choices.keys().map(gene => "g{gene}").sorted()
}

test "i counts the genes that had a line overruled, and names hers" (seed: u64) {
  world = model.disputed_world(seed)
  overruled = world.overruled()
  names = overruled.intersection(Set.of(world.listed)).keys().map(gene => "g{gene}").sorted()
  sheet = words_of(frame_of(world.analyze(), "i{end}", (80, 24)).text())
  (_, rest) = sheet.cut_text("Your genes with an overruled line: ")
  (yours, in_all) = (rest else "").cut_text("All measured genes with an overruled line: ")
  expect genes_on(yours) == names
  expect count_before(yours, ", ruled out") == names.size
  expect in_all is some(words) and count_before(words, ", ruled out") == overruled.size
}

// A count that isn't mentioned is zero.
fn count_before(text: Str, words: Str) -> Int? {
  (before, some(_)) = text.cut_text(words) else return 0
  (try before.words().last()).to_int()
}

test "the help closes onto the screen that it covered" {
  expect screen_after("?").contains("Benjamini-Hochberg")
  expect selection_after("\r{down}?{escape}").starts_with("DNA damage checkpoint")
}

test "every key is listed on a screen of 80 columns" {
  expect screen_after(each("", "\r", "?")).ends_with("i inputs ? help q quit")
  expect screen_after(each("\r", "?", "\ri")).ends_with("back r ranking i inputs ? help q quit")
}

test "a small screen drops the definition, and still has a term's parents and children" {
  screen = words_of(frame_after("\r", (60, 18)).text())
  expect screen.contains("response to") and screen.contains("DNA repair 13 30")
  expect not screen.contains("What a cell does") and screen.ends_with("q quit")
}

test "a screen of any size can be drawn" (columns: u8, rows: u8) {
  _ = frame_after(each("", "\r", "/", "?", "i"), (Int(columns), Int(rows)))
}

test "a term that just misses the threshold isn't said to have q = 0.050" {
  genes = List.filled_by(397, gene => gene)

  // Two terms share the other genes, and have all of hers. That ranks t0 last, where q equals p.
  given = genes[..20].map(gene => (gene, 1))
    + genes[..20].map(gene => (gene, 2))
    + genes[20..].map(gene => (gene, 1 + gene % 2))
    + [(0, 0)]
  world = model.World { parents: [[], [], []], given, measured: genes, listed: genes[..20] }
  expect words_of(frame_of(world.analyze(), "{end}\r", (80, 24)).text())
    .contains("Not significant: p = 0.0504, and q = 0.0504 ")
}

// The term "open" has these genes, of which the first is hers, and is at the top of the ranking.
fn analyze_genes(genes: [Text]) -> Analysis {
  experiment = Experiment(genes[..1], genes + ["other"])
  analysis_of(experiment, Vocabulary([Entry { id: "open" }]), genes.map(gene => "{gene}\topen"))
}

test "a mouse's Ensembl ids can be told apart on a screen of 80 columns" {
  analysis = analyze_genes(["ENSMUSG00000059552", "ENSMUSG00000059553"])
  screen = frame_of(analysis, "\r", (80, 24)).text()
  expect screen.contains("● ENSMUSG00000059552") and screen.contains("  ENSMUSG00000059553")
}

type NameLength = Int where 0 <= it <= 100
type Columns = Int where 40 <= it <= 200

test "an open term shows the whole of each gene's name" (length: NameLength, columns: Columns) {
  stem = each("g", "遺").repeat(length)
  lines = frame_of(analyze_genes(["{stem}1", "{stem}2"]), "\r", (columns, 70)).text().lines()

  // The genes are in the rightmost box.
  shown = lines.filter_map(line => try (try line.strip_suffix("│")).split_text("│").last())
  expect shown.join("").replace(" ", "") == "●{stem}1{stem}2"
}

// Returns the page of a significant term that has this many parents, and as many children. All
// their names begin with the same words.
fn page_with_relatives(words: Str, relatives: Size, size: (Int, Int)) -> Text {
  parent_ids = List.filled_by(relatives, at => "parent{at}")
  child_ids = List.filled_by(relatives, at => "child{at}")
  (definition, branch) = ("What it does. ".repeat(60), "molecular_function")
  vocabulary = Vocabulary(
    parent_ids.map(id => Entry { id, name: "above {words}" })
      + [Entry { id: "GO:0016705", name: "open {words}", definition, branch, parent_ids }]
      + child_ids.map(id => Entry { id, name: "below {words}", parent_ids: ["GO:0016705"] })
      + [Entry { id: "apart" }]
  )

  genes = List.filled_by(200, gene => "g{gene}")
  lines = genes.map(gene => "{gene}\tapart")
    + List.filled_by(20, at => "{genes[at]}\t{child_ids[at % relatives]}")
  analysis = analysis_of(Experiment(genes[..20], genes), vocabulary, lines)
  frame_of(analysis, "/GO:0016705\r\r", size).text()
}

// How many rows of the page's boxes have this word.
fn rows_with(page: Str, word: Str) -> Size {
  page.lines().count(line => line.starts_with("│") and line.contains(word))
}

test "a term with a long name doesn't list three parents and no child" {
  page = page_with_relatives("with incorporation of one atom of oxygen, ".repeat(3), 3, (60, 24))
  expect rows_with(page, "above") > 0 and rows_with(page, "below") > 0
}

type Words = Int where 0 <= it <= 30
type Relatives = Int where 1 <= it <= 8
type Rows = Int where 10 <= it <= 50

// On a narrower screen, a row has no room for the word by which it's counted.
type ReadableColumns = Int where 60 <= it <= 200

test "parents never crowd out the children, and a screen of 80 by 24 has room for both" (
  words: Words,
  relatives: Relatives,
  columns: ReadableColumns,
  rows: Rows,
) {
  size = each((80, 24), (Int(columns), Int(rows)))
  page = page_with_relatives("oxidation ".repeat(words), relatives, size)
  (parents, children) = (rows_with(page, "above"), rows_with(page, "below"))
  expect parents <= max(children, 1)
  expect size.0 < 80 or size.1 < 24 or parents > 0 and children > 0
}

test "size limits change the sample's q-values and verdicts, but not its p-values" {
  analysis = sample.analyze(Choices { min_size: 10, max_size: 50 })
  screen = words_of(frame_of(analysis, "", (120, 40)).text())
  expect screen.starts_with("Comparing 26 of your genes among 179 measured")
  expect screen.contains("19 terms tested, 6 significant")
  expect screen.contains("1 FN:0006 DNA damage response 22 41 6.0 2.6e-13 5.0e-12")

  search = "/cell cycle checkpoint\r"
  row = words_of(ui.highlighted_text(frame_of(analysis, search, (80, 24))))
  expect row.contains("cell cycle checkpoint") and row.ends_with(" 0.0085")
  expect not row.contains("↓") and selection_after(search).contains("↓ cell cycle checkpoint")
}
