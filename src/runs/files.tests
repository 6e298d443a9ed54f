// How the four files may be written, and the faults for which one is refused.
import ../main {
  append_to, choose, last_screen, ranked_rows, ranked_terms, refusal, replace_in, screen_after,
  write_file,
}
import ./fixtures {
  automatic_lines, expect_four_terms_ranked, expect_g13_under_a, expect_results_without_g1,
  expect_usual_results, not_line, usual_rows, write_five_terms, write_four_terms,
}

with main

test "a missing file is named" {
  file = each("measured", "terms", "functions")
  _ = Fs.files.swap_remove(file)
  expect refusal() == "genes-share: {file}: no such file or folder"
}

test "a bad line is reported with its file and its number" {
  write_file("list", "A\nB\t2.5")
  expect refusal() == "genes-share: list, line 2: expected one gene, but found several columns"
}

test "a byte-order mark and CR LF, as Windows writes them, lose no gene or term" {
  for _, edit bytes in Fs.files { bytes = concat(["\u{feff}", bytes.replace("\n", "\r\n")]) }
  screen = screen_after("")
  expect screen.contains("Comparing 2 of your genes among 5 measured")
    and screen.contains("Left out of your list: 1 not measured")
    and screen.contains("3 terms tested")
    and not screen.contains("skipped")
    and last_screen().lines().any(line => line.contains("repair") and line.contains("0.45"))
}

test "a gene whose name ends in a no-break space in every file keeps its terms" {
  for _, edit bytes in Fs.files { bytes = bytes.replace("B", "B\u{a0}") }
  _ = screen_after("")
  expect last_screen().lines().any(line => line.contains("repair") and line.contains("0.45"))
}

test "a gene counts once in lists that were joined from two files with byte-order marks" {
  for file in ["list", "measured"] { append_to(file, "\u{feff}A\n") }
  expect screen_after("").contains("Comparing 2 of your genes among 5 measured")
}

// Ends the file's lines with these in turn.
fn end_lines(file: Str, endings: [Text]) {
  lines = Fs.files[file].utf8_lossy().lines().map(line => "{line}")
  write_file(
    file,
    List.filled_by(lines.size, at => lines[at] + endings[at % endings.size]).join(""),
  )
}

test "lines may end in CR alone, or in LF, CR LF and CR by turns" {
  write_four_terms()
  endings: List<Text> = if each(false, true) { ["\n", "\r\n", "\r"] } else { ["\r"] }
  for file in ["list", "measured", "terms", "functions"] { end_lines(file, endings) }
  expect_four_terms_ranked(screen_after(""))
}

test "a term doesn't lose a parent that's named after a CR" {
  write_four_terms()
  replace_in("terms", "\nis_a", "\nname:\ris_a")
  expect_four_terms_ranked(screen_after(""))
}

test "a CR alone counts in a line's number, and CR LF counts once" {
  write_four_terms()
  write_file("list", "g1\rg2\r\ng3\t2.5")
  expect refusal().starts_with("genes-share: list, line 3: ")
}

test "a vocabulary that can't be used is refused" {
  write_file("terms", "A\nB")
  expect refusal() == "genes-share: terms: it has no terms. Is it an OBO file?"
  write_file("terms", "[Term]")
  expect refusal() == "genes-share: terms, line 1: this term has no id"
  write_file("terms", "[Term]\nid: a\nis_a: b")
  expect refusal() == "genes-share: terms: a is under b, which is missing or obsolete"
  write_file("terms", "[Term]\nid: a\n[Term]\nid: b\nalt_id: a")
  expect refusal() == "genes-share: terms: two terms have the id a"
}

// Puts these lines in place of C's first three, which begin at line 17.
fn begin_c_with(lines: Str) {
  write_five_terms("")
  replace_in("terms", "[Term]\nid: C\nname: C", lines)
}

test "a definition whose source is wrapped onto its own line is refused there" {
  begin_c_with(
    "[Term]\nid: C\nname: C\ndef: \"Does C.\"{each(" \\", "")}\n{each("", "  ")}[GOC:ab]"
  )
  expect refusal()
    .starts_with("genes-share: terms, line 21: expected [Term], [Typedef] or [Instance]")
}

test "a heading in the wrong case is refused" {
  begin_c_with("[term]\nid: C\nname: C")
  expect refusal().starts_with("genes-share: terms, line 17: ")
}

test "a heading may have a comment, and a vocabulary may have the other two stanzas" {
  begin_c_with("[Term] ! C\nid: C\nname: C\ndef: \"Does C.\" [GOC:ab]")
  append_to("terms", "[Typedef]\nid: part_of\n[Instance]\nid: I\ninstance_of: C\n")
  expect_usual_results()
}

// Adds these lines to a term of the vocabulary, in place of its name.
fn replace_name(term: Str, lines: Str) { replace_in("terms", "name: {term}", lines) }

test "a conditional link always counts" {
  write_five_terms("")
  replace_name("A", "name: A\n" + `relationship: part_of B {gci_relation="part_of"}`)
  expect screen_after("").starts_with("Comparing 7 of your genes among 30 measured")
  expect ranked_rows() == [
    "A 5 6 1.4 0.0041", "↓ P 6 12 2.8 0.021", "C 2 7 1.6 0.71", "B 6 24 5.6 0.71", "R 7 30 7.0 1",
  ]
}

test "of a term's two namespaces, the last counts" {
  write_five_terms("")
  replace_name("C", "name: C\nnamespace: one\nnamespace: two")
  Fs.files["terms"] = concat(["default-namespace: one\n", Fs.files["terms"]])
  choose("--branch one")
  expect screen_after("").starts_with("Comparing 7 of your genes among 30 measured")
  expect ranked_terms() == "A P B R"
  expect ranked_rows()[..2] == ["A 5 6 1.4 0.0033", "↓ P 6 12 2.8 0.017"]
}

test "a name keeps its modifiers, and an escaped backslash escapes nothing after it" {
  write_five_terms("")
  replace_name("A", `name: A {x="y"} \\! note` + "\n" + `def: "Ends in \\" [GOC:ab]`)
  name = `A {x="y"} \`
  if each(false, true) {
    expect screen_after("\r").starts_with("{name} A Ends in \\ You have 5 of its 6")
  } else {
    expect screen_after("").starts_with("Comparing 7 of your genes among 30 measured")
    expect ranked_rows() == ["{name} 5 6 1.4 0.0041"] + usual_rows[1..]
  }
}

test "annotations that can't be used are refused" {
  write_file("functions", "A\tT:1\nB")
  expect refusal().starts_with("genes-share: functions, line 2: expected")
  write_file("functions", "X\tT:1\nA\tT:9")
  expect refusal().contains("Do the names match?")
}

test "a NOT line that begins with a tab is refused" {
  write_five_terms("\t" + not_line("g1", "A"))
  expect refusal().starts_with("genes-share: functions, line 33: the first column is empty")
}

test "a NOT line that's joined to the line before is refused" {
  write_five_terms("")
  write_file("functions", automatic_lines().trim_suffix("\n") + not_line("g1", "A"))
  expect refusal()
    .starts_with("genes-share: functions, line 32: the line has text after its 17th column")
}

test "a NOT line may end in more tabs" {
  write_five_terms(not_line("g1", "A").replace("\n", "\t\t\n"))
  expect_results_without_g1()
}

test "a line of two columns may end in tabs" {
  write_five_terms("g13\tA{each("\t", "\t\t")}\n")
  expect_g13_under_a()
}

test "a line of two columns is ignored if its gene or its term is empty" {
  write_five_terms("g31\t\n\tA\n")
  append_to("measured", "g31\n")
  expect_usual_results("Left out of all 31 measured: 1 with no term")
}

test "a lone name, or a third column with text, is refused" {
  write_five_terms(each("g1\n", "g1\tA\tx\n"))
  expect refusal()
    .starts_with("genes-share: functions, line 33: expected a gene, a tab and a term's id")
}
