// These tests run the real main on a fake terminal and a fake disk.
import ./runs/fixtures {
  automatic_lines, expect_four_terms_ranked, expect_g13_under_a, expect_results_without_g1,
  expect_usual_results, gaf_lines, names_warning, not_line, numbered, usual_rows,
  write_files_that_partly_match, write_five_terms, write_four_terms, write_two_branches,
}

with main

test "q quits, and the terminal is put back" {
  run_as_written()  // If the q were lost, the program would rightly keep running.
  Stdin.after(1s, "q")
  expect main() == 0 and Terminal.mode is :normal
  expect last_screen().contains("Comparing 2 of your genes among 5 measured")
    and last_screen().lines().any(line => line.contains("repair") and line.contains("0.45"))
}

test "Ctrl-C isn't a success" {
  run_as_written()
  Stdin.after(1s, "\x03")
  expect main() == 130
}

test "the terminal is put back after SIGTERM" {
  run_as_written()
  Signals.after(1s, :term)
  _ = main()
  expect Terminal.mode is :normal and Signals.exit_signal == :term
}

test "it says so if there's no terminal" {
  Terminal.attached = false
  expect refusal().contains("can't use the terminal")
}

test "a missing file is named" {
  file = each("measured", "terms", "functions")
  _ = Fs.files.swap_remove(file)
  expect refusal() == "genes-share: {file}: no such file or folder"
}

test "a bad line is reported with its file and its number" {
  write_file("list", "A\nB\t2.5")
  expect refusal() == "genes-share: list, line 2: expected one gene, but found several columns"
}

test "a vocabulary that can't be used is refused" {
  write_file("terms", "A\nB")
  expect refusal() == "genes-share: terms: it has no terms. Is it an OBO file?"
  write_file("terms", "[Term]")
  expect refusal() == "genes-share: terms, line 1: this term has no id"
  write_file("terms", "[Term]\nid: a\nis_a: b")
  expect refusal() == "genes-share: terms: a is under b, which is missing or obsolete"
  write_file("terms", "[Term]\nid: a\n[Term]\nid: b\nalt_id: a")
  expect refusal() == "genes-share: terms: two terms have the id a"
}

test "annotations that can't be used are refused" {
  write_file("functions", "A\tT:1\nB")
  expect refusal().starts_with("genes-share: functions, line 2: expected")
  write_file("functions", "X\tT:1\nA\tT:9")
  expect refusal().contains("Do the names match?")
}

test "annotations to a term that the vocabulary lacks are pointed out" {
  run_as_written()
  append_to("functions", "B\tT:9\n")
  Stdin.after(1s, "q")
  expect main() == 0
  expect last_screen().contains("Annotations to 1 unknown or obsolete term were skipped.")
}

test "a list that's longer than the measured genes is questioned" {
  run_as_written()
  write_file("measured", "A\nC\n")
  Stdin.after(1s, "q")
  expect main() == 0 and last_screen().contains("Are the two files swapped?")
}

test "a list that's just as long as the measured genes isn't questioned" {
  run_as_written()
  write_file("measured", "A\nB\nC\n")
  Stdin.after(1s, "q")
  expect main() == 0 and last_screen().contains("among 3 measured")
  expect not last_screen().contains("swapped")
}

test "a byte-order mark and CR LF, as Windows writes them, lose no gene or term" {
  run_as_written()
  for _, edit bytes in Fs.files { bytes = concat(["\u{feff}", bytes.replace("\n", "\r\n")]) }
  Stdin.after(1s, "q")
  expect main() == 0
  expect last_screen().contains("Comparing 2 of your genes among 5 measured")
    and last_screen().contains("Left out of your list: 1 not measured")
    and last_screen().contains("3 terms tested")
    and not last_screen().contains("skipped")
    and last_screen().lines().any(line => line.contains("repair") and line.contains("0.45"))
}

test "a gene whose name ends in a no-break space in every file keeps its terms" {
  run_as_written()
  for _, edit bytes in Fs.files { bytes = bytes.replace("B", "B\u{a0}") }
  Stdin.after(1s, "q")
  expect main() == 0
  expect last_screen().lines().any(line => line.contains("repair") and line.contains("0.45"))
}

test "a gene counts once in lists that were joined from two files with byte-order marks" {
  run_as_written()
  for file in ["list", "measured"] { append_to(file, "\u{feff}A\n") }
  Stdin.after(1s, "q")
  expect main() == 0
  expect last_screen().contains("Comparing 2 of your genes among 5 measured")
}

test "a count of zero isn't mentioned" {
  write_file("list", "A\nB\n")
  expect not screen_after("").contains("Left out")
}

test "genes with no term don't make a list look longer than the measured genes" {
  write_file("measured", "A\nB\nC\nD\nE\n{numbered("x", 1, 9)}")
  write_file("list", "A\n{numbered("x", 1, 9)}")
  expect not screen_after("").contains("swapped")
}

test "every count and warning can be read at once, above the ranking, at 80 by 24" {
  write_files_that_partly_match()
  append_to("list", numbered("g", 1, 1000) + numbered("g", 2001, 3000) + numbered("y", 1, 5000))
  append_to("functions", numbered("g1\tU", 1, 1000))
  lines = [
    "Comparing 1,100 of your genes among 1,500 measured genes that have a term",
    "Left out of your list: 5,000 not measured, 1,100 with no term",
    "Left out of all 6,000 measured: 4,500 with no term",
    names_warning,
    "Your list has more genes than were measured. Are the two files swapped?",
    "Annotations to 1,000 unknown or obsolete terms were skipped.",
    "1 term tested, 0 significant at q ≤ 0.05. ↓ means that one child explains it.",
  ]

  screen = screen_after("")
  expect screen.starts_with(lines.join(" ")) and screen.contains("1 T:1 1,100 1,500 1100.0 1 ")
}

// Ends the file's lines with these in turn.
fn end_lines(file: Str, endings: [Text]) {
  lines = Fs.files[file].utf8_lossy().lines().map(line => "{line}")
  write_file(
    file,
    List.filled_by(lines.size, at => lines[at] + endings[at % endings.size]).join(""),
  )
}

test "lines may end in CR alone, or in LF, CR LF and CR by turns" {
  write_four_terms()
  endings: List<Text> = if each(false, true) { ["\n", "\r\n", "\r"] } else { ["\r"] }
  for file in ["list", "measured", "terms", "functions"] { end_lines(file, endings) }
  expect_four_terms_ranked(screen_after(""))
}

test "a term doesn't lose a parent that's named after a CR" {
  write_four_terms()
  replace_in("terms", "\nis_a", "\nname:\ris_a")
  expect_four_terms_ranked(screen_after(""))
}

test "a CR alone counts in a line's number, and CR LF counts once" {
  write_four_terms()
  write_file("list", "g1\rg2\r\ng3\t2.5")
  expect refusal().starts_with("genes-share: list, line 3: ")
}

test "a search finds a term by the whole of an older id, and changes no score" {
  write_four_terms()
  screen = screen_after("/old:7\r")
  expect screen.contains("Showing 1 of 4") and screen.contains("1 A 5 5 1.3 8.4e-4")
  expect screen.contains("4 terms tested")
}

test "a search doesn't find a term by a part of an older id" {
  write_four_terms()
  expect screen_after("/old\r").contains("No term passes the filter.")
}

test "a term's page shows its branch" {
  write_two_branches()
  (keys, heading) = each(("\r", "A A Branch: process You"), ("/K\r\r", "K K Branch: function You"))
  expect screen_after(keys).starts_with(heading)
}

test "a bad option is refused before any file is read" {
  Fs.files.clear()
  (options, problem) = each(
    ("--min-size 0", "--min-size: has to be at least 1"),
    ("--max-size -3", "--max-size: has to be at least 1"),
    ("--min-size 2.5", "--min-size has to be an integer"),
    ("--max-size 99999999999999999999", "--max-size is out of range"),
    ("--max-size=", "--max-size has to be an integer"),
    ("--skip-evidence IEA,", "--skip-evidence: a code can't be empty"),
    ("--skip-evidence IEA,\u{a0},ND", "--skip-evidence: a code can't be empty"),
    ("--skip-evidence=", "--skip-evidence: a code can't be empty"),
    ("--branch=", "--branch: can't be empty"),
    ("--branch \u{a0}", "--branch: can't be empty"),
    ("--min-size 11 --max-size 10", "--min-size is above --max-size"),
  )

  choose(options)
  expect refusal(exit_code: 2).contains(problem)
}

test "a search doesn't find an untested term" {
  write_two_branches()
  choose("--branch function")
  expect screen_after("/A\r").contains("No term passes the filter.")
}

// All of the Gene Ontology's codes, apart from IDA and IEA.
const other_codes =
  "EXP,IPI,IMP,IGI,IEP,HTP,HDA,HMP,HGI,HEP,IBA,IBD,IKR,IRD,ISS,ISO,ISA,ISM,IGC,RCA,TAS,NAS,IC,ND"

test "every choice, count and warning can be read at 80 by 24, above five rows of the ranking" {
  write_file("measured", numbered("g", 1, 50_000))
  write_file(
    "list",
    numbered("g", 2, 22_000) + numbered("g", 30_001, 40_000) + numbered("y", 1, 20_000),
  )
  write_file(
    "terms",
    "default-namespace: biological_process\n[Term]\nid: T\n" + numbered("[Term]\nid: T", 1, 1000),
  )
  write_file(
    "functions",
    numbered("g", 1, 11_000, "\tT")
      + gaf_lines(11_001, 22_000, "T", "IEA")
      + numbered("g1\tT", 1, 1000)
      + numbered("g1\tU", 1, 1000),
  )

  choose(
    "--branch biological_process --min-size 1 --max-size 20000 --skip-evidence IEA,{other_codes}"
  )
  codes = other_codes.replace(",", ", ")
  lines = [
    "Comparing 10,999 of your genes among 11,000 measured genes that have a term",
    "You chose: the branch biological_process; terms of 1 to 20,000 genes;",
    "to skip the evidence IEA, {codes}",
    "Left out of your list: 20,000 not measured, 10,000 with no term, 11,000 by your choices",
    "Left out of all 50,000 measured: 28,000 with no term, 11,000 by your choices",
    names_warning,
    "Your list has more genes than were measured. Are the two files swapped?",
    "Annotations to 1,000 unknown or obsolete terms were skipped.",
    "No line has the evidence {codes}.",
    "1,001 terms tested, 0 significant at q ≤ 0.05. ↓ means that one child explains it.",
  ]

  expect screen_after("").starts_with(lines.join(" ")) and ranked_rows().size >= 5
}

// Puts these lines in place of C's first three, which begin at line 17.
fn begin_c_with(lines: Str) {
  write_five_terms("")
  replace_in("terms", "[Term]\nid: C\nname: C", lines)
}

test "a definition whose source is wrapped onto its own line is refused there" {
  begin_c_with(
    "[Term]\nid: C\nname: C\ndef: \"Does C.\"{each(" \\", "")}\n{each("", "  ")}[GOC:ab]"
  )
  expect refusal()
    .starts_with("genes-share: terms, line 21: expected [Term], [Typedef] or [Instance]")
}

test "a heading in the wrong case is refused" {
  begin_c_with("[term]\nid: C\nname: C")
  expect refusal().starts_with("genes-share: terms, line 17: ")
}

test "a heading may have a comment, and a vocabulary may have the other two stanzas" {
  begin_c_with("[Term] ! C\nid: C\nname: C\ndef: \"Does C.\" [GOC:ab]")
  append_to("terms", "[Typedef]\nid: part_of\n[Instance]\nid: I\ninstance_of: C\n")
  expect_usual_results()
}

test "a NOT line that begins with a tab is refused" {
  write_five_terms("\t" + not_line("g1", "A"))
  expect refusal().starts_with("genes-share: functions, line 33: the first column is empty")
}

test "a NOT line that's joined to the line before is refused" {
  write_five_terms("")
  write_file("functions", automatic_lines().trim_suffix("\n") + not_line("g1", "A"))
  expect refusal()
    .starts_with("genes-share: functions, line 32: the line has text after its 17th column")
}

test "a NOT line may end in more tabs" {
  write_five_terms(not_line("g1", "A").replace("\n", "\t\t\n"))
  expect_results_without_g1()
}

test "a line of two columns may end in tabs" {
  write_five_terms("g13\tA{each("\t", "\t\t")}\n")
  expect_g13_under_a()
}

test "a line of two columns is skipped if its gene or its term is empty" {
  write_five_terms("g31\t\n\tA\n")
  append_to("measured", "g31\n")
  expect_usual_results("Left out of all 31 measured: 1 with no term")
}

test "a lone name, or a third column with text, is refused" {
  write_five_terms(each("g1\n", "g1\tA\tx\n"))
  expect refusal()
    .starts_with("genes-share: functions, line 33: expected a gene, a tab and a term's id")
}

test "r goes to the ranking from i and from ?, whether or not a term is open" {
  write_five_terms("")
  screen = screen_after(each("\r", "") + each("i", "?") + "r")
  expect screen.starts_with("Comparing 7 of your genes") and screen.contains("Ranking")
}

// Adds these lines to a term of the vocabulary, in place of its name.
fn replace_name(term: Str, lines: Str) { replace_in("terms", "name: {term}", lines) }

test "a conditional link always counts" {
  write_five_terms("")
  replace_name("A", "name: A\n" + `relationship: part_of B {gci_relation="part_of"}`)
  expect screen_after("").starts_with("Comparing 7 of your genes among 30 measured")
  expect ranked_rows() == [
    "A 5 6 1.4 0.0041", "↓ P 6 12 2.8 0.021", "C 2 7 1.6 0.71", "B 6 24 5.6 0.71", "R 7 30 7.0 1",
  ]
}

test "of a term's two namespaces, the last counts" {
  write_five_terms("")
  replace_name("C", "name: C\nnamespace: one\nnamespace: two")
  Fs.files["terms"] = concat(["default-namespace: one\n", Fs.files["terms"]])
  choose("--branch one")
  expect screen_after("").starts_with("Comparing 7 of your genes among 30 measured")
  expect ranked_terms() == "A P B R"
  expect ranked_rows()[..2] == ["A 5 6 1.4 0.0033", "↓ P 6 12 2.8 0.017"]
}

test "a name keeps its modifiers, and an escaped backslash escapes nothing after it" {
  write_five_terms("")
  replace_name("A", `name: A {x="y"} \\! note` + "\n" + `def: "Ends in \\" [GOC:ab]`)
  name = `A {x="y"} \`
  if each(false, true) {
    expect screen_after("\r").starts_with("{name} A Ends in \\ You have 5 of its 6")
  } else {
    expect screen_after("").starts_with("Comparing 7 of your genes among 30 measured")
    expect ranked_rows() == ["{name} 5 6 1.4 0.0041"] + usual_rows[1..]
  }
}
