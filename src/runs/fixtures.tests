// The experiments on which the tests in this folder run main, and the results that several expect.
import ../helpers { gaf_line, words_of }
import ../main { append_to, ranked_rows, screen_after, write_file }

// Has a line for each number, with that between the two texts.
pub fn numbered(before: Str, first: Int, last: Int, after: Str = "") -> Text {
  List.filled_by(last - first + 1, at => "{before}{first + at}{after}\n").join("")
}

pub fn ended_line(gene: Str, term: Str, code: Str, qualifier: Str = "", id: Str? = none) -> Text {
  gaf_line(gene, term, code, qualifier, id) + "\n"
}

// A GAF line for each of the genes with these numbers.
pub fn gaf_lines(first: Int, last: Int, term: Str, code: Str, qualifier: Str = "") -> Text {
  List
    .filled_by(last - first + 1, at => ended_line("g{first + at}", term, code, qualifier))
    .join("")
}

pub fn not_line(gene: Str, term: Str, id: Str? = none) -> Text {
  ended_line(gene, term, "IDA", "NOT|enables", id)
}

pub const names_warning =
  "Most measured genes have no term. Their names may not match the annotations."

// Only 1,500 of the 6,000 measured genes have a line.
pub fn write_files_that_partly_match() {
  write_file("measured", numbered("g", 1, 6000))
  write_file("list", numbered("g", 1401, 1600))
  write_file("terms", "[Term]\nid: T:1\n")
  write_file("functions", numbered("g", 1, 1500, "\tT:1"))
}

// R has the children P and B, and P has the child A. Thirty measured genes have a term, and thirty
// have none, of which NA is on the list.
pub fn write_four_terms() {
  write_file("measured", numbered("g", 1, 30) + numbered("x", 1, 29) + "NA\n")
  write_file("list", numbered("g", 1, 7) + "g11\nNA\n")
  write_file(
    "terms",
    "[Term]\nid: R\n[Term]\nid: P\nis_a: R\n[Term]\nid: B\nis_a: R\n[Term]\nid: A\nalt_id: OLD:7\nis_a: P\n",
  )
  write_file(
    "functions",
    numbered("g", 1, 5, "\tA") + numbered("g", 6, 10, "\tP") + numbered("g", 11, 30, "\tB"),
  )
}

pub fn expect_four_terms_ranked(screen: Str) {
  expect screen.starts_with("Comparing 8 of your genes among 30 measured")
  expect screen.contains("4 terms tested, 2 significant")
  expect ranked_rows()
    == ["A 5 5 1.3 8.4e-4", "↓ P 7 10 2.7 8.4e-4", "B 1 20 5.3 1", "R 8 30 8.0 1"]
}

// In the branch process, R has the children P and B, and P has the child A. In the branch function,
// F has the child K, which is also part of P.
pub fn write_two_branches() {
  write_file("measured", numbered("g", 1, 40) + "x1\n")
  write_file("list", numbered("g", 1, 7) + "g21\ng31\nx1\n")
  stanzas = [
    "default-namespace: process",
    "id: R\nname: R",
    "id: P\nname: P\nis_a: R",
    "id: B\nname: B\nis_a: R",
    "id: A\nname: A\nis_a: P",
    "id: F\nname: F\nnamespace: function",
    "id: K\nname: K\nnamespace: function\nis_a: F\nrelationship: part_of P",
  ]

  write_file("terms", stanzas.join("\n[Term]\n") + "\n")
  write_file(
    "functions",
    curated_lines() + gaf_lines(21, 30, "B", "IEA") + gaf_lines(1, 1, "A", "IEA"),
  )
}

pub fn curated_lines() -> Text {
  [(1, 5, "A"), (6, 8, "P"), (9, 10, "K"), (11, 20, "B"), (31, 40, "F")]
    .map(((first, last, term)) => gaf_lines(first, last, term, "IDA"))
    .join("")
}

// R has the children P and B, and P has the children A and C. These lines follow the others.
pub fn write_five_terms(lines: Str) {
  write_file("measured", numbered("g", 1, 30))
  write_file("list", numbered("g", 1, 5) + "g7\ng13\n")
  stanzas = [
    "id: R\nname: R",
    "id: P\nname: P\nis_a: R",
    "id: B\nname: B\nis_a: R",
    "id: A\nname: A\nalt_id: A0\nis_a: P",
    "id: C\nname: C\nis_a: P",
  ]

  write_file("terms", stanzas.map(stanza => "[Term]\n{stanza}\n").join(""))
  write_file("functions", automatic_lines() + lines)
}

pub fn automatic_lines() -> Text {
  [(1, 6, "A"), (2, 2, "C"), (7, 12, "C"), (3, 3, "B"), (13, 30, "B")]
    .map(((first, last, term)) => gaf_lines(first, last, term, "IEA"))
    .join("")
}

pub const usual_rows: List<Text> = [
  "A 5 6 1.4 0.0041", "↓ P 6 12 2.8 0.021", "C 2 7 1.6 0.89", "B 2 19 4.4 1", "R 7 30 7.0 1",
]

// The results of the five terms when no other line counts. The ranking has just these remarks.
pub fn expect_usual_results(remarks: Str = "") {
  comparing = "Comparing 7 of your genes among 30 measured genes that have a term"
  expect screen_after("")
    .starts_with(words_of("{comparing} {remarks} 5 terms tested, 2 significant"))
  expect ranked_rows() == usual_rows
}

// The results of the five terms when g1 is ruled out of A.
pub fn expect_results_without_g1() {
  expect screen_after("").starts_with("Comparing 6 of your genes among 29 measured")
  expect ranked_rows()[..2] == ["A 4 5 1.0 0.015", "↓ P 5 11 2.3 0.046"]
}

// The results of the five terms when g13 is also given A.
pub fn expect_g13_under_a() {
  expect screen_after("").starts_with("Comparing 7 of your genes among 30 measured")
  expect ranked_rows()[0] == "A 6 7 1.6 4.0e-4"
}

// What the ranking says of the genes below, if they have no term.
pub const unstudied_counts =
  "Left out of your list: 1 with no term Left out of all 300 measured: 270 with no term"

// She also measured g31 to g300, which have only these lines, and g31 is on her list.
pub fn write_unstudied_genes(lines: Str) {
  write_five_terms(lines)
  append_to("measured", numbered("g", 31, 300))
  append_to("list", "g31\n")
}
