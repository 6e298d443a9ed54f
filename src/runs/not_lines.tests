// A curator's NOT lines: what they overrule, what's said of that, and how they may be written.
import ../helpers { down }
import ../main { choose, ranked_rows, screen_after, write_file }
import ./fixtures {
  automatic_lines, ended_line, expect_g13_under_a, expect_results_without_g1, expect_usual_results,
  not_line, numbered, write_five_terms,
}

with main

test "NOT lines with nothing to overrule change nothing, and get no warning" {
  write_five_terms(each("", not_line("g13", "A") + not_line("g99", "A") + not_line("g1", "Z")))
  expect_usual_results()
}

test "a NOT line takes a gene out of its term's counts and score, with no new line in the ranking" {
  write_five_terms(not_line("g2", "A"))
  expect screen_after("").starts_with(
    "Comparing 7 of your genes among 30 measured genes that have a term 5 terms tested"
  )
  expect ranked_rows()[..2] == ["A 4 5 1.2 0.021", "↓ P 6 12 2.8 0.021"]
}

test "a term that lost a gene has the p-value of those that are left" {
  write_five_terms(not_line("g2", "A"))
  expect screen_after(open("A")).contains("Significant: p = 0.0058, and q = 0.021")
}

// The keys that open a tested term.
fn open(term: Str) -> Text { "/{term}\r\r" }

// The numbers of the genes on a term's page.
fn genes_of(term: Str) -> List<Int> {
  screen_after(open(term)).words().filter_map(word => word.strip_prefix("g")?.to_int()).sorted()
}

test "a gene is off its NOT's page, and on a broader term's only if another line leads there" {
  (gene, term, is_listed) = each(
    (2, "A", false),
    (2, "C", true),
    (2, "P", true),
    (3, "P", false),
    (3, "B", true),
    (3, "R", true),
  )

  write_five_terms(not_line("g{gene}", "A"))
  genes = genes_of(term)
  expect not genes.is_empty() and genes.has(gene) == is_listed
}

test "an overruled line gives nothing to a broader term, which may then not be significant" {
  write_five_terms(not_line("g3", "A"))
  expect screen_after("").contains("5 terms tested, 1 significant")
  expect ranked_rows()[..2] == ["A 4 5 1.2 0.029", "P 5 11 2.6 0.11"]
}

test "a NOT line for a broader term rules its gene out of that and all below it" {
  write_five_terms(not_line("g2", "P") + not_line("g3", "P"))
  term = each("P", "A", "C", "B")
  genes = genes_of(term)
  expect not genes.is_empty() and not genes.has(2) and genes.has(3) == (term == "B")
}

test "a NOT line for a gene that isn't hers takes it out of the background" {
  write_five_terms(not_line("g6", "A"))
  expect screen_after("").starts_with(
    "Comparing 7 of your genes among 29 measured genes that have a term Left out of all 30 measured: 1 with no term 5 terms"
  )
  expect ranked_rows()[0] == "A 5 5 1.2 8.8e-4"
}

test "a term's size doesn't count a gene that's ruled out" {
  write_five_terms(not_line("g2", "A"))
  choose("--min-size 6")
  (keys, sentence) = each(
    ("", "4 terms tested"),
    ("\r", "q = 0.034 after allowing for 4 tests. No one child explains this."),
    ("\r{down}\r", "You have 4 of its 5 measured genes. Not tested, since it's too small"),
  )

  expect screen_after(keys).contains(sentence)
  if keys.is_empty() { expect ranked_rows()[0] == "P 6 12 2.8 0.034" }
}

// Rules g1 out of A, in each of the ways that have to come to the same.
fn rule_out_g1() {
  line = not_line("g1", "A")
  write_five_terms("")
  write_file(
    "functions",
    each(
      line + automatic_lines(),
      automatic_lines() + line,
      line + automatic_lines() + line,
      automatic_lines() + not_line("g1", "A0"),
      automatic_lines() + not_line("X", "A", id: "g1"),
      automatic_lines() + line.replace("NOT|enables", "NOT"),
      automatic_lines() + line + "g1\tA\n",
    ),
  )
}

test "a gene whose only line is overruled has no term, however that's written" {
  rule_out_g1()
  lines = [
    "Comparing 6 of your genes among 29 measured genes that have a term",
    "Left out of your list: 1 with no term",
    "Left out of all 30 measured: 1 with no term",
    "5 terms tested, 2 significant",
  ]

  expect screen_after("").starts_with(lines.join(" "))
  expect ranked_rows()[..2] == ["A 4 5 1.0 0.015", "↓ P 5 11 2.3 0.046"]
}

test "a NOT line whose evidence is skipped overrules nothing, and its gene isn't left out" {
  write_five_terms(not_line("g1", "A"))
  choose("--skip-evidence IDA")
  expect_usual_results("You chose: to skip the evidence IDA")
}

// What i says when these genes of hers had a line overruled, among this many measured ones.
fn overruled_sentences(names: Str, count: Int) -> Text {
  fate = "ruled out of a term by NOT"
  yours = if names.is_empty() { "none" } else { "{names.words().count()}, {fate} {names}" }
  in_all = if count == 0 { "none" } else { "{count}, {fate}" }
  "Your genes with an overruled line: {yours} All measured genes with an overruled line: {in_all} "
}

test "i counts each measured gene that had a line overruled once, and names hers" {
  (lines, names, count) = each(
    (not_line("g13", "A") + not_line("g99", "A") + not_line("g1", "Z"), "", 0),
    (not_line("g2", "A"), "g2", 1),
    (not_line("g6", "A"), "", 1),
    (
      not_line("g2", "A") + not_line("g2", "C") + not_line("g7", "R") + not_line("g8", "P"),
      "g2 g7",
      3,
    ),
  )

  write_five_terms(lines)
  screen = screen_after("i")
  expect screen.contains(overruled_sentences(names, count))
  expect screen.contains("unknown or obsolete: none")
}

test "i names a gene as overruled and as having no term, however that's written" {
  rule_out_g1()
  screen = screen_after("i")
  expect screen.contains(
    "no term: 1, left out g1 All measured genes that have no term: 1, left out"
  )
  expect screen.contains(overruled_sentences("g1", 1))
}

test "a skipped line can be overruled, but a skipped NOT line overrules nothing" {
  write_five_terms(not_line("g1", "A") + numbered("g", 2, 30, "\tR"))
  (code, names, count) = each(("IEA", "g1", 1), ("IDA", "", 0))
  choose("--skip-evidence {code}")
  expect screen_after("i").contains(overruled_sentences(names, count))
}

test "a NOT that isn't set off by | still rules its gene out, and never gives it the term" {
  (gene, qualifier) = (each("g1", "g13"), each("NOT enables", "not,enables", `"NOT|enables"`))
  write_five_terms(ended_line(gene, "A", "IDA", qualifier))
  if gene == "g1" { expect_results_without_g1() } else { expect_usual_results() }
}

test "the same letters inside a word aren't a NOT" {
  write_five_terms(ended_line("g13", "A", "IDA", "annotated_to"))
  expect_g13_under_a()
}

test "a NOT line that goes by a database's id counts if its symbol wasn't measured" {
  write_five_terms(not_line("X", "A", id: "g1"))
  expect_results_without_g1()
}

test "a NOT line about one isoform rules out the whole gene" {
  line = not_line("g1", "A").replace("\n", "UniProtKB:Pg1-2\n")
  expect line.split('\t').get(16) == "UniProtKB:Pg1-2\n"
  write_five_terms(line)
  expect_results_without_g1()
}

test "a NOT line under a gene's older symbol is missed" {
  write_five_terms(not_line("old1", "A", id: "Pg1"))
  if each(false, true) {
    expect screen_after("i").contains(overruled_sentences("", 0))
  } else {
    expect_usual_results()
  }
}
