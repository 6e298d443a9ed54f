// Matching genes by their names: a gene's second name, and the question of whether the names match.
import ../main { append_to, choose, refusal, screen_after, write_file }
import ./fixtures {
  automatic_lines, ended_line, expect_usual_results, gaf_lines, names_warning, not_line, numbered,
  unstudied_counts, write_files_that_partly_match, write_five_terms, write_four_terms,
  write_unstudied_genes,
}

with main

test "different genes may go by different kinds of name, and a line's two names may be the same" {
  write_five_terms(each("", ended_line("g1", "A", "IEA", id: "g1")))
  write_file("measured", numbered("g", 1, 29) + each("g30", "Pg30"))
  expect_usual_results()
}

test "measuring both names of a NOT line is refused, even if that line is skipped" {
  write_five_terms(not_line("X", "A", id: "g1"))
  append_to("measured", "X\n")
  choose(each("", "--skip-evidence IDA"))
  expect refusal()
    == "genes-share: functions, line 33: you measured both X and g1, which are one gene's symbol and id. Keep just one"
}

test "measuring both names of any other line is refused" {
  write_five_terms("")
  append_to("measured", "Pg1\n")
  expect refusal().starts_with("genes-share: functions, line 1: you measured both g1 and Pg1,")
}

test "a second name that's only on her list is left out as not measured" {
  write_five_terms("")
  append_to("list", "Pg1\n")
  expect_usual_results("Left out of your list: 1 not measured")
}

test "i names a second name that's only on her list" {
  write_five_terms("")
  append_to("list", "Pg1\n")
  expect screen_after("i").contains("Your genes that weren't measured: 1, left out Pg1 Your")
}

test "the ranking says how many genes have no term, and questions the names" {
  write_files_that_partly_match()
  screen = screen_after("")
  expect screen.contains("Comparing 100 of your genes among 1,500 measured")
  expect screen.contains("your list: 100 with no term Left out of all 6,000 measured: 4,500 with")
  expect screen.contains(names_warning)
}

test "the names are questioned only if more than half of the measured genes have no term" {
  write_four_terms()
  extra = each(28..=32)
  write_file("measured", numbered("g", 1, 30) + numbered("x", 1, extra))
  expect screen_after("").contains(names_warning) == (extra > 30)
}

test "the names are questioned if most genes have no line, but not if their lines are overruled" {
  are_overruled = each(false, true)
  lines = gaf_lines(31, 300, "A", "IEA") + gaf_lines(31, 300, "P", "IDA", "NOT|enables")
  write_unstudied_genes(if are_overruled { lines } else { "" })
  expect_usual_results("{unstudied_counts} {if are_overruled { "" } else { names_warning }}")
}

test "when no gene has a term, the names are questioned only if none was overruled or has no data" {
  question = ". Do the names match?"
  (lines, ending) = each(
    (automatic_lines() + gaf_lines(1, 30, "R", "IDA", "NOT|enables"), ""),
    (automatic_lines().replace("IEA", "ND"), ""),
    (ended_line("g30", "R", "ND"), ""),
    (gaf_lines(31, 60, "R", "IEA") + gaf_lines(61, 90, "R", "ND"), question),
  )

  write_five_terms("")
  write_file("functions", lines)
  expect refusal()
    == "genes-share: functions: it gives no measured gene a term of the vocabulary{ending}"
}

// The ways in which a measured gene can have no term.
table Termless    | is_unmatched: Bool {
  no_line         | true
  unknown_term    | true
  only_not        | true
  overruled       | false
  no_data         | false
  negated_no_data | false
  unknown_no_data | false
}

fn Termless.lines(self, gene: Str) -> Text {
  match self {
    :no_line => ""
    :unknown_term => ended_line(gene, "Z", "IEA")
    :only_not => not_line(gene, "A")
    :overruled => ended_line(gene, "A", "IEA") + not_line(gene, "P")
    :no_data => ended_line(gene, "R", "ND")
    :negated_no_data => ended_line(gene, "R", "nd", "NOT")
    :unknown_no_data => ended_line(gene, "Z", "ND")
  }
}

// Besides these genes, she measured just g1, which is hers, and g2. Returns these genes' lines.
fn measure_termless(genes: [Termless]) -> Text {
  write_five_terms("")
  write_file("measured", numbered("g", 1, genes.size + 2))
  write_file("list", "g1")
  choose(each("", "--skip-evidence ND,IEA", "--skip-evidence IDA"))
  List.filled_by(genes.size, at => genes[at].lines("g{at + 3}")).join("")
}

test "the ranking questions the names just if most are unmatched, whatever she skips" (
  genes: List<Termless>,
) {
  write_file("functions", measure_termless(genes) + "g1\tA\ng2\tB\n")
  expect screen_after("").contains(names_warning)
    == (2 * genes.count(gene => gene.is_unmatched) > genes.size + 2)
}

test "a refusal questions the names just if all are unmatched, whatever she skips" (
  genes: List<Termless>,
) {
  write_file("functions", measure_termless(genes))
  expect refusal().contains("Do the names match?") == genes.all(gene => gene.is_unmatched)
}
