// Measured genes that have no term, such as those with only an ND line, are left out of every
// score.
import ../helpers { down }
import ../main { append_to, choose, screen_after }
import ./fixtures {
  ended_line, expect_four_terms_ranked, expect_usual_results, gaf_lines, names_warning, numbered,
  unstudied_counts, write_files_that_partly_match, write_five_terms, write_four_terms,
  write_unstudied_genes,
}

with main

test "a term that every annotated gene has isn't significant, however few names match" {
  write_files_that_partly_match()
  screen = screen_after("\r")
  expect screen.contains("Not significant: p = 1, and q = 1 after allowing for 1 test.")
  expect screen.contains("You have 100 of its 1,500 measured genes, 1.0 times the 100.0 expected.")
}

test "genes with no term don't put a parent above the child that explains it" {
  write_four_terms()
  screen = screen_after("")
  expect_four_terms_ranked(screen)
  expect not screen.contains(names_warning)
}

test "genes with no term are in no term's score or verdict, and i names hers as left out" {
  write_four_terms()
  (keys, sentence) = each(
    ("\r", "Significant: p = 3.9e-4, and q = 8.4e-4"),
    ("{down}\r", "Significant: p = 4.2e-4, and q = 8.4e-4"),
    ("{down}\r", "explains this: A. Without it, you have 2 of the 5 genes left (p = 0.091)."),
    ("i", "Your genes that have no term: 1, left out NA "),
  )

  expect screen_after(keys).contains(sentence)
}

test "a line with NOT, or with an unknown or obsolete term, gives a gene no term" {
  write_four_terms()
  unusable = each("U", "O")
  append_to("measured", "x30\n")
  append_to("terms", "[Term]\nid: O\nis_obsolete: true\n")
  append_to("functions", ended_line("x30", "A", "", "NOT") + "x30\t{unusable}\n")
  screen = screen_after("")
  expect_four_terms_ranked(screen)
  expect screen.contains("all 61 measured: 31 with no term") and screen.contains(names_warning)
}

test "genes whose only lines say that there's no data have no term, and aren't compared" {
  write_unstudied_genes(gaf_lines(31, 300, "R", each("ND", "nd")))
  (options, chosen) = each(("", ""), ("--skip-evidence ND", "You chose: to skip the evidence ND "))
  choose(options)
  expect_usual_results(chosen + unstudied_counts)
}

test "i names her gene that has no data as having no term" {
  write_unstudied_genes(gaf_lines(31, 300, "R", each("ND", "nd")))
  choose(each("", "--skip-evidence ND"))
  expect screen_after("i").contains("Your genes that have no term: 1, left out g31 All")
}

test "an ND line puts no gene in a branch or a term, and rules none out" {
  write_five_terms(
    gaf_lines(31, 300, "F", "IEA")
      + gaf_lines(31, 300, "R", "ND")
      + ended_line("g13", "A", "ND")
      + ended_line("g1", "A", "ND", "NOT|enables")
  )
  append_to("measured", numbered("g", 31, 300))
  Fs.files["terms"] = concat([
    "default-namespace: process\n",
    Fs.files["terms"],
    "[Term]\nid: F\nnamespace: function\n",
  ])

  choose("--branch process")
  expect_usual_results(
    "You chose: the branch process Left out of all 300 measured: 270 by your choices"
  )
}

test "an ND line with an unknown term gets the warning, unless it has NOT" {
  (qualifier, warning) =
    each(("", "Annotations to 1 unknown or obsolete term were skipped."), ("NOT|enables", ""))
  write_five_terms(ended_line("g1", "Z", "ND", qualifier))
  expect_usual_results(warning)
}
