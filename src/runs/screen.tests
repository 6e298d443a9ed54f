// The counts and warnings above the ranking, and searching and moving around.
import ../main { append_to, choose, ranked_rows, screen_after, write_file }
import ./fixtures {
  gaf_lines, names_warning, numbered, write_files_that_partly_match, write_five_terms,
  write_four_terms, write_two_branches,
}

with main

test "a count of zero isn't mentioned" {
  write_file("list", "A\nB\n")
  expect not screen_after("").contains("Left out")
}

test "annotations to a term that the vocabulary lacks are pointed out" {
  append_to("functions", "B\tT:9\n")
  expect screen_after("").contains("Annotations to 1 unknown or obsolete term were skipped.")
}

test "a list that's longer than the measured genes is questioned" {
  write_file("measured", "A\nC\n")
  expect screen_after("").contains("Are the two files swapped?")
}

test "a list that's just as long as the measured genes isn't questioned" {
  write_file("measured", "A\nB\nC\n")
  screen = screen_after("")
  expect screen.contains("among 3 measured")
  expect not screen.contains("swapped")
}

test "genes with no term don't make a list look longer than the measured genes" {
  write_file("measured", "A\nB\nC\nD\nE\n{numbered("x", 1, 9)}")
  write_file("list", "A\n{numbered("x", 1, 9)}")
  expect not screen_after("").contains("swapped")
}

test "every count and warning can be read at once, above the ranking, at 80 by 24" {
  write_files_that_partly_match()
  append_to("list", numbered("g", 1, 1000) + numbered("g", 2001, 3000) + numbered("y", 1, 5000))
  append_to("functions", numbered("g1\tU", 1, 1000))
  lines = [
    "Comparing 1,100 of your genes among 1,500 measured genes that have a term",
    "Left out of your list: 5,000 not measured, 1,100 with no term",
    "Left out of all 6,000 measured: 4,500 with no term",
    names_warning,
    "Your list has more genes than were measured. Are the two files swapped?",
    "Annotations to 1,000 unknown or obsolete terms were skipped.",
    "1 term tested, 0 significant at q ≤ 0.05. ↓ means that one child explains it.",
  ]

  screen = screen_after("")
  expect screen.starts_with(lines.join(" ")) and screen.contains("1 T:1 1,100 1,500 1100.0 1 ")
}

// All of the Gene Ontology's codes, apart from IDA and IEA.
const other_codes =
  "EXP,IPI,IMP,IGI,IEP,HTP,HDA,HMP,HGI,HEP,IBA,IBD,IKR,IRD,ISS,ISO,ISA,ISM,IGC,RCA,TAS,NAS,IC,ND"

test "every choice, count and warning can be read at 80 by 24, above five rows of the ranking" {
  write_file("measured", numbered("g", 1, 50_000))
  write_file(
    "list",
    numbered("g", 2, 22_000) + numbered("g", 30_001, 40_000) + numbered("y", 1, 20_000),
  )
  write_file(
    "terms",
    "default-namespace: biological_process\n[Term]\nid: T\n" + numbered("[Term]\nid: T", 1, 1000),
  )
  write_file(
    "functions",
    numbered("g", 1, 11_000, "\tT")
      + gaf_lines(11_001, 22_000, "T", "IEA")
      + numbered("g1\tT", 1, 1000)
      + numbered("g1\tU", 1, 1000),
  )

  choose(
    "--branch biological_process --min-size 1 --max-size 20000 --skip-evidence IEA,{other_codes}"
  )
  codes = other_codes.replace(",", ", ")
  lines = [
    "Comparing 10,999 of your genes among 11,000 measured genes that have a term",
    "You chose: the branch biological_process; terms of 1 to 20,000 genes;",
    "to skip the evidence IEA, {codes}",
    "Left out of your list: 20,000 not measured, 10,000 with no term, 11,000 by your choices",
    "Left out of all 50,000 measured: 28,000 with no term, 11,000 by your choices",
    names_warning,
    "Your list has more genes than were measured. Are the two files swapped?",
    "Annotations to 1,000 unknown or obsolete terms were skipped.",
    "No line has the evidence {codes}.",
    "1,001 terms tested, 0 significant at q ≤ 0.05. ↓ means that one child explains it.",
  ]

  expect screen_after("").starts_with(lines.join(" ")) and ranked_rows().size >= 5
}

test "a search finds a term by the whole of an older id, and changes no score" {
  write_four_terms()
  screen = screen_after("/old:7\r")
  expect screen.contains("Showing 1 of 4") and screen.contains("1 A 5 5 1.3 8.4e-4")
  expect screen.contains("4 terms tested")
}

test "a search doesn't find a term by a part of an older id" {
  write_four_terms()
  expect screen_after("/old\r").contains("No term passes the filter.")
}

test "a search doesn't find an untested term" {
  write_two_branches()
  choose("--branch function")
  expect screen_after("/A\r").contains("No term passes the filter.")
}

test "a term's page shows its branch" {
  write_two_branches()
  (keys, heading) = each(("\r", "A A Branch: process You"), ("/K\r\r", "K K Branch: function You"))
  expect screen_after(keys).starts_with(heading)
}

test "r goes to the ranking from i and from ?, whether or not a term is open" {
  write_five_terms("")
  screen = screen_after(each("\r", "") + each("i", "?") + "r")
  expect screen.starts_with("Comparing 7 of your genes") and screen.contains("Ranking")
}
