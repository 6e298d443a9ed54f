// Choosing what's tested: by size, by branch and by evidence.
import ../helpers { down }
import ../main { choose, ranked_rows, ranked_terms, screen_after, write_file }
import ./fixtures { curated_lines, gaf_lines, numbered, write_five_terms, write_two_branches }

with main

fn expect_both_branches_ranked() {
  expect ranked_rows() == [
    "A 5 5 1.1 5.9e-4",
    "↓ P 7 10 2.3 5.9e-4",
    "R 8 30 6.8 0.53",
    "F 1 12 2.7 1",
    "B 1 20 4.5 1",
    "K 0 2 0.45 1",
  ]
}

test "with no option, both branches are ranked together" {
  write_two_branches()
  screen = screen_after("")
  expect screen.starts_with("Comparing 9 of your genes among 40 measured")
  expect screen.contains(
    "your list: 1 with no term Left out of all 41 measured: 1 with no term 6 terms"
  )
  expect_both_branches_ranked()
}

test "the ranking says which sizes were chosen, and tests only those" {
  write_two_branches()
  (options, sentence, tested) = each(
    ("--min-size 12", "terms of at least 12 genes", "R F B"),
    ("--max-size 5", "terms of at most 5 genes", "A K"),
    ("--min-size 10 --max-size 10", "terms of 10 to 10 genes", "P"),
  )

  choose(options)
  expect screen_after("")
    .contains("among 40 measured genes that have a term You chose: {sentence} Left")
  expect ranked_terms() == tested
}

test "of a size that's given twice, the last counts" {
  write_five_terms("")
  choose("--min-size 41 --min-size 7")
  expect screen_after("").contains("You chose: terms of at least 7 genes 4 terms tested")
  expect ranked_terms() == "P C B R" and ranked_rows()[0] == "P 6 12 2.8 0.034"
}

test "a branch compares only the genes under it, even those that come from another" {
  write_two_branches()
  choose("--branch process")
  screen = screen_after("")
  expect screen.starts_with("Comparing 8 of your genes among 30 measured")
  expect screen.contains(
    "You chose: the branch process Left out of your list: 1 with no term, 1 by your choices"
  )
  expect screen.contains("all 41 measured: 1 with no term, 10 by your choices 4 terms tested")
  expect ranked_rows()
    == ["A 5 5 1.3 8.4e-4", "↓ P 7 10 2.7 8.4e-4", "B 1 20 5.3 1", "R 8 30 8.0 1"]
}

test "a term of another branch is among the relatives, and opens with only the compared genes" {
  write_two_branches()
  choose("--branch process")
  (p, k) = ("{down}\r", "{down}\r{down}\r")
  another = "Not tested, since it's in another branch"
  (keys, sentence) = each(
    ("\r", "p = 3.9e-4, and q = 8.4e-4 after allowing for 4 tests."),
    (p, "p = 4.2e-4, and q = 8.4e-4 after allowing for 4 tests. One child explains this: A."),
    (p, "K 0 2 untested"),
    (k, "K K Branch: function You have 0 of its 2 measured genes. {another}"),
    ("{k}{down}\r", "F F Branch: function You have 0 of its 2 measured genes. {another}"),
    ("i", "aren't compared: 1, left out by your choices g31 All other"),
  )

  expect screen_after(keys).contains(sentence)
}

test "a branch's term has the genes of another's below it, and that one's root has no others" {
  write_two_branches()
  choose("--branch process")
  (keys, count) = each(("{down}\r", 10), ("{down}\r{down}\r{down}\r", 2))
  genes = screen_after(keys)
    .words()
    .list()
    .filter(word => word.strip_prefix("g")?.to_int() is not none)
    .map(word => "{word}")
  expect genes.size == count and genes.has("g9") and genes.has("g10")
}

test "genes that a branch leaves out aren't said to have no term" {
  write_two_branches()
  choose("--branch function")
  screen = screen_after("")
  expect screen.starts_with("Comparing 1 of your genes among 12 measured")
  expect screen.contains("your list: 1 with no term, 8 by your choices")
  expect screen.contains("all 41 measured: 1 with no term, 28 by your choices 2 terms tested")
  expect ranked_rows() == ["K 0 2 0.17 1", "F 1 12 1.0 1"]
}

test "sizes within a branch change no count or p-value, and an untested child explains nothing" {
  write_two_branches()
  choose("--branch process --min-size 10 --max-size 20")
  expect screen_after(each("", "e")).starts_with("Comparing 8 of your genes among 30 measured")
  expect ranked_rows() == ["P 7 10 2.7 8.4e-4", "B 1 20 5.3 1"]
}

test "an untested term's page says why, and i counts the terms by those reasons" {
  write_two_branches()
  choose("--branch process --min-size 10 --max-size 20")
  (keys, sentence) = each(
    ("\r", "p = 4.2e-4, and q = 8.4e-4 after allowing for 2 tests. No one child explains this."),
    ("\r", "A comes nearest, but wasn't tested. Without it, you have 2 of the 5 genes left"),
    ("\r\r", "You have 5 of its 5 measured genes. Not tested, since it's too small"),
    ("\r\t\t\r", "You have 8 of its 30 measured genes. Not tested, since it's too large"),
    ("i", "Terms in another branch: 2, not tested Terms that have no compared gene: none"),
    ("i", "too small: 1, not tested Terms that are too large: 1, not tested"),
  )

  screen = screen_after(keys)
  expect screen.contains(sentence) and not screen.contains("significant")
}

test "skipped evidence leaves out the genes that have no other, and a code that no line has is named" {
  write_two_branches()
  choose(each("--skip-evidence iea,TAS", "--skip-evidence iea --skip-evidence TAS"))
  screen = screen_after("")
  expect screen.starts_with("Comparing 8 of your genes among 30 measured")
  expect screen.contains(
    "You chose: to skip the evidence iea, TAS Left out of your list: 1 with no term, 1 by your choices"
  )
  expect screen.contains(
    "all 41 measured: 1 with no term, 10 by your choices No line has the evidence TAS. 6 terms"
  )
  expect ranked_terms() == "A P R F K B"
  expect ranked_rows()[..2] == ["A 5 5 1.3 0.0013", "↓ P 7 10 2.7 0.0013"]
}

test "i names her gene that has only skipped evidence, and another line keeps a gene in its term" {
  write_two_branches()
  choose("--skip-evidence iea,TAS")
  (keys, words) = each(("i", "1, left out by your choices g21 All other"), ("\r", "● g1 "))
  expect screen_after(keys).contains(words)
}

test "a line of two columns always counts" {
  write_two_branches()
  write_file(
    "functions",
    curated_lines() + numbered("g", 21, 30, "\tB") + gaf_lines(1, 1, "A", "IEA"),
  )
  choose("--skip-evidence iea,TAS")
  expect not screen_after("").contains("by your choices")
  expect_both_branches_ranked()
}

const three_choices = "--skip-evidence IEA --branch process --max-size 10"

test "the choices work together, and can all be read above the ranking" {
  write_two_branches()
  choose(three_choices)
  lines = [
    "Comparing 7 of your genes among 20 measured genes that have a term",
    "You chose: the branch process; terms of at most 10 genes; to skip the evidence IEA",
    "Left out of your list: 1 with no term, 2 by your choices",
    "Left out of all 41 measured: 1 with no term, 20 by your choices",
    "3 terms tested, 2 significant",
  ]

  expect screen_after("").starts_with(lines.join(" "))
  expect ranked_rows() == ["A 5 5 1.8 0.0023", "↓ P 7 10 3.5 0.0023", "B 0 10 3.5 1"]
}

test "a verdict and i go by all the choices together" {
  write_two_branches()
  choose(three_choices)
  (keys, sentence) = each(
    ("{down}\r", "explains this: A. Without it, you have 2 of the 5 genes left (p = 0.095)."),
    ("i", "2, left out by your choices g21 g31 All other measured genes that aren't compared: 20,"),
  )

  expect screen_after(keys).contains(sentence)
}
