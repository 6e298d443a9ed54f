// Runs that have nothing to compare, and which of several refusals comes first. files.tests has the
// faults of one file, and names.tests those of a gene's names.
import ../main { append_to, choose, refusal, screen_after, write_file }
import ./fixtures { not_line, numbered, write_five_terms, write_four_terms, write_two_branches }

with main

test "lists that leave nothing to compare are refused" {
  write_file("list", "# none\n")
  expect refusal() == "genes-share: list: it has no genes"
  write_file("list", "X")
  expect refusal().contains("none of the genes on your list")
  write_file("list", "A\nB\nC\nD\nE\nF")
  expect refusal().contains("swapped?")
}

test "a list is refused if none of its genes has a term, or if it has every gene that does" {
  write_four_terms()
  write_file("measured", numbered("g", 1, 30) + "x1\n")
  write_file("list", "x1")
  expect refusal() == "genes-share: none of the measured genes on your list has a term"
  write_file("list", numbered("g", 1, 30))
  expect refusal() == "genes-share: every measured gene that has a term is on your list"
}

test "one gene of hers and one other are enough to compare" {
  write_file("list", "A\nB\n")
  write_file("functions", "A\tT:2\nC\tT:1\n")
  expect screen_after("").starts_with("Comparing 1 of your genes among 2 measured")
}

test "NOT lines that leave nothing to compare are refused, unless they're skipped" {
  (first, last, problem) = each(
    (1, 30, "functions: it gives no measured gene a term"),
    (1, 13, "none of the measured genes on your list has a term"),
    (6, 30, "every measured gene that has a term is on your list"),
  )

  write_five_terms(List.filled_by(last - first + 1, at => not_line("g{first + at}", "R")).join(""))
  expect refusal().contains(problem)
  choose("--skip-evidence IDA")
  expect screen_after("").starts_with("Comparing 7 of your genes among 30 measured")
}

test "sizes that leave no term to test are refused" {
  write_two_branches()
  choose(each("--min-size 41", "--max-size 1"))
  expect refusal() == "genes-share: your choices leave no term to test"
}

test "a branch that no term in use has is refused, with the branches that there are" {
  write_two_branches()
  append_to("terms", "[Term]\nid: O\nnamespace: former\nis_obsolete: true\n")
  branch = each("Process", "former")
  choose("--branch {branch} --min-size 41")
  expect refusal()
    == "genes-share: no term has the branch \"{branch}\". The vocabulary has these: function, process"

  write_four_terms()
  choose("--branch {branch}")
  expect refusal().ends_with("The vocabulary has no branches")
}

test "a branch that leaves none of her genes, or only hers, is refused before the sizes are" {
  write_two_branches()
  choose("--branch function {each("", "--min-size 41")}")
  write_file("list", "g1")
  expect refusal() == "genes-share: your choices leave none of your genes to compare"
  write_file("list", "g9\ng10\n{numbered("g", 31, 40)}")
  expect refusal() == "genes-share: your choices leave only your genes to compare"
}

test "skipped evidence that leaves only her genes, or no gene at all, is refused as her choice" {
  write_two_branches()
  write_file("list", "g1\n{numbered("g", 21, 30)}")
  choose("--skip-evidence IDA")
  expect refusal() == "genes-share: your choices leave only your genes to compare"
  choose("--skip-evidence IDA,IEA")
  expect refusal() == "genes-share: your choices leave none of your genes to compare"
}

test "the other refusals come before those about genes with no term" {
  write_four_terms()
  write_file("list", "y1")
  expect refusal().contains("none of the genes on your list is among the measured")
  write_file("list", numbered("g", 1, 30) + numbered("x", 1, 29) + "NA")
  expect refusal().contains("swapped?")
  write_file("list", "x1")
  write_file("functions", "y1\tA")
  expect refusal().contains("it gives no measured gene a term")
  write_file("functions", "g1\tA\ng2")
  expect refusal().contains("functions, line 2")
}

test "the refusals that need no choice come first, and are judged as if there were none" {
  write_two_branches()
  choose(each("--branch Process", "--branch function", "--min-size 41", "--skip-evidence IDA,IEA"))
  write_file("list", "x1")
  expect refusal().ends_with("none of the measured genes on your list has a term")
  write_file("list", numbered("g", 1, 40))
  expect refusal().ends_with("that has a term is on your list")
  write_file("functions", "g1\tA\ng2")
  expect refusal().contains("functions, line 2")
}
