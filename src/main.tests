// Runs main for its options, and for how it takes the terminal and gives it back. The tests of what
// it makes of the files are in runs/, by subject.
with main

test "q quits, and the terminal is put back" {
  run_as_written()  // If the q were lost, the program would rightly keep running.
  Stdin.after(1s, "q")
  expect main() == 0 and Terminal.mode is :normal
  expect last_screen().contains("Comparing 2 of your genes among 5 measured")
    and last_screen().lines().any(line => line.contains("repair") and line.contains("0.45"))
}

test "Ctrl-C isn't a success" {
  run_as_written()
  Stdin.after(1s, "\x03")
  expect main() == 130
}

test "the terminal is put back after SIGTERM" {
  run_as_written()
  Signals.after(1s, :term)
  _ = main()
  expect Terminal.mode is :normal and Signals.exit_signal == :term
}

test "it says so if there's no terminal" {
  Terminal.attached = false
  expect refusal().contains("can't use the terminal")
}

test "a bad option is refused before any file is read" {
  Fs.files.clear()
  (options, problem) = each(
    ("--min-size 0", "--min-size: has to be at least 1"),
    ("--max-size -3", "--max-size: has to be at least 1"),
    ("--min-size 2.5", "--min-size has to be an integer"),
    ("--max-size 99999999999999999999", "--max-size is out of range"),
    ("--max-size=", "--max-size has to be an integer"),
    ("--skip-evidence IEA,", "--skip-evidence: a code can't be empty"),
    ("--skip-evidence IEA,\u{a0},ND", "--skip-evidence: a code can't be empty"),
    ("--skip-evidence=", "--skip-evidence: a code can't be empty"),
    ("--branch=", "--branch: can't be empty"),
    ("--branch \u{a0}", "--branch: can't be empty"),
    ("--min-size 11 --max-size 10", "--min-size is above --max-size"),
  )

  choose(options)
  expect refusal(exit_code: 2).contains(problem)
}
