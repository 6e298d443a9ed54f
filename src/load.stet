// Reads the researcher's files, and refuses those that leave nothing to compare.
import io
import ./analysis { Analysis }
import ./annotations { Annotations }
import ./bad_line { BadLine }
import ./choices { Choices }
import ./experiment { Experiment }
import ./gene_list
import ./obo
import ./vocabulary { Vocabulary }

pub data Files { listed: Path, measured: Path, vocabulary: Path, annotations: Path }

pub data LoadError { message: Text }

pub fn read_all(files: Files, choices: Choices) -> Analysis {
  claim if succeeds {
    result.fates.compared.listed > 0
      and result.fates.compared.unlisted > 0
      and result.ranking.scores.size > 0
  }

  experiment = read_experiment(files)
  vocabulary = read_vocabulary(files.vocabulary)
  annotations = read_annotations(files.annotations, experiment, vocabulary, choices)
  analysis = Analysis(experiment, vocabulary, annotations, choices)
  if analysis.fates.with_terms().total() == 0 {
    var problem = "it gives no measured gene a term of the vocabulary"
    if analysis.fates.unmatched.size == analysis.experiment.measured.size {
      problem.add(". Do the names match?")
    }

    fail problem_in(files.annotations, problem)
  }

  if analysis.fates.with_terms().listed == 0 {
    fail LoadError { message: "none of the measured genes on your list has a term" }
  }

  if analysis.fates.with_terms().unlisted == 0 {
    fail LoadError { message: "every measured gene that has a term is on your list" }
  }

  if problem_with_choices(analysis) is some(message) { fail LoadError { message } }

  analysis
}

fn problem_with_choices(analysis: Analysis) -> Text? {
  if analysis.choices.branch is some(branch) {
    branches = analysis.vocabulary.branches()
    if not branches.has(branch) {
      known = if branches.is_empty() { "no branches" } else { "these: {branches.join(", ")}" }
      return "no term has the branch \"{branch}\". The vocabulary has {known}"
    }
  }

  if analysis.fates.compared.listed == 0 {
    return "your choices leave none of your genes to compare"
  }

  if analysis.fates.compared.unlisted == 0 {
    return "your choices leave only your genes to compare"
  }

  if analysis.ranking.scores.is_empty() { return "your choices leave no term to test" }

  none
}

fn read_experiment(files: Files) -> Experiment {
  experiment = Experiment(listed: read_genes(files.listed), measured: read_genes(files.measured))
  if experiment.listed_count() == 0 {
    fail LoadError { message: "none of the genes on your list is among the measured genes" }
  }

  if experiment.listed_count() == experiment.measured.size {
    fail LoadError { message: "every measured gene is on your list. Are the two files swapped?" }
  }

  experiment
}

fn read_genes(path: Path) -> List<Text> {
  text = read_text(path)
  names = gene_list.parse(text) catch e { fail bad_line_in(path, e) }
  if names.is_empty() { fail problem_in(path, "it has no genes") }

  names
}

fn read_vocabulary(path: Path) -> Vocabulary {
  text = read_text(path)
  entries = obo.parse(text) catch e { fail bad_line_in(path, e) }
  if entries.is_empty() { fail problem_in(path, "it has no terms. Is it an OBO file?") }
  Vocabulary(entries) catch flaw { fail problem_in(path, flaw.message()) }
}

fn read_annotations(
  path: Path,
  experiment: Experiment,
  vocabulary: Vocabulary,
  choices: Choices,
) -> Annotations {
  var annotations = Annotations(vocabulary)
  each_line(path, line => annotations.add_line(line, experiment, vocabulary, choices)) catch e {
    fail match e {
      BadLine(line) => bad_line_in(path, line)
      io.Error(error) => LoadError { message: error.unquoted() }
    }
  }

  annotations
}

// LF, CR LF and CR alone each end one line of a file. In the result, every ending is an LF.
fn read_text(path: Path) -> Text {
  text = io.read_text(path) catch e { fail LoadError { message: e.unquoted() } }
  text.replace("\r\n", "\n").replace("\r", "\n")
}

// The reader takes off each LF or CR LF, so a CR that's left ends a line by itself. It holds all
// that's between two LFs at once, which is the whole of a file that has none.
fn each_line(path: Path, handle: fn([u8]) fails BadLine) {
  io.reader(path).each_line(lines => for line in lines.split('\r') { handle(line) })
}

fn problem_in(path: Path, problem: Str) -> LoadError {
  LoadError { message: "{path.display()}: {problem}" }
}

fn bad_line_in(path: Path, line: BadLine) -> LoadError {
  LoadError { message: "{path.display()}, line {line.number}: {line.problem}" }
}
