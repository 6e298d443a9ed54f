// Reads the researcher's files, and refuses those that leave nothing to compare.
import io
import ./bad_line { BadLine }
import ./experiment { Experiment }
import ./gene_list

pub data Files { listed: Path, measured: Path }

pub data LoadError { message: Text }

pub fn read_all(files: Files) -> Experiment { read_experiment(files) }

fn read_experiment(files: Files) -> Experiment {
  experiment = Experiment(listed: read_genes(files.listed), measured: read_genes(files.measured))
  if experiment.listed_count() == 0 {
    fail LoadError { message: "none of the genes on your list is among the measured genes" }
  }

  if experiment.listed_count() == experiment.measured.size {
    fail LoadError { message: "every measured gene is on your list. Are the two files swapped?" }
  }

  experiment
}

fn read_genes(path: Path) -> List<Text> {
  text = read_text(path)
  names = gene_list.parse(text) catch e { fail bad_line_in(path, e) }
  if names.is_empty() {
    fail LoadError { message: "{path.display()}: it has no genes" }
  }

  names
}

fn read_text(path: Path) -> Text {
  io.read_text(path) catch e { fail LoadError { message: e.unquoted() } }
}

fn bad_line_in(path: Path, line: BadLine) -> LoadError {
  LoadError { message: "{path.display()}, line {line.number}: {line.problem}" }
}
