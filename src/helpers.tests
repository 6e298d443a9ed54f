// Helpers that the tests of several modules share.
import ./analysis { Analysis }
import ./annotations { Annotations }
import ./choices { Choices }
import ./experiment { Experiment }
import ./vocabulary { Vocabulary }

pub const down = "\x1b[B"
pub const end = "\x1b[F"
pub const escape = "\x1b"

// Has 17 columns, and no ending. Unless it's given, the database's id is the symbol after a P.
pub fn gaf_line(
  gene: Str,
  term: Str,
  code: Str = "IDA",
  qualifier: Str = "",
  id: Str? = none,
) -> Text {
  gene_id = id.map(given => "{given}") else "P{gene}"
  "DB\t{gene_id}\t{gene}\t{qualifier}\t{term}\tPMID:1\t{code}\t\tP\t\t\tprotein\ttaxon:1\t20200101\tDB\t\t"
}

pub fn annotations_of(
  experiment: Experiment,
  vocabulary: Vocabulary,
  lines: [Text],
  choices: Choices = Choices {},
) -> Annotations {
  var annotations = Annotations(vocabulary)
  for line in lines { annotations.add_line(line, experiment, vocabulary, choices) }
  annotations
}

// As in a real run, the same choices go to the reading of the lines and to the analysis.
pub fn analysis_of(
  experiment: Experiment,
  vocabulary: Vocabulary,
  lines: [Text],
  choices: Choices = Choices {},
) -> Analysis {
  Analysis(experiment, vocabulary, annotations_of(experiment, vocabulary, lines, choices), choices)
}

// Drops a screen's borders and bars, and puts one space between words.
pub fn words_of(text: Str) -> Text {
  var plain = ""
  for char in text.chars {
    plain.push_char(if char is '─'..='▟' { ' ' } else { char })
  }

  plain.words().list().join(" ")
}
