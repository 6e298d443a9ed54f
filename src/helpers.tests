// Helpers that the tests of several modules share.
import ./analysis { Analysis }
import ./annotations { Annotations }
import ./choices { Choices }
import ./experiment { Experiment }
import ./vocabulary { Vocabulary }

pub fn annotations_of(
  experiment: Experiment,
  vocabulary: Vocabulary,
  lines: [Text],
  choices: Choices = Choices {},
) -> Annotations {
  var annotations = Annotations(vocabulary)
  for line in lines { annotations.add_line(line, experiment, vocabulary, choices) }
  annotations
}

// As in a real run, the same choices go to the reading of the lines and to the analysis.
pub fn analysis_of(
  experiment: Experiment,
  vocabulary: Vocabulary,
  lines: [Text],
  choices: Choices = Choices {},
) -> Analysis {
  Analysis(experiment, vocabulary, annotations_of(experiment, vocabulary, lines, choices), choices)
}
