// The sample experiment, for other tests to use.
import ./analysis { Analysis }
import ./annotations { Annotations }
import ./choices { Choices }
import ./experiment { Experiment }
import ./gene_list
import ./obo
import ./vocabulary { Vocabulary }

const list_file: [u8] = embed "../sample/list.txt"
const measured_file: [u8] = embed "../sample/measured.txt"
const vocabulary_file: [u8] = embed "../sample/vocabulary.obo"
const annotations_file: [u8] = embed "../sample/annotations.tsv"

pub fn analyze(choices: Choices = Choices {}) -> Analysis {
  experiment =
    Experiment(gene_list.parse(list_file.utf8_lossy()), gene_list.parse(measured_file.utf8_lossy()))
  vocabulary = Vocabulary(obo.parse(vocabulary_file.utf8_lossy()))
  var annotations = Annotations(vocabulary)
  for line in annotations_file.split('\n') { annotations.add_line(line, experiment, vocabulary) }
  Analysis(experiment, vocabulary, annotations, choices)
}
