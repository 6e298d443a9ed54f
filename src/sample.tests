// The sample experiment, for other tests to use.
import ./analysis { Analysis }
import ./choices { Choices }
import ./experiment { Experiment }
import ./gene_list
import ./helpers { analysis_of }
import ./obo
import ./vocabulary { Vocabulary }

const list_file: [u8] = embed "../sample/list.txt"
const measured_file: [u8] = embed "../sample/measured.txt"
const vocabulary_file: [u8] = embed "../sample/vocabulary.obo"
const annotations_file: [u8] = embed "../sample/annotations.tsv"

pub fn analyze(choices: Choices = Choices {}) -> Analysis {
  experiment =
    Experiment(gene_list.parse(list_file.utf8_lossy()), gene_list.parse(measured_file.utf8_lossy()))
  vocabulary = Vocabulary(obo.parse(vocabulary_file.utf8_lossy()))
  lines = annotations_file.utf8_lossy().lines().map(line => "{line}")
  analysis_of(experiment, vocabulary, lines, choices)
}
