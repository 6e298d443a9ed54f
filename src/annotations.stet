// Reads which genes have which functions, from a GAF file or from lines of a gene, a tab and a
// term.
import unicode
import ./annotation { Annotation, parse }
import ./bad_line { BadLine }
import ./choices { Choices }
import ./experiment { Experiment, Gene }
import ./lines { Lines }
import ./vocabulary { Vocabulary }

pub type Annotations {
  pub readonly all: Lines,
  // The same, without the lines whose evidence she chose to skip.
  pub readonly kept: Lines,
  // The measured genes that have an ND line. Such a line is in neither of those.
  pub readonly with_no_data: Set<Gene> = Set(),
  // The ids that measured genes were given, but that are obsolete or aren't in the vocabulary.
  pub readonly unknown_terms: Set<Text> = Set(),
  // The evidence codes that she chose to skip and that some line has, as the file spells them.
  codes_found: Set<Text> = Set(),
  lines_read: Size = 0,
}
  claim @kept.given.size == @all.given.size
  claim every term, genes in @kept.given {
    every gene in genes { @all.given[term].has(gene) }
  }

pub fn Annotations.new(vocabulary: Vocabulary) -> Annotations {
  claim result.all == Lines(vocabulary.terms.size) and result.kept == result.all

  Annotations { all: Lines(vocabulary.terms.size), kept: Lines(vocabulary.terms.size) }
}

// Takes one line at a time, since a GAF file can have hundreds of megabytes.
pub fn Annotations.add_line(
  edit self,
  line: [u8],
  experiment: Experiment,
  vocabulary: Vocabulary,
  choices: Choices,
) {
  // A line gives or denies the term that it names to the gene that it names, and is kept unless she
  // skips its evidence. Any other line leaves every term as it was.
  claim if succeeds
      and parse(line) is :says(annotation)
      and not annotation.says_no_data()
      and vocabulary.find(annotation.term_id) is some(term)
      and annotation.subject(experiment) is :measured(gene) {
    @all.has_one_more(old @all, gene, term, annotation.is_negated)
      and if annotation.code is some(code) and choices.skips(code) {
        @kept == old @kept
      } else {
        @kept.has_one_more(old @kept, gene, term, annotation.is_negated)
      }
  } else {
    @all == old @all and @kept == old @kept
  }

  // A line that says there's no data changes nothing from which a score is worked out.
  claim if parse(line) is :says(annotation)
      and annotation.code is some(code)
      and unicode.equals_no_case(code, "ND") {
    @all == old @all and @kept == old @kept
  }

  // An accepted line goes to any measured gene that it names, whichever others were measured. So
  // measuring one more name can't take a line away from a gene.
  claim if succeeds and parse(line) is :says(annotation) {
    every name in experiment.measured {
      if annotation.has_name(name) {
        annotation.subject(experiment) is :measured(gene) and experiment.find(name) == gene
      }
    }
  }

  // A line that's well formed is refused only for having two different measured names.
  claim if fails and parse(line) is :says(annotation) {
    annotation.gene_id is some(id)
      and id != annotation.gene
      and experiment.measured.has(id)
      and experiment.measured.has(annotation.gene)
  }

  @lines_read += 1
  annotation = match parse(line) {
    :says_nothing => return
    :says(annotation) => annotation
    :damaged(problem) => fail BadLine { number: @lines_read, problem }
  }

  is_skipped = @note_code(annotation, choices)
  match annotation.subject(experiment) {
    :measured(gene) => @record(annotation, gene, vocabulary, is_skipped)
    :unmeasured => {}
    :two_names(id) => fail BadLine {
      number: @lines_read,
      problem: "you measured both {annotation.gene} and {id}, which are one gene's symbol and id. Keep just one",
    }
  }
}

// Returns whether she skips the line's evidence.
fn Annotations.note_code(edit self, annotation: Annotation, choices: Choices) -> Bool {
  code = annotation.code else return false
  is_skipped = choices.skips(code)
  if is_skipped { @codes_found.add(code) }
  is_skipped
}

fn Annotations.record(
  edit self,
  annotation: Annotation,
  gene: Gene,
  vocabulary: Vocabulary,
  is_skipped: Bool,
) {
  found = vocabulary.find(annotation.term_id)
  if found is none and not annotation.is_negated { @unknown_terms.add(annotation.term_id) }

  if annotation.says_no_data() {
    @with_no_data.add(gene)
  } else if found is some(term) {
    @all.add(gene, term, annotation.is_negated)
    if not is_skipped { @kept.add(gene, term, annotation.is_negated) }
  }
}

// The codes that she chose to skip, but that no line has.
pub fn Annotations.missing_codes(self, choices: Choices) -> List<Text> {
  choices.skipped_codes.filter(
    code => not @codes_found.any(found => unicode.equals_no_case(found, code))
  )
}
