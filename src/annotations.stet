// Reads which genes have which functions, from a GAF file or from lines of a gene, a tab and a
// term.
import unicode
import ./annotation { parse }
import ./bad_line { BadLine }
import ./choices { Choices }
import ./experiment { Experiment, Gene }
import ./lines { Lines }
import ./vocabulary { Vocabulary }

pub type Annotations {
  pub readonly all: Lines,
  // The same, without the lines whose evidence she chose to skip.
  pub readonly kept: Lines,
  // The measured genes that have an ND line. Such a line is in neither of those.
  pub readonly with_no_data: Set<Gene> = Set(),
  // The ids that measured genes were given, but that are obsolete or aren't in the vocabulary.
  pub readonly unknown_terms: Set<Text> = Set(),
  // The evidence codes that she chose to skip and that some line has, as the file spells them.
  codes_found: Set<Text> = Set(),
  lines_read: Size = 0,
}
  claim @kept.given.size == @all.given.size
  claim every term, genes in @kept.given {
    every gene in genes { @all.given[term].has(gene) }
  }

pub fn Annotations.new(vocabulary: Vocabulary) -> Annotations {
  claim result.all == Lines(vocabulary.terms.size) and result.kept == result.all

  Annotations { all: Lines(vocabulary.terms.size), kept: Lines(vocabulary.terms.size) }
}

// Takes one line at a time, since a GAF file can have hundreds of megabytes.
pub fn Annotations.add_line(
  edit self,
  line: [u8],
  experiment: Experiment,
  vocabulary: Vocabulary,
  choices: Choices,
) {
  // A line gives or denies the term that it names to the gene that it names, and is kept unless she
  // skips its evidence. Nothing else changes.
  claim if succeeds
      and parse(line) is :says(annotation)
      and not annotation.says_no_data()
      and vocabulary.find(annotation.term_id) is some(term)
      and annotation.measured_gene(experiment) is some(gene) {
    @all.has_one_more(old @all, gene, term, annotation.is_negated)
      and if annotation.code is some(code) and choices.skips(code) {
        @kept == old @kept
      } else {
        @kept.has_one_more(old @kept, gene, term, annotation.is_negated)
      }
  } else {
    @all == old @all and @kept == old @kept
  }

  // A line that says there's no data changes nothing from which a score is worked out.
  claim if parse(line) is :says(annotation)
      and annotation.code is some(code)
      and unicode.equals_no_case(code, "ND") {
    @all == old @all and @kept == old @kept
  }

  // An accepted line goes to any measured gene that it names, whichever others were measured. So
  // measuring one more name can't take a line away from a gene.
  claim if succeeds and parse(line) is :says(annotation) {
    every name in experiment.measured {
      if annotation.gene == name or annotation.gene_id == name {
        annotation.measured_gene(experiment) == experiment.find(name)
      }
    }
  }

  // A line that's well formed is refused only for having two different measured names.
  claim if fails and parse(line) is :says(annotation) {
    annotation.gene_id is some(id)
      and id != annotation.gene
      and experiment.measured.has(id)
      and experiment.measured.has(annotation.gene)
  }

  @lines_read += 1
  annotation = match parse(line) {
    :says_nothing => return
    :says(annotation) => annotation
    :damaged(problem) => fail BadLine { number: @lines_read, problem }
  }

  var is_kept = true
  if annotation.code is some(code) and choices.skips(code) {
    @codes_found.add(code)
    is_kept = false
  }

  gene = annotation.measured_gene(experiment) else return
  if annotation.gene_id is some(id) and experiment.find(id) is some(other) and other != gene {
    fail BadLine {
      number: @lines_read,
      problem: "you measured both {annotation.gene} and {id}, which are one gene's symbol and id. Keep just one",
    }
  }

  says_no_data = annotation.says_no_data()
  if says_no_data { @with_no_data.add(gene) }
  match vocabulary.find(annotation.term_id) {
    some(_) if says_no_data => {}
    some(term) => {
      @all.add(gene, term, annotation.is_negated)
      if is_kept { @kept.add(gene, term, annotation.is_negated) }
    }
    none => if not annotation.is_negated { @unknown_terms.add(annotation.term_id) }
  }
}

// The codes that she chose to skip, but that no line has.
pub fn Annotations.missing_codes(self, choices: Choices) -> List<Text> {
  choices.skipped_codes.filter(
    code => not @codes_found.any(found => unicode.equals_no_case(found, code))
  )
}
