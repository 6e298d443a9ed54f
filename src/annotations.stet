// Reads which genes have which functions, from a GAF file or from lines of a gene, a tab and a
// term.
import unicode
import ./bad_line { BadLine }
import ./blanks
import ./choices { Choices }
import ./experiment { Experiment, Gene }
import ./lines { Lines }
import ./vocabulary { Vocabulary }

pub type Annotations {
  pub readonly all: Lines,
  // The same, without the lines whose evidence she chose to skip.
  pub readonly kept: Lines,
  // The measured genes that have an ND line. Such a line is in neither of those.
  pub readonly with_no_data: Set<Gene> = Set(),
  // The ids that measured genes were given, but that are obsolete or aren't in the vocabulary.
  pub readonly unknown_terms: Set<Text> = Set(),
  // The evidence codes that she chose to skip and that some line has, as the file spells them.
  codes_found: Set<Text> = Set(),
  lines_read: Size = 0,
}
  claim @kept.given.size == @all.given.size
  claim every term, genes in @kept.given {
    every gene in genes { @all.given[term].has(gene) }
  }

// What one line says. A GAF line also has the id by which its database knows the gene, and an
// evidence code.
type Annotation {
  gene: Str,
  gene_id: Str? = none,
  term_id: Str,
  code: Str? = none,
  is_negated: Bool = false,
}

type Line = skipped | says(Annotation) | damaged(problem: Str)

// GAF 1 has 15 columns and GAF 2 has 17, of which the last two are often left off.
const min_gaf_columns = 15
const max_gaf_columns = 17

pub fn Annotations.new(vocabulary: Vocabulary) -> Annotations {
  claim result.all == Lines(vocabulary.terms.size) and result.kept == result.all

  Annotations { all: Lines(vocabulary.terms.size), kept: Lines(vocabulary.terms.size) }
}

// Takes one line at a time, since a GAF file can have hundreds of megabytes.
pub fn Annotations.add_line(
  edit self,
  line: [u8],
  experiment: Experiment,
  vocabulary: Vocabulary,
  choices: Choices,
) {
  // A line gives or denies the term that it names to the gene that it names, and is kept unless she
  // skips its evidence. Nothing else changes.
  claim if succeeds
      and parse(line) is :says(annotation)
      and not annotation.says_no_data()
      and vocabulary.find(annotation.term_id) is some(term)
      and annotation.measured_gene(experiment) is some(gene) {
    @all.has_one_more(old @all, gene, term, annotation.is_negated)
      and if annotation.code is some(code) and choices.skips(code) {
        @kept == old @kept
      } else {
        @kept.has_one_more(old @kept, gene, term, annotation.is_negated)
      }
  } else {
    @all == old @all and @kept == old @kept
  }

  // A line that says there's no data changes nothing from which a score is worked out.
  claim if parse(line) is :says(annotation)
      and annotation.code is some(code)
      and unicode.equals_no_case(code, "ND") {
    @all == old @all and @kept == old @kept
  }

  // An accepted line goes to any measured gene that it names, whichever others were measured. So
  // measuring one more name can't take a line away from a gene.
  claim if succeeds and parse(line) is :says(annotation) {
    every name in experiment.measured {
      if annotation.gene == name or annotation.gene_id == name {
        annotation.measured_gene(experiment) == experiment.find(name)
      }
    }
  }

  // A line that's well formed is refused only for having two different measured names.
  claim if fails and parse(line) is :says(annotation) {
    annotation.gene_id is some(id)
      and id != annotation.gene
      and experiment.measured.has(id)
      and experiment.measured.has(annotation.gene)
  }

  @lines_read += 1
  annotation = match parse(line) {
    :skipped => return
    :says(annotation) => annotation
    :damaged(problem) => fail BadLine { number: @lines_read, problem }
  }

  var is_kept = true
  if annotation.code is some(code) and choices.skips(code) {
    @codes_found.add(code)
    is_kept = false
  }

  gene = annotation.measured_gene(experiment) else return
  if annotation.gene_id is some(id) and experiment.find(id) is some(other) and other != gene {
    fail BadLine {
      number: @lines_read,
      problem: "you measured both {annotation.gene} and {id}, which are one gene's symbol and id. Keep just one",
    }
  }

  says_no_data = annotation.says_no_data()
  if says_no_data { @with_no_data.add(gene) }
  match vocabulary.find(annotation.term_id) {
    some(_) if says_no_data => {}
    some(term) => {
      @all.add(gene, term, annotation.is_negated)
      if is_kept { @kept.add(gene, term, annotation.is_negated) }
    }
    none => if not annotation.is_negated { @unknown_terms.add(annotation.term_id) }
  }
}

// The codes that she chose to skip, but that no line has.
pub fn Annotations.missing_codes(self, choices: Choices) -> List<Text> {
  choices.skipped_codes.filter(
    code => not @codes_found.any(found => unicode.equals_no_case(found, code))
  )
}

// GAF files give an unstudied gene a root term with this code. That isn't a function.
fn Annotation.says_no_data(self) -> Bool {
  @code is some(code) and unicode.equals_no_case(code, "ND")
}

fn Annotation.measured_gene(self, experiment: Experiment) -> Gene? {
  claim match result {
    some(gene) => gene < experiment.measured.size
      and if experiment.measured.has(@gene) {
        experiment.name(gene) == @gene
      } else {
        @gene_id == experiment.name(gene)
      }
    none => not experiment.measured.has(@gene)
      and (@gene_id is not some(id) or not experiment.measured.has(id))
  }

  experiment.find(@gene) else experiment.find(try @gene_id)
}

fn is_skipped(line: [u8]) -> Bool {
  text = line.utf8_lossy()
  blanks.trim(text).bytes.first() is none | some('!' | '#')
}

fn parse(line: [u8]) -> Line {
  if is_skipped(line) { return :skipped }

  // A spreadsheet pads its rows with empty columns, which can make them as wide as a GAF line.
  var columns = columns_of(line)
  if are_blank_after(columns, 2) { columns.truncate(2) }
  if columns.size == 2 and columns.any(is_blank) { return :skipped }

  if columns.size >= min_gaf_columns {
    if is_blank(columns[0]) {
      return :damaged("the first column is empty. Is there a stray tab?")
    }

    if not are_blank_after(columns, max_gaf_columns) {
      return :damaged("the line has text after its 17th column. Were two lines joined?")
    }
  }

  match annotation_in(columns) {
    some(annotation) => :says(annotation)
    none =>
      :damaged("expected a gene, a tab and a term's id, or the columns of a GAF file, in UTF-8")
  }
}

fn columns_of(line: [u8]) -> List<[u8]> {
  var columns = List<[u8]>()
  columns.reserve(max_gaf_columns)  // A list that grows for each line makes loading slower.
  for column in line.split('\t') { columns.push(column) }
  columns
}

fn annotation_in(columns: [[u8]]) -> Annotation? {
  if columns.size >= min_gaf_columns {
    return Annotation {
      gene: blanks.trim(try columns[2].utf8()),
      gene_id: try name_in(columns[1]),
      term_id: try name_in(columns[4]),
      code: name_in(columns[6]),
      is_negated: has_not(try columns[3].utf8()),
    }
  }

  [gene, term_id] = columns else return none
  Annotation { gene: try name_in(gene), term_id: try name_in(term_id) }
}

fn has_not(qualifier: Str) -> Bool {
  // Most qualifiers don't have those letters at all, and this is far quicker than finding words.
  bytes = qualifier.bytes
  if not (any at in 3..=bytes.size { bytes[at - 3..at].equals_no_case_ascii("NOT") }) {
    return false
  }

  unicode
    .split_where(qualifier, char => not unicode.is_letter(char))
    .any(word => blanks.trim(word).equals_no_case_ascii("NOT"))
}

fn is_blank(column: [u8]) -> Bool { column.utf8() is some(text) and blanks.trim(text).is_empty() }

fn are_blank_after(columns: [[u8]], count: Size) -> Bool {
  columns.size <= count or columns[count..].all(is_blank)
}

fn name_in(column: [u8]) -> Str? {
  name = blanks.trim(try column.utf8())
  if name.is_empty() { none } else { name }
}
