// Reads one line of the annotations: a GAF line, or a gene, a tab and a term.
import unicode
import ./blanks
import ./experiment { Experiment, Gene }

// What one line says. A GAF line also has the id by which its database knows the gene, and an
// evidence code.
pub data Annotation {
  gene: Str,
  gene_id: Str? = none,
  term_id: Str,
  code: Str? = none,
  is_negated: Bool = false,
}

pub type Line =
  | says(Annotation)
  // It's blank, a comment, or a row of a table that lacks its gene or its term.
  | says_nothing
  | damaged(problem: Str)

// Which of the measured genes a line is about.
pub type Subject =
  | measured(Gene)
  | unmeasured
  // Its symbol and this id are two different measured names.
  | two_names(id: Str)

// GAF 1 has 15 columns and GAF 2 has 17, of which the last two are often left off.
const min_gaf_columns = 15
const max_gaf_columns = 17

pub spec fn Annotation.has_name(self, name: Str) -> Bool { @gene == name or @gene_id == name }

// GAF files give an unstudied gene a root term with this code. That isn't a function.
pub fn Annotation.says_no_data(self) -> Bool {
  @code is some(code) and unicode.equals_no_case(code, "ND")
}

// Neither of a line's two names is preferred to the other.
pub fn Annotation.subject(self, experiment: Experiment) -> Subject {
  claim match result {
    :measured(gene) => gene < experiment.measured.size and @has_name(experiment.name(gene))
    :unmeasured => not experiment.measured.has(@gene)
      and (@gene_id is not some(id) or not experiment.measured.has(id))
    :two_names(id) => @gene_id == id
      and id != @gene
      and experiment.measured.has(id)
      and experiment.measured.has(@gene)
  }

  by_symbol = experiment.find(@gene)
  if @gene_id is some(id) and experiment.find(id) is some(by_id) {
    return if by_symbol is none or by_symbol == by_id { :measured(by_id) } else { :two_names(id) }
  }

  if by_symbol is some(gene) { :measured(gene) } else { :unmeasured }
}

pub fn parse(line: [u8]) -> Line {
  if is_blank_or_comment(line) { return :says_nothing }

  // A spreadsheet pads its rows with empty columns, which can make them as wide as a GAF line.
  var columns = columns_of(line)
  if are_blank_after(columns, 2) { columns.truncate(2) }
  if columns.size == 2 and columns.any(is_blank) { return :says_nothing }

  if columns.size >= min_gaf_columns {
    if is_blank(columns[0]) {
      return :damaged("the first column is empty. Is there a stray tab?")
    }

    if not are_blank_after(columns, max_gaf_columns) {
      return :damaged("the line has text after its 17th column. Were two lines joined?")
    }
  }

  match annotation_in(columns) {
    some(annotation) => :says(annotation)
    none =>
      :damaged("expected a gene, a tab and a term's id, or the columns of a GAF file, in UTF-8")
  }
}

fn is_blank_or_comment(line: [u8]) -> Bool {
  text = line.utf8_lossy()
  blanks.trim(text).bytes.first() is none | some('!' | '#')
}

fn columns_of(line: [u8]) -> List<[u8]> {
  var columns = List<[u8]>()
  columns.reserve(max_gaf_columns)  // A list that grows for each line makes loading slower.
  for column in line.split('\t') { columns.push(column) }
  columns
}

fn annotation_in(columns: [[u8]]) -> Annotation? {
  if columns.size >= min_gaf_columns {
    return Annotation {
      gene: blanks.trim(try columns[2].utf8()),
      gene_id: try name_in(columns[1]),
      term_id: try name_in(columns[4]),
      code: name_in(columns[6]),
      is_negated: has_not(try columns[3].utf8()),
    }
  }

  [gene, term_id] = columns else return none
  Annotation { gene: try name_in(gene), term_id: try name_in(term_id) }
}

fn has_not(qualifier: Str) -> Bool {
  // Most qualifiers don't have those letters at all, and this is far quicker than finding words.
  bytes = qualifier.bytes
  if not (any at in 3..=bytes.size { bytes[at - 3..at].equals_no_case_ascii("NOT") }) {
    return false
  }

  unicode
    .split_where(qualifier, char => not unicode.is_letter(char))
    .any(word => blanks.trim(word).equals_no_case_ascii("NOT"))
}

fn is_blank(column: [u8]) -> Bool { column.utf8() is some(text) and blanks.trim(text).is_empty() }

fn are_blank_after(columns: [[u8]], count: Size) -> Bool {
  columns.size <= count or columns[count..].all(is_blank)
}

fn name_in(column: [u8]) -> Str? {
  name = blanks.trim(try column.utf8())
  if name.is_empty() { none } else { name }
}
