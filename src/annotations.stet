// Reads which genes have which functions, from a GAF file or from lines of a gene, a tab and a
// term.
import ./bad_line { BadLine }
import ./blanks
import ./experiment { Experiment, Gene }
import ./vocabulary { Vocabulary }

pub type Annotations {
  // For each term, the measured genes that were given that very term. A gene may be repeated.
  pub readonly direct: List<List<Gene>>,
  // The ids that measured genes were given, but that are obsolete or aren't in the vocabulary.
  pub readonly unknown_terms: Set<Text> = Set(),
  lines_read: Size = 0,
}

// What one line says. A GAF line also has the id by which its database knows the gene.
type Annotation { gene: Str, gene_id: Str? = none, term_id: Str, is_negated: Bool = false }

// GAF 1 has 15 columns and GAF 2 has 17, of which the last two are often left off.
const min_gaf_columns = 15

pub fn Annotations.new(vocabulary: Vocabulary) -> Annotations {
  claim result.direct.size == vocabulary.terms.size
  claim every genes in result.direct { genes.is_empty() }

  Annotations { direct: vocabulary.terms.map(_ => List<Gene>()) }
}

// Takes one line at a time, since a GAF file can have hundreds of megabytes.
pub fn Annotations.add_line(edit self, line: [u8], experiment: Experiment, vocabulary: Vocabulary) {
  // A line gives the gene that it names to the term that it names, and changes no other term.
  claim @direct.size == (old @direct).size
  claim every term, genes in @direct {
    if not is_skipped(line)
        and parse(line) is some(annotation)
        and not annotation.is_negated
        and vocabulary.find(annotation.term_id) == term
        and annotation.measured_gene(experiment) is some(gene) {
      genes == (old @direct)[term] + [gene]
    } else {
      genes == (old @direct)[term]
    }
  }

  @lines_read += 1
  if is_skipped(line) { return }
  annotation = parse(line) else fail BadLine {
    number: @lines_read,
    problem: "expected a gene, a tab and a term's id, or the columns of a GAF file, in UTF-8",
  }

  if annotation.is_negated { return }
  gene = annotation.measured_gene(experiment) else return
  match vocabulary.find(annotation.term_id) {
    some(term) => @direct[term].push(gene)
    none => @unknown_terms.add(annotation.term_id)
  }
}

fn Annotation.measured_gene(self, experiment: Experiment) -> Gene? {
  claim match result {
    some(gene) => gene < experiment.measured.size
      and if experiment.measured.has(@gene) {
        experiment.name(gene) == @gene
      } else {
        @gene_id == experiment.name(gene)
      }
    none => not experiment.measured.has(@gene)
      and (@gene_id is not some(id) or not experiment.measured.has(id))
  }

  experiment.find(@gene) else experiment.find(try @gene_id)
}

fn is_skipped(line: [u8]) -> Bool {
  text = line.utf8_lossy()
  blanks.trim(text).bytes.first() is none | some('!' | '#')
}

fn parse(line: [u8]) -> Annotation? {
  columns = line.split('\t').list()
  if columns.size >= min_gaf_columns {
    return Annotation {
      gene: blanks.trim(try columns[2].utf8()),
      gene_id: try name_in(columns[1]),
      term_id: try name_in(columns[4]),
      is_negated: (try columns[3].utf8()).split('|')
        .any(qualifier => blanks.trim(qualifier).equals_no_case_ascii("NOT")),
    }
  }

  [gene, term_id] = columns else return none
  Annotation { gene: try name_in(gene), term_id: try name_in(term_id) }
}

fn name_in(column: [u8]) -> Str? {
  name = blanks.trim(try column.utf8())
  if name.is_empty() { none } else { name }
}
