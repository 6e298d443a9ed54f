// Works out which of the annotations' lines are overruled by a line with NOT. `given` and `denied`
// are as in a Lines.
import ./annotations { Annotations }
import ./experiment { Gene }
import ./lines { Lines }
import ./membership
import ./vocabulary { TermIndex, Vocabulary }

part proofs/overruling

// A gene that lacks a function lacks each narrower one too, or it would pass back up from there.
pub spec fn is_ruled_out(
  vocabulary: Vocabulary,
  denied: [List<Gene>],
  term: Int,
  gene: Gene,
) -> Bool {
  claim if result { membership.has_term(denied, gene) }
  decreases term

  if not 0 <= term < min(vocabulary.terms.size, denied.size) { return false }
  denied[term].has(gene) or any parent in vocabulary.terms[term].parents {
    is_ruled_out(vocabulary, denied, parent, gene)
  }
}

// Any line can be overruled, but only by a NOT line that she didn't skip.
pub spec fn has_overruled_line(
  vocabulary: Vocabulary,
  annotations: Annotations,
  gene: Gene,
) -> Bool {
  any term, genes in annotations.all.given {
    genes.has(gene) and is_ruled_out(vocabulary, annotations.kept.denied, term, gene)
  }
}

spec fn has_conflict(
  vocabulary: Vocabulary,
  given: [List<Gene>],
  denied: [List<Gene>],
  gene: Gene,
) -> Bool {
  any term, genes in denied {
    genes.has(gene) and membership.is_under(vocabulary, given, term, gene)
  }
}

// For each term, the genes that are given it by a line that isn't overruled.
pub fn standing(gene_count: Size, vocabulary: Vocabulary, lines: Lines) -> List<List<Gene>> {
  require lines.given.size == vocabulary.terms.size
  claim result.size == lines.given.size
  claim every term, genes in result {
    every gene: Gene {
      genes.has(gene)
        == (lines.given[term].has(gene) and not is_ruled_out(vocabulary, lines.denied, term, gene))
    }
  }

  // A gene loses no line unless a NOT line names a term that it would otherwise be under.
  claim every term, genes in lines.given {
    every gene in genes {
      if not has_conflict(vocabulary, lines.given, lines.denied, gene) { result[term].has(gene) }
    }
  } by {
    needs_a_conflict(vocabulary, lines.given, lines.denied, term, gene)
  }

  Lines { given, denied } = lines
  if denied.all(genes => genes.is_empty()) { return copy given }

  ruled_out = ruled_out_by_term(gene_count, vocabulary, given, denied)
  List.filled_by(given.size, term => given[term].filter(gene => not ruled_out[term].has(gene)))
}

// The measured genes that had a line overruled, in ascending order.
pub fn overruled_genes(
  gene_count: Size,
  vocabulary: Vocabulary,
  annotations: Annotations,
) -> List<Gene> {
  require annotations.all.given.size == vocabulary.terms.size
  claim membership.has_no_repeats(result)
  claim every gene: Gene {
    result.has(gene) == (gene < gene_count and has_overruled_line(vocabulary, annotations, gene))
  }

  given = annotations.all.given
  denied = annotations.kept.denied
  if denied.all(genes => genes.is_empty()) { return [] }

  ruled_out = ruled_out_by_term(gene_count, vocabulary, given, denied)
  overruled =
    List.filled_by(given.size, term => given[term].filter(gene => ruled_out[term].has(gene)))
  is_overruled = membership.marks(gene_count, overruled)
  List<Gene>.filled_by(gene_count, gene => gene).filter(gene => is_overruled[gene])
}

// For each term, the genes that would be under it but are ruled out. It leaves out the other genes
// that are ruled out, since a NOT line near the root would put its gene in nearly every set.
fn ruled_out_by_term(
  gene_count: Size,
  vocabulary: Vocabulary,
  given: [List<Gene>],
  denied: [List<Gene>],
) -> List<Set<Gene>> {
  require given.size == vocabulary.terms.size, denied.size == given.size
  claim result.size == given.size
  claim every term, genes in result {
    every gene in given[term] {
      genes.has(gene) == is_ruled_out(vocabulary, denied, term, gene)
    }
  }

  is_disputed = membership.marks(gene_count, denied)
  disputed = given.map(genes => genes.filter(gene => is_disputed[gene]))

  // Parents come before their children, and have all of their genes.
  var by_term = List<Set<Gene>>()
  for term, genes in membership.genes_by_term(vocabulary, disputed) {
    invariant by_term.size == term
    invariant every done, found in by_term {
      every gene: Gene {
        found.has(gene)
          == (membership.is_under(vocabulary, disputed, done, gene)
            and is_ruled_out(vocabulary, denied, done, gene))
      }
    }

    (own, parents) = (Set.of(denied[term]), vocabulary.terms[term].parents)
    ruled_out =
      genes.filter(gene => own.has(gene) or parents.any(parent => by_term[parent].has(gene)))
    by_term.push(Set.of(ruled_out))
  }

  by_term
}
