// Works out which genes are under each term.
import ./experiment { Gene }
import ./vocabulary { Vocabulary }

// A gene is under a term if it was given that term, or is under one of the term's children.
pub spec fn is_under(vocabulary: Vocabulary, direct: [List<Gene>], term: Int, gene: Gene) -> Bool {
  decreases vocabulary.terms.size - term

  if not 0 <= term < min(vocabulary.terms.size, direct.size) { return false }
  direct[term].has(gene)
    or any child in vocabulary.terms[term].children { is_under(vocabulary, direct, child, gene) }
}

pub spec fn has_no_repeats(genes: [Gene]) -> Bool {
  every i in 0..genes.size {
    every j in 0..i { genes[j] < genes[i] }
  }
}

// Returns each term's genes in ascending order, given those that were given that very term.
pub fn genes_by_term(vocabulary: Vocabulary, direct: [List<Gene>]) -> List<List<Gene>> {
  require direct.size == vocabulary.terms.size
  claim result.size == vocabulary.terms.size
  claim every genes in result { has_no_repeats(genes) }
  claim every term, genes in result {
    every gene: Gene { genes.has(gene) == is_under(vocabulary, direct, term, gene) }
  }

  // Children come after their parents, so going backward finds each child's genes complete.
  var by_term = direct.map(_ => List<Gene>())
  for term in reverse 0..direct.size {
    invariant by_term.size == direct.size
    invariant every done in term..direct.size { has_no_repeats(by_term[done]) }
    invariant every done in term..direct.size {
      every gene: Gene {
        by_term[done].has(gene) == is_under(vocabulary, direct, done, gene)
      }
    }

    by_term[term] = merged(direct[term], vocabulary.terms[term].children, by_term)
  }

  by_term
}

fn merged(own: [Gene], children: [Size], by_term: [List<Gene>]) -> List<Gene> {
  require every child in children { child < by_term.size }
  claim has_no_repeats(result)
  claim every gene: Gene {
    result.has(gene) == (own.has(gene) or any child in children { by_term[child].has(gene) })
  }

  var genes = copy own
  for at, child in children {
    invariant every gene: Gene {
      genes.has(gene) == (own.has(gene) or any done in children[..at] { by_term[done].has(gene) })
    }

    genes.extend(by_term[child])
  }

  genes.sort()
  genes.dedup()
  genes
}
