// What some lines of the annotations say of the measured genes.
import ./experiment { Gene }
import ./vocabulary { TermIndex }

// For each term, `given` has the genes that a line gives that very term, even if it's overruled,
// and `denied` has those that a line with NOT says lack it. A gene may be repeated.
pub data Lines { given: List<List<Gene>>, denied: List<List<Gene>> } where denied.size == given.size

pub fn Lines.new(term_count: Size) -> Lines {
  claim result.given.size == term_count
  claim every genes in result.given + result.denied { genes.is_empty() }

  empty = List.filled(term_count, List<Gene>())
  Lines { given: empty, denied: empty }
}

// These are the lines before and this one, which changes no other term.
pub spec fn Lines.has_one_more(
  self,
  before: Lines,
  gene: Gene,
  term: TermIndex,
  is_negated: Bool,
) -> Bool {
  @given.size == before.given.size and every at in 0..@given.size {
    @given[at]
        == if at == term and not is_negated { before.given[at] + [gene] } else { before.given[at] }
      and @denied[at]
        == if at == term and is_negated { before.denied[at] + [gene] } else { before.denied[at] }
  }
}

pub fn Lines.add(edit self, gene: Gene, term: TermIndex, is_negated: Bool) {
  claim @has_one_more(old self, gene, term, is_negated)

  if is_negated { @denied[term].push(gene) } else { @given[term].push(gene) }
}
