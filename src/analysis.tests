// Compares the analysis with a slow model that works on names, straight from the spec's words.
import ./vocabulary { Entry }

type Term = Int where 0 <= it < 6
type GeneNumber = Int where 0 <= it < 12

// The larger term of each link is under the smaller.
data World {
  links: List<(Term, Term)>,
  given: List<(GeneNumber, Term)>,
  measured: List<GeneNumber>,
  listed: List<GeneNumber>,
}

fn World.parents(self, term: Int) -> List<Int> {
  @links.filter_map(((a, b)) => if a != b and max(a, b) == term { min(a, b) } else { none })
}

fn World.analyze(self) -> Analysis {
  experiment = Experiment(@listed.map(gene => "g{gene}"), @measured.map(gene => "g{gene}"))
  vocabulary = Vocabulary(List.filled_by(6, at => Entry {
    id: "t{5 - at}",
    parent_ids: @parents(5 - at).map(parent => "t{parent}"),
  }))

  var annotations = Annotations(vocabulary)
  for (gene, term) in @given {
    annotations.add_line("g{gene}\tt{term}", experiment, vocabulary)
  }

  Analysis(experiment, vocabulary, annotations)
}

fn World.leads_to(self, from: Int, term: Int) -> Bool {
  from == term or Set.of(@parents(from)).any(parent => @leads_to(parent, term))
}

fn World.genes_under(self, term: Int) -> Set<GeneNumber> {
  Set.of(@measured)
    .filter(gene => @given.any(((named, given)) => named == gene and @leads_to(given, term)))
}

fn choose(n: Int, k: Int) -> Int {
  if k < 0 or k > n { 0 } else if k == 0 { 1 } else { choose(n - 1, k - 1) * n / k }
}

fn World.p_value(self, term: Int) -> F64 {
  (genes, measured) = (@genes_under(term), Set.of(@measured))
  listed = measured.count(gene => @listed.has(gene))
  var ways = 0
  for hits in genes.count(gene => @listed.has(gene))..=listed {
    ways += choose(genes.size, hits) * choose(measured.size - genes.size, listed - hits)
  }

  F64(ways) / F64(choose(measured.size, listed))
}

test "genes, scores and order agree with the model" (world: World) {
  analysis = world.analyze()
  tested = [0, 1, 2, 3, 4, 5].filter(term => not world.genes_under(term).is_empty())
  ps = tested.map(term => world.p_value(term))
  expect analysis.scores.size == tested.size
  expect analysis.scores.map(score => score.p.ln).is_sorted()
  expect analysis.scores.map(score => score.q.ln).is_sorted()

  for term in 0..6 {
    index = analysis.vocabulary.find("t{term}") else panic("every term is in the vocabulary")
    names = analysis.members[index].genes.map(gene => "{analysis.experiment.name(gene)}")
    expect names == world.genes_under(term).map(gene => "g{gene}").sorted()
    expect (analysis.score(index) is not none) == tested.has(term)

    score = analysis.score(index) else continue
    p = world.p_value(term)
    var q = 1.0
    for cutoff in ps.filter(other => other >= p) {
      q = min(q, cutoff * F64(ps.size) / F64(ps.count(other => other <= cutoff)))
    }

    expect (score.p.ln.exp() - p).abs() < 1e-12 and (score.q.ln.exp() - q).abs() < 1e-12
  }
}

test "unmeasured genes and repeated lines change no score" (world: World, extra: List<Term>) {
  unmeasured =
    List<GeneNumber>.filled_by(12, gene => gene).filter(gene => not world.measured.has(gene))
  noisy = World {
    links: world.links,
    given: world.given + world.given + unmeasured.flat_map(gene => extra.map(term => (gene, term))),
    measured: world.measured + world.measured,
    listed: unmeasured + world.listed + world.listed,
  }

  expect noisy.analyze().scores == world.analyze().scores
}
