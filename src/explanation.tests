import ./experiment { Experiment }
import ./helpers { analysis_of }
import ./vocabulary { Entry, Vocabulary }

// Genes 0 to 999 are measured, and 0 to 99 are listed. The term "parent" has the children "a" and
// "b", and "apart" has every gene. Each item gives a term the genes from one number up to another.
fn analyze(given: [(Text, Int, Int)]) -> Analysis {
  genes = List.filled_by(1000, gene => "{gene}")
  experiment = Experiment(genes[..100], genes)
  vocabulary = Vocabulary([
    Entry { id: "parent" },
    Entry { id: "a", parent_ids: ["parent"] },
    Entry { id: "b", parent_ids: ["parent"] },
    Entry { id: "apart" },
  ])
  var lines = genes.map(gene => "{gene}\tapart")
  for (term, from, to) in given {
    for gene in from..to { lines.push("{gene}\t{term}") }
  }

  analysis_of(experiment, vocabulary, lines)
}

fn verdict(given: [(Text, Int, Int)], term: Str = "parent") -> Text {
  analysis = analyze(given)
  (kind, rest) = match explain(
    analysis,
    analysis.vocabulary.find(term) else panic("no such term"),
  ) {
    :nothing_to_explain => return "nothing to explain"
    :no_children => return "no children"
    :one_child(rest) => ("one child", rest)
    :shared(rest) => ("shared", rest)
    :inconclusive(rest) => ("inconclusive", rest)
  }

  "{kind}: without {analysis.vocabulary.name(rest.child)}, {rest.counts.listed} of {rest.counts.total()}"
}

test "a child that has the surprising genes explains its parent" {
  expect verdict([("a", 0, 20), ("b", 99, 110)]) == "one child: without a, 1 of 11"
  expect verdict([("b", 0, 20)]) == "one child: without b, 0 of 0"
}

test "two strong children share the result" {
  expect verdict([("a", 0, 20), ("b", 20, 30)]) == "shared: without a, 10 of 10"
}

test "the term's own genes can keep a child from explaining it" {
  expect verdict([("a", 0, 20), ("parent", 20, 30)]) == "shared: without a, 10 of 10"
}

test "a gene that two children have is taken out with either" {
  expect verdict([("a", 1, 20), ("b", 0, 20), ("a", 100, 105)]) == "one child: without b, 0 of 5"
}

test "a child that isn't significant explains nothing, even if the result needs it" {
  // The children tie, and the ranking has b first.
  expect verdict([("a", 0, 1), ("b", 1, 2)]) == "inconclusive: without b, 1 of 1"
}

test "there's nothing to explain of a term that isn't significant, and a leaf has no child to do it" {
  expect verdict([("a", 0, 5), ("b", 100, 600)]) == "nothing to explain"
  expect verdict([("a", 0, 5)], "b") == "nothing to explain"
  expect verdict([("a", 0, 5)], "a") == "no children"
  expect verdict([("parent", 0, 5)]) == "no children"
}

test "a remainder is what the term would score if the child's genes had never been measured" (
  given: List<(Bool, u8, u8)>,
) {
  analysis = analyze(
    given.first_items(4)
      .map(((is_a, from, to)) => (if is_a { "a" } else { "b" }, Int(from), Int(to)))
  )
  (some(parent), some(child)) =
    (analysis.vocabulary.find("parent"), analysis.vocabulary.find("a")) else panic("no such term")
  var inside = List<Bool>(), outside = List<Bool>()
  (in_parent, in_child) =
    (Set.of(analysis.members[parent].genes), Set.of(analysis.members[child].genes))
  for gene, is_listed in analysis.experiment.is_listed {
    if in_child.has(gene) { continue }
    if in_parent.has(gene) { inside.push(is_listed) } else { outside.push(is_listed) }
  }

  expect remainder(analysis, parent, child) == Remainder {
    child,
    counts: counts_of(inside),
    p: chance.p_value(counts_of(inside), counts_of(outside)),
  }
}

fn counts_of(is_listed: [Bool]) -> Counts {
  Counts { listed: is_listed.count(it => it), unlisted: is_listed.count(it => not it) }
}
