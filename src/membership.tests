import ./vocabulary { Entry }

// Returns the genes under each term, by its id.
fn genes_by_id(entries: [Entry], lines: [(Text, Gene)]) -> Map<Text, List<Gene>> {
  vocabulary = Vocabulary(entries)
  given = vocabulary.terms.map(term => lines.filter_map(((id, gene)) => if id == term.id {
    gene
  } else {
    none
  }))

  var by_id = Map<Text, List<Gene>>()
  for at, genes in genes_by_term(vocabulary, given) { by_id[vocabulary.terms[at].id] = genes }
  by_id
}

test "a gene that arrives by several paths counts once" {
  diamond = [
    Entry { id: "root" },
    Entry { id: "left", parent_ids: ["root"] },
    Entry { id: "right", parent_ids: ["root"] },
    Entry { id: "leaf", parent_ids: ["left", "right", "root"] },
  ]
  genes = genes_by_id(diamond, [("leaf", 7), ("leaf", 7), ("left", 9), ("left", 7), ("root", 1)])
  expect genes["leaf"] == [7] and genes["right"] == [7]
  expect genes["left"] == [7, 9] and genes["root"] == [1, 7, 9]
}

test "a ladder with 2^100 paths is no trouble" {
  var ladder: List<Entry> = [Entry { id: "a0" }, Entry { id: "b0" }]
  for rung in 1..=101 {
    parent_ids: List<Text> = ["a{rung - 1}", "b{rung - 1}"]
    ladder.extend([Entry { id: "a{rung}", parent_ids }, Entry { id: "b{rung}", parent_ids }])
  }

  expect genes_by_id(ladder, [("a101", 3)])["b0"] == [3]
}
