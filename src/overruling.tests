import ./vocabulary { Entry }

// The root has the children left and right, and both have the child leaf.
fn diamond() -> Vocabulary {
  Vocabulary([
    Entry { id: "root" },
    Entry { id: "left", parent_ids: ["root"] },
    Entry { id: "right", parent_ids: ["root"] },
    Entry { id: "leaf", parent_ids: ["left", "right"] },
  ])
}

// Gene 0 has a line for each of the given terms, and a NOT line for each of the denied ones. Gene 1
// has a line for every term. Returns the terms for which a line of gene 0 stands.
fn terms_left(given: Str, denied: Str) -> Text {
  vocabulary = diamond()
  lines = Lines { given: lines_for(given).map(genes => genes + [1]), denied: lines_for(denied) }
  left = standing(2, vocabulary, lines)
  expect left.all(genes => genes.has(1))
  ["root", "left", "right", "leaf"]
    .filter(id => vocabulary.find(id) is some(term) and left[term].has(0))
    .join(" ")
}

fn lines_for(ids: Str) -> List<List<Gene>> {
  diamond().terms.map(term => List<Gene>.filled(ids.count(term.id), 0))
}

test "a NOT line overrules every line for its term, and none for a broader one" {
  expect terms_left(given: "root left leaf leaf", denied: "leaf") == "root left"
}

test "a NOT line overrules the lines for narrower terms, by any parent and at any depth" {
  expect terms_left(given: "left right leaf", denied: "left") == "right"
  expect terms_left(given: "left right leaf", denied: "right") == "left"
  expect terms_left(given: "leaf", denied: "root") == ""
}

test "a NOT line with nothing to overrule changes nothing" {
  expect terms_left(given: "root right", denied: each("", "left", "leaf left")) == "root right"
}
