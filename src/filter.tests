import graph
import ./sample

fn names(filter: Filter) -> List<Text> {
  analysis = sample.analyze()
  filter.rows(analysis).map(term => analysis.vocabulary.terms[term].name)
}

test "a search needs each of its words in the name or the id, in any case" {
  expect names(Filter { search: "REPAIR  dna" }) == ["DNA repair"]
  expect names(Filter { search: "fn:0006" }) == ["DNA damage response"]
  expect names(Filter { search: "\u{200b}dna\u{a0}repair\u{a0}" }) == ["DNA repair"]
  expect names(Filter { search: " " }).size == 29 and names(Filter { search: "zebra" }).is_empty()
}

test "a significant term is hidden as explained only if one below it is still shown" {
  analysis = sample.analyze()
  shown = Filter { only_significant: true, hides_explained: true }.rows(analysis)
  for term in Filter { only_significant: true }.rows(analysis) {
    below = graph.reachable([term], each => analysis.vocabulary.terms[each].children)
    expect shown.any(kept => below.has(kept))
  }
}

test "filters combine, and keep the ranking's order" {
  expect names(Filter { search: "repair", only_significant: true })
    == ["double-strand break repair", "DNA repair"]
  expect names(Filter { search: "repair", hides_explained: true })
    == ["double-strand break repair", "base excision repair", "mismatch repair"]
}
