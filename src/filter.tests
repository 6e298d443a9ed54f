import graph
import unicode
import ./experiment { Experiment }
import ./helpers { analysis_of }
import ./sample
import ./vocabulary { Entry, Vocabulary }

fn names(filter: Filter) -> List<Text> {
  analysis = sample.analyze()
  filter.rows(analysis).map(term => analysis.vocabulary.terms[term].name)
}

test "a search needs each of its words in the name or the id, in any case" {
  expect names(Filter { search: "REPAIR  dna" }) == ["DNA repair"]
  expect names(Filter { search: "fn:0006" }) == ["DNA damage response"]
  expect names(Filter { search: "\u{200b}dna\u{a0}repair\u{a0}" }) == ["DNA repair"]
  expect names(Filter { search: " " }).size == 29 and names(Filter { search: "zebra" }).is_empty()
}

test "a significant term is hidden as explained only if one below it is still shown" {
  analysis = sample.analyze()
  shown = Filter { only_significant: true, hides_explained: true }.rows(analysis)
  for term in Filter { only_significant: true }.rows(analysis) {
    below = graph.reachable([term], each => analysis.vocabulary.terms[each].children)
    expect shown.any(kept => below.has(kept))
  }
}

test "filters combine, and keep the ranking's order" {
  expect names(Filter { search: "repair", only_significant: true })
    == ["double-strand break repair", "DNA repair"]
  expect names(Filter { search: "repair", hides_explained: true })
    == ["double-strand break repair", "base excision repair", "mismatch repair"]
}

// Some of these are parts of others.
const older_ids: List<Text> = ["Go:1", "Go:12", "Go:123", "o:2", "Ölder:7"]

type Owner = Int where 0 <= it < 3

// Each older id goes to one of three terms, or to none.
test "an older id finds the term that the files would mean by it, and no other" (
  owners: [Owner?; 5],
) {
  entries = List.filled_by(3, term => Entry {
    id: "t{term}",
    name: if term == 0 { "wax" } else { "silk" },
    other_ids: older_ids.filter(id => owners[older_ids.find(id) else panic("it's there")] == term),
  })

  (experiment, vocabulary) = (Experiment(["a"], ["a", "b"]), Vocabulary(entries))
  analysis = analysis_of(experiment, vocabulary, entries.map(entry => "a\t{entry.id}"))

  for id in older_ids + ["Go:", "12", "Go:1234"] {
    meant: List<TermIndex> = if vocabulary.find(id) is some(term) { [term] } else { [] }
    for search in [id, unicode.lower(id), unicode.upper(id)] {
      expect Filter { search }.rows(analysis) == meant

      // The search's other words still have to match.
      expect Filter { search: "wax {search}" }.rows(analysis)
        == meant.filter(term => vocabulary.name(term) == "wax")
    }
  }
}
