fn entry(id: Str, parent_ids: List<Text> = []) -> Entry { Entry { id, parent_ids } }

fn Vocabulary.term(self, id: Str) -> Term { @terms[@find(id) else panic("there's no {id}")] }

fn Vocabulary.ids(self, terms: [TermIndex]) -> List<Text> {
  terms.map(at => @terms[at].id).sorted()
}

test "a term can have several parents, which may come later in the file" {
  vocabulary = Vocabulary([
    entry("leaf", ["left", "right", "left"]),
    entry("left", ["root"]),
    entry("root"),
    entry("right", ["root"]),
  ])
  expect vocabulary.ids(vocabulary.term("leaf").parents) == ["left", "right"]
  expect vocabulary.ids(vocabulary.term("left").children) == ["leaf"]
  expect vocabulary.ids(vocabulary.term("root").children) == ["left", "right"]
  expect vocabulary.term("root").parents.is_empty() and vocabulary.find("twig") is none
}

test "a merged term's id leads to the term that took its place" {
  vocabulary = Vocabulary([Entry { id: "new", other_ids: ["former"] }, entry("leaf", ["former"])])
  expect vocabulary.term("former").id == "new"
  expect vocabulary.ids(vocabulary.term("new").children) == ["leaf"]
}

test "a flawed vocabulary is refused" {
  expect Vocabulary([entry("a"), entry("a")]) fails :shared_id("a")
  expect Vocabulary([entry("a"), Entry { id: "b", other_ids: ["a"] }]) fails :shared_id("a")
  expect Vocabulary([entry("a", ["b"])]) fails :unknown_parent("a", "b")
  expect Vocabulary([entry("a", ["a"])]) fails :cycle(["a"])
}

test "a cycle is spelled out" {
  _ = Vocabulary([entry("a", ["b"]), entry("b", ["c"]), entry("c", ["a"])]) catch flaw {
    expect flaw.message() == "a term is under itself: a is under b is under c is under a"
    return
  }

  panic("the cycle was accepted")
}
