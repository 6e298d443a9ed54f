fn entry(id: Str, parent_ids: List<Text> = []) -> Entry { Entry { id, parent_ids } }

fn Vocabulary.term(self, id: Str) -> Term { @terms[@find(id) else panic("there's no {id}")] }

fn Vocabulary.ids(self, terms: [TermIndex]) -> List<Text> {
  terms.map(at => @terms[at].id).sorted()
}

test "a term can have several parents, which may come later in the file" {
  vocabulary = Vocabulary([
    entry("leaf", ["left", "right", "left"]),
    entry("left", ["root"]),
    entry("root"),
    entry("right", ["root"]),
  ])
  expect vocabulary.ids(vocabulary.term("leaf").parents) == ["left", "right"]
  expect vocabulary.ids(vocabulary.term("left").children) == ["leaf"]
  expect vocabulary.ids(vocabulary.term("root").children) == ["left", "right"]
  expect vocabulary.term("root").parents.is_empty() and vocabulary.find("twig") is none
}

test "a merged term's id leads to the term that took its place" {
  vocabulary = Vocabulary([Entry { id: "new", other_ids: ["former"] }, entry("leaf", ["former"])])
  expect vocabulary.term("former").id == "new"
  expect vocabulary.ids(vocabulary.term("new").children) == ["leaf"]
}

test "a flawed vocabulary is refused" {
  expect Vocabulary([entry("a"), entry("a")]) fails :shared_id("a")
  expect Vocabulary([entry("a"), Entry { id: "b", other_ids: ["a"] }]) fails :shared_id("a")
  expect Vocabulary([entry("a", ["b"])]) fails :unknown_parent("a", "b")
  expect Vocabulary([entry("a", ["a"])]) fails :cycle(["a"])
}

test "a cycle is spelled out" {
  _ = Vocabulary([entry("a", ["b"]), entry("b", ["c"]), entry("c", ["a"])]) catch flaw {
    expect flaw.message() == "a term is under itself: a is under b is under c is under a"
    return
  }

  panic("the cycle was accepted")
}

fn Entry.goes_by(self, id: Str) -> Bool { ([@id] + @other_ids).has(id) }

// Whether some way up from this entry is at least so many steps long.
fn can_climb(entries: [Entry], from: Entry, steps: Int) -> Bool {
  steps == 0
    or entries.any(
      above => from.parent_ids.any(id => above.goes_by(id)) and can_climb(entries, above, steps - 1)
    )
}

// The claims only cover a vocabulary that's accepted, so this says which ones are.
test "a vocabulary of three terms is refused only for a flaw that it has" {
  parents: List<List<Text>> = [[], ["a"], ["b"], ["c"], ["x"], ["a", "b"], ["c", "x"]]
  other_ids: List<List<Text>> = [[], ["a"], ["b"], ["x"], ["x", "x"]]
  entries = [
    Entry { id: "a", other_ids: other_ids[each(0..5)], parent_ids: parents[each(0..7)] },
    entry("b", parents[each(0..7)]),
    entry("c", parents[each(0..7)]),
  ]

  flaw: Flaw? = {
    _ = Vocabulary(entries)
    none
  } catch e {
    e
  }

  match flaw {
    some(:shared_id(id)) => expect entries.count(other => other.goes_by(id)) > 1
    some(:unknown_parent(child, parent)) => {
      expect entries.any(other => other.id == child and other.parent_ids.has(parent))
      expect not entries.any(other => other.goes_by(parent))
    }
    some(:cycle(_)) => expect entries.any(from => can_climb(entries, from, entries.size))
    none => expect not entries.any(from => can_climb(entries, from, entries.size))
  }
}
