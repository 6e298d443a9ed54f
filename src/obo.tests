test "a term's tags are read, and comments and qualifiers are dropped" {
  lines = [
    "format-version: 1.2",
    "[Term]",
    "! a comment",
    "id: GO:2 ! two",
    "alt_id: GO:9",
    `name: β\! repair\, fast ! a comment`,
    `def: "Mends \"nicks\"!\nQuickly." [PMID:1, "x"]`,
    `is_a: GO:1 {source="x"} ! one`,
    "relationship: part_of GO:3 ! three",
    "relationship: BFO:0000050 GO:4",
  ]
  expect parse(lines.join("\r\n")) == [
    Entry {
      id: "GO:2",
      name: "β! repair, fast",
      definition: `Mends "nicks"! Quickly.`,
      other_ids: ["GO:9"],
      parent_ids: ["GO:1", "GO:3", "GO:4"],
    },
  ]
}

test "a backslash escapes a character of any size, and is dropped at the end of a value" {
  expect parse(["[Term]", "id: a", `name: \β\W\\n\`, `def: "\é\t\"\`].join("\n"))
    == [Entry { id: "a", name: `β \n`, definition: `é "` }]
}

test "only is_a and part_of make a parent" {
  text = "[Term]\nid: a\nrelationship: regulates b\nrelationship: has_part c\nintersection_of: d"
  expect parse(text) == [Entry { id: "a" }]
}

test "obsolete terms and other stanzas are ignored" {
  text = "[Term]\nid: a\nis_obsolete: true\n[Term]\nid: b\n[Typedef]\nid: part_of\nis_a: overlaps"
  expect parse(text) == [Entry { id: "b" }]
}

fn branches(text: Str) -> List<Text> { parse(text).map(entry => entry.branch else "(none)") }

test "a term's branch is its namespace, or else the vocabulary's default, or else it has none" {
  terms = "[Term]\nid: a\nnamespace: function\n[Term]\nid: b\n[Term]\nid: c\nnamespace:"
  expect branches("default-namespace: process\n{terms}") == ["function", "process", "process"]
  expect branches(each("", "default-namespace:\n") + terms) == ["function", "(none)", "(none)"]
}

test "a branch's name may have spaces, and loses its modifiers and comment" {
  value = `cell\, part {source="x"} ! a comment`
  expect branches("default-namespace: {value}\n[Term]\nid: a") == ["cell, part"]
  expect branches("[Term]\nid: a\nnamespace: {value}") == ["cell, part"]
}

test "only the header gives a default branch, and another stanza's namespace is no term's" {
  other = "[Typedef]\nnamespace: x\ndefault-namespace: y"
  expect branches("no tag\n{other}\n[Term]\nid: a\ndefault-namespace: z\n{other}") == ["(none)"]
}

expect parse("[Term]\nid: a\nis_obsolete: false") == [Entry { id: "a" }]
expect parse("[Term]\nid: a\n\n[Term]\nname: b") fails BadLine { number: 4, .. }
expect parse("[Term]\nid: a\nid: b") fails BadLine { number: 3, .. }
expect parse("[Term]\nid: a\nis_a: ! nothing") fails BadLine { number: 3, .. }
expect parse("[Term]\nid: a\nis_a") fails BadLine { number: 3, .. }

test "no value makes the reader panic" (value: Text) {
  tag = each("id", "name", "def", "namespace", "is_a", "relationship")
  _ = parse("[Term]\n{tag}: {each("", "\"")}{value}\nid: a") catch _ { return }
}

test "a line that names two parents doesn't lose the second" {
  expect parse("[Term]\nid: a\nis_a: b c") fails BadLine { number: 3, .. }
}

test "an id with a space isn't mistaken for another that begins the same" {
  text = "[Term]\nid: DNA repair\n[Term]\nid: checkpoint\nis_a: DNA damage"
  expect parse(text) fails BadLine { number: 2, .. }
}

table Piece | text: Str {
  a         | "a"
  b         | "GO:2"
  space     | " "
  comma     | ","
  modifier  | ` {source="x y"} b`
}

test "a term's ids are read just as they were written, or the file is refused" (
  pieces: List<Piece>,
) {
  id = "c{pieces.map(piece => piece.text).join("")}".trim()
  (lines, written) = each(
    ("id: {id}", Entry { id }),
    ("id: t\nalt_id: {id}", Entry { id: "t", other_ids: [id] }),
    ("id: t\nis_a: {id}", Entry { id: "t", parent_ids: [id] }),
    ("id: t\nrelationship: part_of {id}", Entry { id: "t", parent_ids: [id] }),
  )

  read = parse("[Term]\n{lines}{each("", " ! a comment", ` {source="x y"}`)}") catch _ {
    expect id.has(' ')
    return
  }

  expect read == [written]
}

// What may stand between a term's lines, whether or not it should.
table Interruption | text: Str                  | is_sound: Bool {
  blank            | ""                         | true
  comment          | "! [Typedef]"              | true
  definition       | `def: "Does it." [GOC:ab]` | true
  term             | "[Term]"                   | true
  noted_term       | " [Term] ! [GOC:ab]"       | true
  typedef          | "[Typedef]"                | true
  instance         | "[Instance]! a comment"    | true
  source           | "  [GOC:ab]"               | false
  no_source        | "[]"                       | false
  open_source      | "[GOC:ab,"                 | false
  lower_case       | "[term]"                   | false
  unclosed         | "[Typedef"                 | false
  joined           | "[Term]id: x"              | false
}

test "a term's lines are all read, up to the next heading, or the file is refused" (
  interruptions: List<Interruption>,
) {
  var lines: List<Text> = [], written = List<Entry>(), is_in_term = false
  var first_unsound: Size? = none
  for at, interruption in interruptions {
    lines.push(interruption.text)
    if not interruption.is_sound { first_unsound = first_unsound else lines.size }
    if interruption is :typedef | :instance { is_in_term = false }
    if interruption is :term | :noted_term {
      lines.push("id: t{at}")
      written.push(Entry { id: "t{at}" })
      is_in_term = true
    }

    lines.push("is_a: p{at}")
    if is_in_term { written[written.size - 1].parent_ids.push("p{at}") }
  }

  read = parse(lines.join("\n")) catch e {
    expect first_unsound == e.number
    return
  }

  expect read.map(entry => Entry { ..entry, definition: "" }) == written
  expect first_unsound is none
}
