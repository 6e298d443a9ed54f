import ./helpers { annotations_of, gaf_line }
import ./vocabulary { Entry }

// The measured genes A, B and P53 are numbered 0, 1 and 2, and the only term is T.
fn read_lines(lines: [Text], choices: Choices = Choices {}) -> Annotations {
  experiment = Experiment(listed: ["X"], measured: ["A", "B", "P53"])
  vocabulary = Vocabulary([Entry { id: "T", other_ids: ["merged"] }])
  annotations_of(experiment, vocabulary, lines, choices)
}

test "two columns name a gene and a term" {
  expect read_lines(["# genes", "", "B\tT", " A \tmerged"]).all.given == [[1, 0]]
}

test "a GAF line is matched by its symbol, or else by its database's id, but never by both" {
  lines = [
    "!gaf-version: 2.2",
    gaf_line("B", "T", qualifier: "enables"),
    gaf_line("TP53", "T", id: "P53"),
  ]
  expect read_lines(lines).all.given == [[1, 2]]
  expect read_lines([gaf_line("B", "T", qualifier: "enables", id: "P53")]) fails BadLine {
    number: 1,
    ..,
  }
}

test "a line that says a gene does NOT have a function denies it the term, and gives it none" {
  annotations =
    read_lines([gaf_line("A", "T", qualifier: "NOT|enables"), gaf_line("B", "T", qualifier: "NOT")])
  expect annotations.all.given[0].is_empty() and annotations.all.denied == [[0, 1]]
}

test "a NOT line is matched by a database's id and an older id too" {
  expect read_lines([gaf_line("TP53", "merged", qualifier: "NOT", id: "P53")]).all.denied == [[2]]
}

test "a NOT line for an unmeasured gene or an unknown term is ignored, and the term isn't noted" {
  annotations =
    read_lines([gaf_line("X", "T", qualifier: "NOT"), gaf_line("A", "U", qualifier: "NOT")])
  expect annotations.all.denied[0].is_empty() and annotations.unknown_terms.is_empty()
}

test "a NOT line is skipped by its evidence code like any other" {
  lines = [gaf_line("A", "T", "IKR", qualifier: "NOT"), gaf_line("B", "T", qualifier: "NOT")]
  annotations = read_lines(lines, Choices { skipped_codes: ["IKR"] })
  expect annotations.all.denied == [[0, 1]] and annotations.kept.denied == [[1]]
}

test "a gene that wasn't measured is ignored, even if it's on the list" {
  annotations = read_lines(["X\tT", "X\tU", gaf_line("X", "T")])
  expect annotations.all.given[0].is_empty() and annotations.unknown_terms.is_empty()
}

test "a term that the vocabulary lacks is noted" {
  expect read_lines(["A\tU", "B\tU"]).unknown_terms.keys() == ["U"]
}

test "a line of two columns is ignored if one is empty, and its term isn't noted" {
  annotations = read_lines([each("A\t", "\tT", "\tU")])
  expect annotations.all.given[0].is_empty() and annotations.unknown_terms.is_empty()
}

test "any other line is refused" {
  line = each("A T", "A\tT\tNOT")
  expect read_lines(["# genes", line]) fails BadLine { number: 2, .. }
}

test "a GAF line needs 15 columns, so one that was cut short is refused" {
  count = each(3..=17)
  line = gaf_line("A", "T").split('\t').list()[..count].join("\t")
  if count < 15 {
    expect read_lines([line]) fails BadLine { number: 1, .. }
  } else {
    expect read_lines([line]).all.given == [[0]]
  }
}

test "NOT counts in any case and at any place among the qualifiers" {
  annotations = read_lines([gaf_line("A", "T", qualifier: each("not", "enables|Not"))])
  expect annotations.all.given[0].is_empty() and annotations.all.denied == [[0]]
}

test "a line is skipped by the whole of its evidence code in any case, and never if it has none" {
  lines = [gaf_line("A", "T", " iEa "), gaf_line("B", "T", each("IE", "IEAX", "")), "P53\tT"]
  annotations = read_lines(lines, Choices { skipped_codes: ["ND", "IeA"] })
  expect annotations.all.given == [[0, 1, 2]] and annotations.kept.given == [[1, 2]]
}

test "a code is missing only if no line has it, even one that gives no gene a term" {
  choices = Choices { skipped_codes: ["iea", "TAS", "IEA"] }
  line = each(
    gaf_line("A", "T", "IEA", qualifier: "NOT"),
    gaf_line("X", "T", "IEA"),
    gaf_line("A", "U", "IEA"),
  )

  comment = "!{gaf_line("A", "T", "TAS")}"
  expect read_lines([comment, line], choices).missing_codes(choices) == ["TAS"]
}

test "a line that's skipped is still checked, and its unknown term is still noted" {
  choices = Choices { skipped_codes: ["IDA"] }
  expect read_lines([gaf_line("A", "U")], choices).unknown_terms.keys() == ["U"]
  expect read_lines([gaf_line("A", "")], choices) fails BadLine { number: 1, .. }
}

test "a code that isn't UTF-8 doesn't make a line bad" {
  (experiment, vocabulary) = (Experiment(["A"], ["A"]), Vocabulary([Entry { id: "T" }]))
  var annotations = Annotations(vocabulary)
  annotations.add_line(
    gaf_line("A", "T").bytes.replace("IDA", [0xff]),
    experiment,
    vocabulary,
    Choices {},
  )
  expect annotations.kept.given == [[0]]
}

type Name = a | b | c | d
type LineKind = gives | denies | skipped | no_data | unknown_term

// The names of the genes that are given T, and then of those that are denied it.
fn names_read(lines: [(Name, Name, LineKind)], measured: [Name]) -> List<List<Text>> {
  experiment = Experiment([], measured.map(name => "{name}"))
  vocabulary = Vocabulary([Entry { id: "T" }])
  file = lines.map(((id, symbol, kind)) => match kind {
    :gives => gaf_line(symbol.name, "T", id: id.name)
    :denies => gaf_line(symbol.name, "T", qualifier: "NOT", id: id.name)
    :skipped => gaf_line(symbol.name, "T", "IEA", id: id.name)
    :no_data => gaf_line(symbol.name, "T", "ND", id: id.name)
    :unknown_term => gaf_line(symbol.name, "U", id: id.name)
  })

  annotations = annotations_of(experiment, vocabulary, file, Choices { skipped_codes: ["IEA"] })
  (annotations.all.given + annotations.all.denied).map(
    genes => genes.map(gene => "{experiment.name(gene)}")
  )
}

test "measuring one more name changes no other gene's lines, and only a second name is refused" (
  lines: List<(Name, Name, LineKind)>,
) {
  measured: List<Name> = each([:a], [:a, :b], [:a, :b, :c])
  before = names_read(lines, measured) catch _ {
    expect lines.any(
      ((id, symbol, _)) => id != symbol and measured.has(id) and measured.has(symbol)
    )
    return
  }

  clash = lines.find_where(
    ((id, symbol, _)) => id == :d and measured.has(symbol) or symbol == :d and measured.has(id)
  )

  after = names_read(lines, measured + [:d]) catch BadLine(e) {
    expect clash == e.number - 1
    return
  }

  expect after.map(names => names.filter(name => name != "d")) == before
  expect clash is none
}

table QualifierPiece | text: Str | is_letters: Bool {
  upper_not          | "NOT"     | true
  mixed_not          | "nOt"     | true
  word               | "enables" | true
  accented           | "é"       | true
  bar                | "|"       | false
  space              | " "       | false
  no_break_space     | "\u{a0}"  | false
  comma              | ","       | false
  quote              | `"`       | false
  underscore         | "_"       | false
  digit              | "1"       | false
}

test "a line denies its term just if its qualifier has a NOT that no letter touches" (
  pieces: List<QualifierPiece>,
) {
  has_not = (any at, piece in pieces {
    piece is :upper_not | :mixed_not
      and (at == 0 or not pieces[at - 1].is_letters)
      and (at == pieces.size - 1 or not pieces[at + 1].is_letters)
  })

  annotations =
    read_lines([gaf_line("A", "T", qualifier: pieces.map(piece => piece.text).join(""))])
  expect annotations.all.denied[0].size == Int(has_not)
  expect annotations.all.given[0].size == Int(not has_not)
}

// What may come between two GAF lines, and which of them is then damaged.
table Seam          | text: Str           | damaged: Int? {
  ending            | "\n"                | none
  blanks_and_ending | "\t \t\u{a0}\t\t\n" | none
  stray_tab         | "\n\t"              | 2
  blank_column      | "\n\u{feff} \t"     | 2
  nothing           | ""                  | 1
  tab               | "\t"                | 1
  blanks            | "\t \t\u{a0}\t\t"   | 1
}

test "a GAF line is read whole or refused, whatever comes between it and the line before" {
  (seam, qualifier) = (each(Seam.all), each("", "NOT"))
  [first, second] = [gaf_line(each("A", "X"), "T"), gaf_line("B", "T", qualifier: qualifier)].map(
    line => line.split('\t').list()[..each(15..=17)].join("\t")
  ) else panic("there are two lines")
  read = read_lines((first + seam.text + second).lines().map(line => "{line}")) catch BadLine(e) {
    expect seam.damaged == e.number
    return
  }

  expect read == read_lines([first, second]) and seam.damaged is none
}

table Cell | gene: Str | term: Str {
  first    | "A"       | "T"
  second   | " B"      | "merged "
  unknown  | "X"       | "U"
  empty    | ""        | ""
  blank    | "\u{a0}"  | " \u{200b}"
}

test "a table gives just what its full rows do, however many empty columns follow" (
  rows: List<(Cell, Cell)>,
) {
  // A sheet may be as wide as a GAF file, or wider.
  padding = each("\t", "\t \u{a0}").repeat(each(0..=17))
  saved = read_lines(rows.map(((left, right)) => "{left.gene}\t{right.term}{padding}"))
  full =
    rows.filter(((left, right)) => left is not :empty | :blank and right is not :empty | :blank)
  plain = read_lines(full.map(((left, right)) => "{left.gene}\t{right.term}"))
  expect Annotations { ..saved, lines_read: 0 } == Annotations { ..plain, lines_read: 0 }
}

test "text in a later column is refused, even in a row that would be ignored" {
  (left, right, gap) = (each(Cell.all), each(Cell.all), each(1..=17))
  line = "{left.gene}\t{right.term}{"\t".repeat(gap)}x"
  expect read_lines([line]) fails BadLine { number: 1, .. }
}
