import system { FakeDisk }

with Fs, Disk = FakeDisk.new()

// Each ~ is a place where blanks may stand: around a line, a column or a word.
const templates: List<(Text, Text)> = [
  ("list", "~# mine~\n~A~\n~\n~B~\n~A~\n~X~\n"),
  ("measured", "~A~\n~B~\n~C~\n~D~\n~P5~\n~B~\n"),
  (
    "terms",
    """
      ~default-namespace~:~process~
      ~[Typedef]~
      ~id~:~part_of~
      ~
      ~[Term]~
      ~id~:~T:1~
      ~name~:~DNA repair~! a comment
      ~def~:~"Mends it."~ []
      ~[Term]~
      ~id~:~T:2~
      ~alt_id~:~T:8~
      ~namespace~:~function~
      ~is_a~:~T:1~ ~\{source="x"}~
      ~[Term]~
      ~id~:~T:3~
      ~relationship~:~part_of~ ~T:2~! a comment
      ~[Term]~
      ~id~:~T:4~
      ~is_obsolete~:~true~
      """,
  ),
  (
    "functions",
    """
      ~# genes~
      ~A~\t~T:8~
      ~
      ~X~\t~T:1~
      ~B~\t~T:4~
      ~!gaf-version: 2.2~
      ~DB\t~P2~\t~B~\t~enables~\t~T:3~{"\t".repeat(12)}
      ~DB\t~P4~\t~D~\t~NOT~|~enables~\t~T:1~{"\t".repeat(12)}
      ~DB\t~P5~\t~E~\t~\t~T:1~{"\t".repeat(12)}
      """,
  ),
]

// What spreadsheets, web pages and joined files leave beside a name.
table Blank         | text: Str {
  nothing           | ""
  space             | " "
  no_break_space    | "\u{a0}"
  thin_space        | "\u{2009}"
  ideographic_space | "\u{3000}"
  zero_width_space  | "\u{200b}"
  direction_mark    | "\u{200e}"
  byte_order_mark   | "\u{feff}"
}

table Ending | text: Str {
  lf         | "\n"
  cr_lf      | "\r\n"
  cr         | "\r"
}

// Fills the places with these blanks in turn, ends the lines likewise, and loads the files.
fn read_with(blanks: [Blank], endings: [Ending] = []) -> Analysis {
  var place = 0, line = 0
  for (file, template) in templates {
    var text = ""
    for char in template.chars {
      if char == '\n' and not endings.is_empty() {
        // A CR and an LF with nothing between them would be one ending, and so one line fewer.
        ending = endings[line % endings.size]
        if text.ends_with("\r") and ending is :lf { text.add(" ") }
        text.add(ending.text)
        line += 1
      } else if char != '~' {
        text.push_char(char)
      } else if not blanks.is_empty() {
        text.add(blanks[place % blanks.size].text)
        place += 1
      }
    }

    Fs.files[file] = text.into_bytes()
  }

  read_files()
}

fn read_files() -> Analysis {
  read_all(
    Files { listed: "list", measured: "measured", vocabulary: "terms", annotations: "functions" },
    Choices {},
  )
}

test "files that look the same give the same results" (blanks: List<Blank>) {
  run_as_written()
  plain = read_with([])
  expect plain.members.map(under => under.genes) == [[0, 1, 4], [0, 1], [1]]
  expect plain.vocabulary.terms.filter_map(term => term.branch)
    == ["process", "function", "process"]
  expect plain.experiment.unmeasured.keys() == ["X"]
  expect read_with(blanks) == plain
}

test "how the lines end changes no result" (blanks: List<Blank>, endings: List<Ending>) {
  run_as_written()
  expect read_with(blanks, endings) == read_with([])
}

test "a bad line's number counts each ending once" (before: List<(Bool, Ending)>, last: Ending?) {
  run_as_written()
  _ = read_with([])
  (file, comment, bad) = each(
    ("list", "#", "A\t2.5"),
    ("measured", "#", "A\t2.5"),
    ("terms", "!", "[Term]"),
    ("functions", "!", "A"),
  )

  var text = ""
  for (is_empty, ending) in before {
    // An empty line can't stand between a CR and an LF, since those two would be one ending.
    if not is_empty or text.ends_with("\r") and ending is :lf { text.add(comment) }
    text.add(ending.text)
  }

  Fs.files[file] = concat([text, bad, last?.text else ""])
  expect refusal().starts_with("{file}, line {before.size + 1}: ")
}

test "a CR LF counts once wherever it falls in a long file of annotations" {
  run_as_written()
  _ = read_with([])
  Fs.files["functions"] = concat([" ".repeat(each(0, 1)), "\r\n".repeat(70_000), "A"])
  expect refusal().starts_with("functions, line 70001: ")
}

fn refusal() -> Text {
  _ = read_files() catch e { return e.message }
  "none"
}
