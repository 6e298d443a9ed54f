// Reads the OBO format, in which the Gene Ontology and similar vocabularies are published.
import ./bad_line { BadLine }
import ./blanks
import ./vocabulary { Entry }

// The part of the file that a line is in.
type Section = header | term | other_stanza

type Header { default_branch: Text? = none }

// A [Term] stanza, and the line on which it begins.
type Stanza { line_number: Size, entry: Entry = Entry { id: "" }, is_obsolete: Bool = false }

// Returns the terms that aren't obsolete.
pub fn parse(text: Str) -> List<Entry> {
  var section = Section.header, header = Header {}, stanzas = List<Stanza>()
  for index, raw_line in text.lines() {
    (line, number) = (blanks.trim(without_comment(raw_line)), index + 1)
    if line.starts_with("[") {
      section = section_under(line, number)
      if section is :term { stanzas.push(Stanza { line_number: number }) }
    } else if not line.is_empty() {
      match section {
        :header => header.add_line(line)
        :term => stanzas[stanzas.size - 1].add_line(line, number)
        :other_stanza => {}
      }
    }
  }

  entries_of(stanzas, header)
}

fn section_under(heading: Str, number: Size) -> Section {
  match heading {
    "[Term]" => :term
    "[Typedef]" | "[Instance]" => :other_stanza
    else => fail BadLine {
      number,
      problem: "expected [Term], [Typedef] or [Instance]. Lines can't be wrapped",
    }
  }
}

fn entries_of(take stanzas: List<Stanza>, header: Header) -> List<Entry> {
  var entries = List<Entry>()
  for stanza in take stanzas {
    if stanza.entry.id.is_empty() {
      fail BadLine { number: stanza.line_number, problem: "this term has no id" }
    }

    if stanza.is_obsolete { continue }
    var entry = take stanza.entry
    if entry.branch is none { entry.branch = header.default_branch }
    entries.push(entry)
  }

  entries
}

fn Header.add_line(edit self, line: Str) {
  if line.cut(':') is (tag, some(value)) and blanks.trim(tag) == "default-namespace" {
    @default_branch = branch_in(value)
  }
}

fn Stanza.add_line(edit self, line: Str, number: Size) {
  (tag, some(value)) = line.cut(':')
    else fail BadLine { number, problem: "expected a tag, a colon and a value" }

  match blanks.trim(tag) {
    "id" if @entry.id.is_empty() => @entry.id = id_in(value, 0, number)
    "id" => fail BadLine { number, problem: "this term already has an id" }
    "alt_id" => @entry.other_ids.push(id_in(value, 0, number))
    "name" => @entry.name = unescape(blanks.trim(value))
    "def" => @entry.definition = unescape(quoted_part(blanks.trim(value)))
    "namespace" => @entry.branch = branch_in(value)
    "is_obsolete" => @is_obsolete = blanks.words(value).first() == "true"
    "is_a" => @entry.parent_ids.push(id_in(value, 0, number))

    // Other relations don't make a term narrower: what regulates a process isn't part of it.
    "relationship" if blanks.words(value).first() is some("part_of" | "BFO:0000050") =>
      @entry.parent_ids.push(id_in(value, 1, number))
    else => {}
  }
}

// The id is at this position among the value's words, and has to be the last of them.
fn id_in(value: Str, position: Size, number: Size) -> Str {
  words = blanks.words(without_modifiers(value))
  if words.size != position + 1 {
    fail BadLine { number, problem: "expected one term's id, with no spaces in it" }
  }

  words[position]
}

fn branch_in(value: Str) -> Text? {
  name = unescape(blanks.trim(without_modifiers(value)))
  if name.is_empty() { none } else { name }
}

fn without_comment(line: Str) -> Str { line[..find_mark(line, '!') else line.size] }

// A value may end with modifiers, which are in braces.
fn without_modifiers(value: Str) -> Str {
  if find_mark(value, '}') != value.size - 1 { return value }
  value[..find_mark(value, '{') else value.size]
}

// Finds the first such byte that's neither escaped nor in quotes.
fn find_mark(text: Str, mark: u8) -> Size? {
  var is_quoted = false
  for run in Runs { text } {
    for at, byte in run.plain.bytes {
      if byte == mark and not is_quoted { return run.start + at }
      if byte == '"' { is_quoted = not is_quoted }
    }
  }

  none
}

// A definition is written in quotes, and followed by its sources.
fn quoted_part(value: Str) -> Str {
  rest = value.strip_prefix("\"") else return value
  rest[..find_mark(rest, '"') else rest.size]
}

// An escaped line break, tab or space becomes a space, since names are shown on one line.
fn unescape(value: Str) -> Text {
  var text = ""
  for run in Runs { text: value } {
    text.add(run.plain)
    if run.escaped is some(char) {
      text.push_char(if char is 'n' | 't' | 'W' { ' ' } else { char })
    }
  }

  text
}

// Some text up to the next backslash, and the character that it escapes. A backslash at the very
// end escapes none.
type Run { start: Size, plain: Str, escaped: Char? }

// Cuts a text into runs, and is the only code that follows backslashes.
type Runs { text: Str, next_start: Size = 0 }

Runs is Iterator {
  fn next(edit self) -> Run? {
    start = @next_start
    if start >= @text.size { return none }

    (plain, after) = @text[start..].cut('\\')
    escaped = after?.chars.first()
    @next_start = start + plain.size + 1 + (escaped?.utf8_size() else 0)
    Run { start, plain, escaped }
  }
}
