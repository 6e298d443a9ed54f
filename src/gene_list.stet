// Reads a file that has one gene's name on each line.
import ./bad_line { BadLine }
import ./blanks

// Ignores blank lines, and comments that begin with #.
pub fn parse(text: Str) -> List<Text> {
  var names = List<Text>()
  for index, line in text.lines() {
    name = blanks.trim(line)
    if name.is_empty() or name.starts_with("#") { continue }

    // Guessing which column has the genes could drop most of them unnoticed.
    if name.has('\t') {
      fail BadLine { number: index + 1, problem: "expected one gene, but found several columns" }
    }

    names.push(name)
  }

  names
}

expect parse("\u{feff}# up\r\n TP53 \r\n\r\nMDM2\t\nPIP1;2") == ["TP53", "MDM2", "PIP1;2"]
expect parse("Su(var) 3-9") == ["Su(var) 3-9"]
expect parse("") == []
expect parse("TP53\nMDM2\t2.5\n") fails BadLine { number: 2, .. }
