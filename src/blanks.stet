// The characters that can't be seen, and so aren't part of the name that they stand beside. Every
// reader has to drop the same ones, or a gene in one file won't be found in another.
import unicode

// Besides spaces, these are such as the byte-order mark and the zero-width space.
fn is_blank(char: Char) -> Bool { char.is_space() or unicode.is_default_ignorable(char) }

pub fn trim(text: Str) -> Str { unicode.trim_where(text, is_blank) }

pub fn words(text: Str) -> List<Str> {
  claim if text.is_empty() { result.is_empty() }

  unicode.words(text).map(word => trim(word)).filter(word => not word.is_empty())
}

expect trim("\u{feff} heat shock\u{a0}\t") == "heat shock" and trim("\u{200b}") == ""
expect words(" a\u{a0}b \u{200b}") == ["a", "b"]
