// What counts in the text that people type.
import unicode

const dot_above: Char = '\u{307}'

pub fn is_mark(c: Char) -> Bool {
  unicode.category(c) is :nonspacing_mark | :spacing_mark | :enclosing_mark
}

// Returns a name in a form that ignores its case. I, ı, İ and i are one letter, since Turkish pairs
// them one way and other languages another. Saved identities are made of these keys.
pub fn key(name: Str) -> Text {
  folded = unicode.name_key(name)
  if not folded.contains("ı") and not folded.contains("\u{307}") { return folded }

  // An İ is now an i and a dot, which may have other accents between them.
  var kept = "", is_on_i = false
  for c in unicode.nfd(folded.replace("ı", "i")).chars {
    if not is_mark(c) { is_on_i = c == 'i' }
    if not (is_on_i and c == dot_above) { kept.push_char(c) }
  }

  unicode.nfc(kept)
}
