// Which spellings of a name or a label are the same.
import unicode
import ./text_fields { is_left_out_of_labels }

const dot_above: Char = '\u{307}'

fn is_mark(c: Char) -> Bool {
  unicode.category(c) is :nonspacing_mark | :spacing_mark | :enclosing_mark
}

// Returns a name in a form that ignores its case. I, ı, İ and i are one letter, since Turkish pairs
// them one way and other languages another. Saved identities are made of these keys.
pub fn key(name: Str) -> Text {
  folded = unicode.name_key(name)
  if not folded.contains("ı") and not folded.contains("\u{307}") { return folded }

  // An İ is now an i and a dot, which may have other accents between them.
  var kept = "", is_on_i = false
  for c in unicode.nfd(folded.replace("ı", "i")).chars {
    if not is_mark(c) { is_on_i = c == 'i' }
    if not (is_on_i and c == dot_above) { kept.push_char(c) }
  }

  unicode.nfc(kept)
}

// Returns a label without its punctuation, symbols, spaces and invisible characters.
fn letters_and_numbers(label: Str) -> Text {
  var kept = "", is_in_symbol = false
  for c in label.chars {
    if is_left_out_of_labels(c) { continue }

    // A mark belongs to what it follows, as the stroke of a "≠" does if it's typed apart.
    if not is_mark(c) { is_in_symbol = unicode.is_punctuation_or_symbol(c) }
    if not is_in_symbol { kept.push_char(c) }
  }

  kept
}

// A number that's all zeros keeps one.
fn without_leading_zeros(text: Str) -> Text {
  var kept = "", is_in_number = false, ends_in_leading_zero = false
  for c in text.chars {
    digit = unicode.digit_value(c)
    if ends_in_leading_zero and digit is not none { _ = kept.pop() }
    ends_in_leading_zero = digit == 0 and (ends_in_leading_zero or not is_in_number)
    is_in_number = digit is not none
    kept.push_char(c)
  }

  kept
}

// Returns a label in a form that ignores how it was typed, so "DN 17" and "#dn-017" are the same.
pub fn label_key(label: Str) -> Text { without_leading_zeros(key(letters_and_numbers(label))) }
