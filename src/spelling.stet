// What counts in the text that people type.
import error
import json { Json }
import unicode

const dot_above: Char = '\u{307}'

fn is_mark(c: Char) -> Bool {
  unicode.category(c) is :nonspacing_mark | :spacing_mark | :enclosing_mark
}

// Returns a name in a form that ignores its case. I, ı, İ and i are one letter, since Turkish pairs
// them one way and other languages another. Saved identities are made of these keys.
pub fn key(name: Str) -> Text {
  folded = unicode.name_key(name)
  if not folded.contains("ı") and not folded.contains("\u{307}") { return folded }

  // An İ is now an i and a dot, which may have other accents between them.
  var kept = "", is_on_i = false
  for c in unicode.nfd(folded.replace("ı", "i")).chars {
    if not is_mark(c) { is_on_i = c == 'i' }
    if not (is_on_i and c == dot_above) { kept.push_char(c) }
  }

  unicode.nfc(kept)
}

// Returns a label without its punctuation, symbols, spaces and invisible characters.
fn letters_and_numbers(label: Str) -> Text {
  var kept = "", is_in_symbol = false
  for c in label.chars {
    category = unicode.category(c)
    if c.is_space() or category is :control | :format or unicode.is_default_ignorable(c) {
      continue
    }

    // A mark belongs to what it follows, as the stroke of a "≠" does if it's typed apart.
    if not is_mark(c) { is_in_symbol = unicode.is_punctuation_or_symbol(c) }
    if not is_in_symbol { kept.push_char(c) }
  }

  kept
}

// A number that's all zeros keeps one.
fn without_leading_zeros(text: Str) -> Text {
  var kept = "", is_in_number = false, ends_in_leading_zero = false
  for c in text.chars {
    digit = unicode.digit_value(c)
    if ends_in_leading_zero and digit is not none { _ = kept.pop() }
    ends_in_leading_zero = digit == 0 and (ends_in_leading_zero or not is_in_number)
    is_in_number = digit is not none
    kept.push_char(c)
  }

  kept
}

// Returns a label in a form that ignores how it was typed, so "DN 17" and "#dn-017" are the same.
pub fn label_key(label: Str) -> Text { without_leading_zeros(key(letters_and_numbers(label))) }

fn is_unseen(c: Char) -> Bool {
  c.is_space() or unicode.category(c) is :control or unicode.is_default_ignorable(c)
}

pub fn is_blank(text: Str) -> Bool { text.chars.all(is_unseen) }

// Refuses a request's body if any text in it is blank. A type that's saved can't have that rule
// itself, since older builds let invisible text in, and their claims have to open.
pub fn check_no_blanks<T: Json>(body: T) {
  check_node(json.parse(json.encode(body)).root()) catch e {
    fail e.copy_path_to(error.bad_request("can't be blank"))
  }
}

// allow(may-not-terminate): each call goes a level further into the JSON of one of our own types.
fn check_node(node: json.Node) {
  match node.value() {
    :text(text) => if is_blank(text) { fail node.error("can't be blank") }
    :list(items) => for item in items { check_node(item) }
    :object(members) => for member in members { check_node(member.value) }
    :missing | :null | :bool(_) | :number(_) | :raw => {}
  }
}
