import sim
import unicode
import ./records { Delivery }
import ./samples { delivery, missing_note, note, salvage, takings, tea }

test "a note is known by its supplier and number, however they're typed" {
  identity = identity_of(delivery("DN 17", 2, tea(10, 2)))
  retyped = Delivery { ..note("dn17", 3, tea(1, 1)), supplier: " BELL &SONS", place: :elsewhere }
  expect identity_of(:delivery(retyped)) == identity
  expect identity_of(missing_note("DN 17", 2, 50)) == identity
  expect identity_of(delivery("DN 18", 2, tea(10, 2))) != identity
  expect identity_of(:delivery(Delivery { ..note("DN 17", 2, tea(10, 2)), supplier: "Cole" }))
    != identity
}

expect identity_of(takings(2, 10)) == identity_of(takings(2, 20))
expect identity_of(takings(2, 10)) != identity_of(takings(3, 10))
expect identity_of(salvage("A", 10)) == identity_of(salvage("a", 20, "Hardware"))

// What a label says is some letters, each with a number. There are few, so that two often agree.
table Letter | spellings: [Str] {
  d          | ["d", "D"]
  e          | ["e", "E"]
  e_acute    | ["é", "É", "e\u{301}", "E\u{200b}\u{301}"]
  i          | ["i", "I", "ı", "İ", "I\u{307}", "i\u{307}", "I\u{200b}\u{307}"]
  i_acute    | ["í", "Í", "ı\u{301}", "İ\u{301}"]
  i_low_dot  | ["ị", "Ị", "ı\u{323}", "İ\u{323}"]
  e_dot      | ["ė", "Ė", "e\u{307}"]
  zhe        | ["ж", "Ж"]
}

table Number | digits: Str {
  zero       | "0"
  one        | "1"
  ten        | "10"
  eleven     | "11"
  hundred_1  | "101"
  arabic_ten | "١٠"
}

type Label = List<(Letter, Number)> where 1 <= it.size <= 2

const clutter: [Str] = [
  "",
  "",
  " ",
  "-",
  "#",
  ".",
  "/",
  "&",
  "’",
  "–",
  "№",
  "£",
  "\u{a0}",
  "\u{ad}",
]

fn typed(label: Label) -> Text {
  var text = ""
  for (letter, number) in label {
    text.add(sim.one_of(clutter) + sim.one_of(letter.spellings))
    zero = if number is :arabic_ten { "٠" } else { "0" }
    for digit in (zero.repeat(Sim.below(3)) + number.digits).chars {
      text.add(sim.one_of(clutter))
      text.push_char(digit)
    }
  }

  text + sim.one_of(clutter)
}

test "two papers are one exactly if their labels say the same, however they're typed" (
  first: Label,
  second: Label,
) {
  papers = samples.labeled(typed(first))
  for at, paper in papers {
    expect identity_of(samples.labeled(typed(first))[at]) == identity_of(paper)
    expect (identity_of(samples.labeled(typed(second))[at]) == identity_of(paper))
      == (second == first)
  }
}

test "no punctuation, symbol or invisible character makes another paper" {
  plain = identity_of(salvage("A17", 1))
  for code in 0..=0x10ffff {
    c = Char.of(u32(code)) else continue
    kind = unicode.category(c).label
    if kind[0] is 'P' | 'S' | 'Z' or kind is "Cc" | "Cf" or unicode.is_default_ignorable(c) {
      expect identity_of(salvage("{c}A{c}1{c}7", 1)) == plain
    }
  }
}
