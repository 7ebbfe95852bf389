import sim
import unicode
import ./samples { delivery, missing_note, note, salvage, takings, tea }

test "a note is known by its supplier and number, however they're typed" {
  identity = delivery("DN 17", 2, tea(10, 2)).identity()
  retyped = Delivery { ..note("dn17", 3, tea(1, 1)), supplier: " BELL &SONS", place: :elsewhere }
  expect Record.delivery(retyped).identity() == identity
  expect missing_note("DN 17", 2, 50).identity() == identity
  expect delivery("DN 18", 2, tea(10, 2)).identity() != identity
  expect Record.delivery(Delivery { ..note("DN 17", 2, tea(10, 2)), supplier: "Cole" }).identity()
    != identity
}

// Zeros are only leading once the punctuation has gone.
expect label_key("1-23") == label_key("12-3") and label_key("1-023") == "1023"
expect label_key("A 00") == "a0" and label_key("007 B 0100") == "7b100"
expect label_key("A=\u{338}1") == label_key("A≠1") and label_key("क़ि-1") != label_key("क-1")

expect takings(2, 10).identity() == takings(2, 20).identity()
expect takings(2, 10).identity() != takings(3, 10).identity()
expect salvage("A", 10).identity() == salvage("a", 20, "Hardware").identity()

// What a label says is some letters, each with a number. There are few, so that two often agree.
table Letter | spellings: [Str] {
  d          | ["d", "D"]
  e          | ["e", "E"]
  e_acute    | ["é", "É", "e\u{301}", "E\u{200b}\u{301}"]
  i          | ["i", "I", "ı", "İ", "I\u{307}", "i\u{307}", "I\u{200b}\u{307}"]
  i_acute    | ["í", "Í", "ı\u{301}", "İ\u{301}"]
  i_low_dot  | ["ị", "Ị", "ı\u{323}", "İ\u{323}"]
  e_dot      | ["ė", "Ė", "e\u{307}"]
  zhe        | ["ж", "Ж"]
}

table Number | digits: Str {
  zero       | "0"
  one        | "1"
  ten        | "10"
  eleven     | "11"
  hundred_1  | "101"
  arabic_ten | "١٠"
}

type Label = List<(Letter, Number)> where 1 <= it.size <= 2

const clutter: [Str] = [
  "",
  "",
  " ",
  "-",
  "#",
  ".",
  "/",
  "&",
  "’",
  "–",
  "№",
  "£",
  "\u{a0}",
  "\u{ad}",
]

fn typed(label: Label) -> Text {
  var text = ""
  for (letter, number) in label {
    text.add(sim.one_of(clutter) + sim.one_of(letter.spellings))
    zero = if number is :arabic_ten { "٠" } else { "0" }
    for digit in (zero.repeat(Sim.below(3)) + number.digits).chars {
      text.add(sim.one_of(clutter))
      text.push_char(digit)
    }
  }

  text + sim.one_of(clutter)
}

test "two papers are one exactly if their labels say the same, however they're typed" (
  first: Label,
  second: Label,
) {
  papers = samples.labeled(typed(first))
  for at, paper in papers {
    expect samples.labeled(typed(first))[at].identity() == paper.identity()
    expect (samples.labeled(typed(second))[at].identity() == paper.identity()) == (second == first)
  }
}

test "a label is the same paper in capitals and in small letters, whatever its letters" {
  for code in 0..=0x1ffff {
    c = Char.of(u32(code)) else continue
    if not unicode.is_letter(c) { continue }
    expect label_key(unicode.upper("{c}")) == label_key("{c}")
    expect label_key(unicode.lower("{c}")) == label_key("{c}")
  }
}

test "no punctuation, symbol or invisible character makes another paper" {
  plain = salvage("A17", 1).identity()
  for code in 0..=0x10ffff {
    c = Char.of(u32(code)) else continue
    kind = unicode.category(c).label
    if kind[0] is 'P' | 'S' | 'Z' or kind is "Cc" | "Cf" or unicode.is_default_ignorable(c) {
      expect salvage("{c}A{c}1{c}7", 1).identity() == plain
    }
  }
}

test "a record reads back from its JSON" (record: Record) {
  expect json.decode<Record>(json.encode(record)) == record
}

test "an amount is exact, and in range" {
  sent = `{"kind": "takings", "department": "Grocery", "day": "2027-02-02", "amount": 12.5}`
  expect json.decode<Record>(sent) == takings(2, 12.50)
  expect json.decode<Record>(
    sent.replace("12.5", each("12.505", "-1", "1000000000.01"))
  ) fails json.Error { .. }
}
