// Zeros are only leading once the punctuation has gone.
expect label_key("1-23") == label_key("12-3") and label_key("1-023") == "1023"
expect label_key("A 00") == "a0" and label_key("007 B 0100") == "7b100"
expect label_key("A=\u{338}1") == label_key("A≠1") and label_key("क़ि-1") != label_key("क-1")

test "a label is the same paper in capitals and in small letters, whatever its letters" {
  for code in 0..=0x1ffff {
    c = Char.of(u32(code)) else continue
    if not unicode.is_letter(c) { continue }
    expect label_key(unicode.upper("{c}")) == label_key("{c}")
    expect label_key(unicode.lower("{c}")) == label_key("{c}")
  }
}
