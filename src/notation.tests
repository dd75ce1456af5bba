fn text_of(notation: Notation, value: Int) -> Text? { notation.write(Integer.from_int(value)) }

test "digits are padded, and widen when the padding is used up" {
  expect text_of(:digits(3), 0) == "000"
  expect text_of(:digits(3), 999) == "999"
  expect text_of(:digits(3), 1000) == "1000"
  expect text_of(:digits(3), -1) is none
}

test "letters run like a spreadsheet's columns" {
  for (value, text) in [
    (0, "A"),
    (25, "Z"),
    (26, "AA"),
    (701, "ZZ"),
    (702, "AAA"),
    (16383, "XFD"),
  ] {
    expect text_of(:letters(:upper), value) == text
    expect text_of(:letters(:lower), value) == text.lower_ascii()
  }
}

test "letters go through every word in order, with shorter ones first" {
  alphabet = "ABCDEFGHIJKLMNOPQRSTUVWXYZ".char_list()
  var words: List<Text> = [""], value = 0
  for _ in 0..3 {
    words = words.flat_map(word => alphabet.map(letter => "{word}{letter}"))
    for word in words {
      expect text_of(:letters(:upper), value) == word
      value += 1
    }
  }
}

test "a cycle has no name past its last" {
  sizes = Notation.names(Cycle(["S", "M", "L"]))
  expect text_of(sizes, 2) == "L"
  expect text_of(sizes, 3) is none
  expect sizes.read("M") == Integer.from_int(1)
  expect sizes.read("XL") is none
}

test "text that would be written another way isn't read" {
  expect Notation.digits(2).read(each("", "7", "007", "+7", "-7", "7a")) is none
  expect Notation.letters(:upper).read(each("", "a", "Ab", "@", "[", "É")) is none
}

test "what's written reads back, at any size" (seed: u64, power: u8, width: u8, case: Case) {
  value = Integer.from_i128(seed).pow(power % 8)
  notation = each(Notation.digits(width), Notation.letters(case))
  text = notation.write(value) else panic("the value isn't negative")
  expect notation.read(text) == value
}
