fn divided(text: Str) -> Text {
  var words = List<Str>(), rest = text
  while not rest.is_empty() {
    word = first_word(rest)
    words.push(word)
    rest = rest[word.size..]
  }

  words.join("|")
}

expect divided("IMG_0099.jpg") == "IMG|_|0099|.|jpg"
expect divided("FY24Q3") == "FY|24|Q|3"
expect divided("RowB FYJan") == "Row|B| |FY|Jan"
expect divided("März ÉTÉ") == "März| |ÉTÉ"
expect divided("e\u{301}te\u{301} E\u{301}T") == "e\u{301}te\u{301}| |E\u{301}T"
expect divided("e\u{301}\u{302}B FYE\u{301}te") == "e\u{301}\u{302}|B| |FY|E\u{301}te"
expect divided("1\u{301}2=\u{338}A") == "1|\u{301}|2|=\u{338}|A"
expect divided("第一章12月") == "第|一|章|12|月"

expect starts_with_words("Mar 3", "Mar") and starts_with_words("New York", "New York")
expect not starts_with_words("Market", "Mar") and not starts_with_words("Q10", "Q1")

expect last_word("FYJan") == "Jan" and last_word("Jan24") == "24" and last_word("") == ""
expect word_start("FYJan24", each(2, 3, 4)) == 2 and word_start("FYJan24", 6) == 5
expect word_start("e\u{301}té", each(0..6)) == 0

test "dividing a text loses none of it" (text: Text) {
  expect divided(text).replace("|", "") == text.replace("|", "")
}
