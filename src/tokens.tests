fn texts(text: Str) -> Text { split(text).map(token => token.text).join("|") }

expect texts("Article 5(2), 1ᵉʳ AOU\u{302}T") == "article|5|(|2|)|,|1|er|août"
expect texts("المادة \u{200f}١٢") == "المادة|12"
expect texts("依照第５条") == "依|照|第|5|条"
expect texts("para\u{ad}graph") == "paragraph"

test "a line break is one space, and a tab or several spaces are wider" {
  gaps = split("1.2\u{202f}3 \r\n  4  5\t6\n\n7").map(token => token.gap)
  expect gaps == [:wide, :joined, :joined, :space, :space, :wide, :wide, :wide]
}

test "tokens are pieces of the text, in order" (text: Text) {
  var end = 0
  for token in split(text) {
    expect end <= token.start and not text[token.start..token.end].is_empty()
    end = token.end
  }
}

test "the longest phrase wins, and a supplied capital is required" {
  var phrases = Phrases<Int>.new()
  phrases.add("sub", 1)
  phrases.add("sub-paragraph", 2)
  phrases.add("May", 3)
  expect phrases.find(split("Sub-paragraph 4")) == Found { value: 2, size: 3 }
  expect phrases.find(split("MAY")) == Found { value: 3, size: 1 }
  expect phrases.find(split("may")) is none
  expect phrases.add("SUB", 4) fails :has_two_meanings(_)
  expect phrases.add(" ", 4) fails :blank
}
