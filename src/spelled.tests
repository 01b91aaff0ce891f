import ./helpers { few_words }

// The values of all the spelled numbers in some text.
fn values(code: Str, text: Str) -> Text {
  words = few_words(code).number_words else panic("the language has number words")
  all = tokens.split(text)
  var found = List<Text>(), at = 0
  while at < all.size {
    number = read(all[at..], words.value)
    if number is some(each) { found.push(each.value.value) }
    at += number?.size else 1
  }

  found.join(" ")
}

test "words add and multiply" {
  (text, expected) = each(
    ("Twenty-five, twenty five, twenty‑\nfive", "25 25 25"),
    ("one hundred and eighty", "180"),
    ("a hundred and one", "101"),
    ("twelve hundred", "1200"),
    ("one thousand nine hundred and sixty-nine", "1969"),
    ("a thousand and fifty", "1050"),
    ("one hundred and eighty thousand", "180000"),
    ("two million five hundred thousand and six", "2500006"),
    ("two thousand five hundred million", "2500000000"),
    ("twenty-third, one hundred and first", "23 101"),
  )
  expect values("en", text) == expected
}

test "the longest listed phrase wins" {
  expect values("fr", "quatre-vingt-dix-sept, soixante-dix-neuf, cent quatre-vingts") == "97 79 180"
  expect values("fr", "mil neuf cent soixante-neuf, le quatre-vingt-dixième") == "1969 90"
}

test "numbers that can't combine are each read" {
  (text, expected) = each(
    ("two five-year terms", "2 5"),
    ("twenty twelve, twenty-one five", "20 12 21 5"),
    ("twenty, five; twenty - five; twenty\n\nfive; twenty–five", "20 5 20 5 20 5 20 5"),
    ("ten- and five-year terms", "10 5"),
    ("five and twenty", "5 20"),
    ("the first hundred days", "1 100"),
    ("the twentieth one", "20 1"),
    ("two and hundred", "2 100"),
    ("twenty and more", "20"),
  )
  expect values("en", text) == expected
}

expect values("en", "twentieth first") == "21"

test "a number ends where a hundred or a thousand comes round again" {
  (text, expected) = each(
    ("one hundred and two hundred", "100 200"),
    ("one hundred two hundred", "100 200"),
    ("twenty and two hundred", "20 200"),
    ("one hundred and fifty and two hundred and ten", "150 210"),
    ("one thousand five hundred and one thousand six hundred", "1500 1600"),
    ("one thousand two hundred and fifty and two thousand", "1250 2000"),
    ("one hundred thousand and two hundred and fifty thousand", "100000 250000"),
  )
  expect values("en", text) == expected
}

test "a unit may come before its ten" {
  expect values("de", "hundert fünf und zwanzig") == "125"
  expect values("de", "zwanzig und fünf und zwanzig") == "20 25"
  expect values("de", "fünf zwanzig, fünf und achtzehn, fünf und hundert") == "5 20 5 18 5 100"
}

test "a fraction word is multiplied by the cardinal just before it, and isn't reduced" {
  expect values("en", "half, two-thirds, two fourths, twenty-one thirds") == "1/2 2/3 2/4 21/3"
  expect values("en", "two and half, the first half") == "2 1/2 1 1/2"
}

test "a fraction word that's also an ordinal is one, unless it can't add to a cardinal" {
  expect values("en", "a fifth, twenty-fifth, one hundred and fifth") == "5 25 105"
  expect values("en", "one fifth, twenty-one fifth, two and fifth") == "1/5 21/5 2 5"
}
