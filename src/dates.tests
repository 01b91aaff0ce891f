import ./helpers { agrees_in_words, language, left_in_words }

fn value(code: Str, text: Str) -> Text? { read(tokens.split(text), language(code))?.value.text() }

test "a date has one value however it's written" {
  (code, text) = each(
    ("en", "1 May 2027"),
    ("en", "May 1st, 2027"),
    ("en", "1st day of May, 2027"),
    ("en", "2027-05-01"),
    ("fr", "1er mai 2027"),
    ("fr", "01/05/2027"),
    ("es", "1.º de mayo de 2027"),
    ("de", "1. Mai 2027"),
    ("de", "1.5.2027"),
    ("de", "1. 5. 2027"),
    ("ru", "1 мая 2027 года"),
    ("ar", "١ أيار/مايو ٢٠٢٧"),
    ("zh", "2027年5月1日"),
  )
  expect value(code, text) == "2027-05-01"
}

test "a date may lack its day or its year, or be impossible" {
  expect value("en", "Sept. 2027") == "2027-09"
  expect value("zh", "2027年9月") == "2027-09"
  expect value("en", each("31 April", "April 31")) == "--04-31"
}

test "the conventions give the order of a date in digits" {
  american = Conventions { ..language("en"), date_order: :month_first }
  expect read(tokens.split("5/1/2027"), american)?.value.text() == "2027-05-01"
}

test "verbs and amounts aren't a part of a date" {
  expect value("en", each("5 may be", "may be")) is none
  expect value("en", each("May, 20 vessels", "May. 20 vessels", "May 2,000", "May 2 million"))
    == "--05"
  expect value("fr", "mai 2 000 tonnes") == "--05"
}

test "a day or a year may be spelled, even by a doubtful word" {
  (english, french) = each(
    ("1 January 1995", "le premier janvier 1995"),
    ("the first day of January", "le 1 janvier"),
    ("on May first each year", "le 1 mai"),
    ("the thirtieth (30th) of May", "le trente mai"),
    ("May twenty-third, 1969", "le vingt-trois mai mil neuf cent soixante-neuf"),
    ("twenty-third day of May, one thousand nine hundred and sixty-nine", "23/5/1969"),
  )
  expect agrees_in_words(english, french)
}

test "such a date is reported like any other" {
  expect left_in_words("the second of May", "le premier mai")
    == `"second of May" [--05-02] / "premier mai" [--05-01]`
  expect left_in_words("on May first each year", "le 2 mai")
    == `"May first" [--05-01] / "2 mai" [--05-02]`
  expect not agrees_in_words(
    each("January 1995", "January 1995, 1 ship"),
    "le premier janvier 1995",
  )
}

test "a spelled number next to a month may still be an amount, or a doubtful word" {
  (english, french) = each(
    ("in May twenty ships", "20 navires, en mai"),
    ("in May two thousand tonnes", "2 000 tonnes, en mai"),
    ("a State may, in May", "en mai un État peut"),
    ("in May third States may", "en mai, les États tiers peuvent"),
    ("in May two States may", "en mai, les deux États peuvent"),
    ("it shall be two. May is free", "il y en a 2 ; mai est libre"),
  )
  expect agrees_in_words(english, french)
}

test "a doubtful word next to a month doesn't hide digits" {
  english = each("in May one ship", "in May first ships")
  expect not agrees_in_words(english, "en mai, 1 navire")
  expect not agrees_in_words("in May one ship", "en mai 1 navire")
}
