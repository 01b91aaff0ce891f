import ./helpers { language }

fn value(code: Str, text: Str) -> Text? { read(tokens.split(text), language(code))?.value.text() }

test "a date has one value however it's written" {
  (code, text) = each(
    ("en", "1 May 2027"),
    ("en", "May 1st, 2027"),
    ("en", "1st day of May, 2027"),
    ("en", "2027-05-01"),
    ("fr", "1er mai 2027"),
    ("fr", "01/05/2027"),
    ("es", "1.º de mayo de 2027"),
    ("de", "1. Mai 2027"),
    ("de", "1.5.2027"),
    ("de", "1. 5. 2027"),
    ("ru", "1 мая 2027 года"),
    ("ar", "١ أيار/مايو ٢٠٢٧"),
    ("zh", "2027年5月1日"),
  )
  expect value(code, text) == "2027-05-01"
}

test "a date may lack its day or its year, or be impossible" {
  expect value("en", "Sept. 2027") == "2027-09"
  expect value("zh", "2027年9月") == "2027-09"
  expect value("en", each("31 April", "April 31")) == "--04-31"
}

test "the conventions give the order of a date in digits" {
  american = Conventions { ..language("en"), date_order: :month_first }
  expect read(tokens.split("5/1/2027"), american)?.value.text() == "2027-05-01"
}

test "verbs and amounts aren't a part of a date" {
  expect value("en", each("5 may be", "may be")) is none
  expect value("en", each("May, 20 vessels", "May. 20 vessels", "May 2,000", "May 2 million"))
    == "--05"
  expect value("fr", "mai 2 000 tonnes") == "--05"
}
