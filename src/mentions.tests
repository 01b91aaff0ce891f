import ./helpers { find, language }

// The other ways to read each figure in some English wording.
fn doubts(wording: Str) -> Text {
  readings = find(wording, language("en")).flat_map(mention => mention.alternatives)
  readings.map(reading => reading.map(figure => figure.describe()).join(" + ")).join(", ")
}

test doubts {
  "this article 5.0 tonnes"  => "article 5"
  "in May 2000 tonnes"       => "--05 + 2000"
  "in May 5 tonnes"          => "--05 + 5"
  "in May 20 tonnes"         => "--05 + 20"
  "article 5, 30 days"       => "30"
  "this article 1500 tonnes" => "1500"
  "article 9.10"             => "article 9 + paragraph 10, 9.1"
  "point 3"                  => "paragraph 3"
  "points (i), (v) and (x)"  => "item 9, item 22, item 24"
  "by 31 May, 2000 tonnes"   => "--05-31 + 2000"
  "in 2000 May 5"            => "2000-05 + 5"
}

test "other figures have one reading" {
  expect doubts(
    each("1,500", "1.500", "-5", "1 500", "2 million", "May 2,000", "May", "5 May", "1/5/2027")
  ) == ""
  expect doubts(each("article 5", "article 5(2)(c)", "Annexes I and II", "article V", "point (ii)"))
    == ""
}

test "a wider guess is dropped" {
  number = Figure { kind: :number, value: "1500" }
  guess = each(
    Figure { kind: :number, value: "1.5" },
    Figure { kind: :reference(:article), value: "150" },
    Figure { kind: :date, value: "2000-05" },
  )
  expect Mention(number, [[guess], [], [number, guess]], "1,500").alternatives.is_empty()
}

test "a guess that drops or changes an insertion is dropped" {
  item = Figure { kind: :reference(:item), value: "1", insertions: [1] }
  letter = Figure { ..item, value: "9" }
  guesses: List<List<Figure>> = [
    [Figure { ..letter, insertions: [] }],
    [letter],
    [Figure { ..letter, insertions: [2] }],
  ]
  expect Mention(item, guesses, "(i) bis").alternatives == [[letter]]
}
