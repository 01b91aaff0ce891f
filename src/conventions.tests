import ./helpers { example_conventions, language }

// The complaint about the example file, once `good` in it has become `bad`.
fn complaint(good: Str, bad: Str) -> Text {
  _ = parse(example_conventions.replace(good, bad)) catch e { return e.message }
  "none"
}

test "a month has several names, and any space groups as a plain one does" {
  expect language("ru").months.find(tokens.split("мая"))?.value == 5
  languages = parse(example_conventions.replace(`[" ", "."]`, `["\u202f", "."]`))
  expect languages.get("fr")?.grouping == [" ", "."]
}

test "conventions that are incomplete or contradict themselves are refused" {
  expect complaint(`[",", " "]`, `["."]`) == `en: "." is both the decimal mark and a grouping mark`
  expect complaint(`[",", " "]`, `["0"]`) == `en: expected one mark, but found "0"`
  expect complaint(`["mai"], `, "") == `fr: "months" needs 12 lists, each with at least one name`
  expect complaint(`["mai"]`, `["mars"]`) == `fr: "mars" has two meanings`
  expect complaint(`["mai"]`, `[""]`) == "fr: a word is blank"
  expect complaint(`"annex":`, `"anex":`).starts_with(`en: "anex" isn't one of article, `)
  expect complaint("list_words", "listwords").contains("listwords")
}
