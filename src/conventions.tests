import ./helpers { complaint, example_conventions, language }

test "a month has several names, and any space groups as a plain one does" {
  expect language("ru").months.find(tokens.split("мая"))?.value == 5
  languages = parse(example_conventions.replace(`[" ", "."]`, `["\u202f", "."]`))
  expect languages.get("fr")?.grouping == [" ", "."]
}

test "conventions that are incomplete or contradict themselves are refused" {
  expect complaint(example_conventions, `[",", " "]`, `["."]`)
    == `en: "." is both the decimal mark and a grouping mark`
  expect complaint(example_conventions, `[",", " "]`, `["0"]`)
    == `en: expected one mark, but found "0"`
  expect complaint(example_conventions, `["mai"], `, "")
    == `fr: "months" needs 12 lists, each with at least one name`
  expect complaint(example_conventions, `["mai"]`, `["mars"]`) == `fr: "mars" has two meanings`
  expect complaint(example_conventions, `["mai"]`, `[""]`) == "fr: a word is blank"
  expect complaint(example_conventions, `"annex":`, `"anex":`)
    .starts_with(`en: "anex" isn't one of article, `)
  expect complaint(example_conventions, "list_words", "listwords").contains("listwords")
}
