import json
import ./conventions
import ./helpers { agree, agrees_with_english, example_conventions, language }

test "a list word or a range word needn't be cited, wherever a letter can be" {
  (code, name, word) = each(
    ("es", "apartado", "y"),
    ("es", "apartado", "o"),
    ("es", "apartado", "a"),
    ("ru", "подпункт", "и"),
    ("ar", "الفقرة الفرعية", "و"),
  )
  (english, rules) = (language("en"), language(code))
  for (ours, theirs) in [
    ("this subparagraph and others", "{name} {word} ..."),
    ("subparagraph (b) and others", "{name} b, {word} ..."),
    ("subparagraph (i), and this one", "{name} (i); {name} {word} ..."),
    ("subparagraph (a), and this one", "{name} {word} ...; {name} (a)"),
    ("subparagraphs (a) to (z), and this one", "{name} {word} ...; {name} (a)-(z)"),
    ("this subparagraph and 30 days", "{name} {word} 30"),
  ] {
    expect (theirs, agree(ours, english, theirs, rules)) == (theirs, true)
    expect (theirs, agree("{ours}; subparagraph (c)", english, theirs, rules)) == (theirs, false)
  }
}

test "such a letter may still be cited" {
  expect agrees_with_english("subparagraphs (a) and (y)", "es", "apartados a y y")
  expect agrees_with_english("subparagraph (i)", "ru", "подпункт и")
  expect agrees_with_english(
    "subparagraph (a) and this one",
    "es",
    "apartado a, este apartado a él",
  )
}

test "any other letter has to be" {
  (english, spanish) = each(
    ("this subparagraph", "apartado b"),
    ("this subparagraph", "apartado y)"),
    ("this subparagraph", "apartado (a)"),
    ("this annex", "el Anexo A del Convenio"),
    ("article 5", "artículo 5.a"),
    ("subparagraph (b)", "apartado a"),
    ("subparagraph (c)", "apartados a-c"),
    ("subparagraph (b)", "apartados a a b"),
    ("subparagraphs (b) to (d)", "apartados a a d"),
  )
  expect not agrees_with_english(english, "es", spanish)
}

expect agrees_with_english("THIS SUBPARAGRAPH AND THE NEXT", "es", "ESTE APARTADO Y EL SIGUIENTE")

test "each month's name agrees with the very same word, once, in any language" {
  codes = ["en", "fr", "es", "de", "ru", "ar"]
  code = each(codes)
  (rules, others) = (language(code), codes.map(other => language(other)))
  names = json.decode<Map<Text, Months>>(example_conventions)[code].months.flat_map(each => each)
  for name in names {
    for other in others {
      expect (name, agree("Cape {name} Bay", rules, "Cap {name} Baie", other)) == (name, true)
      expect (name, agree("{name}; {name}", rules, "{name}", other)) == (name, false)
      expect (name, agree("{name}", rules, "Cap", other)) == (name, false)
      expect (name, agree("5 {name}", rules, "6 {name}", other)) == (name, false)
    }
  }
}

data Months { months: List<List<Text>> }

Months is json.Json

test "a name agrees with itself even if it's another month there" {
  shifted = example_conventions.replace(`["février"]`, `["février", "Jan"]`)
  (english, french) = (language("en"), conventions.parse(shifted)["fr"])
  expect agree("Jan Mayen", english, "Jan Mayen", french)
  expect agree("Jan and Feb", english, "janvier et Jan", french)
  expect not agree("Jan Mayen in February", english, "Jan Mayen", french)
}

test "a name doesn't stand in for a month" {
  expect agrees_with_english("Jan Mayen in January", "fr", "en janvier, Jan Mayen")
  (english, french) = each(
    ("in January, Jan Mayen", "Jan Mayen"),
    ("Jan Mayen in March", "Jan Mayen en janvier"),
    ("5 Jan", "5 Jan"),
    ("Jan 2027", "Jan 2027"),
    ("closed in Mar", "fermé en mar"),
  )
  expect not agrees_with_english(english, "fr", french)
}
