import ./helpers { agree, agrees_with_english, language }

test "a list word or a range word needn't be cited, wherever a letter can be" {
  (code, name, word) = each(
    ("es", "apartado", "y"),
    ("es", "apartado", "o"),
    ("es", "apartado", "a"),
    ("ru", "подпункт", "и"),
    ("ar", "الفقرة الفرعية", "و"),
  )
  (english, rules) = (language("en"), language(code))
  for (ours, theirs) in [
    ("this subparagraph and others", "{name} {word} ..."),
    ("subparagraph (b) and others", "{name} b, {word} ..."),
    ("subparagraph (i), and this one", "{name} (i); {name} {word} ..."),
    ("subparagraph (a), and this one", "{name} {word} ...; {name} (a)"),
    ("subparagraphs (a) to (z), and this one", "{name} {word} ...; {name} (a)-(z)"),
    ("this subparagraph and 30 days", "{name} {word} 30"),
  ] {
    expect (theirs, agree(ours, english, theirs, rules)) == (theirs, true)
    expect (theirs, agree("{ours}; subparagraph (c)", english, theirs, rules)) == (theirs, false)
  }
}

test "such a letter may still be cited" {
  expect agrees_with_english("subparagraphs (a) and (y)", "es", "apartados a y y")
  expect agrees_with_english("subparagraph (i)", "ru", "подпункт и")
  expect agrees_with_english(
    "subparagraph (a) and this one",
    "es",
    "apartado a, este apartado a él",
  )
}

test "any other letter has to be" {
  (english, spanish) = each(
    ("this subparagraph", "apartado b"),
    ("this subparagraph", "apartado y)"),
    ("this subparagraph", "apartado (a)"),
    ("this annex", "el Anexo A del Convenio"),
    ("article 5", "artículo 5.a"),
    ("subparagraph (b)", "apartado a"),
    ("subparagraph (c)", "apartados a-c"),
    ("subparagraph (b)", "apartados a a b"),
    ("subparagraphs (b) to (d)", "apartados a a d"),
  )
  expect not agrees_with_english(english, "es", spanish)
}

expect agrees_with_english("THIS SUBPARAGRAPH AND THE NEXT", "es", "ESTE APARTADO Y EL SIGUIENTE")
