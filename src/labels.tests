import ./helpers { language }

fn places(code: Str, text: Str) -> List<Place> { paragraph_places(text, language(code)) }

test "lists that are lettered differently agree by position" {
  (code, text) =
    each(("fr", "c)"), ("ru", "в)"), ("ar", "(ج)"), ("zh", "（三）"), ("es", "iii."), ("de", "3."))
  expect agree(places("en", "(c)"), places(code, text))
  expect not agree(places("en", "(b)"), places(code, text))
}

test "a letter that is also a Roman numeral has both readings" {
  readings = places("en", "2 bis (i)(c)(bb)(xiv)").map(place => place.readings)
  expect "{readings}" == "[[2], [1], [1, 9], [3, 100], [28], [14]]"
}
