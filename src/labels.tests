import ./helpers { language }

fn places(code: Str, text: Str) -> List<Place> { paragraph_places(text, language(code)) }
fn key(code: Str, text: Str) -> ArticleKey { article_key(text, language(code)) }

test "lists that are lettered differently agree by position" {
  (code, text) =
    each(("fr", "c)"), ("ru", "в)"), ("ar", "(ج)"), ("zh", "（三）"), ("es", "iii."), ("de", "3."))
  expect agree(places("en", "(c)"), places(code, text))
  expect not agree(places("en", "(b)"), places(code, text))
}

test "a letter that is also a Roman numeral has both readings" {
  readings = places("en", "2 bis (i)(c)(bb)(xiv)").map(place => place.readings)
  expect "{readings}" == "[[2], [1], [1, 9], [3, 100], [28], [14]]"
}

test "an article has the same key in every language" {
  expect key("fr", each("Article premier", "Art. 1er", "I")) == key("en", "1")
  expect key("zh", "第一百一十二条") == key("en", "Article CXII")
  expect key("ar", "المادة ٥٠") == key("en", "Article L")
  expect key("de", "Artikel 5a") == key("en", "Article 5 bis")
  expect key("ru", "Приложение В") == key("en", "Annex C")
  expect key("es", "Artículo 9. Firma y ratificación") == key("en", "Article 9. Signature")
}

test "different articles have different keys" {
  texts = [
    "Preamble", "Signatures", "Article 1", "Article 1 bis", "Article 1 ter", "Article 11",
    "Annex I",
  ]
  expect Set.of(texts.map(text => key("en", text))).size == texts.size
}
