import server/scenarios
import ./article_keys
import ./helpers { agrees_with_english, example_conventions, find, found, language, no_words_file }
import ./main { expect_findings }

fn places(code: Str, text: Str) -> List<Place> { paragraph_places(text, language(code)) }

test "lists that are lettered differently agree by position" {
  (code, text) =
    each(("fr", "c)"), ("ru", "в)"), ("ar", "(ج)"), ("zh", "（三）"), ("es", "iii."), ("de", "3."))
  expect agree(places("en", "(c)"), places(code, text))
  expect not agree(places("en", "(b)"), places(code, text))
}

test "a letter that is also a Roman numeral has both readings" {
  readings = places("en", "2 bis (i)(c)(bb)(xiv)").map(place => place.readings)
  expect "{readings}" == "[[2], [1], [1, 9], [3, 100], [28], [14]]"
}

test "a Spanish ordinal is its plain number" with scenarios {
  versions = [
    (
      "en.tsv",
      """
        Article 1|1.|The quota is 500 tonnes.
        Article 2|1.|Subject to articles 5 to 7.
        Article 2|2.|Article 5, paragraph 2, and part 2 apply.
        Article 3|1.|Subject to article 4.
        """,
    ),
    (
      "es.tsv",
      """
        Artículo 1.º|1.º|La cuota es de 600 toneladas.
        Artículo 2º|1º|Con sujeción a los artículos 5.º a 7.º del Tratado.
        Artículo 2º|2º|Se aplican el párrafo 2º del artículo 5º y la parte 2.ª del Tratado.
        Artículo 3.º|1.º|Con sujeción al artículo 3.º del Tratado.
        """,
    ),
  ]
  expect_findings(each(no_words_file, example_conventions), versions, """
    row 1: figures differ
      en Article 1, 1. (line 1): "500"
      es Artículo 1.º, 1.º (line 1): "600"
    row 4: cross-references differ
      en Article 3, 1. (line 4): "article 4"
      es Artículo 3.º, 1.º (line 4): "artículo 3.º" [article 3]

    """)
}

test "a plain o or a after digits is still a letter, and a degree is no ordinal" {
  expect found("es", "artículo 5o y artículo 6.a)") == "article 5+15, article 6, item 1"
  expect agrees_with_english("article 5, 25 °C", "es", "artículo 5, 25ºC")
}

table Sign   | text: Str {
  masculine  | "º"
  feminine   | "ª"
  with_point | ".º"
  both       | ".ª"
  unsigned   | ""
}

// Writes a number for each #, counting up from `first`, with each of these signs in turn.
fn with_numbers(pattern: Str, first: Int, signs: [Sign]) -> Text {
  parts = pattern.split('#').list()
  var text = copy parts[0]
  for at, part in parts[1..] { text.add("{first + 2 * at}{signs[at].text}{part}") }
  text
}

fn figures_in(text: Str, rules: Conventions) -> List<Text> {
  find(text, rules).map(each => "{each.figure.describe()} {each.role is :range_end(_)}")
}

test "º and ª change no label and no cross-reference" (first: u8, signs: [Sign; 3]) {
  (rules, plain) = (language("es"), [Sign.unsigned; 3])
  for pattern in [
    "#",
    "Artículo #",
    "Artículo #.- Objeto",
    "Artículo # Objeto",
    "Artículo # bis",
    "Artículo #bis",
    "Artículos # y #",
    "Artículos # o #",
    "Parte #, Sección #, Artículo #",
    "Artículo #. Anexo #",
  ] {
    (text, wanted) = (with_numbers(pattern, first, signs), with_numbers(pattern, first, plain))
    expect (text, article_keys.keys_of([text], rules))
      == (text, article_keys.keys_of([wanted], rules))
  }

  for pattern in ["#", "#.", "(#)", "#)", "# bis", "# a)", "#a", "#.#", "Párrafo #"] {
    (text, wanted) = (with_numbers(pattern, first, signs), with_numbers(pattern, first, plain))
    expect (text, paragraph_places(text, rules)) == (text, paragraph_places(wanted, rules))
  }

  for pattern in [
    "artículo #",
    "la parte # del Tratado",
    "artículos #, # y #",
    "artículos # o #",
    "artículos # a #",
    "artículos #-#",
    "del artículo # al artículo #",
    "artículo # bis",
    "artículo #-ter",
    "artículo #(#)",
    "artículo # a)",
    "artículo #, párrafo #, apartado #",
    "artículo 5.# b)",
    "artículo 5.2.#",
    "artículo #. El plazo",
    "artículo # y 1º de mayo",
  ] {
    (text, wanted) =
      (with_numbers(pattern, first % 90, signs), with_numbers(pattern, first % 90, plain))
    expect (text, figures_in(text, rules)) == (text, figures_in(wanted, rules))
  }
}
