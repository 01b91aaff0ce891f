import ./conventions
import ./helpers { agree, agrees_in_words, few_words, few_words_file, left_in_words }

test "a joiner may separate two numbers that the other version has" {
  (english, french) = each(
    ("between one hundred and two hundred", "de 100 à 200"),
    ("between one hundred and five", "de cent à cinq"),
    ("between two hundred and three thousand", "de 200 à 3 000"),
    ("between one thousand and one hundred and fifty", "de 1 100 à 50"),
    ("between one thousand and one hundred and fifty", "de 1 000 à 150"),
    ("twenty and one half", "vingt et la moitié"),
    ("20, 1", "vingt et un"),
    ("21, 20, 1", "vingt et un, vingt et un"),
  )
  expect agrees_in_words(english, french)
}

test "it doesn't if the other version lacks either, or has one as a doubtful word" {
  english = each("twenty", "1", "twenty or one", "20, and the first", "one or twenty; one")
  expect left_in_words(english, "vingt et un").ends_with(` / "vingt et un" [21]`)
  expect not agrees_in_words("21, 20, 1", "vingt et un")
  expect not agrees_in_words("20, 1", "vingt et un, vingt et un")
  expect not agrees_in_words("twenty, one, 1 May", "vingt et un, 1 mai")
}

test "nor does it inside a word, or between hyphens" {
  expect agree("5 to 20", few_words("en"), "zwischen fünf und zwanzig", few_words("de"))
  expect not agree("5 to 20", few_words("en"), "fünfundzwanzig", few_words("de"))
  expect not agrees_in_words("20, 1", "vingt-et-un")
}

test "a fraction word is an ordinal after all if the other version has that" {
  expect agrees_in_words(each("a fifth member", "a 5th member", "one fifth"), "un cinquième membre")
  expect agrees_in_words("two fifth members", "deux membres, chacun le 5e")
  expect agrees_in_words("one third party", "une troisième partie")
  expect agrees_in_words("one fifth, and a fifth member", "un cinquième, et un cinquième membre")
}

test "it stays a fraction against any other number" {
  english = each("five members", "5 members", "5%", "a fourth member", "a member")
  expect left_in_words(english, "un cinquième").ends_with(` / "un cinquième" [1/5]`)
  expect left_in_words("two fifth", "le cinquième") == `"two" [2] / `
}

test "a lone month still agrees with the very same word, if that's a number there" {
  english = conventions.parse(few_words_file.replace(`"September"`, `"September", "Sept"`))["en"]
  expect agree("at Sept-Îles", english, "à Sept-Îles", few_words("fr"))
  french = each("Sept-Îles, Sept navires", "Sept navires en septembre", "sept navires")
  expect not agree("Sept", english, french, few_words("fr"))
}
