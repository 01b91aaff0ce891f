import json
import unicode
import ./tokens { Phrases }
import ./helpers { example_conventions, few_words, language, without_number_words }

fn key(code: Str, text: Str) -> ArticleKey { keys_of([text], language(code))[0] }

test "an article has the same key in every language" {
  expect key("fr", each("Article premier", "Art. 1er", "I")) == key("en", "1")
  expect key("zh", "第一百一十二条") == key("en", "Article CXII")
  expect key("ar", "المادة ٥٠") == key("en", "Article L")
  expect key("de", "Artikel 5a") == key("en", "Article 5 bis")
  expect key("ru", "Приложение В") == key("en", "Annex C")
  expect key("es", "Artículo 9. Firma y ratificación") == key("en", "Article 9. Signature")
}

test "different articles have different keys" {
  texts = [
    "Preamble", "Signatures", "Article 1", "Article 1 bis", "Article 1 ter", "Article 11",
    "Annex I", "Part I", "1.1", "1(a)", "1.10", "Articles 1 and 1", "Article 1, Annex 2",
    "Annex 1, Article 2", "Annex I, Part A", "Annex I, Section A", "Annex I, Table 2",
    "Annex I, Table 3", "Article 1 Annex", "*", "Article",
  ]
  expect Set.of(texts.map(text => key("en", text))).size == texts.size
}

test "headings and spelled numbers are read by the conventions" {
  expect key("fr", "Article trois") == key("en", "Article Three")
  expect key("ar", "المادة الثانية عشرة") == key("en", "12")
  expect key("zh", "第二部分第五条") == key("en", "Part II, Article 5")
  expect key("fr", "Considérants") == key("en", "Recitals")
  expect key("es", "Artículos 5 y 6") == key("en", "Articles 5 and 6")
}

test "a title that's set off from the number is passed over" {
  (code, text) = each(
    ("en", "Article 1 Definitions"),
    ("en", "ARTICLE I - DEFINITIONS"),
    ("en", "1st Article: One Fund"),
    ("en", "Article One (Signatures)"),
    ("fr", "Article premier Définitions"),
    ("fr", "Article 1. L'Assemblée d'un État Partie"),
    ("ar", "المادة ١ - التعاريف"),
    ("zh", "第一条 一般义务"),
    ("zh", "第一条－范围"),
  )
  expect key(code, text) == :known([:number(1)])
}

test "a word that may be a part of the number leaves the label unread" {
  (code, text) = each(
    ("en", "Article Forty"),
    ("en", "Article One Hundred"),
    ("en", "Annex Forty"),
    ("en", "Schedule II"),
    ("en", "Article 5 undecies"),
    ("fr", "Article dix-sept"),
    ("ar", "المادة الثانية والعشرون"),
    ("ar", "المادة 5 مكررا ثانيا"),
    ("ru", "Статья 5¹"),
    ("zh", "第五条之二"),
    ("zh", "第一二条"),
    ("zh", "第一千条"),
  )
  expect keys_of([text], without_number_words(code))[0] is :unread(_)
}

test "an unread label matches only the same words" {
  expect key("en", "Testimonium") == key("de", "TESTIMONIUM")
  expect key("en", "Article Forty") != key("en", "Article Fifty")
}

test "every Roman numeral is its own article" {
  hundreds = ["", "C", "CC", "CCC"]
  tens = ["", "X", "XX", "XXX", "XL", "L", "LX", "LXX", "LXXX", "XC"]
  units = ["", "I", "II", "III", "IV", "V", "VI", "VII", "VIII", "IX"]
  rules = language("en")
  for number in 1..400 {
    label = "Article {hundreds[number / 100]}{tens[number / 10 % 10]}{units[number % 10]}"
    expect keys_of([label], rules) == [:known([:number(number)])]
  }
}

test "no numeral in all of Unicode is passed over" {
  rules = language("en")
  for range in (unicode.category_ranges("N") else panic("N is a category")).chunks(2) {
    for code in range[0]..=range[1] {
      numeral = Char.of(u32(code)) else panic("a numeral is a character")
      expect keys_of(["Annex {numeral}"], rules) != keys_of(["Annex"], rules)
    }
  }
}

test "any label can be read" (label: Text) { _ = key(each("fr", "zh"), label) }

test "a letter that's also a Roman numeral follows its series" {
  lettered = keys_of(["Annex A", "Annex H", "Annex I", "Part I"], language("en"))
  expect lettered == keys_of(["Annex 1", "Annex 8", "Annex 9", "Part 1"], language("en"))
}

test "a title counts if nothing else tells neighbors apart" {
  keys = keys_of(["5", "5 Undecies", "Annex I: Fish", "Annex I: Crabs", "5. Scope"], language("en"))
  expect keys.map(each => each is :unread(_)) == [false, true, true, true, false]
}

test "a version's usual word means article, if the conventions have no word for that" {
  rules = Conventions { ..language("en"), references: Phrases.new() }
  (first, second) = each(("Artykuł 1", "Artykuł 2"), ("第一条", "第二条"), ("1", "2"))
  expect keys_of(["Wstęp", first, second, "Załącznik 1"], rules)
    == [:unread("wstęp"), :known([:number(1)]), :known([:number(2)]), :unread("załącznik 1")]
  expect keys_of(["Rule 1", "Rule 2"], language("en")) == [:unread("rule 1"), :unread("rule 2")]
}

// Each of the example's words for a division.
fn division_words(code: Str) -> List<Text> {
  entries = json.decode<Map<Text, Names>>(example_conventions)
  entries[code].references.values().flat_map(words => words)
}

data Names { references: Map<Text, List<Text>> }

Names is json.Json

test "no division's name counts among a title's other words" {
  (code, label, word) = each(
    ("en", "Article 12", "Focal"),
    ("fr", "Article 12", "Focaux"),
    ("es", "Artículo 12", "Focales"),
    ("de", "Artikel 12", "Neue"),
    ("ru", "Статья 12", "Новые"),
    ("ar", "المادة 12", "تعديل"),
    ("zh", "第十二条", "最后"),
  )
  rules = language(code)
  for name in division_words(code) {
    for title in [
      "{word} {name}",
      "{name} {word}",
      "{word} {name} {word}",
      "{name} {name} {word}",
    ] {
      for text in ["{label}. {title}", "{label} - {title}", "{label} ({title})"] {
        expect (text, keys_of([text], rules)) == (text, [:known([:number(12)])])
      }
    }
  }
}

expect key("zh", each("第十二条 最后条款", "第十二条 条约的修正", "第十二条 条款"))
  == key("en", "12")

expect key("en", each("Annex I. Points of entry", "Annex I Points Of Entry"))
  == key("en", "Annex I")

test "a division that has a number, or is the whole title, tells labels apart" {
  (plain, fuller) = each(
    ("Article 1", "Article 1 (Annex)"),
    ("Article 1", "Article 1. Annexes"),
    ("Article 1. Scope", "Article 1 (Annex) Scope"),
    ("Article 1. Scope", "Article 1, Annex: Scope"),
    ("Article 1. Review of chapter 2", "Article 1. Review of annex 2"),
    ("Article 1. Review of paragraph (2)", "Article 1. Review of annex (2)"),
    ("Article 1. Chapter II reviewed", "Article 1. Annex II reviewed"),
    ("Protocol 1. Article 3", "Protocol 1. Annex. Article 3"),
  )
  expect key("en", plain) != key("en", fuller)
}

test "a level whose number is unknown isn't taken for a title" {
  text = each("Annex I. Article Forty", "Annex I, Chapter Forty", "Article 1, Annex Forty")
  expect keys_of([text], without_number_words("en"))[0] is :unread(_)
  expect key("en", text.replace("Forty", "Umpteen")) is :unread(_)
  expect key("en", text) == key("en", text.replace("Forty", "40"))
}

test "the Parties aren't a part of the treaty" {
  expect key("en", "Article 2. Parties") == key("fr", each("Article 2. Parties", "Article 2"))
  expect key("en", "Article 2. Parties") == key("es", "Artículo 2. Partes")
  expect key("en", "Parties") == key("fr", "Parties")
  expect key("en", "Part XI, Article 2") == key("fr", "Partie XI, article 2")
}

fn spelled_key(code: Str, text: Str) -> ArticleKey { keys_of([text], few_words(code))[0] }

test "a label reads its own language's number words" {
  (code, text, digits) = each(
    ("en", "Article Thirteen", "Article 13"),
    ("en", "ARTICLE ONE HUNDRED AND TWENTY-ONE", "121"),
    ("en", "Article One bis", "1 bis"),
    ("en", "Twenty-first Article", "21"),
    ("en", "Part Two, Article Forty", "Part II, Article 40"),
    ("en", "Article Five and Six", "Article 5 and 6"),
    ("fr", "Article Dix", "10"),
    ("fr", "Article trente et un", "31"),
    ("fr", "Deuxième partie", "Part II"),
    ("de", "Artikel Fünfundzwanzig", "25"),
  )
  expect spelled_key(code, text) is :known(_)
  expect spelled_key(code, text) == key("en", digits)
}

test "number words don't count in a title" {
  (text, plain) = each(
    ("Article Twenty-One. Rights of third States", "21"),
    ("Article Twenty. One Fund", "20"),
    ("Article Twenty - Two Chambers", "20"),
    ("Article 20 Two Chambers", "20"),
    ("Article 20 (Third States)", "20"),
    ("Article 20. Review of Part Two and three others", "20"),
    ("Article 20. Rule 5 and three others", "20. Rule 5"),
    ("Part: Third States", "Part"),
  )
  expect spelled_key("en", text) == key("en", plain)
}

test "a label whose number may not have been read whole isn't understood" {
  text = each(
    "Article Twenty-Umpth",
    "Article Twenty Umpteen",
    "Article Hundred and Nineteen",
    "Article Two Five",
    "Article Twenty–One",
    "Article Twenty  One",
    "Article One Third",
    "Article Million",
    "Third States",
  )
  expect spelled_key("en", text) is :unread(_)
}

test "the usual word for an article may come before a spelled number" {
  rules = Conventions { ..few_words("en"), references: Phrases.new() }
  expect keys_of(["Rule One", "Rule Two"], rules) == [:known([:number(1)]), :known([:number(2)])]
}

expect key("es", each("2.ª Parte", "Parte 2ª")) == key("en", "Part II")
