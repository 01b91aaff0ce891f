import server/scenarios
import ./helpers {
  agree, agrees_with_english, found, found_by, language, left_with_english, no_words_file,
}
import ./main { expect_findings }

test "a cross-reference has the same targets in every language" {
  (code, wording) = each(
    ("en", "(see Article 5(2)(c))"),
    ("en", "article 5, paragraph 2 (c)"),
    ("en", "paragraph (c) of article V(2)"),
    ("fr", "à l'alinéa c) du paragraphe 2 de l’article 5"),
    ("es", "el párrafo 2 c) del artículo 5"),
    ("de", "Art. 5 Absatz 2 Buchstabe c"),
    ("ru", "подпункте «в» пункта 2 статьи 5"),
    ("ar", "الفقرة ٢ (ج) من المادة ٥"),
    ("zh", "依照第五条第2款(c)项"),
  )
  expect found(code, wording) == "article 5, item 3, paragraph 2"
}

test "a language may put the number first" {
  rules = Conventions { ..language("en"), number_first: true }
  expect found_by(rules, "5. article (2) paragraph c) point") == "article 5, item 3, paragraph 2"
}

test "lists, ranges and insertions" {
  expect found("en", "articles 5(1) and (2), 6, and 7")
    == "article 5, article 6, article 7, paragraph 1, paragraph 2"
  expect found("de", each("Artikel 5 bis 9", "Artikel 5–9")) == "article 5, article 9"
  expect found("zh", "第五和第九条") == "article 5, article 9"
  expect found("es", each("artículo 5 bis", "(artículo 5a)")) == "article 5+1"
  expect found("es", "artículo 5 b) y a los Estados") == "article 5, item 2"
  expect found("en", "Annexes I and II") == "annex 1, annex 2"
}

test "a list goes on after a spelled number, a long dash or a Chinese item" {
  expect found("fr", "articles premier à 5") == "article 1, article 5"
  expect found("ru", "статьи 5—9") == "article 5, article 9"
  expect found("ru", "в статье 5 — 9 дней") == "9, article 5"
  expect found("zh", each("第2款(a)和(c)项", "第2款(a)项至(c)项")) == "item 1, item 3, paragraph 2"
}

test "a letter or a level may be joined to its number in several ways" {
  expect found(
    "en",
    each(
      "Annex 2a",
      "Annex 2A",
      "Annex 2-A",
      "Annex IIA",
      "Annex II.A",
      "Annex II A",
      "Annex IIbis",
    ),
  ) == "annex 2+1"
  expect found("es", "artículos 5.1.a) y 5.10") == "article 5.1, article 5.10, item 1"
  expect found("en", "Article XX:1(a)") == "article 20, item 1, paragraph 1"
  expect found("en", each("Annex II. A State", "(see Annex II) A State", "Annex II\n\nA State"))
    == "annex 2"
}

test "words, amounts and dates after a division's name aren't its targets" {
  expect found("en", "under this article a State may") == ""
  expect found("zh", "本条一般适用") == ""
  expect found("fr", "du présent article 1 500 tonnes") == "1500"
  expect found("en", "article 5, 1,500 tonnes") == "1500, article 5"
  expect found("en", "article 5, 1 May 2027") == "2027-05-01, article 5"
  expect found("en", "article 5 (30 days)") == "30, article 5"
}

test "the start of a longer word is never cited" {
  before =
    each("alinéa", "alinéa a et", "alinéa a),", "annexe", "annexe I,", "article 5", "article 5.2")
  starts = "abcdefghijklmnopqrstuvwxyz".char_list().map(letter => "{letter}") + ["ci", "mi", "dix"]
  words = starts.flat_map(start => {
    ["{start}'un", "{start.upper_ascii()}’État", "{start}-dessus", "{start}‑après"]
  })

  rules = language("fr")
  expect words.filter(word => found_by(rules, "{before} {word}") != found_by(rules, before)) == []
}

expect found("en", "points a-c") == "item 1, item 3"
expect found("en", "Annex I's Annex I-listed") == "annex 1, annex 1"

// Ways in which treaties cite. Each # is a number, % a Roman numeral, and @ and & are letters.
const citations: List<Text> = [
  "#", "#@", "#&", "# &", "#-&", "#.&", "#(#)", "#(#)(@)", "# @)", "#.@)", "#.#", "#.#(@)",
  "#.# @)", "#.#@", "#.#.@)", "#.#.#(@)", "#.#(@)(@)", "#.#(@) and (@)", "#:#(@)", "%", "%@", "%&",
  "% &", "%.&", "%.#(@)", "%:#", "%:#(@)", "%(@)", "&",
]

fn cited(pattern: Str, changed: Int?) -> Text {
  var text = ""
  for at, char in pattern.char_list() {
    (usual, other) = match char {
      '#' => ("1", "10")
      '%' => ("II", "IV")
      '@' => ("a", "b")
      '&' => ("A", "B")
      else => ("{char}", "{char}")
    }

    text.add(if at == changed { other } else { usual })
  }

  text
}

test "no changed level of a cross-reference goes unnoticed, alone or in a list" {
  rules = language("en")
  last = each(citations)
  lists = citations.filter(first => first[0] == last[0]).map(first => "Annexes {first} and {last}")
  for pattern in ["Annex {last}"] + lists {
    usual = found_by(rules, cited(pattern, changed: none))
    levels = List.filled_by(pattern.size, at => at).filter(at => "#%@&".has(pattern[at]))
    expect levels.map(at => cited(pattern, at)).filter(text => found_by(rules, text) == usual) == []
  }
}

test "a dotted cross-reference isn't a decimal" {
  expect left_with_english("Article 9.10", "fr", "article 9.1")
    == `"9.10" [article 9.10] / "9.1" [article 9.1]`
  expect agrees_with_english("Article 9.10", "fr", "paragraphe 10 de l'article 9")
  expect agrees_with_english("Article 9.10(a)", "fr", "alinéa a) du paragraphe 10 de l'article 9")
  expect agrees_with_english("article 5, 2.50 (a) and 6", "fr", "article 5, 2,5 (a) et 6")
}

test "a Roman numeral isn't taken for a letter outside a list" {
  (english, french, left) = each(
    ("Annex I", "annexe IX", `"Annex I" [annex 1] / "annexe IX" [annex 9]`),
    ("Annex II", "annexe 35", `"Annex II" [annex 2] / "annexe 35" [annex 35]`),
    ("Annex C", "annexe 100", `"Annex C" [annex 3] / "annexe 100" [annex 100]`),
    ("article V", "article XXII", `"article V" [article 5] / "article XXII" [article 22]`),
    ("article XX", "article L", `"article XX" [article 20] / "article L" [article 50]`),
    ("article L", "article 12", `"article L" [article 50] / "article 12"`),
    ("article 5i", "article 5 bis", `"article 5i" [article 5+9] / "article 5 bis" [article 5+1]`),
    ("point (c)", "point 100", `"point (c)" [item 3] / "point 100" [item 100]`),
  )
  expect left_with_english(english, "fr", french) == left
  expect agrees_with_english("articles XX and L, Annex C", "fr", "articles 20 et 50, annexe 3")
}

test "a Roman numeral may be typed as one character" {
  expect left_with_english("Annex Ⅱ", "fr", "annexe Ⅲ")
    == `"Annex Ⅱ" [annex 2] / "annexe Ⅲ" [annex 3]`
  expect agrees_with_english("Annex XIII", "fr", "annexe ⅩⅢ")
}

test "a cross-reference is compared to its end" {
  (english, french) = each(
    ("Article 5.2(a)", "article 5.2 b)"),
    ("Articles 5.1 and 5.10", "articles 5.1 et 5.1"),
    ("Article XX:1(a)", "article XX:1 b)"),
    ("Annex 1A", "annexe 1B"),
    ("Annex IA", "annexe IB"),
    ("Annex I.A", "annexe I.B"),
    ("Annex II B", "annexe II A"),
    ("article 5A", "article 5"),
  )
  expect not agrees_with_english(english, "fr", french)
}

test "the start of a French word isn't a cross-reference" {
  (english, french) = each(
    ("this subparagraph applies", "le présent alinéa s'applique"),
    ("the port of entry", "le point d’entrée"),
    ("the subparagraph above", "l'alinéa ci-dessus"),
    ("subparagraph a and the State", "l'alinéa a et l'État"),
  )
  expect agrees_with_english(english, "fr", french)
}

test "the example's conventions compare parts" {
  expect left_with_english("under Part XI", "fr", "selon la partie XII")
    == `"Part XI" [part 11] / "partie XII" [part 12]`
}

test "parts and sections are compared in each of the example's languages" {
  (code, eleventh, twelfth, both, second) = each(
    ("en", "part XI", "part XII", "Parts XI to XII", "Section 2"),
    ("fr", "la Partie XI", "la partie XII", "les parties XI à XII", "la section 2"),
    ("es", "la Parte XI", "la parte XII", "las Partes XI a XII", "la sección 2"),
    ("de", "Teil XI", "des Teiles XII", "Teile XI bis XII", "Abschnitt 2"),
    ("ru", "в части XI", "частью XII", "части XI–XII", "в разделе 2"),
    ("ar", "الجزء الحادي عشر", "للجزء الثاني عشر", "الأجزاء 11 إلى 12", "الفرع 2"),
    ("zh", "第十一部分", "第十二部分", "第十一至十二部分", "第2节"),
  )
  english = ["Part XI", "Part XII", "Parts XI and XII", "section II", "Part II", "2 days", "none"]
  (english_rules, rules) = (language("en"), language(code))
  for at, text in [eleventh, twelfth, both, second] {
    expect english.filter(each => agree(each, english_rules, text, rules)) == [english[at]]
  }
}

test "a Party isn't a part" {
  (english, french) = each(
    ("the other Parties 30 days before", "aux autres Parties 30 jours avant"),
    ("the Party 30 to 60 days before", "la partie 30 à 60 jours avant"),
    ("if a Party (a) signs or (b) accedes", "si une Partie a) signe ou b) adhère"),
  )
  expect agrees_with_english(english, "fr", french)
  expect not agrees_with_english("part 5 in 6 days", "fr", "partie 6 en 5 jours")
}

test "a language may put a reference's number first, or a date's month" with scenarios {
  american = no_words_file.replace(`"en": {`, `"en": {"date_order": "month_first",`)
  versions = [
    (
      "en.tsv",
      """
        Article 1|1.|Article 5 applies from 5/1/2027.
        Article 2|1.|Article 6 applies from 1/5/2027.
        """,
    ),
    (
      "hu.tsv",
      """
        1. cikk|1.|Az 5. cikk hatályos: 2027. május 1.
        2. cikk|1.|A 7. cikk hatályos: 2027. május 1.
        """,
    ),
  ]
  expect_findings(american, versions, """
    row 2: dates differ
      en Article 2, 1. (line 2): "1/5/2027" [2027-01-05]
      hu 2. cikk, 1. (line 2): "2027. május 1" [2027-05-01]
    row 2: cross-references differ
      en Article 2, 1. (line 2): "Article 6" [article 6]
      hu 2. cikk, 1. (line 2): "7. cikk" [article 7]

    """)
}
