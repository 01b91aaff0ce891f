import server/scenarios
import ./conventions { Conventions, Division }
import ./helpers {
  agree, agrees_in_words, example_conventions, few_words, few_words_file, left_in_words,
}
import ./main { expect_findings }

test "a spelled number after a division's name, or an ordinal before one, may cite it" {
  (english, french) = each(
    ("Part II", "la deuxième partie"),
    ("Part I", "la partie un"),
    ("article five", "l'article 5"),
    ("article twenty-one", "l'article XXI"),
    ("article five (5)", "l'article 5"),
    ("the second paragraph", "le paragraphe 2"),
    ("the second paragraph", "l'alinéa 2"),
    ("the second paragraph", "le deuxième alinéa"),
    ("paragraph 2", "le deuxième alinéa"),
    ("paragraph 5", "un cinquième paragraphe"),
    ("the second paragraph of article five", "l'article 5.2"),
    ("this article second paragraph", "le paragraphe 2"),
  )
  expect agrees_in_words(english, french)
}

test "it may still be an amount, or nothing if it's doubtful" {
  expect agrees_in_words("under this article two States", "2 États, selon cet article")
  expect agrees_in_words("under this article one State", "selon cet article")
  expect agrees_in_words("article five: five States", "5 États : article 5")
}

test "it cites no other division and no other number" {
  expect left_in_words("article five", "l'article 6") == `"five" [5] / "article 6"`
  (english, french) = each(
    ("Part III", "la deuxième partie"),
    ("article 2", "la deuxième partie"),
    ("Part II", "deux partie"),
    ("Part II and Part II", "la deuxième partie"),
    ("the second paragraph", "l'alinéa b)"),
    ("the second paragraph", "2 jours"),
    ("article five", "l'article 5 bis"),
    ("article five bis", "l'article 5"),
  )
  expect not agrees_in_words(english, french)
}

test "such a reference goes on as one in digits does" {
  (english, french) = each(
    ("article five bis", "article 5 bis"),
    ("article five (2)(a)", "article 5, paragraphe 2, alinéa a)"),
    ("article five to seven", "article 5, 6 et 7"),
    ("article five, six and seven", "article V à VII"),
    ("article first and second", "article I et II"),
    ("the first and the second paragraph", "paragraphe 1 et 2"),
    ("the first to third paragraph", "paragraphe 1 à 3"),
    ("article 5, second paragraph", "article 5, paragraphe 2"),
  )
  expect agrees_in_words(english, french)
  expect not agrees_in_words(
    each("article five and seven", "article five to eight"),
    "article 5 à 7",
  )
}

test "a doubtful word doesn't hide an amount that follows a reference" {
  english = each("article 5, one State may", "article 5 and the first article")
  expect not agrees_in_words(english, "article 5, 1 État peut")

  expect not agrees_in_words("article 5 and third States", "article 5 et 3 États")

  rules = Conventions { ..few_words("fr"), headings: conventions.phrases([("partie", "parties")]) }
  expect not agree("la Partie un mois avant", rules, "la Partie 1 mois avant", rules)
}

test "what's a reference without number words stays one, and has all of its number" {
  ordinals = conventions.phrases([("premier", u32(1)), ("vingt", u32(20))])
  (english, french) = (few_words("en"), Conventions { ..few_words("fr"), ordinals })
  expect not agree(each("this article", "1 day"), english, "article premier", french)
  expect agree("the first article", english, "article premier", french)
  expect agree("article 1 to 3", english, "article premier à trois", french)
  expect agree("article 21", english, "article vingt et un", french)
  expect not agree(each("article 20", "21 days"), english, "article vingt et un", french)
  expect agree("article 10, article 17", english, "ARTICLE DIX, Article Dix-sept", french)
}

test "the end of a reference's number isn't taken for all of it" {
  ordinals = conventions.phrases([("vingt et un", u32(21))])
  english = few_words("en")
  expect agree("article 21", english, "article vingt et un", Conventions {
    ..few_words("fr"),
    ordinals,
  })

  references = conventions.phrases([("附件", Division.article)])
  expect agree("article 23", english, "附件二十三", Conventions { ..few_words("zh"), references })
}

test "labels and references may be spelled" with scenarios {
  versions = [
    (
      "en.tsv",
      """
        Article Thirteen|1.|Part II applies.
        Article Twenty-One. Rights of third States|1.|The second paragraph of article five applies.
        Article Thirty|1.|No reservation may be made.
        """,
    ),
    (
      "fr.tsv",
      """
        Article 13|1.|La deuxième partie s'applique.
        Article 21. Droits des autres États|1.|Le deuxième alinéa de l'article 5 s'applique.
        Article trente et un|1.|Aucune réserve n'est admise.
        """,
    ),
  ]
  expect_findings(each(few_words_file, example_conventions), versions, """
    row 3: missing from fr (no such article)
      en Article Thirty, 1. (line 3): "No reservation may be made."
    row 4: missing from en (no such article)
      fr Article trente et un, 1. (line 3): "Aucune réserve n'est admise."

    """)
}
