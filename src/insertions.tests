import server/scenarios
import ./helpers {
  agrees_with_english, example_conventions, found, found_by, language, no_words_file,
}
import ./main { expect_findings }

test "references to different inserted provisions are reported" with scenarios {
  versions = [
    (
      "en.tsv",
      """
        Article 1|1.|Article 5(1a) applies.
        Article 2|1.|Subject to article 5-bis.
        Article 3|1.|Subject to paragraph 1(a) bis.
        Article 4|1.|Subject to article 7(2a)(b).
        """,
    ),
    (
      "fr.tsv",
      """
        Article 1|1.|L'article 5(1 ter) s'applique.
        Article 2|1.|Sous réserve de l'article 5-ter.
        Article 3|1.|Sous réserve du paragraphe 1 a).
        Article 4|1.|Sous réserve de l'article 7(2a)(c).
        """,
    ),
  ]
  expect_findings(each(no_words_file, example_conventions), versions, """
    row 1: cross-references differ
      en Article 1, 1. (line 1): "Article 5(1a)" [paragraph 1+1]
      fr Article 1, 1. (line 1): "article 5(1 ter)" [paragraph 1+2]
    row 2: cross-references differ
      en Article 2, 1. (line 2): "article 5-bis" [article 5+1]
      fr Article 2, 1. (line 2): "article 5-ter" [article 5+2]
    row 3: cross-references differ
      en Article 3, 1. (line 3): "paragraph 1(a) bis" [item 1+1]
      fr Article 3, 1. (line 3): "paragraphe 1 a)" [item 1]
    row 4: cross-references differ
      en Article 4, 1. (line 4): "article 7(2a)(b)" [item 2]
      fr Article 4, 1. (line 4): "article 7(2a)(c)" [item 3]

    """)
}

test "an inserted provision is the same however it's written" with scenarios {
  versions = [
    (
      "en.tsv",
      """
        Article 1|1.|Article 5(1a) applies.
        Article 2|1.|Subject to article 5-bis.
        Article 3|1.|Subject to paragraph 1(a) to (c).
        Article 4|1.|Subject to article 7(2a)(b).
        """,
    ),
    (
      "fr.tsv",
      """
        Article 1|1.|L'article 5, paragraphe 1 bis, s'applique.
        Article 2|1.|Sous réserve de l'article 5 bis.
        Article 3|1.|Sous réserve du paragraphe 1 a) à c).
        Article 4|1.|Sous réserve de l'article 7, paragraphe 2 bis, alinéa b).
        """,
    ),
    (
      "de.tsv",
      """
        Artikel 1|1.|Artikel 5 Absatz 1a gilt.
        Artikel 2|1.|Vorbehaltlich Artikel 5a.
        Artikel 3|1.|Vorbehaltlich Absatz 1 a) bis c).
        Artikel 4|1.|Vorbehaltlich Artikel 7 Absatz 2a Buchstabe b.
        """,
    ),
  ]
  expect_findings(each(no_words_file, example_conventions), versions, "")
}

// Where a level may have an insertion. # is the level's number or letter, and + is the insertion.
table Slot    | pattern: Str {
  none_at_all | "(#)"
  inside      | "(#+)"
  inside_word | "(# +)"
  hyphenated  | "(#-+)"
  after       | "(#) +"
  closed_up   | "(#)+"
  after_dash  | "(#)-+"
}

type Inserted = Int where 1 <= it <= 9
data Insertion { slot: Slot, inserted: Inserted }

fn insertion_word(position: Inserted) -> Text {
  "bis ter quater quinquies sexies septies octies nonies decies".words().list()[position - 1]
}

// A level as it's written, and what its insertion adds to its figure.
fn Insertion.written(self, place: Str) -> (Text, Text) {
  is_letter = @slot == :inside and place[0].is_digit()
  insertion = if is_letter {
    copy "abcdefghi"[@inserted - 1..@inserted]
  } else {
    insertion_word(@inserted)
  }

  slot = if @slot == :inside and not is_letter { Slot.inside_word } else { @slot }
  text = slot.pattern.replace("#", place).replace("+", insertion)
  (text, if slot == :none_at_all { "" } else { "+{@inserted}" })
}

table Ending | text: Str {
  nothing    | ""
  stop       | "."
  word       | " applies"
  comma      | ", where"
  bracket    | ")"
}

test "each level keeps its insertion, wherever that's written" (
  article: Inserted?,
  levels: [Insertion; 2],
  ending: Ending,
) {
  first = if article is some(position) {
    ("5-{insertion_word(position)}", "+{position}")
  } else {
    ("5", "")
  }

  (second, third) = (levels[0].written("3"), levels[1].written("b"))
  wanted = ["article 5{first.1}", "paragraph 3{second.1}", "item 2{third.1}"]
  rules = language("en")
  for depth in 1..=3 {
    cited_text = [first.0, second.0, third.0][..depth].join("")
    for (start, others) in [("article ", ""), ("articles 4 and ", "article 4, ")] {
      text = "{start}{cited_text}{ending.text}"
      expect (text, found_by(rules, text)) == (text, others + wanted[..depth].sorted().join(", "))
    }
  }
}

test "an insertion counts in any reference's brackets, and after any of its levels" {
  expect found("en", each("paragraph (1a)", "paragraph (1 A)", "paragraph(1 a)", "paragraph 1-bis"))
    == "paragraph 1+1"
  expect found("fr", each("paragraphe 1 a) bis", "paragraphe 1.a) bis", "paragraphe 1 a-bis)"))
    == "item 1+1, paragraph 1"
  expect found("en", each("Article XX:1 bis", "Article XX(1a)")) == "article 20, paragraph 1+1"
  expect found("en", "Annex II-ter") == "annex 2+2"
  expect found("en", "article 5a-ter(1a) bis") == "article 5+1+2, paragraph 1+1+1"
  expect found("en", "article 5(1a) to (1c)") == "article 5, paragraph 1+1, paragraph 1+3"
  expect found("zh", "第5条第(1a)款") == "article 5, paragraph 1+1"
  expect found("en", "article 5(1ab)") == "article 5, paragraph 1+1+2"
  expect found("en", each("article 5 (10 m)", "article 5 (10km)", "article 5(10th)"))
    == "10, article 5"
}

test "(i) may be a letter, but only with the same insertion" {
  expect agrees_with_english("paragraph 1(i) bis", "ru", "пункт 1 и) bis")
  expect not agrees_with_english("paragraph 1(i) bis", "ru", each("пункт 1 и) ter", "пункт 1 и)"))
}

test "a letter that has an insertion is never just a word" {
  (code, text) = each(("es", "apartado a-bis"), ("fr", "la partie a) bis"))
  expect not agrees_with_english("nothing", code, text)
}

test "German's bis is an insertion only where it can't lead on" {
  expect found(
    "de",
    each("Artikel 5(1 bis)", "Artikel 5(1) bis", "Artikel 5(1) bis, der", "Artikel 5(1)-bis gilt"),
  ) == "article 5, paragraph 1+1"
  expect found("de", "Artikel 5(1) bis (a)") == "article 5, item 1, paragraph 1+1"
  expect found("de", "Absatz 1 a) bis und b)") == "item 1+1, item 2, paragraph 1"
  expect found("de", "Artikel 5-bis bis 7") == "article 5+1, article 7"
  expect found("de", each("Absatz 1 a) bis c)", "Absatz 1 a) bis Buchstabe c"))
    == "item 1, item 3, paragraph 1"
  expect found("de", "Absatz 1 a) bis zum 1. Mai") == "--05-01, item 1, paragraph 1"
}

test "bis may be a range word, and letters in brackets may be a unit" with scenarios {
  versions = [
    (
      "en.tsv",
      """
        Article 1|1.|Subject to paragraph 1(a) bis.
        Article 2|1.|Paragraph 1(a) applies until 1 May 2027.
        Article 3|1.|Subject to article 5(1ab).
        Article 4|1.|Subject to article 5 (10 m).
        """,
    ),
    (
      "de.tsv",
      """
        Artikel 1|1.|Vorbehaltlich Absatz 1 a) bis.
        Artikel 2|1.|Es gilt Absatz 1 a) bis zum 1. Mai 2027.
        Artikel 3|1.|Vorbehaltlich Artikel 5(1a).
        Artikel 4|1.|Vorbehaltlich Artikel 5 (10 Meter).
        """,
    ),
  ]
  expect_findings(no_words_file, versions, """
    row 3: cross-references differ
      en Article 3, 1. (line 3): "article 5(1ab)" [paragraph 1+1+2]
      de Artikel 3, 1. (line 3): "Artikel 5(1a)" [paragraph 1+1]

    """)
}
