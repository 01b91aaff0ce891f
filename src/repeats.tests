import server/scenarios
import ./helpers { agrees_in_words, example_conventions, few_words_file, left_in_words }
import ./main { expect_findings }

test "a spelled number and its digits count once if either follows the other in brackets" {
  (english, french) = each(
    ("thirty (30) days", "30 jours"),
    ("30 (thirty) days", "trente jours"),
    ("thirty [30] days", "30 (trente) jours"),
    ("the thirtieth (30th) day", "le 30e (trentième) jour"),
    ("two-thirds (2/3)", "2/3 (deux tiers)"),
    ("1,500 (one thousand five hundred)", "mil cinq cent (1 500)"),
    ("2 million (two million)", "deux (2) millions"),
    ("one hundred (100) and two hundred (200)", "100 ou 200"),
  )
  expect agrees_in_words(english, french)
}

test "that's a spelled number, and never doubtful" {
  expect left_in_words("thirty (30)", "60 (soixante)")
    == `"thirty (30)" [30] / "60 (soixante)" [60]`
  expect left_in_words("one (1) year", "l'année") == `"one (1)" [1] / `
  expect agrees_in_words(each("one (1) year", "1 (one) year"), each("un an", "1 an"))
}

test "both count if they differ, or aren't a repeat" {
  expect left_in_words("thirty (60) days", "trente jours") == `"60" / `
  english = each(
    "thirty days (30)",
    "thirty (30 days)",
    "thirty (30",
    "thirty (thirty)",
    "30 (30)",
    "thirty, 30",
    "thirty (30m)",
  )
  expect agrees_in_words(english, "30 ou 30")
}

test "a part of a number isn't repeated" {
  expect agrees_in_words("1,500 (five hundred), -5 (five)", "1 500, 500, -5, 5")
}

test "a date or a cross-reference stays one when its number is repeated" {
  expect agrees_in_words("article 5 (five), by May 30 (thirty), 1995", "article 5, le 30 mai 1995")
  expect agrees_in_words("article 5, 30 (thirty) days later", "trente jours après l'article 5")
  expect not agrees_in_words("article 5 (six)", "article 5")
}

test "repeats count once, and dates may be spelled" with scenarios {
  versions = [
    (
      "en.tsv",
      """
        Article 1|1.|Replies are due in thirty (30) days.
        Article 2|1.|Appeals are due in thirty (30) days.
        Article 3|1.|Fees are due in thirty (60) days.
        Article 4|1.|It applies from 1 January 1995.
        Article 5|1.|It met from 3 to 12 June 1992.
        Article 6|1.|Done this tenth day of December 1982.
        """,
    ),
    (
      "fr.tsv",
      """
        Article 1|1.|Les réponses sont dues sous trente jours.
        Article 2|1.|Les recours sont dus sous 60 (soixante) jours.
        Article 3|1.|Les droits sont dus sous trente jours.
        Article 4|1.|Elle s'applique dès le premier janvier 1995.
        Article 5|1.|Elle a siégé du trois au douze juin 1992.
        Article 6|1.|Fait le douze décembre 1982.
        """,
    ),
  ]
  expect_findings(each(few_words_file, example_conventions), versions, """
    row 2: figures differ
      en Article 2, 1. (line 2): "thirty (30)" [30]
      fr Article 2, 1. (line 2): "60 (soixante)" [60]
    row 3: figures differ
      en Article 3, 1. (line 3): "60"
      fr Article 3, 1. (line 3): no counterpart
    row 6: dates differ
      en Article 6, 1. (line 6): "tenth day of December 1982" [1982-12-10]
      fr Article 6, 1. (line 6): "douze décembre 1982" [1982-12-12]

    """)
}
