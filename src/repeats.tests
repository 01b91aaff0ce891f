import ./helpers { agrees_in_words, left_in_words }

test "a spelled number and its digits count once if either follows the other in brackets" {
  (english, french) = each(
    ("thirty (30) days", "30 jours"),
    ("30 (thirty) days", "trente jours"),
    ("thirty [30] days", "30 (trente) jours"),
    ("the thirtieth (30th) day", "le 30e (trentième) jour"),
    ("two-thirds (2/3)", "2/3 (deux tiers)"),
    ("1,500 (one thousand five hundred)", "mil cinq cent (1 500)"),
    ("2 million (two million)", "deux (2) millions"),
    ("one hundred (100) and two hundred (200)", "100 ou 200"),
  )
  expect agrees_in_words(english, french)
}

test "that's a spelled number, and never doubtful" {
  expect left_in_words("thirty (30)", "60 (soixante)")
    == `"thirty (30)" [30] / "60 (soixante)" [60]`
  expect left_in_words("one (1) year", "l'année") == `"one (1)" [1] / `
  expect agrees_in_words(each("one (1) year", "1 (one) year"), each("un an", "1 an"))
}

test "both count if they differ, or aren't a repeat" {
  expect left_in_words("thirty (60) days", "trente jours") == `"60" / `
  english = each(
    "thirty days (30)",
    "thirty (30 days)",
    "thirty (30",
    "thirty (thirty)",
    "30 (30)",
    "thirty, 30",
    "thirty (30m)",
  )
  expect agrees_in_words(english, "30 ou 30")
}

test "a part of a number isn't repeated" {
  expect agrees_in_words("1,500 (five hundred), -5 (five)", "1 500, 500, -5, 5")
}

test "a date or a cross-reference stays one when its number is repeated" {
  expect agrees_in_words("article 5 (five), by May 30 (thirty), 1995", "article 5, le 30 mai 1995")
  expect agrees_in_words("article 5, 30 (thirty) days later", "trente jours après l'article 5")
  expect not agrees_in_words("article 5 (six)", "article 5")
}
