import server/scenarios
import ./conventions { Conventions }
import ./helpers {
  agree, agrees_with_english, language, left_over, left_with_english, no_words_file,
}
import ./main { expect_findings }

test "marks and the order of clauses don't matter" {
  expect agrees_with_english("1,500.50 by 5 May", "fr", "avant le 5 mai, 1 500,5")
}

test "the words before an amount don't make its marks matter" {
  (english, french) = each(
    ("in May", "en mai"),
    ("under this article", "au présent article"),
    ("article 5,", "article 5,"),
    ("articles 5 and", "articles 5 et"),
    ("on 1 May 2027", "le 1er mai 2027"),
    ("at -", "à -"),
  )
  ours = each("1500", "1,500", "1500.00")
  theirs = each("1500", "1 500", "1.500,0")
  expect agrees_with_english("{english} {ours} tonnes", "fr", "{french} {theirs} tonnes")
}

test "marks don't matter in an amount that looks like a year, a day or an article" {
  expect agrees_with_english("in May 2000 tonnes", "fr", "en mai 2 000 tonnes")
  expect agrees_with_english("by 31 May, 2000 tonnes", "fr", "au 31 mai, 2 000 tonnes")
  expect agrees_with_english("in May 20 tonnes", "fr", "en mai 20,0 tonnes")
  expect agrees_with_english("this article 5 tonnes", "fr", "présent article 5,0 tonnes")
  expect agrees_with_english("this article 2.50 tonnes", "fr", "présent article 2,5 tonnes")
  expect agrees_with_english("in May 20.0 tonnes, or 20", "fr", "en mai 20 tonnes, ou 20")
  expect left_with_english("in May 2000", "fr", "en 2000") == `"May 2000" [2000-05] / "2000"`
}

test "marks don't matter in an amount that comes before a month or a bracket" {
  expect agrees_with_english("quota: 2000 May: 300", "fr", "quota : 2 000 mai : 300")
  expect agrees_with_english(
    "this article 1500 (20) tonnes",
    "fr",
    "présent article 1 500 (20) tonnes",
  )
}

test "a decimal at the end of a sentence doesn't begin a date" {
  expect agrees_with_english("by 1.5. 2000 tonnes", "fr", "de 1,5. 2000 tonnes")
}

test "grouping by spaces doesn't make neighbors disagree" {
  expect agrees_with_english("article 5, 100,000 tonnes", "fr", "article 5 100 000 tonnes")
  expect agrees_with_english("100,000 200,000", "fr", "100 000 200 000")
  expect agrees_with_english("1,500\n200\n300,000", "fr", "1 500\n200\n300 000")
  expect agrees_with_english("0.125 100", "fr", "0,125 ; 100")
  expect left_with_english("100,000 300,000", "fr", "100 000 200 000")
    == `"300,000" [300000] / "200 000" [200000]`
}

test "any number of space-grouped numbers may be neighbors" {
  french = each("120 500 250 750 310 250", "120\u{202f}500 250\u{202f}750 310\u{202f}250")
  expect agrees_with_english("120,500 250,750 310,250", "fr", french)
  expect left_with_english("120,500 250,750 310,251", "fr", french)
    == `"310,251" [310251] / "310 250" [310250]`
}

test "neighbors are cut apart whatever the order of the clauses" {
  expect agrees_with_english("310,250, 120,500 and 250,750", "fr", "120 500 250 750 310 250")
  expect agrees_with_english("100,200; 100; 200,300", "fr", "100 200 300 100 200")
  expect agrees_with_english("1.125 100 250.5 1,000; 7", "fr", "7 ; 1,125 100.250,5 1 000")
  expect agrees_with_english("article 5 100 250; 5 100 250", "fr", "5 100 250 ; article 5 100250")
  expect agrees_with_english("7, 1 000 2, 3,000 400", "fr", "3 000 400, 1.000 2, 7")
}

test "spaces that may lie between numbers don't hide a real difference" {
  expect left_with_english("12 500 and 13 600", "fr", "12 600 et 13 500")
    == `"12 500" [12500], "13 600" [13600] / "12 600" [12600], "13 500" [13500]`
  expect not agrees_with_english("120,500,250 750", "fr", "120\u{202f}500 250\u{202f}750")
  expect left_with_english("500,000", "fr", "1 500 000")
    == `"500,000" [500000] / "1 500 000" [1500000]`
  expect left_with_english("500,000,000", "fr", "1 500 000 000")
    == `"500,000,000" [500000000] / "1 500 000 000" [1500000000]`
}

test "the same marks can be different numbers" {
  expect left_with_english("1,500 tonnes", "fr", "1,500 tonnes") == `"1,500" [1500] / "1,500" [1.5]`
}

test "a figure counts as often as it appears" {
  expect left_with_english("30, 30 or 60", "fr", "30, 60 ou 60") == `"30" / "60"`
  expect left_with_english("30 days", "fr", "un délai") == `"30" / `
}

test "a cross-reference doesn't stand in for an amount or for another division" {
  expect left_with_english("article 5 in 6 days", "fr", "article 6 en 5 jours")
    == `"article 5", "6" / "article 6", "5"`
  expect left_with_english("Annex II", "fr", "article 2") == `"Annex II" [annex 2] / "article 2"`
}

test "words that can be read two ways agree with either reading" {
  expect agrees_with_english("article 5, 30 days later", "fr", "article 5, dans les 30 jours")
  expect agrees_with_english("point (i)", "fr", each("point 1", "point 9"))
}

test "a lost minus sign or a changed power of ten is a finding" {
  (english, french) = each(
    ("at 18 °C", "à ‑18 °C"),
    ("at 18 °C", "à − 18 °C"),
    ("at ≤-18 °C", "à ≤18 °C"),
    ("Zone 1\n-18 °C", "Zone 1\n18 °C"),
    ("-$500", "500 $"),
    ("10⁶", "10⁻⁶"),
    ("10¹²", "10²¹"),
  )
  expect not agrees_with_english(english, "fr", french)
}

test "a month that has no day or year is compared" {
  expect left_with_english("closed from March to June 2027", "fr", "fermée de mai à juin 2027")
    == `"March" [--03] / "mai" [--05]`
  expect agrees_with_english("each January", "zh", "每年1月")
}

test "two months are a finding just when they differ, in any form of date" {
  english = "January February March April May June July August September October November December"
  french = "janvier février mars avril mai juin juillet août septembre octobre novembre décembre"
  (our_form, their_form) = each(
    ("in _", "en _"),
    ("_ to June 2027", "de _ à juin 2027"),
    ("5 _", "5 _"),
    ("_ 5", "5 _"),
    ("_ 2027", "_ 2027"),
    ("_ 5, 2027", "5 _ 2027"),
    ("in _ 2,000 tonnes", "en _ 2000 tonnes"),
    ("in _ 20 tonnes", "en _ 20,0 tonnes"),
  )
  (our_rules, their_rules) = (language("en"), language("fr"))
  for our_month, ours in english.words().list() {
    for their_month, theirs in french.words().list() {
      is_agreed =
        agree(our_form.replace("_", ours), our_rules, their_form.replace("_", theirs), their_rules)
      expect is_agreed == (our_month == their_month)
    }
  }
}

test "marks that a language doesn't use aren't a finding" {
  commas_only = Conventions { ..language("en"), grouping: [","] }
  expect agree("1 500 000", commas_only, "1 500 000", language("fr"))
  expect agrees_with_english("1,500.125", "ru", "1 500.125")
  expect agrees_with_english("12.5", "zh", "12．5")
}

test "spaces still lie between numbers in a language that doesn't group by them" {
  rules = Conventions { ..language("en"), grouping: [","] }
  expect agree("100 200", rules, "200 100", rules)
  expect left_over("5 100", rules, "5 101", rules) == `"100" / "101"`
}

test "the example's conventions read large amounts and padded months" {
  (english, chinese) = each(
    ("1.5 trillion", "1.5万亿"),
    ("2 thousand million", "20亿"),
    ("30 million", "3千万"),
    ("5 million", "5百万"),
    ("1 May 2027", "2027年05月01日"),
  )
  expect agrees_with_english(english, "zh", chinese)
}

test "the base is the first version that has wording" {
  rules = language("en")
  worded = Passage.worded(Wording(["5"], rules))
  expect review([:absent, :blank, worded, worded])
    == Review { base: 2, findings: [:omission, :omission, none, none] }
  expect review([:absent, :blank]) == Review { base: 1, findings: [:omission, none] }
}

test "an amount may follow a reference that's cited in the other order" {
  expect agrees_with_english(
    "under article 5, paragraph 2, 30 days after notice.",
    "fr",
    "selon le paragraphe 2 de l'article 5, 30 jours après l'avis.",
  )
}

test "an amount after a reference agrees just when it's the same, however that's cited" {
  citations = [
    "article 5, paragraph 2",
    "paragraph 2 of article 5",
    "article 5(2)",
    "point 2 of article 5",
    "paragraph 2 of article V",
  ]
  (ours, theirs) = (each(citations), each(citations))
  rules = language("en")
  for lead in [", ", ", and ", ", to "] {
    for (amount, other) in [("30 days", "31 days"), ("1500 t", "1501 t"), ("2.5%", "2.6%")] {
      for their_lead in [", ", lead.trim_prefix(",")] {
        text = "{ours}{lead}{amount}"
        expect (text, agree(text, rules, "{theirs}{their_lead}{amount}", rules)) == (text, true)
        expect (text, agree(text, rules, "{theirs}{their_lead}{other}", rules)) == (text, false)
      }
    }
  }
}

test "a list's entry isn't an amount on both sides unless it's set off like one" {
  (english, french) = each(
    ("article 5, paragraphs 2 and 6 apply", "le paragraphe 2 des articles 5 et 6 vaut"),
    ("article 5, paragraphs 2, 6.", "le paragraphe 2 des articles 5, 6."),
    (
      "article 5, paragraphs 1, 2, and 6 apply",
      "les paragraphes 1 et 2 des articles 5 et 6 valent",
    ),
    ("articles 5 to 7.", "articles 5, 7."),
  )
  expect not agrees_with_english(english, "fr", french)
}

test "a list that may end with an amount is still a list" {
  expect agrees_with_english(
    "articles 5 to 7 apply on June 3-14, 1992",
    "fr",
    "les articles 5, 6, 7 valent du 3 au 14 juin 1992",
  )
}

test "a list word after a word for an item isn't a cross-reference" {
  expect agrees_with_english(
    "This subparagraph and the next apply.",
    "es",
    "Se aplican este apartado y el siguiente.",
  )
}

test "a name that has a month in it agrees with itself" {
  expect agrees_with_english("This includes Jan Mayen.", "fr", "Cela comprend Jan Mayen.")
}

test "where the first version is blank, the others are compared with the second" with scenarios {
  versions = [
    ("en.tsv", "Article 1|1.| \n"),
    ("fr.tsv", "Article 1|1.|Le stock est gardé à -18 °C.\n"),
    ("de.tsv", "Artikel 1|1.|Der Bestand wird bei 18 °C gelagert.\n"),
  ]
  expect_findings(no_words_file, versions, """
    row 1: figures differ
      fr Article 1, 1. (line 1): "-18"
      de Artikel 1, 1. (line 1): "18"
    row 1: missing from en
      fr Article 1, 1. (line 1): "Le stock est gardé à -18 °C."

    """)
}
