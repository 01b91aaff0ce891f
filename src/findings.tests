import ./conventions { Conventions }
import ./helpers { agree, language }

fn finding(ours: Str, our_rules: Conventions, theirs: Str, their_rules: Conventions) -> Finding? {
  compare(:worded(Wording([ours], our_rules)), :worded(Wording([theirs], their_rules)))
}

// What's left on each side, as "English / French".
fn difference(english: Str, french: Str) -> Text? {
  :mismatch(left) =
    try finding(english, language("en"), french, language("fr")) else return "omission"
  [left.ours, left.theirs].map(side => side.map(mention => mention.written).join("; ")).join(" / ")
}

test "marks and the order of clauses don't matter" {
  expect difference("1,500.50 by 5 May", "avant le 5 mai, 1 500,5") is none
}

test "the words before an amount don't make its marks matter" {
  (english, french) = each(
    ("in May", "en mai"),
    ("under this article", "au présent article"),
    ("article 5,", "article 5,"),
    ("articles 5 and", "articles 5 et"),
    ("on 1 May 2027", "le 1er mai 2027"),
    ("at -", "à -"),
  )
  ours = each("1500", "1,500", "1500.00")
  theirs = each("1500", "1 500", "1.500,0")
  expect difference("{english} {ours} tonnes", "{french} {theirs} tonnes") is none
}

test "marks don't matter in an amount that looks like a year, a day or an article" {
  expect difference("in May 2000 tonnes", "en mai 2 000 tonnes") is none
  expect difference("by 31 May, 2000 tonnes", "au 31 mai, 2 000 tonnes") is none
  expect difference("in May 20 tonnes", "en mai 20,0 tonnes") is none
  expect difference("this article 5 tonnes", "présent article 5,0 tonnes") is none
  expect difference("this article 2.50 tonnes", "présent article 2,5 tonnes") is none
  expect difference("in May 20.0 tonnes, or 20", "en mai 20 tonnes, ou 20") is none
  expect difference("in May 2000", "en 2000") == "May 2000 / 2000"
}

test "marks don't matter in an amount that comes before a month or a bracket" {
  expect difference("quota: 2000 May: 300", "quota : 2 000 mai : 300") is none
  expect difference("this article 1500 (20) tonnes", "présent article 1 500 (20) tonnes") is none
}

test "a decimal at the end of a sentence doesn't begin a date" {
  expect difference("by 1.5. 2000 tonnes", "de 1,5. 2000 tonnes") is none
}

test "grouping by spaces doesn't make neighbors disagree" {
  expect difference("article 5, 100,000 tonnes", "article 5 100 000 tonnes") is none
  expect difference("100,000 200,000", "100 000 200 000") is none
  expect difference("1,500\n200\n300,000", "1 500\n200\n300 000") is none
  expect difference("0.125 100", "0,125 ; 100") is none
  expect difference("100,000 300,000", "100 000 200 000") == "300,000 / 200 000"
}

test "any number of space-grouped numbers may be neighbors" {
  french = each("120 500 250 750 310 250", "120\u{202f}500 250\u{202f}750 310\u{202f}250")
  expect difference("120,500 250,750 310,250", french) is none
  expect difference("120,500 250,750 310,251", french)?.replace("\u{202f}", " ")
    == "310,251 / 310 250"
}

test "neighbors are cut apart whatever the order of the clauses" {
  expect difference("310,250, 120,500 and 250,750", "120 500 250 750 310 250") is none
  expect difference("100,200; 100; 200,300", "100 200 300 100 200") is none
  expect difference("1.125 100 250.5 1,000; 7", "7 ; 1,125 100.250,5 1 000") is none
  expect difference("article 5 100 250; 5 100 250", "5 100 250 ; article 5 100250") is none
  expect difference("7, 1 000 2, 3,000 400", "3 000 400, 1.000 2, 7") is none
}

test "spaces that may lie between numbers don't hide a real difference" {
  expect difference("12 500 and 13 600", "12 600 et 13 500") == "12 500; 13 600 / 12 600; 13 500"
  expect difference("120,500,250 750", "120\u{202f}500 250\u{202f}750") is not none
  expect difference("500,000", "1 500 000") == "500,000 / 1 500 000"
  expect difference("500,000,000", "1 500 000 000") == "500,000,000 / 1 500 000 000"
}

test "a dotted cross-reference isn't a decimal" {
  expect difference("Article 9.10", "article 9.1") == "9.10 / 9.1"
  expect difference("Article 9.10", "paragraphe 10 de l'article 9") is none
  expect difference("Article 9.10(a)", "alinéa a) du paragraphe 10 de l'article 9") is none
  expect difference("article 5, 2.50 (a) and 6", "article 5, 2,5 (a) et 6") is none
}

test "the same marks can be different numbers" {
  expect difference("1,500 tonnes", "1,500 tonnes") == "1,500 / 1,500"
}

test "a figure counts as often as it appears" {
  expect difference("30, 30 or 60", "30, 60 ou 60") == "30 / 60"
  expect difference("30 days", "un délai") == "30 / "
}

test "a cross-reference doesn't stand in for an amount or for another division" {
  expect difference("article 5 in 6 days", "article 6 en 5 jours") == "article 5; 6 / article 6; 5"
  expect difference("Annex II", "article 2") == "Annex II / article 2"
}

test "words that can be read two ways agree with either reading" {
  expect difference("article 5, 30 days later", "article 5, dans les 30 jours") is none
  expect difference("point (i)", each("point 1", "point 9")) is none
}

test "a Roman numeral isn't taken for a letter outside a list" {
  (english, french) = each(
    ("Annex I", "annexe IX"),
    ("Annex II", "annexe 35"),
    ("Annex C", "annexe 100"),
    ("article V", "article XXII"),
    ("article XX", "article L"),
    ("article L", "article 12"),
    ("article 5i", "article 5 bis"),
    ("point (c)", "point 100"),
  )
  expect difference(english, french) == "{english} / {french}"
  expect difference("articles XX and L, Annex C", "articles 20 et 50, annexe 3") is none
}

test "a Roman numeral may be typed as one character" {
  expect difference("Annex Ⅱ", "annexe Ⅲ") == "Annex Ⅱ / annexe Ⅲ"
  expect difference("Annex XIII", "annexe ⅩⅢ") is none
}

test "a cross-reference is compared to its end" {
  (english, french) = each(
    ("Article 5.2(a)", "article 5.2 b)"),
    ("Articles 5.1 and 5.10", "articles 5.1 et 5.1"),
    ("Article XX:1(a)", "article XX:1 b)"),
    ("Annex 1A", "annexe 1B"),
    ("Annex IA", "annexe IB"),
    ("Annex I.A", "annexe I.B"),
    ("Annex II B", "annexe II A"),
    ("article 5A", "article 5"),
  )
  expect difference(english, french) is not none
}

test "the start of a French word isn't a cross-reference" {
  (english, french) = each(
    ("this subparagraph applies", "le présent alinéa s'applique"),
    ("the port of entry", "le point d’entrée"),
    ("the subparagraph above", "l'alinéa ci-dessus"),
    ("subparagraph a and the State", "l'alinéa a et l'État"),
  )
  expect difference(english, french) is none
}

test "a lost minus sign or a changed power of ten is a finding" {
  (english, french) = each(
    ("at 18 °C", "à ‑18 °C"),
    ("at 18 °C", "à − 18 °C"),
    ("at ≤-18 °C", "à ≤18 °C"),
    ("Zone 1\n-18 °C", "Zone 1\n18 °C"),
    ("-$500", "500 $"),
    ("10⁶", "10⁻⁶"),
    ("10¹²", "10²¹"),
  )
  expect difference(english, french) is not none
}

test "a month that has no day or year is compared" {
  expect difference("closed from March to June 2027", "fermée de mai à juin 2027") == "March / mai"
  expect finding("each January", language("en"), "每年1月", language("zh")) is none
}

test "two months are a finding just when they differ, in any form of date" {
  english = "January February March April May June July August September October November December"
  french = "janvier février mars avril mai juin juillet août septembre octobre novembre décembre"
  (our_form, their_form) = each(
    ("in _", "en _"),
    ("_ to June 2027", "de _ à juin 2027"),
    ("5 _", "5 _"),
    ("_ 5", "5 _"),
    ("_ 2027", "_ 2027"),
    ("_ 5, 2027", "5 _ 2027"),
    ("in _ 2,000 tonnes", "en _ 2000 tonnes"),
    ("in _ 20 tonnes", "en _ 20,0 tonnes"),
  )
  (our_rules, their_rules) = (language("en"), language("fr"))
  for our_month, ours in english.words().list() {
    for their_month, theirs in french.words().list() {
      found = finding(
        our_form.replace("_", ours),
        our_rules,
        their_form.replace("_", theirs),
        their_rules,
      )
      expect (found is none) == (our_month == their_month)
    }
  }
}

test "marks that a language doesn't use aren't a finding" {
  commas_only = Conventions { ..language("en"), grouping: [","] }
  expect finding("1 500 000", commas_only, "1 500 000", language("fr")) is none
  expect finding("1,500.125", language("en"), "1 500.125", language("ru")) is none
  expect finding("12.5", language("en"), "12．5", language("zh")) is none
}

test "spaces still lie between numbers in a language that doesn't group by them" {
  rules = Conventions { ..language("en"), grouping: [","] }
  expect finding("100 200", rules, "200 100", rules) is none
  some(:mismatch(left)) = finding("5 100", rules, "5 101", rules) else panic("they differ")
  expect (left.ours + left.theirs).map(mention => mention.written) == ["100", "101"]
}

test "the example's conventions read large amounts and padded months" {
  (english, chinese) = each(
    ("1.5 trillion", "1.5万亿"),
    ("2 thousand million", "20亿"),
    ("30 million", "3千万"),
    ("5 million", "5百万"),
    ("1 May 2027", "2027年05月01日"),
  )
  expect finding(english, language("en"), chinese, language("zh")) is none
}

test "the base is the first version that has wording" {
  rules = language("en")
  worded = Passage.worded(Wording(["5"], rules))
  expect review([:absent, :blank, worded, worded])
    == Review { base: 2, findings: [:omission, :omission, none, none] }
  expect review([:absent, :blank]) == Review { base: 1, findings: [:omission, none] }
}

test "an amount may follow a reference that's cited in the other order" {
  expect difference(
    "under article 5, paragraph 2, 30 days after notice.",
    "selon le paragraphe 2 de l'article 5, 30 jours après l'avis.",
  ) is none
}

test "an amount after a reference agrees just when it's the same, however that's cited" {
  citations = [
    "article 5, paragraph 2",
    "paragraph 2 of article 5",
    "article 5(2)",
    "point 2 of article 5",
    "paragraph 2 of article V",
  ]
  (ours, theirs) = (each(citations), each(citations))
  rules = language("en")
  for lead in [", ", ", and ", ", to "] {
    for (amount, other) in [("30 days", "31 days"), ("1500 t", "1501 t"), ("2.5%", "2.6%")] {
      for their_lead in [", ", lead.trim_prefix(",")] {
        text = "{ours}{lead}{amount}"
        expect (text, agree(text, rules, "{theirs}{their_lead}{amount}", rules)) == (text, true)
        expect (text, agree(text, rules, "{theirs}{their_lead}{other}", rules)) == (text, false)
      }
    }
  }
}

test "a list's entry isn't an amount on both sides unless it's set off like one" {
  (english, french) = each(
    ("article 5, paragraphs 2 and 6 apply", "le paragraphe 2 des articles 5 et 6 vaut"),
    ("article 5, paragraphs 2, 6.", "le paragraphe 2 des articles 5, 6."),
    (
      "article 5, paragraphs 1, 2, and 6 apply",
      "les paragraphes 1 et 2 des articles 5 et 6 valent",
    ),
    ("articles 5 to 7.", "articles 5, 7."),
  )
  expect difference(english, french) is not none
}

test "a list that may end with an amount is still a list" {
  expect difference(
    "articles 5 to 7 apply on June 3-14, 1992",
    "les articles 5, 6, 7 valent du 3 au 14 juin 1992",
  ) is none
}

test "a list word after a word for an item isn't a cross-reference" {
  expect finding(
    "This subparagraph and the next apply.",
    language("en"),
    "Se aplican este apartado y el siguiente.",
    language("es"),
  ) is none
}

test "a name that has a month in it agrees with itself" {
  expect difference("This includes Jan Mayen.", "Cela comprend Jan Mayen.") is none
}

test "the example's conventions compare parts" {
  expect difference("under Part XI", "selon la partie XII") == "Part XI / partie XII"
}

test "parts and sections are compared in each of the example's languages" {
  (code, eleventh, twelfth, both, second) = each(
    ("en", "part XI", "part XII", "Parts XI to XII", "Section 2"),
    ("fr", "la Partie XI", "la partie XII", "les parties XI à XII", "la section 2"),
    ("es", "la Parte XI", "la parte XII", "las Partes XI a XII", "la sección 2"),
    ("de", "Teil XI", "des Teiles XII", "Teile XI bis XII", "Abschnitt 2"),
    ("ru", "в части XI", "частью XII", "части XI–XII", "в разделе 2"),
    ("ar", "الجزء الحادي عشر", "للجزء الثاني عشر", "الأجزاء 11 إلى 12", "الفرع 2"),
    ("zh", "第十一部分", "第十二部分", "第十一至十二部分", "第2节"),
  )
  english = ["Part XI", "Part XII", "Parts XI and XII", "section II", "Part II", "2 days", "none"]
  (english_rules, rules) = (language("en"), language(code))
  for at, text in [eleventh, twelfth, both, second] {
    expect english.filter(each => agree(each, english_rules, text, rules)) == [english[at]]
  }
}

test "a Party isn't a part" {
  (english, french) = each(
    ("the other Parties 30 days before", "aux autres Parties 30 jours avant"),
    ("the Party 30 to 60 days before", "la partie 30 à 60 jours avant"),
    ("if a Party (a) signs or (b) accedes", "si une Partie a) signe ou b) adhère"),
  )
  expect difference(english, french) is none
  expect difference("part 5 in 6 days", "partie 6 en 5 jours") is not none
}
