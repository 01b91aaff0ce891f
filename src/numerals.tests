import server/scenarios
import ./conventions { Conventions }
import ./helpers {
  agree, agrees_in_words, example_conventions, few_words, few_words_file, left_in_words, left_over,
}
import ./main { expect_findings }

test "a spelled number is the same figure as its digits" {
  expect agrees_in_words("twelve months", each("12 mois", "douze mois"))
  expect agrees_in_words("the ninetieth day", each("le 90e jour", "le quatre-vingt-dixième jour"))
  expect agrees_in_words("two million", each("2 000 000", "2 millions", "deux millions"))
  expect left_in_words("three months", "six mois") == `"three" [3] / "six" [6]`
  expect left_in_words("twenty days", "vingt et un jours") == `"twenty" [20] / "vingt et un" [21]`
}

test "words are no figures unless both languages have number words" {
  (english, spanish) = (few_words("en"), few_words("es"))
  expect agree("three months", english, "seis meses", spanish)
  expect not agree("twelve months", english, "12 meses", spanish)
}

test "a spelled number never groups with digits, and takes no sign" {
  expect agrees_in_words("two 500-tonne ships", "deux 500 tonnes")
  expect not agrees_in_words("2,500 tonnes", "deux 500 tonnes")
  expect agrees_in_words("Parties -three of them- sign", "3 parties signent")
}

test "spelled numbers show where a run of digits is cut" {
  expect agrees_in_words("one hundred or two hundred", "100 200")
}

test "spelled numbers are still read where spaces aren't meant to group" {
  expect agrees_in_words("1 500 000 in six days", "1 500 000 en 6 jours")
  expect not agrees_in_words("1 500 000 in six days", "1 500 000")
}

test "a word that's a part of some other figure isn't a number too" {
  french = Conventions { ..few_words("fr"), ordinals: conventions.phrases([("vingt", u32(20))]) }
  expect agree("article 20, 2,000,000", few_words("en"), "article vingt, 2 millions", french)
}

test "a number that's wholly inside a doubtful phrase is never reported" {
  expect agrees_in_words("A member may name one or more", "Un membre peut en nommer")
  expect agrees_in_words("Both States pay 5%", "Les deux États paient cinq pour cent")
  expect agrees_in_words("many people", "des millions de personnes")
  expect left_in_words("after one year", "après deux ans") == ` / "deux" [2]`
}

test "a number that runs past a doubtful phrase is sure" {
  expect left_in_words("the ships", "les deux cent dix navires") == ` / "deux cent dix" [210]`
  expect left_in_words("for twenty days", "pour cent et vingt jours")
    == `"twenty" [20] / "cent et vingt" [120]`
}

test "per cent doesn't run on into the next percentage" {
  expect agrees_in_words(
    "between 5% and 10%",
    "entre {each("5", "cinq")} pour cent et dix pour cent",
  )
}

test "a doubtful number makes up for a spelled one, one for one, and never for digits" {
  expect agrees_in_words("the two States", "les deux États")
  expect left_in_words("the two States, two years", "les deux États") == `"two" [2] / `
  expect left_in_words("the 2 States", "les deux États") == `"2" / `
  expect left_in_words("100 votes and 5%", "5 pour cent") == `"100" / `
  expect left_in_words("two States, 2 years", "les deux États") == `"2" / `
  expect agrees_in_words("two States, 2 years", "les deux États, deux ans")
  expect not agrees_in_words("article 5, 2 years", "article 5, les deux ans")
}

test "a spelled number goes first to digits that need it" {
  expect agrees_in_words("two years after article 5", "les deux États, article 5, 2 ans après")
}

test "words combine inside a word that's made wholly of them" {
  (english, german) = (few_words("en"), few_words("de"))
  (digits, word) = each(
    ("180", "hundertachtzig"),
    ("118", "Hundertachtzehn"),
    ("825", "achthundertfünfundzwanzig"),
    ("1888", "achtzehnhundertachtundachtzig"),
    ("105", "hundert undfünf"),
    ("8 and 5", "achtfünf"),
  )
  expect agree(digits, english, word, german)
  expect left_over("", english, "hundertachtzehn", german) == ` / "hundertachtzehn" [118]`
  expect agree("", english, "Achtung, Jahrhundert, fünfund, hundertfach", german)
}

test "a compound may be doubtful, or be a part of a listed phrase" {
  german = conventions.parse(
    few_words_file.replace(
      `"units_first": true`,
      `"units_first": true, "doubtful": ["achthundert"], "ordinals": {"zehn undacht": 99}`,
    )
  )["de"]
  expect agree("", few_words("en"), "achthundert", german)
  expect agree("eight hundred", few_words("en"), "achthundert", german)
  expect agree("99", few_words("en"), "zehn undacht", german)
}

test "a fraction is one figure, in words or in digits" {
  expect agrees_in_words("a two-thirds majority", each("les deux tiers", "les 2/3", "les ⅔"))
  expect agrees_in_words("under article 5, 2/3 may", "selon l'article 5, les deux tiers")
  expect left_in_words("two-thirds", "trois quarts") == `"two-thirds" [2/3] / "trois quarts" [3/4]`
  expect left_in_words("2/3", "3/2") == `"2/3" / "3", "2"`
  expect not agrees_in_words("two fourths", each("la moitié", "2 ou 4"))
}

test "a doubtful fraction makes up for a spelled one, but not for digits" {
  expect agrees_in_words(each("one third", "a third State"), "un tiers")
  expect left_in_words(each("1/3", "⅓"), "un tiers").ends_with(" / ")
}

test "other digits that a slash divides are no fraction" {
  (english, french) = each(
    ("2/30", "30/2"),
    ("12/3", "3/12"),
    ("3/3", "3 et 3"),
    ("2/3.5", "2 et 3,5"),
    ("1.2/3", "1,2 et 3"),
    ("1/2/3", "1, 2, 3"),
    ("1/5/2027", "1 mai 2027"),
    ("2/3 May", "2 et 3 mai"),
    ("article 2/3", "3 de l'article 2"),
    ("⑴ -½", "⑴ -½"),
  )
  expect agrees_in_words(english, french)
}

expect not agrees_in_words(each("half a million", "half million"), "la moitié")

test "a compound may end with the start of a listed phrase" {
  german =
    conventions.parse(few_words_file.replace(`"zehn": 10`, `"zehn": 10, "zwo zehn": 12`))["de"]
  expect agree("112", few_words("en"), "hundert undzwo zehn", german)
}

// What may surround a number. None of these is a sure number in words.
table Piece | text: Str {
  one       | "one ship "
  first     | "first "
  article   | "article "
  month     | "May "
  list      | "and "
  range     | "to "
  comma     | ", "
  open      | "("
  close     | ") "
  dash      | "-"
  noun      | "ships "
  day       | "12 "
  year      | "1995 "
}

type Pieces = List<Piece> where it.size <= 10

fn joined(pieces: [Piece]) -> Text { pieces.map(piece => piece.text).join("") }

test "no doubtful word hides digits, whatever surrounds it" (ours: Pieces, theirs: Pieces) {
  rules = few_words("en")
  expect not agree("{joined(ours)}; 1 ship", rules, joined(theirs), rules)
  expect not agree("{joined(ours)}; 1 ship", rules, "{joined(ours)}; one ship", rules)
}

const vocabulary = """
  one two twenty hundred thousand million first third fifth thirds half and to , - ( ) / May article
  paragraph bis 1 2 20 100 1995 ½ 一 十 百 零 分之 点 第 twentyone andone
  """

test "any run of number words agrees with itself, and not with one more number" (
  choices: List<u8>,
) {
  (rules, all) = (few_words("en"), vocabulary.words().list())
  text = choices.map(each => all[each % all.size] + if each < 200 { " " } else { "" }).join("")
  expect agree(text, rules, text, rules)
  expect not agree(text, rules, "{text}; {each("two", "2")} ships; ninety", rules)
}

test "spelled numbers that differ are quoted with their values" with scenarios {
  versions = [
    (
      "en.tsv",
      """
        Article 1|1.|It enters into force three months after the twentieth ratification.
        Article 2|1.|It binds a State on the ninetieth day.
        Article 3|1.|Objections are due within one hundred and eighty days.
        Article 4|1.|Notice is given twenty days ahead.
        """,
    ),
    (
      "fr.tsv",
      """
        Article 1|1.|Elle entre en vigueur six mois après la vingtième ratification.
        Article 2|1.|Elle lie l'État le trentième jour.
        Article 3|1.|Les objections sont reçues dans les cent quatre-vingts jours.
        Article 4|1.|L'avis est donné vingt et un jours avant.
        """,
    ),
  ]
  expect_findings(each(few_words_file, example_conventions), versions, """
    row 1: figures differ
      en Article 1, 1. (line 1): "three" [3]
      fr Article 1, 1. (line 1): "six" [6]
    row 2: figures differ
      en Article 2, 1. (line 2): "ninetieth" [90]
      fr Article 2, 1. (line 2): "trentième" [30]
    row 4: figures differ
      en Article 4, 1. (line 4): "twenty" [20]
      fr Article 4, 1. (line 4): "vingt et un" [21]

    """)
}

test "spelled numbers, digits and Chinese numerals agree" with scenarios {
  versions = [
    (
      "en.tsv",
      """
        Article 1|1.|Denunciation takes effect after twelve months.
        Article 2|1.|Members serve two five-year terms.
        Article 3|1.|The fleet has between one hundred and two hundred vessels.
        Article 4|1.|The Fund keeps five per cent of two million dollars.
        Article 5|1.|A decision under article 5 needs a two-thirds majority by the ninetieth day.
        Article 6|1.|Done this twenty-third day of May, one thousand nine hundred and sixty-nine.
        """,
    ),
    (
      "fr.tsv",
      """
        Article 1|1.|La dénonciation prend effet après 12 mois.
        Article 2|1.|Les membres exercent deux mandats de cinq ans.
        Article 3|1.|La flotte compte de 100 à 200 navires.
        Article 4|1.|Le Fonds garde cinq pour cent de 2 000 000 de dollars.
        Article 5|1.|Une décision prise selon l'article 5 exige les deux tiers des voix avant le quatre-vingt-dixième jour.
        Article 6|1.|Fait le vingt-trois mai mil neuf cent soixante-neuf.
        """,
    ),
    (
      "zh.tsv",
      """
        第1条|1.|退约于十二个月后生效。
        第2条|1.|成员任期五年，可任两届。
        第3条|1.|船队有一百至二百艘船。
        第4条|1.|基金保留二百万美元的百分之五。
        第5条|1.|根据第五条作出的一项决定须在第九十天前获三分之二多数。
        第6条|1.|一九六九年五月二十三日订立。
        """,
    ),
  ]
  expect_findings(each(few_words_file, example_conventions), versions, "")
}

test "fractions are compared whole" with scenarios {
  versions = [
    (
      "en.tsv",
      """
        Article 1|1.|Decisions need a two-thirds majority.
        Article 2|1.|One third of the members may call a session.
        Article 3|1.|Amendments need three fourths of the votes.
        Article 4|1.|A quorum is two thirds of the members.
        Article 5|1.|Half of the members name a fifth conciliator.
        """,
    ),
    (
      "fr.tsv",
      """
        Article 1|1.|Les décisions sont prises à la majorité des trois quarts.
        Article 2|1.|Un tiers des membres peut convoquer la session.
        Article 3|1.|Les amendements exigent les 3/4 des voix.
        Article 4|1.|Le quorum est de 3/2 des membres.
        Article 5|1.|La moitié des membres nomme un cinquième conciliateur.
        """,
    ),
  ]
  expect_findings(each(few_words_file, example_conventions), versions, """
    row 1: figures differ
      en Article 1, 1. (line 1): "two-thirds" [2/3]
      fr Article 1, 1. (line 1): "trois quarts" [3/4]
    row 4: figures differ
      en Article 4, 1. (line 4): "two thirds" [2/3]
      fr Article 4, 1. (line 4): "3", "2"

    """)
}

test "doubtful words aren't reported, and don't hide digits" with scenarios {
  versions = [
    (
      "en.tsv",
      """
        Article 1|1.|A member may refer a dispute with a third State to one or more arbitrators.
        Article 2|1.|Both States shall sign.
        Article 3|1.|Withdrawal takes effect after one year.
        Article 4|1.|A State pays 1% of the budget.
        Article 5|1.|It needs 100 votes and 5% of the shares.
        """,
    ),
    (
      "fr.tsv",
      """
        Article 1|1.|Un membre peut soumettre un différend avec un État tiers à des arbitres.
        Article 2|1.|Les deux États signent.
        Article 3|1.|Le retrait prend effet après deux ans.
        Article 4|1.|Un État paie une fraction du budget.
        Article 5|1.|Il faut 5 pour cent des actions.
        """,
    ),
  ]
  expect_findings(each(few_words_file, example_conventions), versions, """
    row 3: figures differ
      en Article 3, 1. (line 3): no counterpart
      fr Article 3, 1. (line 3): "deux" [2]
    row 4: figures differ
      en Article 4, 1. (line 4): "1"
      fr Article 4, 1. (line 4): no counterpart
    row 5: figures differ
      en Article 5, 1. (line 5): "100"
      fr Article 5, 1. (line 5): no counterpart

    """)
}

test "a language with no number words is compared by its digits" with scenarios {
  versions = [
    (
      "en.tsv",
      """
        Article 1|1.|It lasts twenty-five years.
        Article 2|1.|Replies are due in one hundred and eighty days.
        Article 3|1.|Notice is twelve months.
        """,
    ),
    (
      "es.tsv",
      """
        Artículo 1|1.|Dura treinta años.
        Artículo 2|1.|Se responde en ciento ochenta días.
        Artículo 3|1.|El preaviso es de 12 meses.
        """,
    ),
    (
      "de.tsv",
      """
        Artikel 1|1.|Es gilt fünfundzwanzig Jahre.
        Artikel 2|1.|Die Antwort erfolgt binnen hundertachtzehn Tagen.
        Artikel 3|1.|Die Frist beträgt 12 Monate.
        """,
    ),
  ]
  expect_findings(few_words_file, versions, """
    row 2: figures differ
      en Article 2, 1. (line 2): "one hundred and eighty" [180]
      de Artikel 2, 1. (line 2): "hundertachtzehn" [118]
    row 3: figures differ
      en Article 3, 1. (line 3): no counterpart
      es Artículo 3, 1. (line 3): "12"

    """)
}
