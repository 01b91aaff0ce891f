import ./conventions { Conventions }
import ./helpers { agree, agrees_in_words, few_words, few_words_file, left_in_words, left_over }

test "a spelled number is the same figure as its digits" {
  expect agrees_in_words("twelve months", each("12 mois", "douze mois"))
  expect agrees_in_words("the ninetieth day", each("le 90e jour", "le quatre-vingt-dixième jour"))
  expect agrees_in_words("two million", each("2 000 000", "2 millions", "deux millions"))
  expect left_in_words("three months", "six mois") == `"three" [3] / "six" [6]`
  expect left_in_words("twenty days", "vingt et un jours") == `"twenty" [20] / "vingt et un" [21]`
}

test "words are no figures unless both languages have number words" {
  (english, spanish) = (few_words("en"), few_words("es"))
  expect agree("three months", english, "seis meses", spanish)
  expect not agree("twelve months", english, "12 meses", spanish)
}

test "a spelled number never groups with digits, and takes no sign" {
  expect agrees_in_words("two 500-tonne ships", "deux 500 tonnes")
  expect not agrees_in_words("2,500 tonnes", "deux 500 tonnes")
  expect agrees_in_words("Parties -three of them- sign", "3 parties signent")
}

test "spelled numbers show where a run of digits is cut" {
  expect agrees_in_words("one hundred or two hundred", "100 200")
}

test "spelled numbers are still read where spaces aren't meant to group" {
  expect agrees_in_words("1 500 000 in six days", "1 500 000 en 6 jours")
  expect not agrees_in_words("1 500 000 in six days", "1 500 000")
}

test "a word that's a part of some other figure isn't a number too" {
  french = Conventions { ..few_words("fr"), ordinals: conventions.phrases([("vingt", u32(20))]) }
  expect agree("article 20, 2,000,000", few_words("en"), "article vingt, 2 millions", french)
}

test "a number that's wholly inside a doubtful phrase is never reported" {
  expect agrees_in_words("A member may name one or more", "Un membre peut en nommer")
  expect agrees_in_words("Both States pay 5%", "Les deux États paient cinq pour cent")
  expect agrees_in_words("many people", "des millions de personnes")
  expect left_in_words("after one year", "après deux ans") == ` / "deux" [2]`
}

test "a number that runs past a doubtful phrase is sure" {
  expect left_in_words("the ships", "les deux cent dix navires") == ` / "deux cent dix" [210]`
  expect left_in_words("for twenty days", "pour cent et vingt jours")
    == `"twenty" [20] / "cent et vingt" [120]`
}

test "per cent doesn't run on into the next percentage" {
  expect agrees_in_words(
    "between 5% and 10%",
    "entre {each("5", "cinq")} pour cent et dix pour cent",
  )
}

test "a doubtful number makes up for a spelled one, one for one, and never for digits" {
  expect agrees_in_words("the two States", "les deux États")
  expect left_in_words("the two States, two years", "les deux États") == `"two" [2] / `
  expect left_in_words("the 2 States", "les deux États") == `"2" / `
  expect left_in_words("100 votes and 5%", "5 pour cent") == `"100" / `
  expect left_in_words("two States, 2 years", "les deux États") == `"2" / `
  expect agrees_in_words("two States, 2 years", "les deux États, deux ans")
  expect not agrees_in_words("article 5, 2 years", "article 5, les deux ans")
}

test "a spelled number goes first to digits that need it" {
  expect agrees_in_words("two years after article 5", "les deux États, article 5, 2 ans après")
}

test "words combine inside a word that's made wholly of them" {
  (english, german) = (few_words("en"), few_words("de"))
  (digits, word) = each(
    ("180", "hundertachtzig"),
    ("118", "Hundertachtzehn"),
    ("825", "achthundertfünfundzwanzig"),
    ("1888", "achtzehnhundertachtundachtzig"),
    ("105", "hundert undfünf"),
    ("8 and 5", "achtfünf"),
  )
  expect agree(digits, english, word, german)
  expect left_over("", english, "hundertachtzehn", german) == ` / "hundertachtzehn" [118]`
  expect agree("", english, "Achtung, Jahrhundert, fünfund, hundertfach", german)
}

test "a compound may be doubtful, or be a part of a listed phrase" {
  german = conventions.parse(
    few_words_file.replace(
      `"units_first": true`,
      `"units_first": true, "doubtful": ["achthundert"], "ordinals": {"zehn undacht": 99}`,
    )
  )["de"]
  expect agree("", few_words("en"), "achthundert", german)
  expect agree("eight hundred", few_words("en"), "achthundert", german)
  expect agree("99", few_words("en"), "zehn undacht", german)
}

test "a fraction is one figure, in words or in digits" {
  expect agrees_in_words("a two-thirds majority", each("les deux tiers", "les 2/3", "les ⅔"))
  expect agrees_in_words("under article 5, 2/3 may", "selon l'article 5, les deux tiers")
  expect left_in_words("two-thirds", "trois quarts") == `"two-thirds" [2/3] / "trois quarts" [3/4]`
  expect left_in_words("2/3", "3/2") == `"2/3" / "3", "2"`
  expect not agrees_in_words("two fourths", each("la moitié", "2 ou 4"))
}

test "a doubtful fraction makes up for a spelled one, but not for digits" {
  expect agrees_in_words(each("one third", "a third State"), "un tiers")
  expect left_in_words(each("1/3", "⅓"), "un tiers").ends_with(" / ")
}

test "other digits that a slash divides are no fraction" {
  (english, french) = each(
    ("2/30", "30/2"),
    ("12/3", "3/12"),
    ("3/3", "3 et 3"),
    ("2/3.5", "2 et 3,5"),
    ("1.2/3", "1,2 et 3"),
    ("1/2/3", "1, 2, 3"),
    ("1/5/2027", "1 mai 2027"),
    ("2/3 May", "2 et 3 mai"),
    ("article 2/3", "3 de l'article 2"),
    ("⑴ -½", "⑴ -½"),
  )
  expect agrees_in_words(english, french)
}

expect not agrees_in_words(each("half a million", "half million"), "la moitié")

test "a compound may end with the start of a listed phrase" {
  german =
    conventions.parse(few_words_file.replace(`"zehn": 10`, `"zehn": 10, "zwo zehn": 12`))["de"]
  expect agree("112", few_words("en"), "hundert undzwo zehn", german)
}

// What may surround a number. None of these is a sure number in words.
table Piece | text: Str {
  one       | "one ship "
  first     | "first "
  article   | "article "
  month     | "May "
  list      | "and "
  range     | "to "
  comma     | ", "
  open      | "("
  close     | ") "
  dash      | "-"
  noun      | "ships "
  day       | "12 "
  year      | "1995 "
}

type Pieces = List<Piece> where it.size <= 10

fn joined(pieces: [Piece]) -> Text { pieces.map(piece => piece.text).join("") }

test "no doubtful word hides digits, whatever surrounds it" (ours: Pieces, theirs: Pieces) {
  rules = few_words("en")
  expect not agree("{joined(ours)}; 1 ship", rules, joined(theirs), rules)
  expect not agree("{joined(ours)}; 1 ship", rules, "{joined(ours)}; one ship", rules)
}

const vocabulary = """
  one two twenty hundred thousand million first third fifth thirds half and to , - ( ) / May article
  paragraph bis 1 2 20 100 1995 ½ 一 十 百 零 分之 点 第 twentyone andone
  """

test "any run of number words agrees with itself, and not with one more number" (
  choices: List<u8>,
) {
  (rules, all) = (few_words("en"), vocabulary.words().list())
  text = choices.map(each => all[each % all.size] + if each < 200 { " " } else { "" }).join("")
  expect agree(text, rules, text, rules)
  expect not agree(text, rules, "{text}; {each("two", "2")} ships; ninety", rules)
}
