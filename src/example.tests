// Spells numbers by each language's own grammar, and reads them back with the example's words.
import json
import ./article_keys
import ./helpers { agrees_with_english, language, left_with_english }
import ./wording { Wording }

// The word at `at`, counting from 1. An underscore is a space.
fn nth(words: Str, at: Int) -> Text { words.words().list()[at - 1].replace("_", " ") }

fn english(number: Int) -> Text {
  small = """
    one two three four five six seven eight nine ten eleven twelve thirteen fourteen fifteen sixteen
    seventeen eighteen nineteen
    """
  tens = "- twenty thirty forty fifty sixty seventy eighty ninety"
  if number < 20 { return nth(small, number) }
  if number < 100 {
    return nth(tens, number / 10) + then("-", number % 10, english)
  }

  "{english(number / 100)} hundred{then(" and ", number % 100, english)}"
}

// The rest of a number, if there's any.
fn then(link: Str, rest: Int, spell: fn(Int) -> Text) -> Text {
  if rest == 0 { "" } else { "{link}{spell(rest)}" }
}

fn with_ending(word: Str, endings: [(Str, Str)]) -> Text {
  (from, to) = endings.first_where(each => word.ends_with(each.0)) else panic("the last fits any")
  word.trim_suffix(from) + to
}

fn english_ordinal(number: Int) -> Text {
  with_ending(english(number), [
    ("one", "first"),
    ("two", "second"),
    ("three", "third"),
    ("ve", "fth"),
    ("eight", "eighth"),
    ("nine", "ninth"),
    ("y", "ieth"),
    ("", "th"),
  ]).trim_prefix("one ")
}

fn french(number: Int) -> Text {
  small = "un deux trois quatre cinq six sept huit neuf dix onze douze treize quatorze quinze seize"
  if number <= 16 { return nth(small, number) }
  if number < 80 {
    tens = min(number / 10, 6)
    rest = number - 10 * tens
    link = if rest % 10 == 1 { " et " } else { "-" }
    return nth("dix vingt trente quarante cinquante soixante", tens) + then(link, rest, french)
  }

  if number == 80 { return "quatre-vingts" }
  if number < 100 { return "quatre-vingt-{french(number - 80)}" }
  if number < 200 { return "cent{then(" ", number % 100, french)}" }
  "{french(number / 100)} cent{if number % 100 == 0 { "s" } else { then(" ", number % 100, french) }}"
}

fn french_ordinal(number: Int) -> Text {
  if number == 1 { return "première" }
  with_ending(french(number), [
    ("cinq", "cinqu"),
    ("neuf", "neuv"),
    ("ts", "t"),
    ("e", ""),
    ("", ""),
  ]) + "ième"
}

fn spanish(number: Int) -> Text {
  small = """
    uno dos tres cuatro cinco seis siete ocho nueve diez once doce trece catorce quince dieciséis
    diecisiete dieciocho diecinueve veinte veintiún veintidós veintitrés veinticuatro veinticinco
    veintiséis veintisiete veintiocho veintinueve
    """
  tens = "- - treinta cuarenta cincuenta sesenta setenta ochenta noventa cien"
  hundreds = """
    ciento doscientos trescientas cuatrocientos quinientas seiscientos setecientas ochocientos
    novecientas
    """
  if number < 30 { return nth(small, number) }
  if number <= 100 {
    return nth(tens, number / 10) + then(" y ", number % 10, spanish)
  }

  nth(hundreds, number / 100) + then(" ", number % 100, spanish)
}

fn spanish_ordinal(number: Int) -> Text {
  units =
    "primer segundo tercero cuarto quinto sexto séptimo octavo noveno décimo undécimo duodécimo"
  tens = """
    - vigésimo trigésimo cuadragésimo quincuagésimo sexagésimo septuagésimo octogésimo nonagésimo
    centésimo
    """
  if number <= 12 { return nth(units, number) }
  if number < 20 { return "decimo{nth(units, number - 10)}".replace("oo", "o") }
  nth(tens, number / 10) + then(" ", number % 10, spanish_ordinal)
}

fn german(number: Int) -> Text {
  small = """
    ein zwei drei vier fünf sechs sieben acht neun zehn elf zwölf dreizehn vierzehn fünfzehn
    sechzehn siebzehn achtzehn neunzehn
    """
  tens = "- zwanzig dreißig vierzig fünfzig sechzig siebzig achtzig neunzig"
  if number < 20 { return nth(small, number) }
  if number >= 100 {
    return "{german(number / 100)}hundert{then("", number % 100, german)}"
  }

  if number % 10 == 0 { return nth(tens, number / 10) }
  "{german(number % 10)}und{nth(tens, number / 10)}"
}

fn german_ordinal(number: Int) -> Text {
  if number >= 20 { return "{german(number)}sten" }
  with_ending(german(number), [
    ("ein", "erst"),
    ("drei", "dritt"),
    ("ben", "bt"),
    ("t", "t"),
    ("", "t"),
  ]) + "en"
}

const russian_stems = """
  - - - - пят шест сем восем девят десят одиннадцат двенадцат тринадцат четырнадцат пятнадцат
  шестнадцат семнадцат восемнадцат девятнадцат
  """

fn russian(number: Int) -> Text {
  tens = "- двадцать тридцать сорок пятьдесят шестьдесят семьдесят восемьдесят девяносто"
  hundreds = "сто двести триста четыреста пятьсот шестьсот семьсот восемьсот девятьсот"
  if number < 5 { return nth("один два три четыре", number) }
  if number < 20 { return nth(russian_stems, number) + "ь" }
  if number < 100 {
    return nth(tens, number / 10) + then(" ", number % 10, russian)
  }

  nth(hundreds, number / 100) + then(" ", number % 100, russian)
}

// As in "в течение девяноста дней".
fn russian_genitive(number: Int) -> Text {
  tens = "- двадцати тридцати сорока пятидесяти шестидесяти семидесяти восьмидесяти девяноста"
  if number <= 8 {
    return nth("одного двух трех четырёх пяти шести семи восьми", number)
  }

  if number < 20 { return nth(russian_stems, number) + "и" }
  if number < 100 {
    return nth(tens, number / 10) + then(" ", number % 10, russian_genitive)
  }

  hundreds = if number < 200 { "ста" } else { russian_genitive(number / 100) + "сот" }
  hundreds + then(" ", number % 100, russian_genitive)
}

fn russian_ordinal(number: Int) -> Text {
  units = "первый второго третья четвертом пятую шестой седьмое восьмым"
  tens = """
    - двадцатого тридцатый сороковой пятидесятая шестидесятом семидесятую восьмидесятое девяностый
    сотого
    """
  if number <= 8 { return nth(units, number) }
  if number < 20 { return nth(russian_stems, number) + "ого" }
  if number % 10 == 0 { return nth(tens, number / 10) }
  "{russian(number / 10 * 10)} {nth("{units} девятая", number % 10)}"
}

const arabic_tens = "- عشر ثلاث أربع خمس ست سبع ثمان تسع"

fn arabic(number: Int) -> Text {
  small = "واحد اثنين ثلاثة أربعة خمسة ستة سبعة ثمانية تسعة عشرة أحد_عشر اثني_عشر"
  hundreds = "مائة مائتين ثلاثمائة أربعمائة خمسمائة ستمائة سبعمائة ثمانمائة تسعمائة"
  if number <= 12 { return nth(small, number) }
  if number < 20 { return "{arabic(number - 10)} عشر" }
  if number >= 100 {
    return nth(hundreds, number / 100) + then(" و", number % 100, arabic)
  }

  tens = nth(arabic_tens, number / 10) + if number % 2 == 0 { "ون" } else { "ين" }
  if number % 10 == 0 { tens } else { "{arabic(number % 10)} و{tens}" }
}

fn arabic_ordinal(number: Int) -> Text {
  units = "الحادية الثانية الثالثة الرابعة الخامسة السادسة السابعة الثامنة التاسعة العاشرة"
  if number == 1 { return "الأولى" }
  if number == 100 { return "المائة" }
  if number <= 10 { return nth(units, number) }
  if number < 20 { return "{nth(units, number - 10)} عشرة" }
  tens = "ال{nth(arabic_tens, number / 10)}ون"
  if number % 10 == 0 { tens } else { "{nth(units, number % 10)} و{tens}" }
}

fn expect_all(code: Str, last: Int, spell: fn(Int) -> Text) {
  rules = language(code)
  for number in 1..=last {
    text = spell(number)
    found = Wording([text], rules).found_with_numerals() else panic("it has number words")
    expect (text, found.map(each => each.mention.figure.value)) == (text, ["{number}"])
  }
}

// src/han.tests has the Chinese ones.
test "each cardinal up to 999 is read" {
  expect_all("en", 999, english)
  expect_all("fr", 999, french)
  expect_all("es", 999, spanish)
  expect_all("de", 999, german)
  expect_all("ru", 999, russian)
  expect_all("ru", 999, russian_genitive)
  expect_all("ar", 999, arabic)
}

// Doubtful words stand by, in case one could make up for what's missing.
fn expect_whole(code: Str, spell: fn(Int) -> Text) {
  (english_rules, rules) = (language("en"), language(code))
  for number in 11..1000 {
    text = spell(number)
    parts = Set.of([number % 10, number % 100, number / 10 * 10, number / 100 * 100, number / 100])
    for part in parts {
      if part == 0 { continue }
      other = "{english(part)}; one; both; third"
      expect (text, other, helpers.agree(other, english_rules, text, rules))
        == (text, other, part == number)
    }
  }
}

test "no spelled number agrees with just a part of itself" {
  match each("fr", "es", "de", "ar") {
    "fr" => expect_whole("fr", french)
    "es" => expect_whole("es", spanish)
    "de" => expect_whole("de", german)
    else => expect_whole("ar", arabic)
  }
}

fn expect_ordinals(code: Str, article: Str, spell: fn(Int) -> Text) {
  expect_all(code, 100, spell)
  labels = List.filled_by(100, at => "{article} {spell(at + 1)}")
  expect article_keys.keys_of(labels, language(code))
    == List.filled_by(100, at => article_keys.ArticleKey.known([:number(at + 1)]))

  (english_rules, rules) = (language("en"), language(code))
  for at, label in labels {
    expect (label, helpers.agree("article {at + 1}", english_rules, label, rules)) == (label, true)
  }
}

test "each ordinal up to 100 is read, in wording, in a label and in a reference" {
  expect_ordinals("en", "Article", english_ordinal)
  expect_ordinals("fr", "Article", french_ordinal)
  expect_ordinals("es", "Artículo", spanish_ordinal)
  expect_ordinals("de", "Artikel", german_ordinal)
  expect_ordinals("ru", "Статья", russian_ordinal)
  expect_ordinals("ar", "المادة", arabic_ordinal)
}

test "the date at the end of a treaty is read" {
  (code, text) = each(
    ("en", "this twenty-third day of May in the year one thousand nine hundred and sixty-nine"),
    ("fr", "le vingt-trois mai mil neuf cent soixante-neuf"),
    ("fr", "le vingt-troisième jour du mois de mai de l'an mille neuf cent soixante-neuf"),
    ("es", "a los veintitrés días del mes de mayo de mil novecientos sesenta y nueve"),
    ("de", "am dreiundzwanzigsten Mai neunzehnhundertneunundsechzig"),
    ("ru", "двадцать третьего мая тысяча девятьсот шестьдесят девятого года"),
    ("ar", "في الثالث والعشرين من شهر أيار/مايو عام ألف وتسعمائة وتسعة وستين"),
    ("zh", "一九六九年五月二十三日"),
  )
  expect agrees_with_english("23 May 1969", code, text)
  expect not agrees_with_english(each("22 May 1969", "23 June 1969", "23 May 1968"), code, text)
}

test "so is a date on the first of a month, in this century" {
  (code, text) = each(
    ("en", "the first of October, two thousand and five"),
    ("fr", "le premier octobre deux mille cinq"),
    ("es", "el primero de octubre del año dos mil cinco"),
    ("de", "am ersten Oktober zweitausendfünf"),
    ("ru", "первого октября две тысячи пятого года"),
    ("ar", "في الأول من تشرين الأول/أكتوبر سنة ألفين وخمسة"),
    ("zh", "二〇〇五年十月一日"),
  )
  expect agrees_with_english("1 October 2005", code, text)
}

test "the common fractions are read" {
  (code, texts) = each(
    ("en", "half; one third; a two-thirds majority; three quarters; four fifths"),
    ("fr", "la moitié; le tiers; les deux tiers; les trois quarts; les quatre cinquièmes"),
    ("es", "la mitad; un tercio; las dos terceras partes; tres cuartos; cuatro quintos"),
    ("de", "die Hälfte; ein Drittel; mit Zweidrittelmehrheit; drei Vierteln; vier Fünftel"),
    ("ru", "половины; одной трети; в две трети; тремя четвертями; четыре пятых"),
    ("ar", "نصف; ثلث; بأغلبية ثلثي; ثلاثة أرباع; أربعة أخماس"),
    ("zh", "半数; 三分之一; 三分之二; 四分之三; 五分之四"),
  )
  english_texts = ["one half", "one third", "2/3", "3/4", "4/5"]
  for at, text in texts.split(';').list() {
    expect (text, agrees_with_english(english_texts[at], code, text)) == (text, true)
  }
}

test "common words aren't reported as figures" {
  (code, text) = each(
    ("en", "Both Parties, or one of them, first inform a third State each quarter: five per cent"),
    ("fr", "Les deux Parties, ou l'une, avisent un État tiers en premier lieu : cinq pour cent"),
    ("es", "Ambas Partes, o una, avisan primero a terceros sobre el medio: cinco por ciento"),
    ("de", "Beide achten zum ersten Mal einen dritten Staat: fünf vom Hundert"),
    ("ru", "Обе Стороны или одна из них первыми извещают третьи страны и семью: пять процентов"),
    ("ar", "تخطر إحدى الدول أو أحد الأطراف دولة ثالثة: خمسة في المائة"),
    ("zh", "双方或任何一方应十分注意通知第三国：（二）百分之五"),
  )
  expect agrees_with_english("5%", code, text)
}

test "a deadline isn't doubtful" {
  expect left_with_english("within one month", "fr", each("dans les deux mois", "sous deux mois"))
    == ` / "deux" [2]`
  expect left_with_english("within one month", "fr", "porté à neuf mois") == ` / "neuf" [9]`
  expect left_with_english("within one year", "es", "dentro de los dos años") == ` / "dos" [2]`
  expect agrees_with_english(
    each("within 2 months", "within two months"),
    "fr",
    "dans les deux mois",
  )
}

test "the two Parties still are" {
  (code, text) = each(("fr", "les deux Parties"), ("es", "las dos Partes"))
  expect agrees_with_english(each("both Parties", "the Parties"), code, text)
}

data Doubtful { doubtful: List<Text> }
data Listed { number_words: Doubtful }

Listed is json.Json

// Whatever leads up to a number in one of a language's doubtful phrases, such as "les" and "pour".
fn leads_in(code: Str) -> List<Text> {
  phrases = json.decode<Map<Text, Listed>>(helpers.example_conventions)[code].number_words.doubtful
  leads = phrases.filter(phrase => phrase.has(' ')).map(phrase => "{phrase.cut(' ').0}")

  // The "mille" of "mille marin" would be a part of the count.
  Set.of(leads).keys().filter(lead => lead != "mille")
}

// Each way to count a period has to be that figure, just as if nothing led up to it. `periods` are
// what may follow the count.
fn expect_counted(code: Str, spell: fn(Int) -> Text, thousand: Str, periods: [Str]) {
  rules = language(code)
  counts = [2, 3, 9, 10, 21, 100, 200].map(count => (count, spell(count))) + [(1000, "{thousand}")]
  for lead in leads_in(code) {
    for (count, word) in counts {
      for period in periods {
        text = "{lead} {word} {period}"
        found = Wording([text], rules).found_with_numerals() else panic("it has number words")
        sure = found.filter(each => each.mention.role == :numeral(:sure))
        expect (text, sure.any(each => each.mention.figure.value == "{count}")) == (text, true)
      }
    }
  }
}

test "no count of two or more days, weeks, months or years is doubtful, whatever leads up to it" {
  expect_counted("fr", french, "mille", [
    "jours",
    "journées",
    "semaines",
    "mois",
    "ans",
    "années",
    "derniers jours",
    "dernières années",
    "prochains mois",
    "prochaines semaines",
    "autres mois",
    "(7) mois",
    "ou deux mille ans",
  ])
  expect_counted("es", spanish, "mil", [
    "días", "semanas", "meses", "años", "últimos días", "últimas semanas", "próximos años",
    "siguientes meses", "(7) meses", "o dos mil años",
  ])
}

test "what counts no periods stays doubtful next to one" {
  (english_text, code, text) = each(
    ("a month", "fr", "un mois"),
    ("the opening days", "fr", "les premiers jours"),
    ("5% or three months", "fr", "5 pour cent ou trois mois"),
    ("the Parties, three months before", "fr", "les deux Parties trois mois avant"),
    ("the Parties, days before", "es", "las dos Partes días antes"),
  )
  expect agrees_with_english(english_text, code, text)
}

expect agrees_with_english("the first 2 years", "es", "los dos primeros años")
