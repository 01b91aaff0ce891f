import server/scenarios
import ./helpers { example_conventions, language, no_words_file }
import ./main { expect_findings }

fn value(code: Str, text: Str) -> Text? { read(tokens.split(text), language(code))?.value }

test "marks and scripts don't change a number" {
  expect value("en", each("1,500,000.50", "1 500 000.5", "15,00,000.5", "01500000.500"))
    == "1500000.5"
  expect value("fr", each("1\u{202f}500\u{a0}000,50", "1 500\n000,5", "1.500.000,5")) == "1500000.5"
  expect value("ar", "١٬٥٠٠٬٠٠٠٫٥") == "1500000.5"
  expect value("zh", "150,0000.5") == "1500000.5"
  expect value("fr", "0,000 25") == "0.00025"
  expect value("en", ".5") == "0.5"
}

test "the conventions settle a mark that could be either kind" {
  expect value("en", "1,500") == "1500" and value("en", "1.500") == "1.5"
  expect value("de", "1,500") == "1.5" and value("de", "1.500") == "1500"
}

test "another language's marks are understood where they can only mean one thing" {
  expect value("ru", each("1,500,000.5", "1'500'000.5", "1 500 000.5")) == "1500000.5"
  expect value("fr", "1,000,000") == "1000000"
  expect value("en", "0,125") == "0.125"
}

test "a multiplier moves the decimal mark" {
  expect value("en", "1.5 billion") == "1500000000"
  expect value("es", each("1.500 millones", "1,5 mil millones")) == "1500000000"
  expect value("zh", "1.23456万") == "12345.6"
}

test "neighbors and codes aren't taken for groups" {
  expect value("fr", "2020 100") == "2020"
  expect value("fr", each("1 50", "1  500", "1\t500", "1, 500", "1 5000")) == "1"
  expect value("en", "1 200,000") == "1"
  expect value("en", "4.10.2") == "4.10.2"
}

type Digit = u8 where it <= 9

table Style | code: Str | grouping: Str | decimal: Str {
  bare      | "en"      | ""            | "."
  english   | "en"      | ","           | "."
  french    | "fr"      | " "           | ","
  typeset   | "ru"      | "\u{202f}"    | ","
  german    | "de"      | "."           | ","
  swiss     | "de"      | "’"           | ","
  arabic    | "ar"      | "٬"           | "٫"
}

test "any number has its own value in every style" (
  middle: List<Digit>,
  places: List<Digit>?,
  style: Style,
) {
  whole = "7" + middle.map(digit => "{digit}").join("")
  var written = "", expected = copy whole
  for at in 0..whole.size {
    if at > 0 and (whole.size - at) % 3 == 0 { written.add(style.grouping) }
    written.add(whole[at..at + 1])
  }

  if places is some(digits) {
    fraction = digits.map(digit => "{digit}").join("") + "3"
    written.add("{style.decimal}{fraction}")
    expected.add(".{fraction}")
  }

  expect value(style.code, written) == expected
}

// A number with each count of digits on each side of its decimal mark, other than three after it.
fn cut_from(digits: [Digit; 7]) -> List<(Int, Text)> {
  var all = List<(Int, Text)>(), whole = 7
  for digit in digits {
    for size in [0, 1, 3, 4, 5] {
      all.push((whole, digits[..size].map(each => "{each}").join("") + "3"))
    }

    whole = 10 * whole + Int(digit)
  }

  all
}

test "a point and a comma are the same before any number of decimals but three" (
  digits: [Digit; 7],
) {
  languages = conventions.parse(example_conventions)
  for code in ["en", "fr", "es", "de", "ru", "ar"] {
    for (point, grouping) in [
      (".", ""),
      (",", ""),
      (".", " "),
      (",", " "),
      (".", ","),
      (",", "."),
    ] {
      if grouping == " " and not languages[code].grouping.has(" ") { continue }
      for (whole, fraction) in cut_from(digits) {
        text = "{whole.with_commas().replace(",", grouping)}{point}{fraction}"
        expect (code, text, read(tokens.split(text), languages[code])?.value)
          == (code, text, some("{whole}.{fraction}"))
      }
    }
  }
}

expect value(each("en", "es", "ru", "ar"), each(".0825", ",0825")) == "0.0825"

test "taking the grouping out leaves decimals, codes and neighbors alone" {
  words = without_grouping(tokens.split("2 000,125 100 250 et 1.500 200 et 4.10.2"), language("fr"))
  expect words.map(word => word.text).join("|") == "2000|,|125|100|250|et|1500|200|et|4|.|10|.|2"
}

test "four digits after a point or a comma are decimals, except in Chinese" with scenarios {
  versions = [
    (
      "en.tsv",
      """
        Article 1|1.|The rate is 1.0825.
        Article 2|1.|The sum is 1,234.5678 units.
        Article 3|1.|The factor is 2,7183.
        Article 4|1.|The stock is 1,234,567 tonnes.
        Article 5|1.|The quota is 31,416 tonnes.
        """,
    ),
    (
      "fr.tsv",
      """
        Article 1|1.|Le taux est de 1.0825.
        Article 2|1.|La somme est de 1 234.5678 unités.
        Article 3|1.|Le facteur est de 2,7183.
        Article 4|1.|Le stock est de 1 234 567 tonnes.
        Article 5|1.|Le quota est de 31 416 tonnes.
        """,
    ),
    (
      "de.tsv",
      """
        Artikel 1|1.|Der Kurs ist 1,0825.
        Artikel 2|1.|Die Summe ist 1.234,5678 Einheiten.
        Artikel 3|1.|Der Faktor ist 2.7183.
        Artikel 4|1.|Der Bestand ist 1.234.567 Tonnen.
        Artikel 5|1.|Die Quote ist 3.1416 Tonnen.
        """,
    ),
    (
      "zh.tsv",
      """
        第1条|1.|汇率为1.0825。
        第2条|1.|总额为1,234.5678单位。
        第3条|1.|系数为2.7183。
        第4条|1.|存量为123,4567吨。
        第5条|1.|配额为3,1416吨。
        """,
    ),
  ]
  expect_findings(each(no_words_file, example_conventions), versions, """
    row 5: figures differ
      en Article 5, 1. (line 5): "31,416" [31416]
      de Artikel 5, 1. (line 5): "3.1416"

    """)
}
