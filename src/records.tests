import server/scenarios
import ./helpers { no_words_file }
import ./main { expect_findings }

fn wordings(file: Str) -> List<Text> {
  parse(file).flat_map(article => article.paragraphs.map(paragraph => paragraph.wording))
}

test "consecutive records with one label, or with none, are one article" {
  articles = parse("\u{feff}1\t1\ta\n1 \t2\tb\n\t3\tc\n2\t\td\n1\t1\te")
  expect articles.map(article => "{article.label}:{article.paragraphs.size}")
    == ["1:3", "2:1", "1:1"]
  expect articles[1].paragraphs == [Paragraph { label: "", wording: "d", line: 4 }]
}

test "wording continues on lines that have no labels" {
  expect wordings("1\t1\ta\n  b\n\tc\n\t\td\te\n") == ["a\n  b\nc\nd\te"]
}

test "blank lines are kept inside wording, and dropped between records" {
  expect wordings("\n1\t1\ta\r\n\r\nb\r\n\r\n\t\t\r\n1\t2\tc\n\n") == ["a\r\n\r\nb", "c"]
  expect parse("").is_empty()
}

test "a damaged line is refused by its number" {
  expect parse("1\t1\ta\n2\tb") fails BadLine { line: 2, problem: :two_fields }
  expect parse("\nwording") fails BadLine { line: 2, problem: :no_article }
  expect parse("\t1\twording") fails BadLine { line: 1, problem: :no_article }
  expect parse("1\t1\ta\r1\t2\tb\r") fails BadLine { line: 1, problem: :bare_return }
  expect parse([0xff, 0xfe]) fails BadLine { line: 1, problem: :not_utf8 }
}

test "any wording is read back untouched" (texts: List<Text>) {
  expected = texts.map(text => text.replace("\r", "\r\n") + ".")
  file = expected.map(wording => "1\t(a)\t" + wording.replace("\n", "\n\t\t")).join("\n")
  expect wordings(file) == expected
}

test "records may go on over lines, with CR LF or a byte-order mark" with scenarios {
  english = """
    Article 1|1.|Each Party keeps a register
    ||of vessels over 24 metres.
    |2.|It is public
    and free.
    |3.|It is kept up to date.

    """.replace("\n", "\r\n")
  french = """
    \u{feff}Article I|1.|Chaque Partie tient un registre des navires de plus de 42 mètres.
    Article I|3.|Il est tenu à jour.

    """
  expect_findings(no_words_file, [("en.tsv", english), ("fr.tsv", french)], """
    row 1: figures differ
      en Article 1, 1. (line 1): "24"
      fr Article I, 1. (line 1): "42"
    row 2: missing from fr
      en Article 1, 2. (line 3): "It is public and free."

    """)
}
