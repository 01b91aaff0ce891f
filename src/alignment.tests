import random
import ./helpers { version }

// Shows each row as its paragraphs' line numbers, such as 2=2+3 for a split and 4=- for an
// omission.
fn rows_of(versions: [Version]) -> List<Text> {
  align(versions).flat_map(section => List.filled_by(section.row_count, row => {
    cells = section.columns.map(column => column.cells[row].map(each => "{each.line}").join("+"))
    cells.map(cell => cell.pad_start(1, '-')).join("=")
  }))
}

// Aligns files in which a wording such as "40 text" stands for 40 letters and then that text.
pub fn layout(files: [Str]) -> Text {
  versions = files.map(file => {
    lines = file.split(';').map(line => {
      (start, wording) = line.cut_last('|')
      (size, rest) = (wording else "").cut(' ')
      "{start}|{"x".repeat(size.to_int() else 0)} {rest else ""}"
    })

    version("en", lines.join("\n"))
  })

  rows_of(versions).join(" ")
}

test "labels find an omission among paragraphs of one length" {
  expect layout(["1|(a)|50;1|(b)|50;1|(c)|50", "1|i.|50;1|iii.|50"]) == "1=1 2=- 3=2"
  expect layout(["1|1|50;1|2|50;1|4|50", "1|1|50;1|3|50;1|4|50"]) == "1=1 2=- -=2 3=3"
}

test "lengths or figures find an omission that was renumbered" {
  expect layout(["1|1|90;1|2|300;1|3|40", "1|1|95;1|2|42"]) == "1=1 2=- 3=2"
  expect layout(["1|1|50 10;1|2|50 20;1|3|50 30", "1|1|50 20;1|2|50 30"]) == "1=- 2=1 3=2"
}

test "a short paragraph that's missing isn't taken for a split" {
  expect layout(["1|1|600;1|2|30", "1|1|630"]) == "1=1 2=-"
}

test "either version may split a paragraph, and may renumber the rest" {
  whole = "1|1|80;1|2|300;1|3|50"
  split = each("1|1|80;1|2|200;1||110;1|3|50", "1|1|80;1|2|200;1|3|110;1|4|50")
  expect layout([whole, split]) == "1=1 2=2+3 3=4"
  expect layout([split, whole]) == "1=1 2+3=2 4=3"
}

test "later versions are aligned where the first has nothing" {
  expect layout(["1|1|80", "1|1|80;1|2|99;2||40", "1|1|80;1|2|99;2||40"]) == "1=1=1 -=2=2 -=3=3"
}

test "a third version is paired where the first two lack neighbors" {
  expect layout(["1||50;3||50;4||50", "1||50;2||50;4||50", "1||50;2||50;3||50;4||50"])
    == "1=1=1 -=2=2 2=-=3 3=3=4"
  expect layout(["1|1|50;1|3|50;1|4|50", "1|1|50;1|2|50;1|4|50", "1|1|50;1|2|50;1|3|50;1|4|50"])
    == "1=1=1 -=2=2 2=-=3 3=3=4"
}

test "one version's split doesn't hide another's omission" {
  expect layout(["1|1|100;1|2|100", "1|1|100", "1|1|200"]) == "1=1=1 2=-=-"
}

test "nothing is paired across an article boundary, however well it fits" {
  expect layout(["1|1|80;1|2|200 77;2|1|50", "1|1|80;2|2|200 77;2|1|50"]) == "1=1 2=- -=2 3=3"
  other = each("2", "1 bis", "Annex I", "Preamble")
  expect layout(["1|1|80 77", "{other}|1|80 77"]) == "1=- -=1"
}

// Aligns a list of English article labels with a list in another language.
fn paired(english: Str, code: Str, other: Str) -> Text {
  versions = [("en", english), (code, other)].map(((language, list)) => {
    version(language, list.split(';').map(label => "{label}||text").join("\n"))
  })

  rows_of(versions).join(" ")
}

test "articles that have no number are paired by their headings, and never by a guess" {
  expect paired("Title;Recitals;1", "fr", "Considérants;1") == "1=- 2=1 3=2"
  expect paired("Final Act", "fr", "Déclarations") == "1=- -=1"
}

test "labels that only look alike aren't paired" {
  expect paired("Article One;Article Two;Article Three", "fr", "Article un;Article trois")
    == "1=1 2=- 3=2"
  expect paired("Article Forty;Article Fifty", "fr", "Article cinquante") == "1=- 2=1"
  expect paired("Article Forty;Article Umpty", "fr", "Article tantième") == "1=- 2=- -=1"
  expect paired("2;12", "ar", "المادة الثانية عشرة") == "1=- 2=1"
  expect paired("2;22", "ar", "المادة الثانية والعشرون") == "1=- 2=1"
  expect paired("2;102", "ar", "المادة الثانية بعد المائة") == "1=- 2=- -=1"
  expect paired(each("Part II", "Schedule II"), "fr", "Article 2") == "1=- -=1"
  expect paired("5.1", "fr", "5 bis") == "1=- -=1"
}

test "a numeral that's typed as one character is a part of its label" {
  expect paired("Annex Ⅱ;Annex III", "zh", "附件Ⅲ") == "1=- 2=1"
  expect paired("Article 1", "zh", "第一〇一条") == "1=- -=1"
}

test "a language that runs much longer is scaled" {
  expect layout(["1||3000;2|1|100;2|2|100", "1||6000;2|1|200"]) == "1=1 2=2 3=-"
}

type Few = u8 where it <= 3
data Record { article: Few, label: Few, length: u8, figure: Few }

test "any versions keep their order, and their articles apart" (files: [List<Record>; 3]) {
  versions = files.map(file => {
    lines = file.map(each => "{each.article}|{each.label}|{"x".repeat(each.length)} {each.figure}")
    version("en", lines.join("\n"))
  })

  sections = align(versions)
  for index, file in files {
    lines = sections.flat_map(
      section => section.columns[index].cells.flat_map(cell => cell.map(each => each.line))
    )
    expect lines == List.filled_by(file.size, at => at + 1)
  }

  for section in sections {
    expect Set.of(section.columns.filter_map(column => column.article?.label)).size == 1
    for row in 0..section.row_count {
      expect section.columns.any(column => not column.cells[row].is_empty())
    }
  }
}

// Checks that no record has two rows, when each of three versions is one of these.
fn expect_one_row_each(choices: [Version]) {
  for first in choices {
    for second in choices {
      for third in choices {
        versions = [first, second, third]
        labels = versions.flat_map(each => each.articles.flat_map(article => {
          article.paragraphs.map(paragraph => "{article.label} {paragraph.label}")
        }))

        expect (labels, rows_of(versions).size) == (labels, Set.of(labels).size)
      }
    }
  }
}

test "an article has one row, whichever articles each version lacks" {
  var files: List<Text> = [""]
  for label in ["Preamble", "1", "1 bis", "Annex I"] {
    files = files + files.map(file => "{file}{label}||x\n")
  }

  expect_one_row_each(files.map(file => version("en", file)))
}

test "a numbered paragraph has one row, whichever middle one each version lacks" {
  whole = "1|1|x\n1|2|x\n1|3|x\n1|4|x\n1|5|x\n"
  files = ["none", "2", "3", "4"].map(lost => whole.replace("1|{lost}|x\n", ""))
  expect_one_row_each(files.map(file => version("en", file)))
}

// This is the hard case: the translator renumbers after every split and omission, lengths vary by a
// sixth, and only a third of the paragraphs have a figure.
test "at least 95% of a made-up translation's rows are recovered" {
  var rng = random.new(1), ours = List<Text>(), theirs = List<Text>(), expected = List<Text>()
  for article in 1..=150 {
    var label = 0
    for number in 1..=2 + rng.below(7) {
      length = 60 + rng.below(500)
      figure = if rng.below(3) == 0 { "{rng.below(1000)}" } else { "" }
      ours.push("{article}|{number}|{"x".repeat(length)} {figure}")

      translated = length * (100 + rng.below(40)) / 100
      first = translated * (30 + rng.below(40)) / 100
      pieces: List<Int> = match rng.below(15) {
        0 => []
        1 => [first, translated - first]
        else => [translated]
      }

      var lines = List<Text>()
      for at, piece in pieces {
        label += 1
        theirs.push("{article}|{label}|{"x".repeat(piece)} {if at == 0 { figure } else { "" }}")
        lines.push("{theirs.size}")
      }

      expected.push("{ours.size}={lines.join("+").pad_start(1, '-')}")
    }
  }

  found = Set.of(rows_of([version("en", ours.join("\n")), version("fr", theirs.join("\n"))]))
  expect 100 * expected.count(row => found.has(row)) / expected.size >= 95
}
