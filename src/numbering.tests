// What labels settle shows in which paragraphs share a row, so these tests align whole articles.
import server/scenarios
import ./alignment { layout }
import ./helpers { example_conventions, no_words_file }
import ./main { expect_findings }

test "a version that begins at paragraph 2 lacks paragraph 1" with scenarios {
  versions = [
    (
      "en.tsv",
      """
        Article 1|1.|Each Party shall keep a register.
        Article 1|2.|Each Party shall inspect its vessels.
        Article 2|1.|Each Party shall keep a register of its vessels.
        Article 2|2.|The register shall be public.
        Article 2|3.|Any Party may withdraw.
        """,
    ),
    (
      "fr.tsv",
      """
        Article 1|2.|Chaque Partie inspecte ses navires.
        Article 1|3.|Chaque Partie fait rapport chaque année.
        Article 2|2.|Le registre est tenu à la disposition du public.
        Article 2|3.|Toute Partie peut se retirer.
        """,
    ),
  ]
  expect_findings(each(no_words_file, example_conventions), versions, """
    row 1: missing from fr
      en Article 1, 1. (line 1): "Each Party shall keep a register."
    row 3: missing from en
      fr Article 1, 3. (line 2): "Chaque Partie fait rapport chaque année."
    row 4: missing from fr
      en Article 2, 1. (line 3): "Each Party shall keep a register of its vessels."

    """)
}

test "a third version doesn't hide that another lacks paragraph 1" with scenarios {
  versions = [
    (
      "en.tsv",
      """
        Article 1|1.|Each Party shall keep a register.
        Article 1|2.|Each Party shall inspect its vessels.
        """,
    ),
    (
      "fr.tsv",
      """
        Article 1|2.|Chaque Partie inspecte ses navires.
        Article 1|3.|Chaque Partie fait rapport chaque année.
        """,
    ),
    (
      "es.tsv",
      """
        Artículo 1|1.|Cada Parte llevará un registro.
        Artículo 1|2.|Cada Parte inspeccionará sus buques.
        Artículo 1|3.|Cada Parte informará cada año.
        """,
    ),
  ]
  expect_findings(each(no_words_file, example_conventions), versions, """
    row 1: missing from fr
      en Article 1, 1. (line 1): "Each Party shall keep a register."
    row 3: missing from en
      fr Article 1, 3. (line 2): "Chaque Partie fait rapport chaque année."

    """)
}

test "a first number that runs on, or is blank, skips nothing" with scenarios {
  versions = [
    (
      "en.tsv",
      """
        Article 1|1.|Each Party shall keep a register.
        Article 2|1.|Each Party shall inspect its vessels.
        Article 2|2.|Each Party shall report every year.
        Article 3|1.|The register shall be public.
        Article 3|2.|Any Party may withdraw.
        """,
    ),
    (
      "fr.tsv",
      """
        Article 1|1.|Chaque Partie tient un registre.
        Article 2|2.|Chaque Partie inspecte ses navires.
        Article 2|3.|Chaque Partie fait rapport chaque année.
        Article 3||Le registre est ouvert au public.
        Article 3|2.|Toute Partie peut se retirer.
        """,
    ),
  ]
  expect_findings(each(no_words_file, example_conventions), versions, "")
}

test "2a and 2b are a split of 2, and a lone 2(a) is 2" with scenarios {
  versions = [
    (
      "en.tsv",
      """
        Article 1|1.|Each Party shall keep a register.
        Article 1|2.|The quota is 500 tonnes. It is reviewed every 3 years.
        Article 1|3.|Any Party may withdraw.
        Article 2|1.|Each Party shall keep a register.
        Article 2|2.|The fee is 80 francs. It is paid within 30 days.
        Article 2|3.|Any Party may withdraw.
        Article 3|1.|Each Party shall keep a register.
        Article 3|2.|The quota is 500 tonnes.
        Article 3|3.|Any Party may withdraw.
        """,
    ),
    (
      "fr.tsv",
      """
        Article 1|1.|Chaque Partie tient un registre.
        Article 1|2a|Le quota est de 500 tonnes.
        Article 1|2b|Il est révisé tous les 4 ans.
        Article 1|3.|Toute Partie peut se retirer.
        Article 2|1.|Chaque Partie tient un registre.
        Article 2|2(a)|Le droit est de 80 francs.
        Article 2|2(b)|Il est payé sous 30 jours.
        Article 2|3.|Toute Partie peut se retirer.
        Article 3|1.|Chaque Partie tient un registre.
        Article 3|2(a)|Le quota est de 600 tonnes.
        Article 3|3.|Toute Partie peut se retirer.
        """,
    ),
  ]
  expect_findings(each(no_words_file, example_conventions), versions, """
    row 2: figures differ
      en Article 1, 2. (line 2): "3"
      fr Article 1, 2a (line 2): "4"
    row 2: split in fr
      fr Article 1, 2a (line 2): "Le quota est de 500 tonnes."
      fr Article 1, 2b (line 3): "Il est révisé tous les 4 ans."
    row 5: split in fr
      fr Article 2, 2(a) (line 6): "Le droit est de 80 francs."
      fr Article 2, 2(b) (line 7): "Il est payé sous 30 jours."
    row 8: figures differ
      en Article 3, 2. (line 8): "500"
      fr Article 3, 2(a) (line 10): "600"

    """)
}

// Each version's line numbers in a row such as 2=2+3.
fn lines_in(row: Str) -> List<List<Int>> {
  row.split('=').map(cell => cell.split('+').filter_map(line => line.to_int()))
}

type Few = u8 where it <= 3
type Small = Int where 1 <= it <= 4

table Numerals | labels: Str {
  plain        | "1. 2. 3. 4. 5. 6. 7."
  bracketed    | "(1) (2) (3) (4) (5) (6) (7)"
  roman        | "I II III IV V VI VII"
  chinese      | "一、 二、 三、 四、 五、 六、 七、"
  with_article | "9.1 9.2 9.3 9.4 9.5 9.6 9.7"
}

fn Numerals.label(self, number: Int) -> Text { @labels.words().list()[number - 1] }

// Paragraphs with the same `topic` share so many figures that those would pair them.
data Content { length: u8, topic: Few }

fn Content.text(self) -> Text {
  "{@length} {List.filled_by(10 * Int(@topic), at => "{100 * Int(@topic) + at}").join(", ")}"
}

// Article 9 is numbered from `first`. Article 8 has one paragraph, whose number is `before`.
data Draft { numerals: Numerals, before: Small, first: Small, contents: List<Content> }
  where 1 <= contents.size <= 4

fn Draft.file(self) -> Text {
  var file = "8|{@numerals.label(@before).replace("9.", "8.")}|50"
  for at, content in @contents {
    file.add(";9|{@numerals.label(@first + at)}|{content.text()}")
  }

  file
}

test "the numbers below a version's first are missing from it, whatever the wording" (
  drafts: [Draft; 3],
) {
  files = drafts.map(draft => draft.file())
  rows = layout(files.map(file => file[..]))
  for row in rows.words() {
    lines = lines_in(row)
    for at, draft in drafts {
      if draft.first == draft.before + 1 or lines[at].all(line => line == 1) { continue }
      for other, own in lines {
        expect (row, own.all(line => drafts[other].first + line - 2 >= draft.first)) == (row, true)
      }
    }
  }
}

test "what's under a missing first paragraph is missing too" {
  expect layout(["1||50;1|1|50;1|(a)|90 7;1|2|50", "1|2|90 7"]) == "1=- 2=- 3=- 4=1"
  expect layout(["1|1.|50;1|1)|50;1|2)|90 7;1|2.|50", "1|2.|90 7"]) == "1=- 2=- 3=- 4=1"
  expect layout(["1|1|50;1||50", "1|2|50"]) == "1=- 2=1"
}

test "a number runs on past items, and past an article that only another version has" {
  item = each("(a)", "1)", "", "2 bis")
  expect layout(["1|1|50;1|2|50;1|{item}|50;2||50;3|1|50", "1|1|50;1|2|50;1|{item}|50;3|3|50"])
    == "1=1 2=2 3=3 4=- 5=4"
}

test "a letter, or the article's own number, isn't a first number above 1" {
  (first, second) = each(("(b)", "(c)"), ("5.1", "5.2"), ("5(1)", "5(2)"), ("5", "5.1"))
  expect layout(["5|1|50;5|2|50", "5|{first}|50;5|{second}|50"]) == "1=1 2=2"
}

table Lettering | first: Str | second: Str {
  closed_up     | "a"        | "b"
  bracketed     | "(a)"      | "(b)"
  half_open     | ". a)"     | ". b)"
  numerals      | "(i)"      | "(ii)"
}

type Treatment = kept | left_out | lone(Lettering) | split(Lettering)

// A paragraph, and what a translator made of it.
data Translated { original: Content, treatment: Treatment, pieces: [Content; 2] }
type Translation = List<Translated> where it.size <= 5

test "a number's pieces share its row, whatever the wording and whatever follows" (
  paragraphs: Translation,
) {
  var ours: List<Text> = ["9|1|50"], theirs: List<Text> = ["9|1|50"], wanted = List<List<Size>>()
  for at, each in paragraphs {
    ours.push("9|{at + 2}|{each.original.text()}")
    endings: List<Str> = match each.treatment {
      :kept => [""]
      :left_out => []
      :lone(lettering) => [lettering.first]
      :split(lettering) => [lettering.first, lettering.second]
    }

    var lines = List<Size>()
    for piece, ending in endings {
      theirs.push("9|{at + 2}{ending}|{each.pieces[piece].text()}")
      if ending != "" { lines.push(theirs.size) }
    }

    wanted.push(lines)
  }

  (whole, pieces) = (ours.join(";"), theirs.join(";"))
  for (rows, side) in [(layout([whole, pieces]), 0), (layout([pieces, whole]), 1)] {
    for row in rows.words() {
      lines = lines_in(row)
      for line in lines[side].filter(line => line > 1) {
        expect (row, wanted[line - 2].all(piece => lines[1 - side].has(piece))) == (row, true)
      }
    }
  }
}

test "a piece doesn't skip its number, but an insertion does" {
  expect layout(["1|1|50;1|2|50;1|(b)|50;1|3|50", "1|1|50;1|2(a)|50;1|2(b)|50;1|3|50"])
    == "1=1 2=2 3=3 4=4"
  expect layout(["1|1|50;1|2|50;1|3|50", "1|1|50;1|2(a)(i)|50;1|3|50"]) == "1=1 2=2 3=3"
  expect layout(["2|1|50;2|2|50;2|3|50", "2|2.1|50;2|3|50"]) == "1=- 2=1 3=2"
  expect layout(["1|1|50;1|2|50;1|3|50", "1|1|50;1|2 bis|50;1|3|50"]) == "1=1 2=- -=2 3=3"
}

test "a lower level's pieces aren't held to a paragraph's number" {
  expect layout(["7|(i)|50;7|(ii)|50", "7|1(i)|50;7|1(ii)|50"]) == "1=1 2=2"
  expect layout(["7|1|50;7|2|50", "7|1.1|50;7|1.2|50"]) == "1=1 2=2"
  expect layout(["7|1.|50;7|(2)|50;7|2.|90", "7|1.|50;7|(2)(a)|50;7|2.|90"]) == "1=1 2=2 3=3"
}

test "pieces that are numbered are a split if their lengths fit" {
  expect layout(["7|1|50;7|2|50;7|3|99;7|4|50", "7|1|50;7|2|50;7|3.1|50;7|3.2|50;7|4|50"])
    == "1=1 2=2 3=3+4 4=5"
}

test "a third piece is missing from the other version" {
  expect layout(["1|2|99;1|3|50", "1|2a|10;1|2b|50;1|2c|50;1|3|50"]) == "1=1+2 -=3 2=4"
}

test "pieces aren't held to a number that the versions count differently" {
  expect layout(["1|1|50;2|1|200;2|2|50", "1|1|50;2|2a|100;2|2b|100;2|3|50"]) == "1=1 2=2+3 3=4"
}

test "a third piece is missing, as is what's below a first 5.2 or IV" with scenarios {
  versions = [
    (
      "en.tsv",
      """
        Article 4|1.|Each Party keeps a register.
        Article 4|2.|It is public. It is free. It is kept up to date.
        Article 4|3.|Any Party may withdraw.
        Article 5|5.1|Each Party names an agent.
        Article 5|5.2|The agent reports yearly.
        Article 6|I|The seat is in Rome.
        Article 6|II|It may be moved.
        """,
    ),
    (
      "fr.tsv",
      """
        Article 4|1.|Chaque Partie tient un registre.
        Article 4|2a|Il est public.
        Article 4|2b|Il est gratuit.
        Article 4|2c|Il est tenu à jour.
        Article 4|3.|Toute Partie peut se retirer.
        Article 5|5.2|L'agent fait rapport chaque année.
        Article 6|IV|Le siège est à Rome.
        """,
    ),
  ]
  expect_findings(no_words_file, versions, """
    row 2: split in fr
      fr Article 4, 2a (line 2): "Il est public."
      fr Article 4, 2b (line 3): "Il est gratuit."
    row 3: missing from en
      fr Article 4, 2c (line 4): "Il est tenu à jour."
    row 5: missing from fr
      en Article 5, 5.1 (line 4): "Each Party names an agent."
    row 7: missing from fr
      en Article 6, I (line 6): "The seat is in Rome."
    row 8: missing from fr
      en Article 6, II (line 7): "It may be moved."
    row 9: missing from en
      fr Article 6, IV (line 7): "Le siège est à Rome."

    """)
}
