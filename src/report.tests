import ./helpers { version }

fn report_on(versions: [Version]) -> Text { render(describe(versions, alignment.align(versions))) }

fn headings_of(versions: [Version]) -> List<Text> {
  report_on(versions).lines().filter(line => line.starts_with("row ")).map(line => "{line}")
}

test "a split paragraph's figures are compared as one" {
  whole = version("en", "1|1|Pay 1,500 now, and 2,500 later.")
  expect headings_of([whole, version("fr", "1|1|Payer 2 500 après.\n1||Payer 1 500.")])
    == ["row 1: split in fr"]
}

test "a blank record and a missing article are omissions" {
  versions = [version("fr", "1|1| "), version("en", "1|1|Ring\u{7} the\nbell"), version("es", "")]
  expect report_on(versions) == """
    row 1: missing from fr, es (no such article)
      en 1, 1 (line 1): "Ring the bell"

    """
}

test "each kind of disagreement has an entry" {
  versions = [
    version("en", "1||1,500 by 5 May under article 3"),
    version("de", "1||1,500 bis 6. Mai"),
  ]
  expect report_on(versions) == """
    row 1: figures differ
      en 1 (line 1): "1,500" [1500]
      de 1 (line 1): "1,500" [1.5]
    row 1: dates differ
      en 1 (line 1): "5 May" [--05-05]
      de 1 (line 1): "6. Mai" [--05-06]
    row 1: cross-references differ
      en 1 (line 1): "article 3"
      de 1 (line 1): no counterpart

    """
}

test "an article that's unpaired because its label wasn't understood says so" {
  expect report_on([version("en", "Article Umpteen||Yes"), version("fr", "Article 40||Oui")]) == """
    row 1: missing from fr (no such article)
      en Article Umpteen (line 1): "Yes"
      This article's label wasn't understood. Check it, or add its words to the conventions.
    row 2: missing from en (no such article)
      fr Article 40 (line 1): "Oui"

    """
}

test "no figure runs on from one piece of a split into the next" {
  whole = version("en", "1|1|Pay by May. Then 20 ships sail.")
  expect headings_of([whole, version("en", "1|1|Pay by May\n1||20 ships sail.")])
    == ["row 1: split in en"]
}

test "wording that's only a right-to-left mark is an omission" {
  expect report_on([version("en", "1|1|No whaling."), version("ar", "1|1|\u{200f}")]) == """
    row 1: missing from ar
      en 1, 1 (line 1): "No whaling."

    """
}

test "a no-break space in a label doesn't start another article" {
  english = version("en", "Article 1|1|Yes\nArticle\u{a0}1|2|No")
  expect report_on([english, version("fr", "1|1|Oui\n1|2|Non")]) == ""
}

table Unseen    | text: Str {
  nothing       | ""
  space         | " "
  no_break      | "\u{a0}"
  ideographic   | "\u{3000}"
  zero_width    | "\u{200b}"
  right_to_left | "\u{200f}"
  isolate       | "\u{2067}\u{2069}"
  soft_hyphen   | "\u{ad}"
  order_mark    | "\u{feff}"
}

type Few = Int where 0 <= it <= 2
data Record { article: Few, wording: Few, unseen: Unseen }
type Records = List<Record> where it.size <= 6

// The first line of each finding, for files that have `pad` at each end of each word.
fn headings(files: [Records; 2], pad: fn(Record) -> Text) -> List<Text> {
  versions = List.filled_by(2, at => {
    lines = files[at].map(each => {
      line = "_Article_ _{each.article}_|_1_|_{["", "Yes", "Pay_ _5"][each.wording]}_"
      line.replace("_", pad(each))
    })

    version(["en", "fr"][at], lines.join("\n"))
  })

  headings_of(versions)
}

test "what a reader can't see changes no finding" (files: [Records; 2]) {
  expect headings(files, each => each.unseen.text) == headings(files, _ => "")
}

test "a missing paragraph that's taken for a split is reported" {
  english = """
    Article 4|1.|Each Party shall keep a register of its vessels.
    Article 4|2.|The register shall be open to all.
    Article 4|3.|The Commission shall review the registers at each of its ordinary sessions.
    """
  french = """
    Article 4|1.|Chacune des Parties contractantes tient à jour un registre des navires qui battent son pavillon.
    Article 4|2.|La Commission examine les registres à chacune de ses sessions ordinaires.
    """
  expect report_on([version("en", english), version("fr", french)]) == """
    row 1: split in en
      en Article 4, 1. (line 1): "Each Party shall keep a register of its vessels."
      en Article 4, 2. (line 2): "The register shall be open to all."

    """
}

test "a split comes after a row's other findings, with each version that has one" {
  versions = [
    version("en", "Article 7|1.|The quota is 1,500 tonnes. It lapses after 90 days."),
    version(
      "fr",
      "Article 7|1.|Le quota est de 1 500 tonnes.\nArticle 7||Il expire après 60 jours.",
    ),
    version("es", "Artículo 7|1.|La cuota es de 1.500 toneladas.\n|1 bis.|Caduca a los 90 días."),
    version("de", ""),
  ]
  expect report_on(versions) == """
    row 1: figures differ
      en Article 7, 1. (line 1): "90"
      fr Article 7, 1. (line 1): "60"
    row 1: missing from de (no such article)
      en Article 7, 1. (line 1): "The quota is 1,500 tonnes. It lapses after 90 day…"
    row 1: split in fr, es
      fr Article 7, 1. (line 1): "Le quota est de 1 500 tonnes."
      fr Article 7 (line 2): "Il expire après 60 jours."
      es Artículo 7, 1. (line 1): "La cuota es de 1.500 toneladas."
      es Artículo 7, 1 bis. (line 2): "Caduca a los 90 días."

    """
}

test "a division's name in a title doesn't unpair its article" {
  english = """
    Article 12. Focal points|1.|Each Party names one within 90 days.
    Article 13. Amendment of annexes|1.|Any Party may propose one.
    Article 14. Annexes|1.|They are part of this Convention.
    """
  french = """
    Article 12. Correspondants|1.|Chaque Partie en désigne un sous 60 jours.
    Article 13. Amendements techniques|1.|Toute Partie peut en proposer.
    Article 14. Annexes|1.|Elles font corps avec la Convention.
    """
  expect report_on([version("en", english), version("fr", french)]) == """
    row 1: figures differ
      en Article 12. Focal points, 1. (line 1): "90"
      fr Article 12. Correspondants, 1. (line 1): "60"

    """
}

test "what a range cites between its ends is quoted as a list's entry is" {
  english =
    "Article 1|1.|Subject to articles 5 to 7.\nArticle 2|1.|Subject to subparagraphs (a) and (c)."
  french =
    "Article 1|1.|Sous réserve des articles 5 et 7.\nArticle 2|1.|Sous réserve des alinéas a) à c)."
  expect report_on([version("en", english), version("fr", french)]) == """
    row 1: cross-references differ
      en Article 1, 1. (line 1): "articles 5 to 7" [article 6]
      fr Article 1, 1. (line 1): no counterpart
    row 2: cross-references differ
      en Article 2, 1. (line 2): no counterpart
      fr Article 2, 1. (line 2): "alinéas a) à c)" [item 2]

    """
}

// The report on one paragraph in English, French and Chinese.
fn report_on_three(wordings: [Str; 3]) -> Text {
  report_on(List.filled_by(3, at => version(["en", "fr", "zh"][at], "1|1|{wordings[at]}")))
}

test "a range of references agrees with a list of all that it cites" {
  expect report_on_three(
    each(
      ["articles 5, 6 and 7.", "articles 5 à 7.", "以第五条至第七条为限。"],
      ["articles 10 to 14.", "articles 10-14.", "以第十条至第十四条为限。"],
      ["annexes I to III.", "annexes I, II et III.", "以附件一至三为限。"],
      [
        "article 5 to 30 days.",
        "l'article 5 est désormais de 30 jours.",
        "第五条的期限延长为30天。",
      ],
    )
  ) == ""
}

test "a range of dates may give its month or its year only once" {
  expect report_on_three(
    each(
      ["on June 3-14, 1992.", "du 3 au 14 juin 1992.", "于1992年6月3日至14日举行。"],
      [
        "from 17 October to 21 November 1972.",
        "du 17 octobre 1972 au 21 novembre 1972.",
        "于1972年10月17日至11月21日举行。",
      ],
      ["on 3 and 4 May 2001.", "le 3 mai 2001 et le 4 mai 2001.", "于2001年5月3日和4日举行。"],
    )
  ) == ""
}

test "a wrong end of a range of dates is reported" {
  english =
    "1||It met from 3 to 14 June 1992.\n2||The season runs from 1 November to 31 March 2028."
  french = "1||Du 3 au 15 juin 1992.\n2||La saison va du 1er novembre 2028 au 31 mars 2028."
  expect report_on([version("en", english), version("fr", french)]) == """
    row 1: dates differ
      en 1 (line 1): "14 June 1992" [1992-06-14]
      fr 1 (line 1): "15 juin 1992" [1992-06-15]
    row 2: dates differ
      en 2 (line 2): "1 November" [--11-01]
      fr 2 (line 2): "1er novembre 2028" [2028-11-01]

    """
}

// The first line of each entry in each version's sheet.
fn sheet_headings(versions: [Version]) -> List<Text> {
  entries = describe(versions, alignment.align(versions))
  List.filled_by(versions.size, at => {
    sheet(entries, at).lines().filter(line => line.starts_with("row ")).join("; ")
  })
}

test "each of a row's entries goes to just the versions that it concerns" {
  versions = [
    version("en", "1|1|The quota is 1,500 tonnes. It lapses on 5 May."),
    version("fr", "1|1|Le quota est de 1 600 tonnes. Il expire le 5 mai."),
    version("es", "1|1|La cuota es de 1.500 toneladas.\n1||Caduca el 6 de mayo."),
    version("de", ""),
    version("ru", "1|1|Квота составляет 1 500 тонн. Она истекает 5 мая."),
  ]
  expect sheet_headings(versions) == [
    "row 1: figures differ; row 1: dates differ; row 1: missing from de (no such article)",
    "row 1: figures differ",
    "row 1: dates differ; row 1: split in es",
    "row 1: missing from de (no such article)",
    "",
  ]
}

test "where the first version is blank, entries go to the one that stands in for it" {
  versions = [
    version("en", "1|1| "),
    version("fr", "1|1|30 jours"),
    version("de", "1|1|60 Tage"),
    version("es", "1|1|30 días"),
  ]
  expect sheet_headings(versions) == [
    "row 1: missing from en",
    "row 1: figures differ; row 1: missing from en",
    "row 1: figures differ",
    "",
  ]
}
