// Writes the same numbers among the same words in two languages, each with marks of its own.
import server/scenarios
import ./conventions { Conventions }
import ./helpers { agree, agrees_with_english, language, left_over, no_words_file }
import ./main { expect_findings }

table Word | english: Str | french: Str {
  article  | "article "   | "article "
  point    | "point "     | "point "
  month    | "May "       | "mai "
  list     | "and "       | "et "
  range    | "to "        | "à "
  unit     | "tonnes "    | "tonnes "
  comma    | ", "         | ", "
  stop     | ". "         | ". "
  minus    | "-"          | "-"
  level    | "(2) "       | "(2) "
  million  | "million "   | "millions "
  new_line | "\n"         | "\n"
}

// These look like days, years, groups of other numbers, and their decimals.
table Whole | digits: Str {
  zero      | "0"
  day       | "5"
  group     | "100"
  other     | "250"
  year      | "2000"
  two       | "100250"
  three     | "5100000"
}

table Fraction | digits: Str {
  whole        | ""
  tenths       | "5"
  thousandths  | "125"
}

table Marks | english: Str | french: Str {
  bare      | ""           | ""
  usual     | ","          | "."
  space     | " "          | " "
  swiss     | "’"          | "’"
}

data Entry { word: Word?, whole: Whole, fraction: Fraction, ours: Marks, theirs: Marks }
type Entries = List<Entry> where it.size <= 12

fn written(entry: Entry, grouping: Str, decimal: Str) -> Text {
  digits = entry.whole.digits
  var text = ""
  for at in 0..digits.size {
    if at > 0 and (digits.size - at) % 3 == 0 { text.add(grouping) }
    text.add(digits[at..at + 1])
  }

  if entry.fraction == :whole { "{text} " } else { "{text}{decimal}{entry.fraction.digits} " }
}

fn english(entries: [Entry]) -> Text {
  entries
    .map(each => "{each.word?.english else ""}{written(each, each.ours.english, ".")}")
    .join("")
}

fn french(entries: [Entry]) -> Text {
  entries
    .map(each => "{each.word?.french else ""}{written(each, each.theirs.french, ",")}")
    .join("")
}

test "marks are never a finding, whatever surrounds the numbers" (entries: Entries) {
  expect agrees_with_english(english(entries), "fr", french(entries))
}

test "marks are never a finding when clauses change places" (first: Entries, second: Entries) {
  expect agrees_with_english(
    "{english(first)}; {english(second)}",
    "fr",
    "{french(second)}; {french(first)}",
  )
}

test "a number agrees in any marks, whichever marks were supplied" {
  (decimal, grouping) = each((".", ","), (",", "."), (",", " "), (".", "’"), ("٫", "٬"))
  rules = Conventions { ..language("fr"), decimal, grouping: [grouping] }
  english_rules = language("en")
  for between in ["", ",", ".", "’", " ", "\u{202f}"] {
    for point in [".", ",", "．"].filter(mark => mark.replace("．", ".") != between) {
      for whole in Whole.all {
        for fraction in Fraction.all {
          entry = Entry { word: none, whole, fraction, ours: :bare, theirs: :bare }
          text = written(entry, between, point)
          if is_settled_otherwise(text, entry, rules) { continue }
          expect (text, agree(english([entry]), english_rules, text, rules)) == (text, true)
        }
      }
    }
  }
}

// A point or a comma before three digits, as in 100.250, can be either kind of mark. It's the
// decimal mark if it was supplied as that, and otherwise it groups, unless it follows other groups.
fn is_settled_otherwise(text: Str, entry: Entry, rules: Conventions) -> Bool {
  marks = text.replace("．", ".").trim().char_list().filter(char => not char.is_digit())
  last = "{marks.last() else return false}"
  match entry.fraction {
    :whole => marks.size == 1 and last == rules.decimal
    :tenths => false
    :thousandths => last != rules.decimal
      and ((marks.size == 1 and entry.whole is :day | :group | :other)
        or (marks[0].is_space() and rules.grouping.has(last)))
  }
}

test "a changed digit is always a finding, whatever the marks" (entries: Entries, choice: u16) {
  text = french(
    entries + [Entry { word: none, whole: :day, fraction: :whole, ours: :bare, theirs: :bare }]
  )
  places = List.filled_by(text.size, at => at).filter(at => text[at].is_digit())
  at = places[choice % places.size]
  expect not agrees_with_english("{english(entries)}5", "fr", "{text[..at]}7{text[at + 1..]}")
}

test "a number that's left out is always a finding" (before: Entries, lost: Entry, after: Entries) {
  // A 0 after decimals, as in "0,125 0", can be read as one more of them.
  if lost.whole == :zero and lost.fraction == :whole { return }
  expect not agrees_with_english(english(before + [lost] + after), "fr", french(before + after))
}

test "a range's wrong day is reported whichever version comes first, though in other words" {
  (english, french) = ("from 3 to 14 June", "3 navires du 4 au 14 juin")
  expect left_over(english, language("en"), french, language("fr"))
    == `"3" [--06-03] / "3", "4" [--06-04]`
  expect left_over(french, language("fr"), english, language("en")) == `"4" / `
}

test "other readings let neighbors agree, but never hide a wrong number or day" with scenarios {
  versions = [
    (
      "en.tsv",
      """
        Article 1|1.|The quotas are 120,500 250,750 310,250.
        Article 2|1.|The quotas are 120,500 250,750 310,251.
        Article 3|1.|It lets 4 ships fish from 3 to 14 June.
        """,
    ),
    (
      "fr.tsv",
      """
        Article 1|1.|Les quotas sont de 120 500 250 750 310 250.
        Article 2|1.|Les quotas sont de 120 500 250 750 310 250.
        Article 3|1.|Elle laisse 3 navires pêcher du 4 au 14 juin.
        """,
    ),
  ]
  expect_findings(no_words_file, versions, """
    row 2: figures differ
      en Article 2, 1. (line 2): "310,251" [310251]
      fr Article 2, 1. (line 2): "310 250" [310250]
    row 3: figures differ
      en Article 3, 1. (line 3): "4"
      fr Article 3, 1. (line 3): "3"
    row 3: dates differ
      en Article 3, 1. (line 3): "3" [--06-03]
      fr Article 3, 1. (line 3): "4" [--06-04]

    """)
}
