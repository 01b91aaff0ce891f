// Writes the same numbers among the same words in two languages, each with marks of its own.
import ./findings { Finding }
import ./helpers { language }

table Word | english: Str | french: Str {
  article  | "article "   | "article "
  point    | "point "     | "point "
  month    | "May "       | "mai "
  list     | "and "       | "et "
  unit     | "tonnes "    | "tonnes "
  comma    | ", "         | ", "
  stop     | ". "         | ". "
  minus    | "-"          | "-"
  level    | "(2) "       | "(2) "
  million  | "million "   | "millions "
  new_line | "\n"         | "\n"
}

// These look like days, years, groups of other numbers, and their decimals.
table Whole | digits: Str {
  zero      | "0"
  day       | "5"
  group     | "100"
  other     | "250"
  year      | "2000"
  two       | "100250"
  three     | "5100000"
}

table Fraction | digits: Str {
  whole        | ""
  tenths       | "5"
  thousandths  | "125"
}

table Marks | english: Str | french: Str {
  bare      | ""           | ""
  usual     | ","          | "."
  space     | " "          | " "
  swiss     | "’"          | "’"
}

data Entry { word: Word?, whole: Whole, fraction: Fraction, ours: Marks, theirs: Marks }
type Entries = List<Entry> where it.size <= 12

fn written(entry: Entry, grouping: Str, decimal: Str) -> Text {
  digits = entry.whole.digits
  var text = ""
  for at in 0..digits.size {
    if at > 0 and (digits.size - at) % 3 == 0 { text.add(grouping) }
    text.add(digits[at..at + 1])
  }

  if entry.fraction == :whole { "{text} " } else { "{text}{decimal}{entry.fraction.digits} " }
}

fn english(entries: [Entry]) -> Text {
  entries
    .map(each => "{each.word?.english else ""}{written(each, each.ours.english, ".")}")
    .join("")
}

fn french(entries: [Entry]) -> Text {
  entries
    .map(each => "{each.word?.french else ""}{written(each, each.theirs.french, ",")}")
    .join("")
}

fn findings_of(ours: Str, theirs: Str) -> List<Finding?> {
  (our_rules, their_rules) = (language("en"), language("fr"))
  first = findings.Passage.worded(Wording([ours], our_rules))
  second = findings.Passage.worded(Wording([theirs], their_rules))
  [findings.compare(first, second), findings.compare(second, first)]
}

test "marks are never a finding, whatever surrounds the numbers" (entries: Entries) {
  expect findings_of(english(entries), french(entries)) == [none, none]
}

test "marks are never a finding when clauses change places" (first: Entries, second: Entries) {
  expect findings_of("{english(first)}; {english(second)}", "{french(second)}; {french(first)}")
    == [none, none]
}

test "a changed digit is always a finding, whatever the marks" (entries: Entries, choice: u16) {
  text = french(
    entries + [Entry { word: none, whole: :day, fraction: :whole, ours: :bare, theirs: :bare }]
  )
  places = List.filled_by(text.size, at => at).filter(at => text[at].is_digit())
  at = places[choice % places.size]
  expect not findings_of("{english(entries)}5", "{text[..at]}7{text[at + 1..]}").has(none)
}

test "a number that's left out is always a finding" (before: Entries, lost: Entry, after: Entries) {
  // A 0 after decimals, as in "0,125 0", can be read as one more of them.
  if lost.whole == :zero and lost.fraction == :whole { return }
  expect not findings_of(english(before + [lost] + after), french(before + after)).has(none)
}
