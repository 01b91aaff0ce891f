import ./helpers { find, found, found_by, language }

test "signs and fractions count, and hyphens and units don't" {
  expect found("en", "at -18 °C (−0.40 °F)") == "-0.4, -18"
  expect found("zh", "低于-18度") == "-18"
  expect found("en", "CFC-11 at 5%-7% over 2-3 km² and ½ mile") == "11, 2, 3, 5, 7, ½"
}

test "a minus sign counts however it's typed, wherever a number can begin" {
  before =
    each("", "at ", "7 ", "7\n", "(", "“", "T=", "≤", "<", "T:", "$", "7～", "低于", "度，", "度、")
  rules = language("en")
  for sign in ["-", "‐", "‑", "–", "－", "−", "− "] {
    for number in ["18", "1,500.5", ".5", "$18", "½"] {
      text = "{before}{sign}{number}"
      expect (text, find(text, rules).last()?.figure.value.starts_with("-")) == (text, true)
    }
  }
}

test "a dash that joins or sets off isn't a minus sign" {
  dash = each("-", "‐", "‑", "–", "－")
  text =
    each("7_18", "7 _ 18", "7%_18%", "7°_18°", "$7_$18", "7 €_18 €", "(7)_18", "7 +/_18", "7 A_18")
  expect found("en", text.replace("_", dash)) == "18, 7"
}

test "each power of ten is a figure of its own" {
  digits = "⁰¹²³⁴⁵⁶⁷⁸⁹".char_list()
  powers = List.filled_by(100, at => "{at}".bytes.map(digit => "{digits[digit - '0']}").join(""))
  all = powers.flat_map(power => [found("en", "10{power}"), found("en", "10⁻{power}")])
  expect Set.of(all).size == 200
  expect found("en", "5 mg·m⁻³") == "5"
}

table Piece | text: Str {
  article   | "article "
  item      | "point "
  month     | "May"
  word      | "and"
  letter    | "a"
  space     | " "
  comma     | ","
  point     | "."
  dash      | "-"
  slash     | "/"
  open      | "("
  close     | ")"
  day       | "5"
  group     | "100"
  year      | "2027"
}

test "no changed digit goes unnoticed, whatever surrounds it" (
  before: List<Piece>,
  after: List<Piece>,
) {
  start = before.map(piece => piece.text).join("")
  end = after.map(piece => piece.text).join("")
  expect found("en", "{start}3{end}") != found("en", "{start}4{end}")
}

test "any wording can be read" (wording: Text) { _ = found(each("fr", "zh"), wording) }

expect found("en", "No.7 (.5) -.25") == "-0.25, 0.5, 7"
expect found("en", "45°30'15") == "15, 30, 45"

// Where a level may have an insertion. # is the level's number or letter, and + is the insertion.
table Slot    | pattern: Str {
  none_at_all | "(#)"
  inside      | "(#+)"
  inside_word | "(# +)"
  hyphenated  | "(#-+)"
  after       | "(#) +"
  closed_up   | "(#)+"
  after_dash  | "(#)-+"
}

type Inserted = Int where 1 <= it <= 9
data Insertion { slot: Slot, inserted: Inserted }

fn insertion_word(position: Inserted) -> Text {
  "bis ter quater quinquies sexies septies octies nonies decies".words().list()[position - 1]
}

// A level as it's written, and what its insertion adds to its figure.
fn Insertion.written(self, place: Str) -> (Text, Text) {
  is_letter = @slot == :inside and place[0].is_digit()
  insertion = if is_letter {
    copy "abcdefghi"[@inserted - 1..@inserted]
  } else {
    insertion_word(@inserted)
  }

  slot = if @slot == :inside and not is_letter { Slot.inside_word } else { @slot }
  text = slot.pattern.replace("#", place).replace("+", insertion)
  (text, if slot == :none_at_all { "" } else { "+{@inserted}" })
}

table Ending | text: Str {
  nothing    | ""
  stop       | "."
  word       | " applies"
  comma      | ", where"
  bracket    | ")"
}

test "each level keeps its insertion, wherever that's written" (
  article: Inserted?,
  levels: [Insertion; 2],
  ending: Ending,
) {
  first = if article is some(position) {
    ("5-{insertion_word(position)}", "+{position}")
  } else {
    ("5", "")
  }

  (second, third) = (levels[0].written("3"), levels[1].written("b"))
  wanted = ["article 5{first.1}", "paragraph 3{second.1}", "item 2{third.1}"]
  rules = language("en")
  for depth in 1..=3 {
    cited_text = [first.0, second.0, third.0][..depth].join("")
    for (start, others) in [("article ", ""), ("articles 4 and ", "article 4, ")] {
      text = "{start}{cited_text}{ending.text}"
      expect (text, found_by(rules, text)) == (text, others + wanted[..depth].sorted().join(", "))
    }
  }
}

test "an insertion counts in any reference's brackets, and after any of its levels" {
  expect found("en", each("paragraph (1a)", "paragraph (1 A)", "paragraph(1 a)", "paragraph 1-bis"))
    == "paragraph 1+1"
  expect found("fr", each("paragraphe 1 a) bis", "paragraphe 1.a) bis", "paragraphe 1 a-bis)"))
    == "item 1+1, paragraph 1"
  expect found("en", each("Article XX:1 bis", "Article XX(1a)")) == "article 20, paragraph 1+1"
  expect found("en", "Annex II-ter") == "annex 2+2"
  expect found("en", "article 5a-ter(1a) bis") == "article 5+1+2, paragraph 1+1+1"
  expect found("en", "article 5(1a) to (1c)") == "article 5, paragraph 1+1, paragraph 1+3"
  expect found("zh", "第5条第(1a)款") == "article 5, paragraph 1+1"
  expect found("en", "article 5(1ab)") == "article 5, paragraph 1+1+2"
  expect found("en", each("article 5 (10 m)", "article 5 (10km)", "article 5(10th)"))
    == "10, article 5"
}

test "(i) may be a letter, but only with the same insertion" {
  expect helpers.agrees_with_english("paragraph 1(i) bis", "ru", "пункт 1 и) bis")
  expect not helpers.agrees_with_english(
    "paragraph 1(i) bis",
    "ru",
    each("пункт 1 и) ter", "пункт 1 и)"),
  )
}

test "a letter that has an insertion is never just a word" {
  (code, text) = each(("es", "apartado a-bis"), ("fr", "la partie a) bis"))
  expect not helpers.agrees_with_english("nothing", code, text)
}

test "German's bis is an insertion only where it can't lead on" {
  expect found(
    "de",
    each("Artikel 5(1 bis)", "Artikel 5(1) bis", "Artikel 5(1) bis, der", "Artikel 5(1)-bis gilt"),
  ) == "article 5, paragraph 1+1"
  expect found("de", "Artikel 5(1) bis (a)") == "article 5, item 1, paragraph 1+1"
  expect found("de", "Absatz 1 a) bis und b)") == "item 1+1, item 2, paragraph 1"
  expect found("de", "Artikel 5-bis bis 7") == "article 5+1, article 7"
  expect found("de", each("Absatz 1 a) bis c)", "Absatz 1 a) bis Buchstabe c"))
    == "item 1, item 3, paragraph 1"
  expect found("de", "Absatz 1 a) bis zum 1. Mai") == "--05-01, item 1, paragraph 1"
}

test "a plain o or a after digits is still a letter, and a degree is no ordinal" {
  expect found("es", "artículo 5o y artículo 6.a)") == "article 5+15, article 6, item 1"
  expect helpers.agrees_with_english("article 5, 25 °C", "es", "artículo 5, 25ºC")
}
