import ./helpers { find, found, found_by, language }

test "signs and fractions count, and hyphens and units don't" {
  expect found("en", "at -18 °C (−0.40 °F)") == "-0.4, -18"
  expect found("zh", "低于-18度") == "-18"
  expect found("en", "CFC-11 at 5%-7% over 2-3 km² and ½ mile") == "11, 2, 3, 5, 7, ½"
}

test "a minus sign counts however it's typed, wherever a number can begin" {
  before =
    each("", "at ", "7 ", "7\n", "(", "“", "T=", "≤", "<", "T:", "$", "7～", "低于", "度，", "度、")
  rules = language("en")
  for sign in ["-", "‐", "‑", "–", "－", "−", "− "] {
    for number in ["18", "1,500.5", ".5", "$18", "½"] {
      text = "{before}{sign}{number}"
      expect (text, find(text, rules).last()?.figure.value.starts_with("-")) == (text, true)
    }
  }
}

test "a dash that joins or sets off isn't a minus sign" {
  dash = each("-", "‐", "‑", "–", "－")
  text =
    each("7_18", "7 _ 18", "7%_18%", "7°_18°", "$7_$18", "7 €_18 €", "(7)_18", "7 +/_18", "7 A_18")
  expect found("en", text.replace("_", dash)) == "18, 7"
}

test "each power of ten is a figure of its own" {
  digits = "⁰¹²³⁴⁵⁶⁷⁸⁹".char_list()
  powers = List.filled_by(100, at => "{at}".bytes.map(digit => "{digits[digit - '0']}").join(""))
  all = powers.flat_map(power => [found("en", "10{power}"), found("en", "10⁻{power}")])
  expect Set.of(all).size == 200
  expect found("en", "5 mg·m⁻³") == "5"
}

table Piece | text: Str {
  article   | "article "
  item      | "point "
  month     | "May"
  word      | "and"
  letter    | "a"
  space     | " "
  comma     | ","
  point     | "."
  dash      | "-"
  slash     | "/"
  open      | "("
  close     | ")"
  day       | "5"
  group     | "100"
  year      | "2027"
}

test "no changed digit goes unnoticed, whatever surrounds it" (
  before: List<Piece>,
  after: List<Piece>,
) {
  start = before.map(piece => piece.text).join("")
  end = after.map(piece => piece.text).join("")
  expect found("en", "{start}3{end}") != found("en", "{start}4{end}")
}

test "any wording can be read" (wording: Text) { _ = found(each("fr", "zh"), wording) }

expect found("en", "No.7 (.5) -.25") == "-0.25, 0.5, 7"
expect found("en", "45°30'15") == "15, 30, 45"
