// Chinese numerals, which need no listing. They're read in two ways.
// - In a language that has `number_words`, whole numbers combine as any language's words do, in
//   src/spelled.stet. So this has their `words`, and the forms that are Chinese alone.
// - Labels and cross-references need 第十二条 in any language, with number words or without. They
//   use `read_position`, which needs no conventions.
import ./number_words { NumberWords, Word }
import ./numbers
import ./spelled { Number }
import ./tokens { Found, Token }

// Each digit is at the place of its value.
const digit_words: List<Text> = ["零", "一", "二", "三", "四", "五", "六", "七", "八", "九"]

fn cardinal(value: Str) -> Word { Word { whole: value, is_cardinal: true } }

// By themselves these are seldom numbers, as in 千克 and 万国.
fn multiplier(value: Str) -> Word { Word { whole: value, is_multiplier: true } }

// The forms for cheques, such as 陆, are left out, since they're common words too.
pub fn words() -> List<(Text, Word)> {
  var all: List<(Text, Word)> = [
    ("〇", cardinal("0")),
    ("两", cardinal("2")),
    ("兩", cardinal("2")),
    ("十", Word { ..multiplier("10"), is_cardinal: true }),
    ("百", multiplier("100")),
    ("千", multiplier("1000")),
    ("万", multiplier("10000")),
    ("萬", multiplier("10000")),
    ("亿", multiplier("100000000")),
    ("億", multiplier("100000000")),
  ]
  for value, digit in digit_words { all.push((digit, cardinal("{value}"))) }

  all
}

pub fn is_compound(phrase: [Text]) -> Bool {
  phrase.size > 1 and phrase.all(word => words().any(each => each.0 == word))
}

// It stands for the places that a number skips, as in 一百零五.
pub fn is_zero(token: Token) -> Bool { token.is_one_of(["零", "〇", "○"]) }

fn digit_of(token: Token) -> Int? {
  if is_zero(token) { 0 } else { digit_words.find(token.text) }
}

// Reads the numeral of a label or a cross-reference, such as 一百二十三. It has only digits, tens
// and hundreds. With number words, a longer one such as 一千零五 is read again as a spelled number.
pub fn read_position(tokens: [Token]) -> Found<Int>? {
  var total = 0, digit = 0, size = 0
  for token in tokens {
    if token.is_one_of(["十", "百"]) {
      total += max(digit, 1) * (if token.text == "十" { 10 } else { 100 })
      digit = 0
    } else {
      if digit > 0 { break }
      digit = digit_words.find(token.text) else break
    }

    size += 1
  }

  if size == 0 { none } else { Found { value: total + digit, size } }
}

// The digits that are written one by one at the start of `tokens`.
fn leading_digits(tokens: [Token]) -> Text {
  var digits = ""
  for at, token in tokens {
    if at > 0 and token.gap != :joined { break }
    digits.add_int(digit_of(token) else break)
  }

  digits
}

fn as_cardinal(value: Str, size: Size) -> Found<Number> {
  Found { value: Number { value, kind: :cardinal }, size }
}

// Reads a number that's written digit by digit, as 一九六九 is. Two digits are two numbers, as in
// 三四天, three or four days.
pub fn read_digits(tokens: [Token]) -> Found<Number>? {
  digits = leading_digits(tokens)
  if digits.size < 3 {
    none
  } else {
    as_cardinal(numbers.without_leading_zeros(digits), digits.size)
  }
}

// Adds any decimals and their multiplier to a whole number, as in 二点五 and 一点五亿.
fn with_decimals(whole: Found<Number>, tokens: [Token], known: NumberWords) -> Found<Number> {
  [point, first, ..] = tokens[whole.size..] else return whole
  decimals = leading_digits(tokens[whole.size + 1..])
  if point.text != "点" or decimals.is_empty() or first.gap != :joined { return whole }

  size = whole.size + 1 + decimals.size
  next = known.words.find(tokens[size..])
  if next?.value.is_cardinal == true { return whole }  // This is a time, as in 三点五十分.
  scale = if next?.value.is_multiplier == true { next } else { none }
  digits = numbers.Digits { whole: whole.value.value, fraction: decimals }
  as_cardinal(digits.value(u8((scale?.value.whole?.size else 1) - 1)), size + (scale?.size else 0))
}

// Reads on from a whole number, if it has decimals or is the denominator of 三分之二. 百分之五 is
// 5, since per cent signs aren't compared.
pub fn read_rest(whole: Found<Number>, tokens: [Token], known: NumberWords) -> Found<Number>? {
  rest = tokens[whole.size..]
  if rest.first()?.text == "点" { return with_decimals(whole, tokens, known) }
  [part, of, ..] = rest else return none
  if part.text != "分" or of.text != "之" { return none }

  above = try spelled.read_whole(rest[2..], known, with_fractions: false)
  numerator = with_decimals(above, rest[2..], known)
  size = whole.size + 2 + numerator.size
  if whole.value.value == "100" { return as_cardinal(numerator.value.value, size) }
  Found {
    value: Number { value: "{numerator.value.value}/{whole.value.value}", kind: :fraction },
    size,
  }
}
