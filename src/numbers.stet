// Reads a number by a language's conventions. Its value is text, such as "1500.25", so that it's
// exact at any size. Equal numbers have the same text.
import ./conventions { Conventions }
import ./tokens { Found, Token }

// The digits on each side of a decimal mark.
pub data Digits { whole: Text, fraction: Text }

// The value of these digits times ten to the power of `exponent`.
pub fn Digits.value(self, exponent: conventions.Exponent) -> Text {
  padded = @fraction.pad_end(exponent, '0')
  whole = without_leading_zeros(@whole + padded[..exponent])
  fraction = padded[exponent..]
  last = fraction.bytes.find_last_where(digit => digit != '0') else return whole
  "{whole}.{fraction[..last + 1]}"
}

pub fn without_leading_zeros(digits: Str) -> Text {
  first = digits.bytes.find_where(digit => digit != '0') else return "0"
  digits[first..]
}

// Translators leave other languages' marks in, so the usual ones count along with those supplied.
fn is_number_mark(token: Token, rules: Conventions) -> Bool {
  token.is_one_of([".", ",", "'", "’", rules.decimal]) or rules.grouping.has(token.text)
}

// The digits and marks that are written without a space at the start of `tokens`, as in 1,500.25.
fn unspaced_run(tokens: [Token], rules: Conventions) -> [Token] {
  if tokens.first()?.kind != :digits { return tokens[..0] }
  var size = 1
  while tokens[size..] is [mark, digits, ..] and digits.kind == :digits {
    if mark.gap != :joined or digits.gap != :joined or not is_number_mark(mark, rules) { break }

    // These are minutes and seconds, as in 30'15".
    if mark.is_one_of(["'", "’"]) and mark.text != rules.decimal and digits.text.size < 3 { break }
    size += 2
  }

  tokens[..size]
}

// Whether `run` is bare digits, or digits in groups of three with one kind of mark between.
spec fn is_in_threes(run: [Token], mark: Str) -> Bool {
  run.size % 2 == 1
    and (run.size == 1 or (run[0].text.size <= 3 and not run[0].text.starts_with("0")))
    and every at, token in run {
      if at % 2 == 1 {
        token.kind == :mark and token.text == mark
      } else {
        token.kind == :digits and (at == 0 or token.text.size == 3)
      }
    }
}

proof fn groups_are_the_digits(run: [Token]) {
  require every token in run { token.kind != :word }
  claim run.filter(token => token.kind == :digits).map(token => token.text).join("")
    == tokens.unmarked(run)

  if run.size > 0 { groups_are_the_digits(run[..run.size - 1]) }
}

// The digits of a run, if it's a whole number: 1234567, 1,234,567, 12,34,567 or 123,4567.
fn ungrouped(run: [Token], rules: Conventions) -> Text? {
  claim every any_mark: Text {
    if is_in_threes(run, any_mark) { result is some(digits) and digits == tokens.unmarked(run) }
  }

  // Its last group has three digits, or four in a language that counts in ten thousands.
  claim if result is not none and run.size > 1 and run[run.size - 1].kind == :digits {
    run[run.size - 1].text.size == 3
      or (run[run.size - 1].text.size == 4 and rules.multipliers.has_meaning(4))
  }

  [first, mark, ..] = run else return run[0].text
  if first.text.starts_with("0") { return none }
  if run.any(token => token.kind == :mark and token.text != mark.text) { return none }

  groups = run.filter(token => token.kind == :digits).map(token => token.text)
  prove if (every token in run { token.kind != :word }) {
    groups.join("") == tokens.unmarked(run)
  } by {
    groups_are_the_digits(run)
  }

  sizes = groups.map(group => group.size)
  is_grouped = has_groups(sizes, 3, last: 3)
    or has_groups(sizes, 2, last: 3)
    or (has_groups(sizes, 4, last: 4) and groups_in_fours(mark, rules))
  if is_grouped { groups.join("") } else { none }
}

// A language groups in fours only if it has a multiplier for ten thousand, such as 万.
fn groups_in_fours(mark: Token, rules: Conventions) -> Bool {
  rules.grouping.has(mark.text) and rules.multipliers.has_meaning(4)
}

fn has_groups(sizes: [Int], width: Int, last: Int) -> Bool {
  middle = sizes[1..sizes.size - 1]
  sizes[0] <= width and middle.all(size => size == width) and sizes.last() == last
}

// A last mark that could be either kind, as in 1,500, is what the conventions say that it is.
fn read_run(run: [Token], rules: Conventions) -> Digits? {
  // Whichever marks a language has, a whole number is just its digits.
  claim every grouping: Text {
    if grouping != rules.decimal and is_in_threes(run, grouping) {
      result is some(number) and number.whole == tokens.unmarked(run) and number.fraction == ""
    }
  }

  // And one with decimals is its digits on each side of the decimal mark.
  claim every grouping: Text {
    if grouping != rules.decimal
        and run.size >= 3
        and is_in_threes(run[..run.size - 2], grouping)
        and run[run.size - 2].text == rules.decimal
        and not run.any(token => token.kind != :mark and token.text == rules.decimal) {
      result is some(number)
        and number.whole == tokens.unmarked(run[..run.size - 2])
        and number.fraction == run[run.size - 1].text
    }
  }

  // Before any number of digits but three, another language's point or comma is a decimal mark too.
  // Only a language that counts in ten thousands may group four.
  claim every grouping: Text {
    if run.size >= 3
        and is_in_threes(run[..run.size - 2], grouping)
        and run[run.size - 2].kind == :mark
        and run[run.size - 2].is_one_of([".", ","])
        and not run[..run.size - 2].any(token => token.text == run[run.size - 2].text)
        and run[run.size - 1].kind == :digits
        and run[run.size - 1].text.size != 3
        and (run[run.size - 1].text.size != 4 or not rules.multipliers.has_meaning(4)) {
      result is some(number)
        and number.whole == tokens.unmarked(run[..run.size - 2])
        and number.fraction == run[run.size - 1].text
    }
  }

  if run.size == 1 { return Digits { whole: run[0].text, fraction: "" } }

  before = run[..run.size - 2]
  mark = run[run.size - 2]
  as_whole = ungrouped(run, rules).map(whole => Digits { whole, fraction: "" })
  is_repeated = before.any(token => token.text == mark.text)
  if is_repeated or not mark.is_one_of([".", ",", rules.decimal]) { return as_whole }

  fraction = run[run.size - 1].text
  as_decimal = ungrouped(before, rules).map(whole => Digits { whole, fraction })
  if mark.text == rules.decimal { as_decimal } else { as_whole else as_decimal }
}

// After a space has grouped, another language's point or comma is a decimal mark, as in 1 500.125.
fn read_last_group(run: [Token], rules: Conventions) -> Digits? {
  [group, mark, fraction] = run else return none
  if not mark.is_one_of([".", ","]) or rules.grouping.has(mark.text) { return none }
  Digits { whole: group.text, fraction: fraction.text }
}

// Adds the groups that follow spaces, on either side of the decimal mark: 1 500 000,000 25.
fn add_spaced_groups(edit number: Found<Digits>, tokens: [Token], rules: Conventions) {
  edit digits = number.value
  can_group = number.size == 1 and digits.whole.size <= 3 and not digits.whole.starts_with("0")
  while can_group and digits.fraction.is_empty() and tokens.get(number.size)?.gap == :space {
    run = unspaced_run(tokens[number.size..], rules)
    if run.is_empty() or run[0].text.size != 3 { break }
    group = read_last_group(run, rules) else read_run(run, rules) else break
    if group.whole.size != 3 { break }
    digits.whole.add(group.whole)
    digits.fraction = group.fraction
    number.size += run.size
  }

  var last_size = digits.fraction.size
  while last_size == 3 and unspaced_run(tokens[number.size..], rules) is [group] {
    if group.gap != :space or group.text.size > 3 { break }
    digits.fraction.add(group.text)
    last_size = group.text.size
    number.size += 1
  }
}

fn read_digits(tokens: [Token], rules: Conventions) -> Found<Digits>? {
  // Another language's point or comma only begins a number before four digits, as in .0825.
  if tokens is [mark, digits, ..]
      and (mark.text == rules.decimal or (mark.is_one_of([".", ","]) and digits.text.size == 4)) {
    if digits.kind != :digits or digits.gap != :joined { return none }
    return Found { value: Digits { whole: "", fraction: digits.text }, size: 2 }
  }

  run = unspaced_run(tokens, rules)
  if run.is_empty() { return none }
  var number = Found { value: try read_run(run, rules), size: run.size }
  if rules.grouping.has(" ") { add_spaced_groups(edit number, tokens, rules) }
  number
}

// Reads a number with no sign. Digits that no convention explains, such as the code 4.10.2, are
// their own value.
pub fn read(tokens: [Token], rules: Conventions) -> Found<Text>? {
  number = read_digits(tokens, rules) else {
    run = unspaced_run(tokens, rules)
    if run.is_empty() { return none }
    return Found { value: run.map(token => token.text).join(""), size: run.size }
  }

  multiplier = rules.multipliers.find(tokens[number.size..]) else Found { value: u8(0), size: 0 }
  Found { value: number.value.value(multiplier.value), size: number.size + multiplier.size }
}

// Reads digits that are a number by themselves, and not the start of 1 500 or 1 million. Dates and
// cross-references take only these, so that they never take a part of an amount.
pub fn read_plain(tokens: [Token], rules: Conventions) -> Int? {
  number = try read(tokens, rules)
  if number.size == 1 { number.value.to_int() } else { none }
}

// Whether a number can begin right after the token at `at`, with no space between. It can't after
// what ends a word or an amount, as in "CFC-11", "5%-7%" and "5 €-7 €".
fn leads_to_number(words: [Token], at: Size) -> Bool {
  token = words[at]
  match token.kind {
    :digits => false
    :word => token.is_unspaced()
    :mark if token.is_mark_of(:currency_symbol) => words.get(at - 1)?.kind != :digits
    :mark => token.is_one_of([":", ",", ";", "：", "，", "；", "、"])
      or token.is_mark_of(:open_punctuation)
      or token.is_mark_of(:initial_punctuation)
      or token.is_mark_of(:math_symbol)
  }
}

// Counts the tokens of a minus sign at `at`, with the currency of -$5. A space may only follow
// the true sign, since it shows that any other is a dash.
fn minus_size(words: [Token], at: Size) -> Size {
  sign = words[at]
  next = words.get(at + 1) else return 0
  is_close = next.gap == :joined or (next.gap == :space and sign.text == "−")
  if not sign.is_one_of(["-", "−", "–"]) or not is_close { return 0 }
  if sign.gap == :joined and not leads_to_number(words, at - 1) { return 0 }
  if next.is_mark_of(:currency_symbol) { 2 } else { 1 }
}

// Reads the number that begins at `at`, with its sign, if one can begin there.
pub fn read_at(words: [Token], at: Size, rules: Conventions) -> Found<Text>? {
  sign_size = minus_size(words, at)
  if sign_size > 0 {
    rest = words[at + sign_size..]
    first = try rest.first()
    number = if first.is_number_sign() {
      Found { value: first.text, size: 1 }
    } else {
      try read(rest, rules)
    }

    return Found { value: "-{number.value}", size: sign_size + number.size }
  }

  // ½ and the ⁶ of 10⁶ are compared as they're written. The ² of km² belongs to its unit.
  word = words[at]
  if word.is_number_sign() {
    is_in_unit = word.gap == :joined and words.get(at - 1)?.kind == :word
    return if is_in_unit { none } else { Found { value: word.text, size: 1 } }
  }

  // A decimal mark can begin a number, as in (.5), but not in "No.5".
  is_after_opening =
    words.get(at - 1) is some(before) and before.is_one_of(["(", "[", "$", "£", "€"])
  if word.kind == :mark and word.gap == :joined and not is_after_opening { return none }
  read(words[at..], rules)
}

// Joins the groups of each number's whole part into one token, as if it had no grouping marks.
pub fn without_grouping(words: [Token], rules: Conventions) -> List<Token> {
  claim tokens.unmarked(result) == tokens.unmarked(words)

  var plain = List<Token>(), at: Size = 0
  while words.get(at) is some(first) {
    invariant at <= words.size and tokens.unmarked(plain) == tokens.unmarked(words[..at])

    number = if first.kind == :digits { read_digits(words[at..], rules) } else { none }
    end = at + (number?.size else max(unspaced_run(words[at..], rules).size, 1))
    whole = join_groups(words[at..end], number?.value.whole.size else 0)
    plain.push(whole.value)
    plain.extend(words[at + whole.size..end])
    at = end
  }

  plain
}

// Joins the first of some tokens to those after it, less their marks, until it has enough digits.
fn join_groups(words: [Token], digit_count: Size) -> Found<Token> {
  claim result.size <= words.size
    and tokens.unmarked([result.value]) == tokens.unmarked(words[..result.size])

  var token = copy words[0], size: Size = 1
  while token.kind == :digits and token.text.size < digit_count {
    if words[size].kind != :mark { token.text.add(words[size].text) }
    token.end = words[size].end
    size += 1
  }

  Found { value: token, size }
}
