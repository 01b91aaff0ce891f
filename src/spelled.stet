// Reads a number that's written in words. Its value is the text that its digits would have.
import ./han
import ./number_words { NumberWords, Word }
import ./tokens { Found, Token }

// A `multiplier` is one by itself, as in "a million".
pub type Kind = cardinal | ordinal | fraction | multiplier

pub data Number { value: Text, kind: Kind }

// Counts the tokens between two words of a number: a hyphen, or none for a space.
fn gap_size(tokens: [Token]) -> Size? {
  first = try tokens.first()
  size = if first.text == "-" and first.gap == :joined { 1 } else { 0 }
  if (try tokens.get(size)).gap == :wide { none } else { size }
}

// Reads what leads to a number's next word, and says whether that has a joiner.
fn read_link(tokens: [Token], words: NumberWords) -> Found<Bool>? {
  start = try gap_size(tokens)
  if han.is_zero(tokens[start]) { return Found { value: true, size: start + 1 } }
  joiner = words.joiners.find(tokens[start..]) else return Found { value: false, size: start }

  // This hyphen waits for a later word, as in "ten- and five-year terms".
  if start > 0 and tokens[start].gap != :joined { return none }
  end = start + joiner.size
  Found { value: true, size: end + (try gap_size(tokens[end..])) }
}

// The sum of two numbers, if the second fills zeros of the first.
fn filled(larger: Str, smaller: Str) -> Text? {
  // Adding never loses a digit of either, other than the zeros that are filled.
  claim if result is some(total) {
    total.size == larger.size
      and total.ends_with(smaller)
      and every at, digit in larger.bytes { digit == '0' or total[at] == digit }
  }

  kept = larger.size - smaller.size
  if kept <= 0 or smaller == "0" or larger.bytes[kept..].any(digit => digit != '0') { return none }
  larger[..kept] + smaller
}

// Whether an earlier number multiplies this word, as it does a hundred, a thousand or a multiplier.
fn is_scale(word: Word) -> Bool {
  whole = word.whole else return false
  word.is_multiplier or (whole.starts_with("100") and whole.trim_chars("0") == "1")
}

// Reads a unit, a joiner and a ten as one word, as in "خمسة وعشرون".
fn read_unit_first(unit: Found<Word>, tokens: [Token], words: NumberWords) -> Found<Word>? {
  digit = try unit.value.whole
  if digit.size != 1 { return none }
  link = try read_link(tokens[unit.size..], words)
  ten = try words.words.find(tokens[unit.size + link.size..])
  tens = try ten.value.whole
  if not link.value or tens.size != 2 or not (unit.value.is_cardinal or ten.value.is_ordinal) {
    return none
  }

  Found {
    value: Word {
      whole: try filled(tens, digit),
      is_cardinal: unit.value.is_cardinal and ten.value.is_cardinal,
      is_ordinal: ten.value.is_ordinal,
    },
    size: unit.size + link.size + ten.size,
  }
}

fn read_word(tokens: [Token], words: NumberWords) -> Found<Word>? {
  word = try words.words.find(tokens)
  if words.units_first { read_unit_first(word, tokens, words) else word } else { word }
}

// One of the amounts that a number is the sum of. Each fills zeros of the one before, which ends at
// the token `start`.
type Term { value: Text, start: Size, has_joiner: Bool }

fn sum(terms: [Term]) -> Text {
  var total = copy terms[0].value
  for term in terms[1..] {
    total = filled(total, term.value) else panic("each term fills zeros of the one before")
  }

  total
}

// The first of the terms that multiply `scale`, which are the smaller ones. A hundred only takes
// those since the last joiner, so "twenty and two hundred" isn't 2,200.
fn first_factor(terms: [Term], scale: Str) -> Size {
  first = terms.find_where(term => term.value.size < scale.size) else terms.size
  if scale.size > 3 { return first }
  max(first, terms.find_last_where(term => term.has_joiner) else 0)
}

// The term that begins a second number, when those from `first` on multiply a scale that the first
// number already has. It follows a joiner if it can, and the last one that makes a rising range, as
// in "one hundred thousand and | two hundred and fifty thousand".
fn second_number_at(terms: [Term], first: Size, zeros: Str) -> Size {
  var start = first
  for at in reverse first..terms.size {
    if not terms[at].has_joiner { continue }
    start = at
    if sum(terms[at..]).size + zeros.size >= terms[0].value.size { break }
  }

  start
}

// Reads the longest whole number that `tokens` begin with. It stops short of a word that could be a
// fraction of it, as in "one hundredth", if that's to be read `with_fractions`.
pub fn read_whole(tokens: [Token], words: NumberWords, with_fractions: Bool) -> Found<Number>? {
  var terms = List<Term>(), size: Size = 0, kind = Kind.cardinal, takes_cardinal = true
  loop {
    link = if terms.is_empty() {
      Found { value: false, size: 0 }
    } else {
      read_link(tokens[size..], words) else break
    }

    Found { value: word, size: word_size } = read_word(tokens[size + link.size..], words) else break
    var term = Term { value: word.whole else break, start: size, has_joiner: link.value }
    if not takes_cardinal and not word.is_ordinal { break }

    can_multiply =
      is_scale(word) and takes_cardinal and not link.value and terms.first()?.value != "0"
    first = if can_multiply { first_factor(terms, term.value) } else { terms.size }
    if first < terms.size and with_fractions and word.fraction is not none { break }
    zeros = copy term.value[1..]
    if first < terms.size {
      term = Term { ..terms[first], value: sum(terms[first..]) + zeros }
    }

    if first > 0 and filled(terms[first - 1].value, term.value) is none {
      end = second_number_at(terms, first, zeros)
      if end < terms.size { (size, kind) = (terms[end].start, Kind.cardinal) }
      terms.truncate(end)
      break
    }

    is_bare = terms.is_empty() and not word.is_cardinal
    kind = if word.is_ordinal { :ordinal } else if is_bare { :multiplier } else { :cardinal }
    takes_cardinal = word.is_cardinal or not word.is_ordinal
    terms.truncate(first)
    terms.push(term)
    size += link.size + word_size
  }

  if terms.is_empty() { none } else { Found { value: Number { value: sum(terms), kind }, size } }
}

// Reads a fraction word, and multiplies it by the cardinal before it, which is `times`.
fn read_fraction(tokens: [Token], times: Found<Number>, words: NumberWords) -> Found<Number>? {
  start = if times.size == 0 { 0 } else { times.size + (try gap_size(tokens[times.size..])) }
  word = try words.words.find(tokens[start..])
  fraction = try word.value.fraction
  numerator = try (try times.value.value.to_int()).checked_mul(fraction.numerator)
  Found {
    value: Number { value: "{numerator}/{fraction.denominator}", kind: :fraction },
    size: start + word.size,
  }
}

// Reads the longest number that `tokens` begin with.
pub fn read(tokens: [Token], words: NumberWords) -> Found<Number>? {
  whole = han.read_digits(tokens) else read_whole(tokens, words, with_fractions: true) else {
    one = Found { value: Number { value: "1", kind: :cardinal }, size: 0 }
    return read_fraction(tokens, one, words)
  }

  fraction = if whole.value.kind == :cardinal { read_fraction(tokens, whole, words) } else { none }
  fraction else han.read_rest(whole, tokens, words) else whole
}
