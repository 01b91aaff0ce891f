// Reads labels as positions, so that (c), в), iii., 3 and 三 all mean the third.
import ./conventions { Conventions, Division }
import ./han
import ./tokens { Found, Token }

pub type Style = digits | spelled | letters

// What one level of a label could mean, with the likeliest first: (i) is the first or the ninth.
// `letter` is its place in the alphabet, if it has one.
pub data Place { style: Style, readings: List<Int>, letter: Int? = none } where readings.size > 0

// The likeliest reading. Annexes may be lettered, but Article L is the fiftieth.
pub fn Place.position(self, is_article: Bool) -> Int {
  if is_article and @readings is [_, roman] and roman >= 50 { roman } else { @readings[0] }
}

// A range's ends may be this far apart, if what lies between them is to be compared.
const longest_span = 100

pub data Span { from: Int, to: Int } where 0 <= from < to and to - from <= longest_span

// The ways to count up from one place to another, with the likelier first. (i) to (k) can only be
// letters, and (i) to (iv) only numerals, but (v) to (x) may be either.
pub fn spans(first: Place, last: Place, division: Division) -> List<Span> {
  if (first.style == :letters) != (last.style == :letters) { return [] }
  (low, high) = (first.position(division == :article), last.position(division == :article))
  are_numbers = first.letter != low and last.letter != high

  var ends = List<(Int, Int)>()
  if are_numbers { ends.push((low, high)) }
  if (first.letter, last.letter) is (some(start), some(end))
      and (division == :item or not are_numbers) {
    ends.push((start, end))
  }

  ends
    .filter(((from, to)) => from < to and to - from <= longest_span)
    .map(((from, to)) => Span { from, to })
}

const roman_numerals: List<(Text, Int)> = [
  ("m", 1000),
  ("cm", 900),
  ("d", 500),
  ("cd", 400),
  ("c", 100),
  ("xc", 90),
  ("l", 50),
  ("xl", 40),
  ("x", 10),
  ("ix", 9),
  ("v", 5),
  ("iv", 4),
  ("i", 1),
]

fn roman_value(word: Str) -> Int? {
  var rest = word, total = 0
  for (numeral, value) in roman_numerals {
    while rest.strip_prefix(numeral) is some(after) {
      rest = after
      total += value
    }
  }

  if rest.is_empty() { total } else { none }
}

// Latin letters count in every language, and go on after (z) with (aa) and (bb).
pub fn letter_value(word: Str, rules: Conventions) -> Int? {
  if rules.alphabet.find_where(letter => letter == word) is some(index) { return index + 1 }
  first = try word.get(0)
  if first is not 'a'..='z' or word.size > 2 or word.bytes.last() != first { return none }
  26 * (word.size - 1) + Int(first - 'a') + 1
}

// Counts the tokens of the º or ª that follows some digits, with any point, as in 5º and 2.ª.
pub fn ordinal_sign_size(tokens: [Token]) -> Size {
  start = if tokens.first()?.text == "." { 1 } else { 0 }
  if tokens.get(start)?.is_ordinal_sign == true { start + 1 } else { 0 }
}

pub fn read_place(tokens: [Token], rules: Conventions) -> Found<Place>? {
  if rules.ordinals.find(tokens) is some(word) {
    return Found { value: Place { style: :spelled, readings: [Int(word.value)] }, size: word.size }
  }

  if han.read_position(tokens) is some(numeral) {
    return Found { value: Place { style: :spelled, readings: [numeral.value] }, size: numeral.size }
  }

  token = try tokens.first()
  if token.kind == :digits {
    place = Place { style: :digits, readings: [try token.text.to_int()] }
    return Found { value: place, size: 1 + ordinal_sign_size(tokens[1..]) }
  }

  roman = roman_value(token.text)

  // As doubled letters, II and XX would be the 35th and the 50th.
  letter = if token.is_one_of(["ii", "xx"]) { none } else { letter_value(token.text, rules) }
  var readings = [roman, letter].filter_map(each => each)
  if readings.is_empty() { return none }

  // Lists seldom reach 50, so (c) and (d) are likelier to be letters.
  if readings[0] >= 50 { readings.reverse() }
  Found { value: Place { style: :letters, readings, letter }, size: 1 }
}

// The position of something inserted after a number: 5 bis, like 5a, is the first after 5.
pub fn insertion_value(token: Token, rules: Conventions) -> Int? {
  rules.insertions.find(token.text).map(index => index + 1)
}

// Chinese, Japanese and Korean mark an ordinal with a prefix, and name the division after it.
pub fn is_ordinal_prefix(token: Token) -> Bool { token.is_one_of(["第", "제"]) }

// Counts the tokens that make an ordinal of the digits before them, as in 5th, 5., 5.º and 5-й.
pub fn ordinal_ending_size(tokens: [Token]) -> Size {
  ending = tokens.first_items(2)
  ending.find_where(token => {
    is_letters = token.kind == :word and not token.is_unspaced()
    token.gap != :joined or not (is_letters or token.is_one_of([".", "-", "°"]))
  }) else ending.size
}

// "Paragraph 3 bis (a)" has three places. Other words are ignored.
pub fn paragraph_places(text: Str, rules: Conventions) -> List<Place> {
  words = tokens.split(text)
  var places = List<Place>(), at = 0
  while words.get(at) is some(word) {
    if rules.references.find(words[at..]) is some(name) {
      at += name.size
    } else if insertion_value(word, rules) is some(position) {
      places.push(Place { style: :spelled, readings: [position] })
      at += 1
    } else if read_place(words[at..], rules) is some(place) {
      places.push(place.value)
      at += place.size
    } else {
      at += 1
    }
  }

  places
}

// Whether two labels could mean the same at every level.
pub fn agree(ours: [Place], theirs: [Place]) -> Bool {
  if ours.size != theirs.size { return false }
  for level, place in ours {
    if not place.readings.any(reading => theirs[level].readings.has(reading)) { return false }
  }

  true
}
