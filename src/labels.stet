// Reads labels as positions, so that (c), в), iii., 3 and 三 all mean the third.
import ./conventions { Conventions, Division }
import ./tokens { Found, Token }

pub type Style = digits | spelled | letters

// What one level of a label could mean, with the likeliest first: (i) is the first or the ninth.
pub data Place { style: Style, readings: List<Int> } where readings.size > 0

const roman_numerals: List<(Text, Int)> = [
  ("m", 1000),
  ("cm", 900),
  ("d", 500),
  ("cd", 400),
  ("c", 100),
  ("xc", 90),
  ("l", 50),
  ("xl", 40),
  ("x", 10),
  ("ix", 9),
  ("v", 5),
  ("iv", 4),
  ("i", 1),
]

fn roman_value(word: Str) -> Int? {
  var rest = word, total = 0
  for (numeral, value) in roman_numerals {
    while rest.strip_prefix(numeral) is some(after) {
      rest = after
      total += value
    }
  }

  if rest.is_empty() { total } else { none }
}

// Latin letters count in every language, and go on after (z) with (aa) and (bb).
fn letter_value(word: Str, rules: Conventions) -> Int? {
  if rules.alphabet.find_where(letter => letter == word) is some(index) { return index + 1 }
  first = try word.get(0)
  if first is not 'a'..='z' or word.size > 2 or word.bytes.last() != first { return none }
  26 * (word.size - 1) + Int(first - 'a') + 1
}

const han_digits: List<Text> = ["零", "一", "二", "三", "四", "五", "六", "七", "八", "九"]

// Reads a Chinese numeral below 1,000, such as 一百二十三.
fn read_han(tokens: [Token]) -> Found<Int>? {
  var total = 0, digit = 0, size = 0
  for token in tokens {
    if token.is_one_of(["十", "百"]) {
      total += max(digit, 1) * (if token.text == "十" { 10 } else { 100 })
      digit = 0
    } else {
      digit = han_digits.find(token.text) else break
    }

    size += 1
  }

  if size == 0 { none } else { Found { value: total + digit, size } }
}

pub fn read_place(tokens: [Token], rules: Conventions) -> Found<Place>? {
  if rules.ordinals.find(tokens) is some(word) {
    return Found { value: Place { style: :spelled, readings: [Int(word.value)] }, size: word.size }
  }

  if read_han(tokens) is some(numeral) {
    return Found { value: Place { style: :spelled, readings: [numeral.value] }, size: numeral.size }
  }

  token = try tokens.first()
  if token.kind == :digits {
    return Found { value: Place { style: :digits, readings: [try token.text.to_int()] }, size: 1 }
  }

  var readings = [roman_value(token.text), letter_value(token.text, rules)].filter_map(each => each)
  if readings.is_empty() { return none }

  // Lists seldom reach 50, so (c) and (d) are likelier to be letters.
  if readings[0] >= 50 { readings.reverse() }
  Found { value: Place { style: :letters, readings }, size: 1 }
}

// The position of something inserted after a number: 5 bis, like 5a, is the first after 5.
pub fn insertion_value(token: Token, rules: Conventions) -> Int? {
  rules.insertions.find(token.text).map(index => index + 1)
}

// "Annex II, 3(a)" names an annex, and has three places. Other words are ignored.
pub data Label { divisions: List<Division>, places: List<Place> }

fn read_label(text: Str, rules: Conventions, is_heading: Bool) -> Label {
  words = tokens.split(text)
  var label = Label { divisions: [], places: [] }, at = 0
  while words.get(at) is some(word) {
    if rules.references.find(words[at..]) is some(name) {
      label.divisions.push(name.value)
      at += name.size
    } else if insertion_value(word, rules) is some(position) {
      label.places.push(Place { style: :spelled, readings: [position] })
      at += 1
    } else if read_place(words[at..], rules) is some(place) {
      // A heading's small words, such as "y" and "di", aren't letters or Roman numerals.
      is_small_word = place.value.style == :letters
        and not word.is_capitalized
        and words.get(at - 1)?.kind != :digits
        and at + 1 < words.size
      if not (is_heading and is_small_word) { label.places.push(place.value) }
      at += place.size
    } else {
      at += 1
    }
  }

  label
}

pub fn paragraph_places(text: Str, rules: Conventions) -> List<Place> {
  read_label(text, rules, is_heading: false).places
}

// Whether two labels could mean the same at every level.
pub fn agree(ours: [Place], theirs: [Place]) -> Bool {
  if ours.size != theirs.size { return false }
  for level, place in ours {
    if not place.readings.any(reading => theirs[level].readings.has(reading)) { return false }
  }

  true
}

// What an article's label means in any language. "Article V", "5" and "第五条" have the same key.
pub data ArticleKey { divisions: List<Division>, numbers: List<Int> }

pub fn article_key(text: Str, rules: Conventions) -> ArticleKey {
  label = read_label(text, rules, is_heading: true)
  divisions = label.divisions.filter(division => division != :article)
  var numbers = label.places.map(place => place.readings[0])

  // Annexes may be lettered, but Article L is the fiftieth.
  if divisions.is_empty() and label.places.first()?.readings is some([_, roman]) and roman >= 50 {
    numbers[0] = roman
  }

  ArticleKey { divisions, numbers }
}
