// The words that a language spells its numbers with.
import ./conventions { Exponent, Invalid }
import ./han
import ./tokens { Phrases, Token }

type Whole = Int where it >= 0

// A language's `number_words` in the conventions file. README.md describes the fields.
pub data Supplied {
  cardinals: Map<Text, Whole> = Map(),
  ordinals: Map<Text, Whole> = Map(),
  fractions: Map<Text, Text> = Map(),
  joiners: List<Text> = [],
  doubtful: List<Text> = [],
  periods: List<Text> = [],
  period_adjectives: List<Text> = [],
  units_first: Bool = false,
}

pub data Fraction { numerator: Int, denominator: Int }

// All that one word or phrase can mean, as "fifth" is both an ordinal and a fraction. `whole` is in
// digits, since a multiplier may be too large for an Int.
pub data Word {
  whole: Text? = none,
  fraction: Fraction? = none,
  is_cardinal: Bool = false,
  is_ordinal: Bool = false,
  is_multiplier: Bool = false,
}

// `beginnings` are all the ways in which a word or a joiner starts, to find them inside longer
// words.
pub data NumberWords {
  words: Phrases<Word>,
  joiners: Phrases<Bool>,
  doubtful: Phrases<Bool>,
  periods: Phrases<Bool>,
  period_adjectives: Phrases<Bool>,
  units_first: Bool,
  beginnings: Set<Text>,
}

// A part of a word. It keeps the whole word's place, so that's what is quoted.
fn piece_of(word: Token, start: Size, end: Size) -> Token {
  Token { ..word, text: word.text[start..end], gap: if start == 0 { word.gap } else { :joined } }
}

// Where each number word or joiner ends that begins at `start` in a word. A joiner can't be last,
// and the last piece may begin a phrase, as in "واثني عشر".
fn NumberWords.piece_ends(self, word: Token, start: Size) -> List<Size> {
  var ends = List<Size>(), end = start
  for char in word.text[start..].chars {
    end += char.utf8_size()
    if not @beginnings.has(word.text[start..end]) { break }
    piece = [piece_of(word, start, end)]
    fits = if end < word.text.size {
      @joiners.find(piece) is not none
    } else {
      @words.has_first(piece[0])
    }

    if fits or @words.find(piece) is not none { ends.push(end) }
  }

  ends
}

// The pieces of a word that's made wholly of number words and joiners, each as long as it can be.
fn NumberWords.pieces(self, word: Token) -> List<Token>? {
  // Each place that has been reached, with where the piece before it starts.
  var starts = Map<Size, Size>(), pending = @piece_ends(word, 0).map(end => (Size(0), end))
  while not starts.has(word.text.size) {
    (start, end) = try pending.pop()
    if starts.has(end) { continue }
    starts[end] = start
    pending.extend(@piece_ends(word, end).map(next => (end, next)))
  }

  var pieces = List<Token>(), end = word.text.size
  while end > 0 {
    pieces.push(piece_of(word, starts[end], end))
    end = starts[end]
  }

  pieces.reversed()
}

// Cuts each word such as "hundertachtzig" into its pieces, unless it's in a listed phrase.
pub fn NumberWords.split_compounds(self, all: [Token]) -> List<Token> {
  var split = List<Token>(), at: Size = 0
  while all.get(at) is some(token) {
    listed = @words.find(all[at..])
    size = listed?.size else 1
    if listed is none and token.kind == :word and @pieces(token) is some(pieces) {
      split.extend(pieces)
    } else {
      split.extend(all[at..at + size])
    }

    at += size
  }

  split
}

fn positive(digits: Str) -> Int? {
  number = try digits.to_int()
  if number > 0 and digits[0].is_digit() { number } else { none }
}

fn parse_fraction(text: Str) -> Fraction? {
  (above, below) = text.cut('/')
  Fraction { numerator: try positive(above), denominator: try positive(try below) }
}

fn power_of_ten(exponent: Exponent) -> Text { "1" + "0".repeat(exponent) }

// A phrase's words, whatever their case.
fn key_of(phrase: Str) -> List<Text> { tokens.split(phrase).map(token => token.text) }

// Both meanings together, unless they give different values.
fn Word.merged(self, other: Word) -> Word? {
  if (@whole, other.whole) is (some(ours), some(theirs)) and ours != theirs { return none }
  if (@fraction, other.fraction) is (some(ours), some(theirs)) and ours != theirs { return none }
  Word {
    whole: @whole else other.whole,
    fraction: @fraction else other.fraction,
    is_cardinal: @is_cardinal or other.is_cardinal,
    is_ordinal: @is_ordinal or other.is_ordinal,
    is_multiplier: @is_multiplier or other.is_multiplier,
  }
}

fn listed_words(supplied: Supplied, multipliers: Map<Text, Exponent>) -> List<(Text, Word)> {
  var all = List<(Text, Word)>()
  for phrase, exponent in multipliers {
    // The 百万 of 二千五百万 has to be read as two words.
    if han.is_compound(key_of(phrase)) { continue }
    all.push((phrase, Word { whole: power_of_ten(exponent), is_multiplier: true }))
  }

  for phrase, value in supplied.cardinals {
    all.push((phrase, Word { whole: "{value}", is_cardinal: true }))
  }

  for phrase, value in supplied.ordinals {
    all.push((phrase, Word { whole: "{value}", is_ordinal: true }))
  }

  for phrase, value in supplied.fractions {
    fraction = parse_fraction(value) else fail Invalid {
      message: "\"{phrase}\" is \"{value}\", which isn't a fraction such as \"1/3\"",
    }

    all.push((phrase, Word { fraction }))
  }

  all
}

fn beginnings_of(phrases: [Text]) -> Set<Text> {
  var all = Set<Text>()
  for phrase in phrases {
    [word, ..] = key_of(phrase) else continue
    var beginning = ""
    for char in word.chars {
      beginning.push_char(char)
      all.add(beginning)
    }
  }

  all
}

pub fn check(supplied: Supplied, multipliers: Map<Text, Exponent>) -> NumberWords {
  var listed = listed_words(supplied, multipliers)
  var meanings = Map<List<Text>, Word>()
  for (phrase, word) in listed {
    edit meaning = meanings.get_or_insert(key_of(phrase), Word {})
    meaning = meaning.merged(word) else fail Invalid { message: "\"{phrase}\" has two values" }
  }

  // A language may give a Chinese numeral a value of its own.
  for (numeral, word) in han.words() {
    edit meaning = meanings.get_or_insert(key_of(numeral), Word {})
    meaning = meaning.merged(word) else continue
    listed.push((numeral, word))
  }

  var all = NumberWords {
    words: conventions.phrases(listed.map(((phrase, _)) => (phrase, meanings[key_of(phrase)]))),
    joiners: conventions.phrases(supplied.joiners.map(word => (word, true))),
    doubtful: Phrases.new(),
    periods: conventions.phrases(supplied.periods.map(word => (word, true))),
    period_adjectives: conventions.phrases(supplied.period_adjectives.map(word => (word, true))),
    units_first: supplied.units_first,
    beginnings: beginnings_of(listed.map(((phrase, _)) => phrase) + supplied.joiners),
  }

  // These are looked for in wording whose compounds have been cut.
  for phrase in supplied.doubtful {
    all.doubtful.add_words(phrase, all.split_compounds(tokens.split(phrase)), true) catch _ {
      fail Invalid { message: "a word is blank" }
    }
  }

  all
}
