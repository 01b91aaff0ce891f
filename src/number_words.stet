// The words that a language spells its numbers with.
import ./conventions { Exponent, Invalid }
import ./tokens { Phrases, Token }

type Whole = Int where it >= 0

// A language's `number_words` in the conventions file. README.md describes the fields.
pub data Supplied {
  cardinals: Map<Text, Whole> = Map(),
  ordinals: Map<Text, Whole> = Map(),
  fractions: Map<Text, Text> = Map(),
  joiners: List<Text> = [],
  doubtful: List<Text> = [],
  units_first: Bool = false,
}

pub data Fraction { numerator: Int, denominator: Int }

// All that one word or phrase can mean, as "fifth" is both an ordinal and a fraction. `whole` is in
// digits, since a multiplier may be too large for an Int.
pub data Word {
  whole: Text? = none,
  fraction: Fraction? = none,
  is_cardinal: Bool = false,
  is_ordinal: Bool = false,
  is_multiplier: Bool = false,
}

pub data NumberWords {
  words: Phrases<Word>,
  joiners: Phrases<Bool>,
  doubtful: Phrases<Bool>,
  units_first: Bool,
}

fn positive(digits: Str) -> Int? {
  number = try digits.to_int()
  if number > 0 and digits[0].is_digit() { number } else { none }
}

fn parse_fraction(text: Str) -> Fraction? {
  (above, below) = text.cut('/')
  Fraction { numerator: try positive(above), denominator: try positive(try below) }
}

fn power_of_ten(exponent: Exponent) -> Text { "1" + "0".repeat(exponent) }

// A phrase's words, whatever their case.
fn key_of(phrase: Str) -> List<Text> { tokens.split(phrase).map(token => token.text) }

// Both meanings together, unless they give different values.
fn Word.merged(self, other: Word) -> Word? {
  if (@whole, other.whole) is (some(ours), some(theirs)) and ours != theirs { return none }
  if (@fraction, other.fraction) is (some(ours), some(theirs)) and ours != theirs { return none }
  Word {
    whole: @whole else other.whole,
    fraction: @fraction else other.fraction,
    is_cardinal: @is_cardinal or other.is_cardinal,
    is_ordinal: @is_ordinal or other.is_ordinal,
    is_multiplier: @is_multiplier or other.is_multiplier,
  }
}

fn listed_words(supplied: Supplied, multipliers: Map<Text, Exponent>) -> List<(Text, Word)> {
  var all = List<(Text, Word)>()
  for phrase, exponent in multipliers {
    all.push((phrase, Word { whole: power_of_ten(exponent), is_multiplier: true }))
  }

  for phrase, value in supplied.cardinals {
    all.push((phrase, Word { whole: "{value}", is_cardinal: true }))
  }

  for phrase, value in supplied.ordinals {
    all.push((phrase, Word { whole: "{value}", is_ordinal: true }))
  }

  for phrase, value in supplied.fractions {
    fraction = parse_fraction(value) else fail Invalid {
      message: "\"{phrase}\" is \"{value}\", which isn't a fraction such as \"1/3\"",
    }

    all.push((phrase, Word { fraction }))
  }

  all
}

pub fn check(supplied: Supplied, multipliers: Map<Text, Exponent>) -> NumberWords {
  listed = listed_words(supplied, multipliers)
  var meanings = Map<List<Text>, Word>()
  for (phrase, word) in listed {
    edit meaning = meanings.get_or_insert(key_of(phrase), Word {})
    meaning = meaning.merged(word) else fail Invalid { message: "\"{phrase}\" has two values" }
  }

  NumberWords {
    words: conventions.phrases(listed.map(((phrase, _)) => (phrase, meanings[key_of(phrase)]))),
    joiners: conventions.phrases(supplied.joiners.map(word => (word, true))),
    doubtful: conventions.phrases(supplied.doubtful.map(phrase => (phrase, true))),
    units_first: supplied.units_first,
  }
}
