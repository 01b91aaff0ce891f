// Reads a number that's given twice, as in "thirty (30)" and "30 (thirty)".
import ./labels
import ./tokens { Found, Token }

// A number in words or in digits, and the tokens that it takes.
pub data Form { value: Text, is_spelled: Bool, is_ordinal: Bool, size: Size }

// Digits, with any ending that makes them an ordinal.
pub fn digits_form(digits: Found<Text>, after: [Token]) -> Form {
  ending = labels.ordinal_ending_size(after)
  Form {
    value: digits.value,
    is_spelled: false,
    is_ordinal: ending > 0,
    size: digits.size + ending,
  }
}

fn is_repeat(words: Form, digits: Form) -> Bool {
  words.is_spelled
    and not digits.is_spelled
    and words.value == digits.value
    and (words.is_ordinal or not digits.is_ordinal)
}

// The `first` form of a number, and the `size` of both with their brackets.
pub data Repeat { first: Form, is_ordinal: Bool, size: Size }

// Reads a number at `at` whose other form follows it, alone in brackets.
pub fn read(words: [Token], at: Size, read_form: fn(Size) -> Form?) -> Repeat? {
  first = try read_form(at)
  opening = at + first.size
  if words.get(opening)?.is_mark_of(:open_punctuation) != true { return none }
  second = try read_form(opening + 1)
  closing = opening + 1 + second.size
  if words.get(closing)?.is_mark_of(:close_punctuation) != true { return none }
  if not is_repeat(first, second) and not is_repeat(second, first) { return none }
  Repeat { first, is_ordinal: first.is_ordinal or second.is_ordinal, size: closing + 1 - at }
}
