// Cuts text into digits, words and marks, so that other modules needn't know about scripts or case.
import unicode
import ./numerals { Numeral }

pub type Kind = digits | word | mark

// What comes before a token. A line break counts as one space, however the lines are padded.
pub type Gap = joined | space | wide

// `text` has ASCII digits, points and hyphens, and folded case. `start` and `end` are the bytes
// that it was read from. An ordinal sign, º or ª, has the text "o" or "a". Only src/numerals.stet
// gives a token a `numeral`.
pub data Token {
  kind: Kind,
  text: Text,
  gap: Gap,
  is_capitalized: Bool,
  start: Size,
  end: Size,
  is_ordinal_sign: Bool = false,
  numeral: Numeral? = none,
}

pub fn Token.is_one_of(self, texts: [Str]) -> Bool { texts.any(text => text == @text) }

// Whether `tokens` begin with one of these.
pub fn is_next(tokens: [Token], texts: [Str]) -> Bool {
  tokens.first() is some(token) and token.is_one_of(texts)
}

// Whether `tokens` begin with one of these marks, and there's no space on either side of it.
pub fn is_link(tokens: [Token], marks: [Str]) -> Bool {
  is_next(tokens, marks) and tokens[0].gap == :joined and tokens.get(1)?.gap == :joined
}

// In these scripts a word isn't set off from its neighbors, so each letter is a token.
fn is_unspaced(letter: Char) -> Bool {
  unicode.script(letter) is :han | :hiragana | :katakana | :hangul | :thai | :lao | :khmer
    | :myanmar
}

pub fn Token.is_unspaced(self) -> Bool { @text.char_list().all(letter => is_unspaced(letter)) }

// ½ and ⁻¹² are each one mark, and not digits.
pub fn Token.is_number_sign(self) -> Bool { @is_mark_of(:other_number) }

pub fn Token.is_mark_of(self, category: unicode.Category) -> Bool {
  @kind == :mark and @text.char_list().any(char => unicode.category(char) == category)
}

fn is_superscript(char: Char) -> Bool { char is '⁻' | '⁰' | '¹' | '²' | '³' | '⁴'..='⁹' }

// The usual form of a mark that can be typed in several ways.
fn usual_form(char: Char) -> Char {
  match char {
    '‐' | '‑' | '－' => '-'
    '．' => '.'
    else => char
  }
}

fn kind_of(char: Char) -> Kind {
  if unicode.is_digit(char) { return :digits }

  // Accents are a part of their word, and a numeral such as Ⅻ is the word XII.
  is_like_letter = unicode.category(char) is :nonspacing_mark | :spacing_mark | :letter_number
  if unicode.is_letter(char) or is_like_letter { :word } else { :mark }
}

fn gap_of(spaces: [Char]) -> Gap {
  if spaces.is_empty() { return :joined }
  is_one_space = spaces.size == 1 and spaces[0] != '\t'
  if is_one_space or spaces.count(space => space == '\n') == 1 { :space } else { :wide }
}

pub fn split(text: Str) -> List<Token> {
  var tokens = List<Token>(), spaces = List<Char>(), last = ' '
  for (start, char) in unicode.char_indices(text) {
    if unicode.is_default_ignorable(char) { continue }
    if char.is_space() {
      spaces.push(char)
      continue
    }

    kind = kind_of(char)
    stands_alone = match kind {
      :digits => false
      // "5ºbis" has an ordinal sign, and "25ºC" has a unit.
      :word => is_unspaced(last)
        or is_unspaced(char)
        or (tokens.last()?.is_ordinal_sign == true and not unicode.is_upper(char))
      :mark => not (is_superscript(last) and is_superscript(char))
    }

    if stands_alone or not spaces.is_empty() or tokens.last()?.kind != kind {
      gap: Gap = if tokens.is_empty() { :wide } else { gap_of(spaces) }
      is_capitalized = unicode.is_upper(char)
      tokens.push(Token { kind, text: "", gap, is_capitalized, start, end: start })
    }

    edit token = tokens[tokens.size - 1]
    token.end = start + char.utf8_size()
    token.is_ordinal_sign = token.text.is_empty() and char is 'º' | 'ª'
    if unicode.digit_value(char) is some(digit) {
      token.text.add_int(digit)
    } else {
      token.text.push_char(usual_form(char))
    }

    last = char
    spaces.clear()
  }

  for edit token in tokens {
    if token.kind == :word { token.text = unicode.fold_simple(unicode.nfkc(token.text)) }
  }

  tokens
}

// Something that was read from the start of some tokens, and how many of them it took.
pub data Found<T> { value: T, size: Size }

// Words and phrases, each with a meaning. They're looked up by their first token.
pub type Phrases<T> { by_first: Map<Text, List<(List<Token>, T)>> }

pub fn Phrases.new() -> Phrases<T> { Phrases { by_first: Map() } }

pub type PhraseError = blank | has_two_meanings(Text)

pub fn Phrases.add<T: Equal + Copy>(edit self, phrase: Str, take meaning: T) {
  @add_words(phrase, split(phrase), meaning)
}

// The same, for a phrase that's to be matched as these tokens.
pub fn Phrases.add_words<T: Equal + Copy>(
  edit self,
  phrase: Str,
  take words: List<Token>,
  take meaning: T,
) {
  first = words.first() else fail PhraseError.blank
  if @find(words) is some(known) and known.size == words.size and known.value != meaning {
    fail PhraseError.has_two_meanings(phrase)
  }

  @by_first.get_or_insert(first.text, []).push((words, meaning))
}

pub fn Phrases.has_first(self, token: Token) -> Bool { @by_first.has(token.text) }

pub fn Phrases.has_meaning<T: Equal>(self, meaning: T) -> Bool {
  @by_first.any((_, phrases) => phrases.any(phrase => phrase.1 == meaning))
}

// A word that's supplied with a capital needs one in the text, which tells "May" from "may".
fn begins_with(tokens: [Token], words: [Token]) -> Bool {
  for at, word in words {
    token = tokens.get(at) else return false
    if token.text != word.text or (word.is_capitalized and not token.is_capitalized) {
      return false
    }
  }

  true
}

// Finds a phrase of a few tokens that `tokens` end with.
pub fn Phrases.find_at_end<T: Copy>(self, tokens: [Token]) -> Found<T>? {
  for size in reverse 1..min(tokens.size, 5) + 1 {
    if @find(tokens.last_items(size)) is some(found) and found.size == size { return found }
  }

  none
}

// Finds the longest phrase that `tokens` begin with.
pub fn Phrases.find<T: Copy>(self, tokens: [Token]) -> Found<T>? {
  first = try tokens.first()
  var longest: Found<T>? = none
  for (words, value) in try @by_first.get(first.text) {
    if words.size > (longest?.size else 0) and begins_with(tokens, words) {
      longest = Found { value, size: words.size }
    }
  }

  longest
}

// All the digits and letters of some tokens, in order.
pub spec fn unmarked(words: [Token]) -> [u8] {
  words.flat_map(word => if word.kind == :mark { [] } else { word.text.bytes })
}
