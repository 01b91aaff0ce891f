// Reads one level of a cross-reference, such as the 5, the (2a) or the b) of "article 5(2a) b)".
import ./conventions { Conventions, Division }
import ./insertions
import ./labels { Place }
import ./numbers
import ./tokens { Found, Token, is_link, is_next }

// Digits such as 5.2, 5,2 or 4.10.2, which may be levels or an amount. `value` is the amount.
pub data Dotted { value: Text, words: List<Token> }

// The brackets or quotation marks around a level: 2, a) or (a).
pub type Brackets = bare | closing | both

// One level of a reference as it's written: 5, 5.2, (2), (2a), a), «б» or IIa. A spelled number has
// a `spelled_division`, which it was found to cite.
pub data Level {
  place: Place,
  dotted: Dotted? = none,
  insertions: List<Int> = [],
  brackets: Brackets = :bare,
  is_small_letter: Bool = false,
  may_be_word: Bool = false,
  spelled_division: Division? = none,
}

pub fn Level.is_opened(self) -> Bool { @brackets == :both }

pub fn Level.is_closed(self) -> Bool { @brackets != :bare }

// Such a letter is usually a word, as in "under this article a State may".
pub fn Level.is_bare_letter(self) -> Bool { @is_small_letter and not @is_closed() }

// Whether its brackets are enough to make it a lower level, as in "5(2)" and "5 a)". A number's
// closing bracket alone isn't, since it may end an aside.
pub fn Level.is_set_off(self) -> Bool { @is_opened() or (@is_closed() and @is_small_letter) }

// Whether `next` is written as this is. Digits may follow a word, as in "articles premier à 5".
pub fn Level.is_written_like(self, next: Level) -> Bool {
  styles = (@place.style, next.place.style)
  (styles.0 == styles.1 or styles is (:spelled, :digits)) and @is_opened() == next.is_opened()
}

fn is_closing(tokens: [Token]) -> Bool { is_next(tokens, [")", "）", "»", "”", "“", "\""]) }

// Whether the first token only begins a word, as in "s'applique" and "ci-dessus". It doesn't in
// "Annex I's", "Annex I-listed" or "points a-c".
pub fn begins_word(tokens: [Token], rules: Conventions) -> Bool {
  [first, _, rest, ..] = tokens else return false
  if first.kind != :word or rest.kind != :word { return false }
  if is_link(tokens[1..], ["'", "’"]) { return rest.text != "s" }
  is_link(tokens[1..], ["-"])
    and not first.is_capitalized
    and not first.is_unspaced()
    and labels.read_place(tokens[2..], rules) is none
    and labels.insertion_value(rest, rules) is none
}

// Any mark will do, so that the marks of an amount don't decide how the words after it are read.
fn read_dotted(tokens: [Token], rules: Conventions) -> Dotted? {
  number = try numbers.read(tokens, rules)
  words = tokens[..number.size]
  is_dotted = words.size >= 3
    and words[1..].all(word => word.kind != :word and word.gap == :joined)
    and words[1..].all(word => word.kind == :mark or word.text.size <= 2)
  if is_dotted { Dotted { value: number.value, words } } else { none }
}

// Whether the first token can be a list word. A capital can't, as in "el Anexo A del Convenio",
// unless the next word has one too.
fn is_list_word(tokens: [Token], rules: Conventions) -> Bool {
  rules.list_words.find(tokens[..1]) is not none
    and (not tokens[0].is_capitalized or tokens.get(1)?.is_capitalized == true)
}

// Reads a spelled number that has been found to cite a division.
pub fn read_spelled(tokens: [Token]) -> Found<Level>? {
  division = try tokens.first()?.numeral?.division
  place = Place { style: :spelled, readings: [try tokens[0].text.to_int()] }
  Found { value: Level { place, spelled_division: division }, size: 1 }
}

pub fn read(tokens: [Token], rules: Conventions) -> Found<Level>? {
  if read_spelled(tokens) is some(level) { return level }
  if begins_word(tokens, rules) { return none }
  is_opened = is_next(tokens, ["(", "（", "«", "“", "„", "\""])
  rest = tokens[if is_opened { 1 } else { 0 }..]
  place = labels.read_place(rest, rules) else {
    (numeral, inserted) = try insertions.split_numeral(try tokens.first(), rules)
    return Found { value: Level { place: numeral, insertions: [inserted] }, size: 1 }
  }

  if place.value.style == :digits and numbers.read_plain(rest, rules) is none {
    dotted = try read_dotted(tokens, rules)
    size = dotted.words.size + labels.ordinal_sign_size(tokens[dotted.words.size..])
    return Found { value: Level { place: place.value, dotted }, size }
  }

  // Only a small letter's bracket needs no opening, as in "a bis)".
  is_small_letter = place.value.style == :letters and not rest[0].is_capitalized
  is_closed_up = tokens[0].gap == :joined
  var inner = insertions.read_in_brackets(rest[place.size..], place.value, is_closed_up, rules)
  if not (is_opened or is_small_letter) or not is_closing(rest[place.size + inner.size..]) {
    inner = Found { value: [], size: 0 }
  }

  end = place.size + inner.size
  is_closed = is_closing(rest[end..])
  if is_opened and not is_closed { return none }
  level = Level {
    place: place.value,
    insertions: inner.value,
    brackets: if is_opened { :both } else if is_closed { :closing } else { :bare },
    is_small_letter,
    may_be_word: place.value.style == :letters and not is_closed and is_list_word(rest, rules),
  }

  Found { value: level, size: tokens.size - rest.size + end + (if is_closed { 1 } else { 0 }) }
}
