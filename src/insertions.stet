// Reads the insertions of a cross-reference, as positions: 5a and 5 bis are the first after 5. They
// can stand in four places, which are read in this order.
//
//   Where                             Examples             On which levels     Read by
//   in a Roman numeral's own word     IIa, IIbis           any                 split_numeral
//   inside the level's brackets       (1a), (1ab), a bis)  any                 read_in_brackets
//   as a letter after the level       5a, 5 A, II.A        an entry's top one  read_letter
//   as words after the level          5-bis, 1(a) bis      any                 read_words
//
// The first two are a part of the level, so src/levels.stet asks for them. The others depend on
// what's around it, so src/references.stet does.
import unicode
import ./conventions { Conventions, Division }
import ./labels { Place }
import ./levels { Level }
import ./tokens { Found, Token, is_link, is_next }

// Cuts a word such as "IIa" into its numeral and its insertion.
pub fn split_numeral(token: Token, rules: Conventions) -> (Place, Int)? {
  if not token.is_capitalized { return none }
  (numeral, ending) = unicode.split_prefix_where(token.text, char => char is 'i' | 'v' | 'x')
  if numeral.is_empty() { return none }
  place = try labels.read_place([Token { ..token, text: numeral }], rules)
  letter = if ending.char_count() == 1 { labels.letter_value(ending, rules) } else { none }
  (place.value, try (labels.insertion_value(Token { ..token, text: ending }, rules) else letter))
}

// Reads what follows a place inside its brackets: letters if it's in digits, and then words.
pub fn read_in_brackets(
  tokens: [Token],
  place: Place,
  is_closed_up: Bool,
  rules: Conventions,
) -> Found<List<Int>> {
  var found = Found { value: List<Int>(), size: 0 }
  start = if is_link(tokens, ["-"]) { 1 } else { 0 }
  if place.style == :digits
      and tokens.get(start) is some(token)
      and letters_in_brackets(token, is_closed_up, rules) is some(letters) {
    found = Found { value: letters, size: start + 1 }
  }

  words = read_words(tokens[found.size..], rules, _ => false)
  found.value.extend(words.value)
  found.size += words.size
  found
}

// Unless the bracket `is_closed_up`, two letters or a small one after a space are a unit, as in
// "article 5 (10 m)".
fn letters_in_brackets(word: Token, is_closed_up: Bool, rules: Conventions) -> List<Int>? {
  if labels.letter_value(word.text, rules) is some(letter) {
    return if word.gap == :joined or word.is_capitalized or is_closed_up { [letter] } else { none }
  }

  // (1ab) is the second that's inserted after (1a).
  [first, second] = word.text.char_list() else return none
  if not is_closed_up or rules.date_words.find([word]) is not none { return none }
  [try labels.letter_value("{first}", rules), try labels.letter_value("{second}", rules)]
}

// Reads a letter after a level that cites `division`, unless that has an insertion already.
pub fn read_letter(
  tokens: [Token],
  level: Level,
  division: Division,
  rules: Conventions,
) -> Found<Int>? {
  if not level.insertions.is_empty() { return none }
  read_small_letter(tokens, division, rules) else read_capital(tokens, level, rules)
}

// A small letter has to touch its level, and mustn't be an item, as it is in "paragraph 5a)".
fn read_small_letter(tokens: [Token], division: Division, rules: Conventions) -> Found<Int>? {
  token = try tokens.first()
  if token.gap != :joined { return none }
  letter = (try levels.read(tokens, rules)).value
  is_item = letter.is_opened() or (division == :paragraph and letter.is_closed())
  if not letter.is_small_letter or is_item { return none }
  Found { value: labels.letter_value(token.text, rules) else letter.place.readings[0], size: 1 }
}

// A capital may be set off, as in 5 A, 5.A and 5-A. "Annexes A-C" is a range.
fn read_capital(tokens: [Token], level: Level, rules: Conventions) -> Found<Int>? {
  is_linked = is_link(tokens, ["."]) or (level.place.style == :digits and is_link(tokens, ["-"]))
  start = if is_linked { 1 } else { 0 }
  token = try tokens.get(start)
  if level.is_closed() or token.gap == :wide { return none }
  if not token.is_capitalized or token.text.char_count() > 1 { return none }
  if levels.begins_word(tokens[start..], rules) { return none }
  Found { value: try labels.letter_value(token.text, rules), size: start + 1 }
}

// Reads any words such as "bis", each with or without a hyphen. It stops at one that follows a
// space and is also a list word, if that `leads_on` to the tokens after it.
pub fn read_words(
  tokens: [Token],
  rules: Conventions,
  leads_on: fn([Token]) -> Bool,
) -> Found<List<Int>> {
  var found = Found { value: List<Int>(), size: 0 }
  loop {
    has_hyphen = is_next(tokens[found.size..], ["-"]) and tokens[found.size].gap == :joined
    at = if has_hyphen { found.size + 1 } else { found.size }
    word = tokens.get(at) else return found
    position = labels.insertion_value(word, rules) else return found
    may_join = word.gap != :joined and rules.list_words.find(tokens[at..]) is not none
    if may_join and leads_on(tokens[at + 1..]) { return found }
    found.value.push(position)
    found.size = at + 1
  }
}
