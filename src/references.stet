// Reads a cross-reference as a target for each of its levels. So "article 5(2)(a)" has the same
// three targets as "alinéa a) du paragraphe 2 de l'article 5".
import unicode
import ./conventions { Conventions, Division }
import ./dates
import ./joiners { Joiner }
import ./labels { Place, Span }
import ./numbers
import ./tokens { Found, Token }

// Digits such as 5.2, 5,2 or 4.10.2, which may be levels or an amount. `value` is the amount.
pub data Dotted { value: Text, words: List<Token> }

// The brackets or quotation marks around a level: 2, a) or (a).
pub type Brackets = bare | closing | both

// One level of a reference as it's written: 5, 5.2, (2), (2a), a), «б» or IIa. A spelled number has
// a `spelled_division`, which it was found to cite.
pub data Level {
  place: Place,
  dotted: Dotted? = none,
  insertions: List<Int> = [],
  brackets: Brackets = :bare,
  is_small_letter: Bool = false,
  may_be_word: Bool = false,
  spelled_division: Division? = none,
}

pub fn Level.is_opened(self) -> Bool { @brackets == :both }

pub fn Level.is_closed(self) -> Bool { @brackets != :bare }

// Such a letter is usually a word, as in "under this article a State may".
pub fn Level.is_bare_letter(self) -> Bool { @is_small_letter and not @is_closed() }

// Whether its brackets are enough to make it a lower level, as in "5(2)" and "5 a)". A number's
// closing bracket alone isn't, since it may end an aside.
pub fn Level.is_set_off(self) -> Bool { @is_opened() or (@is_closed() and @is_small_letter) }

// A level, and what it cites. `is_listed` means that it follows a mark, an "and" or a homonym,
// where it could also be an amount. A list's first entry has no `joiner`, and nor has a lower
// level.
pub data Target { division: Division, level: Level, is_listed: Bool, joiner: Joiner? = none }

// The ways in which a range from one target to another can cite what lies between them. There are
// none unless they're on one level, with no insertion. 5.2 has a lower level, but 5.0 is just 5.
pub fn spans(first: Target, last: Target) -> List<Span> {
  (from, to) = (first.level, last.level)
  is_plain = from.insertions.is_empty()
    and to.insertions.is_empty()
    and (from.dotted is none or from.dotted?.value == "{from.place.readings[0]}")
    and to.dotted is none
  is_one_level = first.division == last.division and from.is_opened() == to.is_opened()
  if is_plain and is_one_level { labels.spans(from.place, to.place, last.division) } else { [] }
}

// Whether `tokens` begin with what may be a lower level of `above`, as in "9, paragraph 2".
pub fn names_level_below(above: Target, tokens: [Token], rules: Conventions) -> Bool {
  next = read(tokens[if is_next(tokens, [","]) { 1 } else { 0 }..], rules) else return false
  below = next.value[0].division
  below is :paragraph | :item and above.division != :item and above.division != below
}

fn is_next(tokens: [Token], texts: [Str]) -> Bool {
  tokens.first() is some(token) and token.is_one_of(texts)
}

fn is_closing(tokens: [Token]) -> Bool { is_next(tokens, [")", "）", "»", "”", "“", "\""]) }

// Whether `tokens` begin with one of these marks, and there's no space on either side of it.
fn is_link(tokens: [Token], marks: [Str]) -> Bool {
  is_next(tokens, marks) and tokens[0].gap == :joined and tokens.get(1)?.gap == :joined
}

// Whether the first token only begins a word, as in "s'applique" and "ci-dessus". It doesn't in
// "Annex I's", "Annex I-listed" or "points a-c".
fn begins_word(tokens: [Token], rules: Conventions) -> Bool {
  [first, _, rest, ..] = tokens else return false
  if first.kind != :word or rest.kind != :word { return false }
  if is_link(tokens[1..], ["'", "’"]) { return rest.text != "s" }
  is_link(tokens[1..], ["-"])
    and not first.is_capitalized
    and not first.is_unspaced()
    and labels.read_place(tokens[2..], rules) is none
    and labels.insertion_value(rest, rules) is none
}

fn has_ordinal_prefix(tokens: [Token]) -> Bool {
  tokens.first() is some(token) and labels.is_ordinal_prefix(token)
}

// Any mark will do, so that the marks of an amount don't decide how the words after it are read.
fn read_dotted(tokens: [Token], rules: Conventions) -> Dotted? {
  number = try numbers.read(tokens, rules)
  words = tokens[..number.size]
  is_dotted = words.size >= 3
    and words[1..].all(word => word.kind != :word and word.gap == :joined)
    and words[1..].all(word => word.kind == :mark or word.text.size <= 2)
  if is_dotted { Dotted { value: number.value, words } } else { none }
}

// Reads a Roman numeral that has a letter or a "bis" in the same word, as in "Annex IIa".
fn read_inserted_numeral(token: Token, rules: Conventions) -> Found<Level>? {
  if not token.is_capitalized { return none }
  (numeral, ending) = unicode.split_prefix_where(token.text, char => char is 'i' | 'v' | 'x')
  if numeral.is_empty() { return none }
  inserted = Token { ..token, text: ending }
  letter = if ending.char_count() == 1 { labels.letter_value(ending, rules) } else { none }
  level = Level {
    place: (try labels.read_place([Token { ..token, text: numeral }], rules)).value,
    insertions: [try (labels.insertion_value(inserted, rules) else letter)],
  }

  Found { value: level, size: 1 }
}

// Whether the first token can be a list word. A capital can't, as in "el Anexo A del Convenio",
// unless the next word has one too.
fn is_list_word(tokens: [Token], rules: Conventions) -> Bool {
  rules.list_words.find(tokens[..1]) is not none
    and (not tokens[0].is_capitalized or tokens.get(1)?.is_capitalized == true)
}

// Reads a spelled number that has been found to cite a division.
fn read_numeral(tokens: [Token]) -> Found<Level>? {
  division = try tokens.first()?.numeral?.division
  place = Place { style: :spelled, readings: [try tokens[0].text.to_int()] }
  Found { value: Level { place, spelled_division: division }, size: 1 }
}

fn read_level(tokens: [Token], rules: Conventions) -> Found<Level>? {
  if read_numeral(tokens) is some(level) { return level }
  if begins_word(tokens, rules) { return none }
  is_opened = is_next(tokens, ["(", "（", "«", "“", "„", "\""])
  rest = tokens[if is_opened { 1 } else { 0 }..]
  place =
    labels.read_place(rest, rules) else return read_inserted_numeral(try tokens.first(), rules)

  if place.value.style == :digits and numbers.read_plain(rest, rules) is none {
    dotted = try read_dotted(tokens, rules)
    size = dotted.words.size + labels.ordinal_sign_size(tokens[dotted.words.size..])
    return Found { value: Level { place: place.value, dotted }, size }
  }

  // Only a small letter's bracket needs no opening, as in "a bis)".
  is_small_letter = place.value.style == :letters and not rest[0].is_capitalized
  is_closed_up = tokens[0].gap == :joined
  var inner = read_inner_insertions(rest[place.size..], place.value, is_closed_up, rules)
  if not (is_opened or is_small_letter) or not is_closing(rest[place.size + inner.size..]) {
    inner = Found { value: [], size: 0 }
  }

  end = place.size + inner.size
  is_closed = is_closing(rest[end..])
  if is_opened and not is_closed { return none }
  level = Level {
    place: place.value,
    insertions: inner.value,
    brackets: if is_opened { :both } else if is_closed { :closing } else { :bare },
    is_small_letter,
    may_be_word: place.value.style == :letters and not is_closed and is_list_word(rest, rules),
  }

  Found { value: level, size: tokens.size - rest.size + end + (if is_closed { 1 } else { 0 }) }
}

// Reads the "bis" of "5 bis" or "5-bis".
fn read_inserted_word(tokens: [Token], rules: Conventions) -> Found<Int>? {
  start = if is_next(tokens, ["-"]) and tokens[0].gap == :joined { 1 } else { 0 }
  Found { value: try labels.insertion_value(try tokens.get(start), rules), size: start + 1 }
}

// The insertions that a word stands for after digits in brackets. Unless the bracket
// `is_closed_up`, two letters or a small one after a space are a unit, as in "article 5 (10 m)".
fn inner_letters(word: Token, is_closed_up: Bool, rules: Conventions) -> List<Int>? {
  if labels.letter_value(word.text, rules) is some(letter) {
    return if word.gap == :joined or word.is_capitalized or is_closed_up { [letter] } else { none }
  }

  // (1ab) is the second that's inserted after (1a).
  [first, second] = word.text.char_list() else return none
  if not is_closed_up or rules.date_words.find([word]) is not none { return none }
  [try labels.letter_value("{first}", rules), try labels.letter_value("{second}", rules)]
}

// Reads what follows a place inside its brackets, as in (1a), (1 A) and (1 ter).
fn read_inner_insertions(
  tokens: [Token],
  place: Place,
  is_closed_up: Bool,
  rules: Conventions,
) -> Found<List<Int>> {
  var found = Found { value: List<Int>(), size: 0 }
  start = if is_link(tokens, ["-"]) { 1 } else { 0 }
  if place.style == :digits
      and tokens.get(start) is some(token)
      and inner_letters(token, is_closed_up, rules) is some(letters) {
    found = Found { value: letters, size: start + 1 }
  }

  while read_inserted_word(tokens[found.size..], rules) is some(word) {
    found.value.push(word.value)
    found.size += word.size
  }

  found
}

// Whether a list word that these tokens follow could lead on from `targets`. It can't at the end of
// a clause, or before a lower level, as in "5(1) bis (a)".
fn may_lead_to(tokens: [Token], targets: [Target], rules: Conventions) -> Bool {
  next = tokens.first() else return false
  if next.is_one_of([".", ",", ";", ":", ")", "¶"]) or rules.list_words.find(tokens) is not none {
    return false
  }

  level = read_level(tokens, rules)?.value else return true
  not level.is_closed() or targets.any(target => target.level.place.style == level.place.style)
}

// Gives the last target the words that come next, as in "5 bis" and "1(a) bis". German's "bis" is
// also a range word, as in "5 bis 9" and "a) bis c)".
fn add_inserted_words(
  edit found: Found<List<Target>>,
  tokens: [Token],
  is_after_bracket: Bool,
  rules: Conventions,
) {
  while read_inserted_word(tokens[found.size..], rules) is some(word) {
    end = found.size + word.size
    is_joiner = tokens[end - 1].gap != :joined
      and rules.list_words.find(tokens[end - 1..]) is not none
      and (not is_after_bracket or may_lead_to(tokens[end..], found.value, rules))
    if is_joiner { return }

    edit level = found.value[found.value.size - 1].level
    level.insertions.push(word.value)
    level.may_be_word = false
    found.size = end
  }
}

// Reads the "a" of "5a".
fn read_small_letter(tokens: [Token], division: Division, rules: Conventions) -> Found<Int>? {
  token = try tokens.first()
  letter = (try read_level(tokens, rules)).value
  is_item = letter.is_opened() or (division == :paragraph and letter.is_closed())
  if token.gap != :joined or not letter.is_small_letter or is_item { return none }
  Found { value: labels.letter_value(token.text, rules) else letter.place.readings[0], size: 1 }
}

// Reads the capital of 5A, 5 A, 5.A or 5-A, which is the same as 5a. "Annexes A-C" is a range.
fn read_capital(tokens: [Token], after: Level, rules: Conventions) -> Found<Int>? {
  is_linked = is_link(tokens, ["."]) or (after.place.style == :digits and is_link(tokens, ["-"]))
  start = if is_linked { 1 } else { 0 }
  token = try tokens.get(start)
  if after.is_closed() or token.gap == :wide or begins_word(tokens[start..], rules) { return none }
  if not token.is_capitalized or token.text.char_count() > 1 { return none }
  Found { value: try labels.letter_value(token.text, rules), size: start + 1 }
}

// Adds the top level of a list's entry, which comes next, and the levels below it.
fn add_levels(
  edit found: Found<List<Target>>,
  tokens: [Token],
  division: Division,
  take top: Found<Level>,
  joiner: Joiner?,
  rules: Conventions,
) {
  found.size += top.size
  rest = tokens[found.size..]
  if top.value.insertions.is_empty()
      and (read_small_letter(rest, division, rules) else read_capital(rest, top.value, rules))
        is some(letter) {
    top.value.insertions.push(letter.value)
    found.size += letter.size
  }

  is_after_bracket = top.value.is_closed()
  found.value.push(Target { division, level: top.value, is_listed: joiner is not none, joiner })
  add_inserted_words(edit found, tokens, is_after_bracket, rules)
  add_lower_levels(edit found, tokens, division, rules)
}

// A lower level is in brackets, or follows a point or a colon, as in XX:1(a) and 5.1.a).
fn add_lower_levels(
  edit found: Found<List<Target>>,
  tokens: [Token],
  division: Division,
  rules: Conventions,
) {
  var above = division
  loop {
    is_linked = is_link(tokens[found.size..], [".", ":"])
    start = found.size + (if is_linked { 1 } else { 0 })
    var lower = read_level(tokens[start..], rules) else return
    is_set_off = lower.value.is_set_off()
    if not is_linked and not is_set_off { return }

    // Its place under another level settles that it's cited, and as which division.
    lower.value.may_be_word = false
    lower.value.spelled_division = none
    is_paragraph = above is not :paragraph | :item and lower.value.place.style == :digits
    above = if is_paragraph { :paragraph } else { :item }
    found.size = start + lower.size
    found.value.push(Target { division: above, level: lower.value, is_listed: not is_set_off })
    add_inserted_words(edit found, tokens, is_after_bracket: is_set_off, rules)
  }
}

// Reads the tokens that lead to a list's next entry, such as ", and".
fn read_separator(tokens: [Token], rules: Conventions) -> Found<Joiner>? {
  // A long dash that has spaces around it is punctuation, as in "в статье 5 — 30 дней".
  if is_next(tokens, ["—"]) and not is_link(tokens, ["—"]) { return none }
  var joiner = try joiners.read(tokens, rules)
  if has_ordinal_prefix(tokens[joiner.size..]) { joiner.size += 1 }
  joiner
}

// Whether `next` is written as this is. Digits may follow a word, as in "articles premier à 5".
pub fn Level.is_written_like(self, next: Level) -> Bool {
  styles = (@place.style, next.place.style)
  (styles.0 == styles.1 or styles is (:spelled, :digits)) and @is_opened() == next.is_opened()
}

// Adds a list's next entry, if one follows the separator at `at`. It's on the latest level that was
// written as it is.
fn add_entry(
  edit found: Found<List<Target>>,
  tokens: [Token],
  at: Size,
  takes_bare_letters: Bool,
  rules: Conventions,
) -> Bool {
  var separator = read_separator(tokens[at..], rules) else return false
  start = at + separator.size
  if dates.read(tokens[start..], rules) is not none { return false }
  next = read_level(tokens[start..], rules) else return false
  if next.value.is_bare_letter() and not takes_bare_letters { return false }
  division = next.value.spelled_division
    else found.value.last_where(target => target.level.is_written_like(next.value))?.division
    else return false

  // A range that repeats the division's name is no surer than a dash.
  if at > found.size and separator.value.kind == :range_word { separator.value.kind = :dash }
  found.size = start
  add_levels(edit found, tokens, division, next, separator.value, rules)
  true
}

// Reads a list such as "5(1) and (2), 6 and 7".
fn read_list(tokens: [Token], division: Division, rules: Conventions) -> Found<List<Target>>? {
  first = try read_level(tokens, rules)
  if first.value.spelled_division is some(cited) and cited != division { return none }
  if first.value.is_bare_letter() and division != :item { return none }

  var found = Found { value: List<Target>(), size: 0 }
  is_item = division == :paragraph and first.value.is_small_letter
  takes_bare_letters = division == :item and not first.value.is_closed()
  add_levels(edit found, tokens, if is_item { :item } else { division }, first, none, rules)
  while add_entry(edit found, tokens, found.size, takes_bare_letters, rules) {}
  found
}

// Reads the levels that follow a division's name at `start`, as in 第2款(a)项至(c)项.
fn read_levels_after(
  tokens: [Token],
  start: Size,
  division: Division,
  rules: Conventions,
) -> Found<List<Target>> {
  var found = Found { value: List<Target>(), size: start }
  add_lower_levels(edit found, tokens, division, rules)
  loop {
    name_size = rules.references.find(tokens[found.size..])?.size else 0
    if not add_entry(edit found, tokens, found.size + name_size, takes_bare_letters: false, rules) {
      return found
    }
  }
}

// Reads "第五条", or "5. cikk" in a language that puts the number first.
fn read_number_first(tokens: [Token], rules: Conventions) -> Found<List<Target>>? {
  start = if has_ordinal_prefix(tokens) { 1 } else { 0 }
  if start == 0 and not rules.number_first { return none }
  end = start + (try read_list(tokens[start..], :article, rules)).size
  name_start = if is_next(tokens[end..], ["."]) { end + 1 } else { end }
  name = try rules.references.find(tokens[name_start..])
  list = try read_list(tokens[start..end], name.value, rules)
  if start == 0 {
    return Found { value: list.value, size: name_start + name.size }
  }

  lower = read_levels_after(tokens, name_start + name.size, name.value, rules)
  Found { value: list.value + lower.value, size: lower.size }
}

// A name of one letter, such as 条, only follows its number. 本条一般 cites nothing.
pub fn only_follows_number(name: [Token]) -> Bool {
  name is [word] and word.kind == :word and word.text.char_count() == 1
}

pub fn read(tokens: [Token], rules: Conventions) -> Found<List<Target>>? {
  if read_numeral(tokens)?.value.spelled_division is some(division) {
    return read_list(tokens, division, rules)
  }

  name = rules.references.find(tokens) else return read_number_first(tokens, rules)
  if only_follows_number(tokens[..name.size]) { return none }
  var list = try read_list(tokens[name.size..], name.value, rules)

  // "Parties 30 jours avant" and "si une Partie a) signe" cite nothing.
  if rules.has_homonym(tokens) {
    edit first = list.value[0]
    first.is_listed = true
    if first.level.is_small_letter and first.level.insertions.is_empty() {
      first.level.may_be_word = true
    }
  }

  Found { value: list.value, size: name.size + list.size }
}
