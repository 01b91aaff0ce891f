// Reads a cross-reference as a target for each of its levels. So "article 5(2)(a)" has the same
// three targets as "alinéa a) du paragraphe 2 de l'article 5".
import ./conventions { Conventions, Division }
import ./dates
import ./labels { Place }
import ./numbers
import ./tokens { Found, Token }

// `is_listed` means that it follows a comma or an "and", where it could also be an amount.
pub data Target {
  division: Division,
  place: Place,
  insertion: Int?,
  is_bracketed: Bool,
  is_listed: Bool = false,
}

// A place as it's cited: 5, (2), a) or «б».
type Citation { place: Place, is_opened: Bool, is_closed: Bool, is_small_letter: Bool, size: Size }

fn is_next(tokens: [Token], texts: [Str]) -> Bool {
  tokens.first() is some(token) and token.is_one_of(texts)
}

fn has_ordinal_prefix(tokens: [Token]) -> Bool {
  tokens.first() is some(token) and labels.is_ordinal_prefix(token)
}

fn read_citation(tokens: [Token], rules: Conventions) -> Citation? {
  is_opened = is_next(tokens, ["(", "（", "«", "“", "„", "\""])
  rest = tokens[if is_opened { 1 } else { 0 }..]
  place = try labels.read_place(rest, rules)
  if place.value.style == :digits and numbers.read_plain(rest, rules) is none { return none }

  is_closed = is_next(rest[place.size..], [")", "）", "»", "”", "“", "\""])
  if is_opened and not is_closed { return none }
  Citation {
    place: place.value,
    is_opened,
    is_closed,
    is_small_letter: place.value.style == :letters and not rest[0].is_capitalized,
    size: tokens.size - rest.size + place.size + (if is_closed { 1 } else { 0 }),
  }
}

// Reads the "bis" of "5 bis" or the "a" of "5a", but not German's "5 bis 9".
fn read_insertion(tokens: [Token], division: Division, rules: Conventions) -> Int? {
  token = try tokens.first()
  if rules.list_words.find(tokens) is not none and token.gap != :joined { return none }
  if labels.insertion_value(token, rules) is some(position) { return position }

  letter = try read_citation(tokens, rules)
  is_item = letter.is_opened or (division == :paragraph and letter.is_closed)
  if token.gap != :joined or not letter.is_small_letter or is_item { return none }
  labels.letter_value(token.text, rules) else letter.place.readings[0]
}

// Adds the citation that comes next, and the levels that follow it in brackets.
fn add_levels(
  edit found: Found<List<Target>>,
  tokens: [Token],
  division: Division,
  citation: Citation,
  rules: Conventions,
) {
  found.size += citation.size
  insertion = read_insertion(tokens[found.size..], division, rules)
  if insertion is not none { found.size += 1 }
  found.value.push(Target {
    division,
    place: citation.place,
    insertion,
    is_bracketed: citation.is_opened,
    is_listed: not found.value.is_empty(),
  })

  add_lower_levels(edit found, tokens, division, rules)
}

fn add_lower_levels(
  edit found: Found<List<Target>>,
  tokens: [Token],
  division: Division,
  rules: Conventions,
) {
  var above = division
  while read_citation(tokens[found.size..], rules) is some(level) and level.is_closed {
    if not level.is_opened and not level.is_small_letter { break }
    is_paragraph = above is not :paragraph | :item and level.place.style == :digits
    above = if is_paragraph { :paragraph } else { :item }
    found.value.push(Target {
      division: above,
      place: level.place,
      insertion: none,
      is_bracketed: level.is_opened,
    })

    found.size += level.size
  }
}

// Counts the tokens that lead to a list's next entry, such as ", and".
fn separator_size(tokens: [Token], rules: Conventions) -> Size {
  var size: Size = if is_next(tokens, [",", "-", "‑", "–"]) { 1 } else { 0 }
  if rules.list_words.find(tokens[size..]) is some(word) { size += word.size }
  if size > 0 and has_ordinal_prefix(tokens[size..]) { size += 1 }
  size
}

// Reads a list such as "5(1) and (2), 6 and 7". Each entry is on the latest level that was written
// as it is.
fn read_list(tokens: [Token], division: Division, rules: Conventions) -> Found<List<Target>>? {
  first = try read_citation(tokens, rules)

  // A bare letter is usually a word, as in "under this article a State may".
  if first.is_small_letter and not first.is_closed and division != :item { return none }

  var found = Found { value: List<Target>(), size: 0 }
  is_item = division == :paragraph and first.is_small_letter
  add_levels(edit found, tokens, if is_item { :item } else { division }, first, rules)
  loop {
    start = found.size + separator_size(tokens[found.size..], rules)
    if start == found.size or dates.read(tokens[start..], rules) is not none { return found }
    next = read_citation(tokens[start..], rules) else return found
    if next.is_small_letter and not next.is_closed and (first.is_closed or division != :item) {
      return found
    }

    level = found.value.last_where(target => {
      target.place.style == next.place.style and target.is_bracketed == next.is_opened
    })?.division else return found

    found.size = start
    add_levels(edit found, tokens, level, next, rules)
  }
}

// Reads "第五条", or "5. cikk" in a language that puts the number first.
fn read_number_first(tokens: [Token], rules: Conventions) -> Found<List<Target>>? {
  start = if has_ordinal_prefix(tokens) { 1 } else { 0 }
  if start == 0 and not rules.number_first { return none }
  end = start + (try read_list(tokens[start..], :article, rules)).size
  name_start = if is_next(tokens[end..], ["."]) { end + 1 } else { end }
  name = try rules.references.find(tokens[name_start..])
  list = try read_list(tokens[start..end], name.value, rules)
  var found = Found { value: list.value, size: name_start + name.size }
  if start > 0 { add_lower_levels(edit found, tokens, name.value, rules) }
  found
}

pub fn read(tokens: [Token], rules: Conventions) -> Found<List<Target>>? {
  name = rules.references.find(tokens) else return read_number_first(tokens, rules)

  // A name of one letter, such as 条, only follows its number. 本条一般 cites nothing.
  if name.size == 1 and tokens[0].kind == :word and tokens[0].text.char_count() == 1 { return none }
  list = try read_list(tokens[name.size..], name.value, rules)
  Found { value: list.value, size: name.size + list.size }
}
