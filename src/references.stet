// Reads a cross-reference as a target for each of its levels. So "article 5(2)(a)" has the same
// three targets as "alinéa a) du paragraphe 2 de l'article 5".
import ./conventions { Conventions, Division }
import ./dates
import ./insertions
import ./joiners { Joiner }
import ./labels { Span }
import ./levels { Level }
import ./tokens { Found, Token, is_link, is_next }

// A level, and what it cites. `is_listed` means that it follows a mark, an "and" or a homonym,
// where it could also be an amount. A list's first entry has no `joiner`, and nor has a lower
// level.
pub data Target { division: Division, level: Level, is_listed: Bool, joiner: Joiner? = none }

// The ways in which a range from one target to another can cite what lies between them. There are
// none unless they're on one level, with no insertion. 5.2 has a lower level, but 5.0 is just 5.
pub fn spans(first: Target, last: Target) -> List<Span> {
  (from, to) = (first.level, last.level)
  is_plain = from.insertions.is_empty()
    and to.insertions.is_empty()
    and (from.dotted is none or from.dotted?.value == "{from.place.readings[0]}")
    and to.dotted is none
  is_one_level = first.division == last.division and from.is_opened() == to.is_opened()
  if is_plain and is_one_level { labels.spans(from.place, to.place, last.division) } else { [] }
}

// Whether `tokens` begin with what may be a lower level of `above`, as in "9, paragraph 2".
pub fn names_level_below(above: Target, tokens: [Token], rules: Conventions) -> Bool {
  next = read(tokens[if is_next(tokens, [","]) { 1 } else { 0 }..], rules) else return false
  below = next.value[0].division
  below is :paragraph | :item and above.division != :item and above.division != below
}

fn has_ordinal_prefix(tokens: [Token]) -> Bool {
  tokens.first() is some(token) and labels.is_ordinal_prefix(token)
}

// Whether a list word that these tokens follow could lead on from `targets`. It can't at the end of
// a clause, or before a lower level, as in "5(1) bis (a)".
fn may_lead_to(tokens: [Token], targets: [Target], rules: Conventions) -> Bool {
  next = tokens.first() else return false
  if next.is_one_of([".", ",", ";", ":", ")", "¶"]) or rules.list_words.find(tokens) is not none {
    return false
  }

  level = levels.read(tokens, rules)?.value else return true
  not level.is_closed() or targets.any(target => target.level.place.style == level.place.style)
}

// Adds a target, with any insertions that come next as words. German's "bis" is also a range word,
// as in "5 bis 9" and "a) bis c)". So it's an insertion only after a bracket, if it can't lead on.
fn add_target(
  edit found: Found<List<Target>>,
  tokens: [Token],
  take target: Target,
  is_after_bracket: Bool,
  rules: Conventions,
) {
  found.value.push(target)
  words = insertions.read_words(tokens[found.size..], rules, after => {
    not is_after_bracket or may_lead_to(after, found.value, rules)
  })

  edit level = found.value[found.value.size - 1].level
  level.insertions.extend(words.value)
  if words.size > 0 { level.may_be_word = false }
  found.size += words.size
}

// Adds the top level of a list's entry, which comes next, and the levels below it.
fn add_levels(
  edit found: Found<List<Target>>,
  tokens: [Token],
  division: Division,
  take top: Found<Level>,
  joiner: Joiner?,
  rules: Conventions,
) {
  found.size += top.size
  if insertions.read_letter(tokens[found.size..], top.value, division, rules) is some(letter) {
    top.value.insertions.push(letter.value)
    found.size += letter.size
  }

  is_after_bracket = top.value.is_closed()
  target = Target { division, level: top.value, is_listed: joiner is not none, joiner }
  add_target(edit found, tokens, target, is_after_bracket, rules)
  add_lower_levels(edit found, tokens, division, rules)
}

// A lower level is in brackets, or follows a point or a colon, as in XX:1(a) and 5.1.a).
fn add_lower_levels(
  edit found: Found<List<Target>>,
  tokens: [Token],
  division: Division,
  rules: Conventions,
) {
  var above = division
  loop {
    is_linked = is_link(tokens[found.size..], [".", ":"])
    start = found.size + (if is_linked { 1 } else { 0 })
    var lower = levels.read(tokens[start..], rules) else return
    is_set_off = lower.value.is_set_off()
    if not is_linked and not is_set_off { return }

    // Its place under another level settles that it's cited, and as which division.
    lower.value.may_be_word = false
    lower.value.spelled_division = none
    is_paragraph = above is not :paragraph | :item and lower.value.place.style == :digits
    above = if is_paragraph { :paragraph } else { :item }
    found.size = start + lower.size
    target = Target { division: above, level: lower.value, is_listed: not is_set_off }
    add_target(edit found, tokens, target, is_after_bracket: is_set_off, rules)
  }
}

// Reads the tokens that lead to a list's next entry, such as ", and".
fn read_separator(tokens: [Token], rules: Conventions) -> Found<Joiner>? {
  // A long dash that has spaces around it is punctuation, as in "в статье 5 — 30 дней".
  if is_next(tokens, ["—"]) and not is_link(tokens, ["—"]) { return none }
  var joiner = try joiners.read(tokens, rules)
  if has_ordinal_prefix(tokens[joiner.size..]) { joiner.size += 1 }
  joiner
}

// Adds a list's next entry, if one follows the separator at `at`. It's on the latest level that was
// written as it is.
fn add_entry(
  edit found: Found<List<Target>>,
  tokens: [Token],
  at: Size,
  takes_bare_letters: Bool,
  rules: Conventions,
) -> Bool {
  var separator = read_separator(tokens[at..], rules) else return false
  start = at + separator.size
  if dates.read(tokens[start..], rules) is not none { return false }
  next = levels.read(tokens[start..], rules) else return false
  if next.value.is_bare_letter() and not takes_bare_letters { return false }
  division = next.value.spelled_division
    else found.value.last_where(target => target.level.is_written_like(next.value))?.division
    else return false

  // A range that repeats the division's name is no surer than a dash.
  if at > found.size and separator.value.kind == :range_word { separator.value.kind = :dash }
  found.size = start
  add_levels(edit found, tokens, division, next, separator.value, rules)
  true
}

// Reads a list such as "5(1) and (2), 6 and 7".
fn read_list(tokens: [Token], division: Division, rules: Conventions) -> Found<List<Target>>? {
  first = try levels.read(tokens, rules)
  if first.value.spelled_division is some(cited) and cited != division { return none }
  if first.value.is_bare_letter() and division != :item { return none }

  var found = Found { value: List<Target>(), size: 0 }
  is_item = division == :paragraph and first.value.is_small_letter
  takes_bare_letters = division == :item and not first.value.is_closed()
  add_levels(edit found, tokens, if is_item { :item } else { division }, first, none, rules)
  while add_entry(edit found, tokens, found.size, takes_bare_letters, rules) {}
  found
}

// Reads the levels that follow a division's name at `start`, as in 第2款(a)项至(c)项.
fn read_levels_after(
  tokens: [Token],
  start: Size,
  division: Division,
  rules: Conventions,
) -> Found<List<Target>> {
  var found = Found { value: List<Target>(), size: start }
  add_lower_levels(edit found, tokens, division, rules)
  loop {
    name_size = rules.references.find(tokens[found.size..])?.size else 0
    if not add_entry(edit found, tokens, found.size + name_size, takes_bare_letters: false, rules) {
      return found
    }
  }
}

// Reads "第五条", or "5. cikk" in a language that puts the number first.
fn read_number_first(tokens: [Token], rules: Conventions) -> Found<List<Target>>? {
  start = if has_ordinal_prefix(tokens) { 1 } else { 0 }
  if start == 0 and not rules.number_first { return none }
  end = start + (try read_list(tokens[start..], :article, rules)).size
  name_start = if is_next(tokens[end..], ["."]) { end + 1 } else { end }
  name = try rules.references.find(tokens[name_start..])
  list = try read_list(tokens[start..end], name.value, rules)
  if start == 0 {
    return Found { value: list.value, size: name_start + name.size }
  }

  lower = read_levels_after(tokens, name_start + name.size, name.value, rules)
  Found { value: list.value + lower.value, size: lower.size }
}

// A name of one letter, such as 条, only follows its number. 本条一般 cites nothing.
pub fn only_follows_number(name: [Token]) -> Bool {
  name is [word] and word.kind == :word and word.text.char_count() == 1
}

pub fn read(tokens: [Token], rules: Conventions) -> Found<List<Target>>? {
  if levels.read_spelled(tokens)?.value.spelled_division is some(division) {
    return read_list(tokens, division, rules)
  }

  name = rules.references.find(tokens) else return read_number_first(tokens, rules)
  if only_follows_number(tokens[..name.size]) { return none }
  var list = try read_list(tokens[name.size..], name.value, rules)

  // "Parties 30 jours avant" and "si une Partie a) signe" cite nothing.
  if rules.has_homonym(tokens) {
    edit first = list.value[0]
    first.is_listed = true
    if first.level.is_small_letter and first.level.insertions.is_empty() {
      first.level.may_be_word = true
    }
  }

  Found { value: list.value, size: name.size + list.size }
}
