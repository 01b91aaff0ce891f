// Finds the numbers, dates and cross-references in a paragraph's wording.
import unicode
import ./conventions { Conventions }
import ./date_ranges
import ./dates { Date }
import ./joiners
import ./levels { Dotted, Level }
import ./mentions { Figure, Kind, Mention, Placed, Range }
import ./numbers
import ./numerals { Numeral }
import ./references { Target }
import ./tokens { Found, Token }

fn amount(value: Str) -> Figure { Figure { kind: :number, value } }

fn cite(target: Target, written: Str) -> Mention {
  Level { place, insertions, spelled_division, .. } = target.level
  position = place.position(is_article: target.division == :article)
  figure = Figure { kind: :reference(target.division), value: "{position}", insertions }

  var readings = List<Figure>()

  // In a list, (i), (v) and (x) may be letters. Annex I is only ever the first.
  if target.division == :item and place.readings is [roman, letter] and roman < letter < 26 {
    readings.push(Figure { ..figure, value: "{letter}" })
  }

  // "article 5, 30 days later" and "under this article 1500 tonnes" may end with amounts.
  if place.style == :digits and (target.is_listed or place.readings[0] >= 1000) {
    readings.push(Figure { ..figure, kind: :number })
  }

  // One language's "point 3" is another's "paragraph 3".
  if target.division == :item and (place.style == :digits or spelled_division is not none) {
    readings.push(Figure { ..figure, kind: :reference(:paragraph) })
  }

  Mention(figure, readings.map(reading => List.filled(1, reading)), written)
}

fn quote(wording: Str, words: [Token], size: Size) -> Text {
  wording[words[0].start..words[size - 1].end]
}

// "Article 9.10" isn't article 9.1. It may be paragraph 10 of article 9, or else an amount.
fn cite_dotted(target: Target, dotted: Dotted, wording: Str) -> Mention {
  written = quote(wording, dotted.words, dotted.words.size)
  kind = Kind.reference(target.division)
  insertions = target.level.insertions
  number = Figure { kind: :number, value: dotted.value, insertions }
  if dotted.words is [upper, mark, lower] and mark.text == "." and not lower.text.starts_with("0") {
    whole = Figure { kind, value: "{upper.text}.{lower.text}", insertions }
    levels: List<Figure> = [
      Figure { kind, value: upper.text },
      Figure { kind: :reference(:paragraph), value: lower.text, insertions },
    ]
    return Mention(whole, [levels, [number]], written)
  }

  Mention(number, [[Figure { ..number, kind }]], written)
}

// A reference, and the tokens that it was read from.
type Cited { targets: List<Target>, start: Size, end: Size }

// A long list is quoted for each of its targets, so only its start is kept.
fn excerpt(wording: Str, words: [Token]) -> Text {
  unicode.truncate(quote(wording, words, words.size), 60)
}

// The range that ends with one of a reference's targets, if one does. It begins at the target
// before, which is in the `earlier` reference if the division's name is repeated.
fn range_to(
  at: Size,
  cited: Cited,
  earlier: Cited?,
  wording: Str,
  words: [Token],
  rules: Conventions,
) -> Range? {
  last = cited.targets[at]
  next = cited.targets.get(at + 1)
  if next is some(lower) and lower.joiner is none { return none }

  if at > 0 {
    joiner = try last.joiner
    if not joiner.is_range() { return none }
    has_level = next is none and references.names_level_below(last, words[cited.end..], rules)
    return range_of(
      cited.targets[at - 1],
      last,
      is_sure: joiner.kind == :range_word and not has_level,
      excerpt(wording, words[cited.start..cited.end]),
    )
  }

  before = try earlier
  if not (try joiners.read_whole(words[before.end..cited.start], rules)).is_range() { return none }
  range_of(
    try before.targets.last(),
    last,
    is_sure: false,
    excerpt(wording, words[before.start..cited.end]),
  )
}

fn range_of(first: Target, last: Target, is_sure: Bool, written: Str) -> Range? {
  spans = references.spans(first, last)
  if spans.is_empty() { none } else { Range { spans, is_sure, written } }
}

// Whether a reference's last entry is set off as an amount would be: by a comma that a list
// wouldn't have, and with more of its clause to come, as in "paragraph 2, 30 days" or "2, and 30
// days".
fn ends_like_amount(cited: Cited, words: [Token]) -> Bool {
  joiner = cited.targets.last()?.joiner else return false
  next = words.get(cited.end) else return false
  is_second = cited.targets.count(target => target.joiner is not none) == 1
  (joiner.kind == :comma or (joiner.has_comma and is_second))
    and not next.is_one_of([".", ",", ";", ":", ")", "¶"])
}

// Whether a target is either end of a range, even of one that can't be spread.
fn is_in_range(cited: Cited, at: Size) -> Bool {
  cited.targets[at..].first_items(2).any(target => target.joiner?.is_range() == true)
}

fn mention_targets(
  cited: Cited,
  earlier: Cited?,
  wording: Str,
  words: [Token],
  rules: Conventions,
) -> List<Mention> {
  written = excerpt(wording, words[cited.start..cited.end])
  List.filled_by(cited.targets.size, at => {
    target = cited.targets[at]
    var mention = match target.level.dotted {
      some(dotted) => cite_dotted(target, dotted, wording)
      none => cite(target, written)
    }

    if range_to(at, cited, earlier, wording, words, rules) is some(range) {
      mention.role = :range_end(range)
    } else if target.level.may_be_word and not is_in_range(cited, at) {
      mention.role = :letter
    }

    mention
  })
}

fn sure_amount(word: Token, rules: Conventions) -> Text? {
  if word.numeral is none { return numbers.read([word], rules)?.value }
  if numerals.is_doubtful(word) { none } else { word.text }
}

// The end of a date may be an amount, as in "by 31 May, 2000 tonnes" and "in May 20 tonnes".
fn mention_date(date: Date, written: Str, words: [Token], rules: Conventions) -> Mention {
  var guesses = List<List<Figure>>()
  last = words.size - 1
  if dates.read(words[..last], rules) is some(start)
      and sure_amount(words[last], rules) is some(end) {
    guesses.push([Figure { kind: :date, value: start.value.text() }, amount(end)])
  }

  var mention = Mention(Figure { kind: :date, value: date.text() }, guesses, written)
  if date.day is none and date.year is none { mention.role = :month }
  mention
}

// After a division's name, a number would have been a cross-reference if it had no marks.
fn mention_number(value: Str, written: Str, before: [Token], rules: Conventions) -> Mention {
  var guesses = List<List<Figure>>()
  if rules.references.find_at_end(before) is some(name) {
    guesses.push([Figure { kind: :reference(name.value), value }])
  }

  Mention(amount(value), guesses, written)
}

fn mention_numeral(value: Str, numeral: Numeral, written: Str) -> Mention {
  var mention = Mention(amount(value), [], written)
  mention.role = :numeral(numeral.standing)
  mention
}

pub fn plainly(found: [Placed]) -> List<Mention> { found.map(placed => placed.mention) }

// Dates that are joined share their months and years, and what's set off like an amount is one.
pub fn freely(found: [Placed], wording: Str, words: [Token], rules: Conventions) -> List<Mention> {
  date_ranges.share(found.map(placed => with_amount_first(placed)), wording, words, rules)
}

fn with_amount_first(placed: Placed) -> Placed {
  if not placed.is_like_amount { return placed }
  Placed { ..placed, mention: placed.mention.as_amount() else placed.mention }
}

// `words` are the wording's tokens, perhaps with its numbers cut or grouped in some other way.
pub fn find_in(wording: Str, words: [Token], rules: Conventions) -> List<Placed> {
  var found = List<Placed>(), start: Size = 0

  // The reference that was found last, unless some other figure has come since.
  var earlier: Cited? = none
  while start < words.size {
    rest = words[start..]
    var end = start + 1
    if references.read(rest, rules) is some(reference) {
      end = start + reference.size
      cited = Cited { targets: reference.value, start, end }
      for mention in take mention_targets(cited, earlier, wording, words, rules) {
        found.push(Placed { mention, start, end })
      }

      found[found.size - 1].is_like_amount = ends_like_amount(cited, words)
      earlier = cited
    } else if dates.read(rest, rules) is some(date) {
      end = start + date.size
      mention = mention_date(date.value, quote(wording, rest, date.size), rest[..date.size], rules)
      found.push(Placed { mention, start, end })
      earlier = none
    } else if rest[0].numeral is some(numeral) {
      mention = mention_numeral(rest[0].text, numeral, quote(wording, rest, 1))
      found.push(Placed { mention, start, end })
      earlier = none
    } else if numbers.read_at(words, start, rules) is some(number) {
      end = start + number.size
      mention =
        mention_number(number.value, quote(wording, rest, number.size), words[..start], rules)
      found.push(Placed { mention, start, end })
      earlier = none
    }

    start = end
  }

  date_ranges.mark_spelled_days(edit found, words, rules)
  found
}
