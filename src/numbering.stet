// Says what an article's paragraph labels mean, whatever the wording says. src/costs.stet weighs
// that against lengths and figures.
import ./article_keys { ArticleKey }
import ./conventions { Conventions }
import ./labels { Place, Style }
import ./records { Paragraph }
import ./tokens

// How much of its number a paragraph is.
type Extent =
  | whole         // 2, and then a higher number or nothing
  | first_piece   // 2a or 2(a), with no 2 before it
  | first_of_two  // the same, and then 2b
  | later_piece   // 2c, after those two
  | unsettled     // any other, such as a 2 that has items under it

// Where an article's numbers begin.
type Start =
  | usual             // At 1, or with a label that's no number.
  | running_on(Int)   // Above 1, where the article before left off.
  | skipping_to(Int)  // Above 1 otherwise, so that the lower numbers are missing.

fn start_of(first: Int?, before: Int?) -> Start {
  number = first else return :usual
  if number <= 1 { return :usual }
  if before == number - 1 { :running_on(number) } else { :skipping_to(number) }
}

// The number that stands for an article's first paragraph, whether or not that's there.
fn Start.counts_from(self) -> Int {
  if self is :running_on(first) { first } else { 1 }
}

// One position in one kind of list, such as the second letter.
pub data Position { style: Style, number: Int }

// A paragraph's label, as it stands among the others of its article.
pub type Label {
  places: List<Place>,
  number: Int?,
  start: Start,
  extent: Extent = :unsettled,
  highest: Int? = none,  // The highest number that this paragraph or an earlier one can have.
  pub readonly skipped: List<Position> = [],  // What's left out just before it, or just after.
}

pub fn Label.is_at(self, position: Position) -> Bool {
  @places.last() is some(place)
    and place.style == position.style
    and place.readings.has(position.number)
}

// One version may write 2(a) where another has just (a), or 2a for the first half of 2.
pub fn Label.is_like(self, other: Label) -> Bool {
  size = min(@places.size, other.places.size)
  (size > 0 or @places.size == other.places.size)
    and (labels.agree(@places[..size], other.places[..size])
      or labels.agree(@places.last_items(size), other.places.last_items(size)))
}

// Whether the labels first differ in one list, where this one is the earlier.
pub fn Label.comes_before(self, other: Label) -> Bool {
  for level, ours in @places {
    theirs = other.places.get(level) else return false
    if ours.style != theirs.style { return false }
    if ours.readings[0] != theirs.readings[0] { return ours.readings[0] < theirs.readings[0] }
  }

  @places.size < other.places.size
}

// What labels settle about a row, whatever its lengths and figures.
pub type Verdict = apart | together | open

// Judges a row by each version's first label in it, and by how many paragraphs each has there.
pub fn verdict(ours: Label, our_count: Size, theirs: Label, their_count: Size) -> Verdict {
  if ours.is_apart_from(theirs) or theirs.is_apart_from(ours) { return :apart }
  if ours.divides(theirs, our_count) or theirs.divides(ours, their_count) { return :together }
  :open
}

// Whether this paragraph can't share a row with `other`. Either that version begins above it, or
// it's a third piece, and 2c is no more the other version's 3 than 2b is.
fn Label.is_apart_from(self, other: Label) -> Bool {
  ((@highest, other.start) is (some(highest), :skipping_to(first)) and highest < first)
    or (@extent == :later_piece and @is_lettered_beside(other))
}

// Whether `count` paragraphs from this one on take in the 2a and any 2b of `other`, which is 2.
fn Label.divides(self, other: Label, count: Size) -> Bool {
  (@extent == :first_piece or (@extent == :first_of_two and count > 1))
    and @number == other.number
    and @is_lettered_beside(other)
}

// Whether this is lettered, and `other` is a whole number that's counted from the same start.
fn Label.is_lettered_beside(self, other: Label) -> Bool {
  other.extent == :whole
    and @start.counts_from() == other.start.counts_from()
    and @places.last()?.style == :letters
}

// Whether this label only goes on from `first`, as a blank, another 2 or 2 bis does from 2.
fn Label.continues(self, first: Label) -> Bool {
  if first.places.is_empty() { return false }
  last = @places.last() else return true
  labels.agree(@places, first.places) or (last.style == :spelled and @is_just_under(first))
}

fn Label.is_just_under(self, other: Label) -> Bool {
  @places.size > 1 and labels.agree(@places[..@places.size - 1], other.places)
}

// Whether two neighbors' labels make it likelier that they're a split of `whole`. Any two that are
// just under it do, such as 2.1 and 2.2. Unlike a verdict, lengths and figures can overrule this.
pub fn hint_at_split(first: Label, second: Label, whole: Label) -> Bool {
  second.continues(first) or (first.is_just_under(whole) and second.is_just_under(whole))
}

// A Roman numeral is only a number in capitals, since (i) and (ii) letter a list.
fn is_letter(place: Place, label: Str) -> Bool {
  place.style == :letters
    and (place.letter == place.readings[0]
      or not tokens.split(label).any(token => token.is_capitalized))
}

// Whether a bracket closes after a label's first place, as in 1) and (1)(a), but not 1(a).
fn is_bracketed(label: Str, rules: Conventions) -> Bool {
  words = tokens.split(label)
  bracket = words.first_where(word => word.is_mark_of(:close_punctuation)) else return false
  labels.paragraph_places(label[..bracket.start], rules).size == 1
}

// The places of each label that's a paragraph's number, and none of one that's an item's. Numbers
// are written as the first label is, or in digits if that's a letter, so the 1) under 1. isn't one.
fn numbered_places(texts: [Text], all: [List<Place>], rules: Conventions) -> List<List<Place>> {
  first = all.find_where(places => not places.is_empty()) else return all
  style: Style = if is_letter(all[first][0], texts[first]) { :digits } else { all[first][0].style }

  are_bracketed = is_bracketed(texts[first], rules)
  List.filled_by(all.size, at => {
    place = all[at].first() else return []
    is_item = is_letter(place, texts[at]) or (not are_bracketed and is_bracketed(texts[at], rules))
    if place.style != style or is_item { [] } else { copy all[at] }
  })
}

fn number_of(places: [Place]) -> Int? { places.first()?.readings[0] }

// In article 5, paragraphs 5.1 and 5.2 are 1 and 2.
fn without_article(take all: List<List<Place>>, key: ArticleKey) -> List<List<Place>> {
  :known(parts) = key else return all
  numbers = Set.of(all.filter_map(places => number_of(places))).keys()
  [number] = numbers else return all
  lower = all.map(places => {
    below = places[min(1, places.size)..]
    copy below[(below.find_where(place => place.style == :digits) else below.size)..]
  })

  if parts.has(:number(number)) and lower.any(places => not places.is_empty()) {
    lower
  } else {
    all
  }
}

// Which piece of `number` a label is, as 2b and 2.2 are the second of 2. 2 bis is none.
fn piece_of(number: Int, places: [Place]) -> Int? {
  [upper, lower, ..] = places else return none
  if upper.readings[0] != number or lower.style == :spelled { none } else { lower.readings[0] }
}

// Marks the labels that have a new number, from the first of these on.
fn mark_extents(edit all: [Label], numbered: [List<Place>], number: Int) {
  next = numbered.get(1)
  if numbered[0].size == 1 {
    if next is none or (number_of(numbered[1]) else 0) > number { all[0].extent = :whole }
  } else if piece_of(number, numbered[0]) == 1 {
    has_second = next is some(places) and piece_of(number, places) == 2
    all[0].extent = if has_second { :first_of_two } else { :first_piece }
    if not has_second { return }
    for at in 2..all.size {
      if piece_of(number, numbered[at]) is none { break }
      all[at].extent = :later_piece
    }
  }
}

fn mark_numbers(edit all: [Label], numbered: [List<Place>]) {
  var highest = 0, unnumbered = 0
  for at in 0..all.size {
    number = all[at].number else continue
    if number > highest { mark_extents(edit all[at..], numbered[at..], number) }

    // A paragraph with no number may stand for any below the next, or for any after the last.
    for edit label in all[unnumbered..at] { label.highest = max(highest, number - 1) }
    highest = max(highest, number)
    all[at].highest = highest
    unnumbered = at + 1
  }
}

// The positions that a label fills. A first piece fills its number's too, as 2a does that of 2.
fn Label.positions(self) -> List<Position> {
  last = @places.last() else return []
  var all = last.readings.map(number => Position { style: last.style, number })
  if @extent is :first_piece | :first_of_two and @number is some(number) {
    all.push(Position { style: @places[0].style, number })
  }

  all
}

// The position before a label's, if no earlier label has filled it. A first label skips nothing.
fn Label.skipped_before(self, filled: Set<Position>) -> Position? {
  Place { style, readings, .. } = try @places.last()
  follows_on =
    readings.any(number => number <= 1 or filled.has(Position { style, number: number - 1 }))
  if filled.is_empty() or follows_on { none } else { Position { style, number: readings[0] - 1 } }
}

fn mark_skipped(edit all: [Label]) {
  var filled = Set<Position>()
  for at in 0..all.size {
    if all[at].skipped_before(filled) is some(position) {
      all[at - 1].skipped.push(position)
      all[at].skipped.push(position)
    }

    filled.extend(all[at].positions())
  }
}

// Reads an article's labels. `before` is the last number of its version's article before.
pub fn read(
  paragraphs: [Paragraph],
  rules: Conventions,
  key: ArticleKey,
  before: Int?,
) -> List<Label> {
  texts = paragraphs.map(paragraph => paragraph.label)
  places = texts.map(text => labels.paragraph_places(text, rules))
  numbered = without_article(numbered_places(texts, places, rules), key)
  start = start_of(number_of(numbered.first() else return []), before)
  var all = List.filled_by(places.size, at => Label {
    places: places[at],
    number: number_of(numbered[at]),
    start,
  })

  mark_numbers(edit all, numbered)
  mark_skipped(edit all)
  all
}

pub fn last_number(all: [Label]) -> Int? {
  all.last_where(label => label.number is not none)?.number
}
