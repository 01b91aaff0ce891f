// Reads what an article's paragraph numbers settle by themselves, whatever the wording says.
import ./article_keys { ArticleKey }
import ./conventions { Conventions }
import ./labels { Place }
import ./records { Paragraph }
import ./tokens

// How much of its number a paragraph is.
pub type Extent =
  | whole         // 2, and then a higher number or nothing
  | first_piece   // 2a or 2(a), with no 2 before it
  | first_of_two  // the same, and then 2b
  | later_piece   // 2c, after those two
  | unsettled     // any other, such as a 2 that has items under it

// A paragraph's label, as it stands among the others of its article.
pub data Label {
  places: List<Place>,
  number: Int?,
  extent: Extent = :unsettled,
  base: Int = 1,         // What the article counts from, which is its first number if that runs on.
  start: Int? = none,    // The article's first number, if that's above 1 and doesn't run on.
  highest: Int? = none,  // The highest number that this paragraph or an earlier one can have.
}

// Whether this paragraph can't share a row with `other`. Either that version begins above it, or
// it's a third piece, and 2c is no more the other version's 3 than 2b is.
pub fn Label.is_apart_from(self, other: Label) -> Bool {
  ((@highest, other.start) is (some(highest), some(start)) and highest < start)
    or (@extent == :later_piece and @is_lettered_beside(other))
}

// Whether this is lettered, and `other` is a whole number that's counted from the same base.
fn Label.is_lettered_beside(self, other: Label) -> Bool {
  other.extent == :whole and @base == other.base and @places.last()?.style == :letters
}

// Whether `count` paragraphs from this one on take in the 2a and any 2b of `other`, which is 2.
pub fn Label.divides(self, other: Label, count: Size) -> Bool {
  (@extent == :first_piece or (@extent == :first_of_two and count > 1))
    and @number == other.number
    and @is_lettered_beside(other)
}

// A Roman numeral is only a number in capitals, since (i) and (ii) letter a list.
fn is_letter(place: Place, label: Str) -> Bool {
  place.style == :letters
    and (place.letter == place.readings[0]
      or not tokens.split(label).any(token => token.is_capitalized))
}

// Whether a bracket closes after a label's first place, as in 1) and (1)(a), but not 1(a).
fn is_bracketed(label: Str, rules: Conventions) -> Bool {
  words = tokens.split(label)
  bracket = words.first_where(word => word.is_mark_of(:close_punctuation)) else return false
  labels.paragraph_places(label[..bracket.start], rules).size == 1
}

// The places of each label that's a paragraph's number, and none of one that's an item's. Numbers
// are written as the first label is, or in digits if that's a letter, so the 1) under 1. isn't one.
fn numbered_places(texts: [Text], all: [List<Place>], rules: Conventions) -> List<List<Place>> {
  first = all.find_where(places => not places.is_empty()) else return all
  style: labels.Style = if is_letter(all[first][0], texts[first]) {
    :digits
  } else {
    all[first][0].style
  }

  are_bracketed = is_bracketed(texts[first], rules)
  List.filled_by(all.size, at => {
    place = all[at].first() else return []
    is_item = is_letter(place, texts[at]) or (not are_bracketed and is_bracketed(texts[at], rules))
    if place.style != style or is_item { [] } else { copy all[at] }
  })
}

fn number_of(places: [Place]) -> Int? { places.first()?.readings[0] }

// In article 5, paragraphs 5.1 and 5.2 are 1 and 2.
fn without_article(take all: List<List<Place>>, key: ArticleKey) -> List<List<Place>> {
  :known(parts) = key else return all
  numbers = Set.of(all.filter_map(places => number_of(places))).keys()
  [number] = numbers else return all
  lower = all.map(places => {
    below = places[min(1, places.size)..]
    copy below[(below.find_where(place => place.style == :digits) else below.size)..]
  })

  if parts.has(:number(number)) and lower.any(places => not places.is_empty()) {
    lower
  } else {
    all
  }
}

// Which piece of `number` a label is, as 2b and 2.2 are the second of 2. 2 bis is none.
fn piece_of(number: Int, places: [Place]) -> Int? {
  [upper, lower, ..] = places else return none
  if upper.readings[0] != number or lower.style == :spelled { none } else { lower.readings[0] }
}

// Marks the labels that have a new number, from the first of these on.
fn mark_extents(edit all: [Label], numbered: [List<Place>], number: Int) {
  next = numbered.get(1)
  if numbered[0].size == 1 {
    if next is none or (number_of(numbered[1]) else 0) > number { all[0].extent = :whole }
  } else if piece_of(number, numbered[0]) == 1 {
    has_second = next is some(places) and piece_of(number, places) == 2
    all[0].extent = if has_second { :first_of_two } else { :first_piece }
    if not has_second { return }
    for at in 2..all.size {
      if piece_of(number, numbered[at]) is none { break }
      all[at].extent = :later_piece
    }
  }
}

// Reads an article's labels. `before` is the last number of its version's article before.
pub fn read(
  paragraphs: [Paragraph],
  rules: Conventions,
  key: ArticleKey,
  before: Int?,
) -> List<Label> {
  texts = paragraphs.map(paragraph => paragraph.label)
  places = texts.map(text => labels.paragraph_places(text, rules))
  numbered = without_article(numbered_places(texts, places, rules), key)
  var all =
    List.filled_by(places.size, at => Label { places: places[at], number: number_of(numbered[at]) })
  if all.first()?.number is some(first) and first > 1 {
    for edit label in all {
      if before == first - 1 { label.base = first } else { label.start = first }
    }
  }

  var highest = 0, unnumbered = 0
  for at in 0..all.size {
    number = all[at].number else continue
    if number > highest { mark_extents(edit all[at..], numbered[at..], number) }

    // A paragraph with no number may stand for any below the next, or for any after the last.
    for edit label in all[unnumbered..at] { label.highest = max(highest, number - 1) }
    highest = max(highest, number)
    all[at].highest = highest
    unnumbered = at + 1
  }

  all
}

pub fn last_number(all: [Label]) -> Int? {
  all.last_where(label => label.number is not none)?.number
}
