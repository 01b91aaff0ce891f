// Reads what an article's paragraph numbers settle by themselves, whatever the wording says.
import ./article_keys { ArticleKey }
import ./conventions { Conventions }
import ./labels { Place }
import ./records { Paragraph }
import ./tokens

// A paragraph's label, as it stands among the others of its article.
pub data Label {
  places: List<Place>,
  number: Int?,
  start: Int? = none,    // The article's first number, if that's above 1 and doesn't run on.
  highest: Int? = none,  // The highest number that this paragraph or an earlier one can have.
}

// Whether a version lacks this paragraph, by how it begins the article that has `other`.
pub fn Label.is_lacked_by(self, other: Label) -> Bool {
  (@highest, other.start) is (some(highest), some(start)) and highest < start
}

fn is_letter(place: Place) -> Bool { place.letter == place.readings[0] }

fn has_bracket(label: Str) -> Bool {
  tokens.split(label).any(token => token.is_mark_of(:close_punctuation))
}

// The places of each label that's a paragraph's number, and none of one that's an item's. Numbers
// are written as the first label is, or in digits if that's a letter, so the 1) under 1. isn't one.
fn numbered_places(paragraphs: [Paragraph], all: [List<Place>]) -> List<List<Place>> {
  first = all.find_where(places => not places.is_empty()) else return all
  style: labels.Style = if is_letter(all[first][0]) { :digits } else { all[first][0].style }
  are_bracketed = has_bracket(paragraphs[first].label)
  List.filled_by(all.size, at => {
    place = all[at].first() else return []
    is_item = all[at].size == 1 and not are_bracketed and has_bracket(paragraphs[at].label)
    if place.style != style or is_letter(place) or is_item { [] } else { copy all[at] }
  })
}

// In article 5, paragraphs 5.1 and 5.2 are 1 and 2.
fn without_article(take all: List<List<Place>>, key: ArticleKey) -> List<List<Place>> {
  :known(parts) = key else return all
  numbers = Set.of(all.filter_map(places => places.first()?.readings[0])).keys()
  [number] = numbers else return all
  lower = all.map(places => {
    below = places[min(1, places.size)..]
    copy below[(below.find_where(place => place.style == :digits) else below.size)..]
  })

  if parts.has(:number(number)) and lower.any(places => not places.is_empty()) {
    lower
  } else {
    all
  }
}

// A paragraph with no number may stand for any below the next, or for any at all after the last.
fn mark_highest(edit all: [Label]) {
  var highest = 0, unmarked = 0
  for at in 0..all.size {
    number = all[at].number else continue
    for edit label in all[unmarked..at] { label.highest = max(highest, number - 1) }
    highest = max(highest, number)
    all[at].highest = highest
    unmarked = at + 1
  }
}

// Reads an article's labels. `before` is the last number of its version's article before.
pub fn read(
  paragraphs: [Paragraph],
  rules: Conventions,
  key: ArticleKey,
  before: Int?,
) -> List<Label> {
  places = paragraphs.map(paragraph => labels.paragraph_places(paragraph.label, rules))
  numbered = without_article(numbered_places(paragraphs, places), key)
  var all = List.filled_by(places.size, at => {
    Label { places: places[at], number: numbered[at].first()?.readings[0] }
  })

  if all.first()?.number is some(first) and first > 1 and before != first - 1 {
    for edit label in all { label.start = first }
  }

  mark_highest(edit all)
  all
}

pub fn last_number(all: [Label]) -> Int? {
  all.last_where(label => label.number is not none)?.number
}
