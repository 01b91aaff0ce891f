// Finds the numbers, dates and cross-references in a paragraph's wording.
import unicode
import ./conventions { Conventions, Division }
import ./dates
import ./numbers
import ./references { Target }
import ./tokens { Found, Token }

pub type Kind = number | date | reference(Division)

// A figure is the same in every language, however it was written.
pub data Figure { kind: Kind, value: Text }

// `alternatives` are the less likely things that the words could mean.
pub data Mention { figure: Figure, alternatives: List<Figure> = [], written: Text }

fn cite(target: Target, written: Str) -> Mention {
  suffix = if target.insertion is some(position) { "+{position}" } else { "" }
  kind = Kind.reference(target.division)
  var readings = target.place.readings.map(number => Figure { kind, value: "{number}{suffix}" })
  figure = readings.remove(0)
  if target.place.style == :digits {
    // "article 5, 30 days later" and "under this article 1500 tonnes" may end with amounts.
    if target.is_listed or target.place.readings[0] >= 1000 {
      readings.push(Figure { kind: :number, value: figure.value })
    }

    // One language's "point 3" is another's "paragraph 3".
    if target.division == :item {
      readings.push(Figure { kind: :reference(:paragraph), value: figure.value })
    }
  }

  Mention { figure, alternatives: readings, written }
}

// A dash that's joined to a word, or that follows a number, isn't a minus sign.
fn is_minus(words: [Token], at: Size) -> Bool {
  if not words[at].is_one_of(["-", "−", "–"]) or words.get(at + 1)?.gap != :joined { return false }
  before = words.get(at - 1) else return true
  match before.kind {
    :digits => false
    :word =>
      words[at].gap != :joined or before.text.char_list().all(letter => tokens.is_unspaced(letter))
    :mark => words[at].gap != :joined or before.is_one_of(["(", "（", "["])
  }
}

fn read_number(words: [Token], at: Size, rules: Conventions) -> Found<Text>? {
  if is_minus(words, at) {
    number = try numbers.read(words[at + 1..], rules)
    return Found { value: "-{number.value}", size: number.size + 1 }
  }

  // ½ and the ⁶ of 10⁶ are compared as they're written. The ² of km² belongs to its unit.
  word = words[at]
  if word.kind == :mark
      and word.text.char_list().all(char => unicode.category(char) == :other_number) {
    is_in_unit = word.gap == :joined and words.get(at - 1)?.kind == :word
    return if is_in_unit { none } else { Found { value: word.text, size: 1 } }
  }

  // A decimal mark can begin a number, as in (.5), but not in "No.5".
  is_after_opening =
    words.get(at - 1) is some(before) and before.is_one_of(["(", "[", "$", "£", "€"])
  if word.kind == :mark and word.gap == :joined and not is_after_opening { return none }
  numbers.read(words[at..], rules)
}

fn quote(wording: Str, words: [Token], size: Size) -> Text {
  wording[words[0].start..words[size - 1].end]
}

pub fn find(wording: Str, rules: Conventions) -> List<Mention> {
  words = tokens.split(wording)
  var mentions = List<Mention>(), at: Size = 0
  while at < words.size {
    rest = words[at..]
    if references.read(rest, rules) is some(reference) {
      // A long list is quoted for each of its targets, so only its start is kept.
      written = unicode.truncate(quote(wording, rest, reference.size), 60)
      for target in reference.value { mentions.push(cite(target, written)) }
      at += reference.size
    } else if dates.read(rest, rules) is some(date) {
      figure = Figure { kind: :date, value: date.value }
      mentions.push(Mention { figure, written: quote(wording, rest, date.size) })
      at += date.size
    } else if read_number(words, at, rules) is some(number) {
      figure = Figure { kind: :number, value: number.value }
      mentions.push(Mention { figure, written: quote(wording, rest, number.size) })
      at += number.size
    } else {
      at += 1
    }
  }

  mentions
}

pub fn Figure.describe(self) -> Text {
  match @kind {
    :number | :date => @value
    :reference(division) => "{division.name} {@value}"
  }
}
