// Finds the numbers, dates and cross-references in a paragraph's wording.
import unicode
import ./conventions { Conventions }
import ./dates
import ./mentions { Figure, Kind, Mention }
import ./numbers
import ./references { Dotted, Target }
import ./tokens { Found, Token }

fn amount(value: Str) -> Figure { Figure { kind: :number, value } }

fn suffix_of(target: Target) -> Text {
  if target.insertion is some(position) { "+{position}" } else { "" }
}

fn cite(target: Target, written: Str) -> Mention {
  suffix = suffix_of(target)
  kind = Kind.reference(target.division)
  position = target.place.position(is_article: target.division == :article)
  figure = Figure { kind, value: "{position}{suffix}" }
  var readings = List<Figure>()

  // In a list, (i), (v) and (x) may be letters. Annex I is only ever the first.
  if target.division == :item and target.place.readings is [roman, letter] and roman < letter < 26 {
    readings.push(Figure { kind, value: "{letter}{suffix}" })
  }

  if target.place.style == :digits {
    // "article 5, 30 days later" and "under this article 1500 tonnes" may end with amounts.
    if target.is_listed or target.place.readings[0] >= 1000 { readings.push(amount(figure.value)) }

    // One language's "point 3" is another's "paragraph 3".
    if target.division == :item {
      readings.push(Figure { kind: :reference(:paragraph), value: figure.value })
    }
  }

  Mention(figure, readings.map(reading => List.filled(1, reading)), written)
}

fn quote(wording: Str, words: [Token], size: Size) -> Text {
  wording[words[0].start..words[size - 1].end]
}

// "Article 9.10" isn't article 9.1. It may be paragraph 10 of article 9, or else an amount.
fn cite_dotted(target: Target, dotted: Dotted, wording: Str) -> Mention {
  written = quote(wording, dotted.words, dotted.words.size)
  kind = Kind.reference(target.division)
  number = amount(dotted.value + suffix_of(target))
  if dotted.words is [upper, mark, lower] and mark.text == "." and not lower.text.starts_with("0") {
    below = lower.text + suffix_of(target)
    levels: List<Figure> = [
      Figure { kind, value: upper.text },
      Figure { kind: :reference(:paragraph), value: below },
    ]
    return Mention(Figure { kind, value: "{upper.text}.{below}" }, [levels, [number]], written)
  }

  Mention(number, [[Figure { kind, value: number.value }]], written)
}

// The end of a date may be an amount, as in "by 31 May, 2000 tonnes" and "in May 20 tonnes".
fn mention_date(value: Str, written: Str, words: [Token], rules: Conventions) -> Mention {
  var guesses = List<List<Figure>>()
  last = words.size - 1
  if dates.read(words[..last], rules) is some(start)
      and numbers.read(words[last..], rules) is some(end) {
    guesses.push([Figure { kind: :date, value: start.value }, amount(end.value)])
  }

  Mention(Figure { kind: :date, value }, guesses, written)
}

// After a division's name, a number would have been a cross-reference if it had no marks.
fn mention_number(value: Str, written: Str, before: [Token], rules: Conventions) -> Mention {
  var guesses = List<List<Figure>>()
  if rules.references.find_at_end(before) is some(name) {
    guesses.push([Figure { kind: :reference(name.value), value }])
  }

  Mention(amount(value), guesses, written)
}

pub fn find(wording: Str, rules: Conventions) -> List<Mention> {
  find_in(wording, tokens.split(wording), rules)
}

// `words` are the wording's tokens, perhaps with its numbers cut or grouped in some other way.
pub fn find_in(wording: Str, words: [Token], rules: Conventions) -> List<Mention> {
  var found = List<Mention>(), at: Size = 0
  while at < words.size {
    rest = words[at..]
    if references.read(rest, rules) is some(reference) {
      // A long list is quoted for each of its targets, so only its start is kept.
      written = unicode.truncate(quote(wording, rest, reference.size), 60)
      for target in reference.value {
        found.push(match target.dotted {
          some(dotted) => cite_dotted(target, dotted, wording)
          none => cite(target, written)
        })
      }

      at += reference.size
    } else if dates.read(rest, rules) is some(date) {
      found.push(
        mention_date(date.value, quote(wording, rest, date.size), rest[..date.size], rules)
      )
      at += date.size
    } else if numbers.read_at(words, at, rules) is some(number) {
      found.push(
        mention_number(number.value, quote(wording, rest, number.size), words[..at], rules)
      )
      at += number.size
    } else {
      at += 1
    }
  }

  found
}
