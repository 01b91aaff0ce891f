// Leaves out a figure that may be just a word, if the other version has nothing for it to match.
import ./conventions { Conventions }
import ./mentions { Figure, Mention }
import ./numerals { Standing }
import ./surplus { Surplus }
import ./tokens { Token }

// What they have to spare counts in its other readings too, since their (i) may be our ninth item.
fn surplus_over_any_reading(ours: [Mention], theirs: [Mention]) -> Surplus<Figure> {
  var surplus = mentions.figure_surplus(ours, theirs), others = List<Figure>()
  for their in theirs {
    if their.alternatives.is_empty() or not surplus.they_have_more(their.figure) { continue }
    for reading in their.alternatives { others.extend(reading) }
  }

  for figure in others { surplus.add_theirs(figure) }
  surplus
}

// Our mentions, less each letter that's better read as a word, as in "este apartado y el".
pub fn without_letters(ours: [Mention], theirs: [Mention]) -> List<Mention> {
  claim result.filter(each => each.role != :letter) == ours.filter(each => each.role != :letter)

  if ours.all(our => our.role != :letter) { return ours }
  var surplus = surplus_over_any_reading(ours, theirs), kept = List<Mention>()
  for our in ours {
    if our.role == :letter and surplus.we_have_more(our.figure) {
      surplus.remove_ours(our.figure)
    } else {
      kept.push(our)
    }
  }

  kept
}

fn is_in_words(mention: Mention) -> Bool { mention.role is :numeral(:sure | :doubtful) }

spec fn count_of(all: [Mention], standing: Standing, figure: Figure) -> Int {
  all.count(each => each.role == :numeral(standing) and each.figure == figure)
}

fn doubtful_counts(all: [Mention]) -> Map<Figure, Int> {
  claim every figure: Figure {
    (result.get(figure) else 0) == count_of(all, :doubtful, figure)
  }

  var counts = Map<Figure, Int>()
  for done, each in all {
    invariant every figure: Figure {
      (counts.get(figure) else 0) == count_of(all[..done], :doubtful, figure)
    }

    if each.role == :numeral(:doubtful) { counts.increment(each.figure) }
  }

  counts
}

proof fn dropping_doubtful_keeps_digits(all: [Mention]) {
  claim all.filter(each => each.role != :numeral(:doubtful)).filter(each => not is_in_words(each))
    == all.filter(each => not is_in_words(each))

  if all.size > 0 { dropping_doubtful_keeps_digits(all[..all.size - 1]) }
}

// Our mentions, less our doubtful numbers, and less each spelled number that one of their doubtful
// ones makes up for.
pub fn without_doubtful(ours: [Mention], theirs: [Mention]) -> List<Mention> {
  // No doubtful number is left to be reported, or to be paired with digits.
  claim every our in result { our.role != :numeral(:doubtful) }

  // And all that's in digits is left to be compared.
  claim result.filter(each => not is_in_words(each)) == ours.filter(each => not is_in_words(each))

  // Each of their doubtful numbers makes up for at most one of ours, which is the same number.
  claim every figure: Figure {
    count_of(result, :sure, figure)
      >= count_of(ours, :sure, figure) - count_of(theirs, :doubtful, figure)
  }

  sure = ours.filter(our => our.role != :numeral(:doubtful))
  proof dropping_doubtful_keeps_digits(ours)
  if sure.all(our => our.role != :numeral(:sure)) { return sure }
  var surplus =
    surplus_over_any_reading(sure, theirs.filter(their => their.role != :numeral(:doubtful)))
  var doubtful = doubtful_counts(theirs)
  var kept = List<Mention>()
  for done, our in sure {
    invariant kept.filter(each => not is_in_words(each))
      == sure[..done].filter(each => not is_in_words(each))
    invariant every figure: Figure {
      (doubtful.get(figure) else 0) >= 0
        and count_of(kept, :sure, figure) + count_of(theirs, :doubtful, figure)
          == count_of(sure[..done], :sure, figure) + (doubtful.get(figure) else 0)
    }

    if our.role == :numeral(:sure)
        and surplus.we_have_more(our.figure)
        and (doubtful.get(our.figure) else 0) > 0 {
      surplus.remove_ours(our.figure)
      doubtful[our.figure] -= 1
    } else {
      kept.push(our)
    }
  }

  kept
}

// A word's letters, and whether it has a capital, so that "Mar" isn't "mar".
type Spelling = List<(Text, Bool)>

fn spelling_of(words: [Token]) -> Spelling { words.map(word => (word.text, word.is_capitalized)) }

// The point of "Jan." is left off.
fn name_of(month: Mention) -> Spelling {
  words = tokens.split(month.written)
  spelling_of(words[..(words.find_last_where(word => word.kind != :mark) else 0) + 1])
}

// How often a name is among some words, where it's no month.
fn count_as_word(name: Spelling, words: [Token], rules: Conventions) -> Int {
  var count = 0
  for at, word in words {
    if word.text != name[0].0 or rules.months.find(words[at..]) is not none { continue }
    if spelling_of(words[at..].first_items(name.size)) == name { count += 1 }
  }

  count
}

// Our mentions, less each lone month that they have as the very same word, as in "Jan Mayen". There
// it has to be no month, or a month that we have nothing else for.
pub fn without_names(
  take ours: [Mention],
  theirs: [Mention],
  their_words: [Token],
  their_rules: Conventions,
) -> List<Mention> {
  claim result.filter(each => each.role != :month) == ours.filter(each => each.role != :month)

  if ours.all(our => our.role != :month) { return ours }
  var surplus = mentions.figure_surplus(ours, theirs), namesakes = Map<Spelling, Int>()
  for name in Set.of(ours.filter(our => our.role == :month).map(our => name_of(our))) {
    namesakes[name] = count_as_word(name, their_words, their_rules)
  }

  for their in theirs {
    if their.role != :month or not surplus.they_have_more(their.figure) { continue }
    surplus.remove_theirs(their.figure)
    namesakes.increment(name_of(their))
  }

  var kept = List<Mention>()
  for our in ours {
    if our.role == :month and surplus.we_have_more(our.figure) and namesakes[name_of(our)] > 0 {
      surplus.remove_ours(our.figure)
      namesakes[name_of(our)] -= 1
    } else {
      kept.push(our)
    }
  }

  kept
}
