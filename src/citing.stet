// Reads a spelled number as citing a division that's named next to it, if the other version cites
// that. So "deuxième partie" agrees with "Part II", and "this article two States" still has a 2.
import ./conventions { Conventions, Division }
import ./dates
import ./joiners
import ./mentions { Figure, Mention }
import ./numerals
import ./ranges
import ./references
import ./surplus { Surplus }
import ./tokens { Token }
import ./wording { Wording }

// All that a mention may cite, with no insertions, so that "five bis" is read to be compared whole.
fn cited_by(mention: Mention) -> List<Figure> {
  if mention.figure.kind is not :reference(_) { return [] }
  inside = match mention.role {
    :range_end(range) => ranges.between(range.spans[0]).map(number => mention.inside(number))
    else => []
  }

  (inside + [mention])
    .flat_map(each => [each.figure] + each.alternatives.flat_map(reading => reading))
    .map(figure => Figure { ..figure, insertions: [] })
}

// The division whose name comes just before the number at `at`.
fn named_before(words: [Token], at: Size, rules: Conventions) -> Division? {
  name = try rules.references.find_at_end(words[..at])
  start = at - name.size
  if references.only_follows_number(words[start..at]) { return none }

  // "las Partes un mes antes" cites nothing.
  is_article_word = numerals.is_doubtful(words[at])
    and words[at].numeral?.is_ordinal == false
    and rules.has_homonym(words[start..at])
    and dates.begins_with_noun(words[at + 1..], rules)
  if is_article_word { none } else { name.value }
}

// A doubtful word only goes on with a list as an ordinal after another word, as in "artículos
// primero y segundo", and not in "article 5, one State".
fn is_entry(side: Wording, at: Size) -> Bool {
  if at == 0 or not is_joined(side, at) { return false }
  word = side.words[side.found[at].start]
  not numerals.is_doubtful(word)
    or (word.numeral?.is_ordinal == true and side.words[side.found[at - 1].end - 1].kind == :word)
}

// For each of a wording's figures, the division that it may cite as the number after a name, or as
// a later entry of such a list.
fn after_names(side: Wording) -> List<Division?> {
  var divisions = List<Division?>()
  for at, placed in side.found {
    if placed.mention.figure.kind is :reference(division) {
      divisions.push(division)
    } else if not is_spelled(side, at) {
      divisions.push(none)
    } else {
      listed = if is_entry(side, at) { divisions[at - 1] } else { none }
      divisions.push(named_before(side.words, placed.start, side.rules) else listed)
    }
  }

  divisions
}

// The same for ordinals before a name, as in "the first and the second paragraphs".
fn before_names(side: Wording) -> List<Division?> {
  var divisions = List<Division?>.filled(side.found.size + 1, none)
  for at, placed in reverse side.found {
    is_ordinal = side.words[placed.start].numeral?.is_ordinal == true or side.rules.number_first
    if not is_spelled(side, at) or not is_ordinal { continue }
    listed = if divisions[at + 1] is not none and is_joined(side, at + 1) {
      divisions[at + 1]
    } else {
      none
    }

    divisions[at] = side.rules.references.find(side.words[placed.end..])?.value else listed
  }

  divisions
}

fn is_spelled(side: Wording, at: Size) -> Bool {
  placed = side.found[at]
  placed.mention.figure.kind == :number and side.words[placed.start].numeral is not none
}

// Whether a figure follows the one before it as a list's entry would.
fn is_joined(side: Wording, at: Size) -> Bool {
  between = side.words[side.found[at - 1].end..side.found[at].start]
  joiners.read_whole(between, side.rules) is not none
}

// Our tokens, with a division for each spelled number that cites one, if any may.
pub fn with_citations(ours: Wording, theirs: Wording) -> List<Token>? {
  if not theirs.found.any(their => their.mention.figure.kind is :reference(_)) { return none }
  if ours.words.all(word => word.numeral is none) { return none }

  (after, before) = (after_names(ours), before_names(ours))

  // What they set off like an amount doesn't count, or a doubtful word could hide it.
  var surplus = Surplus.of(
    ours.found.flat_map(our => cited_by(our.mention)),
    theirs.found.flat_map(their => if their.is_like_amount { [] } else { cited_by(their.mention) }),
  )
  var words = copy ours.words.value
  for at, placed in ours.found {
    edit word = words[placed.start]
    if not is_spelled(ours, at) { continue }
    for division in [after[at], before[at]].filter_map(each => each) {
      figure = wanted_as(division, word.text, surplus) else continue
      surplus.add_ours(figure)
      if edit word.numeral is some(numeral) { numeral.division = division }
      break
    }
  }

  words
}

// One language's "deuxième alinéa" is another's "paragraph 2".
fn wanted_as(division: Division, number: Str, surplus: Surplus<Figure>) -> Figure? {
  divisions: List<Division> = if division == :item { [:item, :paragraph] } else { [division] }
  divisions
    .map(each => Figure { kind: :reference(each), value: number })
    .first_where(figure => surplus.they_have_more(figure))
}
