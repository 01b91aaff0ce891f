// Decides which ranges of cross-references cite what lies between their ends, by what the other
// version cites.
import ./labels { Span }
import ./mentions { Figure, Mention, Range }
import ./surplus { Surplus }

// A range, and the place of its last end among a wording's mentions. Its first end is just before.
type PlacedRange { at: Size, range: Range }

// The sure ones come first, and then the longer, which may have the shorter inside them.
fn ranges_in(side: [Mention]) -> List<PlacedRange> {
  var all = List<PlacedRange>()
  for at, mention in side {
    if mention.role is :range_end(range) { all.push(PlacedRange { at, range }) }
  }

  all.sorted_by(each => (not each.range.is_sure, each.range.spans[0].from - each.range.spans[0].to))
}

pub fn between(span: Span) -> List<Int> {
  List.filled_by(span.to - span.from - 1, at => span.from + 1 + at)
}

// An item is counted as a paragraph here, since "point 3" may be "paragraph 3".
fn member(take figure: Figure) -> Figure {
  if figure.kind == :reference(:item) { figure.kind = :reference(:paragraph) }
  figure
}

fn members(end: Mention, span: Span) -> List<Figure> {
  between(span).map(number => member(Figure { kind: end.figure.kind, value: "{number}" }))
}

// Counts the members that we name against all that they may cite, inside a range or as a letter.
fn member_surplus(ours: [Mention], theirs: [Mention]) -> Surplus<Figure> {
  var surplus = Surplus<Figure>.new()
  for our in ours { surplus.add_ours(member(our.figure)) }
  for their in theirs {
    surplus.add_theirs(member(their.figure))
    for reading in their.alternatives {
      if reading is [letter] and letter.kind == their.figure.kind {
        surplus.add_theirs(member(letter))
      }
    }

    if their.role is :range_end(range) {
      for each in members(their, range.spans[0]) { surplus.add_theirs(each) }
    }
  }

  surplus
}

// The places of our ranges that end with an amount, as "article 5 to 30 days" does. They have to
// have that amount to spare, and mustn't list the range's inside, or have a range from the same
// start to some other end.
fn ending_with_amounts(ours: [Mention], theirs: [Mention]) -> Set<Size> {
  var surplus = mentions.figure_surplus(ours, theirs), places = Set<Size>()
  rival_starts = Set.of(
    ranges_in(theirs)
      .filter(each => surplus.they_have_more(theirs[each.at].figure))
      .map(each => theirs[each.at - 1].figure)
  )

  for each in ranges_in(ours) {
    end = ours[each.at]
    amount = Figure { kind: :number, value: end.figure.value }
    if not end.alternatives.has([amount]) or rival_starts.has(ours[each.at - 1].figure) { continue }
    if not surplus.we_have_more(end.figure) or not surplus.they_have_more(amount) { continue }
    inside = between(each.range.spans[0])
      .map(number => Figure { kind: end.figure.kind, value: "{number}" })
    if inside.size > 0 and inside.all(figure => surplus.they_have_more(figure)) { continue }
    surplus.remove_ours(end.figure)
    surplus.add_ours(amount)
    places.add(each.at)
  }

  places
}

// The span of each range that's to be spread, by the place of its last end.
fn choose_spans(ours: [Mention], theirs: [Mention], with_unsure: Bool) -> Map<Size, Span> {
  var chosen = Map<Size, Span>()
  ranges = ranges_in(ours).filter(each => with_unsure or each.range.is_sure)
  if ranges.is_empty() { return chosen }

  amounts = ending_with_amounts(ours, theirs)
  var surplus = member_surplus(ours, theirs)
  for each in ranges {
    if amounts.has(each.at) { continue }
    insides = each.range.spans.map(span => members(ours[each.at], span))
    counts = insides.map(inside => inside.count(one => surplus.they_have_more(one)))
    best = if counts is [first, second] and second > first { 1 } else { 0 }
    span = each.range.spans[best]
    if not each.range.is_sure and 2 * counts[best] < span.to - span.from { continue }
    for one in insides[best] { surplus.add_ours(one) }
    chosen[each.at] = span
  }

  chosen
}

// Our mentions, with one more for each reference that lies inside a range. A range that isn't sure
// is only spread `with_unsure`, and if they cite most of what's inside it.
pub fn spread(ours: [Mention], theirs: [Mention], with_unsure: Bool) -> List<Mention> {
  // Spreading never loses a figure that was written, such as an end.
  claim every mention in ours {
    any each in result { mention.can_be(each.figure) }
  }

  chosen = choose_spans(ours, theirs, with_unsure)
  var all = List<Mention>()
  for at, mention in ours {
    var own = copy mention
    if span_to(ours, at, chosen) is some(span) {
      if chosen.has(at) {
        all.append(between(span).map(number => mention.inside(number)))
      }

      own = own.as_end(span.to, is_spread: chosen.has(at))
    }

    if span_to(ours, at + 1, chosen) is some(span) {
      own = own.as_end(span.from, is_spread: chosen.has(at + 1))
    }

    all.push(own)
  }

  all
}

// The span of a range that ends at `at`, if it's been chosen or there's only the one.
fn span_to(ours: [Mention], at: Size, chosen: Map<Size, Span>) -> Span? {
  :range_end(range) = (try ours.get(at)).role else return none
  if range.spans is [only] { only } else { chosen.get(at) }
}
