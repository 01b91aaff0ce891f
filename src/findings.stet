// Decides what's missing from one row, and which of its figures disagree.
import ./mentions { Figure, Mention }
import ./readings { Reading }
import ./wording { Wording }

// What one version has in a row. `blank` is a record with no wording.
pub type Passage = absent | blank | worded(Wording)

// The mentions on each side that have no counterpart on the other.
pub data Unmatched { ours: List<Mention>, theirs: List<Mention> }

fn Unmatched.size(self) -> Int { @ours.size + @theirs.size }

pub type Finding = omission | mismatch(Unmatched)

spec fn times(mentions: [Mention], figure: Figure) -> Int {
  mentions.count(mention => mention.figure == figure)
}

// Pairs equal figures off one for one, in any order, since languages order their clauses
// differently.
fn cancel_equal(ours: [Mention], theirs: [Mention]) -> Unmatched {
  claim every figure: Figure {
    times(result.ours, figure) == max(times(ours, figure) - times(theirs, figure), 0)
      and times(result.theirs, figure) == max(times(theirs, figure) - times(ours, figure), 0)
  }

  claim every our in result.ours { ours.has(our) }
  claim every their in result.theirs { theirs.has(their) }

  Unmatched { ours: beyond(ours, theirs), theirs: beyond(theirs, ours) }
}

// Our mentions, less the first of each figure for each time that they have it. This counts, and
// doesn't search, since a range can have a hundred mentions.
fn beyond(ours: [Mention], theirs: [Mention]) -> List<Mention> {
  claim every figure: Figure {
    times(result, figure) == max(times(ours, figure) - times(theirs, figure), 0)
  }

  claim every our in result { ours.has(our) }

  var spare = Map<Figure, Int>(), left = List<Mention>()
  for done, their in theirs {
    invariant every figure: Figure { (spare.get(figure) else 0) == times(theirs[..done], figure) }

    spare.increment(their.figure)
  }

  for done, our in ours {
    invariant every figure: Figure {
      times(left, figure) == max(times(ours[..done], figure) - times(theirs, figure), 0)
        and (spare.get(figure) else 0)
          == max(times(theirs, figure) - times(ours[..done], figure), 0)
    }

    if edit spare.get(our.figure) is some(count) and count > 0 {
      count -= 1
    } else {
      left.push(our)
    }
  }

  left
}

// Whether none of these mentions can be read both as `figure` and as something else.
spec fn is_certain(mentions: [Mention], figure: Figure) -> Bool {
  every mention in mentions {
    every reading in mention.alternatives { mention.figure != figure and not reading.has(figure) }
  }
}

// Takes one mention out for each figure of `reading`, if they're all there.
fn without(mentions: [Mention], reading: [Figure]) -> List<Mention>? {
  claim if result is some(rest) {
    (every each in rest { mentions.has(each) }) and every figure: Figure {
      times(rest, figure) == times(mentions, figure) - reading.count_of(figure)
    }
  }

  // This saves copying the list for most readings.
  if not reading.all(figure => mentions.any(mention => mention.figure == figure)) { return none }
  var left = copy mentions
  for done, wanted in reading {
    invariant every figure: Figure {
      times(left, figure) == times(mentions, figure) - reading[..done].count_of(figure)
    }

    _ = left.remove(try left.find_where(mention => mention.figure == wanted))
  }

  left
}

// A mention that was let off, since the other side has the figures of this reading of it.
pub data Excuse { mention: Mention, reading: List<Figure> }

spec fn are_from(excuses: [Excuse], mentions: [Mention]) -> Bool {
  every excuse in excuses {
    mentions.has(excuse.mention) and excuse.mention.alternatives.has(excuse.reading)
  }
}

// How often some excuses take a figure away, and how often they put it in another's place.
spec fn taken(excuses: [Excuse], figure: Figure) -> Int {
  excuses.count(excuse => excuse.mention.figure == figure)
}

spec fn given(excuses: [Excuse], figure: Figure) -> Int {
  excuses.sum(excuse => excuse.reading.count_of(figure))
}

proof fn certain_is_never_excused(excuses: [Excuse], mentions: [Mention], figure: Figure) {
  require are_from(excuses, mentions)
  claim if is_certain(mentions, figure) {
    taken(excuses, figure) == 0 and given(excuses, figure) == 0
  }
}

// Cancels each of our mentions that can be read in some other way as some of theirs.
fn cancel_alternatives(ours: [Mention], theirs: [Mention]) -> (Unmatched, List<Excuse>) {
  claim every our in result.0.ours { ours.has(our) }
  claim every their in result.0.theirs { theirs.has(their) }
  claim are_from(result.1, ours)
  claim every figure: Figure {
    times(result.0.ours, figure) == times(ours, figure) - taken(result.1, figure)
      and times(result.0.theirs, figure) == times(theirs, figure) - given(result.1, figure)
  }

  var left = Unmatched { ours: [], theirs }, excuses = List<Excuse>()
  for done, our in ours {
    invariant every figure: Figure {
      times(left.ours, figure) == times(ours[..done], figure) - taken(excuses, figure)
        and times(left.theirs, figure) == times(theirs, figure) - given(excuses, figure)
    }

    if first_explained(our, left.theirs) is some((reading, rest)) {
      excuses.push(Excuse { mention: our, reading })
      left.theirs = rest
    } else {
      left.ours.push(our)
    }
  }

  (left, excuses)
}

// The first other reading of a mention whose figures are all among `theirs`, and the rest of those.
fn first_explained(mention: Mention, theirs: [Mention]) -> (List<Figure>, List<Mention>)? {
  claim if result is some((reading, rest)) {
    mention.alternatives.has(reading)
      and (every each in rest { theirs.has(each) })
      and every figure: Figure {
        times(rest, figure) == times(theirs, figure) - reading.count_of(figure)
      }
  }

  for reading in mention.alternatives {
    if without(theirs, reading) is some(rest) { return (copy reading, rest) }
  }

  none
}

// What's left when two sides' mentions are paired off, and the second readings that it took.
pub data Account { left: Unmatched, our_excuses: List<Excuse>, their_excuses: List<Excuse> }

// How often a side has a figure, once its excused mentions are read anew and `left` is set aside.
spec fn agreed(mentions: [Mention], left: [Mention], excuses: [Excuse], figure: Figure) -> Int {
  times(mentions, figure) - times(left, figure) - taken(excuses, figure) + given(excuses, figure)
}

// Equal figures go first, so that a guess never takes the counterpart of one that's certain.
fn unmatched(ours: [Mention], theirs: [Mention]) -> Account {
  // A figure is only reported on a side that has it more often than the other does.
  claim every our in result.left.ours { times(ours, our.figure) > times(theirs, our.figure) }
  claim every their in result.left.theirs {
    times(theirs, their.figure) > times(ours, their.figure)
  }

  // All that isn't reported agrees exactly, when each mention is read in one of its allowed ways.
  claim are_from(result.our_excuses, ours) and are_from(result.their_excuses, theirs)
  claim every figure: Figure {
    agreed(ours, result.left.ours, result.our_excuses, figure)
        == agreed(theirs, result.left.theirs, result.their_excuses, figure)
      and times(result.left.ours, figure) + taken(result.our_excuses, figure) <= times(ours, figure)
      and times(result.left.theirs, figure) + taken(result.their_excuses, figure)
        <= times(theirs, figure)
  }

  // So a figure that one side has more often is reported, unless its reading is in doubt.
  claim every figure: Figure {
    if is_certain(ours, figure)
        and is_certain(theirs, figure)
        and times(ours, figure) != times(theirs, figure) {
      times(result.left.ours, figure) + times(result.left.theirs, figure) > 0
    }
  }

  unequal = cancel_equal(surest_first(ours), surest_first(theirs))
  (left, our_excuses) = cancel_alternatives(unequal.ours, unequal.theirs)
  (swapped, their_excuses) = cancel_alternatives(left.theirs, left.ours)
  prove every figure: Figure {
    if is_certain(ours, figure) and is_certain(theirs, figure) {
      taken(our_excuses, figure) == 0
        and given(our_excuses, figure) == 0
        and taken(their_excuses, figure) == 0
        and given(their_excuses, figure) == 0
    }
  } by {
    certain_is_never_excused(our_excuses, ours, figure)
    certain_is_never_excused(their_excuses, theirs, figure)
  }

  Account {
    left: Unmatched { ours: swapped.theirs, theirs: swapped.ours },
    our_excuses,
    their_excuses,
  }
}

// Of two mentions of one figure, the one that has another reading should be the one that's left.
fn surest_first(mentions: [Mention]) -> List<Mention> {
  claim every each in result { mentions.has(each) }
  claim every figure: Figure { times(result, figure) == times(mentions, figure) }

  mentions.sorted_by(mention => mention.alternatives.size)
}

// The reading of two wordings that leaves least unmatched, and what it leaves.
fn differences(ours: Wording, theirs: Wording) -> (Reading, Unmatched) {
  claim result.1 == unmatched(result.0.ours, result.0.theirs).left

  // Other readings never add to what's reported, so the same figures are never a finding.
  spec first = readings.first_reading(ours, theirs)
  claim result.1.size() <= unmatched(first.ours, first.theirs).left.size()
  claim result.0 == first or readings.other_readings(ours, theirs).has(result.0)

  var best = readings.first_reading(ours, theirs)
  var least = unmatched(best.ours, best.theirs).left
  if least.size() == 0 { return (best, least) }

  for reading in readings.other_readings(ours, theirs) {
    left = unmatched(reading.ours, reading.theirs).left
    if left.size() <= least.size() { (best, least) = (reading, left) }
  }

  (best, least)
}

// What two wordings leave unmatched, with their spelled numbers if those are to be compared.
fn left_between(ours: Wording, theirs: Wording) -> Unmatched {
  claim result == match readings.with_numerals(ours, theirs) {
    some(both) => differences(both.0, both.1).1
    none => differences(ours, theirs).1
  }

  both = readings.with_numerals(ours, theirs) else return differences(ours, theirs).1
  differences(both.0, both.1).1
}

// What's wrong with `other`, when it's set beside `base`.
pub fn compare(base: Passage, other: Passage) -> Finding? {
  claim (result == :omission)
    == ((base is :worded(_) and other is not :worded(_)) or (base is :blank and other is :absent))

  claim if base is :worded(ours) and other is :worded(theirs) {
    left = left_between(ours, theirs)
    result == if left.size() == 0 { none } else { some(Finding.mismatch(left)) }
  }

  match base {
    :absent => none
    :blank => if other is :absent { :omission } else { none }
    :worded(ours) => {
      :worded(theirs) = other else return :omission
      left = left_between(ours, theirs)
      if left.size() == 0 { none } else { :mismatch(left) }
    }
  }
}

// `findings` has an entry for each version, which was compared with the one at `base`.
pub data Review { base: Size, findings: List<Finding?> }

// Compares each version with the first that has wording, or else with the first that has a record.
pub fn review(passages: [Passage]) -> Review {
  require passages.any(passage => passage is not :absent)
  claim result.findings.size == passages.size and result.base < passages.size
  claim every at, passage in passages {
    result.findings[at] == compare(passages[result.base], passage)
  }

  claim if passages.any(passage => passage is :worded(_)) { passages[result.base] is :worded(_) }

  // No version is absent from a row without being reported.
  claim every at, passage in passages {
    if passage is :absent { result.findings[at] == :omission }
  }

  base = passages.find_where(passage => passage is :worded(_))
    else passages.find_where(passage => passage is :blank)
    else panic("some version is in every row")
  Review { base, findings: passages.map(passage => compare(passages[base], passage)) }
}
