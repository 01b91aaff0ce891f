// Decides what's missing from one row, and which of its figures disagree.
import ./mentions { Figure, Mention }
import ./wording { Reading, Wording }

// What one version has in a row. `blank` is a record with no wording.
pub type Passage = absent | blank | worded(Wording)

// The mentions on each side that have no counterpart on the other.
pub data Unmatched { ours: List<Mention>, theirs: List<Mention> }

fn Unmatched.size(self) -> Int { @ours.size + @theirs.size }

pub type Finding = omission | mismatch(Unmatched)

spec fn times(mentions: [Mention], figure: Figure) -> Int {
  mentions.count(mention => mention.figure == figure)
}

// Pairs equal figures off one for one, in any order, since languages order their clauses
// differently.
fn cancel_equal(ours: [Mention], theirs: [Mention]) -> Unmatched {
  claim every figure: Figure {
    times(result.ours, figure) == max(times(ours, figure) - times(theirs, figure), 0)
      and times(result.theirs, figure) == max(times(theirs, figure) - times(ours, figure), 0)
  }

  claim every our in result.ours { ours.has(our) }
  claim every their in result.theirs { theirs.has(their) }

  var left = Unmatched { ours: [], theirs }
  for done, our in ours {
    invariant every figure: Figure {
      times(left.ours, figure) == max(times(ours[..done], figure) - times(theirs, figure), 0)
        and times(left.theirs, figure)
          == max(times(theirs, figure) - times(ours[..done], figure), 0)
    }

    if left.theirs.find_where(their => their.figure == our.figure) is some(at) {
      _ = left.theirs.remove(at)
    } else {
      left.ours.push(our)
    }
  }

  left
}

// Whether none of these mentions can be read both as `figure` and as something else.
spec fn is_certain(mentions: [Mention], figure: Figure) -> Bool {
  every mention in mentions {
    every reading in mention.alternatives { mention.figure != figure and not reading.has(figure) }
  }
}

// Takes one mention out for each figure of `reading`, if they're all there.
fn without(mentions: [Mention], reading: [Figure]) -> List<Mention>? {
  claim if result is some(rest) {
    (every each in rest { mentions.has(each) }) and every figure: Figure {
      reading.has(figure) or times(rest, figure) == times(mentions, figure)
    }
  }

  // This saves copying the list for most readings.
  if not reading.all(figure => mentions.any(mention => mention.figure == figure)) { return none }
  var left = copy mentions
  for wanted in reading {
    _ = left.remove(try left.find_where(mention => mention.figure == wanted))
  }

  left
}

// Cancels each of our mentions that can be read in some other way as some of theirs.
fn cancel_alternatives(ours: [Mention], theirs: [Mention]) -> Unmatched {
  claim every our in result.ours { ours.has(our) }
  claim every their in result.theirs { theirs.has(their) }
  claim every figure: Figure {
    if is_certain(ours, figure) {
      times(result.ours, figure) == times(ours, figure)
        and times(result.theirs, figure) == times(theirs, figure)
    }
  }

  var left = Unmatched { ours: [], theirs }
  for done, our in ours {
    invariant every figure: Figure {
      if is_certain(ours, figure) {
        times(left.ours, figure) == times(ours[..done], figure)
          and times(left.theirs, figure) == times(theirs, figure)
      }
    }

    var is_explained = false
    for reading in our.alternatives {
      left.theirs = without(left.theirs, reading) else continue
      is_explained = true
      break
    }

    if not is_explained { left.ours.push(our) }
  }

  left
}

// Equal figures go first, so that a guess never takes the counterpart of one that's certain.
fn unmatched(ours: [Mention], theirs: [Mention]) -> Unmatched {
  // A figure is only reported on a side that has it more often than the other does.
  claim every our in result.ours { times(ours, our.figure) > times(theirs, our.figure) }
  claim every their in result.theirs { times(theirs, their.figure) > times(ours, their.figure) }

  // A figure that one side has more often is reported, unless its reading is in doubt.
  claim every figure: Figure {
    if is_certain(ours, figure)
        and is_certain(theirs, figure)
        and times(ours, figure) != times(theirs, figure) {
      times(result.ours, figure) + times(result.theirs, figure) > 0
    }
  }

  unequal = cancel_equal(ours, theirs)
  left = cancel_alternatives(unequal.ours, unequal.theirs)
  swapped = cancel_alternatives(left.theirs, left.ours)
  Unmatched { ours: swapped.theirs, theirs: swapped.ours }
}

// The reading of two wordings that leaves least unmatched, and what it leaves.
fn differences(ours: Wording, theirs: Wording) -> (Reading, Unmatched) {
  claim result.1 == unmatched(result.0.ours, result.0.theirs)

  var best = Reading { ours: ours.mentions, theirs: theirs.mentions }
  var least = unmatched(best.ours, best.theirs)
  if least.size() == 0 { return (best, least) }

  for reading in wording.other_readings(ours, theirs) {
    left = unmatched(reading.ours, reading.theirs)
    if left.size() <= least.size() { (best, least) = (reading, left) }
  }

  (best, least)
}

// What's wrong with `other`, when it's set beside `base`.
pub fn compare(base: Passage, other: Passage) -> Finding? {
  claim (result == :omission)
    == ((base is :worded(_) and other is not :worded(_)) or (base is :blank and other is :absent))

  claim if base is :worded(ours) and other is :worded(theirs) {
    left = differences(ours, theirs).1
    result == if left.size() == 0 { none } else { some(Finding.mismatch(left)) }
  }

  match base {
    :absent => none
    :blank => if other is :absent { :omission } else { none }
    :worded(ours) => {
      :worded(theirs) = other else return :omission
      left = differences(ours, theirs).1
      if left.size() == 0 { none } else { :mismatch(left) }
    }
  }
}

// `findings` has an entry for each version, which was compared with the one at `base`.
pub data Review { base: Size, findings: List<Finding?> }

// Compares each version with the first that has wording, or else with the first that has a record.
pub fn review(passages: [Passage]) -> Review {
  require passages.any(passage => passage is not :absent)
  claim result.findings.size == passages.size and result.base < passages.size
  claim every at, passage in passages {
    result.findings[at] == compare(passages[result.base], passage)
  }

  claim if passages.any(passage => passage is :worded(_)) { passages[result.base] is :worded(_) }

  // No version is absent from a row without being reported.
  claim every at, passage in passages {
    if passage is :absent { result.findings[at] == :omission }
  }

  base = passages.find_where(passage => passage is :worded(_))
    else passages.find_where(passage => passage is :blank)
    else panic("some version is in every row")
  Review { base, findings: passages.map(passage => compare(passages[base], passage)) }
}
