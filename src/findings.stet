// Decides what's missing from one row, and which of its figures disagree.
import ./figures { Figure, Mention }

// What one version has in a row. `blank` is a record with no wording.
pub type Passage = absent | blank | worded(List<Mention>)

// The mentions on each side that have no counterpart on the other.
pub data Unmatched { ours: List<Mention>, theirs: List<Mention> }

pub type Finding = omission | mismatch(Unmatched)

// Pairs equal figures off one for one, in any order, since languages order their clauses
// differently.
fn cancel_equal(ours: [Mention], theirs: [Mention]) -> Unmatched {
  var left = Unmatched { ours: [], theirs }
  for our in ours {
    if left.theirs.find_where(their => their.figure == our.figure) is some(at) {
      _ = left.theirs.remove(at)
    } else {
      left.ours.push(our)
    }
  }

  left
}

fn may_mean_the_same(our: Mention, their: Mention) -> Bool {
  our.alternatives.has(their.figure) or their.alternatives.has(our.figure)
}

// This comes second, so that a guess never takes the counterpart of a figure that's certain.
fn cancel_alternatives(unequal: Unmatched) -> Unmatched {
  var left = Unmatched { ours: [], theirs: unequal.theirs }
  for our in unequal.ours {
    if left.theirs.find_where(their => may_mean_the_same(our, their)) is some(at) {
      _ = left.theirs.remove(at)
    } else {
      left.ours.push(our)
    }
  }

  left
}

// What's wrong with `other`, when it's set beside `base`.
pub fn compare(base: Passage, other: Passage) -> Finding? {
  match base {
    :absent => none
    :blank => if other is :absent { :omission } else { none }
    :worded(ours) => {
      :worded(theirs) = other else return :omission
      left = cancel_alternatives(cancel_equal(ours, theirs))
      if left.ours.is_empty() and left.theirs.is_empty() { none } else { :mismatch(left) }
    }
  }
}

// `findings` has an entry for each version, which was compared with the one at `base`.
pub data Review { base: Size, findings: List<Finding?> }

// Compares each version with the first that has wording, or else with the first that has a record.
pub fn review(passages: [Passage]) -> Review {
  require passages.any(passage => passage is not :absent)

  base = passages.find_where(passage => passage is :worded(_))
    else passages.find_where(passage => passage is :blank)
    else panic("some version is in every row")
  Review { base, findings: passages.map(passage => compare(passages[base], passage)) }
}
