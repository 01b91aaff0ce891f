// Leaves out a figure that may be just a word, if the other version has nothing for it to match.
import ./mentions { Figure, Mention }

// How many of each figure we have that they haven't. Their (i) may be our ninth item.
fn unmatched_counts(ours: [Mention], theirs: [Mention]) -> Map<Figure, Int> {
  surplus = mentions.surplus(ours, theirs)
  var counts = copy surplus
  for their in theirs {
    if surplus[their.figure] >= 0 { continue }
    for reading in their.alternatives { counts.get_or_insert(reading[0], 0) -= 1 }
  }

  counts
}

// Our mentions, less each letter that's better read as a word, as in "este apartado y el".
pub fn without_letters(ours: [Mention], theirs: [Mention]) -> List<Mention> {
  claim result.filter(each => each.role != :letter) == ours.filter(each => each.role != :letter)

  if ours.all(our => our.role != :letter) { return ours }
  var spare = unmatched_counts(ours, theirs), kept = List<Mention>()
  for our in ours {
    if our.role == :letter and spare[our.figure] > 0 {
      spare[our.figure] -= 1
    } else {
      kept.push(our)
    }
  }

  kept
}
