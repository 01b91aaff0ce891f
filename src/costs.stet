// Says how unlikely it is that some paragraphs translate some others, by their labels, lengths and
// figures. A cost is roughly a negative log likelihood, so costs add up.
import unicode
import ./conventions { Conventions }
import ./mentions { Placed }
import ./numbering { Label }
import ./records { Paragraph }
import ./wording { Wording }

pub const omission = 4.0

// When two versions each lack something that the other has next, either could go first. This only
// breaks the tie, so that a later version that has both can be paired with both.
pub fn of_lone_row(is_early: Bool) -> F64 {
  if is_early { omission + 0.001 } else { omission }
}

// A split that the labels don't show costs more than an omission, so it needs lengths or figures to
// speak for it. Otherwise a short paragraph that's missing would hide in its neighbor's row.
const unmarked_split = 4.8
const marked_split = 3.5

// This is small because one split or omission can renumber all the rest of an article.
const different_labels = 0.7
const skipped_number = 9.0
const skipped_letter = 3.0

// The search can refuse a row, but it can't be made to take one. So a row that the labels hold
// together gets this reward, which only half a million shared figures could outbid.
const held_together = -1_000_000.0

const shared_figure = -2.0
const unshared_figure = 0.5

// Together these are less than two omissions, so that paragraphs with the same label and place stay
// paired, and have their figures compared, however much they differ.
const most_for_figures = 1.5
const most_for_lengths = 6.0

// What the aligner knows of a paragraph. If its language has number words, `spelled_values` are its
// figures once those are read too.
pub type Profile {
  length: F64,
  values: Set<Text>,
  spelled_values: Set<Text>?,
  pub readonly label: Label,
}

// A length in Latin letters. A Chinese character says about as much as three of them.
pub fn length(wording: Str) -> Int {
  var total = 0
  for char in wording.chars {
    if records.is_unseen(char) { continue }
    total += match unicode.script(char) {
      :han => 3
      :hangul => 2
      :inherited => 0
      else => 1
    }
  }

  total
}

fn values_of(found: [Placed]) -> Set<Text> {
  Set.of(
    found
      .filter(each => each.mention.role != :numeral(:doubtful))
      .map(each => each.mention.figure.text())
  )
}

// Describes an article's paragraphs. `scale` makes their lengths comparable with other languages'.
pub fn profiles(
  paragraphs: [Paragraph],
  own: [Label],
  rules: Conventions,
  scale: F64,
) -> List<Profile> {
  List.filled_by(paragraphs.size, at => {
    text = Wording([paragraphs[at].wording], rules)
    Profile {
      length: F64(length(paragraphs[at].wording)) * scale,
      values: values_of(text.found),
      spelled_values: text.found_with_numerals().map(found => values_of(found)),
      label: own[at],
    }
  })
}

// Lengths vary less in proportion as they grow, and the tail is heavy, since some translations are
// free.
pub fn of_lengths(ours: F64, theirs: F64) -> F64 {
  mean = (ours + theirs) / 2.0
  variance = 25.0 + mean + (0.06 * mean).powi(2)
  min(3.0 * (1.0 + (ours - theirs).powi(2) / (5.0 * variance)).ln(), most_for_lengths)
}

// Spelled numbers only count if both languages have number words.
fn Profile.values_against(self, other: Profile) -> read Set<Text> {
  if other.spelled_values is not none and @spelled_values is some(values) {
    values
  } else {
    @values
  }
}

fn count_shared(ours: [Profile], theirs: [Profile]) -> Int {
  ours.sum(our => {
    our.values_against(theirs[0])
      .count(value => theirs.any(their => their.values_against(our).has(value)))
  })
}

fn count_values(ours: [Profile], theirs: [Profile]) -> Int {
  ours.sum(our => our.values_against(theirs[0]).size)
}

fn of_figures(ours: [Profile], theirs: [Profile]) -> F64 {
  shared = min(count_shared(ours, theirs), count_shared(theirs, ours))
  unshared = count_values(ours, theirs) + count_values(theirs, ours) - 2 * shared
  shared_figure * F64(shared) + min(unshared_figure * F64(unshared), most_for_figures)
}

fn of_labels(ours: Label, theirs: Label) -> F64 {
  if ours.is_like(theirs) { 0.0 } else { different_labels }
}

// A version that goes from 1 to 3 says that neither of those is the other version's 2. That's less
// sure of letters, since a translator may just leave out (j).
fn of_skipping(ours: [Profile], theirs: [Profile]) -> F64 {
  for our in ours {
    for position in our.label.skipped {
      if theirs.any(their => their.label.is_at(position)) {
        return if position.style == :digits { skipped_number } else { skipped_letter }
      }
    }
  }

  0.0
}

fn of_split(whole: [Profile], pieces: [Profile]) -> F64 {
  if pieces.size <= whole.size { return 0.0 }
  is_marked = numbering.hint_at_split(pieces[0].label, pieces[1].label, whole[0].label)
  F64(pieces.size - whole.size) * (if is_marked { marked_split } else { unmarked_split })
}

// The cost of putting these paragraphs in one row, or none if their labels keep them apart.
pub fn of_pairing(ours: [Profile], theirs: [Profile]) -> F64? {
  require ours.size > 0 and theirs.size > 0

  reward = match numbering.verdict(ours[0].label, ours.size, theirs[0].label, theirs.size) {
    :apart => return none
    :together => held_together
    :open => 0.0
  }

  of_labels(ours[0].label, theirs[0].label)
    + of_skipping(ours, theirs)
    + of_skipping(theirs, ours)
    + of_lengths(ours.sum(our => our.length), theirs.sum(their => their.length))
    + of_figures(ours, theirs)
    + of_split(ours, theirs)
    + of_split(theirs, ours)
    + reward
}
