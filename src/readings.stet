// The ways in which two wordings can be read against each other. src/findings.stet compares the
// first reading, and tries the others only if that leaves something unmatched.
//
// A reading is made from tokens in these steps, each of which treats both wordings.
// 1. `with_numerals` makes each spelled number one token. This is done once for all the readings.
// 2. Digits are grouped as they're written, or in one of the ways that src/groupings.stet proposes.
// 3. src/figures.stet finds the figures. They're read plainly, or else freely, so that dates that
//    are joined share their months and years, and a list may end with an amount.
// 4. `without_doubtful` leaves out the doubtful numbers, and what those make up for.
// 5. `guarded` keeps the plain and the free reading from hiding a wrong day or an amount.
// 6. `settled` spreads ranges of references, and leaves out letters and months that are just words.
import ./choices
import ./citing
import ./conventions { Conventions }
import ./date_ranges
import ./figures
import ./groupings { Words }
import ./mentions { Mention }
import ./numerals
import ./plain_words
import ./ranges
import ./tokens { Token }
import ./wording { Wording }

// Both wordings with their spelled numbers as figures, if both languages have number words.
pub fn with_numerals(ours: Wording, theirs: Wording) -> (Wording, Wording)? {
  if theirs.rules.number_words is none { return none }
  our_side = try numerals.gather(ours.words, ours.found, ours.rules)
  their_side = try numerals.gather(theirs.words, theirs.found, theirs.rules)
  var both = (copy ours, copy theirs)
  revise(edit both, our_side.words, their_side.words)
  revise(
    edit both,
    choices.reread(both.0, our_side.choices, both.1),
    choices.reread(both.1, their_side.choices, both.0),
  )
  revise(
    edit both,
    choices.with_dates_shortened(both.0, both.1),
    choices.with_dates_shortened(both.1, both.0),
  )
  revise(edit both, citing.with_citations(both.0, both.1), citing.with_citations(both.1, both.0))
  both
}

// Gives either wording new tokens, if there are any for it.
fn revise(edit both: (Wording, Wording), take ours: List<Token>?, take theirs: List<Token>?) {
  if take ours is some(words) { both.0.set_words(words) }
  if take theirs is some(words) { both.1.set_words(words) }
}

// The mentions on each side, when both are read in some one way.
pub data Reading { ours: List<Mention>, theirs: List<Mention> }

fn without_doubtful(ours: [Mention], theirs: [Mention]) -> Reading {
  Reading {
    ours: plain_words.without_doubtful(ours, theirs),
    theirs: plain_words.without_doubtful(theirs, ours),
  }
}

fn plain_reading(ours: Wording, theirs: Wording) -> Reading {
  without_doubtful(figures.plainly(ours.found), figures.plainly(theirs.found))
}

fn free_reading(ours: Wording, theirs: Wording) -> Reading {
  without_doubtful(
    figures.freely(ours.found, ours.text, ours.words, ours.rules),
    figures.freely(theirs.found, theirs.text, theirs.words, theirs.rules),
  )
}

// The free reading with no other way to read a range's wrong day, if that day could otherwise pass
// as some other number. It's enough to ask that of our days, since the row is reported anyway if
// one of those can't pass. So which version comes first only decides what's quoted.
fn with_days_fixed(plain: Reading, free: Reading) -> Reading? {
  written = mentions.figure_surplus(plain.ours, plain.theirs)
  ours = try date_ranges.with_days_fixed(free.ours, free.theirs, written)
  theirs = date_ranges.with_days_fixed(free.theirs, free.ours, written) else free.theirs
  Reading { ours, theirs }
}

// The plain and the free reading of the same tokens.
type Pair { plain: Reading, free: Reading }

// Replaces a reading that could hide a disagreement with one that can't.
fn guarded(take plain: Reading, take free: Reading) -> Pair {
  if with_days_fixed(plain, free) is some(fixed) { return Pair { plain: fixed, free: fixed } }
  must_share = date_ranges.would_hide_amount(plain.ours, free.theirs)
    or date_ranges.would_hide_amount(plain.theirs, free.ours)
  Pair { plain: if must_share { free } else { plain }, free }
}

fn may_have_plain_word(side: [Mention]) -> Bool { side.any(each => each.role is :letter | :month) }

// Our mentions, less those that their wording shows to be just words.
fn without_plain_words(ours: [Mention], theirs: [Mention], their_side: Wording) -> List<Mention> {
  kept = plain_words.without_letters(ours, theirs)
  plain_words.without_names(kept, theirs, their_side.words, their_side.rules)
}

// Settles what's in doubt among the mentions that were found in each wording, by the other's.
fn settled(found: Reading, ours: Wording, theirs: Wording, is_free: Bool) -> Reading {
  spread = Reading {
    ours: ranges.spread(found.ours, found.theirs, with_unsure: is_free),
    theirs: ranges.spread(found.theirs, found.ours, with_unsure: is_free),
  }

  // Most rows have no such word, and this saves copying their mentions.
  if not may_have_plain_word(spread.ours) and not may_have_plain_word(spread.theirs) {
    return spread
  }

  Reading {
    ours: without_plain_words(spread.ours, spread.theirs, theirs),
    theirs: without_plain_words(spread.theirs, spread.ours, ours),
  }
}

// Whether `guarded` could replace the plain reading. That takes a doubtful day on either side, or a
// range of dates on both.
fn needs_guarding(ours: Wording, theirs: Wording) -> Bool {
  has_doubtful_day(ours)
    or has_doubtful_day(theirs)
    or (has_joined_dates(ours) and has_joined_dates(theirs))
}

fn has_joined_dates(side: Wording) -> Bool {
  date_ranges.is_any_joined(side.found, side.words, side.rules)
}

fn has_doubtful_day(side: Wording) -> Bool {
  side.found.any(placed => placed.mention.role == :doubtful_day)
}

// The plain reading of two wordings as they're written. Most rows are spared a free one.
pub fn first_reading(ours: Wording, theirs: Wording) -> Reading {
  var plain = plain_reading(ours, theirs)
  if needs_guarding(ours, theirs) { plain = guarded(plain, free_reading(ours, theirs)).plain }
  settled(plain, ours, theirs, is_free: false)
}

// For each way to group the digits, a free reading, in which a dash may be a range, and a plain
// one.
fn readings_of(ours: Wording, theirs: Wording, take all: List<Words>) -> List<Reading> {
  var found = List<Reading>()
  for words in take all {
    var both = (copy ours, copy theirs)
    revise(edit both, take words.ours, take words.theirs)
    Pair { plain, free } = guarded(plain_reading(both.0, both.1), free_reading(both.0, both.1))
    var pair: List<Reading> = [settled(free, ours, theirs, is_free: true)]
    pair.push_unique(settled(plain, ours, theirs, is_free: false))
    found.append(pair)
  }

  found
}

fn with_space_grouping(rules: Conventions) -> Conventions {
  Conventions { ..rules, grouping: rules.grouping + [" "] }
}

// The likelier readings are last. The least likely are those that group by spaces in a language
// that isn't meant to.
pub fn other_readings(ours: Wording, theirs: Wording) -> List<Reading> {
  usual = readings_of(
    ours,
    theirs,
    [groupings.written_words(ours, theirs)] + groupings.other_words(ours, theirs),
  )
  if ours.rules.grouping.has(" ") and theirs.rules.grouping.has(" ") { return usual }

  our_rules = with_space_grouping(ours.rules)
  their_rules = with_space_grouping(theirs.rules)
  (our_spaced, their_spaced) = (ours.with_rules(our_rules), theirs.with_rules(their_rules))
  spaced = groupings.other_words(our_spaced, their_spaced)
    + [groupings.written_words(our_spaced, their_spaced)]
  readings_of(our_spaced, their_spaced, spaced) + usual
}
