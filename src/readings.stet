// The ways in which two wordings can be read against each other.
import ./choices
import ./citing
import ./conventions { Conventions }
import ./date_ranges
import ./figures
import ./groupings { Words }
import ./mentions { Mention }
import ./numerals
import ./plain_words
import ./ranges
import ./tokens { Token }
import ./wording { Wording }

// Both wordings with their spelled numbers as figures, if both languages have number words.
pub fn with_numerals(ours: Wording, theirs: Wording) -> (Wording, Wording)? {
  if theirs.rules.number_words is none { return none }
  our_side = try numerals.gather(ours.words, ours.found, ours.rules)
  their_side = try numerals.gather(theirs.words, theirs.found, theirs.rules)
  var both = (copy ours, copy theirs)
  revise(edit both, our_side.words, their_side.words)
  revise(
    edit both,
    choices.reread(both.0, our_side.choices, both.1),
    choices.reread(both.1, their_side.choices, both.0),
  )
  revise(
    edit both,
    choices.with_dates_shortened(both.0, both.1),
    choices.with_dates_shortened(both.1, both.0),
  )
  revise(edit both, citing.with_citations(both.0, both.1), citing.with_citations(both.1, both.0))
  both
}

// Gives either wording new tokens, if there are any for it.
fn revise(edit both: (Wording, Wording), take ours: List<Token>?, take theirs: List<Token>?) {
  if take ours is some(words) { both.0.set_words(words) }
  if take theirs is some(words) { both.1.set_words(words) }
}

// The mentions on each side, when both are read in some one way.
pub data Reading { ours: List<Mention>, theirs: List<Mention> }

fn without_doubtful(ours: [Mention], theirs: [Mention]) -> Reading {
  Reading {
    ours: plain_words.without_doubtful(ours, theirs),
    theirs: plain_words.without_doubtful(theirs, ours),
  }
}

// Settles what's in doubt among the mentions that were found in each wording, by the other's.
fn settled(found: Reading, ours: Wording, theirs: Wording, is_free: Bool) -> Reading {
  spread = Reading {
    ours: ranges.spread(found.ours, found.theirs, with_unsure: is_free),
    theirs: ranges.spread(found.theirs, found.ours, with_unsure: is_free),
  }

  Reading {
    ours: without_plain_words(spread.ours, spread.theirs, theirs),
    theirs: without_plain_words(spread.theirs, spread.ours, ours),
  }
}

// Our mentions, less those that their wording shows to be just words.
fn without_plain_words(ours: [Mention], theirs: [Mention], their_side: Wording) -> List<Mention> {
  kept = plain_words.without_letters(ours, theirs)
  plain_words.without_names(kept, theirs, their_side.words, their_side.rules)
}

// The mentions of some tokens before their doubts are settled. In the `free` ones, dates share
// their months and years, and a list may end with an amount.
type Unsettled { plain: Reading, free: Reading }

fn unsettled(ours: Wording, theirs: Wording, words: Words) -> Unsettled {
  (our_found, their_found) = (ours.find_in(words.ours), theirs.find_in(words.theirs))
  plain = without_doubtful(figures.plainly(our_found), figures.plainly(their_found))
  free = without_doubtful(
    figures.freely(our_found, ours.text, words.ours, ours.rules),
    figures.freely(their_found, theirs.text, words.theirs, theirs.rules),
  )

  must_share = date_ranges.would_hide_amount(plain.ours, free.theirs)
    or date_ranges.would_hide_amount(plain.theirs, free.ours)

  // No reading may hide a range's wrong day.
  surplus = mentions.surplus(plain.ours, plain.theirs)
  fixed = Reading {
    ours: date_ranges.with_days_fixed(free.ours, free.theirs, surplus)
      else return Unsettled { plain: if must_share { free } else { plain }, free },
    theirs: date_ranges.with_days_fixed(free.theirs, free.ours, surplus) else free.theirs,
  }

  Unsettled { plain: fixed, free: fixed }
}

// Two wordings as they're written.
pub fn first_reading(ours: Wording, theirs: Wording) -> Reading {
  // Most rows have no range of dates, and so need no free reading yet.
  has_range = date_ranges.is_any_joined(ours.found, ours.words, ours.rules)
    or theirs.found.any(placed => placed.mention.role == :doubtful_day)
  plain = if has_range {
    unsettled(ours, theirs, groupings.written_words(ours, theirs)).plain
  } else {
    without_doubtful(figures.plainly(ours.found), figures.plainly(theirs.found))
  }

  settled(plain, ours, theirs, is_free: false)
}

// A free reading of each of these tokens, in which a dash may be a range, and then a plain one.
fn readings_of(ours: Wording, theirs: Wording, all: [Words]) -> List<Reading> {
  all.flat_map(words => {
    Unsettled { plain, free } = unsettled(ours, theirs, words)
    var both: List<Reading> = [settled(free, ours, theirs, is_free: true)]
    both.push_unique(settled(plain, ours, theirs, is_free: false))
    both
  })
}

fn with_space_grouping(rules: Conventions) -> Conventions {
  Conventions { ..rules, grouping: rules.grouping + [" "] }
}

// The likelier readings are last. The least likely are those that group by spaces in a language
// that isn't meant to.
pub fn other_readings(ours: Wording, theirs: Wording) -> List<Reading> {
  usual = readings_of(
    ours,
    theirs,
    [groupings.written_words(ours, theirs)] + groupings.other_words(ours, theirs),
  )
  if ours.rules.grouping.has(" ") and theirs.rules.grouping.has(" ") { return usual }

  our_rules = with_space_grouping(ours.rules)
  their_rules = with_space_grouping(theirs.rules)
  (our_spaced, their_spaced) = (ours.with_rules(our_rules), theirs.with_rules(their_rules))
  spaced = groupings.other_words(our_spaced, their_spaced)
    + [groupings.written_words(our_spaced, their_spaced)]
  readings_of(our_spaced, their_spaced, spaced) + usual
}
