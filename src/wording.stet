// One version's wording in a row, and the other ways in which its figures can be read.
import ./choices
import ./citing
import ./conventions { Conventions }
import ./date_ranges
import ./dates
import ./figures
import ./mentions { Mention, Placed }
import ./numbers
import ./numerals
import ./plain_words
import ./ranges
import ./references
import ./spacing
import ./tokens { Token }

pub type Wording {
  text: Text,
  pub readonly rules: read Conventions,
  pub readonly words: List<Token>,
  pub readonly found: List<Placed>,
}

// No figure runs on from one piece of a split paragraph into the next.
pub fn Wording.new(paragraphs: [Text], rules: Conventions) -> Wording {
  text = paragraphs.join(" ¶ ")
  words = tokens.split(text)
  found = figures.find_in(text, words, rules)
  Wording { text, rules, words, found }
}

fn Wording.find_in(self, words: List<Token>) -> List<Placed> {
  if words == @words { @found } else { figures.find_in(@text, words, @rules) }
}

fn Wording.with_rules(self, rules: Conventions) -> Wording {
  Wording { text: @text, rules, words: @words, found: figures.find_in(@text, @words, rules) }
}

fn Wording.with_words(self, take words: List<Token>) -> Wording {
  found = @find_in(words)
  Wording { text: @text, rules: @rules, words, found }
}

// The figures with spelled numbers among them, if the language has number words.
pub fn Wording.found_with_numerals(self) -> List<Placed>? {
  @find_in((try numerals.gather(@words, @found, @rules)).words)
}

// Both wordings with their spelled numbers as figures, if both languages have number words.
pub fn with_numerals(ours: Wording, theirs: Wording) -> (Wording, Wording)? {
  if theirs.rules.number_words is none { return none }
  our_side = try numerals.gather(ours.words, ours.found, ours.rules)
  their_side = try numerals.gather(theirs.words, theirs.found, theirs.rules)
  var both = (ours.with_words(our_side.words), theirs.with_words(their_side.words))
  revise(
    edit both,
    choices.reread(both.0, our_side.choices, both.1),
    choices.reread(both.1, their_side.choices, both.0),
  )
  revise(
    edit both,
    choices.with_dates_shortened(both.0, both.1),
    choices.with_dates_shortened(both.1, both.0),
  )
  revise(edit both, citing.with_citations(both.0, both.1), citing.with_citations(both.1, both.0))
  both
}

// Gives either wording new tokens, if there are any for it.
fn revise(edit both: (Wording, Wording), take ours: List<Token>?, take theirs: List<Token>?) {
  if take ours is some(words) { both.0.set_words(words) }
  if take theirs is some(words) { both.1.set_words(words) }
}

fn Wording.set_words(edit self, take words: List<Token>) {
  @found = @find_in(words)
  @words = words
}

// Cuts whatever could be a cross-reference or a date out of its run, as in "article 5 100 000".
fn Wording.with_citations_apart(self) -> List<Token> {
  claim tokens.unmarked(result) == tokens.unmarked(@words)

  apart = spacing.widen(@words, List.filled_by(@words.size, at => at))
  var starts = List<Size>(), at: Size = 0
  while at < apart.size {
    size =
      references.read(apart[at..], @rules)?.size else dates.read(apart[at..], @rules)?.size else 0
    if size > 0 { starts.extend([at, at + size]) }
    at += max(size, 1)
  }

  spacing.widen(@words, starts.filter(start => start < apart.size))
}

// The tokens of two wordings.
data Words { ours: List<Token>, theirs: List<Token> }

fn written_words(ours: Wording, theirs: Wording) -> Words {
  Words { ours: ours.words, theirs: theirs.words }
}

// Whether these have the two wordings' own digits and letters, in order, and no others.
spec fn are_faithful(words: Words, ours: Wording, theirs: Wording) -> Bool {
  tokens.unmarked(words.ours) == tokens.unmarked(ours.words)
    and tokens.unmarked(words.theirs) == tokens.unmarked(theirs.words)
}

// Cuts both wordings' runs of digits where that makes them agree.
fn cut_alike(ours: Wording, theirs: Wording, words: Words) -> Words {
  claim if are_faithful(words, ours, theirs) { are_faithful(result, ours, theirs) }

  our_pieces = spacing.pieces(ours.text, words.ours, ours.rules)
  their_pieces = spacing.pieces(theirs.text, words.theirs, theirs.rules)
  in_order = spacing.cut_in_order(our_pieces, their_pieces)
  cuts = in_order else spacing.cut_like_runs(our_pieces, their_pieces)
  var cut = Words {
    ours: spacing.widen(words.ours, cuts.ours),
    theirs: spacing.widen(words.theirs, cuts.theirs),
  }

  if in_order is none {
    cut.ours = ours.cut_to_match(cut.ours, spacing.values(cut.theirs, theirs.rules))
    cut.theirs = theirs.cut_to_match(cut.theirs, spacing.values(cut.ours, ours.rules))
  }

  cut
}

fn Wording.cut_to_match(self, words: [Token], values: [Text]) -> List<Token> {
  claim tokens.unmarked(result) == tokens.unmarked(words)

  spacing.widen(words, spacing.cut_to_match(spacing.pieces(@text, words, @rules), values))
}

// The other ways to cut and group two wordings' numbers, with the likelier last. Grouping marks
// tell an amount from a year or an article, as in "May 2,000", so they're also read as if neither
// had any.
fn other_words(ours: Wording, theirs: Wording) -> List<Words> {
  claim every words in result { are_faithful(words, ours, theirs) }

  written = written_words(ours, theirs)
  var starts: List<Words> = [
    Words { ours: ours.with_citations_apart(), theirs: theirs.with_citations_apart() },
  ]
  starts.push_unique(written)

  var all = List<Words>()
  for words in starts {
    cut = cut_alike(ours, theirs, words)
    plain = Words {
      ours: numbers.without_grouping(cut.ours, ours.rules),
      theirs: numbers.without_grouping(cut.theirs, theirs.rules),
    }

    // Most are just what's written, which is compared anyway.
    if plain != written { all.push_unique(plain) }
    if cut != written { all.push_unique(cut) }
  }

  all
}

// The mentions on each side, when both are read in some one way.
pub data Reading { ours: List<Mention>, theirs: List<Mention> }

fn without_doubtful(ours: [Mention], theirs: [Mention]) -> Reading {
  Reading {
    ours: plain_words.without_doubtful(ours, theirs),
    theirs: plain_words.without_doubtful(theirs, ours),
  }
}

// Settles what's in doubt among the mentions that were found in each wording, by the other's.
fn settled(found: Reading, ours: Wording, theirs: Wording, is_free: Bool) -> Reading {
  spread = Reading {
    ours: ranges.spread(found.ours, found.theirs, with_unsure: is_free),
    theirs: ranges.spread(found.theirs, found.ours, with_unsure: is_free),
  }

  Reading {
    ours: theirs.without_plain_words(spread.ours, own: spread.theirs),
    theirs: ours.without_plain_words(spread.theirs, own: spread.ours),
  }
}

// Another wording's mentions, less those that this one shows to be just words.
fn Wording.without_plain_words(self, other: [Mention], own: [Mention]) -> List<Mention> {
  plain_words.without_names(plain_words.without_letters(other, own), own, @words, @rules)
}

// The mentions of some tokens before their doubts are settled. In the `free` ones, dates share
// their months and years, and a list may end with an amount.
type Unsettled { plain: Reading, free: Reading }

fn unsettled(ours: Wording, theirs: Wording, words: Words) -> Unsettled {
  (our_found, their_found) = (ours.find_in(words.ours), theirs.find_in(words.theirs))
  plain = without_doubtful(figures.plainly(our_found), figures.plainly(their_found))
  free = without_doubtful(
    figures.freely(our_found, ours.text, words.ours, ours.rules),
    figures.freely(their_found, theirs.text, words.theirs, theirs.rules),
  )

  must_share = date_ranges.would_hide_amount(plain.ours, free.theirs)
    or date_ranges.would_hide_amount(plain.theirs, free.ours)

  // No reading may hide a range's wrong day.
  surplus = mentions.surplus(plain.ours, plain.theirs)
  fixed = Reading {
    ours: date_ranges.with_days_fixed(free.ours, free.theirs, surplus)
      else return Unsettled { plain: if must_share { free } else { plain }, free },
    theirs: date_ranges.with_days_fixed(free.theirs, free.ours, surplus) else free.theirs,
  }

  Unsettled { plain: fixed, free: fixed }
}

// Two wordings as they're written.
pub fn first_reading(ours: Wording, theirs: Wording) -> Reading {
  // Most rows have no range of dates, and so need no free reading yet.
  has_range = date_ranges.is_any_joined(ours.found, ours.words, ours.rules)
    or theirs.found.any(placed => placed.mention.role == :doubtful_day)
  plain = if has_range {
    unsettled(ours, theirs, written_words(ours, theirs)).plain
  } else {
    without_doubtful(figures.plainly(ours.found), figures.plainly(theirs.found))
  }

  settled(plain, ours, theirs, is_free: false)
}

// A free reading of each of these tokens, in which a dash may be a range, and then a plain one.
fn readings(ours: Wording, theirs: Wording, choices: [Words]) -> List<Reading> {
  choices.flat_map(words => {
    Unsettled { plain, free } = unsettled(ours, theirs, words)
    var both: List<Reading> = [settled(free, ours, theirs, is_free: true)]
    both.push_unique(settled(plain, ours, theirs, is_free: false))
    both
  })
}

fn with_space_grouping(rules: Conventions) -> Conventions {
  Conventions { ..rules, grouping: rules.grouping + [" "] }
}

// The likelier readings are last. The least likely are those that group by spaces in a language
// that isn't meant to.
pub fn other_readings(ours: Wording, theirs: Wording) -> List<Reading> {
  usual = readings(ours, theirs, [written_words(ours, theirs)] + other_words(ours, theirs))
  if ours.rules.grouping.has(" ") and theirs.rules.grouping.has(" ") { return usual }

  our_rules = with_space_grouping(ours.rules)
  their_rules = with_space_grouping(theirs.rules)
  (our_spaced, their_spaced) = (ours.with_rules(our_rules), theirs.with_rules(their_rules))
  spaced = other_words(our_spaced, their_spaced) + [written_words(our_spaced, their_spaced)]
  readings(our_spaced, their_spaced, spaced) + usual
}
