// Proposes other ways to cut and group the digits of two wordings, as "120 500" may be one number
// or two.
import ./dates
import ./numbers
import ./references
import ./spacing
import ./tokens { Token }
import ./wording { Wording }

// Cuts whatever could be a cross-reference or a date out of its run, as in "article 5 100 000".
fn with_citations_apart(side: Wording) -> List<Token> {
  claim tokens.unmarked(result) == tokens.unmarked(side.words)

  apart = spacing.widen(side.words, List.filled_by(side.words.size, at => at))
  var starts = List<Size>(), at: Size = 0
  while at < apart.size {
    size = references.read(apart[at..], side.rules)?.size
      else dates.read(apart[at..], side.rules)?.size
      else 0
    if size > 0 { starts.extend([at, at + size]) }
    at += max(size, 1)
  }

  spacing.widen(side.words, starts.filter(start => start < apart.size))
}

// The tokens of two wordings.
pub data Words { ours: List<Token>, theirs: List<Token> }

pub fn written_words(ours: Wording, theirs: Wording) -> Words {
  Words { ours: ours.words, theirs: theirs.words }
}

// Whether these have the two wordings' own digits and letters, in order, and no others.
pub spec fn are_faithful(words: Words, ours: Wording, theirs: Wording) -> Bool {
  tokens.unmarked(words.ours) == tokens.unmarked(ours.words)
    and tokens.unmarked(words.theirs) == tokens.unmarked(theirs.words)
}

// Cuts both wordings' runs of digits where that makes them agree.
fn cut_alike(ours: Wording, theirs: Wording, words: Words) -> Words {
  claim if are_faithful(words, ours, theirs) { are_faithful(result, ours, theirs) }

  our_pieces = spacing.pieces(ours.text, words.ours, ours.rules)
  their_pieces = spacing.pieces(theirs.text, words.theirs, theirs.rules)
  in_order = spacing.cut_in_order(our_pieces, their_pieces)
  cuts = in_order else spacing.cut_like_runs(our_pieces, their_pieces)
  var cut = Words {
    ours: spacing.widen(words.ours, cuts.ours),
    theirs: spacing.widen(words.theirs, cuts.theirs),
  }

  if in_order is none {
    cut.ours = cut_to_match(ours, cut.ours, spacing.values(cut.theirs, theirs.rules))
    cut.theirs = cut_to_match(theirs, cut.theirs, spacing.values(cut.ours, ours.rules))
  }

  cut
}

fn cut_to_match(side: Wording, words: [Token], values: [Text]) -> List<Token> {
  claim tokens.unmarked(result) == tokens.unmarked(words)

  spacing.widen(words, spacing.cut_to_match(spacing.pieces(side.text, words, side.rules), values))
}

// The other ways to cut and group two wordings' numbers, with the likelier last. Grouping marks
// tell an amount from a year or an article, as in "May 2,000", so they're also read as if neither
// had any.
pub fn other_words(ours: Wording, theirs: Wording) -> List<Words> {
  claim every words in result { are_faithful(words, ours, theirs) }

  written = written_words(ours, theirs)
  var starts: List<Words> = [
    Words { ours: with_citations_apart(ours), theirs: with_citations_apart(theirs) },
  ]
  starts.push_unique(written)

  var all = List<Words>()
  for words in starts {
    cut = cut_alike(ours, theirs, words)
    plain = Words {
      ours: numbers.without_grouping(cut.ours, ours.rules),
      theirs: numbers.without_grouping(cut.theirs, theirs.rules),
    }

    // Most are just what's written, which is compared anyway.
    if plain != written { all.push_unique(plain) }
    if cut != written { all.push_unique(cut) }
  }

  all
}
