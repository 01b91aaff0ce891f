// One version's wording in a row, and the other ways in which its numbers can be read.
import ./conventions { Conventions }
import ./figures { Mention }
import ./spacing { Piece }
import ./tokens { Token }

pub type Wording {
  text: Text,
  rules: read Conventions,
  words: List<Token>,
  pub readonly mentions: List<Mention>,
}

fn read_as(text: Str, take words: List<Token>, rules: Conventions) -> Wording {
  mentions = figures.find_in(text, words, rules)
  Wording { text, rules, words, mentions }
}

// No figure runs on from one piece of a split paragraph into the next.
pub fn Wording.new(paragraphs: [Text], rules: Conventions) -> Wording {
  text = paragraphs.join(" ¶ ")
  read_as(text, tokens.split(text), rules)
}

fn Wording.pieces(self) -> List<Piece> { spacing.pieces(@text, @words, @rules) }

fn Wording.values(self) -> List<Text> { spacing.values(@words, @rules) }

fn Wording.cut(self, starts: [Size]) -> Wording {
  read_as(@text, spacing.widen(@words, starts), @rules)
}

// The mentions on each side, when both are read in some one way.
pub data Reading { ours: List<Mention>, theirs: List<Mention> }

// Cuts both wordings' runs of digits where that makes them agree.
fn cut_alike(ours: Wording, theirs: Wording) -> (Wording, Wording) {
  (our_pieces, their_pieces) = (ours.pieces(), theirs.pieces())
  if spacing.cut_in_order(our_pieces, their_pieces) is some(cuts) {
    return (ours.cut(cuts.ours), theirs.cut(cuts.theirs))
  }

  our_cut = ours.cut(spacing.cut_to_match(our_pieces, theirs.values()))
  their_cut = theirs.cut(spacing.cut_to_match(their_pieces, our_cut.values()))
  (our_cut, their_cut)
}

// The other ways to read two wordings, which differ only in where a space lies between numbers.
pub fn other_readings(ours: Wording, theirs: Wording) -> List<Reading> {
  (our_cut, their_cut) = cut_alike(ours, theirs)
  [Reading { ours: our_cut.mentions, theirs: their_cut.mentions }]
}
