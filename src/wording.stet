// One version's wording in a row, with its tokens and the figures that were found in them.
import ./conventions { Conventions }
import ./figures
import ./mentions { Placed }
import ./numerals
import ./tokens { Token }

// Each reading starts from a copy, so copies share their tokens and figures.
pub type Wording {
  pub readonly text: Text,
  pub readonly rules: read Conventions,
  pub readonly words: Frozen<List<Token>>,
  pub readonly found: Frozen<List<Placed>>,
}

// No figure runs on from one piece of a split paragraph into the next.
pub fn Wording.new(paragraphs: [Text], rules: Conventions) -> Wording {
  text = paragraphs.join(" ¶ ")
  words = tokens.split(text)
  found = figures.find_in(text, words, rules)
  Wording { text, rules, words: Frozen.of(words), found: Frozen.of(found) }
}

fn Wording.find_in(self, words: List<Token>) -> List<Placed> {
  if words == @words.value { @found } else { figures.find_in(@text, words, @rules) }
}

pub fn Wording.with_rules(self, rules: Conventions) -> Wording {
  Wording {
    text: @text,
    rules,
    words: @words,
    found: Frozen.of(figures.find_in(@text, @words, rules)),
  }
}

pub fn Wording.set_words(edit self, take words: List<Token>) {
  if words == @words.value { return }
  @found = Frozen.of(figures.find_in(@text, words, @rules))
  @words = Frozen.of(words)
}

// The figures with spelled numbers among them, if the language has number words.
pub fn Wording.found_with_numerals(self) -> List<Placed>? {
  @find_in((try numerals.gather(@words, @found, @rules)).words)
}
