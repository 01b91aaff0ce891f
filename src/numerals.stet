// Turns each spelled number of a wording into one token, so that it's read as its digits would be.
import ./mentions { Placed }
import ./number_words { NumberWords }
import ./spelled
import ./tokens { Found, Token }

// What a token is, if it stands for a whole number's words. Its text is then the number's value.
pub data Numeral { is_ordinal: Bool }

fn token_for(words: [Token], value: Str, numeral: Numeral) -> Token {
  Token { ..words[0], kind: :word, text: value, end: words[words.size - 1].end, numeral }
}

fn read(tokens: [Token], words: NumberWords) -> Found<Token>? {
  Found { value: number, size } = try spelled.read(tokens, words)
  numeral = Numeral { is_ordinal: number.kind == :ordinal }
  Found { value: token_for(tokens[..size], number.value, numeral), size }
}

// The figure that a token is a part of, among those that were found in `written`.
fn figure_at(token: Token, written: [Token], found: [Placed]) -> read Placed? {
  next = found.partition_point(placed => written[placed.end - 1].end <= token.start)
  placed = try found.get(next)
  if written[placed.start].start <= token.start { placed } else { none }
}

// `found` are the figures that `written` has without number words. No number begins inside one, so
// the "premier" of "article premier" and the "million" of "2 million" stay as they are.
pub fn gather(written: [Token], found: [Placed], words: NumberWords) -> List<Token> {
  var gathered = List<Token>(), at: Size = 0
  while written.get(at) is some(token) {
    if read(written[at..], words) is some(number) and figure_at(token, written, found) is none {
      gathered.push(number.value)
      at += number.size
    } else {
      gathered.push(token)
      at += 1
    }
  }

  gathered
}
