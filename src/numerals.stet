// Turns each spelled number of a wording into one token, so that it's read as its digits would be.
import ./mentions { Placed }
import ./number_words { NumberWords }
import ./spelled
import ./tokens { Found, Token }

// A `doubtful` number may be no figure at all.
pub type Standing = sure | doubtful

// What a token is, if it stands for a whole number's words. Its text is then the number's value.
pub data Numeral { standing: Standing, is_ordinal: Bool = false }

fn token_for(words: [Token], value: Str, numeral: Numeral) -> Token {
  Token { ..words[0], kind: :word, text: value, end: words[words.size - 1].end, numeral }
}

// The tokens of a doubtful phrase.
data Doubt { start: Size, end: Size }

// For each token, the doubtful phrase that reaches furthest of those that have begun by then.
fn doubts_in(all: [Token], words: NumberWords) -> List<Doubt> {
  var furthest = Doubt { start: 0, end: 0 }
  List.filled_by(all.size, at => {
    if words.doubtful.find(all[at..]) is some(phrase) and at + phrase.size > furthest.end {
      furthest = Doubt { start: at, end: at + phrase.size }
    }

    furthest
  })
}

// A wording's tokens, as they're read for numbers.
type Source { all: List<Token>, doubts: List<Doubt>, words: read NumberWords }

// A doubtful phrase that follows an amount is its unit, so it doesn't run on through a joiner, as
// in "cinq pour cent et dix pour cent".
fn Source.limit(self, at: Size) -> Size {
  Doubt { start, end } = @doubts[at]
  is_unit = 0 < start < at < end
    and @words.joiners.find(@all[end..]) is not none
    and (@all[start - 1].kind == :digits or @words.words.find_at_end(@all[..start]) is not none)
  if is_unit { end } else { @all.size }
}

// Reads the spelled number that begins at `at`.
fn Source.read(self, at: Size) -> Found<Token>? {
  Found { value: number, size } = try spelled.read(@all[at..@limit(at)], @words)

  // A multiplier by itself is often no amount, as in "millions of people".
  is_doubtful = at + size <= @doubts[at].end or number.kind == :multiplier
  numeral = Numeral {
    standing: if is_doubtful { :doubtful } else { :sure },
    is_ordinal: number.kind == :ordinal,
  }

  Found { value: token_for(@all[at..at + size], number.value, numeral), size }
}

// The figure that a token is a part of, among those that were found in `written`.
fn figure_at(token: Token, written: [Token], found: [Placed]) -> read Placed? {
  next = found.partition_point(placed => written[placed.end - 1].end <= token.start)
  placed = try found.get(next)
  if written[placed.start].start <= token.start { placed } else { none }
}

// `found` are the figures that `written` has without number words. No number begins inside one, so
// the "premier" of "article premier" and the "million" of "2 million" stay as they are.
pub fn gather(written: [Token], found: [Placed], words: NumberWords) -> List<Token> {
  all = words.split_compounds(written)
  doubts = doubts_in(all, words)
  source = Source { all, doubts, words }
  var gathered = List<Token>(), at: Size = 0
  while source.all.get(at) is some(token) {
    if source.read(at) is some(number) and figure_at(token, written, found) is none {
      gathered.push(number.value)
      at += number.size
    } else {
      gathered.push(token)
      at += 1
    }
  }

  gathered
}
