// Turns each spelled number or fraction of a wording into one token, so that it's read as its
// digits would be.
import unicode
import ./mentions { Figure, Placed }
import ./number_words { NumberWords }
import ./spelled
import ./tokens { Found, Token }

pub type Standing =
  | sure
  | doubtful     // It may be no figure at all.
  | like_digits  // No doubtful word can make up for it.

// What a token is, if it stands for all of a number's words. Its text is then the number's value.
pub data Numeral { standing: Standing, is_ordinal: Bool = false }

fn token_for(words: [Token], value: Str, numeral: Numeral) -> Token {
  Token { ..words[0], kind: :word, text: value, end: words[words.size - 1].end, numeral }
}

// The tokens of a doubtful phrase.
data Doubt { start: Size, end: Size }

// For each token, the doubtful phrase that reaches furthest of those that have begun by then.
fn doubts_in(all: [Token], words: NumberWords) -> List<Doubt> {
  var furthest = Doubt { start: 0, end: 0 }
  List.filled_by(all.size, at => {
    if words.doubtful.find(all[at..]) is some(phrase) and at + phrase.size > furthest.end {
      furthest = Doubt { start: at, end: at + phrase.size }
    }

    furthest
  })
}

// A wording's tokens, as they're read for numbers. `found` are the figures that its `written`
// tokens have without number words.
type Source {
  all: List<Token>,
  doubts: List<Doubt>,
  written: [Token],
  found: [Placed],
  words: read NumberWords,
}

// The last of the figures that the token at `at` is a part of.
fn Source.figure_at(self, at: Size) -> read Placed? {
  start = @all[at].start
  next = @found.partition_point(placed => @written[placed.start].start <= start)
  placed = try @found.get(next - 1)
  if start < @written[placed.end - 1].end { placed } else { none }
}

// A doubtful phrase that follows an amount is its unit, so it doesn't run on through a joiner, as
// in "cinq pour cent et dix pour cent".
fn Source.limit(self, at: Size) -> Size {
  Doubt { start, end } = @doubts[at]
  is_unit = 0 < start < at < end
    and @words.joiners.find(@all[end..]) is not none
    and (@all[start - 1].kind == :digits or @words.words.find_at_end(@all[..start]) is not none)
  if is_unit { end } else { @all.size }
}

fn Source.follows_fraction(self, at: Size) -> Bool {
  [at, max(at - 1, 0)].any(end => @words.words.find_at_end(@all[..end])?.value.fraction is not none)
}

// No spelled number begins inside another figure, so the "premier" of "article premier" and the
// "million" of "2 million" stay as they are.
fn Source.read_spelled(self, at: Size) -> Found<Token>? {
  Found { value: number, size } = try spelled.read(@all[at..@limit(at)], @words)
  if @figure_at(at) is not none { return none }

  // A multiplier by itself is often no amount, as in "millions of people", but not "half a
  // million".
  is_vague = number.kind == :multiplier and not @follows_fraction(at)
  is_doubtful = is_vague or at + size <= @doubts[at].end
  numeral = Numeral {
    standing: if is_doubtful { :doubtful } else { :sure },
    is_ordinal: number.kind == :ordinal,
  }

  Found { value: token_for(@all[at..at + size], number.value, numeral), size }
}

// Whether the token at `at` is one digit that can be an amount by itself, as the 2 of "article 5,
// 2" can.
fn Source.is_lone_digit(self, at: Size) -> Bool {
  token = @all[at]
  if token.kind != :digits or token.text.size != 1 { return false }
  placed = @figure_at(at) else return false
  figure = placed.mention.as_amount()?.figure else placed.mention.figure
  figure == Figure { kind: :number, value: token.text }
    and @written[placed.end - 1].end == token.end
}

fn Source.is_slash(self, at: Int) -> Bool { @all.get(at)?.is_one_of(["/", "\u{2044}"]) == true }

// Reads one digit over a larger one, as 2/3 or ⅔, unless they're a part of a code such as 1/2/3.
fn Source.read_digit_fraction(self, at: Size) -> Found<Token>? {
  numeral = Numeral { standing: :like_digits }
  if @all[at].is_number_sign() and @figure_at(at)?.mention.figure.value == @all[at].text {
    [above, _, below] = tokens.split(unicode.nfkc(@all[at].text)) else return none
    if above.kind != :digits or below.kind != :digits { return none }
    return Found {
      value: token_for(@all[at..at + 1], "{above.text}/{below.text}", numeral),
      size: 1,
    }
  }

  [above, _, below, ..] = @all[at..] else return none
  is_fraction = @is_slash(at + 1)
    and not (@is_slash(at - 1) or @is_slash(at + 3))
    and @is_lone_digit(at)
    and @is_lone_digit(at + 2)
    and above.text < below.text
  if not is_fraction { return none }
  Found { value: token_for(@all[at..at + 3], "{above.text}/{below.text}", numeral), size: 3 }
}

// `found` are the figures that `written` has without number words.
pub fn gather(written: [Token], found: [Placed], words: NumberWords) -> List<Token> {
  all = words.split_compounds(written)
  doubts = doubts_in(all, words)
  source = Source { all, doubts, written, found, words }
  var gathered = List<Token>(), at: Size = 0
  while source.all.get(at) is some(token) {
    next = source.read_spelled(at)
      else source.read_digit_fraction(at)
      else Found { value: copy token, size: 1 }
    at += next.size
    gathered.push(next.value)
  }

  gathered
}
