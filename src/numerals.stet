// Turns each spelled number or fraction of a wording into one token, so that it's read as its
// digits would be.
import unicode
import ./conventions { Conventions, Division }
import ./labels
import ./mentions { Figure, Placed }
import ./number_words { NumberWords }
import ./numbers
import ./repeats { Form, Repeat }
import ./spelled { Number }
import ./tokens { Found, Token }

pub type Standing =
  | sure         // It's a figure, but a doubtful word in the other version may make up for it.
  | doubtful     // It may be no figure at all, as "un" often isn't.
  | like_digits  // No doubtful word can make up for it.

// What a token is, if it stands for all of a number's words. Its text is then the number's value.
pub data Numeral {
  standing: Standing,
  is_ordinal: Bool = false,
  may_be_in_date: Bool = true,
  division: Division? = none,  // The one that it's read as citing.
}

pub fn is_doubtful(token: Token) -> Bool { token.numeral?.standing == :doubtful }

fn token_for(words: [Token], value: Str, numeral: Numeral) -> Token {
  Token { ..words[0], kind: :word, text: value, end: words[words.size - 1].end, numeral }
}

// The tokens of a doubtful phrase.
data Doubt { start: Size, end: Size }

// For each token, the doubtful phrase that reaches furthest of those that have begun by then.
fn doubts_in(all: [Token], words: NumberWords) -> List<Doubt> {
  var furthest = Doubt { start: 0, end: 0 }
  List.filled_by(all.size, at => {
    if words.doubtful.find(all[at..]) is some(phrase) and at + phrase.size > furthest.end {
      furthest = Doubt { start: at, end: at + phrase.size }
    }

    furthest
  })
}

// A wording's tokens, as they're read for numbers. `found` are the figures that its `written`
// tokens have without number words.
type Source {
  all: List<Token>,
  doubts: List<Doubt>,
  written: [Token],
  found: [Placed],
  rules: read Conventions,
  words: read NumberWords,
}

// The last of the figures that the token at `at` is a part of.
fn Source.figure_at(self, at: Size) -> read Placed? {
  start = @all[at].start
  next = @found.partition_point(placed => @written[placed.start].start <= start)
  placed = try @found.get(next - 1)
  if start < @written[placed.end - 1].end { placed } else { none }
}

// A doubtful phrase that follows an amount is its unit.
fn Source.is_in_unit(self, at: Size) -> Bool {
  Doubt { start, end } = @doubts[at]
  0 < start < at < end
    and (@all[start - 1].kind == :digits or @words.words.find_at_end(@all[..start]) is not none)
}

// A unit doesn't run on through a joiner, as in "cinq pour cent et dix pour cent".
fn Source.limit(self, at: Size) -> Size {
  end = @doubts[at].end
  if @is_in_unit(at) and @words.joiners.find(@all[end..]) is not none { end } else { @all.size }
}

// Whether the number at `at` counts two or more periods, as in "les deux mois", "les deux (3)
// mois", "les deux ou trois mois" and "les deux derniers mois".
fn Source.counts_periods(self, at: Size, number: Found<Number>) -> Bool {
  if number.value.kind != :cardinal or number.value.value is "0" | "1" { return false }
  var rest = @all[at + number.size..]
  if rest is [opening, digits, closing, ..]
      and opening.is_mark_of(:open_punctuation)
      and digits.kind == :digits
      and closing.is_mark_of(:close_punctuation) {
    rest = rest[3..]
  }

  if @rules.list_words.find(rest) is some(word)
      and spelled.read(rest[word.size..], @words) is some(next)
      and not @is_in_unit(at) {
    rest = rest[word.size + next.size..]
  }

  while @words.period_adjectives.find(rest) is some(adjective) { rest = rest[adjective.size..] }
  @words.periods.find(rest) is not none
}

fn Source.follows_fraction(self, at: Size) -> Bool {
  [at, max(at - 1, 0)].any(end => @words.words.find_at_end(@all[..end])?.value.fraction is not none)
}

// The token for a spelled number that begins at `at`.
fn Source.token_for(self, at: Size, number: Found<Number>) -> Found<Token> {
  Found { value: Number { value, kind }, size } = number

  // A multiplier by itself is often no amount, as in "millions of people", but not "half a
  // million".
  is_vague = kind == :multiplier and not @follows_fraction(at)
  is_in_doubt = at + size <= @doubts[at].end and not @counts_periods(at, number)
  numeral = Numeral {
    standing: if is_vague or is_in_doubt { :doubtful } else { :sure },
    is_ordinal: kind == :ordinal or (at > 0 and labels.is_ordinal_prefix(@all[at - 1])),
  }

  Found { value: token_for(@all[at..at + size], value, numeral), size }
}

// No spelled number begins inside another figure, so the "premier" of "article premier" and the
// "million" of "2 million" stay as they are. But a reference that has misread its last number is
// put right, as when it has only the start of "الثانية والعشرون", or takes "DIX" for 509.
fn Source.read_spelled(self, at: Size) -> Found<Token>? {
  number = try spelled.read(@all[at..@limit(at)], @words)
  var token = @token_for(at, number)
  placed = @figure_at(at) else return token
  :reference(division) = placed.mention.figure.kind else return none
  is_misread = number.value.kind is :cardinal | :ordinal
    and token.value.end >= @written[placed.end - 1].end
    and number.value.value != placed.mention.figure.text()
  if not is_misread { return none }
  token.value.numeral = Numeral { standing: :sure, division }
  token
}

// Counts the tokens at `at` that stay as they are. A number that another figure has is passed over
// whole, so that the 十三 of 附件二十三 isn't read by itself.
fn Source.size_passed_over(self, at: Size) -> Size {
  placed = @figure_at(at) else return 1
  number = spelled.read(@all[at..], @words) else return 1
  @all[at..at + number.size].count(token => token.start < @written[placed.end - 1].end)
}

pub type ChoiceKind = two_numbers | ordinal | name

// Another way to read a spelled number's words. As a `name`, it's just the word that was written.
pub data Choice { kind: ChoiceKind, words: List<Token> }

// Reads all of these tokens as one of the numbers that a joiner separates. It's never doubtful, or
// "vingt et un" could be just twenty.
fn read_part(part: [Token], words: NumberWords) -> Token? {
  number = try spelled.read(part, words)
  if number.size < part.size { return none }
  numeral = Numeral { standing: :like_digits, is_ordinal: number.value.kind == :ordinal }
  token_for(part, number.value.value, numeral)
}

// A number's tokens as two numbers, if there's a joiner at `at` that has a space before it.
fn cut_at(number: [Token], at: Size, words: NumberWords) -> Choice? {
  // Neither number can then be left out as doubtful, or be made up for by a doubtful word.
  claim if result is some(choice) {
    choice.words.first()?.numeral?.standing == :like_digits
      and choice.words.last()?.numeral?.standing == :like_digits
  }

  if number[at].gap != :space { return none }
  end = at + (try words.joiners.find(number[at..])).size
  (first, last) = (try read_part(number[..at], words), try read_part(number[end..], words))
  Choice { kind: :two_numbers, words: [first] + number[at..end] + [last] }
}

// A fraction's tokens as an ordinal, as in "one hundredth", or as a cardinal and then an ordinal.
fn Source.as_ordinal(self, start: Size, end: Size) -> Choice? {
  var words = List<Token>(), at = start
  while at < end {
    number = spelled.read_whole(@all[at..end], @words, with_fractions: false)
    next = if number is some(found) {
      @token_for(at, found)
    } else {
      Found { value: @all[at], size: 1 }
    }

    words.push(next.value)
    at += next.size
  }

  if words.last()?.numeral?.is_ordinal == true { Choice { kind: :ordinal, words } } else { none }
}

fn Source.choices(self, start: Size, number: Found<Token>) -> List<Choice> {
  words = @all[start..start + number.size]
  if words is [word] and word.kind == :word { return [Choice { kind: :name, words }] }
  ordinal = if number.value.text.has('/') { @as_ordinal(start, start + number.size) } else { none }
  (List.filled_by(words.size, at => cut_at(words, at, @words)) + [ordinal]).filter_map(each => each)
}

// Whether the token at `at` is one digit that can be an amount by itself, as the 2 of "article 5,
// 2" can.
fn Source.is_lone_digit(self, at: Size) -> Bool {
  token = @all[at]
  if token.kind != :digits or token.text.size != 1 { return false }
  placed = @figure_at(at) else return false
  figure = placed.mention.as_amount()?.figure else placed.mention.figure
  figure == Figure { kind: :number, value: token.text }
    and @written[placed.end - 1].end == token.end
}

fn Source.is_slash(self, at: Int) -> Bool { @all.get(at)?.is_one_of(["/", "\u{2044}"]) == true }

// Reads one digit over a larger one, as 2/3 or ⅔, unless they're a part of a code such as 1/2/3.
fn Source.read_digit_fraction(self, at: Size) -> Found<Token>? {
  numeral = Numeral { standing: :like_digits }
  if @all[at].is_number_sign() and @figure_at(at)?.mention.figure.value == @all[at].text {
    [above, _, below] = tokens.split(unicode.nfkc(@all[at].text)) else return none
    if above.kind != :digits or below.kind != :digits { return none }
    return Found {
      value: token_for(@all[at..at + 1], "{above.text}/{below.text}", numeral),
      size: 1,
    }
  }

  [above, _, below, ..] = @all[at..] else return none
  is_fraction = @is_slash(at + 1)
    and not (@is_slash(at - 1) or @is_slash(at + 3))
    and @is_lone_digit(at)
    and @is_lone_digit(at + 2)
    and above.text < below.text
  if not is_fraction { return none }
  Found { value: token_for(@all[at..at + 3], "{above.text}/{below.text}", numeral), size: 3 }
}

fn Source.read_form(self, at: Size) -> Form? {
  if at >= @all.size { return none }
  if spelled.read(@all[at..], @words) is some(number) {
    Number { value, kind } = number.value
    return Form { value, is_spelled: true, is_ordinal: kind == :ordinal, size: number.size }
  }

  digits = @read_digit_fraction(at).map(each => Found { value: each.value.text, size: each.size })
    else try numbers.read_at(@all, at, @rules)
  repeats.digits_form(digits, @all[at + digits.size..])
}

// A repeat is one spelled number. A multiplier may follow it, as in "two (2) million".
fn Source.token_for_repeat(self, at: Size, repeat: Repeat) -> Found<Token> {
  var value = copy repeat.first.value, size = repeat.size
  if @rules.multipliers.find(@all[at + size..]) is some(multiplier)
      and value.to_int() is some(1..) {
    value.add("0".repeat(multiplier.value))
    size += multiplier.size
  }

  numeral = Numeral { standing: :sure, is_ordinal: repeat.is_ordinal }
  Found { value: token_for(@all[at..at + size], value, numeral), size }
}

// The tokens that stand for a repeat at `at`. In a date or a cross-reference, those are its first
// form as it's written.
fn Source.read_repeat(self, at: Size) -> Found<List<Token>>? {
  repeat = try repeats.read(@all, at, start => @read_form(start))
  if @figure_at(at) is some(placed) and @read_digit_fraction(at) is none {
    if placed.mention.figure.kind != :number {
      if repeat.first.is_spelled { return none }
      return Found { value: copy @all[at..at + repeat.first.size], size: repeat.size }
    }

    if @written[placed.start].start != @all[at].start { return none }
  }

  number = @token_for_repeat(at, repeat)
  Found { value: [number.value], size: number.size }
}

// A wording's tokens, and the other ways to read some of its numbers, by their places.
pub data Gathered { words: List<Token>, choices: Map<Size, List<Choice>> }

// `found` are the figures that `written` has without number words.
pub fn gather(written: [Token], found: [Placed], rules: Conventions) -> Gathered? {
  words = (try rules.number_words).value
  all = words.split_compounds(written)
  doubts = doubts_in(all, words)
  source = Source { all, doubts, written, found, rules, words }
  var gathered = Gathered { words: [], choices: Map() }, at: Size = 0
  while at < source.all.size {
    if source.all[at].kind == :word and not words.words.has_first(source.all[at]) {
      // Most words begin no number, and this saves trying each way to read one.
      gathered.words.push(source.all[at])
      at += 1
    } else if source.read_repeat(at) is some(repeat) {
      gathered.words.extend(repeat.value)
      at += repeat.size
    } else if (source.read_spelled(at) else source.read_digit_fraction(at)) is some(number) {
      choices = source.choices(at, number)
      if not choices.is_empty() { gathered.choices[gathered.words.size] = choices }
      gathered.words.push(number.value)
      at += number.size
    } else {
      size = source.size_passed_over(at)
      gathered.words.extend(source.all[at..at + size])
      at += size
    }
  }

  gathered
}
