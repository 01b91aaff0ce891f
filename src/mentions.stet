// A figure as a wording mentions it. Each second reading can hide a disagreement, so this module
// lists the ones that are allowed, and a mention can't be given any other.
import ./conventions { Division }
import ./labels { Span }
import ./numerals { Standing }
import ./surplus { Surplus }

pub type Kind = number | date | reference(Division)

// A figure is the same in every language, however it was written. Only what's read from a
// cross-reference has `insertions`: 5 bis and 5a both have [1], as the first inserted after 5.
pub data Figure { kind: Kind, value: Text, insertions: List<Int> = [] }

// The value with its insertions, as in 5+1.
pub fn Figure.text(self) -> Text {
  var text = copy @value
  for position in @insertions { text.add("+{position}") }
  text
}

pub fn Figure.describe(self) -> Text {
  match @kind {
    :number | :date => @text()
    :reference(division) => "{division.name} {@text()}"
  }
}

// Whether `whole` is just these three, one after the other.
fn is_joined(whole: Str, start: Str, middle: Str, end: Str) -> Bool {
  whole.size == start.size + middle.size + end.size
    and whole.starts_with(start)
    and whole.bytes[start.size..].starts_with(middle)
    and whole.ends_with(end)
}

// Whether `date` is `partial` with this day or year added, as 2000-05-31 is --05-31 with 2000.
fn completes(date: Str, partial: Str, number: Str) -> Bool {
  (partial.strip_prefix("--") is some(rest) and is_joined(date, number, "-", rest))
    or is_joined(date, partial, if number.size == 1 { "-0" } else { "-" }, number)
}

// (i), (v) and (x) are also the 9th, 22nd and 24th letters.
fn is_letter_of(roman: Str, letter: Str) -> Bool {
  (roman, letter) is ("1", "9") | ("5", "22") | ("10", "24")
}

fn may_stand_for(figure: Figure, other: Figure) -> Bool {
  match (figure.kind, other.kind) {
    // "this article 5.0 tonnes"
    (:number, :reference(_)) => other.value == figure.value
    // "article 5, 30 days later" and "this article 2.50 tonnes"
    (:reference(_), :number) => other.value == figure.value
      or (figure.insertions.is_empty()
        and other.value.has('.')
        and is_joined(figure.value, other.value, "0", ""))
    (:reference(:item), :reference(:paragraph)) => other.value == figure.value
    (:reference(:item), :reference(:item)) => is_letter_of(figure.value, other.value)
    else => false
  }
}

fn may_divide_into(figure: Figure, first: Figure, second: Figure) -> Bool {
  first.kind == figure.kind and match (figure.kind, second.kind) {
    // "by 31 May, 2000 tonnes" and "in May 20 tonnes"
    (:date, :number) => completes(figure.value, first.value, second.value)
    // "Article 9.10"
    (:reference(_), :reference(:paragraph)) =>
      is_joined(figure.value, first.value, ".", second.value)
    else => false
  }
}

// A figure's insertions stay on the last part of any other reading, as in "Article 9.10a".
fn keeps_insertions(figure: Figure, reading: [Figure]) -> Bool {
  match reading {
    [only] => only.insertions == figure.insertions
    [first, last] => first.insertions.is_empty() and last.insertions == figure.insertions
    else => false
  }
}

fn is_allowed(figure: Figure, reading: [Figure]) -> Bool {
  keeps_insertions(figure, reading) and match reading {
    [other] => may_stand_for(figure, other)
    [first, second] => may_divide_into(figure, first, second)
    else => false
  }
}

// Whether `partial` is `date` without its year, as --05-31 is 2000-05-31.
fn is_yearless(date: Str, partial: Str) -> Bool {
  partial.strip_prefix("--") is some(rest) and date.size == rest.size + 5 and date.ends_with(rest)
}

// The day's dash may have been read as a minus sign.
fn is_day_of(date: Str, day: Figure) -> Bool {
  day.kind == :number and date.ends_with("-" + day.value.trim_prefix("-").pad_start(2, '0'))
}

// A date that took a month or a year from its neighbor may be just what was written: "17 October",
// "3" or "14, 1992".
fn may_shrink_to(date: Figure, reading: [Figure]) -> Bool {
  date.kind == :date and keeps_insertions(date, reading) and match reading {
    [other] if other.kind == :date => is_yearless(date.value, other.value)
    [day] => is_day_of(date.value, day)
    [day, year] => is_day_of(date.value, day)
      and year.kind == :number
      and date.value.starts_with(year.value + "-")
    else => false
  }
}

// What no second reading may do, whatever the lists above come to allow.
pub spec fn is_harmless(figure: Figure, reading: [Figure]) -> Bool {
  // It never makes a figure vanish, or turns one into a different one of its own kind, such as
  // 1,500 into 1.5 or Annex I into Annex IX. Only an item may be a letter, and a date its own
  // day and month.
  reading.size > 0
    and (reading.size > 1
      or reading[0].kind != figure.kind
      or figure.kind == :reference(:item)
      or (figure.kind == :date and is_yearless(figure.value, reading[0].value)))
    // An amount is never several figures, and an article or an annex is never some other division.
    and (figure.kind != :number or reading.size == 1)
    and (figure.kind is not :reference(_)
      or figure.kind == :reference(:item)
      or reading[0].kind == figure.kind
      or reading[0].kind == :number)
}

// `spans` are the ways to count from one end to the other. A range that isn't sure, such as 5-9,
// may be just its ends.
pub data Range { spans: List<Span>, is_sure: Bool, written: Text } where spans.size > 0

// What a mention may be besides its figure.
pub type Role =
  | plain
  | range_end(Range)   // The range begins at the mention before.
  | letter             // It may cite nothing, as a list word such as "y" doesn't.
  | month              // It has no day or year, and may be a name.
  | numeral(Standing)  // A spelled number or a fraction.
  | doubtful_day       // A doubtful word as a day in a range, as in "du premier au 3 juin".

// `alternatives` are the less likely ways to read the words, each as one figure or two.
pub type Mention {
  pub readonly figure: Figure,
  pub readonly alternatives: List<List<Figure>>,
  pub readonly written: Text,
  pub readonly is_completed: Bool = false,
  pub role: Role = :plain,
}
  claim every reading in @alternatives {
    (is_allowed(@figure, reading) or (@is_completed and may_shrink_to(@figure, reading)))
      and is_harmless(@figure, reading)
  }

pub spec fn Mention.can_be(self, figure: Figure) -> Bool {
  @figure == figure or any reading in @alternatives { reading.size == 1 and reading[0] == figure }
}

// Keeps only the guesses that are allowed.
pub fn Mention.new(take figure: Figure, guesses: [List<Figure>], written: Str) -> Mention {
  alternatives = guesses.filter(guess => is_allowed(figure, guess))
  Mention { figure, alternatives, written }
}

// The same, for a date that has taken a month or a year from its neighbor.
pub fn Mention.completed(take figure: Figure, guesses: [List<Figure>], written: Str) -> Mention {
  alternatives = guesses.filter(guess => is_allowed(figure, guess) or may_shrink_to(figure, guess))
  Mention { figure, alternatives, written, is_completed: true }
}

// One of the references inside the range that this one ends.
pub fn Mention.inside(self, number: Int) -> Mention {
  :range_end(range) = @role else panic("only a range has an inside")
  paragraphs = @alternatives
    .filter(reading => reading[0].kind == :reference(:paragraph))
    .map(reading => List.filled(1, Figure { kind: reading[0].kind, value: "{number}" }))
  Mention(Figure { kind: @figure.kind, value: "{number}" }, paragraphs, range.written)
}

// This mention as the end of a range that has this number there, as (i) has 9 in "(a) to (i)". Once
// the range is spread it can't be an amount, or what lies inside could make up for a wrong end.
pub fn Mention.as_end(self, number: Int, is_spread: Bool) -> Mention {
  claim every figure: Figure {
    if result.can_be(figure) { @can_be(figure) }
  }

  member = Figure { kind: @figure.kind, value: "{number}" }
  others = @alternatives.filter(reading => {
    reading[0].kind != member.kind and not (is_spread and reading[0].kind == :number)
  })

  Mention(if @alternatives.has([member]) { member } else { copy @figure }, others, @written)
}

// This mention with its reading as an amount first, if it has one.
pub fn Mention.as_amount(self) -> Mention? {
  amount = try @alternatives.first_where(reading => reading[0].kind == :number)
  guesses: List<List<Figure>> = [[@figure]]
  Mention(amount[0], guesses + @alternatives, @written)
}

// A mention, and the tokens that it was read from. `is_like_amount` is true of a list's last entry
// if it's set off as an amount would be.
pub data Placed { mention: Mention, start: Size, end: Size, is_like_amount: Bool = false }

// Counts each mention as its likeliest figure.
pub fn figure_surplus(ours: [Mention], theirs: [Mention]) -> Surplus<Figure> {
  var surplus = Surplus<Figure>.new()
  for our in ours { surplus.add_ours(our.figure) }
  for their in theirs { surplus.add_theirs(their.figure) }
  surplus
}
