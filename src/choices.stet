// Settles the spelled numbers that can be read two ways, by what the other version has.
import ./dates
import ./figures
import ./labels
import ./mentions { Figure, Mention, Placed }
import ./numbers
import ./numerals { Choice }
import ./surplus { Surplus }
import ./tokens { Token }
import ./wording { Wording }

// The numbers in a figure, which for a date are its year and its day.
fn numbers_of(mention: Mention) -> List<Text> {
  if mention.figure.kind != :date { return [mention.figure.text()] }
  fields = mention.figure.value.replace("--", "-").split('-').list()
  [fields.get(0), fields.get(2)].filter_map(field => numbers.without_leading_zeros(try field))
}

fn numbers_in(side: Wording, with_doubtful: Bool) -> List<Text> {
  var all = List<Text>()
  for placed in side.found {
    if with_doubtful or placed.mention.role != :numeral(:doubtful) {
      all.append(numbers_of(placed.mention))
    }
  }

  all
}

// Digits are an ordinal if they have an ending or a prefix, as in 5th, 5., 5-й and 第5.
fn is_ordinal(words: [Token], at: Size) -> Bool {
  if words[at].numeral is some(numeral) { return numeral.is_ordinal }
  if words[at].kind != :digits { return false }
  if words.get(at - 1) is some(before) and labels.is_ordinal_prefix(before) { return true }
  labels.ordinal_ending_size(words[at + 1..]) > 0
}

// A division's number is an ordinal too.
fn ordinals_in(side: Wording) -> Set<Text> {
  Set.of(
    side.found
      .filter(
        each => each.mention.figure.kind is :reference(_) or is_ordinal(side.words, each.start)
      )
      .map(each => each.mention.figure.text())
  )
}

// The words that they have as a month with no day or year, where we have no such month.
fn spare_months(ours: Wording, theirs: Wording) -> List<Token> {
  months = theirs.found.filter(their => their.mention.role == :month)
  if months.is_empty() { return [] }
  surplus = mentions.figure_surplus(figures.plainly(ours.found), figures.plainly(theirs.found))
  months
    .filter(month => surplus.they_have_more(month.mention.figure))
    .map(month => theirs.words[month.start])
}

// What's still to be paired off between two wordings, as one's choices are made.
type Tally {
  all: Surplus<Text>,
  sure: Surplus<Text>,
  their_ordinals: Set<Text>,
  their_months: List<Token>,
}

// One language's "Sept" is a month, and another's is a number, but "Sept-Îles" agrees with itself.
fn Tally.find_namesake(self, word: Token) -> Size? {
  @their_months.find_where(
    month => month.text == word.text and month.is_capitalized == word.is_capitalized
  )
}

fn Tally.favors(self, choice: Choice) -> Bool {
  last = choice.words[choice.words.size - 1]
  match choice.kind {
    :two_numbers => @sure.they_have_more(choice.words[0].text) and @sure.they_have_more(last.text)
    :ordinal => @all.they_have_more(last.text) and @their_ordinals.has(last.text)
    :name => @find_namesake(last) is not none
  }
}

fn Tally.remove_number(edit self, number: Token) {
  @all.remove_ours(number.text)
  if not numerals.is_doubtful(number) { @sure.remove_ours(number.text) }
}

// A word that's no number uses up its namesake.
fn Tally.add_word(edit self, word: Token) {
  if word.numeral is none {
    if @find_namesake(word) is some(at) { _ = @their_months.swap_remove(at) }
    return
  }

  @all.add_ours(word.text)
  if not numerals.is_doubtful(word) { @sure.add_ours(word.text) }
}

// Our tokens, with another reading for each number that they lack, if they have that reading.
// `choices` are by the place of the number's token.
pub fn reread(ours: Wording, choices: Map<Size, List<Choice>>, theirs: Wording) -> List<Token>? {
  if choices.is_empty() { return none }
  var words = List<Token>()
  var tally = Tally {
    all: Surplus.of(numbers_in(ours, with_doubtful: true), numbers_in(theirs, with_doubtful: true)),
    sure: Surplus.of(
      numbers_in(ours, with_doubtful: false),
      numbers_in(theirs, with_doubtful: false),
    ),
    their_ordinals: ordinals_in(theirs),
    their_months: spare_months(ours, theirs),
  }

  for at, word in ours.words {
    if choices.get(at) is some(others)
        and tally.all.we_have_more(word.text)
        and others.first_where(each => tally.favors(each)) is some(choice) {
      tally.remove_number(word)
      for each in choice.words { tally.add_word(each) }
      words.extend(choice.words)
    } else {
      words.push(word)
    }
  }

  words
}

// Whether the spelled number that ends a date is better read as counting the next word, as in "en
// mai un État". A doubtful cardinal always is. Any other is if they have the rest of the date to
// spare, and either version has that number as a doubtful word.
fn ends_with_amount(
  date: Placed,
  ours: Wording,
  surplus: Surplus<Figure>,
  doubtful: Set<Text>,
) -> Bool {
  last = ours.words[date.end - 1]
  if numerals.is_doubtful(last) and last.numeral?.is_ordinal == false { return true }
  rest = dates.read(ours.words[date.start..date.end - 1], ours.rules) else return false
  surplus.we_have_more(date.mention.figure)
    and surplus.they_have_more(Figure { kind: :date, value: rest.value.text() })
    and (numerals.is_doubtful(last) or doubtful.has(last.text))
}

// Our tokens, with each such number taken off its date.
pub fn with_dates_shortened(ours: Wording, theirs: Wording) -> List<Token>? {
  open = ours.found.filter(each => {
    each.mention.figure.kind == :date
      and ours.words[each.end - 1].numeral is not none
      and dates.begins_with_noun(ours.words[each.end..], ours.rules)
  })

  if open.is_empty() { return none }
  surplus = mentions.figure_surplus(figures.plainly(ours.found), figures.plainly(theirs.found))
  doubtful = Set.of(theirs.words.filter(word => numerals.is_doubtful(word)).map(word => word.text))
  var words = copy ours.words.value
  for date in open {
    if ends_with_amount(date, ours, surplus, doubtful)
        and edit words[date.end - 1].numeral is some(numeral) {
      numeral.may_be_in_date = false
    }
  }

  words
}
