// Reads a date by a language's conventions. A day that its month doesn't have is read as it's
// written, since 31 April is just the kind of slip that has to be compared.
import ./conventions { Conventions }
import ./numbers
import ./tokens { Found, Token }

pub type Field = day | month_name | month_number | year

// `first` is the field that was written first. Only a day in a range lacks a month.
pub data Date { first: Field, year: Int? = none, month: Int? = none, day: Int? = none }

// As in ISO 8601, 5 May of no particular year is --05-05.
pub fn Date.text(self) -> Text {
  month = @month else panic("a day by itself is only a number")
  year = if @year is some(number) { "{number}" } else { "-" }
  day = if @day is some(number) { "-{number.zero_pad(2)}" } else { "" }
  "{year}-{month.zero_pad(2)}{day}"
}

// Reads one field, and returns how many tokens it took.
fn Date.read_field(edit self, field: Field, tokens: [Token], rules: Conventions) -> Size? {
  match field {
    :month_name => {
      name = try rules.months.find(tokens)
      @month = name.value
      return name.size
    }
    :month_number => @month = try read_between(1, 12, tokens, rules)
    :day => @day = try read_between(1, 31, tokens, rules)
    // The range keeps most amounts, as in "in May 1500 tonnes", from being taken for years.
    :year => @year = try read_between(1601, 2199, tokens, rules)
  }

  1
}

fn read_between(low: Int, high: Int, tokens: [Token], rules: Conventions) -> Int? {
  first = try tokens.first()
  number = try first.text.to_int()
  if number < low or number > high { return none }
  is_spelled = first.numeral?.may_be_in_date == true
  if is_spelled or numbers.read_plain(tokens, rules) is not none { number } else { none }
}

// Counts the tokens between two fields, such as the "th day of" in "5th day of May". A comma may
// only come before a year, so that "in May, 20 vessels" has no day. A point after a month's name
// ends the sentence, unless the name was supplied with it.
fn filler_size(tokens: [Token], last: Field, next: Field, rules: Conventions) -> Size {
  var size = 0
  while tokens.get(size) is some(token) {
    if rules.date_words.find(tokens[size..]) is some(word) {
      size += word.size
    } else if (token.text == "." and last != :month_name) or (token.text == "," and next == :year) {
      size += 1
    } else {
      break
    }
  }

  size
}

fn read_named(fields: [Field], tokens: [Token], rules: Conventions) -> Found<Date>? {
  var date = Date { first: fields[0] }, size = 0
  for at, field in fields {
    if at > 0 {
      size += filler_size(tokens[size..], fields[at - 1], field, rules)
    }

    size += try date.read_field(field, tokens[size..], rules)

    // A spelled day doesn't touch what leads to its month, as in "shall be one. May" and 下一年1月.
    is_spelled_day = size == 1 and field == :day and tokens[0].numeral is not none
    if is_spelled_day and fields.has(:month_name) and tokens.get(1)?.gap == :joined { return none }
  }

  Found { value: date, size }
}

fn read_numeric(fields: [Field; 3], tokens: [Token], rules: Conventions) -> Found<Date>? {
  [_, mark, middle, second_mark, last, ..] = tokens else return none

  // "1. 5. 2027" is a date, but "1.5. 2027" is a decimal at the end of a sentence.
  if mark.gap != second_mark.gap or middle.gap != last.gap { return none }
  if mark.text != second_mark.text or not mark.is_one_of(["/", ".", "-"]) { return none }
  var date = Date { first: fields[0] }
  for at, field in fields {
    _ = try date.read_field(field, tokens[2 * at..2 * at + 1], rules)
  }

  Found { value: date, size: 5 }
}

// The fuller forms come first.
const named_forms: List<List<Field>> = [
  [:day, :month_name, :year],
  [:month_name, :day, :year],
  [:year, :month_name, :day],
  [:day, :month_name],
  [:month_name, :year],
  [:month_name, :day],
  [:year, :month_name],
  [:month_name],
]

pub fn read(tokens: [Token], rules: Conventions) -> Found<Date>? {
  first = try tokens.first()
  if first.kind != :digits and first.numeral is none and rules.months.find(tokens) is none {
    return none
  }

  for fields in named_forms {
    if read_named(fields, tokens, rules) is some(date) { return date }
  }

  local: [Field; 3] = match rules.date_order {
    :day_first => [:day, :month_number, :year]
    :month_first => [:month_number, :day, :year]
  }

  read_numeric(local, tokens, rules) else read_numeric([:year, :month_number, :day], tokens, rules)
}

fn read_whole(fields: [Field], tokens: [Token], rules: Conventions) -> Date? {
  date = try read_named(fields, tokens, rules)
  if date.size == tokens.size { date.value } else { none }
}

// These read all of `tokens` as an end of a range that has no month: "14", or "14th, 1992".
pub fn whole_day(tokens: [Token], rules: Conventions) -> Date? { read_whole([:day], tokens, rules) }

pub fn whole_day_and_year(tokens: [Token], rules: Conventions) -> Date? {
  read_whole([:day, :year], tokens, rules)
}

// Counts the tokens that end a date, such as the "rd" of "3rd", the point of "3." or the 日 of 3日.
pub fn ending_size(tokens: [Token], rules: Conventions) -> Size {
  filler_size(tokens, last: :day, next: :day, rules)
}

// Whether `tokens` begin with a word that a number before them could be counting.
pub fn begins_with_noun(tokens: [Token], rules: Conventions) -> Bool {
  next = tokens.first() else return false
  next.kind == :word and not (next.is_unspaced() and rules.date_words.find(tokens) is not none)
}
