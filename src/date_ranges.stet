// Lets dates that are joined share a month or a year, as in "June 3-14, 1992" and "3 and 4 May".
import ./conventions { Conventions }
import ./dates { Date }
import ./joiners
import ./mentions { Figure, Mention, Placed }
import ./numerals
import ./surplus { Surplus }
import ./tokens { Token }

// A date or a day. It's read from the mention at `at`, whose `figures` it takes the place of.
type Member { date: Date, at: Size, figures: List<Figure>, start: Size, end: Size }

fn member_at(all: [Placed], at: Size, words: [Token], rules: Conventions) -> Member? {
  Placed { mention, start, end, .. } = all[at]
  figures: List<Figure> = [mention.figure]
  match mention.figure.kind {
    :date => Member {
      date: (try dates.read(words[start..end], rules)).value,
      at,
      figures,
      start,
      end,
    }
    :number => {
      // The dash of 3日-14日 was taken for a minus sign.
      digits = if words[start].is_one_of(["-", "–"]) { start + 1 } else { start }
      Member {
        date: try dates.whole_day(words[digits..end], rules),
        at,
        figures,
        start: digits,
        end,
      }
    }
    :reference(_) => none
  }
}

// The runs of members that are joined. A comma only joins those that lead up to some other joiner,
// as in "3, 4 and 5 May".
fn runs_in(all: [Placed], words: [Token], rules: Conventions) -> List<List<Member>> {
  var runs = List<List<Member>>(), run = List<Member>()
  for at in reverse 0..all.size {
    member = member_at(all, at, words, rules) else continue
    if run.last() is some(next) {
      between = words[member.end..next.start]
      joiner = joiners.read_whole(between[dates.ending_size(between, rules)..], rules)
      if joiner is none or (joiner?.kind == :comma and run.size == 1) {
        runs.push(replace(edit run, []).reversed())
      }
    }

    run.push(member)
  }

  runs.push(run.reversed())
  runs.map(each => without_mere_words(each, words, rules)).filter(each => each.size > 1)
}

// Whether a number in a run can hardly be anything but a day. It leads up to a date, as in "du
// premier au 3 juin", or it rises from one, as in "May first to third" but not "1 May to a third
// State".
fn is_plainly_day(run: [Member], at: Size, words: [Token], rules: Conventions) -> Bool {
  Member { date, start, end, .. } = run[at]
  if run[at..].first_where(each => each.date.month is not none)?.date.first == :day { return true }
  day_before = run.get(at - 1)?.date.day else return false
  ends_range = words[start].numeral?.is_ordinal == true
    and rules.range_words.find_at_end(words[..start]) is not none
  (date.day else 0) > day_before and (ends_range or not dates.begins_with_noun(words[end..], rules))
}

// A doubtful word is only a member of a run if it's plainly a day.
fn without_mere_words(run: [Member], words: [Token], rules: Conventions) -> List<Member> {
  var kept = List<Member>()
  for at, member in run {
    is_doubtful = member.date.month is none and numerals.is_doubtful(words[member.start])
    if not is_doubtful or is_plainly_day(run, at, words, rules) { kept.push(member) }
  }

  kept
}

// Has each spelled day of a range compared as its digits would be, so that it's neither left out as
// doubtful nor made up for by a doubtful word.
pub fn mark_spelled_days(edit all: List<Placed>, words: [Token], rules: Conventions) {
  if not all.any(placed => placed.mention.role is :numeral(:sure | :doubtful)) { return }
  for run in runs_in(all, words, rules) {
    for index, date in completed(run.map(member => member.date)) {
      edit mention = all[run[index].at].mention
      if date.month is none { continue }
      if mention.role == :numeral(:doubtful) {
        mention.role = :doubtful_day
      } else if mention.role == :numeral(:sure) and is_plainly_day(run, index, words, rules) {
        mention.role = :numeral(:like_digits)
      }
    }
  }
}

// Whether there may be a month or a year to share, which takes a date and a run.
pub fn is_any_joined(all: [Placed], words: [Token], rules: Conventions) -> Bool {
  all.any(placed => placed.mention.figure.kind == :date)
    and not runs_in(all, words, rules).is_empty()
}

// Gives a run's last day the year that follows it, as in "June 3-14, 1992".
fn take_year(edit run: List<Member>, all: [Placed], words: [Token], rules: Conventions) {
  if run.any(member => member.date.first == :year) { return }
  edit last = run[run.size - 1]
  next = all.get(last.at + 1) else return
  if next.mention.figure.kind != :number { return }
  last.date = dates.whole_day_and_year(words[last.start..next.end], rules) else return
  last.figures.push(next.mention.figure)
  last.end = next.end
}

// By the fields that both have.
fn is_after(first: Date, second: Date) -> Bool {
  for pair in [(first.year, second.year), (first.month, second.month), (first.day, second.day)] {
    if pair is (some(ours), some(theirs)) and ours != theirs { return ours > theirs }
  }

  false
}

// Whether `fuller` says all that `date` does, and has no day of its own making.
spec fn keeps(fuller: Date, date: Date) -> Bool {
  fuller.day == date.day
    and (date.month is none or fuller.month == date.month)
    and (date.year is none or fuller.year == date.year)
}

spec fn keeps_all(fuller: [Date], all: [Date]) -> Bool {
  fuller.size == all.size and every at, date in all { keeps(fuller[at], date) }
}

type Shared = month | year

// Hands a field on to each date that lacks it, unless that would put two out of order.
fn hand_on(edit run: List<Date>, field: Shared, is_forward: Bool) {
  claim keeps_all(run, old run)

  for step in 1..run.size {
    at = if is_forward { step } else { run.size - 1 - step }
    giver = run[if is_forward { at - 1 } else { at + 1 }]
    fuller = match field {
      :month => Date { ..run[at], month: run[at].month else giver.month }
      :year => Date { ..run[at], year: run[at].year else giver.year }
    }

    is_out_of_order = if is_forward { is_after(giver, fuller) } else { is_after(fuller, giver) }
    if not is_out_of_order { run[at] = fuller }
  }
}

// A field that's written before the day goes to the dates after it first, and any other to those
// before it. That decides the month of the 20th in "3-14 June and 20-25 July".
fn completed(written: [Date]) -> List<Date> {
  // Sharing never changes a day, a month or a year that was written, so it can't hide a wrong one.
  claim keeps_all(result, written)

  month_leads = written.any(date => date.first != :day and date.day is not none)
  year_leads = written.any(date => date.first == :year)
  var run = copy written
  hand_on(edit run, :month, is_forward: month_leads)
  hand_on(edit run, :month, is_forward: not month_leads)
  hand_on(edit run, :year, is_forward: year_leads)
  hand_on(edit run, :year, is_forward: not year_leads)
  run
}

// A member as a fuller date. It may still be just what was written, or share only a month. A
// doubtful word is never an amount, or it could hide one that's in digits.
fn mention_of(member: Member, date: Date, wording: Str, words: [Token]) -> Mention {
  yearless = Figure { kind: :date, value: Date { ..date, year: none }.text() }
  var guesses: List<List<Figure>> = [member.figures]
  if date.year is not none { guesses.push_unique([yearless] + member.figures[1..]) }
  if numerals.is_doubtful(words[member.start]) { guesses.retain(guess => guess[0].kind == :date) }
  Mention.completed(
    Figure { kind: :date, value: date.text() },
    guesses,
    wording[words[member.start].start..words[member.end - 1].end],
  )
}

// A wording's mentions, with each month and year shared wherever it can be.
pub fn share(all: [Placed], wording: Str, words: [Token], rules: Conventions) -> List<Mention> {
  var found = all.map(placed => some(placed.mention))
  var runs = runs_in(all, words, rules)
  for edit run in runs {
    take_year(edit run, all, words, rules)
    for index, date in completed(run.map(member => member.date)) {
      member = run[index]

      // A dash before a run's first day joins nothing, so it's a minus sign.
      is_negative = index == 0 and member.start > all[member.at].start
      if is_negative or date.month is none or date == member.date { continue }
      found[member.at] = mention_of(member, date, wording, words)
      if member.figures.size > 1 { found[member.at + 1] = none }
    }
  }

  found.filter_map(each => each)
}

// Whether we have a doubtful word as a day, and they have that number as an amount. Then the dates
// have to be shared, or the one would pass for the other.
pub fn would_hide_amount(our_plain: [Mention], their_shared: [Mention]) -> Bool {
  days = our_plain.filter(our => our.role == :doubtful_day).map(our => our.figure)
  not days.is_empty() and their_shared.any(their => days.has(their.figure))
}

// A day that has taken its month from a neighbor, as the number that was written.
fn bare_day(mention: Mention) -> Figure? {
  if not mention.is_completed { return none }
  mention.alternatives.first_where(reading => reading[0].kind == :number)?.first()
}

fn month_of(day: Mention) -> Text { day.figure.value.cut_last('-').0 }

// Our days that they lack, where their range in the same month has a day that we lack.
fn disputed_days(ours: [Mention], theirs: [Mention]) -> List<Mention> {
  surplus = mentions.figure_surplus(ours, theirs)
  months = Set.of(
    theirs
      .filter(their => bare_day(their) is not none and surplus.they_have_more(their.figure))
      .map(their => month_of(their))
  )
  ours.filter(
    our => bare_day(our) is not none
      and surplus.we_have_more(our.figure)
      and months.has(month_of(our))
  )
}

// Our shared dates with no second reading for a disputed day, if each of those would otherwise pass
// as some other number that they have. So "4 ships from 3 to 14 June" isn't "3 ships from 4 to 14
// June". `written_surplus` counts the figures as they were before sharing.
pub fn with_days_fixed(
  ours: [Mention],
  theirs: [Mention],
  written_surplus: Surplus<Figure>,
) -> List<Mention>? {
  disputed = disputed_days(ours, theirs)
  if disputed.is_empty()
      or disputed.filter_map(day => bare_day(day)).any(day => not written_surplus.is_even(day)) {
    return none
  }

  figures = Set.of(disputed.map(day => day.figure))
  ours.map(our => if figures.has(our.figure) { Mention(our.figure, [], our.written) } else { our })
}
