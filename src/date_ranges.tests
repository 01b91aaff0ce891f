import ./helpers { agree, agrees_in_words, agrees_with_english, few_words, language, left_in_words }

data Day { year: Int, month: Int, day: Int }

// Ways to write a range. $d, $m and $y are from its first date, and #d, #m and #y from its last.
const forms: List<(Text, Text)> = [
  ("en", "$d $m $y to #d #m #y"),
  ("en", "from $d $m to #d #m #y"),
  ("en", "between $d and #d #m #y"),
  ("en", "$m $d-#d, #y"),
  ("en", "$m $dth through #m #dth, #y"),
  ("fr", "du $d au #d #m #y"),
  ("es", "del $d de $m al #d de #m de #y"),
  ("de", "vom $d. bis zum #d. #m #y"),
  ("de", "$d.–#d. #m #y"),
  ("ru", "с $d по #d #m #y года"),
  ("ru", "$d $m — #d #m #y года"),
  ("ar", "من $d إلى #d #m #y"),
  ("zh", "$y年$m$d日至#d日"),
  ("zh", "$y年$m$d日-#d日"),
  ("zh", "$y年$m$d日～#d日"),
  ("zh", "$y年$m$d日至#m#d日"),
]

fn month_names(code: Str) -> Str {
  match code {
    "en" => "June July"
    "fr" => "juin juillet"
    "es" => "junio julio"
    "de" => "Juni Juli"
    "ru" => "июня июля"
    "ar" => "حزيران/يونيه تموز/يوليه"
    else => "6月 7月"
  }
}

// Fills in a form, unless it has just one month or year where the dates have two.
fn filled(code: Str, form: Str, first: Day, last: Day) -> Text? {
  if first.month != last.month and form.count("$m") + form.count("#m") < 2 { return none }
  if first.year != last.year and form.count("$y") + form.count("#y") < 2 { return none }
  months = month_names(code).words().list()
  var text: Text = form
  for (mark, date) in [("$", first), ("#", last)] {
    text = text.replace("{mark}d", "{date.day}").replace("{mark}y", "{date.year}")
    text = text.replace("{mark}m", months[date.month])
  }

  text
}

// Each rising pair of these.
fn all_ranges() -> List<(Day, Day)> {
  days = [
    (1992, 0, 4),
    (1992, 0, 14),
    (1992, 0, 20),
    (1992, 1, 4),
    (1992, 1, 14),
    (1993, 0, 4),
    (1993, 0, 14),
  ].map(((year, month, day)) => Day { year, month, day })
  List.filled_by(days.size, at => days[..at].map(first => (first, days[at]))).flat_map(each => each)
}

test "two ranges of dates agree just when their ends do, in any forms" {
  (our_code, our_form) = each(forms)
  rules = Map.of(forms, ((code, _)) => (code, language(code)))
  ranges = all_ranges()
  for our_range in ranges {
    ours = filled(our_code, our_form, our_range.0, our_range.1) else continue
    for (code, form) in forms {
      for range in ranges {
        theirs = filled(code, form, range.0, range.1) else continue
        expect (ours, theirs, agree(ours, rules[our_code], theirs, rules[code]))
          == (ours, theirs, range == our_range)
      }
    }
  }
}

test "a month or a year is shared along a list" {
  (english, chinese) = each(
    ("March to June 2027", "2027年3月至6月"),
    ("3, 4 and 5 May 2001", "2001年5月3日、4日和5日"),
    ("May 3, 4, and 5, 2001", "2001年5月3日、5月4日和5月5日"),
    ("3-14 June and 20-25 July 1992", "1992年6月3日至14日和7月20日至25日"),
    ("June 3-14 and July 20-25, 1992", "1992年6月3日至14日和7月20日至25日"),
    ("between the 3rd and the 14th of June", "6月3日至14日"),
    ("3-14/6/1992", "1992年6月3日至14日"),
  )
  expect agrees_with_english(english, "zh", chinese)
}

test "nothing is shared if that would put the first date after the second" {
  (english, french) = each(
    ("28 to 3 June", "28 juin au 3 juin"),
    ("June 28-3", "28 juin au 3 juin"),
    ("November to March 2028", "novembre 2028 à mars 2028"),
    ("1 November 2027 to 31 March", "1er novembre 2027 au 31 mars 2027"),
    (
      "1 November to 31 March and 5 December 2028",
      "1er novembre 2028, 31 mars 2028, 5 décembre 2028",
    ),
  )
  expect not agrees_with_english(english, "fr", french)
}

test "nothing is shared by dates that aren't joined, and a day never is" {
  expect not agrees_with_english("1 May, 3 June 2027", "fr", "1er mai 2027, 3 juin 2027")
  expect not agrees_with_english("3 days to 14 June", "fr", "3 juin au 14 juin")
  expect not agrees_with_english("May to 14 June", "fr", "14 mai au 14 juin")
}

test "what may be joined to a date may still be an amount" {
  (english, french) = each(
    ("by 1 May and 20 days later", "le 1er mai, puis 20 jours après"),
    ("on June 3 and 14, 2000 tonnes", "les 3 et 14 juin, 2 000 tonnes"),
    (
      "June 3-14, 1992; by 1 May and 20 days later",
      "du 3 au 14 juin 1992 ; 1er mai, puis 20 jours",
    ),
    ("3 to 14 June 1992", "le 3 juin, puis le 14 juin 1992"),
  )
  expect agrees_with_english(english, "fr", french)
}

expect not agrees_with_english("May 1 -18 °C", "fr", "1er mai, 18 °C")
expect not agrees_with_english("at -3 and 4 May", "fr", "à 3 et 4 mai")

test "an end that has changed places with another number is still wrong" {
  (english, french) = each(
    ("3 to 14 June and 5 to 20 July", "du 5 au 14 juin et du 3 au 20 juillet"),
    ("June 3-14, 1992; July 5-20, 1992", "juin 3-20, 1992 ; juillet 5-14, 1992"),
    ("4 ships from 3 to 14 June", "3 navires du 4 au 14 juin"),
  )
  expect not agrees_with_english(english, "fr", french)
}

test "two ranges with spelled days agree just when their ends do" {
  (english_rules, french_rules) = (few_words("en"), few_words("fr"))
  english_days = each(["first", "second", "third", "fourth"], ["1", "2", "3", "4"])
  french_days = each(["premier", "deux", "trois", "quatre"], ["1", "2", "3", "4"])
  form = each("from $ to # June 1992", "June $ to #, 1992", "between $ June and # June 1992")
  ranges = [(0, 1), (0, 2), (1, 2), (1, 3), (2, 3)]
  for ours in ranges {
    english = form.replace("$", english_days[ours.0]).replace("#", english_days[ours.1])
    expect not agree(english, english_rules, "le {french_days[ours.1]} juin 1992", french_rules)
    for theirs in ranges {
      french = "du {french_days[theirs.0]} au {french_days[theirs.1]} juin 1992"
      expect (english, french, agree(english, english_rules, french, french_rules))
        == (english, french, ours == theirs)
    }
  }
}

test "a spelled day of a range is reported as digits are, even if it's doubtful" {
  expect left_in_words("2 to 12 June", "du premier au douze juin") == `"2" / "premier" [1]`
  expect not agrees_in_words("a third State on 12 June", "du trois au douze juin")
  expect not agrees_in_words("June first to third inclusive", "le premier juin")
  expect not agrees_in_words("4 ships of a third State from 3 to 14 June", "3 du 4 au 14 juin")
}

test "a doubtful word that's joined to a date needn't be a day" {
  english = each("1 May to a third State", "1 May and one or more", "1 May and one.")
  expect agrees_in_words(english, "le 1 mai")
}

test "a doubtful word that's joined to a date never hides digits" {
  (english, french) = each(
    ("1 ship on 12 June", "du premier au douze juin"),
    ("1 ship on 12 June, 3 to 4 May", "du premier au douze juin, du 3 au 4 mai"),
    ("on 1 May and 1 day", "le 1 mai et un jour"),
  )
  expect not agrees_in_words(english, french)
  expect agrees_in_words("1 ship from 1 to 12 June", "1 navire du premier au douze juin")
}

test "a spelled day that a doubtful word makes up for is still compared in its range" {
  expect left_in_words("on 1 June and two days later", "les deux États, le 1 juin et 3 jours après")
    == `"two" [--06-02] / "3" [--06-03]`
}

test "a joiner may separate two days" {
  expect agree("5 to 20 June 1992", few_words("en"), "fünf und zwanzig Juni 1992", few_words("de"))
}
