import ./helpers { few_words, language }

fn profiles_of(paragraphs: [Paragraph], rules: Conventions) -> List<Profile> {
  profiles(paragraphs, numbering.read(paragraphs, rules, :known([]), before: none), rules, 1.0)
}

// The paragraphs of one article, from lines of "label|wording".
fn article(lines: Str) -> List<Profile> {
  file = lines.lines().map(line => "1\t" + line.replace("|", "\t")).join("\n")
  profiles_of(records.parse(file)[0].paragraphs, language("en"))
}

fn cost_of(ours: [Profile], theirs: [Profile]) -> F64 {
  of_pairing(ours, theirs) else panic("the labels keep them apart")
}

fn cost(ours: Str, theirs: Str) -> F64 { cost_of(article(ours), article(theirs)) }

expect length("e\u{301}t \n 条约") == 8

test "labels, lengths and figures each count" {
  worse = each("2|pay 1500 euros", "1|pay 1500 euros to the Fund each year", "1|pay 1600 euros")
  expect cost("(a)|pay 1,500 euros", "1|pay 1500 euros") < cost("(a)|pay 1,500 euros", worse)
}

test "paragraphs with the same label are never better left apart" {
  expect cost("1|1, 2, 3", "1|4, 5, 6" + " word".repeat(1000)) < 2.0 * omission
}

test "a split is cheaper than an omission only if its labels show it" {
  marked = each("2|ab\n|cd", "2|ab\n2|cd", "2|ab\n2 bis|cd", "2a|ab\n2b|cd")
  expect cost("2|abcd", marked) < omission
  expect cost("2|abcd", each("2|ab\n3|cd", "2|ab\n(a)|cd", "2|ab\n2(a)|cd")) > omission
}

test "a skipped number isn't paired with its neighbor" {
  expect cost_of(article("1|a\n2|a")[1..], article("1|a\n3|a")[1..]) > 2.0 * omission
}

test "paragraphs that the labels keep apart have no cost" {
  expect of_pairing(article("1|pay 1500 euros"), article("2|pay 1500 euros")) is none
}

fn cost_between(english: Str, code: Str, other: Str) -> F64 {
  (ours, theirs) = (
    Paragraph { label: "1", wording: english.pad_end(40, '.'), line: 1 },
    Paragraph { label: "1", wording: other.pad_end(40, '.'), line: 1 },
  )
  cost_of(profiles_of([ours], few_words("en")), profiles_of([theirs], few_words(code)))
}

test "a spelled number counts as its digits do, if both languages have number words" {
  expect cost_between("twelve", "fr", each("douze", "12")) == cost_between("12", "fr", "12")
  expect cost_between("twelve", "fr", "treize") == cost_between("12", "fr", "13")
  expect cost_between("twelve", "es", "12") == cost_between("dozens", "es", "12")
  expect cost_between("one", "fr", "1") == cost_between("any", "fr", "1")
}
