import ./alignment { Version }
import ./conventions { Conventions }
import ./figures
import ./findings
import ./mentions { Mention }
import ./records
import ./report
import ./wording { Wording }

// Tests have three conventions files. Use this one, which users start from, unless a test has to
// know just which words are listed.
pub const example_conventions: [u8] = embed "../example/conventions.json"

pub fn language(code: Str) -> Conventions {
  conventions.parse(example_conventions).get(code) else panic("the example has no such language")
}

// The example's conventions for a language, as they'd be with no number words.
pub fn without_number_words(code: Str) -> Conventions {
  Conventions { ..language(code), number_words: none }
}

// For the rules of spelled numbers. It has just a few number words, and none in Spanish.
pub const few_words_file: [u8] = embed "../test/few_number_words.json"

// For what has to work with plain conventions, which have no number words at all.
pub const no_words_file: [u8] = embed "../test/no_number_words.json"

pub fn few_words(code: Str) -> Conventions { conventions.parse(few_words_file)[code] }

// The complaint about a conventions file, once `good` in it has become `bad`.
pub fn complaint(file: [u8], good: Str, bad: Str) -> Text {
  _ = conventions.parse(file.replace(good, bad)) catch e { return e.message }
  "none"
}

pub fn find(text: Str, rules: Conventions) -> List<Mention> {
  figures.plainly(Wording([text], rules).found)
}

// The figures in a wording, as a finding would describe them, in alphabetical order.
pub fn found_by(rules: Conventions, text: Str) -> Text {
  find(text, rules).map(mention => mention.figure.describe()).sorted().join(", ")
}

pub fn found(code: Str, text: Str) -> Text { found_by(language(code), text) }

// A version from records that have bars for tabs.
pub fn version(code: Str, file: Str) -> Version {
  Version {
    language: code,
    rules: language(code),
    articles: records.parse(file.replace("|", "\t")),
  }
}

// What's quoted on each side when two wordings are compared, as "ours / theirs". It's empty if they
// agree. Every other helper that compares two wordings is short for this one.
pub fn left_over(ours: Str, our_rules: Conventions, theirs: Str, their_rules: Conventions) -> Text {
  first = findings.Passage.worded(Wording([ours], our_rules))
  second = findings.Passage.worded(Wording([theirs], their_rules))
  finding = findings.compare(first, second) else return ""
  :mismatch(left) = finding else panic("neither wording is missing")
  [left.ours, left.theirs]
    .map(side => side.map(each => report.quotation(each)).join(", "))
    .join(" / ")
}

// Whether nothing is left over, which mustn't depend on which wording comes first.
pub fn agree(ours: Str, our_rules: Conventions, theirs: Str, their_rules: Conventions) -> Bool {
  is_agreed = left_over(ours, our_rules, theirs, their_rules) == ""
  expect (ours, theirs, left_over(theirs, their_rules, ours, our_rules) == "")
    == (ours, theirs, is_agreed)
  is_agreed
}

// These two compare English with another language, by the example's conventions.
pub fn agrees_with_english(english: Str, code: Str, other: Str) -> Bool {
  agree(english, language("en"), other, language(code))
}

pub fn left_with_english(english: Str, code: Str, other: Str) -> Text {
  left_over(english, language("en"), other, language(code))
}

// These two compare English with French, by the conventions that have a few number words.
pub fn agrees_in_words(english: Str, french: Str) -> Bool {
  agree(english, few_words("en"), french, few_words("fr"))
}

pub fn left_in_words(english: Str, french: Str) -> Text {
  left_over(english, few_words("en"), french, few_words("fr"))
}
