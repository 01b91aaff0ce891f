// How each language writes numbers, dates and cross-references, as the secretariat supplies it.
import json { Json }
import ./number_words { NumberWords }
import ./tokens { Phrases }

// What a cross-reference can point to.
pub type Division =
  | article
  | paragraph
  | item
  | preamble
  | part
  | title
  | chapter
  | section
  | annex
  | appendix
  | protocol
  | schedule

// The order of a date that's all digits and ends with its year.
pub type DateOrder = day_first | month_first

// A power of ten.
pub type Exponent = u8

// One language's entry in the conventions file. README.md describes the fields.
data Supplied {
  decimal: Text,
  grouping: List<Text>,
  months: List<List<Text>>,
  multipliers: Map<Text, Exponent> = Map(),
  date_order: DateOrder = :day_first,
  date_words: List<Text> = [],
  references: Map<Text, List<Text>> = Map(),
  number_first: Bool = false,
  list_words: List<Text> = [],
  range_words: List<Text> = [],
  ordinals: Map<Text, u32> = Map(),
  headings: Map<Text, List<Text>> = Map(),
  label_numbers: List<Text> = [],
  number_words: number_words.Supplied?,
  alphabet: Text = "",
  insertions: List<Text> = [
    "bis", "ter", "quater", "quinquies", "sexies", "septies", "octies", "nonies", "decies",
  ],
}

Supplied is Json

pub data Conventions {
  decimal: Text,
  grouping: List<Text>,  // Every kind of space is " " here.
  months: Phrases<Int>,
  multipliers: Phrases<Exponent>,
  date_order: DateOrder,
  date_words: Phrases<Bool>,
  references: Phrases<Division>,
  number_first: Bool,
  list_words: Phrases<Bool>,  // These include the range words.
  range_words: Phrases<Bool>,
  ordinals: Phrases<u32>,
  headings: Phrases<Text>,
  label_numbers: Phrases<Int>,
  number_words: Frozen<NumberWords>?,  // They're many, so copies share them.
  alphabet: List<Text>,
  insertions: List<Text>,
}

// Whether `words` begin with a division's name that's some other heading too, as "Partie" is both a
// part and a Party.
pub fn Conventions.has_homonym(self, words: [tokens.Token]) -> Bool {
  name = @references.find(words) else return false
  @headings.find(words) is some(heading)
    and heading.size == name.size
    and heading.value != name.value.name
}

pub data Invalid { message: Text }

fn only_token(text: Str, kind: tokens.Kind) -> Text {
  if tokens.split(text) is [token] and token.kind == kind { return token.text }
  fail Invalid { message: "expected one {kind.name}, but found \"{text}\"" }
}

fn grouping_mark(text: Str) -> Text {
  if text.char_list() is [char] and char.is_space() { " " } else { only_token(text, :mark) }
}

pub fn phrases<T: Equal + Copy>(meanings: [(Text, T)]) -> Phrases<T> {
  var all = Phrases<T>.new()
  for (phrase, meaning) in meanings {
    all.add(phrase, meaning) catch e {
      message = match e {
        :blank => "a word is blank"
        :has_two_meanings(word) => "\"{word}\" has two meanings"
      }

      fail Invalid { message }
    }
  }

  all
}

fn month_names(months: [List<Text>]) -> Phrases<Int> {
  if months.size != 12 or months.any(names => names.is_empty()) {
    fail Invalid { message: "\"months\" needs 12 lists, each with at least one name" }
  }

  var meanings = List<(Text, Int)>()
  for index, names in months {
    for name in names { meanings.push((name, index + 1)) }
  }

  phrases(meanings)
}

fn division_names(references: Map<Text, List<Text>>) -> Phrases<Division> {
  var meanings = List<(Text, Division)>()
  for key, names in references {
    division = Division.from_name(key) else {
      known = Division.all.map(each => each.name).join(", ")
      fail Invalid { message: "\"{key}\" isn't one of {known}" }
    }

    for name in names { meanings.push((name, division)) }
  }

  phrases(meanings)
}

fn heading_names(headings: Map<Text, List<Text>>) -> Phrases<Text> {
  var meanings = List<(Text, Text)>()
  for key, names in headings {
    for name in names { meanings.push((name, key)) }
  }

  phrases(meanings)
}

fn check(supplied: Supplied) -> Conventions {
  decimal = only_token(supplied.decimal, :mark)
  grouping = supplied.grouping.map(mark => grouping_mark(mark))
  if grouping.has(decimal) {
    fail Invalid { message: "\"{decimal}\" is both the decimal mark and a grouping mark" }
  }

  Conventions {
    decimal,
    grouping,
    months: month_names(supplied.months),
    multipliers: phrases(supplied.multipliers.map((word, exponent) => (word, exponent))),
    date_order: supplied.date_order,
    date_words: phrases(supplied.date_words.map(word => (word, true))),
    references: division_names(supplied.references),
    number_first: supplied.number_first,
    list_words: phrases((supplied.list_words + supplied.range_words).map(word => (word, true))),
    range_words: phrases(supplied.range_words.map(word => (word, true))),
    ordinals: phrases(supplied.ordinals.map((word, number) => (word, number))),
    headings: heading_names(supplied.headings),
    label_numbers: phrases(
      List.filled_by(supplied.label_numbers.size, at => (copy supplied.label_numbers[at], at + 1))
    ),
    number_words: supplied.number_words.map(
      words => Frozen.of(number_words.check(words, supplied.multipliers))
    ),
    alphabet: supplied.alphabet.char_list().map(letter => only_token("{letter}", :word)),
    insertions: supplied.insertions.map(word => only_token(word, :word)),
  }
}

// Reads a JSON object that has an entry for each language.
pub fn parse(file: [u8]) -> Map<Text, Conventions> {
  text = file.strip_prefix("\u{feff}") else file
  entries = json.decode_strict<Map<Text, Supplied>>(text) catch e {
    // The library's message leaves out names, such as that of a word that's listed twice.
    is_about_word = e.path.contains(".number_words.")
    fail Invalid { message: if is_about_word { "\"{e.path}\" {e.reason}" } else { "{e}" } }
  }

  var languages = Map<Text, Conventions>()
  for language, supplied in entries {
    languages[language] = check(supplied) catch e {
      fail Invalid { message: "{language}: {e.message}" }
    }
  }

  languages
}
