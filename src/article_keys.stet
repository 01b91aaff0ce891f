// Works out what an article's label means in any language. Articles are paired only if their keys
// are equal, so a word that might change a label's meaning is never passed over.
import ./conventions { Conventions, Division }
import ./labels { Place }
import ./spelled
import ./tokens { Found, Token }

pub type Part =
  | name(Text)
  | number(Int)
  | lettered(Int)  // 5(a)
  | inserted(Int)  // 5a or 5 bis
  | in_title(Int)  // Annex I, Table 2
  | list_word      // 5 and 6

// "Article V", "5" and "第五条" have the same key. A label that the conventions don't explain is
// `unread`, and only matches one that has the very same words.
pub type ArticleKey = known(List<Part>) | unread(Text)

// The last thing in a label, apart from marks. A `leading_number` may be followed by its name.
type Last = nothing | name | prefix | leading_number | number | title

type Reader { parts: List<Part> = [], last: Last = :nothing, has_title: Bool = false }

// The series that a version has lettered so far, such as its annexes, by the parts before the
// letter.
type Lettered = Set<List<Part>>

fn Reader.is_after_number(self) -> Bool { @last is :number | :leading_number }

// A title's small words, such as "y", "di" and "L'", aren't letters or Roman numerals.
fn is_small_word(words: [Token], at: Size) -> Bool {
  next = words.get(at + 1) else return false
  next.is_one_of(["'", "’"])
    or (next.kind != :mark and not words[at].is_capitalized and words.get(at - 1)?.kind != :digits)
}

fn read_number_words(words: [Token], rules: Conventions) -> Found<Place>? {
  number = try spelled.read(words, (try rules.number_words).value)
  if number.value.kind is not :cardinal | :ordinal { return none }
  place = Place { style: :spelled, readings: [try number.value.value.to_int()] }
  Found { value: place, size: number.size }
}

// Number words begin a label, or come straight after a name or a list word. After a mark they're a
// title, as in "Annex: Third States".
fn may_be_spelled(words: [Token], at: Size, rules: Conventions) -> Bool {
  before = words[..at]
  before.all(word => word.kind == :mark)
    or words[at - 1].kind != :mark
    or rules.references.find_at_end(before) is not none
    or rules.headings.find_at_end(before) is not none
}

fn listed_number_at(words: [Token], at: Size, rules: Conventions) -> Found<Place>? {
  if rules.label_numbers.find(words[at..]) is some(word)
      and word.size >= (rules.ordinals.find(words[at..])?.size else 0) {
    return Found { value: Place { style: :spelled, readings: [word.value] }, size: word.size }
  }

  place = try labels.read_place(words[at..], rules)
  if place.value.style == :letters and is_small_word(words, at) { none } else { place }
}

// The longer reading wins, so "Twenty-One" is never twenty. "Dix" is no Roman numeral.
fn Reader.number_at(self, words: [Token], at: Size, rules: Conventions) -> Found<Place>? {
  listed = listed_number_at(words, at, rules)
  if not @has_title
      and read_number_words(words[at..], rules) is some(number)
      and may_be_spelled(words, at, rules)
      and (number.size > (listed?.size else 0) or listed?.value.style == :letters) {
    return number
  }

  listed
}

// Whether a number comes next, if marks and the names of divisions are passed over.
fn Reader.leads_to_number(self, words: [Token], start: Size, rules: Conventions) -> Bool {
  var at = start
  while words.get(at) is some(word) {
    if labels.is_ordinal_prefix(word) or @number_at(words, at, rules) is not none { return true }
    at += if word.kind == :mark {
      1
    } else {
      rules.references.find(words[at..])?.size else return false
    }
  }

  false
}

// Whether the division that's named at `at` is a part of the label, and not just a word of its
// title, as in "Focal points" or "Points of contact".
fn Reader.is_level(
  self,
  words: [Token],
  at: Size,
  name: Found<Division>,
  rules: Conventions,
) -> Bool {
  end = at + name.size
  next = words.get(end)
  if @has_title {
    is_opened =
      next?.is_mark_of(:open_punctuation) == true or next?.is_mark_of(:initial_punctuation) == true
    return @number_at(words, if is_opened { end + 1 } else { end }, rules) is not none
  }

  is_whole_title =
    words[end..].all(word => word.kind == :mark) or next?.is_mark_of(:close_punctuation) == true

  // The next word may be a number that the conventions lack, as in "Annex I, Chapter Umpteen".
  lacks_article = @parts.any(part => part is :name(_)) and not @parts.has(:name("article"))
  may_be_numbered = words[at - 1].text == ","
    or (name.value == :article and lacks_article and not words[at].is_unspaced())
  is_whole_title or may_be_numbered or @leads_to_number(words, end, rules)
}

// A homonym only names a division if it has a number, so "Article 2. Parties" has just a title.
fn Reader.division_at(self, words: [Token], at: Size, rules: Conventions) -> Found<Division>? {
  name = try rules.references.find(words[at..])
  has_number = @last == :leading_number or @number_at(words, at + name.size, rules) is not none
  if has_number or not rules.has_homonym(words[at..]) { name } else { none }
}

// Each of these reads one part at `at`, and returns how many tokens it took.
fn Reader.add_name(edit self, words: [Token], at: Size, rules: Conventions) -> Size? {
  division = @division_at(words, at, rules)
  name = division.map(found => Found<Text> { value: found.value.name, size: found.size })
    else try rules.headings.find(words[at..])
  if @last == :leading_number and (rules.number_first or words[at - 1].kind != :mark) {
    @parts.insert(@parts.size - 1, :name(name.value))
    @last = :number
    return name.size
  }

  // In "Article 9. Signatures", a heading's word is just the title.
  counts = @last == :nothing or match division {
    some(found) => @is_level(words, at, found, rules)
    none => @number_at(words, at + name.size, rules) is not none
  }

  if not counts { return none }

  @parts.push(:name(name.value))
  @last = :name
  name.size
}

fn Reader.add_place(
  edit self,
  words: [Token],
  at: Size,
  rules: Conventions,
  edit lettered: Lettered,
) -> Size? {
  place = try @number_at(words, at, rules)
  style = place.value.style

  // This is the rest of a number that the conventions don't have, as in "Twenty-One", or a title.
  if style == :spelled and @last is not :nothing | :name | :prefix { return none }

  if style == :letters and @is_after_number() {
    letter = if words[at - 1].kind == :mark {
      none
    } else {
      labels.letter_value(words[at].text, rules)
    }

    @parts.push(
      if letter is some(value) { :inserted(value) } else { :lettered(place.value.readings[0]) }
    )
    @last = :number
    return place.size
  }

  var number = place.value.position(is_article: @parts.all(part => part == :name("article")))

  // After Annex A, Annex I is the ninth.
  if style == :letters
      and @last != :title
      and words[at].text.char_count() == 1
      and labels.letter_value(words[at].text, rules) is some(letter) {
    if place.value.readings.size == 1 { lettered.add(@parts) }
    if lettered.has(@parts) { number = letter }
  }

  @parts.push(if @last == :title { :in_title(number) } else { :number(number) })

  // This is the "st" of "1st".
  after = words[at + place.size..]
  has_ending =
    style == :digits and after.first()?.gap == :joined and labels.read_place(after, rules) is none
  ending = if has_ending { rules.date_words.find(after)?.size else 0 } else { 0 }
  has_sign = words[at + place.size - 1].is_ordinal_sign
  is_ordinal = rules.number_first or style == :spelled or ending > 0 or has_sign
  @last = if @last == :prefix or (@last != :name and is_ordinal) {
    :leading_number
  } else {
    :number
  }

  place.size + ending
}

fn Reader.add_link(edit self, words: [Token], at: Size, rules: Conventions) -> Size? {
  if labels.is_ordinal_prefix(words[at]) {
    @last = :prefix
    return 1
  }

  if not @is_after_number() { return none }
  if labels.insertion_value(words[at], rules) is some(position) {
    @parts.push(:inserted(position))
    @last = :number
    return 1
  }

  word = try rules.list_words.find(words[at..])
  after = words[at + word.size..]
  has_number = after.first()?.kind == :digits
    or (not @has_title and read_number_words(after, rules) is not none)
  if words[at].gap == :joined or not has_number { return none }
  @parts.push(:list_word)
  @last = :name
  word.size
}

// Whether only spaces or a closed-up dash lie between two number words, as in "Twenty–One".
fn may_continue_number(words: [Token], at: Size, rules: Conventions) -> Bool {
  known = rules.number_words else return false
  has_dash = words[at - 1].text == "–" and words[at - 1].gap == :joined and words[at].gap == :joined
  not words[at].is_unspaced()
    and known.words.find(words[at..]) is not none
    and known.words.find_at_end(words[..if has_dash { at - 1 } else { at }]) is not none
}

// Whether the unknown word at `at` is plainly set off from the label, as a title is. Otherwise it
// may be a part of the number, as in "Article Twenty One", "5 undecies" or "الثانية عشرة".
fn Reader.begins_title(self, words: [Token], at: Size, rules: Conventions) -> Bool {
  if @parts.all(part => part == :name("article")) { return false }
  if may_continue_number(words, at, rules) { return false }
  word = words[at]
  is_hyphenated = words[at - 1].text == "-"
    and words[at - 1].gap == :joined
    and word.gap == :joined
    and not word.is_unspaced()
  if words[at - 1].kind == :mark and not is_hyphenated { return true }
  if not @is_after_number() { return false }
  if word.gap == :wide or (word.gap == :space and word.is_unspaced()) { return true }

  before = words[..if is_hyphenated { at - 1 } else { at }]
  is_after_capitalized_word = before[before.size - 1].is_capitalized
    and (rules.ordinals.find_at_end(before) is not none
      or rules.label_numbers.find_at_end(before) is not none
      or rules.number_words?.words.find_at_end(before) is not none)
  word.is_capitalized and not is_after_capitalized_word
}

// Reads a label's parts, or none if it has a word that can't be passed over. A title's other words
// are, since they're translated, but its numbers and numbered divisions count.
fn read_parts(words: [Token], rules: Conventions, edit lettered: Lettered) -> Reader? {
  var reader = Reader {}, at: Size = 0
  while words.get(at) is some(word) {
    // Статья 5¹ is inserted after Статья 5, and ⑤ is a number of its own.
    if word.is_number_sign() and not reader.has_title { return none }

    size = reader.add_link(words, at, rules)
      else reader.add_name(words, at, rules)
      else reader.add_place(words, at, rules, edit lettered)
    if size is none and word.kind != :mark {
      if not reader.has_title and not reader.begins_title(words, at, rules) { return none }
      reader.has_title = true
      reader.last = :title
    }

    at += size else 1
  }

  reader.parts.retain(part => part != :name("article"))
  if reader.parts.is_empty() { none } else { reader }
}

// The unknown word that most of a version's numbered labels begin with, if there is one.
fn usual_word(all: [List<Token>], rules: Conventions) -> Text? {
  var counts = Map<Text, Int>(), numbered = 0
  for words in all {
    is_place = List.filled_by(
      words.size,
      at => (labels.read_place(words[at..], rules) else read_number_words(words[at..], rules))
        is not none,
    )
    if not is_place.has(true) { continue }
    numbered += 1
    for at, word in words {
      if word.kind != :word or is_place[at] or labels.is_ordinal_prefix(word) { continue }
      counts.increment(word.text)
      break
    }
  }

  counts.entry_list().first_where(entry => 2 * entry.value > numbered)?.key
}

// The conventions needn't give a word for "article". Then the version's usual word is taken for it.
fn with_article_word(take rules: Conventions, all: [List<Token>]) -> Conventions {
  if rules.references.has_meaning(:article) or rules.headings.has_meaning("article") {
    return rules
  }

  word = usual_word(all, rules) else return rules

  // This fails if the word is already some other heading, which it should stay.
  rules.headings.add(word, "article") catch _ {}
  rules
}

// The keys of one version's article labels, which are given in order.
pub fn keys_of(texts: [Text], supplied: Conventions) -> List<ArticleKey> {
  claim result.size == texts.size

  written = texts.map(text => tokens.split(text))
  all = written.map(words => supplied.number_words?.split_compounds(words) else words)
  rules = with_article_word(supplied, all)
  var lettered = Lettered(), readers = List<Reader?>()
  for words in all { readers.push(read_parts(words, rules, edit lettered)) }

  List.filled_by(all.size, at => {
    // If only its title tells an article from its neighbor, the title can't be passed over.
    if readers[at] is some(reader)
        and not (reader.has_title
          and [at - 1, at + 1].any(
            next => readers.get(next) is some(some(other)) and other.parts == reader.parts
          )) {
      return ArticleKey.known(reader.parts)
    }

    :unread(written[at].map(word => word.text).join(" "))
  })
}
