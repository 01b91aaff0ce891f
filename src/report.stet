// Lists the findings for a person to read, by the table's row numbers.
import unicode
import ./alignment { Column, Section, Version }
import ./findings { Finding, Passage, Review, Unmatched }
import ./mentions { Mention }
import ./records { Paragraph }
import ./texts { append, listed, shows }
import ./wording { Wording }

// A line that begins with "row", and the indented lines under it. `concerns` has the position of
// each version that the first line names, or that one of the others locates.
pub data Entry { text: Text, concerns: List<Size> }

pub spec fn joined(entries: [Entry]) -> [u8] { entries.flat_map(entry => entry.text.bytes) }

// Whether some entry that concerns this version has `part` in it.
pub spec fn tells(entries: [Entry], version: Size, part: [u8]) -> Bool {
  opaque

  any entry in entries { entry.concerns.has(version) and shows(entry.text, part) }
}

proof fn joining_still_tells(start: [Entry], end: [Entry], version: Size, part: [u8]) {
  about tells(start + end, version, part)
  claim if tells(start, version, part) or tells(end, version, part) {
    tells(start + end, version, part)
  }
}

proof fn joining_entries(start: [Entry], end: [Entry]) {
  about joined(start + end)
  claim joined(start + end) == joined(start) + joined(end)
}

table Topic  | heading: Str {
  numbers    | "figures differ"
  dates      | "dates differ"
  references | "cross-references differ"
}

fn topic_of(mention: Mention) -> Topic {
  match mention.figure.kind {
    :number => :numbers
    :date => :dates
    :reference(_) => :references
  }
}

pub spec fn is_worded(cell: [Paragraph]) -> Bool {
  any paragraph in cell { not records.is_blank(paragraph.wording) }
}

fn passage_of(cell: [Paragraph], version: Version) -> Passage {
  claim (result is :absent) == cell.is_empty() and (result is :worded(_)) == is_worded(cell)

  if cell.is_empty() { return :absent }
  if cell.all(paragraph => records.is_blank(paragraph.wording)) { return :blank }
  :worded(Wording(cell.map(paragraph => paragraph.wording), version.rules))
}

// A version lacks a row if it has no paragraph there, or no wording where another has some.
pub spec fn lacks(section: Section, row: Int, version: Int) -> Bool {
  0 <= row < section.row_count and 0 <= version < section.columns.size and {
    cell = section.columns[version].cells[row]
    cell.size == 0
      or (not is_worded(cell) and any column in section.columns { is_worded(column.cells[row]) })
  }
}

pub fn review_row(versions: [Version], section: Section, row: Size) -> Review {
  proved require versions.size == section.columns.size and row < section.row_count
  claim result.findings.size == versions.size
  claim every at, finding in result.findings { (finding == :omission) == lacks(section, row, at) }

  findings.review(
    List.filled_by(versions.size, at => passage_of(section.columns[at].cells[row], versions[at]))
  )
}

// Puts a treaty's text on one line, with nothing in it that a terminal would act on.
fn printable(text: Str) -> Text {
  var line = ""
  for char in unicode.words(text).join(" ").chars {
    if not char.is_unsafe_to_print() { line.push_char(char) }
  }

  line
}

fn location(version: Version, column: Column, paragraph: Paragraph) -> Text {
  article = column.article else panic("only a version that's in the row is quoted")
  label = if records.is_blank(paragraph.label) { "" } else { ", {paragraph.label}" }
  printable("{version.language} {article.label}{label} (line {paragraph.line})")
}

fn row_location(version: Version, column: Column, row: Size) -> Text {
  location(version, column, column.cells[row][0])
}

// A line that says where a paragraph is and how it begins.
fn opening(version: Version, column: Column, paragraph: Paragraph) -> Text {
  start = unicode.truncate(printable(paragraph.wording), 50)
  "  {location(version, column, paragraph)}: \"{start}\"\n"
}

// Shows what was written, and how it was read if that's any different.
pub fn quotation(mention: Mention) -> Text {
  written = printable(mention.written)
  reading = mention.figure.describe()
  if written == reading { "\"{written}\"" } else { "\"{written}\" [{reading}]" }
}

fn quotations(mentions: [Mention], topic: Topic) -> Text {
  claim every mention in mentions {
    if topic_of(mention) == topic { shows(result, quotation(mention)) }
  }

  quoted = mentions.filter(mention => topic_of(mention) == topic).map(mention => quotation(mention))
  if quoted.is_empty() { "no counterpart" } else { listed(quoted) }
}

// Whether `text` quotes each figure that these findings have.
pub spec fn quotes_all(text: [u8], found: [Finding?]) -> Bool {
  every finding in found {
    if finding is some(:mismatch(left)) {
      every mention in left.ours + left.theirs { shows(text, quotation(mention)) }
    }
  }
}

fn describe_mismatch(
  left: Unmatched,
  number: Int,
  base: Str,
  other: Str,
  sides: [Size],
) -> List<Entry> {
  claim every mention in left.ours + left.theirs { shows(joined(result), quotation(mention)) }
  claim every entry in result { entry.concerns == sides }

  mentions = left.ours + left.theirs
  var entries = List<Entry>()
  for done, topic in Topic.all {
    invariant every mention in left.ours + left.theirs {
      if Topic.all[..done].has(topic_of(mention)) { shows(joined(entries), quotation(mention)) }
    }

    if not mentions.any(mention => topic_of(mention) == topic) { continue }
    var text = "row {number}: {topic.heading}\n  {base}: "
    append(edit text, quotations(left.ours, topic))
    append(edit text, "\n  {other}: ")
    append(edit text, quotations(left.theirs, topic))
    append(edit text, "\n")
    entries.push(Entry { text, concerns: sides })
  }

  entries
}

fn name_of(version: Version, column: Column) -> Text {
  remark = if column.article is none { " (no such article)" } else { "" }
  "{printable(version.language)}{remark}"
}

pub spec fn omission_heading(number: Int) -> [u8] {
  "row " + signed_decimal(number) + ": missing from "
}

// The line that names the versions that lack a row, or nothing if none does.
fn omission_line(versions: [Version], section: Section, review: Review, number: Int) -> Text {
  proved require versions.size == section.columns.size and review.findings.size == versions.size
  claim if not review.findings.has(:omission) { result == "" }
  claim every at, finding in review.findings {
    if finding == :omission {
      shows(result, omission_heading(number))
        and shows(result, name_of(versions[at], section.columns[at]))
    }
  }

  var names = List<Text>(), line = ""
  for at, finding in review.findings {
    invariant every done, each in review.findings[..at] {
      if each == :omission { names.has(name_of(versions[done], section.columns[done])) }
    }

    if finding == :omission { names.push(name_of(versions[at], section.columns[at])) }
  }

  if names.is_empty() { return "" }
  append(edit line, "row {number}: missing from ")
  append(edit line, listed(names))
  append(edit line, "\n")
  line
}

// What helps a reader to find a row that some version lacks.
fn omission_details(versions: [Version], section: Section, row: Size, base: Size) -> Text {
  quoted = opening(versions[base], section.columns[base], section.columns[base].cells[row][0])
  is_unpaired = section.key is :unread(_) and section.columns.any(column => column.article is none)
  advice =
    "  This article's label wasn't understood. Check it, or add its words to the conventions.\n"
  if is_unpaired { quoted + advice } else { quoted }
}

// This concerns the versions that lack the row, and the one that's quoted.
fn describe_omission(
  versions: [Version],
  section: Section,
  row: Size,
  review: Review,
  number: Int,
) -> Entry {
  proved require versions.size == section.columns.size and review.findings.size == versions.size
  claim every at in 0..versions.size {
    result.concerns.has(at) == (review.findings[at] == :omission or at == review.base)
  }

  claim if review.findings.has(:omission) { shows(result.text, omission_heading(number)) }

  var text = omission_line(versions, section, review, number), concerns = List<Size>()
  append(edit text, omission_details(versions, section, row, review.base))
  for at, finding in review.findings {
    if finding == :omission or at == review.base { concerns.push(at) }
  }

  Entry { text, concerns }
}

pub spec fn is_split(section: Section, row: Int) -> Bool {
  0 <= row < section.row_count and any column in section.columns { column.cells[row].size > 1 }
}

pub spec fn split_heading(number: Int) -> [u8] { "row " + signed_decimal(number) + ": split in " }

// Only a reader can tell a split from a short paragraph that's missing, so each piece is quoted.
fn describe_split(versions: [Version], section: Section, row: Size, number: Int) -> List<Entry> {
  proved require versions.size == section.columns.size and row < section.row_count
  claim if is_split(section, row) {
    shows(joined(result), split_heading(number))
  } else {
    result.size == 0
  }

  claim every at, column in section.columns {
    if column.cells[row].size > 1 {
      tells(result, at, split_heading(number))
    } else {
      every entry in result { not entry.concerns.has(at) }
    }
  }

  if section.columns.all(column => column.cells[row].size <= 1) { return [] }
  var names = List<Text>(), concerns = List<Size>(), pieces = "", text = ""
  for at, column in section.columns {
    invariant every each: Size {
      concerns.has(each) == (each < at and section.columns[each].cells[row].size > 1)
    }

    if column.cells[row].size <= 1 { continue }
    names.push(printable(versions[at].language))
    concerns.push(at)
    for paragraph in column.cells[row] { pieces.add(opening(versions[at], column, paragraph)) }
  }

  append(edit text, "row {number}: split in ")
  append(edit text, "{listed(names)}\n{pieces}")
  [Entry { text, concerns }]
}

fn describe_row(
  versions: [Version],
  section: Section,
  row: Size,
  review: Review,
  number: Int,
) -> List<Entry> {
  proved require versions.size == section.columns.size and review.findings.size == versions.size
  claim if every finding in review.findings { finding is none } { joined(result) == "" }
  claim every at, finding in review.findings {
    if finding == :omission {
      shows(joined(result), omission_heading(number))
        and shows(joined(result), name_of(versions[at], section.columns[at]))
    }
  }

  claim quotes_all(joined(result), review.findings)
  claim every at, finding in review.findings {
    if finding == :omission { tells(result, at, omission_heading(number)) }
  }

  base = row_location(versions[review.base], section.columns[review.base], row)
  var entries = List<Entry>()
  for at, finding in review.findings {
    invariant quotes_all(joined(entries), review.findings[..at])

    some(:mismatch(left)) = finding else continue
    other = row_location(versions[at], section.columns[at], row)
    entries.append(describe_mismatch(left, number, base, other, [review.base, at]))
  }

  if review.findings.has(:omission) {
    entries.push(describe_omission(versions, section, row, review, number))
  }

  entries
}

// Whether `text` says of each of a section's rows that some version lacks it, if one does.
pub spec fn reports_omissions(text: [u8], section: Section, rows_before: Int) -> Bool {
  every row in 0..section.row_count {
    every at in 0..section.columns.size {
      if lacks(section, row, at) { shows(text, omission_heading(rows_before + row + 1)) }
    }
  }
}

pub spec fn reports_splits(text: [u8], section: Section, rows_before: Int) -> Bool {
  every row in 0..section.row_count {
    if is_split(section, row) { shows(text, split_heading(rows_before + row + 1)) }
  }
}

// Whether each version that lacks the row, or splits it, is told so.
spec fn tells_row(entries: [Entry], section: Section, row: Int, number: Int) -> Bool {
  0 <= row < section.row_count and every at, column in section.columns {
    (not lacks(section, row, at) or tells(entries, at, omission_heading(number)))
      and (column.cells[row].size <= 1 or tells(entries, at, split_heading(number)))
  }
}

pub spec fn tells_each(entries: [Entry], section: Section, rows_before: Int) -> Bool {
  every row in 0..section.row_count { tells_row(entries, section, row, rows_before + row + 1) }
}

fn describe_section(versions: [Version], section: Section, rows_before: Int) -> List<Entry> {
  proved require versions.size == section.columns.size
  claim reports_omissions(joined(result), section, rows_before)
  claim reports_splits(joined(result), section, rows_before)
  claim tells_each(result, section, rows_before)
  claim every row in 0..section.row_count {
    quotes_all(joined(result), review_row(versions, section, row).findings)
  }

  claim if every row in 0..section.row_count {
    not is_split(section, row)
      and every finding in review_row(versions, section, row).findings { finding is none }
  } {
    joined(result) == ""
  }

  var entries = List<Entry>()
  for row in 0..section.row_count {
    invariant every done in 0..row { tells_row(entries, section, done, rows_before + done + 1) }

    review = review_row(versions, section, row)
    entries.append(describe_row(versions, section, row, review, rows_before + row + 1))
    entries.append(describe_split(versions, section, row, rows_before + row + 1))
  }

  entries
}

// Whether two versions of an article have different numbers of paragraphs.
spec fn is_uneven(section: Section) -> Bool {
  any ours in section.columns {
    any theirs in section.columns { paragraph_count(ours) != paragraph_count(theirs) }
  }
}

spec fn paragraph_count(column: Column) -> Int { column.article?.paragraphs.size else 0 }

// With no omission and no split, each version has exactly one paragraph in each row.
proof fn silence_is_even(section: Section, rows_before: Int) {
  require reports_omissions("", section, rows_before), reports_splits("", section, rows_before)
  claim not is_uneven(section)
}

// The list is empty if there are no findings.
pub fn describe(versions: [Version], sections: [Section]) -> List<Entry> {
  proved require every section in sections { section.columns.size == versions.size }

  // However the rows were chosen, a paragraph can't go missing in silence.
  claim if any section in sections { is_uneven(section) } { joined(result) != "" }
  claim every at, section in sections {
    reports_omissions(joined(result), section, alignment.rows_before(sections, at))
      and reports_splits(joined(result), section, alignment.rows_before(sections, at))
  }

  // Nor can it be kept from the translators who would have to mend it.
  claim every at, section in sections {
    tells_each(result, section, alignment.rows_before(sections, at))
  }

  claim every section in sections {
    every row in 0..section.row_count {
      quotes_all(joined(result), review_row(versions, section, row).findings)
    }
  }

  claim if every section in sections {
    every row in 0..section.row_count {
      not is_split(section, row)
        and every finding in review_row(versions, section, row).findings { finding is none }
    }
  } {
    joined(result) == ""
  }

  var entries = List<Entry>(), rows_before = 0
  for done, section in sections {
    invariant rows_before == alignment.rows_before(sections, done)

    entries.append(describe_section(versions, section, rows_before))
    rows_before += section.row_count
  }

  prove every at, section in sections {
    if joined(entries) == "" { not is_uneven(section) }
  } by {
    if joined(entries) == "" {
      silence_is_even(section, alignment.rows_before(sections, at))
    }
  }

  entries
}

pub fn render(entries: [Entry]) -> Text {
  claim result == joined(entries)

  var text = ""
  for entry in entries { text.add(entry.text) }
  text
}

// What's sent to the translators of the version at this position.
pub fn sheet(entries: [Entry], version: Size) -> Text {
  claim result == joined(entries.filter(entry => entry.concerns.has(version)))

  render(entries.filter(entry => entry.concerns.has(version)))
}
