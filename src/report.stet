// Lists the findings for a person to read, by the table's row numbers.
import unicode
import ./alignment { Column, Section, Version }
import ./findings { Passage }
import ./mentions { Mention }
import ./records { Paragraph }
import ./wording { Wording }

table Topic  | heading: Str {
  numbers    | "figures differ"
  dates      | "dates differ"
  references | "cross-references differ"
}

fn topic_of(mention: Mention) -> Topic {
  match mention.figure.kind {
    :number => :numbers
    :date => :dates
    :reference(_) => :references
  }
}

fn passage_of(cell: [Paragraph], version: Version) -> Passage {
  if cell.is_empty() { return :absent }
  if cell.all(paragraph => records.is_blank(paragraph.wording)) { return :blank }
  :worded(Wording(cell.map(paragraph => paragraph.wording), version.rules))
}

// Puts a treaty's text on one line, with nothing in it that a terminal would act on.
fn printable(text: Str) -> Text {
  var line = ""
  for char in unicode.words(text).join(" ").chars {
    if not char.is_unsafe_to_print() { line.push_char(char) }
  }

  line
}

fn location(version: Version, column: Column, row: Size) -> Text {
  article = column.article else panic("only a version that's in the row is quoted")
  first = column.cells[row][0]
  label = if records.is_blank(first.label) { "" } else { ", {first.label}" }
  printable("{version.language} {article.label}{label} (line {first.line})")
}

// Shows what was written, and how it was read if that's any different.
fn quotation(mention: Mention) -> Text {
  written = printable(mention.written)
  reading = mention.figure.describe()
  if written == reading { "\"{written}\"" } else { "\"{written}\" [{reading}]" }
}

fn quotations(mentions: [Mention], topic: Topic) -> Text? {
  quoted = mentions.filter(mention => topic_of(mention) == topic).map(mention => quotation(mention))
  if quoted.is_empty() { none } else { quoted.join(", ") }
}

fn describe_row(versions: [Version], section: Section, row: Size, number: Int) -> Text {
  columns = section.columns
  review = findings.review(
    List.filled_by(versions.size, at => passage_of(columns[at].cells[row], versions[at]))
  )
  base = location(versions[review.base], columns[review.base], row)
  var text = "", lacking = List<Text>()
  for at, version in versions {
    match review.findings[at] else continue {
      :omission => {
        remark = if columns[at].article is none { " (no such article)" } else { "" }
        lacking.push("{printable(version.language)}{remark}")
      }
      :mismatch(left) => for topic in Topic.all {
        ours = quotations(left.ours, topic)
        theirs = quotations(left.theirs, topic)
        if ours is none and theirs is none { continue }
        text.add("row {number}: {topic.heading}\n")
        text.add("  {base}: {ours else "no counterpart"}\n")
        text.add("  {location(version, columns[at], row)}: {theirs else "no counterpart"}\n")
      }
    }
  }

  if not lacking.is_empty() {
    opening = unicode.truncate(printable(columns[review.base].cells[row][0].wording), 50)
    text.add("row {number}: missing from {lacking.join(", ")}\n  {base}: \"{opening}\"\n")
    if section.key is :unread(_) and columns.any(column => column.article is none) {
      text.add(
        "  This article's label wasn't understood. Check it, or add its words to the conventions.\n"
      )
    }
  }

  text
}

// The list is empty if there are no findings.
pub fn render(versions: [Version], sections: [Section]) -> Text {
  var text = "", number = 0
  for section in sections {
    for row in 0..section.row_count {
      number += 1
      text.add(describe_row(versions, section, row, number))
    }
  }

  text
}
