// Writes the alignment as tab-delimited text. Each paragraph has a cell of its own, so a row with a
// split takes more than one line, all with the same row number.
import csv
import ./alignment { Column, Section, Version }
import ./records { Article, Paragraph }

// An article's label, a paragraph's label and its wording.
pub type Entry = (Text, Text, Text)

// Three blanks are padding. No record is read as that, since an article's label is never blank.
pub spec fn unless_blank(entry: Entry) -> [Entry] {
  if entry.0 == "" and entry.1 == "" and entry.2 == "" { [] } else { [entry] }
}

pub spec fn entries_of(article: Article?, paragraphs: [Paragraph]) -> [Entry] {
  own = article else return []
  paragraphs.flat_map(paragraph => unless_blank((own.label, paragraph.label, paragraph.wording)))
}

pub spec fn entry_in(line: [Text], version: Int) -> [Entry] {
  if version < 0 or line.size < 4 + 3 * version { return [] }
  unless_blank((line[1 + 3 * version], line[2 + 3 * version], line[3 + 3 * version]))
}

// What a reader finds by going down one version's three columns.
pub spec fn read_down(lines: [List<Text>], version: Int) -> [Entry] {
  lines.flat_map(line => entry_in(line, version))
}

// What one version has in a row, and in a whole article.
pub spec fn in_row(section: Section, version: Int, row: Int) -> [Entry] {
  column = section.columns.get(version) else return []
  entries_of(column.article, column.cells.get(row) else [])
}

pub spec fn in_article(article: Article?) -> [Entry] {
  own = article else return []
  entries_of(own, own.paragraphs)
}

// Whether `line` has this row's number, and only paragraphs of this row.
pub spec fn is_of_row(line: [Text], section: Section, row: Int, number: Int) -> Bool {
  line.size > 0 and line[0] == signed_decimal(number) and every at in 0..section.columns.size {
    every entry in entry_in(line, at) { in_row(section, at, row).has(entry) }
  }
}

fn entry_at(column: Column, row: Size, piece: Size) -> Entry {
  if column.article is some(article) and column.cells[row].get(piece) is some(paragraph) {
    (article.label, paragraph.label, paragraph.wording)
  } else {
    ("", "", "")
  }
}

fn line_of(section: Section, row: Size, piece: Size, number: Int) -> List<Text> {
  claim result.size == 1 + 3 * section.columns.size and result[0] == "{number}"
  claim every at, column in section.columns {
    entry_in(result, at) == unless_blank(entry_at(column, row, piece))
  }

  var fields: List<Text> = ["{number}"]
  for done, column in section.columns {
    invariant fields.size == 1 + 3 * done and fields[0] == "{number}"

    (article, label, wording) = entry_at(column, row, piece)
    fields.extend([article, label, wording])
  }

  fields
}

fn row_lines(section: Section, row: Size, number: Int) -> List<List<Text>> {
  proved require row < section.row_count
  claim every line in result {
    line.size == 1 + 3 * section.columns.size and line[0] == "{number}"
  }

  claim every at in 0..section.columns.size { read_down(result, at) == in_row(section, at, row) }
  claim every line in result { is_of_row(line, section, row, number) }

  var lines = List<List<Text>>()
  while section.columns.any(column => lines.size < column.cells[row].size) {
    invariant every line in lines {
      line.size == 1 + 3 * section.columns.size and line[0] == "{number}"
    }

    invariant every at, column in section.columns {
      read_down(lines, at)
        == entries_of(column.article, column.cells[row][..min(lines.size, column.cells[row].size)])
    }

    lines.push(line_of(section, row, lines.size, number))
  }

  lines
}

fn section_lines(section: Section, rows_before: Int) -> List<List<Text>> {
  claim every line in result { line.size == 1 + 3 * section.columns.size }
  claim every at, column in section.columns { read_down(result, at) == in_article(column.article) }
  claim every line in result {
    any row in 0..section.row_count { is_of_row(line, section, row, rows_before + row + 1) }
  }

  var lines = List<List<Text>>()
  for row in 0..section.row_count {
    invariant every at, column in section.columns {
      read_down(lines, at) == entries_of(column.article, column.cells[..row].flat_map(cell => cell))
    }

    lines.append(row_lines(section, row, rows_before + row + 1))
  }

  lines
}

pub spec fn is_of_one_row(line: [Text], sections: [Section]) -> Bool {
  any at, section in sections {
    any row in 0..section.row_count {
      is_of_row(line, section, row, alignment.rows_before(sections, at) + row + 1)
    }
  }
}

fn body(sections: [Section]) -> List<List<Text>> {
  claim every line in result { line.size > 0 }
  claim every at: Size {
    if every section in sections { at < section.columns.size } {
      read_down(result, at)
        == alignment.articles_in(sections, at).flat_map(each => in_article(each))
    }
  }

  claim every line in result { is_of_one_row(line, sections) }

  var lines = List<List<Text>>(), rows_before = 0
  for done, section in sections {
    invariant rows_before == alignment.rows_before(sections, done)

    // Read downward, each version's columns so far hold just its articles so far.
    invariant every at: Size {
      if every each in sections { at < each.columns.size } {
        read_down(lines, at)
          == alignment.articles_in(sections[..done], at).flat_map(each => in_article(each))
      }
    }

    lines.append(section_lines(section, rows_before))
    rows_before += section.row_count
  }

  lines
}

// Whether a reader of tab-delimited text finds a header in `text`, and then exactly these lines.
pub spec fn reads_as(text: [u8], lines: [List<Text>]) -> Bool {
  found = csv.table_of(text, '\t')
  found.size == lines.size + 1 and every at, line in lines {
    found[at + 1].size == line.size
      and every field in 0..line.size { found[at + 1][field] == line[field] }
  }
}

fn write(languages: [Text], lines: [List<Text>]) -> Text {
  proved require every line in lines { line.size > 0 }
  claim reads_as(result, lines)

  var header: List<Text> = ["row"]
  for language in languages {
    for name in ["article", "paragraph", "wording"] { header.push("{language} {name}") }
  }

  table = [header] + lines
  var writer = csv.Writer.for_programs('\t', line_ending: :lf)
  for done, line in table {
    // The text so far reads back as the lines so far.
    invariant csv.is_written_table(writer.pending_text(), table[..done], '\t', false)

    spec before = writer.pending_text()
    writer.write_row(line)
    proof csv.written_table_grows(writer.pending_text(), before, table, done, writer)
  }

  text = writer.take_text()
  proof csv.written_table_reads_back(text, table, '\t', false)
  text
}

// Whether `text` is a table that has each version's paragraphs once, in order and unchanged, and
// whose every line is from one row of `sections`.
pub spec fn is_table_of(text: [u8], versions: [Version], sections: [Section]) -> Bool {
  any lines: List<List<Text>> {
    reads_as(text, lines)
      and (every line in lines { is_of_one_row(line, sections) })
      and every at, version in versions {
        read_down(lines, at) == version.articles.flat_map(each => in_article(each))
      }
  }
}

proof fn missing_articles_add_nothing(articles: [Article?]) {
  claim articles.flat_map(each => in_article(each))
    == articles.filter_map(each => each).flat_map(each => in_article(each))

  if articles.size > 0 { missing_articles_add_nothing(articles[..articles.size - 1]) }
}

pub fn render(versions: [Version], sections: [Section]) -> Text {
  proved require alignment.keeps_articles(sections, versions)
  claim is_table_of(result, versions, sections)

  lines = body(sections)
  prove every at, version in versions {
    read_down(lines, at) == version.articles.flat_map(each => in_article(each))
  } by {
    missing_articles_add_nothing(alignment.articles_in(sections, at))
  }

  write(versions.map(version => version.language), lines)
}
