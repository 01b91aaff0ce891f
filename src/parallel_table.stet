// Writes the alignment as tab-delimited text. Each paragraph has a cell of its own, so a row with a
// split takes more than one line, all with the same row number.
import csv
import ./alignment { Section }

fn line_of(section: Section, row: Size, piece: Size, number: Int) -> List<Text> {
  var fields: List<Text> = ["{number}"]
  for column in section.columns {
    if column.article is some(article) and column.cells[row].get(piece) is some(paragraph) {
      fields.extend([article.label, paragraph.label, paragraph.wording])
    } else {
      fields.grow_by(3, "")
    }
  }

  fields
}

pub fn render(languages: [Text], sections: [Section]) -> Text {
  var header: List<Text> = ["row"], text = "", number = 0
  for language in languages {
    for name in ["article", "paragraph", "wording"] { header.push("{language} {name}") }
  }

  csv.add_exact_row(edit text, header, '\t', :lf)
  for section in sections {
    for row in 0..section.row_count {
      number += 1
      var piece: Size = 0
      while section.columns.any(column => piece < column.cells[row].size) {
        csv.add_exact_row(edit text, line_of(section, row, piece, number), '\t', :lf)
        piece += 1
      }
    }
  }

  text
}
