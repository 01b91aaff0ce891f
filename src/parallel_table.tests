import ./alignment { Version }
import ./helpers { language, version }
import ./records { Article }

test "a split takes two lines, and an omission leaves blanks" {
  versions = [version("en", "1|1|Yes. No.\n2||End"), version("fr", "I|1|Oui.\nI||\"Non\"")]
  expect render(versions, alignment.align(versions)).replace("\t", "|") == """
    row|en article|en paragraph|en wording|fr article|fr paragraph|fr wording
    1|1|1|Yes. No.|I|1|Oui.
    1||||I||\"\"\"Non\"\"\"
    2|2||End|||

    """
}

test "each version can be read back from the table, untouched and in order" (
  texts: [List<Article>; 3],
) {
  rules = language("en")
  versions = texts.map(articles => Version { language: "en", rules, articles })
  lines = csv.rows(render(versions, alignment.align(versions)), '\t')
  for index, articles in texts {
    var expected = List<List<Text>>()
    for article in articles {
      for each in article.paragraphs { expected.push([article.label, each.label, each.wording]) }
    }

    // The reader gives no record that's wholly blank, so that can only be padding.
    cells = lines[1..].map(line => copy line[1 + 3 * index..4 + 3 * index])
    expect cells.filter(cell => cell.join("") != "") == expected.filter(cell => cell.join("") != "")
  }
}
