// Reads one language's tab-delimited records.
import unicode

// `line` is where the paragraph's record begins in its file.
pub data Paragraph { label: Text, wording: Text, line: Int }

// A run of consecutive records that have the same article label.
pub data Article { label: Text, paragraphs: List<Paragraph> }

pub table Problem | message: Str {
  not_utf8        | "the line isn't UTF-8"
  bare_return     | "a line has to end with LF or CR LF, and not with CR alone"
  two_fields      | "expected an article label, a paragraph label and wording, with tabs between"
  no_article      | "expected a record that begins with an article label"
}

pub data BadLine { line: Int, problem: Problem }

type Line = record(article: Str, label: Str, wording: Str) | continuation(Str) | two_fields

// Word processors leave direction marks, soft hyphens and the like even in an empty cell.
pub fn is_unseen(char: Char) -> Bool { char.is_space() or unicode.is_default_ignorable(char) }

pub fn is_blank(text: Str) -> Bool { unicode.trim_where(text, is_unseen).is_empty() }

// A label's words, as a reader sees them.
fn visible_words(label: Str) -> List<List<Char>> {
  unicode.words(label)
    .map(word => word.char_list().filter(char => not is_unseen(char)))
    .filter(word => not word.is_empty())
}

fn classify(line: Str) -> Line {
  (article, some(rest)) = line.cut('\t') else return :continuation(line)
  (label, some(wording)) = rest.cut('\t') else {
    return if is_blank(article) { :continuation(rest) } else { :two_fields }
  }

  if is_blank(article) and is_blank(label) { return :continuation(wording) }
  :record(article, label, wording)
}

// A record with no article label belongs to the article above it.
fn add_record(edit articles: List<Article>, label: Str, take paragraph: Paragraph) {
  if edit articles.last() is some(article) {
    if is_blank(label) or visible_words(label) == visible_words(article.label) {
      article.paragraphs.push(paragraph)
      return
    }
  }

  if is_blank(label) { fail BadLine { line: paragraph.line, problem: :no_article } }
  articles.push(Article { label, paragraphs: [paragraph] })
}

pub fn parse(file: [u8]) -> List<Article> {
  var articles = List<Article>(), line = 0

  // The line breaks and blank lines since the last wording. They're part of it only if it goes on.
  var pending = ""
  for bytes in (file.strip_prefix("\u{feff}") else file).split('\n') {
    line += 1
    whole = bytes.utf8() else fail BadLine { line, problem: :not_utf8 }
    text = whole.trim_suffix("\r")
    if text.has('\r') { fail BadLine { line, problem: :bare_return } }

    match classify(text) {
      :two_fields => fail BadLine { line, problem: :two_fields }
      :record(article, label, wording) => {
        add_record(edit articles, article, Paragraph { label, wording, line })
        pending.clear()
      }
      :continuation(wording) if is_blank(wording) => pending.add(wording)
      :continuation(wording) => {
        edit article = articles.last() else fail BadLine { line, problem: :no_article }
        edit paragraph = article.paragraphs.last() else panic("an article begins with a record")
        paragraph.wording.add("{pending}{wording}")
        pending.clear()
      }
    }

    pending.add(if whole.ends_with("\r") { "\r\n" } else { "\n" })
  }

  articles
}
