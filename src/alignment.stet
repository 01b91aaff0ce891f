// Aligns the versions' articles, and then the paragraphs within each article.
import ./article_keys
import ./conventions { Conventions }
import ./costs { Profile }
import ./grid { Grid, Point }
import ./records { Article, Paragraph }

pub data Version { language: Text, rules: Conventions, articles: List<Article> }

// One version's side of an article, with a cell for each row. `article` is none if it lacks it.
pub type Column { pub readonly article: Article?, pub readonly cells: List<List<Paragraph>> }
  // The cells hold that article's paragraphs and no others, each once, in order and unchanged.
  claim @cells.flat_map(cell => cell) == (if @article is some(own) { own.paragraphs } else { [] })

// One article, with a column for each version.
pub type Section { pub readonly row_count: Size, pub readonly columns: List<Column> }
  claim every column in @columns { column.cells.size == @row_count }

fn paragraphs_of(article: Article?) -> List<Paragraph> {
  if article is some(found) { found.paragraphs } else { [] }
}

fn length_of(article: Article) -> F64 {
  F64(article.paragraphs.sum(paragraph => costs.length(paragraph.wording)))
}

fn is_one_sided(from: Point, to: Point) -> Bool { from.row == to.row or from.item == to.item }

// Articles share a row only if their labels mean the same. Lengths choose among those that do.
fn article_grid(versions: [Version]) -> Grid {
  claim result.cuts.size == versions.size
  claim every at, cuts in result.cuts {
    grid.has_no_split(cuts) and cuts.last() == versions[at].articles.size
  }

  keys = versions.map(
    version => article_keys.keys_of(version.articles.map(each => each.label), version.rules)
  )
  lengths = versions.map(version => version.articles.map(each => length_of(each)))
  var articles = Grid.new()
  for added, version in versions {
    articles.add(version.articles.size, false, (so_far, from, to) => {
      if is_one_sided(from, to) { return costs.omission }
      earlier = try so_far.cuts.find_where(cuts => cuts[from.row] < cuts[to.row])
      at = so_far.cuts[earlier][from.row]
      if keys[earlier][at] != keys[added][from.item] { return none }
      costs.of_lengths(lengths[earlier][at], lengths[added][from.item])
    })
  }

  articles
}

// For each version, its article in each section.
fn match_articles(versions: [Version]) -> List<List<Article?>> {
  claim result.size == versions.size
  claim every at, found in result {
    found.size == result[0].size and found.filter_map(each => each) == versions[at].articles
  }

  articles = article_grid(versions)
  var matched = List<List<Article?>>()
  for index, version in versions { matched.push(articles.cut_singly(index, version.articles)) }

  matched
}

// How much longer the first version's wording runs than this one's. Articles with a split or an
// omission are left out, and a short treaty is assumed to have a ratio near 1.
fn length_scale(first: [Article?], articles: [Article?]) -> F64 {
  var first_total = 300.0, total = 300.0
  for section, article in articles {
    (some(ours), some(theirs)) = (article, first[section]) else continue
    if ours.paragraphs.size != theirs.paragraphs.size { continue }
    total += length_of(ours)
    first_total += length_of(theirs)
  }

  first_total / total
}

// The average cost of pairing the added version's paragraphs with each earlier version's.
fn row_cost(profiles: [List<Profile>], so_far: Grid, from: Point, to: Point) -> F64? {
  if is_one_sided(from, to) { return costs.omission }
  added = profiles[so_far.cuts.size][from.item..to.item]
  var total = 0.0, count = 0
  for earlier, cuts in so_far.cuts {
    start = cuts[from.row]
    end = cuts[to.row]
    if start == end { continue }

    // To join two rows when a version has only one of them would hide its omission.
    if cuts[from.row + 1] == start or cuts[to.row - 1] == end { return none }
    total += costs.of_pairing(profiles[earlier][start..end], added)
    count += 1
  }

  total / F64(count)
}

fn align_paragraphs(articles: [Article?], profiles: [List<Profile>]) -> Section {
  claim result.columns.size == articles.size
  claim every at, column in result.columns { column.article == articles[at] }

  var rows = Grid.new()
  for article in articles {
    rows.add(
      paragraphs_of(article).size,
      true,
      (so_far, from, to) => row_cost(profiles, so_far, from, to),
    )
  }

  var columns = List<Column>()
  for index, article in articles {
    columns.push(Column { article, cells: rows.cut(index, paragraphs_of(article)) })
  }

  Section { row_count: rows.row_count, columns }
}

spec fn articles_in(sections: [Section], version: Int) -> [Article?] {
  sections.map(section => section.columns.get(version)?.article)
}

pub fn align(versions: [Version]) -> List<Section> {
  require versions.size > 0
  claim every section in result { section.columns.size == versions.size }

  // Each of a version's articles is in one section, in its original order.
  claim every at, version in versions {
    articles_in(result, at).filter_map(each => each) == version.articles
  }

  matched = match_articles(versions)
  scales = matched.map(articles => length_scale(matched[0], articles))
  var sections = List<Section>()
  for section in 0..matched[0].size {
    invariant sections.size == section
    invariant every done, made in sections {
      made.columns.size == versions.size
        and every at, column in made.columns { column.article == matched[at][done] }
    }

    articles = matched.map(each => each[section])
    profiles = List.filled_by(versions.size, index => {
      costs.profiles(paragraphs_of(articles[index]), versions[index].rules, scales[index])
    })

    sections.push(align_paragraphs(articles, profiles))
  }

  prove every at in 0..versions.size { articles_in(sections, at) == matched[at] }
  sections
}
