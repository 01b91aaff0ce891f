// Aligns the versions' articles, and then the paragraphs within each article.
import ./article_keys { ArticleKey }
import ./conventions { Conventions }
import ./costs { Profile }
import ./grid { ArticleGrid, Grid, Point }
import ./numbering
import ./records { Article, Paragraph }

pub data Version { language: Text, rules: Conventions, articles: List<Article> }

// One version's side of an article, with a cell for each row. `article` is none if it lacks it.
pub type Column { pub readonly article: Article?, pub readonly cells: List<List<Paragraph>> }
  // The cells hold that article's paragraphs and no others, each once, in order and unchanged.
  claim @cells.flat_map(cell => cell) == (if @article is some(own) { own.paragraphs } else { [] })

// One article, with a column for each version.
pub type Section {
  pub readonly key: ArticleKey,
  pub readonly row_count: Size,
  pub readonly columns: List<Column>,
}
  claim every column in @columns { column.cells.size == @row_count }

fn paragraphs_of(article: Article?) -> List<Paragraph> {
  if article is some(found) { found.paragraphs } else { [] }
}

fn length_of(article: Article) -> F64 {
  F64(article.paragraphs.sum(paragraph => costs.length(paragraph.wording)))
}

// The first version that has anything in a row.
fn first_in(rows: Grid, row: Size) -> Size {
  rows.cuts.find_where(cuts => cuts[row] < cuts[row + 1]) else panic("some version is in every row")
}

// What the labels of a version's articles mean.
pub fn Version.keys(self) -> List<ArticleKey> {
  claim result.size == @articles.size

  article_keys.keys_of(@articles.map(article => article.label), @rules)
}

// Where a version that's still to be added has the articles of the rows, and those being added.
// An added one that it lacks takes the place of the next that it has.
type Order { rows: List<Size?>, items: List<Size?> }

fn Order.new(row_keys: [ArticleKey], item_keys: [ArticleKey], later: [ArticleKey]) -> Order {
  var places = Map<ArticleKey, Size>()
  for place, key in reverse later { places[key] = place }

  var items = List<Size?>.filled(item_keys.size + 1, none)
  for at, key in reverse item_keys { items[at] = places.get(key) else items[at + 1] }
  Order { rows: row_keys.map(key => places.get(key)), items }
}

fn Order.has_item_first(self, at: Point) -> Bool {
  @items[at.item] is some(item) and @rows[at.row] is some(row) and item < row
}

// Articles share a row only if their labels mean the same. Lengths choose among those that do.
fn article_grid(versions: [Version], keys: [List<ArticleKey>]) -> ArticleGrid {
  claim result.keys == keys

  lengths = versions.map(version => version.articles.map(each => length_of(each)))
  var articles = ArticleGrid.new()
  for added, added_keys in keys {
    orders = keys[added + 1..].map(later => Order(articles.row_keys, added_keys, later))
    articles.add(added_keys, (so_far, from, to) => {
      if from.row == to.row { return costs.omission }
      if from.item == to.item {
        return costs.of_lone_row(is_early: orders.any(order => order.has_item_first(from)))
      }

      earlier = first_in(so_far, from.row)
      costs.of_lengths(lengths[earlier][so_far.cuts[earlier][from.row]], lengths[added][from.item])
    })
  }

  articles
}

// The key of each section, and for each version, its article in each section.
data Matched { keys: List<ArticleKey>, articles: List<List<Article?>> }

// The key of each section, if it has an article.
spec fn keys_where(keys: [ArticleKey], articles: [Article?]) -> [ArticleKey?] {
  range_list(0, keys.size)
    .map(at => if articles.get(at) is some(some(_)) { some(keys[at]) } else { none })
}

fn match_articles(versions: [Version], keys: [List<ArticleKey>]) -> Matched {
  proved require keys.size == versions.size
    and every at, version in versions { keys[at].size == version.articles.size }
  claim result.articles.size == versions.size
  claim every at, found in result.articles {
    found.size == result.keys.size and found.filter_map(each => each) == versions[at].articles
  }

  claim every at, found in result.articles {
    keys_where(result.keys, found).filter_map(each => each) == keys[at]
  }

  rows = article_grid(versions, keys)
  var articles = List<List<Article?>>()
  for index, version in versions {
    invariant articles.size == index
    invariant every at, found in articles {
      found.size == rows.row_keys.size and found.filter_map(each => each) == versions[at].articles
    }

    invariant every at, found in articles {
      keys_where(rows.row_keys, found).filter_map(each => each) == keys[at]
    }

    found = rows.grid.cut_singly(index, version.articles)
    own_keys = rows.grid.cut_singly(index, keys[index])
    prove keys_where(rows.row_keys, found) == own_keys
    articles.push(found)
  }

  Matched { keys: rows.row_keys, articles }
}

// How much longer the first version's wording runs than this one's. Articles with a split or an
// omission are left out, and a short treaty is assumed to have a ratio near 1.
fn length_scale(first: [Article?], articles: [Article?]) -> F64 {
  var first_total = 300.0, total = 300.0
  for section, article in articles {
    (some(ours), some(theirs)) = (article, first[section]) else continue
    if ours.paragraphs.size != theirs.paragraphs.size { continue }
    total += length_of(ours)
    first_total += length_of(theirs)
  }

  first_total / total
}

// Whether the added version's next paragraph is labeled as coming before the next row.
fn has_item_first(profiles: [List<Profile>], so_far: Grid, at: Point) -> Bool {
  item = profiles[so_far.cuts.size].get(at.item) else return false
  earlier = first_in(so_far, at.row)
  item.label.comes_before(profiles[earlier][so_far.cuts[earlier][at.row]].label)
}

// The average cost of pairing the added version's paragraphs with each earlier version's.
fn row_cost(profiles: [List<Profile>], so_far: Grid, from: Point, to: Point) -> F64? {
  if from.row == to.row { return costs.omission }
  if from.item == to.item {
    return costs.of_lone_row(is_early: has_item_first(profiles, so_far, from))
  }

  added = profiles[so_far.cuts.size][from.item..to.item]
  var total = 0.0, count = 0
  for earlier, cuts in so_far.cuts {
    start = cuts[from.row]
    end = cuts[to.row]
    if start == end { continue }

    // To join two rows when a version has only one of them would hide its omission.
    if cuts[from.row + 1] == start or cuts[to.row - 1] == end { return none }
    total += try costs.of_pairing(profiles[earlier][start..end], added)
    count += 1
  }

  total / F64(count)
}

fn align_paragraphs(key: ArticleKey, articles: [Article?], profiles: [List<Profile>]) -> Section {
  claim result.key == key and result.columns.size == articles.size
  claim every at, column in result.columns { column.article == articles[at] }

  var rows = Grid.new()
  for article in articles {
    rows.add(
      paragraphs_of(article).size,
      (so_far, from, to) => row_cost(profiles, so_far, from, to),
    )
  }

  var columns = List<Column>()
  for index, article in articles {
    columns.push(Column { article, cells: rows.cut(index, paragraphs_of(article)) })
  }

  Section { key, row_count: rows.row_count, columns }
}

// The table and the findings both number their rows from 1, through all the sections.
pub spec fn rows_before(sections: [Section], at: Int) -> Int {
  sections[..at.clamp(0, sections.size)].sum(section => section.row_count)
}

pub spec fn articles_in(sections: [Section], version: Int) -> [Article?] {
  sections.map(section => section.columns.get(version)?.article)
}

// Whether each of each version's articles is in one section, in its original order.
pub spec fn keeps_articles(sections: [Section], versions: [Version]) -> Bool {
  (every section in sections { section.columns.size == versions.size })
    and every at, version in versions {
      articles_in(sections, at).filter_map(each => each) == version.articles
    }
}

spec fn keys_in(sections: [Section], version: Int) -> [ArticleKey?] {
  sections.map(section => if section.columns.get(version)?.article is none {
    none
  } else {
    some(section.key)
  })
}

pub fn align(versions: [Version]) -> List<Section> {
  require versions.size > 0
  claim keeps_articles(result, versions)

  // An article's section has its key, so that section has no article with any other.
  claim every at, version in versions {
    keys_in(result, at).filter_map(each => each) == version.keys()
  }

  Matched { keys, articles: matched } =
    match_articles(versions, versions.map(version => version.keys()))
  scales = matched.map(articles => length_scale(matched[0], articles))
  var sections = List<Section>(), last_numbers = List<Int?>.filled(versions.size, none)
  for section in 0..keys.size {
    invariant sections.size == section
    invariant every done, made in sections {
      made.key == keys[done]
        and made.columns.size == versions.size
        and every at, column in made.columns { column.article == matched[at][done] }
    }

    articles = matched.map(each => each[section])
    profiles = List.filled_by(versions.size, index => {
      article = articles[index] else return []
      rules = versions[index].rules
      labels = numbering.read(article.paragraphs, rules, keys[section], last_numbers[index])
      last_numbers[index] = numbering.last_number(labels)
      costs.profiles(article.paragraphs, labels, rules, scales[index])
    })

    sections.push(align_paragraphs(keys[section], articles, profiles))
  }

  prove every at in 0..versions.size { articles_in(sections, at) == matched[at] }
  prove every at in 0..versions.size { keys_in(sections, at) == keys_where(keys, matched[at]) }
  sections
}
