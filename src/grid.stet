// Lays several sequences out side by side in rows, one sequence at a time. It only ever cuts a
// sequence into consecutive pieces, so no choice of costs can lose, repeat or reorder an item.
import ./article_keys { ArticleKey }

// How many of the grid's rows, and of the new sequence's items, have been laid out.
pub data Point { row: Size, item: Size }

// The ways to make one new row. The earliest wins a tie.
table Move  | rows: Size | items: Size {
  pair      | 1          | 1
  lone_row  | 1          | 0
  lone_item | 0          | 1
  split     | 1          | 2
  join      | 2          | 1
}

// Paragraphs may be split. Articles may not, and one only joins a row that has its key.
pub type Layout = paragraphs | articles(row_keys: List<ArticleKey>, item_keys: List<ArticleKey>)

fn fits(move: Move, from: Point, end: Point, layout: Layout) -> Bool {
  if move.rows > end.row - from.row or move.items > end.item - from.item { return false }
  :articles(row_keys, item_keys) = layout else return true
  match move {
    :pair => from.row < row_keys.size
      and from.item < item_keys.size
      and row_keys[from.row] == item_keys[from.item]
    :lone_row | :lone_item => true
    :split | :join => false
  }
}

// The first move of the cheapest way from `from` to `end`, and that way's cost. `total` is the cost
// of the cheapest way that goes straight to a given point.
fn best_move(from: Point, end: Point, layout: Layout, total: fn(Point) -> F64?) -> (Move, F64) {
  claim if from.row <= end.row and from.item <= end.item and from != end {
    fits(result.0, from, end, layout)
  }

  if from == end { return (:pair, 0.0) }
  var best: Move = if from.row < end.row { :lone_row } else { :lone_item }, lowest = F64.infinity()
  for move in Move.all {
    if not fits(move, from, end, layout) { continue }
    cost = total(Point { row: from.row + move.rows, item: from.item + move.items }) else continue
    if cost < lowest {
      best = move
      lowest = cost
    }
  }

  (best, lowest)
}

spec fn all_fit(moves: [Move], row: Size, first: Int, end: Point, layout: Layout) -> Bool {
  moves.size == end.item + 1 and every item in 0..moves.size {
    item < first
      or (row == end.row and item == end.item)
      or fits(moves[item], Point { row, item }, end, layout)
  }
}

// For each point, the first move of the cheapest way from there to `end`.
fn best_moves(end: Point, layout: Layout, cost: fn(Point, Point) -> F64?) -> List<List<Move>> {
  claim result.size == end.row + 1
  claim every row in 0..end.row + 1 { all_fit(result[row], row, 0, end, layout) }

  var moves = List.filled(end.row + 1, List<Move>())

  // No move passes more than two rows, so three rows of totals are enough.
  var totals = List.filled(3, List.filled(end.item + 1, 0.0))
  for row in reverse 0..end.row + 1 {
    var line = List.filled(end.item + 1, Move.pair)
    for item in reverse 0..end.item + 1 {
      invariant all_fit(line, row, item, end, layout)

      (move, total) = best_move(Point { row, item }, end, layout, to => {
        (try cost(Point { row, item }, to)) + totals[to.row % 3][to.item]
      })

      line[item] = move
      totals[row % 3][item] = total
    }

    moves[row] = line
  }

  moves
}

pub spec fn is_step(from: Point, to: Point, layout: Layout) -> Bool {
  (rows, items) = (to.row - from.row, to.item - from.item)
  :articles(row_keys, item_keys) = layout else return 0 <= rows <= 2 and 0 <= items <= 2
  (rows == 1 and items == 0)
    or (rows == 0 and items == 1)
    or (rows == 1
      and items == 1
      and from.row < row_keys.size
      and from.item < item_keys.size
      and row_keys[from.row] == item_keys[from.item])
}

spec fn leads_to(path: [Point], end: Point, layout: Layout) -> Bool {
  path.size > 0
    and path[0].row == 0
    and path[0].item == 0
    and path[path.size - 1] == end
    and (every point in path { point.row <= end.row and point.item <= end.item })
    and every at in 0..path.size - 1 { is_step(path[at], path[at + 1], layout) }
}

fn cheapest_path(end: Point, layout: Layout, cost: fn(Point, Point) -> F64?) -> List<Point> {
  claim leads_to(result, end, layout)

  moves = best_moves(end, layout, cost)
  var at = Point { row: 0, item: 0 }
  var path: List<Point> = [at]
  while at != end {
    invariant leads_to(path, at, layout) and at.row <= end.row and at.item <= end.item

    move = moves[at.row][at.item]
    at = Point { row: at.row + move.rows, item: at.item + move.items }
    path.push(at)
  }

  path
}

// Whether `cuts` divide a sequence into this many consecutive pieces.
spec fn divides(cuts: [Size], row_count: Int) -> Bool {
  row_count >= 0
    and cuts.size == row_count + 1
    and cuts[0] == 0
    and every row in 0..row_count { cuts[row] <= cuts[row + 1] <= cuts[row_count] }
}

pub spec fn has_no_split(cuts: [Size]) -> Bool {
  every row in 0..cuts.size - 1 { cuts[row + 1] <= cuts[row] + 1 }
}

// An earlier sequence's cuts, once its rows have been joined and spread out along `path`.
fn follow(cuts: [Size], path: [Point], end: Point, layout: Layout) -> List<Size> {
  proved require divides(cuts, end.row) and leads_to(path, end, layout)
  claim divides(result, path.size - 1) and result.last() == cuts.last()
  claim if layout is :articles(_, _) and has_no_split(cuts) { has_no_split(result) }

  path.map(point => cuts[point.row])
}

// Row r has the items of sequence s from `cuts[s][r]` up to `cuts[s][r + 1]`.
pub type Grid { pub readonly row_count: Size, pub readonly cuts: List<List<Size>> }
  claim every cuts in @cuts { divides(cuts, @row_count) }

pub fn Grid.new() -> Grid { Grid { row_count: 0, cuts: [] } }

// Adds a sequence along `path`.
fn Grid.extend(edit self, path: [Point], end: Point, layout: Layout) {
  proved require end.row == @row_count and leads_to(path, end, layout)
  claim @row_count == path.size - 1
  claim @cuts.size == (old @cuts).size + 1 and @cuts[@cuts.size - 1].last() == end.item
  claim every at, cuts in old @cuts { @cuts[at].last() == cuts.last() }
  claim every at, cuts in old @cuts {
    every row, point in path { @cuts[at][row] == cuts[point.row] }
  }

  claim every row, point in path { @cuts[@cuts.size - 1][row] == point.item }
  claim if layout is :articles(_, _) and (every cuts in old @cuts { has_no_split(cuts) }) {
    every cuts in @cuts { has_no_split(cuts) }
  }

  var cuts = @cuts.map(earlier => follow(earlier, path, end, layout))
  cuts.push(path.map(point => point.item))
  self = Grid { row_count: path.size - 1, cuts }
}

// Adds a sequence of `size` paragraphs in the cheapest way. `cost` is that of making one row from
// the old rows and the items between two points, or none if they can't share one. An item or an old
// row can always be left by itself.
pub fn Grid.add(edit self, size: Size, cost: fn(Grid, Point, Point) -> F64?) {
  claim @cuts.size == (old @cuts).size + 1 and @cuts[@cuts.size - 1].last() == size
  claim every at, cuts in old @cuts { @cuts[at].last() == cuts.last() }

  end = Point { row: @row_count, item: size }
  @extend(cheapest_path(end, :paragraphs, (from, to) => cost(self, from, to)), end, :paragraphs)
}

// Whether a sequence with these keys has at most one item in each row, with that row's key.
pub spec fn keeps_keys(cuts: [Size], keys: [ArticleKey], row_keys: [ArticleKey]) -> Bool {
  cuts.size == row_keys.size + 1
    and cuts.last() == keys.size
    and has_no_split(cuts)
    and every row, key in row_keys {
      if cuts[row] < cuts[row + 1] { cuts[row] < keys.size and keys[cuts[row]] == key }
    }
}

// A grid of articles. `keys` has those of each sequence's items.
pub type ArticleGrid {
  pub readonly grid: Grid,
  pub readonly keys: List<List<ArticleKey>>,
  pub readonly row_keys: List<ArticleKey>,
}
  claim @row_keys.size == @grid.row_count
    and @keys.size == @grid.cuts.size
    and every at, cuts in @grid.cuts { keeps_keys(cuts, @keys[at], @row_keys) }

pub fn ArticleGrid.new() -> ArticleGrid { ArticleGrid { grid: Grid.new(), keys: [], row_keys: [] } }

// Like `Grid.add`, for a sequence of articles that have these keys.
pub fn ArticleGrid.add(edit self, keys: List<ArticleKey>, cost: fn(Grid, Point, Point) -> F64?) {
  claim @keys == old @keys + [keys]

  end = Point { row: @grid.row_count, item: keys.size }
  layout = Layout.articles(@row_keys, keys)
  path = cheapest_path(end, layout, (from, to) => cost(@grid, from, to))
  row_keys = List.filled_by(path.size - 1, row => {
    if path[row].row < path[row + 1].row {
      copy @row_keys[path[row].row]
    } else {
      copy keys[path[row].item]
    }
  })

  var grid = copy @grid
  grid.extend(path, end, layout)
  self = ArticleGrid { grid, keys: @keys + [keys], row_keys }
}

// Cuts the items of a sequence into a piece for each row.
pub fn Grid.cut<T: Copy>(self, sequence: Size, items: [T]) -> List<List<T>> {
  proved require sequence < @cuts.size and @cuts[sequence].last() == items.size
  claim result.size == @row_count and identical(result.flat_map(piece => piece), items)

  cuts = @cuts[sequence]
  var pieces = List<List<T>>()
  for row in 0..@row_count { pieces.push(copy items[cuts[row]..cuts[row + 1]]) }

  pieces
}

// The same, for a grid that has no splits.
pub fn Grid.cut_singly<T: Copy>(self, sequence: Size, items: [T]) -> List<T?> {
  proved require sequence < @cuts.size and @cuts[sequence].last() == items.size
  proved require has_no_split(@cuts[sequence])
  claim result.size == @row_count and identical(result.filter_map(piece => piece), items)
  claim every row, piece in result {
    identical(
      piece,
      if @cuts[sequence][row] < @cuts[sequence][row + 1] {
        some(items[@cuts[sequence][row]])
      } else {
        none
      },
    )
  }

  cuts = @cuts[sequence]
  var pieces = List<T?>()
  for row in 0..@row_count {
    invariant pieces.size == row
      and identical(pieces.filter_map(piece => piece), items[..cuts[row]])

    pieces.push(if cuts[row] < cuts[row + 1] { some(items[cuts[row]]) } else { none })
  }

  pieces
}
