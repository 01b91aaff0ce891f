// Lays several sequences out side by side in rows, one sequence at a time. It only ever cuts a
// sequence into consecutive pieces, so no choice of costs can lose, repeat or reorder an item.

// How many of the grid's rows, and of the new sequence's items, have been laid out.
pub data Point { row: Size, item: Size }

// The ways to make one new row. The earliest wins a tie.
table Move  | rows: Size | items: Size {
  pair      | 1          | 1
  lone_row  | 1          | 0
  lone_item | 0          | 1
  split     | 1          | 2
  join      | 2          | 1
}

fn fits(move: Move, from: Point, end: Point, allows_splits: Bool) -> Bool {
  move.rows <= end.row - from.row
    and move.items <= end.item - from.item
    and (allows_splits or move is not :split | :join)
}

// For each point, the first move of the cheapest way from there to `end`.
fn best_moves(end: Point, allows_splits: Bool, cost: fn(Point, Point) -> F64?) -> List<List<Move>> {
  var moves = List.filled(end.row + 1, List.filled(end.item + 1, Move.pair))

  // No move passes more than two rows, so three rows of totals are enough.
  var totals = List.filled(3, List.filled(end.item + 1, 0.0))
  for row in reverse 0..end.row + 1 {
    for item in reverse 0..end.item + 1 {
      from = Point { row, item }
      if from == end { continue }
      var best: Move = if row < end.row { :lone_row } else { :lone_item }, lowest = F64.infinity()
      for move in Move.all {
        if not fits(move, from, end, allows_splits) { continue }
        to = Point { row: row + move.rows, item: item + move.items }
        total = (cost(from, to) else continue) + totals[to.row % 3][to.item]
        if total < lowest {
          best = move
          lowest = total
        }
      }

      moves[row][item] = best
      totals[row % 3][item] = lowest
    }
  }

  moves
}

fn cheapest_path(end: Point, allows_splits: Bool, cost: fn(Point, Point) -> F64?) -> List<Point> {
  moves = best_moves(end, allows_splits, cost)
  var at = Point { row: 0, item: 0 }
  var path: List<Point> = [at]
  while at != end {
    move = moves[at.row][at.item]
    at = Point { row: at.row + move.rows, item: at.item + move.items }
    path.push(at)
  }

  path
}

// Row r has the items of sequence s from `cuts[s][r]` up to `cuts[s][r + 1]`.
pub type Grid { pub readonly row_count: Size, pub readonly cuts: List<List<Size>> }

pub fn Grid.new() -> Grid { Grid { row_count: 0, cuts: [] } }

// Adds a sequence of `size` items in the cheapest way. `cost` is that of making one row from the
// old rows and the items between two points, or none if they can't share one. An item or an old row
// can always be left by itself.
pub fn Grid.add(edit self, size: Size, allows_splits: Bool, cost: fn(Grid, Point, Point) -> F64?) {
  end = Point { row: @row_count, item: size }
  path = cheapest_path(end, allows_splits, (from, to) => cost(self, from, to))
  var cuts = @cuts.map(earlier => path.map(point => earlier[point.row]))
  cuts.push(path.map(point => point.item))
  self = Grid { row_count: path.size - 1, cuts }
}

// Cuts the items of a sequence into a piece for each row.
pub fn Grid.cut<T: Copy>(self, sequence: Size, items: [T]) -> List<List<T>> {
  cuts = @cuts[sequence]
  var pieces = List<List<T>>()
  for row in 0..@row_count { pieces.push(copy items[cuts[row]..cuts[row + 1]]) }
  pieces
}

// The same, for a grid that has no splits.
pub fn Grid.cut_singly<T: Copy>(self, sequence: Size, items: [T]) -> List<T?> {
  cuts = @cuts[sequence]
  var pieces = List<T?>()
  for row in 0..@row_count {
    pieces.push(if cuts[row] < cuts[row + 1] { some(items[cuts[row]]) } else { none })
  }

  pieces
}
