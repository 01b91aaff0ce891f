type Few = Int where 0 <= it <= 4

// An arbitrary cost, which may be negative, or may forbid a row that has two sides.
fn scrambled_cost(seed: u16, from: Point, to: Point) -> F64? {
  hash = (Int(seed) + 1) * (from.row * 131 + from.item * 31 + to.row * 7 + to.item) % 1009
  if hash % 5 == 0 and to.row > from.row and to.item > from.item {
    none
  } else {
    F64(hash % 20 - 5)
  }
}

// Tries every way to the end.
fn lowest_cost(seed: u16, from: Point, end: Point, allows_splits: Bool) -> F64 {
  if from == end { return 0.0 }
  var lowest = F64.infinity()
  for (rows, items) in [(0, 1), (1, 0), (1, 1), (1, 2), (2, 1)] {
    to = Point { row: from.row + rows, item: from.item + items }
    if to.row > end.row or to.item > end.item or (rows + items == 3 and not allows_splits) {
      continue
    }

    step = scrambled_cost(seed, from, to) else continue
    lowest = min(lowest, step + lowest_cost(seed, to, end, allows_splits))
  }

  lowest
}

test "the path is as cheap as any" (rows: Few, items: Few, seed: u16, allows_splits: Bool) {
  end = Point { row: rows, item: items }
  key = ArticleKey.unread("same")
  layout: Layout = if allows_splits {
    :paragraphs
  } else {
    :articles(List.filled(rows, key), List.filled(items, key))
  }

  path = cheapest_path(end, layout, (from, to) => scrambled_cost(seed, from, to))
  var total = 0.0
  for at in 1..path.size {
    total += scrambled_cost(seed, path[at - 1], path[at]) else panic("a forbidden row was made")
  }

  expect total == lowest_cost(seed, Point { row: 0, item: 0 }, end, allows_splits)
}

test "a later sequence can add rows between the earlier ones" {
  words = ["ac", "abc", "bd"]
  var letters = ArticleGrid.new()
  for word in words {
    keys = word.char_list().map(letter => ArticleKey.unread("{letter}"))
    letters.add(keys, (_, from, to) => if from.row == to.row or from.item == to.item {
      1.0
    } else {
      0.0
    })
  }

  expect "{letters.grid.cuts}" == "[[0, 1, 1, 2, 2], [0, 1, 2, 3, 3], [0, 0, 1, 1, 2]]"
}
