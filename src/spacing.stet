// Where spaces group digits, "120 500 250 750" may be one number or several. This module finds the
// spaces that lie between numbers, by the numbers that another version has.
import ./conventions { Conventions }
import ./numbers
import ./numerals
import ./tokens { Token }

// One way to read the pieces from some piece up to `end`, as one number.
pub data Span { value: Text, end: Size }

// Digits that no space divides. `start` is a token's index. A `run` is a row of pieces with single
// spaces between, and the `usual` span is the one that's read if there's nothing else to go by.
pub data Piece { value: Text, start: Size, run_size: Size, spans: List<Span>, usual: Span? }

// No amount has more groups than this, and a long column of figures would be slow to join at each.
const most_groups = 12

type Extent { start: Size, end: Size, value: Text }

fn numbers_in(words: [Token], rules: Conventions) -> List<Extent> {
  var all = List<Extent>(), at: Size = 0
  while at < words.size {
    if numbers.read_at(words, at, rules) is some(number) {
      all.push(Extent { start: at, end: at + number.size, value: number.value })
      at += number.size
    } else {
      at += 1
    }
  }

  all
}

fn runs_in(words: [Token], rules: Conventions) -> List<List<Extent>> {
  var runs = List<List<Extent>>()
  for piece in numbers_in(widen(words, List.filled_by(words.size, at => at)), rules) {
    first = words[piece.start]
    is_next =
      first.kind == :digits and first.gap == :space and runs.last()?.last()?.end == piece.start
    if not is_next { runs.push([]) }
    runs[runs.size - 1].push(piece)
  }

  runs
}

// For each piece of a run, whether a number may begin there. None begins with a group such as 000,
// or after a no-break space in a run that has plain spaces too.
fn openings(run: [Extent], text: Str, words: [Token]) -> List<Bool> {
  spaces = run[1..].map(piece => text[words[piece.start - 1].end..words[piece.start].start])
  has_plain_space = spaces.has(" ")
  List.filled_by(run.size, at => {
    if at == 0 { return true }
    digits = words[run[at].start].text
    is_bound = has_plain_space and spaces[at - 1] is "\u{a0}" | "\u{2007}" | "\u{202f}"
    not is_bound and (digits.size == 1 or not digits.starts_with("0"))
  })
}

// Every way to read the numbers in `words`, which are the tokens of `text`.
pub fn pieces(text: Str, words: [Token], rules: Conventions) -> List<Piece> {
  usual = Map.of(numbers_in(words, rules), number => (number.start, number))
  var all = List<Piece>()
  for run in runs_in(words, rules) {
    offset = all.size
    may_open = openings(run, text, words)
    for first, piece in run {
      var spans = List<Span>()
      for end in first + 1..min(first + most_groups, run.size) + 1 {
        if end < run.size and not may_open[end] and not usual.has(run[end].start) { continue }
        number = numbers.read_at(words[..run[end - 1].end], piece.start, rules) else break
        if piece.start + number.size < run[end - 1].end { break }
        spans.push(Span { value: number.value, end: offset + end })
      }

      whole = usual.get(piece.start).map(number => {
        Span {
          value: number.value,
          end: offset + run.partition_point(each => each.start < number.end),
        }
      })

      if whole is some(span) { spans.push_unique(span) }
      all.push(Piece {
        value: piece.value,
        start: piece.start,
        run_size: run.size,
        spans,
        usual: whole,
      })
    }
  }

  all
}

// Makes a single space between digits and each of these tokens too wide to lie inside a number.
pub fn widen(words: [Token], starts: [Size]) -> List<Token> {
  claim tokens.unmarked(result) == tokens.unmarked(words)

  var widened = copy words
  for start in starts {
    if words[start].gap == :space and words.get(start - 1)?.kind == :digits {
      widened[start].gap = :wide
    }
  }

  widened
}

// For each of two versions, the tokens at which its numbers begin.
pub data Cuts { ours: List<Size>, theirs: List<Size> }

// A place among our pieces, and one among theirs.
type Places = (Size, Size)

// Whether both can go from one place to the next by reading the same number.
spec fn is_shared(ours: [Piece], theirs: [Piece], from: Places, to: Places) -> Bool {
  from.0 < ours.size and from.1 < theirs.size and any our in ours[from.0].spans {
    any their in theirs[from.1].spans {
      our.value == their.value and to.0 == our.end and to.1 == their.end
    }
  }
}

// Whether `way` reads what lies between two places as the same numbers in the same order.
spec fn is_agreement(
  ours: [Piece],
  theirs: [Piece],
  way: [Places],
  start: Places,
  end: Places,
) -> Bool {
  way.size > 0 and way[0] == start and way[way.size - 1] == end and every at in 0..way.size - 1 {
    way[at].0 < end.0 and way[at].1 < end.1 and is_shared(ours, theirs, way[at], way[at + 1])
  }
}

// Whether every place that can come after `from` has been found.
spec fn is_explored(
  ours: [Piece],
  theirs: [Piece],
  from: Places,
  end: Places,
  before: Map<Places, Places>,
) -> Bool {
  from.0 >= end.0 or from.1 >= end.1 or every to: Places {
    if is_shared(ours, theirs, from, to) { before.has(to) }
  }
}

// The places that can come after `from`.
fn next_places(ours: [Piece], theirs: [Piece], from: Places) -> List<Places> {
  claim every to: Places {
    if is_shared(ours, theirs, from, to) { result.has(to) }
  }

  ours[from.0].spans.flat_map(our => {
    theirs[from.1].spans
      .filter(their => their.value == our.value)
      .map(their => (our.end, their.end))
  })
}

// All the places up to which the two can agree, each with the one that comes before it.
fn explore(ours: [Piece], theirs: [Piece], start: Places, end: Places) -> Map<Places, Places> {
  claim every at: Places {
    if at == start or result.has(at) { is_explored(ours, theirs, at, end, result) }
  }

  var before = Map<Places, Places>(), pending: List<Places> = [start]
  while pending.size > 0 {
    invariant every each: Places {
      if each == start or before.has(each) {
        pending.has(each) or is_explored(ours, theirs, each, end, before)
      }
    }

    at = pending.remove(pending.size - 1)
    if at.0 >= end.0 or at.1 >= end.1 { continue }
    nexts = next_places(ours, theirs, at)
    for done, next in nexts {
      invariant every each in nexts[..done] { before.has(each) }
      invariant every each: Places {
        if each != at and (each == start or before.has(each)) {
          pending.has(each) or is_explored(ours, theirs, each, end, before)
        }
      }

      if before.has(next) { continue }
      before[next] = at
      pending.push(next)
    }
  }

  before
}

proof fn explored_all_along(
  ours: [Piece],
  theirs: [Piece],
  way: [Places],
  start: Places,
  end: Places,
  before: Map<Places, Places>,
  step: Int,
) {
  require is_agreement(ours, theirs, way, start, end), 0 <= step < way.size
  require every at: Places {
    if at == start or before.has(at) { is_explored(ours, theirs, at, end, before) }
  }

  claim way[step] == start or before.has(way[step])

  if step > 0 {
    explored_all_along(ours, theirs, way, start, end, before, step - 1)
  }
}

// Finds a way to read what lies between two places as the same numbers in the same order.
fn cut_between(ours: [Piece], theirs: [Piece], start: Places, end: Places) -> Cuts? {
  claim every way: List<Places> {
    if is_agreement(ours, theirs, way, start, end) { result is not none }
  }

  before = explore(ours, theirs, start, end)
  prove every way: List<Places> {
    if is_agreement(ours, theirs, way, start, end) { end == start or before.has(end) }
  } by {
    explored_all_along(ours, theirs, way, start, end, before, way.size - 1)
  }

  if end != start and not before.has(end) { return none }
  var cuts = Cuts { ours: [], theirs: [] }, at = end
  while at != start {
    at = before.get(at) else panic("each place leads back to the start")
    cuts.ours.push(ours[at.0].start)
    cuts.theirs.push(theirs[at.1].start)
  }

  cuts
}

// Finds a way to read both versions as the same numbers in the same order, if there is one.
pub fn cut_in_order(ours: [Piece], theirs: [Piece]) -> Cuts? {
  claim every way: List<Places> {
    if is_agreement(ours, theirs, way, (0, 0), (ours.size, theirs.size)) { result is not none }
  }

  cut_between(ours, theirs, (0, 0), (ours.size, theirs.size))
}

// The first piece of each run that could be cut, by the run's digits other than 0.
fn runs_by_digits(pieces: [Piece]) -> Map<List<u8>, List<Size>> {
  var runs = Map<List<u8>, List<Size>>(), first: Size = 0
  while pieces.get(first) is some(piece) {
    run = pieces[first..first + piece.run_size]
    digits = run.flat_map(each => each.value.bytes.filter(byte => byte is '1'..='9'))
    if run.size > 1 { runs.get_or_insert(digits, []).push(first) }
    first += run.size
  }

  runs
}

// Does the same for each of our runs and one of theirs, wherever a clause has moved it to.
pub fn cut_like_runs(ours: [Piece], theirs: [Piece]) -> Cuts {
  var all = Cuts { ours: [], theirs: [] }, their_runs = runs_by_digits(theirs)
  for digits, firsts in runs_by_digits(ours) {
    edit unused = their_runs.get(digits) else continue
    for our in firsts {
      for index, their in copy unused {
        end = (our + ours[our].run_size, their + theirs[their].run_size)
        cuts = cut_between(ours, theirs, (our, their), end) else continue
        all.ours.extend(cuts.ours)
        all.theirs.extend(cuts.theirs)
        _ = unused.remove(index)
        break
      }
    }
  }

  all
}

// The values of the numbers that are read if there's nothing else to go by.
pub fn values(words: [Token], rules: Conventions) -> List<Text> {
  spelled = words
    .filter(word => word.numeral is not none and not numerals.is_doubtful(word))
    .map(word => word.text)
  numbers_in(words, rules).map(number => number.value) + spelled
}

// The cost of leaving a span with no counterpart, or none if that cut is too unlikely. So a slip
// such as "1 500 000" for "500,000" is still quoted whole, and not as a stray 1.
fn cost_of_leaving(pieces: [Piece], from: Size, span: Span) -> Int? {
  piece = pieces[from]
  size = span.end - from
  is_likely = piece.usual == span or piece.run_size > 4 or (piece.run_size == 4 and size == 2)
  if is_likely { 2 * size + 1 } else { none }
}

// A span that the search may take next, after `depth` others. `cost` includes theirs and its own.
type Step { from: Size, span: Span, is_matched: Bool, cost: Int, depth: Size }

// The steps from a piece, given how many of each value the other version has to spare.
fn steps_from(
  pieces: [Piece],
  from: Size,
  spare: Map<Text, Int>,
  cost: Int,
  depth: Size,
) -> List<Step> {
  pieces[from].spans.filter_map(span => {
    if pieces[from].run_size == 1 { return Step { from, span, is_matched: false, cost, depth } }
    is_matched = (spare.get(span.value) else 0) > 0
    own_cost = if is_matched { 0 } else { try cost_of_leaving(pieces, from, span) }
    Step { from, span, is_matched, cost: cost + own_cost, depth }
  })
}

// For each piece, the least that the rest could cost if no spare value ever ran out.
fn least_costs(pieces: [Piece], spare: Map<Text, Int>) -> List<Int?> {
  var least = List<Int?>.filled(pieces.size + 1, some(0))
  for from in reverse 0..pieces.size {
    least[from] = steps_from(pieces, from, spare, 0, 0)
      .filter_map(step => step.cost + (try least[step.span.end]))
      .min()
  }

  least
}

// The search can take exponential time, so after this many extra steps it keeps the best so far.
const most_extra_steps = 100_000

// Cuts our runs so that as much as possible is among `theirs`, in any order. Their numbers stay
// whole, since cutting both sides would make "12 500, 13 600" agree with "12 600, 13 500".
pub fn cut_to_match(ours: [Piece], theirs: [Text]) -> List<Size> {
  if ours.all(piece => piece.run_size == 1) { return [] }
  var spare = Map<Text, Int>()
  for value in theirs { spare.increment(value) }
  for piece in ours {
    if piece.run_size == 1 { spare.get_or_insert(piece.value, 0) -= 1 }
  }

  least = least_costs(ours, spare)
  var best = List<Size>(), lowest = Int.max_value()
  var path = List<Step>(), pending = most_promising_last(steps_from(ours, 0, spare, 0, 0), least)
  for _ in 0..ours.size + most_extra_steps {
    (bound, step) = pending.pop() else break
    if bound >= lowest { continue }
    for undone in path.split_off(step.depth) {
      if undone.is_matched { spare.increment(undone.span.value) }
    }

    if step.is_matched { spare.get_or_insert(step.span.value, 0) -= 1 }
    path.push(step)
    if step.span.end == ours.size {
      (best, lowest) = (path.map(taken => ours[taken.from].start), step.cost)
    } else {
      pending.append(
        most_promising_last(steps_from(ours, step.span.end, spare, step.cost, path.size), least)
      )
    }
  }

  best
}

// Each step that can lead to the end, with the least that it could cost. The longer wins a tie.
fn most_promising_last(steps: [Step], least: [Int?]) -> List<(Int, Step)> {
  steps
    .filter_map(step => (step.cost + (try least[step.span.end]), copy step))
    .sorted_by(each => (-each.0, each.1.span.end))
}
