// Where spaces group digits, "120 500 250 750" may be one number or several. This module finds the
// spaces that lie between numbers, by the numbers that another version has.
import ./conventions { Conventions }
import ./numbers
import ./tokens { Token }

// One way to read the pieces from some piece up to `end`, as one number.
pub data Span { value: Text, end: Size }

// Digits that no space divides. `start` is a token's index. A `run` is a row of pieces with single
// spaces between, and the `usual` span is the one that's read if there's nothing else to go by.
pub data Piece { start: Size, run_size: Size, spans: List<Span>, usual: Span? }

// No amount has more groups than this, and a long column of figures would be slow to join at each.
const most_groups = 12

type Extent { start: Size, end: Size, value: Text }

fn numbers_in(words: [Token], rules: Conventions) -> List<Extent> {
  var all = List<Extent>(), at: Size = 0
  while at < words.size {
    if numbers.read_at(words, at, rules) is some(number) {
      all.push(Extent { start: at, end: at + number.size, value: number.value })
      at += number.size
    } else {
      at += 1
    }
  }

  all
}

fn runs_in(words: [Token], rules: Conventions) -> List<List<Extent>> {
  var runs = List<List<Extent>>()
  for piece in numbers_in(widen(words, List.filled_by(words.size, at => at)), rules) {
    first = words[piece.start]
    is_next =
      first.kind == :digits and first.gap == :space and runs.last()?.last()?.end == piece.start
    if not is_next { runs.push([]) }
    runs[runs.size - 1].push(piece)
  }

  runs
}

// For each piece of a run, whether a number may begin there. None begins with a group such as 000,
// or after a no-break space in a run that has plain spaces too.
fn openings(run: [Extent], text: Str, words: [Token]) -> List<Bool> {
  spaces = run[1..].map(piece => text[words[piece.start - 1].end..words[piece.start].start])
  has_plain_space = spaces.has(" ")
  List.filled_by(run.size, at => {
    if at == 0 { return true }
    digits = words[run[at].start].text
    is_bound = has_plain_space and spaces[at - 1] is "\u{a0}" | "\u{2007}" | "\u{202f}"
    not is_bound and (digits.size == 1 or not digits.starts_with("0"))
  })
}

// Every way to read the numbers in `words`, which are the tokens of `text`.
pub fn pieces(text: Str, words: [Token], rules: Conventions) -> List<Piece> {
  usual = Map.of(numbers_in(words, rules), number => (number.start, number))
  var all = List<Piece>()
  for run in runs_in(words, rules) {
    offset = all.size
    may_open = openings(run, text, words)
    for first, piece in run {
      var spans = List<Span>()
      for end in first + 1..min(first + most_groups, run.size) + 1 {
        if end < run.size and not may_open[end] and not usual.has(run[end].start) { continue }
        number = numbers.read_at(words[..run[end - 1].end], piece.start, rules) else break
        if piece.start + number.size < run[end - 1].end { break }
        spans.push(Span { value: number.value, end: offset + end })
      }

      whole = usual.get(piece.start).map(number => {
        Span {
          value: number.value,
          end: offset + run.partition_point(each => each.start < number.end),
        }
      })

      if whole is some(span) { spans.push_unique(span) }
      all.push(Piece { start: piece.start, run_size: run.size, spans, usual: whole })
    }
  }

  all
}

// Makes the single space before each of these tokens too wide to lie inside a number.
pub fn widen(words: [Token], starts: [Size]) -> List<Token> {
  var widened = copy words
  for start in starts {
    if widened[start].gap == :space { widened[start].gap = :wide }
  }

  widened
}

// For each of two versions, the tokens at which its numbers begin.
pub data Cuts { ours: List<Size>, theirs: List<Size> }

// Finds a way to read both versions as the same numbers in the same order, if there is one.
pub fn cut_in_order(ours: [Piece], theirs: [Piece]) -> Cuts? {
  // Each pair of places up to which the two can agree, with the pair that comes before it.
  var before = Map<(Size, Size), (Size, Size)>(), pending: List<(Size, Size)> = [(0, 0)]
  while pending.pop() is some(at) {
    if at.0 == ours.size or at.1 == theirs.size { continue }
    for our in ours[at.0].spans {
      for their in theirs[at.1].spans {
        next = (our.end, their.end)
        if our.value != their.value or before.has(next) { continue }
        before[next] = at
        pending.push(next)
      }
    }
  }

  var cuts = Cuts { ours: [], theirs: [] }, at: (Size, Size) = (ours.size, theirs.size)
  while at != (0, 0) {
    at = try before.get(at)
    cuts.ours.push(ours[at.0].start)
    cuts.theirs.push(theirs[at.1].start)
  }

  cuts
}
