import random
import ./helpers { language }

fn pieces_of(code: Str, text: Str) -> List<Piece> {
  pieces(text, tokens.split(text), language(code))
}

// The numbers that could begin at each piece.
fn choices(text: Str) -> Text {
  pieces_of("fr", text).map(piece => piece.spans.map(span => span.value).join(" ")).join(" | ")
}

fn numbers_after(code: Str, text: Str, starts: [Size]) -> Text {
  numbers_in(widen(tokens.split(text), starts), language(code)).map(each => each.value).join(" ")
}

// The numbers of an English and a French text, once they're cut to agree in order.
fn in_order(english: Str, french: Str) -> Text? {
  cuts = try cut_in_order(pieces_of("en", english), pieces_of("fr", french))
  expect numbers_after("en", english, cuts.ours) == numbers_after("fr", french, cuts.theirs)
  numbers_after("fr", french, cuts.theirs)
}

test choices {
  "-1 500 200 et 7"  => "-1 -1500 -1500200 | 500 500200 | 200 | 7"
  "1 000 2 millions" => "1000 | 0 | 2000000"
  "0,125 1 500"      => "0.125 0.1251 | 1 1500 | 500"
  "1\u{202f}500 200" => "1500 1500200 | 500 500200 | 200"
}

test in_order {
  "120,500 250,750 310,250", "120 500 250 750 310 250" => "120500 250750 310250"
  "1,000 200 000 300 000", "1 000 200 000 300.000"     => "1000 200000 300000"
  "5, 100 200 300", "5 100 200, 300"                   => "5 100200 300"
  "0.125 1,500", "0,125 1 500"                         => "0.125 1500"
  "12 500, 13 600", "12 600, 13 500"                   => none
  "1,000", "1 000 000"                                 => none
}

// With so few groups, a wrong cut often gives a number that the other version has.
type Group = Int where 1 <= it <= 3
type Number = List<Group> where 1 <= it.size <= 3
type Numbers = List<Number> where it.size <= 8

test "a run is cut into the other version's numbers, in any order" (all: Numbers, seed: u32) {
  groups = all.map(number => number.map(group => "{group}00"))
  french = groups.map(number => number.join(" ")).join(" ")
  var theirs = groups.map(number => number.join("")), rng = random.new(seed)
  rng.shuffle(edit theirs)
  found = numbers_after("fr", french, cut_to_match(pieces_of("fr", french), theirs))
  expect found.words().map(word => "{word}").sorted() == theirs.sorted()
}
