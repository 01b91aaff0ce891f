// Reads what leads from one entry of a list or a range to the next.
import ./conventions { Conventions }
import ./tokens { Found, Token }

pub type Kind = comma | dash | list_word | range_word

// `has_comma` is true of ", and" as well as of a comma by itself.
pub data Joiner { kind: Kind, has_comma: Bool }

pub fn Joiner.is_range(self) -> Bool { @kind is :dash | :range_word }

pub fn read(tokens: [Token], rules: Conventions) -> Found<Joiner>? {
  first = try tokens.first()
  has_comma = first.text == ","
  start = if first.is_one_of([",", "-", "–", "—"]) { 1 } else { 0 }
  if rules.list_words.find(tokens[start..]) is some(word) {
    is_range = rules.range_words.find(tokens[start..])?.size == word.size
    kind: Kind = if is_range { :range_word } else { :list_word }
    return Found { value: Joiner { kind, has_comma }, size: start + word.size }
  }

  if start == 0 { return none }
  Found { value: Joiner { kind: if has_comma { :comma } else { :dash }, has_comma }, size: 1 }
}

// Reads all of `tokens` as a joiner, which a short word may follow, as in "le 3 et le 4 mai" and
// "de l'article 5 à l'article 9".
pub fn read_whole(tokens: [Token], rules: Conventions) -> Joiner? {
  joiner = try read(tokens, rules)
  is_whole = match tokens[joiner.size..] {
    [] => true
    [word] => word.kind == :word and word.text.char_count() <= 3
    [word, mark] => word.kind == :word and mark.is_one_of(["'", "’"])
    else => false
  }

  if is_whole { joiner.value } else { none }
}
