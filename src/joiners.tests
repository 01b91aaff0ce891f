import ./helpers { language }

fn kind(code: Str, text: Str) -> Kind? { read(tokens.split(text), language(code))?.value.kind }

test kind {
  "en", ", 7"     => :comma
  "en", "–7"      => :dash
  "en", ", and 7" => :list_word
  "en", "to 7"    => :range_word
  "fr", "au 7"    => :range_word
  "en", "of 7"    => none
}

test "a word that's given for both lists and ranges marks a range" {
  supplied = helpers.example_conventions.replace(`["and", "or"]`, `["and", "or", "to"]`)
  expect supplied != helpers.example_conventions
  expect read(tokens.split("to 7"), conventions.parse(supplied)["en"])?.value.kind == :range_word
}

test "conventions need no range words" {
  supplied = helpers.example_conventions.replace("],\n    \"range_words\": [", ", ")
  expect read(tokens.split("to 7"), conventions.parse(supplied)["en"])?.value.kind == :list_word
}
