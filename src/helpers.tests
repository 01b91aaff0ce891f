import ./conventions { Conventions }

pub const example_conventions: [u8] = embed "../example/conventions.json"

pub fn language(code: Str) -> Conventions {
  conventions.parse(example_conventions).get(code) else panic("the example has no such language")
}
