import ./alignment { Version }
import ./conventions { Conventions }
import ./records

pub const example_conventions: [u8] = embed "../example/conventions.json"

pub fn language(code: Str) -> Conventions {
  conventions.parse(example_conventions).get(code) else panic("the example has no such language")
}

// A version from records that have bars for tabs.
pub fn version(code: Str, file: Str) -> Version {
  Version {
    language: code,
    rules: language(code),
    articles: records.parse(file.replace("|", "\t")),
  }
}
