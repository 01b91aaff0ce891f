// Builds text in a way that lets a claim say what's in it.

// Whether `part` is somewhere in `text`.
pub spec fn shows(text: [u8], part: [u8]) -> Bool {
  opaque

  claim if result { part.size <= text.size }

  any at in 0..text.size + 1 { appears_at(text, part, at) }
}

pub proof fn joining_keeps(start: [u8], end: [u8], part: [u8]) {
  about shows(start + end, part)
  claim if shows(start, part) or shows(end, part) { shows(start + end, part) }

  prove every at in 0..end.size + 1 {
    if appears_at(end, part, at) { appears_at(start + end, part, start.size + at) }
  }
}

pub fn append(edit text: Text, more: Str) {
  claim text == old text + more and shows(text, more)

  text.add(more)
}

// The items, with commas between.
pub fn listed(items: [Text]) -> Text {
  claim every item in items { shows(result, item) }

  var text = ""
  for done, item in items {
    if done > 0 { append(edit text, ", ") }
    append(edit text, item)
  }

  text
}
