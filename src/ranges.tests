import ./helpers { agree, agrees_with_english, language }

// Five members of a series in a row, and how each language cites some of them.
table Series | english: Str      | french: Str     | members: Str {
  numbers    | "articles _"      | "articles _"    | "7 8 9 10 11"
  numerals   | "annexes _"       | "annexes _"     | "II III IV V VI"
  letters    | "subparagraphs _" | "alinéas _"     | "(g) (h) (i) (j) (k)"
  small      | "subparagraphs _" | "alinéas _"     | "(i) (ii) (iii) (iv) (v)"
  last       | "subparagraphs _" | "alinéas _"     | "(u) (v) (w) (x) (y)"
  lower      | "article 20_"     | "article 20_"   | "(1) (2) (3) (4) (5)"
  points     | "points _"        | "paragraphes _" | "1 2 3 4 5"
}

type Form = range | dash | ends | list

// Some wording, and each set of members that it may be read as citing.
type Cited { text: Text, meanings: List<List<Int>> }

fn all_cited(pattern: Str, members: [Str], to: Str, last_and: Str) -> List<Cited> {
  var all = List<Cited>()
  for last in 1..members.size {
    for first in 0..last {
      whole = List.filled_by(last - first + 1, at => first + at)
      ends: List<Int> = [first, last]
      (from, end) = (members[first], members[last])
      all.extend(Form.all.map(form => match form {
        :range => Cited { text: "{from} {to} {end}", meanings: [whole] }
        :dash => Cited { text: "{from}–{end}", meanings: [whole, ends] }
        :ends => Cited { text: "{from} {last_and} {end}", meanings: [ends] }
        :list => Cited {
          text: "{members[first..last].join(", ")} {last_and} {end}",
          meanings: [whole],
        }
      }))
    }
  }

  all.map(each => Cited { ..each, text: pattern.replace("_", each.text) })
}

test "ranges and lists agree just when they can cite the same members" {
  series = each(Series.all)
  members = series.members.words().list()
  (english, french) = (language("en"), language("fr"))
  others = all_cited(series.french, members, "à", "et")
  for ours in all_cited(series.english, members, "to", "and") {
    for theirs in others {
      is_same = ours.meanings.any(meaning => theirs.meanings.has(meaning))
      expect (
        ours.text,
        theirs.text,
        agree("{ours.text} apply", english, "{theirs.text} valent", french),
      ) == (ours.text, theirs.text, is_same)
    }
  }
}

test "a range is understood in each of the example's languages" {
  (code, text) = each(
    ("en", "articles 1 through 4"),
    ("en", "from article 1 to article 4"),
    ("fr", "articles premier à 4"),
    ("fr", "articles 1er, 2, 3 et 4"),
    ("fr", "de l'article premier à l'article 4"),
    ("fr", "articles 1-2 et 3-4"),
    ("es", "artículos 1 a 4"),
    ("es", "del artículo 1 al artículo 4"),
    ("de", "Artikel 1 bis 4"),
    ("ru", "статьи 1—4"),
    ("ru", "со статьи 1 по статью 4"),
    ("ar", "المواد ١ إلى 4"),
    ("ar", "المواد من 1 إلى 4"),
    ("zh", "第一条至第4条"),
    ("zh", "第1至第4条"),
  )
  expect agrees_with_english(each("articles 1 to 4", "articles 1, 2, 3 and 4"), code, text)
  expect not agrees_with_english("articles 1 to 4", code, text.replace("4", each("3", "5")))
}

test "a range of items agrees however they're lettered" {
  (code, text) = each(
    ("fr", "paragraphe 2 i) à iv)"),
    ("ru", "подпунктах а)–г) пункта 2"),
    ("ru", "подпункты «а» – «г» пункта 2"),
    ("ar", "الفقرات الفرعية (أ) إلى (د) من الفقرة 2"),
    ("zh", "第2款(a)至(d)项"),
    ("zh", "第2款(a)项至(d)项"),
  )
  expect agrees_with_english("paragraph 2(a) to (d)", code, text)
  expect not agrees_with_english("paragraph 2(a) to (e)", code, text)
}

test "a letter that's also a numeral is read as its range requires" {
  expect not agrees_with_english("points (a)-(v)", "fr", "points a)-e)")
  expect not agrees_with_english("points (i)-(k)", "fr", "points a)-k)")
  expect agrees_with_english("points (a) to (i)", "fr", "points 1 à 9")
  expect agrees_with_english("Annexes G to J", "fr", "annexes 7 à 10")
}

test "only the ends are compared if a range isn't a short rise on one level" {
  (from, to) = each(
    ("5 bis", "9"),
    ("5", "9a"),
    ("5(1)", "9"),
    ("5", "9(2)"),
    ("5.1", "9.1"),
    ("9", "5"),
    ("5", "106"),
    ("5", "9223372036854775807"),
  )
  expect agrees_with_english("articles {from} to {to}", "fr", "articles {from} et {to}")
  expect not agrees_with_english("articles {from} to {to}", "fr", "articles {from} à 8")
}

expect not agrees_with_english("articles 5 to 105", "fr", "articles 5 et 105")
expect agrees_with_english("articles 5 to 9(2)", "de", "Artikel 5 bis 9 Absatz 2")
expect agrees_with_english("articles 5 and 9", "zh", "第五条至第九条")

test "a range may end with an amount" {
  expect agrees_with_english("article 5 to 30 days", "fr", "à 30 jours le délai de l'article 5")
  expect agrees_with_english("article 5, 30 to 60 days", "fr", "article 5, de 30 à 60 jours")
  expect agrees_with_english("this article 5.0 to 7 tonnes", "fr", "présent article 5 à 7 tonnes")
  expect agrees_with_english(
    "article 5 to 30 days, unlike articles 5 to 7 and article 6 by 40 days",
    "fr",
    "article 5 de 30 jours, mais les articles 5 à 7 et l'article 6 à 40 jours",
  )
}

test "an amount doesn't stand in for an end or for what lies between" {
  (english, french) = each(
    ("articles 5 to 9", "articles 5 à 8 sous 9 jours"),
    ("articles 5 to 9", "articles 5, 6, 7 et 8 sous 9 jours"),
    ("articles 5-9", "articles 5 à 8 sous 9 jours"),
    ("articles 2 and 5 to 9", "articles 2 et 6 à 9 sous 5 jours"),
    ("articles 5 to 9 within 8 days", "articles 5 à 8 sous 9 jours"),
    ("articles 5 to 9 within 9 days", "articles 5 et 9 sous 9 jours"),
    ("articles 5 to 7", "articles 5 et 7 sous 6 jours"),
    ("article 5 to 30 days", "article 5 de 60 jours"),
    ("article 5 to 30 days, articles 28 to 30", "article 5 de 30 jours, articles 28 et 30"),
  )
  expect not agrees_with_english(english, "fr", french)
}
