import server/scenarios
import ./article_keys
import ./conventions
import ./helpers { agree, few_words, few_words_file, left_over, no_words_file }
import ./main { expect_findings }

fn agrees(english: Str, chinese: Str) -> Bool {
  agree(english, few_words("en"), chinese, few_words("zh"))
}

// As Chinese writes a number below 10,000, with 零 for the places that it skips.
fn numeral(number: Int) -> Text {
  var text = "", has_skipped = false
  for (place, name) in [(1000, "千"), (100, "百"), (10, "十"), (1, "")] {
    digit = number / place % 10
    if digit > 0 {
      text.add(
        "{if has_skipped { "零" } else { "" }}{"零一二三四五六七八九".char_list()[digit]}{name}"
      )
    }

    has_skipped = digit == 0 and not text.is_empty()
  }

  if 10 <= number < 20 { text.trim_prefix("一") } else { text }
}

test "every numeral below 10,000 has its value, alone and in tens of thousands" {
  compounds = conventions.parse(few_words_file.replace(`"万": 4`, `"百万": 6, "千万": 7`))["zh"]
  known = each(few_words("zh"), compounds).number_words else panic("Chinese has the object")
  for number in 1..10_000 {
    for (ending, value) in [
      ("", number),
      ("万", number * 10_000),
      ("亿零五", number * 100_000_000 + 5),
    ] {
      text = numeral(number) + ending
      expect (text, spelled.read(tokens.split(text), known.value)?.value.value) == (text, "{value}")
    }
  }
}

test "every numeral below 1,000 has its value as a position, which needs no number words" {
  for number in 1..1000 {
    written = tokens.split(numeral(number))
    expect read_position(written) == Found { value: number, size: written.size }
  }
}

test "Chinese numerals agree with their digits" {
  (english, chinese) = each(
    ("180 days", "一百八十天"),
    ("2 terms of 5 years", "两届，每届五年"),
    ("2/3", "三分之二"),
    ("5%", "百分之五"),
    ("1%", "百分之一"),
    ("100%", "百分之百"),
    ("2.5%", "百分之二点五"),
    ("2.5%", "百分之2.5"),
    ("150 million", "一点五亿"),
    ("120 million", "一亿二千万"),
    ("in 1969", "一九六九年"),
    ("in 2005", "二〇〇五年"),
    ("3 or 4 days", "三四天"),
    ("20 or 30", "二十三十"),
    ("5 kg", "5千克"),
    ("the 90th day", "第九十天"),
    ("one fifth member", "第五名成员"),
    ("article 1000", "第一千条"),
  )
  expect agrees(english, chinese)
}

test "they're quoted and doubted as other words are" {
  expect left_over("3/4", few_words("en"), "三分之二", few_words("zh"))
    == `"3/4" / "三分之二" [2/3]`
  expect left_over("", few_words("en"), "十分之一", few_words("zh")) == ` / "十分之一" [1/10]`
  expect agrees("a general and uniform decision", "一项一般的统一决定")
  expect not agrees(each("1 decision", "11 decisions"), "一项决定")
  expect not agrees("article 1", "本条一般适用")
}

test "they make dates, even if the months are listed in digits alone" {
  digits_only = conventions.parse(few_words_file.replace(`, "五月"`, ""))["zh"]
  rules = each(few_words("zh"), digits_only)
  (english, chinese) = each(
    ("23 May 1969", "一九六九年五月二十三日"),
    ("1 to 12 May 1969", "1969年五月一日至十二日"),
    ("1 May of the next year", "下一年5月1日"),
    ("by a year, until 3 May 1995", "延长一年至1995年5月3日"),
    ("generally in May", "五月一般"),
  )
  expect agree(english, few_words("en"), chinese, rules)
}

test "a label may have any numeral" {
  expect article_keys.keys_of(["第一千零五条 一般义务"], few_words("zh"))
    == [:known([:number(1005)])]
}

test "labels and references have Chinese numerals even with no number words" with scenarios {
  versions = [
    (
      "en.tsv",
      """
        Article CXII|(a)|keep a register;
        Article CXII|(b)|inspect vessels;
        Article CXII|(c)|apply article 23.
        """,
    ),
    (
      "ru.tsv",
      """
        Статья 112|а)|вести реестр;
        Статья 112|в)|действует статья 23.
        """,
    ),
    (
      "zh.tsv",
      """
        第一百一十二条|（一）|设立登记册；
        第一百一十二条|（二）|检查船舶；
        第一百一十二条|（三）|适用第二十四条。
        """,
    ),
  ]
  expect_findings(no_words_file, versions, """
    row 2: missing from ru
      en Article CXII, (b) (line 2): "inspect vessels;"
    row 3: cross-references differ
      en Article CXII, (c) (line 3): "article 23"
      zh 第一百一十二条, （三） (line 3): "第二十四条" [article 24]

    """)
}
