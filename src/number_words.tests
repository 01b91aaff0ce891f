import ./helpers { complaint, few_words, few_words_file }

test "the object and each of its parts are optional" {
  expect few_words("es").number_words is none
  expect few_words("zh").number_words is not none
  expect complaint(few_words_file, `"doubtful": ["一"]`, "") == "none"
  expect complaint(few_words_file, "units_first", "unitsfirst").contains("unitsfirst")
}

test "a word may be both an ordinal and a fraction" {
  expect few_words("en").number_words?.words.find(tokens.split("Fifth"))?.value
    == Word { whole: "5", fraction: Fraction { numerator: 1, denominator: 5 }, is_ordinal: true }
}

test "a malformed fraction is refused and quoted" {
  bad = each("", "1", "1/", "/2", "1/0", "0/2", "1/2/3", "-1/2", "+1/2", "1.5/2", "1 / 2", "½")
  expect complaint(few_words_file, `"half": "1/2"`, `"half": "` + bad + `"`)
    == `en: "half" is "` + bad + `", which isn't a fraction such as "1/3"`
}

test "a word with two values is refused and quoted" {
  expect complaint(few_words_file, `"vingtième": 20`, `"douze": 20`) == `fr: "douze" has two values`
  expect complaint(few_words_file, `"douze": 12`, `"Douze": 20, "douze": 12`)
    == `fr: "douze" has two values`
  expect complaint(few_words_file, `"deuxième": 2`, `"deuxième": 20, "deuxième": 2`)
    == `"fr.number_words.ordinals.deuxième" appears twice`
  expect complaint(few_words_file, `"douze": 12`, `"millions": 6`)
    == `fr: "millions" has two values`
  expect complaint(few_words_file, `"quart": "1/4"`, `"Tiers": "1/4"`)
    == `fr: "Tiers" has two values`
  expect complaint(few_words_file, `"vingtième": 20`, `"douze": 12`) == "none"
}

expect complaint(few_words_file, `"douze": 12`, each(`"douze": -12`, `"douze": 1.2`))
  .contains("douze")

expect complaint(few_words_file, `"douze": 12`, `" ": 12`) == "fr: a word is blank"
