{
  "en": {
    "decimal": ".",
    "grouping": [","],
    "months": [
      ["January"], ["February"], ["March"], ["April"], ["May"], ["June"], ["July"], ["August"],
      ["September"], ["October"], ["November"], ["December"]
    ],
    "multipliers": {"thousand": 3, "million": 6},
    "date_words": ["day", "of"],
    "references": {"article": ["article"], "paragraph": ["paragraph"], "part": ["part"]},
    "list_words": ["and", "or"],
    "range_words": ["to"],
    "number_words": {
      "cardinals": {
        "one": 1, "two": 2, "three": 3, "four": 4, "five": 5, "six": 6, "seven": 7, "eight": 8,
        "nine": 9, "ten": 10, "eleven": 11, "twelve": 12, "thirteen": 13, "twenty": 20,
        "thirty": 30, "forty": 40, "fifty": 50, "sixty": 60, "seventy": 70, "eighty": 80,
        "ninety": 90, "hundred": 100
      },
      "ordinals": {
        "first": 1, "second": 2, "third": 3, "fourth": 4, "fifth": 5, "tenth": 10, "twentieth": 20,
        "thirtieth": 30, "ninetieth": 90
      },
      "fractions": {
        "half": "1/2", "third": "1/3", "thirds": "1/3", "fourth": "1/4", "fourths": "1/4",
        "fifth": "1/5"
      },
      "joiners": ["and"],
      "doubtful": ["one", "first", "second", "third"]
    }
  },
  "fr": {
    "decimal": ",",
    "grouping": [" "],
    "months": [
      ["janvier"], ["février"], ["mars"], ["avril"], ["mai"], ["juin"], ["juillet"], ["août"],
      ["septembre"], ["octobre"], ["novembre"], ["décembre"]
    ],
    "multipliers": {"millions": 6},
    "references": {
      "article": ["article"],
      "paragraph": ["paragraphe"],
      "item": ["alinéa"],
      "part": ["partie"]
    },
    "list_words": ["et", "ou"],
    "range_words": ["à", "au"],
    "number_words": {
      "cardinals": {
        "un": 1, "deux": 2, "trois": 3, "quatre": 4, "cinq": 5, "six": 6, "sept": 7, "huit": 8,
        "neuf": 9, "dix": 10, "onze": 11, "douze": 12, "treize": 13, "une": 1, "vingt": 20,
        "trente": 30, "quarante": 40, "cinquante": 50, "soixante": 60, "soixante-dix": 70,
        "quatre-vingts": 80, "quatre-vingt-dix": 90, "cent": 100, "mil": 1000
      },
      "ordinals": {
        "premier": 1, "deuxième": 2, "troisième": 3, "quatrième": 4, "cinquième": 5,
        "vingtième": 20, "trentième": 30, "quatre-vingt-dixième": 90
      },
      "fractions": {
        "moitié": "1/2", "tiers": "1/3", "quart": "1/4", "quarts": "1/4", "cinquième": "1/5"
      },
      "joiners": ["et"],
      "doubtful": ["un", "une", "premier", "tiers", "un tiers", "les deux", "pour cent"]
    }
  },
  "zh": {
    "decimal": ".",
    "grouping": [","],
    "months": [
      ["1月", "一月"], ["2月", "二月"], ["3月", "三月"], ["4月", "四月"], ["5月", "五月"], ["6月", "六月"],
      ["7月", "七月"], ["8月", "八月"], ["9月", "九月"], ["10月", "十月"], ["11月", "十一月"], ["12月", "十二月"]
    ],
    "multipliers": {"万": 4},
    "date_words": ["年", "日"],
    "references": {"article": ["条"]},
    "range_words": ["至"],
    "number_words": {"doubtful": ["一"]}
  },
  "es": {
    "decimal": ",",
    "grouping": ["."],
    "months": [
      ["enero"], ["febrero"], ["marzo"], ["abril"], ["mayo"], ["junio"], ["julio"], ["agosto"],
      ["septiembre"], ["octubre"], ["noviembre"], ["diciembre"]
    ],
    "references": {"article": ["artículo"]}
  },
  "de": {
    "decimal": ",",
    "grouping": ["."],
    "months": [
      ["Januar"], ["Februar"], ["März"], ["April"], ["Mai"], ["Juni"], ["Juli"], ["August"],
      ["September"], ["Oktober"], ["November"], ["Dezember"]
    ],
    "references": {"article": ["Artikel"]},
    "number_words": {
      "cardinals": {
        "fünf": 5, "acht": 8, "zehn": 10, "achtzehn": 18, "zwanzig": 20, "achtzig": 80,
        "hundert": 100
      },
      "joiners": ["und"],
      "units_first": true
    }
  }
}
