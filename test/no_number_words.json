{
  "en": {
    "decimal": ".",
    "grouping": [","],
    "months": [
      ["January"], ["February"], ["March"], ["April"], ["May"], ["June"],
      ["July"], ["August"], ["September"], ["October"], ["November"], ["December"]
    ],
    "references": {
      "article": ["article", "articles"], "paragraph": ["paragraph", "paragraphs"],
      "item": ["subparagraph"], "part": ["part"]
    },
    "list_words": ["and"],
    "range_words": ["to"]
  },
  "fr": {
    "decimal": ",",
    "grouping": [" ", "."],
    "months": [
      ["janvier"], ["février"], ["mars"], ["avril"], ["mai"], ["juin"],
      ["juillet"], ["août"], ["septembre"], ["octobre"], ["novembre"], ["décembre"]
    ],
    "references": {
      "article": ["article", "articles"], "paragraph": ["paragraphe"],
      "item": ["alinéa"], "part": ["partie"]
    },
    "list_words": ["et"],
    "range_words": ["à", "au"]
  },
  "es": {
    "decimal": ",",
    "grouping": [".", " "],
    "months": [
      ["enero"], ["febrero"], ["marzo"], ["abril"], ["mayo"], ["junio"],
      ["julio"], ["agosto"], ["septiembre"], ["octubre"], ["noviembre"], ["diciembre"]
    ],
    "references": {
      "article": ["artículo", "artículos"], "paragraph": ["párrafo"],
      "item": ["apartado"], "part": ["parte"]
    },
    "list_words": ["y"],
    "range_words": ["a"]
  },
  "de": {
    "decimal": ",",
    "grouping": [".", " "],
    "months": [
      ["Januar"], ["Februar"], ["März"], ["April"], ["Mai"], ["Juni"],
      ["Juli"], ["August"], ["September"], ["Oktober"], ["November"], ["Dezember"]
    ],
    "references": {
      "article": ["Artikel"], "paragraph": ["Absatz"],
      "item": ["Buchstabe"], "part": ["Teil"]
    },
    "list_words": ["und"],
    "range_words": ["bis"]
  },
  "zh": {
    "decimal": ".",
    "grouping": [","],
    "months": [
      ["1月"], ["2月"], ["3月"], ["4月"], ["5月"], ["6月"],
      ["7月"], ["8月"], ["9月"], ["10月"], ["11月"], ["12月"]
    ],
    "multipliers": {"万": 4},
    "references": {"article": ["条"]}
  },
  "ru": {
    "decimal": ",",
    "grouping": [" "],
    "months": [
      ["января"], ["февраля"], ["марта"], ["апреля"], ["мая"], ["июня"],
      ["июля"], ["августа"], ["сентября"], ["октября"], ["ноября"], ["декабря"]
    ],
    "references": {"article": ["статья"], "item": ["подпункт"]},
    "alphabet": "абвгдежзик"
  },
  "hu": {
    "decimal": ",",
    "grouping": [" "],
    "months": [
      ["január"], ["február"], ["március"], ["április"], ["május"], ["június"],
      ["július"], ["augusztus"], ["szeptember"], ["október"], ["november"], ["december"]
    ],
    "references": {"article": ["cikk"]},
    "number_first": true
  }
}
