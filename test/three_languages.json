{
  "en": {
    "decimal": ".",
    "grouping": [","],
    "months": [
      ["January"], ["February"], ["March"], ["April"], ["May"], ["June"],
      ["July"], ["August"], ["September"], ["October"], ["November"], ["December"]
    ],
    "references": {"article": ["article"]}
  },
  "fr": {
    "decimal": ",",
    "grouping": [" "],
    "months": [
      ["janvier"], ["février"], ["mars"], ["avril"], ["mai"], ["juin"],
      ["juillet"], ["août"], ["septembre"], ["octobre"], ["novembre"], ["décembre"]
    ],
    "references": {"article": ["article"]}
  },
  "de": {
    "decimal": ",",
    "grouping": ["."],
    "months": [
      ["Januar"], ["Februar"], ["März"], ["April"], ["Mai"], ["Juni"],
      ["Juli"], ["August"], ["September"], ["Oktober"], ["November"], ["Dezember"]
    ],
    "references": {"article": ["Artikel"]}
  }
}
