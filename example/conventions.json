{
  "en": {
    "decimal": ".",
    "grouping": [",", " "],
    "months": [
      ["January", "Jan", "Jan."], ["February", "Feb", "Feb."], ["March", "Mar", "Mar."],
      ["April", "Apr", "Apr."], ["May"], ["June", "Jun", "Jun."],
      ["July", "Jul", "Jul."], ["August", "Aug", "Aug."], ["September", "Sept", "Sept.", "Sep"],
      ["October", "Oct", "Oct."], ["November", "Nov", "Nov."], ["December", "Dec", "Dec."]
    ],
    "multipliers": {"thousand": 3, "million": 6, "billion": 9, "thousand million": 9, "trillion": 12},
    "date_words": ["st", "nd", "rd", "th", "day", "of", "in the year"],
    "references": {
      "article": ["article", "articles", "art."],
      "paragraph": ["paragraph", "paragraphs", "para."],
      "item": ["subparagraph", "subparagraphs", "sub-paragraph", "sub-paragraphs", "point", "points"],
      "preamble": ["preamble"],
      "part": ["part", "parts"],
      "section": ["section", "sections"],
      "chapter": ["chapter", "chapters"],
      "annex": ["annex", "annexes"]
    },
    "headings": {
      "title": ["title"], "recitals": ["recitals"], "parties": ["parties"],
      "appendix": ["appendix"], "protocol": ["protocol"], "signatures": ["signatures"]
    },
    "label_numbers": ["one", "two", "three", "four", "five", "six", "seven", "eight", "nine", "ten", "eleven", "twelve"],
    "list_words": ["and", "or"],
    "range_words": ["to", "through", "until"],
    "number_words": {
      "cardinals": {
        "zero": 0, "one": 1, "two": 2, "both": 2, "twice": 2, "three": 3, "four": 4, "five": 5, "six": 6,
        "seven": 7, "eight": 8, "nine": 9, "ten": 10, "eleven": 11, "twelve": 12, "thirteen": 13,
        "fourteen": 14, "fifteen": 15, "sixteen": 16, "seventeen": 17, "eighteen": 18, "nineteen": 19,
        "twenty": 20, "thirty": 30, "forty": 40, "fifty": 50, "sixty": 60, "seventy": 70, "eighty": 80,
        "ninety": 90, "hundred": 100, "thousand": 1000, "million": 1000000, "billion": 1000000000
      },
      "ordinals": {
        "first": 1, "second": 2, "third": 3, "fourth": 4, "fifth": 5, "sixth": 6, "seventh": 7, "eighth": 8,
        "ninth": 9, "tenth": 10, "eleventh": 11, "twelfth": 12, "thirteenth": 13, "fourteenth": 14,
        "fifteenth": 15, "sixteenth": 16, "seventeenth": 17, "eighteenth": 18, "nineteenth": 19,
        "twentieth": 20, "thirtieth": 30, "fortieth": 40, "fiftieth": 50, "sixtieth": 60, "seventieth": 70,
        "eightieth": 80, "ninetieth": 90, "hundredth": 100
      },
      "fractions": {
        "half": "1/2", "third": "1/3", "thirds": "1/3", "fourth": "1/4", "fourths": "1/4", "quarter": "1/4",
        "quarters": "1/4", "fifth": "1/5", "fifths": "1/5", "sixth": "1/6", "sixths": "1/6",
        "seventh": "1/7", "sevenths": "1/7", "eighth": "1/8", "eighths": "1/8", "ninth": "1/9",
        "ninths": "1/9", "tenth": "1/10", "tenths": "1/10"
      },
      "joiners": ["and"],
      "doubtful": [
        "one", "both", "twice", "first", "second", "third", "quarter", "quarters", "half-year",
        "half-yearly", "per thousand"
      ]
    }
  },
  "fr": {
    "decimal": ",",
    "grouping": [" ", "."],
    "months": [
      ["janvier"], ["février"], ["mars"],
      ["avril"], ["mai"], ["juin"],
      ["juillet"], ["août"], ["septembre"],
      ["octobre"], ["novembre"], ["décembre"]
    ],
    "multipliers": {"million": 6, "millions": 6, "milliard": 9, "milliards": 9},
    "date_words": ["er", "jour de", "jour du mois de", "de l'an", "de l’an"],
    "references": {
      "article": ["article", "articles", "art."],
      "paragraph": ["paragraphe", "paragraphes"],
      "item": ["alinéa", "alinéas", "point", "points"],
      "preamble": ["préambule"],
      "part": ["partie", "parties"],
      "section": ["section", "sections"],
      "chapter": ["chapitre", "chapitres"],
      "annex": ["annexe", "annexes"]
    },
    "headings": {
      "title": ["titre"], "recitals": ["considérants"], "parties": ["partie", "parties"],
      "appendix": ["appendice"], "protocol": ["protocole"], "signatures": ["signatures"]
    },
    "label_numbers": ["un", "deux", "trois", "quatre", "cinq", "six", "sept", "huit", "neuf", "dix", "onze", "douze"],
    "list_words": ["et", "ou"],
    "range_words": ["à", "au", "jusqu'à", "jusqu’à", "jusqu'au", "jusqu’au"],
    "ordinals": {"premier": 1, "1er": 1},
    "number_words": {
      "cardinals": {
        "zéro": 0, "un": 1, "une": 1, "deux": 2, "trois": 3, "quatre": 4, "cinq": 5, "six": 6, "sept": 7,
        "huit": 8, "neuf": 9, "dix": 10, "onze": 11, "douze": 12, "treize": 13, "quatorze": 14, "quinze": 15,
        "seize": 16, "vingt": 20, "trente": 30, "quarante": 40, "cinquante": 50, "soixante": 60,
        "soixante-dix": 70, "septante": 70, "quatre-vingt": 80, "quatre-vingts": 80, "huitante": 80,
        "octante": 80, "quatre-vingt-dix": 90, "nonante": 90, "cent": 100, "cents": 100,
        "soixante et onze": 71, "soixante-et-onze": 71, "soixante-douze": 72, "soixante-treize": 73,
        "soixante-quatorze": 74, "soixante-quinze": 75, "soixante-seize": 76, "quatre-vingt-onze": 91,
        "quatre-vingt-douze": 92, "quatre-vingt-treize": 93, "quatre-vingt-quatorze": 94,
        "quatre-vingt-quinze": 95, "quatre-vingt-seize": 96, "mil": 1000, "mille": 1000
      },
      "ordinals": {
        "premier": 1, "première": 1, "premiers": 1, "premières": 1, "second": 2, "seconde": 2, "unième": 1,
        "deuxième": 2, "troisième": 3, "quatrième": 4, "cinquième": 5, "sixième": 6, "septième": 7,
        "huitième": 8, "neuvième": 9, "dixième": 10, "onzième": 11, "douzième": 12, "treizième": 13,
        "quatorzième": 14, "quinzième": 15, "seizième": 16, "vingtième": 20, "trentième": 30,
        "quarantième": 40, "cinquantième": 50, "soixantième": 60, "soixante-dixième": 70, "septantième": 70,
        "quatre-vingtième": 80, "huitantième": 80, "octantième": 80, "quatre-vingt-dixième": 90,
        "nonantième": 90, "centième": 100, "soixante et onzième": 71, "soixante-et-onzième": 71,
        "soixante-douzième": 72, "soixante-treizième": 73, "soixante-quatorzième": 74,
        "soixante-quinzième": 75, "soixante-seizième": 76, "quatre-vingt-onzième": 91,
        "quatre-vingt-douzième": 92, "quatre-vingt-treizième": 93, "quatre-vingt-quatorzième": 94,
        "quatre-vingt-quinzième": 95, "quatre-vingt-seizième": 96
      },
      "fractions": {
        "moitié": "1/2", "demi": "1/2", "demie": "1/2", "tiers": "1/3", "quart": "1/4", "quarts": "1/4",
        "cinquième": "1/5", "cinquièmes": "1/5", "sixième": "1/6", "sixièmes": "1/6", "septième": "1/7",
        "septièmes": "1/7", "huitième": "1/8", "huitièmes": "1/8", "neuvième": "1/9", "neuvièmes": "1/9",
        "dixième": "1/10", "dixièmes": "1/10"
      },
      "joiners": ["et"],
      "doubtful": [
        "un", "une", "premier", "première", "premiers", "premières", "second", "seconde", "tiers",
        "un tiers", "les deux", "des deux", "aux deux", "tous deux", "toutes deux", "pour cent",
        "pour mille", "cents", "mille marin", "un mille", "à neuf"
      ],
      "periods": ["jours", "journées", "semaines", "mois", "ans", "années"],
      "period_adjectives": [
        "premiers", "premières", "derniers", "dernières", "prochains", "prochaines", "précédents",
        "précédentes", "autres", "mêmes", "seuls", "seules", "nouveaux", "nouvelles"
      ]
    }
  },
  "es": {
    "decimal": ",",
    "grouping": [".", " "],
    "months": [
      ["enero"], ["febrero"], ["marzo"],
      ["abril"], ["mayo"], ["junio"],
      ["julio"], ["agosto"], ["septiembre", "setiembre"],
      ["octubre"], ["noviembre"], ["diciembre"]
    ],
    "multipliers": {"mil": 3, "millón": 6, "millones": 6, "mil millones": 9},
    "date_words": ["de", "del", "º", "día del mes", "días del mes", "año"],
    "references": {
      "article": ["artículo", "artículos", "art."],
      "paragraph": ["párrafo", "párrafos"],
      "item": ["apartado", "apartados", "inciso", "incisos", "letra", "letras"],
      "preamble": ["preámbulo"],
      "part": ["parte", "partes"],
      "section": ["sección", "secciones"],
      "chapter": ["capítulo", "capítulos"],
      "annex": ["anexo", "anexos"]
    },
    "headings": {
      "title": ["título"], "recitals": ["considerandos"], "parties": ["parte", "partes"],
      "appendix": ["apéndice"], "protocol": ["protocolo"], "signatures": ["firmas"]
    },
    "list_words": ["y", "o"],
    "range_words": ["a", "al", "hasta"],
    "ordinals": {"primero": 1},
    "number_words": {
      "cardinals": {
        "cero": 0, "un": 1, "uno": 1, "una": 1, "dos": 2, "ambos": 2, "ambas": 2, "tres": 3, "cuatro": 4,
        "cinco": 5, "seis": 6, "siete": 7, "ocho": 8, "nueve": 9, "diez": 10, "once": 11, "doce": 12,
        "trece": 13, "catorce": 14, "quince": 15, "dieciséis": 16, "diecisiete": 17, "dieciocho": 18,
        "diecinueve": 19, "veinte": 20, "veintiún": 21, "veintiuno": 21, "veintiuna": 21, "veintidós": 22,
        "veintitrés": 23, "veinticuatro": 24, "veinticinco": 25, "veintiséis": 26, "veintisiete": 27,
        "veintiocho": 28, "veintinueve": 29, "treinta": 30, "cuarenta": 40, "cincuenta": 50, "sesenta": 60,
        "setenta": 70, "ochenta": 80, "noventa": 90, "cien": 100, "ciento": 100, "doscientos": 200,
        "doscientas": 200, "trescientos": 300, "trescientas": 300, "cuatrocientos": 400,
        "cuatrocientas": 400, "quinientos": 500, "quinientas": 500, "seiscientos": 600, "seiscientas": 600,
        "setecientos": 700, "setecientas": 700, "ochocientos": 800, "ochocientas": 800, "novecientos": 900,
        "novecientas": 900, "mil": 1000, "mil millones": 1000000000
      },
      "ordinals": {
        "primer": 1, "primeros": 1, "primeras": 1, "primero": 1, "primera": 1, "segundo": 2, "segunda": 2,
        "tercer": 3, "terceros": 3, "terceras": 3, "tercero": 3, "tercera": 3, "cuarto": 4, "cuarta": 4,
        "quinto": 5, "quinta": 5, "sexto": 6, "sexta": 6, "séptimo": 7, "séptima": 7, "sétimo": 7,
        "sétima": 7, "octavo": 8, "octava": 8, "noveno": 9, "novena": 9, "décimo": 10, "décima": 10,
        "decimo": 10, "undécimo": 11, "undécima": 11, "duodécimo": 12, "duodécima": 12, "decimoctavo": 18,
        "decimoctava": 18, "vigesimo": 20, "vigésimo": 20, "vigésima": 20, "vigesimoctavo": 28,
        "vigesimoctava": 28, "trigésimo": 30, "trigésima": 30, "cuadragésimo": 40, "cuadragésima": 40,
        "quincuagésimo": 50, "quincuagésima": 50, "sexagésimo": 60, "sexagésima": 60, "septuagésimo": 70,
        "septuagésima": 70, "octogésimo": 80, "octogésima": 80, "nonagésimo": 90, "nonagésima": 90,
        "centésimo": 100, "centésima": 100
      },
      "fractions": {
        "mitad": "1/2", "medio": "1/2", "media": "1/2", "tercio": "1/3", "tercios": "1/3",
        "terceras partes": "1/3", "una tercera parte": "1/3", "cuarto": "1/4", "cuartos": "1/4",
        "cuartas partes": "1/4", "una cuarta parte": "1/4", "quinto": "1/5", "quintos": "1/5",
        "quintas partes": "1/5", "una quinta parte": "1/5", "sexto": "1/6", "sextos": "1/6", "octavo": "1/8",
        "octavos": "1/8", "décimo": "1/10", "décimos": "1/10", "décimas partes": "1/10",
        "una décima parte": "1/10"
      },
      "joiners": ["y"],
      "doubtful": [
        "un", "uno", "una", "ambos", "ambas", "los dos", "las dos", "primer", "primero", "primera",
        "primeros", "primeras", "segundo", "segunda", "tercer", "tercero", "tercera", "terceros", "terceras",
        "terceras partes", "una tercera parte", "medio", "media", "por ciento", "por cien", "por mil"
      ],
      "periods": ["días", "semanas", "meses", "años"],
      "period_adjectives": [
        "primeros", "primeras", "últimos", "últimas", "próximos", "próximas", "siguientes",
        "subsiguientes", "anteriores", "precedentes", "pasados", "pasadas", "restantes", "otros", "otras",
        "mismos", "mismas", "nuevos", "nuevas"
      ]
    }
  },
  "de": {
    "decimal": ",",
    "grouping": [".", " "],
    "months": [
      ["Januar", "Jänner"], ["Februar"], ["März"],
      ["April"], ["Mai"], ["Juni"],
      ["Juli"], ["August"], ["September"],
      ["Oktober"], ["November"], ["Dezember"]
    ],
    "multipliers": {"Million": 6, "Millionen": 6, "Milliarde": 9, "Milliarden": 9},
    "references": {
      "article": ["Artikel", "Artikels", "Artikeln", "Art."],
      "paragraph": ["Absatz", "Absatzes", "Absätze", "Absätzen", "Abs."],
      "item": ["Buchstabe", "Buchstaben", "Buchstabens", "Ziffer", "Ziffern"],
      "preamble": ["Präambel"],
      "part": ["Teil", "Teils", "Teiles", "Teile", "Teilen"],
      "section": ["Abschnitt", "Abschnitts", "Abschnitte", "Abschnitten"],
      "chapter": ["Kapitel", "Kapitels"],
      "annex": ["Anlage", "Anlagen", "Anhang", "Anhangs"]
    },
    "headings": {
      "title": ["Titel"], "recitals": ["Erwägungsgründe"],
      "protocol": ["Protokoll"], "signatures": ["Unterschriften"]
    },
    "list_words": ["und", "oder"],
    "range_words": ["bis"],
    "number_words": {
      "cardinals": {
        "null": 0, "ein": 1, "eins": 1, "eine": 1, "einem": 1, "einen": 1, "einer": 1, "eines": 1, "zwei": 2,
        "zweier": 2, "beide": 2, "beiden": 2, "beider": 2, "zweimal": 2, "drei": 3, "dreier": 3, "vier": 4,
        "fünf": 5, "sechs": 6, "sieben": 7, "acht": 8, "neun": 9, "zehn": 10, "elf": 11, "zwölf": 12,
        "dreizehn": 13, "vierzehn": 14, "fünfzehn": 15, "sechzehn": 16, "siebzehn": 17, "achtzehn": 18,
        "neunzehn": 19, "zwanzig": 20, "dreißig": 30, "dreissig": 30, "vierzig": 40, "fünfzig": 50,
        "sechzig": 60, "siebzig": 70, "achtzig": 80, "neunzig": 90, "hundert": 100, "tausend": 1000
      },
      "ordinals": {
        "erste": 1, "erstem": 1, "ersten": 1, "erster": 1, "erstes": 1, "zweite": 2, "zweitem": 2,
        "zweiten": 2, "zweiter": 2, "zweites": 2, "dritte": 3, "drittem": 3, "dritten": 3, "dritter": 3,
        "drittes": 3, "vierte": 4, "viertem": 4, "vierten": 4, "vierter": 4, "viertes": 4, "fünfte": 5,
        "fünftem": 5, "fünften": 5, "fünfter": 5, "fünftes": 5, "sechste": 6, "sechstem": 6, "sechsten": 6,
        "sechster": 6, "sechstes": 6, "siebte": 7, "siebtem": 7, "siebten": 7, "siebter": 7, "siebtes": 7,
        "siebente": 7, "siebentem": 7, "siebenten": 7, "siebenter": 7, "siebentes": 7, "achte": 8,
        "achtem": 8, "achten": 8, "achter": 8, "achtes": 8, "neunte": 9, "neuntem": 9, "neunten": 9,
        "neunter": 9, "neuntes": 9, "zehnte": 10, "zehntem": 10, "zehnten": 10, "zehnter": 10, "zehntes": 10,
        "elfte": 11, "elftem": 11, "elften": 11, "elfter": 11, "elftes": 11, "zwölfte": 12, "zwölftem": 12,
        "zwölften": 12, "zwölfter": 12, "zwölftes": 12, "dreizehnte": 13, "dreizehntem": 13,
        "dreizehnten": 13, "dreizehnter": 13, "dreizehntes": 13, "vierzehnte": 14, "vierzehntem": 14,
        "vierzehnten": 14, "vierzehnter": 14, "vierzehntes": 14, "fünfzehnte": 15, "fünfzehntem": 15,
        "fünfzehnten": 15, "fünfzehnter": 15, "fünfzehntes": 15, "sechzehnte": 16, "sechzehntem": 16,
        "sechzehnten": 16, "sechzehnter": 16, "sechzehntes": 16, "siebzehnte": 17, "siebzehntem": 17,
        "siebzehnten": 17, "siebzehnter": 17, "siebzehntes": 17, "achtzehnte": 18, "achtzehntem": 18,
        "achtzehnten": 18, "achtzehnter": 18, "achtzehntes": 18, "neunzehnte": 19, "neunzehntem": 19,
        "neunzehnten": 19, "neunzehnter": 19, "neunzehntes": 19, "zwanzigste": 20, "zwanzigstem": 20,
        "zwanzigsten": 20, "zwanzigster": 20, "zwanzigstes": 20, "dreißigste": 30, "dreißigstem": 30,
        "dreißigsten": 30, "dreißigster": 30, "dreißigstes": 30, "dreissigste": 30, "dreissigstem": 30,
        "dreissigsten": 30, "dreissigster": 30, "dreissigstes": 30, "vierzigste": 40, "vierzigstem": 40,
        "vierzigsten": 40, "vierzigster": 40, "vierzigstes": 40, "fünfzigste": 50, "fünfzigstem": 50,
        "fünfzigsten": 50, "fünfzigster": 50, "fünfzigstes": 50, "sechzigste": 60, "sechzigstem": 60,
        "sechzigsten": 60, "sechzigster": 60, "sechzigstes": 60, "siebzigste": 70, "siebzigstem": 70,
        "siebzigsten": 70, "siebzigster": 70, "siebzigstes": 70, "achtzigste": 80, "achtzigstem": 80,
        "achtzigsten": 80, "achtzigster": 80, "achtzigstes": 80, "neunzigste": 90, "neunzigstem": 90,
        "neunzigsten": 90, "neunzigster": 90, "neunzigstes": 90, "hundertste": 100, "hundertstem": 100,
        "hundertsten": 100, "hundertster": 100, "hundertstes": 100
      },
      "fractions": {
        "hälfte": "1/2", "halb": "1/2", "halbe": "1/2", "halben": "1/2", "halbes": "1/2", "drittel": "1/3",
        "dritteln": "1/3", "drittels": "1/3", "viertel": "1/4", "vierteln": "1/4", "viertels": "1/4",
        "fünftel": "1/5", "fünfteln": "1/5", "fünftels": "1/5", "sechstel": "1/6", "sechsteln": "1/6",
        "sechstels": "1/6", "siebtel": "1/7", "siebteln": "1/7", "siebtels": "1/7", "achtel": "1/8",
        "achteln": "1/8", "achtels": "1/8", "neuntel": "1/9", "neunteln": "1/9", "neuntels": "1/9",
        "zehntel": "1/10", "zehnteln": "1/10", "zehntels": "1/10", "zweidrittelmehrheit": "2/3",
        "dreiviertelmehrheit": "3/4", "vierfünftelmehrheit": "4/5"
      },
      "joiners": ["und"],
      "doubtful": [
        "ein", "eins", "eine", "einem", "einen", "einer", "eines", "beide", "beiden", "beider", "zweimal",
        "erste", "erstem", "ersten", "erster", "erstes", "zweite", "zweitem", "zweiten", "zweiter",
        "zweites", "dritte", "drittem", "dritten", "dritter", "drittes", "achten", "außer acht",
        "vom hundert", "von hundert"
      ],
      "units_first": true
    }
  },
  "ru": {
    "decimal": ",",
    "grouping": [" "],
    "months": [
      ["январь", "января", "январе"], ["февраль", "февраля", "феврале"], ["март", "марта", "марте"],
      ["апрель", "апреля", "апреле"], ["май", "мая", "мае"], ["июнь", "июня", "июне"],
      ["июль", "июля", "июле"], ["август", "августа", "августе"], ["сентябрь", "сентября", "сентябре"],
      ["октябрь", "октября", "октябре"], ["ноябрь", "ноября", "ноябре"], ["декабрь", "декабря", "декабре"]
    ],
    "multipliers": {
      "тыс": 3, "тысячи": 3, "тысяч": 3, "млн": 6, "миллиона": 6, "миллионов": 6,
      "млрд": 9, "миллиард": 9, "миллиарда": 9, "миллиардов": 9
    },
    "references": {
      "article": ["статья", "статьи", "статье", "статью", "статьей", "статей", "статьям", "статьями", "статьях"],
      "paragraph": ["пункт", "пункта", "пункту", "пунктом", "пункте", "пункты", "пунктов", "пунктам", "пунктами", "пунктах"],
      "item": ["подпункт", "подпункта", "подпункту", "подпунктом", "подпункте", "подпункты", "подпунктов", "подпунктам", "подпунктами", "подпунктах"],
      "preamble": ["преамбула"],
      "part": ["часть", "части", "частью", "частей", "частям", "частями", "частях"],
      "section": ["раздел", "раздела", "разделу", "разделом", "разделе", "разделы", "разделов", "разделам", "разделами", "разделах"],
      "chapter": ["глава", "главы", "главе", "главой"],
      "annex": ["приложение", "приложения", "приложению", "приложением", "приложении", "приложений", "приложениям", "приложениями", "приложениях"]
    },
    "headings": {
      "title": ["название"], "appendix": ["добавление"],
      "protocol": ["протокол"], "signatures": ["подписи"]
    },
    "list_words": ["и", "или"],
    "range_words": ["по", "до"],
    "alphabet": "абвгдежзиклмнопрстуфхцчшщэюя",
    "number_words": {
      "cardinals": {
        "ноль": 0, "нуль": 0, "один": 1, "одна": 1, "одно": 1, "одного": 1, "одной": 1, "одному": 1,
        "одну": 1, "одним": 1, "одном": 1, "два": 2, "две": 2, "двух": 2, "двум": 2, "двумя": 2, "двое": 2,
        "двоих": 2, "оба": 2, "обе": 2, "обоих": 2, "обеих": 2, "обоим": 2, "обеим": 2, "обоими": 2,
        "обеими": 2, "дважды": 2, "три": 3, "трех": 3, "трёх": 3, "трем": 3, "трём": 3, "тремя": 3,
        "трое": 3, "троих": 3, "четыре": 4, "четырех": 4, "четырёх": 4, "четырем": 4, "четырём": 4,
        "четырьмя": 4, "пять": 5, "пяти": 5, "пятью": 5, "шесть": 6, "шести": 6, "шестью": 6, "семь": 7,
        "семи": 7, "семью": 7, "восемь": 8, "восьми": 8, "восемью": 8, "восьмью": 8, "девять": 9,
        "девяти": 9, "девятью": 9, "десять": 10, "десяти": 10, "десятью": 10, "одиннадцать": 11,
        "одиннадцати": 11, "одиннадцатью": 11, "двенадцать": 12, "двенадцати": 12, "двенадцатью": 12,
        "тринадцать": 13, "тринадцати": 13, "тринадцатью": 13, "четырнадцать": 14, "четырнадцати": 14,
        "четырнадцатью": 14, "пятнадцать": 15, "пятнадцати": 15, "пятнадцатью": 15, "шестнадцать": 16,
        "шестнадцати": 16, "шестнадцатью": 16, "семнадцать": 17, "семнадцати": 17, "семнадцатью": 17,
        "восемнадцать": 18, "восемнадцати": 18, "восемнадцатью": 18, "девятнадцать": 19, "девятнадцати": 19,
        "девятнадцатью": 19, "двадцать": 20, "двадцати": 20, "двадцатью": 20, "тридцать": 30, "тридцати": 30,
        "тридцатью": 30, "сорок": 40, "сорока": 40, "пятьдесят": 50, "пятидесяти": 50, "пятьюдесятью": 50,
        "шестьдесят": 60, "шестидесяти": 60, "шестьюдесятью": 60, "семьдесят": 70, "семидесяти": 70,
        "семьюдесятью": 70, "восемьдесят": 80, "восьмидесяти": 80, "восемьюдесятью": 80, "девяносто": 90,
        "девяноста": 90, "сто": 100, "ста": 100, "сот": 100, "стам": 100, "стами": 100, "стах": 100,
        "двести": 200, "тысяча": 1000, "тысячу": 1000, "миллион": 1000000
      },
      "ordinals": {
        "первый": 1, "первого": 1, "первому": 1, "первым": 1, "первом": 1, "первая": 1, "первой": 1,
        "первую": 1, "первое": 1, "первые": 1, "первых": 1, "первыми": 1, "второй": 2, "второго": 2,
        "второму": 2, "вторым": 2, "втором": 2, "вторая": 2, "вторую": 2, "второе": 2, "вторые": 2,
        "вторых": 2, "вторыми": 2, "третий": 3, "третьего": 3, "третьему": 3, "третьим": 3, "третьем": 3,
        "третья": 3, "третьей": 3, "третью": 3, "третье": 3, "третьи": 3, "третьих": 3, "третьими": 3,
        "четвертый": 4, "четвертого": 4, "четвертому": 4, "четвертым": 4, "четвертом": 4, "четвертая": 4,
        "четвертой": 4, "четвертую": 4, "четвертое": 4, "четвертые": 4, "четвертых": 4, "четвертыми": 4,
        "четвёртый": 4, "четвёртого": 4, "четвёртому": 4, "четвёртым": 4, "четвёртом": 4, "четвёртая": 4,
        "четвёртой": 4, "четвёртую": 4, "четвёртое": 4, "четвёртые": 4, "четвёртых": 4, "четвёртыми": 4,
        "пятый": 5, "пятого": 5, "пятому": 5, "пятым": 5, "пятом": 5, "пятая": 5, "пятой": 5, "пятую": 5,
        "пятое": 5, "пятые": 5, "пятых": 5, "пятыми": 5, "шестой": 6, "шестого": 6, "шестому": 6,
        "шестым": 6, "шестом": 6, "шестая": 6, "шестую": 6, "шестое": 6, "шестые": 6, "шестых": 6,
        "шестыми": 6, "седьмой": 7, "седьмого": 7, "седьмому": 7, "седьмым": 7, "седьмом": 7, "седьмая": 7,
        "седьмую": 7, "седьмое": 7, "седьмые": 7, "седьмых": 7, "седьмыми": 7, "восьмой": 8, "восьмого": 8,
        "восьмому": 8, "восьмым": 8, "восьмом": 8, "восьмая": 8, "восьмую": 8, "восьмое": 8, "восьмые": 8,
        "восьмых": 8, "восьмыми": 8, "девятый": 9, "девятого": 9, "девятому": 9, "девятым": 9, "девятом": 9,
        "девятая": 9, "девятой": 9, "девятую": 9, "девятое": 9, "девятые": 9, "девятых": 9, "девятыми": 9,
        "десятый": 10, "десятого": 10, "десятому": 10, "десятым": 10, "десятом": 10, "десятая": 10,
        "десятой": 10, "десятую": 10, "десятое": 10, "десятые": 10, "десятых": 10, "десятыми": 10,
        "одиннадцатый": 11, "одиннадцатого": 11, "одиннадцатому": 11, "одиннадцатым": 11, "одиннадцатом": 11,
        "одиннадцатая": 11, "одиннадцатой": 11, "одиннадцатую": 11, "одиннадцатое": 11, "двенадцатый": 12,
        "двенадцатого": 12, "двенадцатому": 12, "двенадцатым": 12, "двенадцатом": 12, "двенадцатая": 12,
        "двенадцатой": 12, "двенадцатую": 12, "двенадцатое": 12, "тринадцатый": 13, "тринадцатого": 13,
        "тринадцатому": 13, "тринадцатым": 13, "тринадцатом": 13, "тринадцатая": 13, "тринадцатой": 13,
        "тринадцатую": 13, "тринадцатое": 13, "четырнадцатый": 14, "четырнадцатого": 14,
        "четырнадцатому": 14, "четырнадцатым": 14, "четырнадцатом": 14, "четырнадцатая": 14,
        "четырнадцатой": 14, "четырнадцатую": 14, "четырнадцатое": 14, "пятнадцатый": 15, "пятнадцатого": 15,
        "пятнадцатому": 15, "пятнадцатым": 15, "пятнадцатом": 15, "пятнадцатая": 15, "пятнадцатой": 15,
        "пятнадцатую": 15, "пятнадцатое": 15, "шестнадцатый": 16, "шестнадцатого": 16, "шестнадцатому": 16,
        "шестнадцатым": 16, "шестнадцатом": 16, "шестнадцатая": 16, "шестнадцатой": 16, "шестнадцатую": 16,
        "шестнадцатое": 16, "семнадцатый": 17, "семнадцатого": 17, "семнадцатому": 17, "семнадцатым": 17,
        "семнадцатом": 17, "семнадцатая": 17, "семнадцатой": 17, "семнадцатую": 17, "семнадцатое": 17,
        "восемнадцатый": 18, "восемнадцатого": 18, "восемнадцатому": 18, "восемнадцатым": 18,
        "восемнадцатом": 18, "восемнадцатая": 18, "восемнадцатой": 18, "восемнадцатую": 18,
        "восемнадцатое": 18, "девятнадцатый": 19, "девятнадцатого": 19, "девятнадцатому": 19,
        "девятнадцатым": 19, "девятнадцатом": 19, "девятнадцатая": 19, "девятнадцатой": 19,
        "девятнадцатую": 19, "девятнадцатое": 19, "двадцатый": 20, "двадцатого": 20, "двадцатому": 20,
        "двадцатым": 20, "двадцатом": 20, "двадцатая": 20, "двадцатой": 20, "двадцатую": 20, "двадцатое": 20,
        "тридцатый": 30, "тридцатого": 30, "тридцатому": 30, "тридцатым": 30, "тридцатом": 30,
        "тридцатая": 30, "тридцатой": 30, "тридцатую": 30, "тридцатое": 30, "сороковой": 40,
        "сорокового": 40, "сороковому": 40, "сороковым": 40, "сороковом": 40, "сороковая": 40,
        "сороковую": 40, "сороковое": 40, "пятидесятый": 50, "пятидесятого": 50, "пятидесятому": 50,
        "пятидесятым": 50, "пятидесятом": 50, "пятидесятая": 50, "пятидесятой": 50, "пятидесятую": 50,
        "пятидесятое": 50, "шестидесятый": 60, "шестидесятого": 60, "шестидесятому": 60, "шестидесятым": 60,
        "шестидесятом": 60, "шестидесятая": 60, "шестидесятой": 60, "шестидесятую": 60, "шестидесятое": 60,
        "семидесятый": 70, "семидесятого": 70, "семидесятому": 70, "семидесятым": 70, "семидесятом": 70,
        "семидесятая": 70, "семидесятой": 70, "семидесятую": 70, "семидесятое": 70, "восьмидесятый": 80,
        "восьмидесятого": 80, "восьмидесятому": 80, "восьмидесятым": 80, "восьмидесятом": 80,
        "восьмидесятая": 80, "восьмидесятой": 80, "восьмидесятую": 80, "восьмидесятое": 80, "девяностый": 90,
        "девяностого": 90, "девяностому": 90, "девяностым": 90, "девяностом": 90, "девяностая": 90,
        "девяностой": 90, "девяностую": 90, "девяностое": 90, "сотый": 100, "сотого": 100, "сотому": 100,
        "сотым": 100, "сотом": 100, "сотая": 100, "сотой": 100, "сотую": 100, "сотое": 100,
        "тысячного": 1000, "тысячном": 1000
      },
      "fractions": {
        "половина": "1/2", "половины": "1/2", "половине": "1/2", "половину": "1/2", "половиной": "1/2",
        "треть": "1/3", "трети": "1/3", "третью": "1/3", "третей": "1/3", "третям": "1/3", "третями": "1/3",
        "третях": "1/3", "третьих": "1/3", "четверть": "1/4", "четверти": "1/4", "четвертью": "1/4",
        "четвертей": "1/4", "четвертям": "1/4", "четвертями": "1/4", "четвертях": "1/4", "четвертая": "1/4",
        "четвертой": "1/4", "четвертую": "1/4", "четвертых": "1/4", "четвертым": "1/4", "четвертыми": "1/4",
        "пятая": "1/5", "пятой": "1/5", "пятую": "1/5", "пятых": "1/5", "пятым": "1/5", "пятыми": "1/5",
        "шестая": "1/6", "шестой": "1/6", "шестую": "1/6", "шестых": "1/6", "шестым": "1/6",
        "шестыми": "1/6", "седьмая": "1/7", "седьмой": "1/7", "седьмую": "1/7", "седьмых": "1/7",
        "седьмым": "1/7", "седьмыми": "1/7", "восьмая": "1/8", "восьмой": "1/8", "восьмую": "1/8",
        "восьмых": "1/8", "восьмым": "1/8", "восьмыми": "1/8", "девятая": "1/9", "девятой": "1/9",
        "девятую": "1/9", "девятых": "1/9", "девятым": "1/9", "девятыми": "1/9", "десятая": "1/10",
        "десятой": "1/10", "десятую": "1/10", "десятых": "1/10", "десятым": "1/10", "десятыми": "1/10"
      },
      "doubtful": [
        "один", "одна", "одно", "одного", "одной", "одному", "одну", "одним", "одном", "оба", "обе", "обоих",
        "обеих", "обоим", "обеим", "обоими", "обеими", "дважды", "семью", "первый", "первого", "первому",
        "первым", "первом", "первая", "первой", "первую", "первое", "первые", "первых", "первыми", "второй",
        "второго", "второму", "вторым", "втором", "вторая", "второй", "вторую", "второе", "вторые", "вторых",
        "вторыми", "третий", "третьего", "третьему", "третьим", "третьем", "третья", "третьей", "третью",
        "третье", "третьи", "третьих", "третьими"
      ]
    }
  },
  "ar": {
    "decimal": "٫",
    "grouping": ["٬", " "],
    "months": [
      ["كانون الثاني", "يناير", "كانون الثاني/يناير"], ["شباط", "فبراير", "شباط/فبراير"], ["آذار", "مارس", "آذار/مارس"],
      ["نيسان", "أبريل", "نيسان/أبريل"], ["أيار", "مايو", "أيار/مايو"], ["حزيران", "يونيه", "حزيران/يونيه"],
      ["تموز", "يوليه", "تموز/يوليه"], ["آب", "أغسطس", "آب/أغسطس"], ["أيلول", "سبتمبر", "أيلول/سبتمبر"],
      ["تشرين الأول", "أكتوبر", "تشرين الأول/أكتوبر"], ["تشرين الثاني", "نوفمبر", "تشرين الثاني/نوفمبر"], ["كانون الأول", "ديسمبر", "كانون الأول/ديسمبر"]
    ],
    "multipliers": {"ألف": 3, "آلاف": 3, "مليون": 6, "ملايين": 6, "مليار": 9},
    "date_words": ["من", "شهر", "عام", "سنة"],
    "references": {
      "article": ["المادة", "للمادة", "بالمادة", "المادتين", "المواد", "المواد من"],
      "paragraph": ["الفقرة", "للفقرة", "بالفقرة", "الفقرتين", "الفقرات", "الفقرات من"],
      "preamble": ["الديباجة"],
      "part": ["الجزء", "للجزء", "بالجزء", "الجزأين", "الأجزاء", "الأجزاء من"],
      "section": ["الفرع", "للفرع", "بالفرع", "الفرعين", "الفروع"],
      "annex": ["المرفق", "المرفقات", "المرفقات من"],
      "item": ["الفقرة الفرعية", "الفقرات الفرعية", "الفقرات الفرعية من"]
    },
    "headings": {
      "title": ["العنوان"], "chapter": ["الفصل"],
      "appendix": ["التذييل"], "protocol": ["البروتوكول"], "signatures": ["التوقيعات"]
    },
    "list_words": ["و", "أو"],
    "range_words": ["إلى", "حتى"],
    "ordinals": {
      "الأول": 1, "الأولى": 1, "الثاني": 2, "الثانية": 2,
      "الثالث": 3, "الرابع": 4, "الخامس": 5, "السادس": 6, "السابع": 7, "الثامن": 8, "التاسع": 9, "العاشر": 10,
      "الحادي عشر": 11, "الثاني عشر": 12, "الثانية عشرة": 12, "الثالث عشر": 13, "الرابع عشر": 14,
      "الخامس عشر": 15, "السادس عشر": 16, "السابع عشر": 17, "الثامن عشر": 18, "التاسع عشر": 19, "العشرون": 20
    },
    "alphabet": "أبجدهوزحطيكلمنسعفصقرشتثخذضظغ",
    "insertions": ["مكررا"],
    "number_words": {
      "cardinals": {
        "صفر": 0, "واحد": 1, "واحدة": 1, "أحد": 1, "إحدى": 1, "اثنان": 2, "اثنين": 2, "اثنتان": 2,
        "اثنتين": 2, "سنتان": 2, "سنتين": 2, "عامان": 2, "عامين": 2, "شهران": 2, "شهرين": 2, "أسبوعين": 2,
        "يومين": 2, "ثلاثة": 3, "الثلاثة": 3, "بثلاثة": 3, "لثلاثة": 3, "ثلاث": 3, "الثلاث": 3, "بثلاث": 3,
        "لثلاث": 3, "أربعة": 4, "الأربعة": 4, "بأربعة": 4, "لأربعة": 4, "أربع": 4, "الأربع": 4, "بأربع": 4,
        "لأربع": 4, "خمسة": 5, "الخمسة": 5, "بخمسة": 5, "لخمسة": 5, "خمس": 5, "الخمس": 5, "بخمس": 5,
        "لخمس": 5, "ستة": 6, "الستة": 6, "بستة": 6, "لستة": 6, "ست": 6, "الست": 6, "بست": 6, "لست": 6,
        "سبعة": 7, "السبعة": 7, "بسبعة": 7, "لسبعة": 7, "سبع": 7, "السبع": 7, "بسبع": 7, "لسبع": 7,
        "ثمانية": 8, "الثمانية": 8, "بثمانية": 8, "لثمانية": 8, "ثماني": 8, "الثماني": 8, "بثماني": 8,
        "لثماني": 8, "ثمان": 8, "تسعة": 9, "التسعة": 9, "بتسعة": 9, "لتسعة": 9, "تسع": 9, "التسع": 9,
        "بتسع": 9, "لتسع": 9, "عشرة": 10, "العشرة": 10, "بعشرة": 10, "لعشرة": 10, "عشر": 10, "العشر": 10,
        "بعشر": 10, "لعشر": 10, "أحد عشر": 11, "الأحد عشر": 11, "بأحد عشر": 11, "لأحد عشر": 11,
        "إحدى عشرة": 11, "الإحدى عشرة": 11, "بإحدى عشرة": 11, "لإحدى عشرة": 11, "اثنا عشر": 12,
        "الاثنا عشر": 12, "باثنا عشر": 12, "لاثنا عشر": 12, "اثني عشر": 12, "الاثني عشر": 12,
        "باثني عشر": 12, "لاثني عشر": 12, "اثنتا عشرة": 12, "الاثنتا عشرة": 12, "باثنتا عشرة": 12,
        "لاثنتا عشرة": 12, "اثنتي عشرة": 12, "الاثنتي عشرة": 12, "باثنتي عشرة": 12, "لاثنتي عشرة": 12,
        "ثلاثة عشر": 13, "الثلاثة عشر": 13, "بثلاثة عشر": 13, "لثلاثة عشر": 13, "ثلاث عشرة": 13,
        "الثلاث عشرة": 13, "بثلاث عشرة": 13, "لثلاث عشرة": 13, "أربعة عشر": 14, "الأربعة عشر": 14,
        "بأربعة عشر": 14, "لأربعة عشر": 14, "أربع عشرة": 14, "الأربع عشرة": 14, "بأربع عشرة": 14,
        "لأربع عشرة": 14, "خمسة عشر": 15, "الخمسة عشر": 15, "بخمسة عشر": 15, "لخمسة عشر": 15, "خمس عشرة": 15,
        "الخمس عشرة": 15, "بخمس عشرة": 15, "لخمس عشرة": 15, "ستة عشر": 16, "الستة عشر": 16, "بستة عشر": 16,
        "لستة عشر": 16, "ست عشرة": 16, "الست عشرة": 16, "بست عشرة": 16, "لست عشرة": 16, "سبعة عشر": 17,
        "السبعة عشر": 17, "بسبعة عشر": 17, "لسبعة عشر": 17, "سبع عشرة": 17, "السبع عشرة": 17,
        "بسبع عشرة": 17, "لسبع عشرة": 17, "ثمانية عشر": 18, "الثمانية عشر": 18, "بثمانية عشر": 18,
        "لثمانية عشر": 18, "ثماني عشرة": 18, "الثماني عشرة": 18, "بثماني عشرة": 18, "لثماني عشرة": 18,
        "تسعة عشر": 19, "التسعة عشر": 19, "بتسعة عشر": 19, "لتسعة عشر": 19, "تسع عشرة": 19, "التسع عشرة": 19,
        "بتسع عشرة": 19, "لتسع عشرة": 19, "عشرون": 20, "العشرون": 20, "عشرين": 20, "العشرين": 20,
        "بعشرين": 20, "لعشرين": 20, "ثلاثون": 30, "الثلاثون": 30, "ثلاثين": 30, "الثلاثين": 30,
        "بثلاثين": 30, "لثلاثين": 30, "أربعون": 40, "الأربعون": 40, "أربعين": 40, "الأربعين": 40,
        "بأربعين": 40, "لأربعين": 40, "خمسون": 50, "الخمسون": 50, "خمسين": 50, "الخمسين": 50, "بخمسين": 50,
        "لخمسين": 50, "ستون": 60, "الستون": 60, "ستين": 60, "الستين": 60, "بستين": 60, "لستين": 60,
        "سبعون": 70, "السبعون": 70, "سبعين": 70, "السبعين": 70, "بسبعين": 70, "لسبعين": 70, "ثمانون": 80,
        "الثمانون": 80, "ثمانين": 80, "الثمانين": 80, "بثمانين": 80, "لثمانين": 80, "تسعون": 90,
        "التسعون": 90, "تسعين": 90, "التسعين": 90, "بتسعين": 90, "لتسعين": 90, "مائة": 100, "مئة": 100,
        "المائة": 100, "المئة": 100, "بمائة": 100, "لمائة": 100, "مائتان": 200, "مائتين": 200, "مائتا": 200,
        "مائتي": 200, "مئتان": 200, "مئتين": 200, "مئتا": 200, "مئتي": 200, "ألف": 1000, "ألفان": 2000,
        "ألفين": 2000, "ألفي": 2000, "مليون": 1000000
      },
      "ordinals": {
        "أول": 1, "أولى": 1, "الأول": 1, "الأولى": 1, "الحادي": 1, "الحادية": 1, "ثان": 2, "ثاني": 2,
        "ثانية": 2, "الثاني": 2, "الثانية": 2, "ثالث": 3, "ثالثة": 3, "الثالث": 3, "الثالثة": 3, "رابع": 4,
        "رابعة": 4, "الرابع": 4, "الرابعة": 4, "خامس": 5, "خامسة": 5, "الخامس": 5, "الخامسة": 5, "سادس": 6,
        "سادسة": 6, "السادس": 6, "السادسة": 6, "سابع": 7, "سابعة": 7, "السابع": 7, "السابعة": 7, "ثامن": 8,
        "ثامنة": 8, "الثامن": 8, "الثامنة": 8, "تاسع": 9, "تاسعة": 9, "التاسع": 9, "التاسعة": 9, "عاشر": 10,
        "عاشرة": 10, "العاشر": 10, "العاشرة": 10, "الحادي عشر": 11, "الحادية عشرة": 11, "الثاني عشر": 12,
        "الثانية عشرة": 12, "الثالث عشر": 13, "الثالثة عشرة": 13, "الرابع عشر": 14, "الرابعة عشرة": 14,
        "الخامس عشر": 15, "الخامسة عشرة": 15, "السادس عشر": 16, "السادسة عشرة": 16, "السابع عشر": 17,
        "السابعة عشرة": 17, "الثامن عشر": 18, "الثامنة عشرة": 18, "التاسع عشر": 19, "التاسعة عشرة": 19,
        "العشرون": 20, "العشرين": 20, "الثلاثون": 30, "الثلاثين": 30, "الأربعون": 40, "الأربعين": 40,
        "الخمسون": 50, "الخمسين": 50, "الستون": 60, "الستين": 60, "السبعون": 70, "السبعين": 70,
        "الثمانون": 80, "الثمانين": 80, "التسعون": 90, "التسعين": 90, "المائة": 100, "المئة": 100
      },
      "fractions": {
        "نصف": "1/2", "النصف": "1/2", "بنصف": "1/2", "ثلث": "1/3", "الثلث": "1/3", "بثلث": "1/3",
        "ثلثا": "2/3", "ثلثي": "2/3", "ثلثان": "2/3", "ثلثين": "2/3", "الثلثان": "2/3", "الثلثين": "2/3",
        "بثلثي": "2/3", "لثلثي": "2/3", "ربع": "1/4", "الربع": "1/4", "أرباع": "1/4", "الأرباع": "1/4",
        "أخماس": "1/5", "الأخماس": "1/5", "سدس": "1/6", "أسداس": "1/6", "أعشار": "1/10"
      },
      "joiners": ["و"],
      "doubtful": [
        "واحد", "واحدة", "أحد", "إحدى", "أول", "أولى", "الأول", "الأولى", "ثان", "ثاني", "ثانية", "الثاني",
        "الثانية", "ثالث", "ثالثة", "الثالث", "الثالثة", "في المائة", "في المئة", "المرفق ألف", "الجزء ألف",
        "الفرع ألف"
      ],
      "units_first": true
    }
  },
  "zh": {
    "decimal": ".",
    "grouping": [",", " "],
    "months": [
      ["1月", "01月"], ["2月", "02月"], ["3月", "03月"],
      ["4月", "04月"], ["5月", "05月"], ["6月", "06月"],
      ["7月", "07月"], ["8月", "08月"], ["9月", "09月"],
      ["10月"], ["11月"], ["12月"]
    ],
    "multipliers": {"万": 4, "百万": 6, "千万": 7, "亿": 8, "万亿": 12},
    "date_words": ["年", "日"],
    "references": {
      "article": ["条"],
      "paragraph": ["款"],
      "item": ["项"],
      "preamble": ["序言"],
      "part": ["部分"],
      "section": ["节"],
      "chapter": ["章"],
      "annex": ["附件"]
    },
    "headings": {
      "title": ["标题"], "appendix": ["附录"],
      "protocol": ["议定书"], "signatures": ["签字"]
    },
    "list_words": ["、", "和", "或"],
    "range_words": ["至", "到", "～"],
    "number_words": {
      "cardinals": {"双": 2},
      "fractions": {"半": "1/2", "半数": "1/2"},
      "doubtful": [
        "一", "双", "半", "过半数", "两国", "两者", "二者", "第三方", "第三国", "第三者", "十分", "万一",
        "千万", "数十", "几十", "数十万", "数百万", "数千万", "四周", "零件", "零部件", "零售", "二氧化",
        "三角洲", "四舍五入", "（二）", "（三）", "（四）", "（五）", "（六）", "（七）", "（八）", "（九）",
        "（十）", "(二)", "(三)", "(四)", "(五)", "(六)", "(七)", "(八)", "(九)", "(十)"
      ]
    }
  }
}
