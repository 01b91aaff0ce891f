{
  "en": {
    "decimal": ".",
    "grouping": [",", " "],
    "months": [
      ["January", "Jan", "Jan."], ["February", "Feb", "Feb."], ["March", "Mar", "Mar."],
      ["April", "Apr", "Apr."], ["May"], ["June", "Jun", "Jun."],
      ["July", "Jul", "Jul."], ["August", "Aug", "Aug."], ["September", "Sept", "Sept.", "Sep"],
      ["October", "Oct", "Oct."], ["November", "Nov", "Nov."], ["December", "Dec", "Dec."]
    ],
    "multipliers": {"thousand": 3, "million": 6, "billion": 9, "thousand million": 9, "trillion": 12},
    "date_words": ["st", "nd", "rd", "th", "day", "of"],
    "references": {
      "article": ["article", "articles", "art."],
      "paragraph": ["paragraph", "paragraphs", "para."],
      "item": ["subparagraph", "subparagraphs", "sub-paragraph", "sub-paragraphs", "point", "points"],
      "preamble": ["preamble"],
      "part": ["part", "parts"],
      "section": ["section", "sections"],
      "chapter": ["chapter", "chapters"],
      "annex": ["annex", "annexes"]
    },
    "headings": {
      "title": ["title"], "recitals": ["recitals"], "parties": ["parties"],
      "appendix": ["appendix"], "protocol": ["protocol"], "signatures": ["signatures"]
    },
    "label_numbers": ["one", "two", "three", "four", "five", "six", "seven", "eight", "nine", "ten", "eleven", "twelve"],
    "list_words": ["and", "or"],
    "range_words": ["to", "through", "until"]
  },
  "fr": {
    "decimal": ",",
    "grouping": [" ", "."],
    "months": [
      ["janvier"], ["février"], ["mars"],
      ["avril"], ["mai"], ["juin"],
      ["juillet"], ["août"], ["septembre"],
      ["octobre"], ["novembre"], ["décembre"]
    ],
    "multipliers": {"million": 6, "millions": 6, "milliard": 9, "milliards": 9},
    "date_words": ["er"],
    "references": {
      "article": ["article", "articles", "art."],
      "paragraph": ["paragraphe", "paragraphes"],
      "item": ["alinéa", "alinéas", "point", "points"],
      "preamble": ["préambule"],
      "part": ["partie", "parties"],
      "section": ["section", "sections"],
      "chapter": ["chapitre", "chapitres"],
      "annex": ["annexe", "annexes"]
    },
    "headings": {
      "title": ["titre"], "recitals": ["considérants"], "parties": ["partie", "parties"],
      "appendix": ["appendice"], "protocol": ["protocole"], "signatures": ["signatures"]
    },
    "label_numbers": ["un", "deux", "trois", "quatre", "cinq", "six", "sept", "huit", "neuf", "dix", "onze", "douze"],
    "list_words": ["et", "ou"],
    "range_words": ["à", "au", "jusqu'à", "jusqu’à", "jusqu'au", "jusqu’au"],
    "ordinals": {"premier": 1, "1er": 1}
  },
  "es": {
    "decimal": ",",
    "grouping": [".", " "],
    "months": [
      ["enero"], ["febrero"], ["marzo"],
      ["abril"], ["mayo"], ["junio"],
      ["julio"], ["agosto"], ["septiembre", "setiembre"],
      ["octubre"], ["noviembre"], ["diciembre"]
    ],
    "multipliers": {"mil": 3, "millón": 6, "millones": 6, "mil millones": 9},
    "date_words": ["de", "del", "º"],
    "references": {
      "article": ["artículo", "artículos", "art."],
      "paragraph": ["párrafo", "párrafos"],
      "item": ["apartado", "apartados", "inciso", "incisos", "letra", "letras"],
      "preamble": ["preámbulo"],
      "part": ["parte", "partes"],
      "section": ["sección", "secciones"],
      "chapter": ["capítulo", "capítulos"],
      "annex": ["anexo", "anexos"]
    },
    "headings": {
      "title": ["título"], "recitals": ["considerandos"], "parties": ["parte", "partes"],
      "appendix": ["apéndice"], "protocol": ["protocolo"], "signatures": ["firmas"]
    },
    "list_words": ["y", "o"],
    "range_words": ["a", "al", "hasta"],
    "ordinals": {"primero": 1}
  },
  "de": {
    "decimal": ",",
    "grouping": [".", " "],
    "months": [
      ["Januar", "Jänner"], ["Februar"], ["März"],
      ["April"], ["Mai"], ["Juni"],
      ["Juli"], ["August"], ["September"],
      ["Oktober"], ["November"], ["Dezember"]
    ],
    "multipliers": {"Million": 6, "Millionen": 6, "Milliarde": 9, "Milliarden": 9},
    "references": {
      "article": ["Artikel", "Artikels", "Artikeln", "Art."],
      "paragraph": ["Absatz", "Absatzes", "Absätze", "Absätzen", "Abs."],
      "item": ["Buchstabe", "Buchstaben", "Buchstabens", "Ziffer", "Ziffern"],
      "preamble": ["Präambel"],
      "part": ["Teil", "Teils", "Teiles", "Teile", "Teilen"],
      "section": ["Abschnitt", "Abschnitts", "Abschnitte", "Abschnitten"],
      "chapter": ["Kapitel", "Kapitels"],
      "annex": ["Anlage", "Anlagen", "Anhang", "Anhangs"]
    },
    "headings": {
      "title": ["Titel"], "recitals": ["Erwägungsgründe"],
      "protocol": ["Protokoll"], "signatures": ["Unterschriften"]
    },
    "list_words": ["und", "oder"],
    "range_words": ["bis"]
  },
  "ru": {
    "decimal": ",",
    "grouping": [" "],
    "months": [
      ["январь", "января", "январе"], ["февраль", "февраля", "феврале"], ["март", "марта", "марте"],
      ["апрель", "апреля", "апреле"], ["май", "мая", "мае"], ["июнь", "июня", "июне"],
      ["июль", "июля", "июле"], ["август", "августа", "августе"], ["сентябрь", "сентября", "сентябре"],
      ["октябрь", "октября", "октябре"], ["ноябрь", "ноября", "ноябре"], ["декабрь", "декабря", "декабре"]
    ],
    "multipliers": {"тыс": 3, "млн": 6, "миллиона": 6, "миллионов": 6, "млрд": 9},
    "references": {
      "article": ["статья", "статьи", "статье", "статью", "статьей", "статей", "статьям", "статьями", "статьях"],
      "paragraph": ["пункт", "пункта", "пункту", "пунктом", "пункте", "пункты", "пунктов", "пунктам", "пунктами", "пунктах"],
      "item": ["подпункт", "подпункта", "подпункту", "подпунктом", "подпункте", "подпункты", "подпунктов", "подпунктам", "подпунктами", "подпунктах"],
      "preamble": ["преамбула"],
      "part": ["часть", "части", "частью", "частей", "частям", "частями", "частях"],
      "section": ["раздел", "раздела", "разделу", "разделом", "разделе", "разделы", "разделов", "разделам", "разделами", "разделах"],
      "chapter": ["глава", "главы", "главе", "главой"],
      "annex": ["приложение", "приложения", "приложению", "приложением", "приложении", "приложений", "приложениям", "приложениями", "приложениях"]
    },
    "headings": {
      "title": ["название"], "appendix": ["добавление"],
      "protocol": ["протокол"], "signatures": ["подписи"]
    },
    "list_words": ["и", "или"],
    "range_words": ["по", "до"],
    "alphabet": "абвгдежзиклмнопрстуфхцчшщэюя"
  },
  "ar": {
    "decimal": "٫",
    "grouping": ["٬", " "],
    "months": [
      ["كانون الثاني", "يناير", "كانون الثاني/يناير"], ["شباط", "فبراير", "شباط/فبراير"], ["آذار", "مارس", "آذار/مارس"],
      ["نيسان", "أبريل", "نيسان/أبريل"], ["أيار", "مايو", "أيار/مايو"], ["حزيران", "يونيه", "حزيران/يونيه"],
      ["تموز", "يوليه", "تموز/يوليه"], ["آب", "أغسطس", "آب/أغسطس"], ["أيلول", "سبتمبر", "أيلول/سبتمبر"],
      ["تشرين الأول", "أكتوبر", "تشرين الأول/أكتوبر"], ["تشرين الثاني", "نوفمبر", "تشرين الثاني/نوفمبر"], ["كانون الأول", "ديسمبر", "كانون الأول/ديسمبر"]
    ],
    "multipliers": {"مليون": 6, "مليار": 9},
    "references": {
      "article": ["المادة", "للمادة", "بالمادة", "المادتين", "المواد", "المواد من"],
      "paragraph": ["الفقرة", "للفقرة", "بالفقرة", "الفقرتين", "الفقرات", "الفقرات من"],
      "preamble": ["الديباجة"],
      "part": ["الجزء", "للجزء", "بالجزء", "الجزأين", "الأجزاء", "الأجزاء من"],
      "section": ["الفرع", "للفرع", "بالفرع", "الفرعين", "الفروع"],
      "annex": ["المرفق", "المرفقات", "المرفقات من"],
      "item": ["الفقرة الفرعية", "الفقرات الفرعية", "الفقرات الفرعية من"]
    },
    "headings": {
      "title": ["العنوان"], "chapter": ["الفصل"],
      "appendix": ["التذييل"], "protocol": ["البروتوكول"], "signatures": ["التوقيعات"]
    },
    "list_words": ["و", "أو"],
    "range_words": ["إلى", "حتى"],
    "ordinals": {
      "الأول": 1, "الأولى": 1, "الثاني": 2, "الثانية": 2,
      "الثالث": 3, "الرابع": 4, "الخامس": 5, "السادس": 6, "السابع": 7, "الثامن": 8, "التاسع": 9, "العاشر": 10,
      "الحادي عشر": 11, "الثاني عشر": 12, "الثانية عشرة": 12, "الثالث عشر": 13, "الرابع عشر": 14,
      "الخامس عشر": 15, "السادس عشر": 16, "السابع عشر": 17, "الثامن عشر": 18, "التاسع عشر": 19, "العشرون": 20
    },
    "alphabet": "أبجدهوزحطيكلمنسعفصقرشتثخذضظغ",
    "insertions": ["مكررا"]
  },
  "zh": {
    "decimal": ".",
    "grouping": [",", " "],
    "months": [
      ["1月", "01月"], ["2月", "02月"], ["3月", "03月"],
      ["4月", "04月"], ["5月", "05月"], ["6月", "06月"],
      ["7月", "07月"], ["8月", "08月"], ["9月", "09月"],
      ["10月"], ["11月"], ["12月"]
    ],
    "multipliers": {"万": 4, "百万": 6, "千万": 7, "亿": 8, "万亿": 12},
    "date_words": ["年", "日"],
    "references": {
      "article": ["条"],
      "paragraph": ["款"],
      "item": ["项"],
      "preamble": ["序言"],
      "part": ["部分"],
      "section": ["节"],
      "chapter": ["章"],
      "annex": ["附件"]
    },
    "headings": {
      "title": ["标题"], "appendix": ["附录"],
      "protocol": ["议定书"], "signatures": ["签字"]
    },
    "list_words": ["、", "和", "或"],
    "range_words": ["至", "到", "～"]
  }
}
