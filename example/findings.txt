row 3: dates differ
  en Article 1, 2. (line 4): "May 1, 2027" [2027-05-01]
  fr Article premier, 2. (line 4): "1er mars 2027" [2027-03-01]
row 3: split in fr
  fr Article premier, 2. (line 4): "La campagne s'ouvre le 1er mars 2027."
  fr Article premier (line 5): "Tout navire de plus de 24 mètres communique sa po…"
row 6: missing from ru
  en Article 2, (a) (line 7): "keep a register of its vessels;"
row 7: figures differ
  en Article 2, (b) (line 8): "7.5"
  fr Article 2, ii) (line 9): "75"
row 8: cross-references differ
  en Article 2, (c) (line 9): "article 1(1)" [paragraph 1]
  ru Статья 2, в) (line 8): "пункта 3" [paragraph 3]
