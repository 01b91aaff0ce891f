# Reviews

Each review is of the commit that it names. Since then, these have been fixed: the second review's bugs 1, 2 and 3, its bug 4 other than "(ba)", and the Spanish ordinals of the first review's bug 4. The rest stand.

## 2027-01-09, of e77772e

All runs used the built program and example/conventions.json. A quoted pair is the whole wording of one record in each version, unless it's called a label. "Passes" means that nothing was printed and the exit code was 0.

### What was tried
- About 350 handwritten pairs of wordings and labels, in the seven languages. The bugs below came from these.
- 22,200 generated pairs with a known answer: grouped numbers, ranges of dates and ranges of articles. None was wrong.
- 2,000 runs on random number words, marks and labels. None panicked, and each table had every paragraph once, in order and unchanged.
- 400 runs of three to six versions with articles left out. The articles were paired, the sheets matched the printed list, and `-q` changed nothing else.
- Links, pipes, a missing folder, a full standard output, empty files, the table as an input, and eight runs at once. No input was overwritten.
- Paragraphs with 4,000 lines of amounts, dates or ranges, which took at most 2 s.

### Bugs, worst first
1. **A decimal with no leading zero is read as a whole number after a sign such as ±, ≤, <, = or ¥.**
   - en "a tolerance of ±.5 per cent", fr "une tolérance de ±5 pour cent". It's ten times too large, so rule 5 wants a finding. It passes. So do "<.5 mg" against "<5 mg", and ".5-.75 inch" against "0,5-75 pouce".
   - The right translation, "±0,5 pour cent", should pass by rule 4. It's reported as `"5"` against `"0,5" [0.5]`. Without the ±, it passes.
2. **A reference to a different subparagraph passes.** en "under paragraph 1(a)(ii)", fr "selon le paragraphe 1 b) i)". NOTES.md says that a reference is compared level by level, and two levels differ, so rule 5 wants a finding. It passes, as does "article 5(1)(b)(iii)" against "article 5, paragraphe 1, point c) ii)". The stated limit is about separate figures that change places. Here each version has one reference, and "(a)" and "(ii)" aren't in the French at all.
3. **Digits before 千 or 百 lose their scale.**
   - en "3 tonnes", zh "3千吨", which is 3,000 tonnes. Rule 5 wants a finding, and README.md says that Chinese numerals need no listing. It passes, as does "2 dollars" against "2百美元".
   - The right "3,000 tonnes" is reported against `"3"`, though it agrees with "三千吨". "100 billion" against "1千亿" is reported too.
4. **An ordinary label unpairs its article, so none of its figures is compared.** Each pair below is the same article, and should share its rows. Each is reported as missing on both sides.
   - Labels en "Article 5", es "Artículo 5.º" or "Artículo 5º", the usual Spanish ordinal. With the wordings "The quota is 500 tonnes." and "La cuota es de 600 toneladas.", the 600 isn't reported, and nothing says that the label is at fault. That label does pair with "Article 5 (o)". In wording, "article 1" against "artículo 1.º" is reported as citing `[item 15]`.
   - Labels en "Article 5. Mid-term review", fr "Article 5. Examen à mi-parcours". NOTES.md says that a title's words don't count. So too "Article 5. E-commerce" or "Article 5. A common policy" against "Article 5. Commerce électronique" or "Article 5. Politique commune", "Article 5. Disputes" against "Статья 5. О спорах", and "Article 5. Third States" against "第五条 第三国".
5. **A number before "of" and an American date is taken into the date.**
   - en "Protocol No. 14 of May 13, 2004", fr "Protocole no 13 du 14 mai 2004". Both the protocol and the date differ, so rule 5 wants a finding. It passes.
   - The right "Protocole no 14 du 13 mai 2004" is reported, with `"14 of May" [--05-14]`. "resolution 1718 of October 14, 2006" against "résolution 1718 du 14 octobre 2006" is reported with the date `[1718-10-14]`.
6. **The Arabic item (هـ) isn't read.** That's how the fifth letter is usually written in a list. en "paragraph 2", ar "الفقرة 2 (هـ)" should be reported, as "الفقرة 2 (د)" is. It passes. The right "paragraph 2(e)" is reported as having no counterpart.
7. **German "Artikel 8 bis" is read as article 8.** en "article 8 bis, paragraph 1", de "Artikel 8 bis Absatz 1" cite the same thing and should pass. They're reported, while the wrong "article 8, paragraph 1" passes. As a label, "Artikel 8 bis" is read rightly.
8. **A hyphen after a Chinese word is read as a minus sign.** en "for 2020-2030", zh "2020年-2030年期间". NOTES.md says that a dash that touches a word or an amount before it is no minus sign, so this should pass. It's reported as `"2030"` against `"-2030"`. So are "uranium-235" against "铀-235", and "5 million-7 million" against "500万-700万".
9. **Other right translations are reported.** Each of these should pass.
   - en "at a point 12 nautical miles from the coast", fr "en un point situé à 12 milles marins de la côte". The English is reported as citing `[item 12]`, and the French 12 as having no counterpart.
   - en "120 million dollars", zh "1亿2000万美元", is reported as two numbers. So is "2,500,000" against ru "2 млн 500 тыс.".
   - en "The Parties, under article 5" with "(a) keep a register;" on the next line, fr "Les Parties, selon l'article 5 :" with "a) tiennent un registre;" on the next. The English is reported as citing `"article 5 (a)"`.

### Gaps for the owner to decide
README.md or NOTES.md names each of these, or leaves it to the conventions. Each was seen, and could hurt a user.
- **Versions are only compared with the first.** If English has no `number_words`, then en "six months", fr "six mois", es "siete meses" passes, though French against Spanish alone is reported. en "articles 5-9", fr "articles 5 à 9", es "artículos 5 y 9" passes too.
- **Order doesn't count.** "12°30' N" agrees with "30°12' N", and "01/05/27" with "05/01/27".
- **Units don't count.** "30 days" agrees with "30 mois", "5 per cent" with "5 pour mille", and "12°30' N" with "12°30' S".
- **Doubtful words hide real numbers.** "within one year" agrees with "sans délai", and "the first session" with "la seconde session".
- **A range's end may be an amount.** "articles 5 to 30" agrees with "l'article 5, dans les 30 jours".
- **Letters and numerals are only positions.** "Annex II" agrees with "annexe B", and "subparagraph (b)" with "alinéa ii)", even in a treaty that has both.
- **Trailing zeros don't count in a code.** Tariff "heading 84.10" agrees with "position 84.1".
- **A word that the example's conventions lack hides a difference, with no warning.** "Appendix I" agrees with "appendice II", "Annexes I and/or II" with "annexes I et/ou III", "article 5" with "المادة 5 مكرراً", and "5 dollars" with "5 مليارات دولار", which is five billion.
- **One paragraph dropped and another added can pass.** English items (a) register, (b) inspect, (c) report were paired in silence with French a) register, b) report, c) pay, all of about one length and with no figures. Rule 6 says "always".
- **A long annex under one label is slow in six versions.** 3,000 paragraphs took 51 s and 5,000 took 150 s. In articles of 30, the 3,000 took 0.9 s. README.md only gives times for two versions.
- **`-q .` refuses an input that's a link to another folder,** with exit code 2 and advice to edit package.stet.

## 2027-01-09, second review, of 35727e0

The program is the same as in the review above, whose bugs and gaps aren't repeated. The terms are the same too, and so are the conventions, unless others are named.

### What was tried
- 4,000 generated articles with a known alignment, in two to five versions, with omissions and five ways of labeling a split. Bugs 2 and 3 began here.
- About 650 handwritten pairs: scientific notation, inserted provisions, Chinese forms, broken lines, and newly written conventions for Hungarian, Japanese, Korean, Turkish, Greek, Portuguese and Italian.
- 26 odd conventions files, and inputs that were cut short, doubled, piped, in UTF-16 or laid out as a spreadsheet exports them. Nothing panicked. A replaced table or sheet kept its permissions.
- Tables of up to 9,000 figures in one paragraph, long runs of one word or mark, and long schedules.

### Bugs, worst first
1. **A number with four decimals is read as 10,000 times as large, if it has another language's decimal mark.**
   - en "a rate of 1.0825", es "un tipo de 1.0825" are the same number, so rule 4 wants a pass. NOTES.md says that such a point is understood, and only groups before exactly three digits. It's reported as `"1.0825" [10825]`, though 1.08 and 1.08255 pass. So are "46.2044° N" in both English and French, "1,0825" in both, and en "1,234.5678" against fr "1 234.5678".
   - en "31,416 tonnes", de "3.1416 Tonnen" differ, so rule 5 wants a finding. It passes.
2. **Labels that show an omission don't get it reported, or get the wrong paragraph reported.** Each of these is one article.
   - en has 1 "Each Party shall keep a register." and 2 "Each Party shall inspect its vessels." fr has 2 "Chaque Partie inspecte ses navires." and 3 "Chaque Partie fait rapport chaque année." The two 2s are counterparts, and rule 6 wants 1 and 3 reported. It passes. Unlike the gap above, nothing was renumbered.
   - Add es as the third version, with 1 "Cada Parte llevará un registro.", 2 "Cada Parte inspeccionará sus buques." and 3 "Cada Parte informará cada año." The only finding is that 3 is "missing from en, fr". French has 3, and its lack of 1 isn't reported. With es named first, the findings are right.
   - en has 1 "Each Party shall keep a register of its vessels.", 2 "The register shall be public." and 3 "Any Party may withdraw." fr has 2 "Le registre est tenu à la disposition du public." and 3 "Toute Partie peut se retirer." French lacks 1. The program says that it lacks 2.
3. **A split labeled 2a and 2b isn't aligned if paragraph 3 follows.** en has 1 "Each Party shall keep a register.", 2 "The quota is 500 tonnes. It is reviewed every 3 years." and 3 "Any Party may withdraw." fr has 1 "Chaque Partie tient un registre.", 2a "Le quota est de 500 tonnes.", 2b "Il est révisé tous les 3 ans." and 3 "Toute Partie peut se retirer."
   - SPEC.md names this job, and the answer is one row and "split in fr". That's what is printed if there's no paragraph 3, or if the pieces are 2 and 2bis, or even 2 and 3.
   - The program gives 2b its own row, as "missing from en", and says that the English "3" has no counterpart. If 2b has "4 ans", the 4 isn't quoted as a figure. 2(a) and 2(b) fare the same. All 26 generated pairs with just such a split were misaligned.
   - With nothing split, en 1, 2, 3 against fr 1, 2(a), 3 reports paragraph 2 as missing on both sides, and its "500" isn't compared with "600". NOTES.md says that a difference in labels isn't a finding.
4. **References to different inserted provisions agree.** Rule 5 wants a finding for each of these, and each passes.
   - en "Article 5(1a)", fr "article 5(1b)" or "article 5(1 ter)". The right "article 5, paragraphe 1 bis" is reported, as is de "Artikel 5 Absatz 1a".
   - en "article 5-bis", fr "article 5-ter" or "article 5". The right "article 5 bis" is reported.
   - en "paragraph 1(a) bis", fr "paragraphe 1 a) ter" or "paragraphe 1 a)".
   - en "Article 2(1)(ba)", fr "article 2, paragraphe 1, point ca)".
5. **A minus sign is lost after a slash, a caret or an ellipsis.** NOTES.md says that a dash is one if it touches its number, and not a word or an amount before it.
   - en "a tolerance of +5/-3 mm", fr "une tolérance de +5/+3 mm" should be reported. It passes, as do "1.5 × 10^-6" against "1,5 × 10^6", and "between −25 and 18 °C" against ru "−25…−18 °C".
   - The right "+5 mm et -3 mm" is reported, and so is the right "between −25 and −18 °C".
6. **A multiplier that doesn't come straight after its digits is lost.**
   - en "150 tonnes", zh "150多万吨", which is over 1.5 million tonnes, should be reported. It passes, as does fr "un fonds de 5 dollars" against de "ein 5-Millionen-Dollar-Fonds".
   - en "a 5-million-dollar fund", fr "un fonds de 5 millions de dollars" should pass. It's reported as `"5", "million"` against `"5 millions"`.
   - en "from 20 to 30 thousand tonnes", fr "de 20 000 à 30 000 tonnes" should pass. It's reported as `"20"` against `"20 000"`. So is en "between 5 and 10 million dollars" against zh "500万至1000万美元".
7. **Some levels of a reference aren't read, so a wrong one passes.** Rule 5 wants a finding for each.
   - en "article 5, paragraph 2, (a)", fr "article 5, paragraphe 2, b)" passes.
   - en "paragraph 1(a)", zh "第1款(a)项(ii)目" passes, and the right "paragraph 1(a)(ii)" is reported. So is "subparagraph (b)" against the right "(b)项".
   - With `number_first`, and "melléklet" and "és" listed, en "Annex II" agrees with Hungarian "az I. és II. melléklet". The right "Annexes I and II" is reported, and so is "Articles 5 and 6" against "az 5. és 6. cikk".
8. **The advice for a Chinese inserted article can't be followed.** Labels en "Article 5 bis", zh "第五条之二" are reported as missing on both sides, with advice to add the words to the conventions. NOTES.md gives 之二 as an insertion that they don't list. Listing it in `insertions` should pair them. It's refused with exit code 2: `expected one word, but found "之二"`. Listing 之, with or without 二, doesn't pair them either.
9. **A subscript isn't a figure, but the same digit on the line is.** en "emissions of CO2", fr "émissions de CO₂" should pass. It's reported, as is "500 km2" against "500 km²". en "CFCl₃", fr "CFCl₂" are different substances, and pass, as does "U²³⁵" against "U²³⁸".
10. **Other right translations are reported.** Each of these should pass.
    - en "25,000 tonnes", zh "两万五吨" is reported with `[20005]`, and the wrong "20,005 tonnes" passes. "5‰" is reported against "千分之五", though "5 per cent" agrees with "百分之五".
    - en "5 May 2027" is reported against ru "«5» мая 2027 г." and "5-го мая 2027 года", and en "on 5-May-2027" against fr "le 5 mai 2027". So is "from May to July 2027" against zh "2027年5至7月".
    - Labels en "Annex IA", fr "Annexe IA" aren't understood, nor are "Annex IIa" and "Annexe IIa", so the annex's figures aren't compared. In wording, NOTES.md has these forms read.

### Gaps for the owner to decide
README.md or NOTES.md names each of these, or leaves it to the conventions. Each was seen, and could hurt a user.
- **A column of amounts that has slipped by a line outweighs the labels.** Both versions list six States as (a) to (f). English gives them 100 to 600 tonnes, and French 200 to 700. The table pairs Denmark with Canada, and so on. The first and last lines are reported as omissions, and no figure is said to differ.
- **A paragraph's label isn't compared, even when it's a table's first column.** Continuation lines of a tab, "2028", a tab and "600" agree with those that have "2029". A wrong paragraph number passes too, as in 1, 3, 3, 4 against 1, 2, 3, 4, though other paragraphs may cite it.
- **An insertion that's set off in a label is taken for a title.** "Article 5" is paired in silence with "СТАТЬЯ 5 БИС", "Статья 5 (бис)" and "Article 5AB", and "ARTICLE 5 UNDECIES" with "ARTICLE 5 DUODECIES". So is "Articles 5 to 7" with "Articles 5 et 7".
- **One record whose label is typed differently breaks its article in two.** If French has "Article 1" and then "Article 1.", its first paragraph is reported as missing on both sides. So it is for "Artículo 1" with its accent encoded in two ways, where the labels look the same.
- **A paragraph whose wording is just "..." is no omission.** It passed against 200 characters of English with no figure.
- **A multiplier by itself is doubtful, even in a table's heading.** "(in thousands of dollars)" agrees with "(en millions de dollars)".
- **Letters and Roman numerals only count next to a listed word.** "Annexes I, II and, where relevant, III" agrees with "annexes I, II et, le cas échéant, IV", "Category II" with "catégorie III", and "rule 5(a)" with "règle 5 b)".
- **A Cyrillic letter that looks like a Latin one is counted in the Russian alphabet.** "Annex B" is reported against "приложение В", which agrees with "Annex C". "subparagraph (c)" is reported against "подпункт с)", as item 17.
- **A schedule with many figures is slower than README.md suggests.** Two versions of one article took 27 s for 3,000 paragraphs of 20 figures, where README.md gives 3 s for 3,000. With 8,000 paragraphs of six figures, they took 92 s.
