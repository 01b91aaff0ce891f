# Reviews

## 2027-01-09, of e77772e

All runs used the built program and example/conventions.json. A quoted pair is the whole wording of one record in each version, unless it's called a label. "Passes" means that nothing was printed and the exit code was 0.

### What was tried
- About 350 handwritten pairs of wordings and labels, in the seven languages. The bugs below came from these.
- 22,200 generated pairs with a known answer: grouped numbers, ranges of dates and ranges of articles. None was wrong.
- 2,000 runs on random number words, marks and labels. None panicked, and each table had every paragraph once, in order and unchanged.
- 400 runs of three to six versions with articles left out. The articles were paired, the sheets matched the printed list, and `-q` changed nothing else.
- Links, pipes, a missing folder, a full standard output, empty files, the table as an input, and eight runs at once. No input was overwritten.
- Paragraphs with 4,000 lines of amounts, dates or ranges, which took at most 2 s.

### Bugs, worst first
1. **A decimal with no leading zero is read as a whole number after a sign such as ±, ≤, <, = or ¥.**
   - en "a tolerance of ±.5 per cent", fr "une tolérance de ±5 pour cent". It's ten times too large, so rule 5 wants a finding. It passes. So do "<.5 mg" against "<5 mg", and ".5-.75 inch" against "0,5-75 pouce".
   - The right translation, "±0,5 pour cent", should pass by rule 4. It's reported as `"5"` against `"0,5" [0.5]`. Without the ±, it passes.
2. **A reference to a different subparagraph passes.** en "under paragraph 1(a)(ii)", fr "selon le paragraphe 1 b) i)". NOTES.md says that a reference is compared level by level, and two levels differ, so rule 5 wants a finding. It passes, as does "article 5(1)(b)(iii)" against "article 5, paragraphe 1, point c) ii)". The stated limit is about separate figures that change places. Here each version has one reference, and "(a)" and "(ii)" aren't in the French at all.
3. **Digits before 千 or 百 lose their scale.**
   - en "3 tonnes", zh "3千吨", which is 3,000 tonnes. Rule 5 wants a finding, and README.md says that Chinese numerals need no listing. It passes, as does "2 dollars" against "2百美元".
   - The right "3,000 tonnes" is reported against `"3"`, though it agrees with "三千吨". "100 billion" against "1千亿" is reported too.
4. **An ordinary label unpairs its article, so none of its figures is compared.** Each pair below is the same article, and should share its rows. Each is reported as missing on both sides.
   - Labels en "Article 5", es "Artículo 5.º" or "Artículo 5º", the usual Spanish ordinal. With the wordings "The quota is 500 tonnes." and "La cuota es de 600 toneladas.", the 600 isn't reported, and nothing says that the label is at fault. That label does pair with "Article 5 (o)". In wording, "article 1" against "artículo 1.º" is reported as citing `[item 15]`.
   - Labels en "Article 5. Mid-term review", fr "Article 5. Examen à mi-parcours". NOTES.md says that a title's words don't count. So too "Article 5. E-commerce" or "Article 5. A common policy" against "Article 5. Commerce électronique" or "Article 5. Politique commune", "Article 5. Disputes" against "Статья 5. О спорах", and "Article 5. Third States" against "第五条 第三国".
5. **A number before "of" and an American date is taken into the date.**
   - en "Protocol No. 14 of May 13, 2004", fr "Protocole no 13 du 14 mai 2004". Both the protocol and the date differ, so rule 5 wants a finding. It passes.
   - The right "Protocole no 14 du 13 mai 2004" is reported, with `"14 of May" [--05-14]`. "resolution 1718 of October 14, 2006" against "résolution 1718 du 14 octobre 2006" is reported with the date `[1718-10-14]`.
6. **The Arabic item (هـ) isn't read.** That's how the fifth letter is usually written in a list. en "paragraph 2", ar "الفقرة 2 (هـ)" should be reported, as "الفقرة 2 (د)" is. It passes. The right "paragraph 2(e)" is reported as having no counterpart.
7. **German "Artikel 8 bis" is read as article 8.** en "article 8 bis, paragraph 1", de "Artikel 8 bis Absatz 1" cite the same thing and should pass. They're reported, while the wrong "article 8, paragraph 1" passes. As a label, "Artikel 8 bis" is read rightly.
8. **A hyphen after a Chinese word is read as a minus sign.** en "for 2020-2030", zh "2020年-2030年期间". NOTES.md says that a dash that touches a word or an amount before it is no minus sign, so this should pass. It's reported as `"2030"` against `"-2030"`. So are "uranium-235" against "铀-235", and "5 million-7 million" against "500万-700万".
9. **Other right translations are reported.** Each of these should pass.
   - en "at a point 12 nautical miles from the coast", fr "en un point situé à 12 milles marins de la côte". The English is reported as citing `[item 12]`, and the French 12 as having no counterpart.
   - en "120 million dollars", zh "1亿2000万美元", is reported as two numbers. So is "2,500,000" against ru "2 млн 500 тыс.".
   - en "The Parties, under article 5" with "(a) keep a register;" on the next line, fr "Les Parties, selon l'article 5 :" with "a) tiennent un registre;" on the next. The English is reported as citing `"article 5 (a)"`.

### Gaps for the owner to decide
README.md or NOTES.md names each of these, or leaves it to the conventions. Each was seen, and could hurt a user.
- **Versions are only compared with the first.** If English has no `number_words`, then en "six months", fr "six mois", es "siete meses" passes, though French against Spanish alone is reported. en "articles 5-9", fr "articles 5 à 9", es "artículos 5 y 9" passes too.
- **Order doesn't count.** "12°30' N" agrees with "30°12' N", and "01/05/27" with "05/01/27".
- **Units don't count.** "30 days" agrees with "30 mois", "5 per cent" with "5 pour mille", and "12°30' N" with "12°30' S".
- **Doubtful words hide real numbers.** "within one year" agrees with "sans délai", and "the first session" with "la seconde session".
- **A range's end may be an amount.** "articles 5 to 30" agrees with "l'article 5, dans les 30 jours".
- **Letters and numerals are only positions.** "Annex II" agrees with "annexe B", and "subparagraph (b)" with "alinéa ii)", even in a treaty that has both.
- **Trailing zeros don't count in a code.** Tariff "heading 84.10" agrees with "position 84.1".
- **A word that the example's conventions lack hides a difference, with no warning.** "Appendix I" agrees with "appendice II", "Annexes I and/or II" with "annexes I et/ou III", "article 5" with "المادة 5 مكرراً", and "5 dollars" with "5 مليارات دولار", which is five billion.
- **One paragraph dropped and another added can pass.** English items (a) register, (b) inspect, (c) report were paired in silence with French a) register, b) report, c) pay, all of about one length and with no figures. Rule 6 says "always".
- **A long annex under one label is slow in six versions.** 3,000 paragraphs took 51 s and 5,000 took 150 s. In articles of 30, the 3,000 took 0.9 s. README.md only gives times for two versions.
- **`-q .` refuses an input that's a link to another folder,** with exit code 2 and advice to edit package.stet.
