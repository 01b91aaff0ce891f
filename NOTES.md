# Notes

## Rules that must always hold

### Paragraphs
1. Every paragraph is in the table exactly once, in its original order.
2. No paragraph's wording is changed.
3. A row never joins paragraphs of different articles.
4. A paragraph that has no counterpart in some version is always reported. So if one version's article begins at paragraph 1, and another's begins higher without running on, paragraph 1 is reported as missing.
5. If two versions of an article have different numbers of paragraphs, the run says so and exits with 1.

### Figures
6. The same number, written with different grouping or decimal marks, is never reported. In languages that don't group in fours, that includes a number with four decimals, whether each version has a point or a comma.
7. A figure, date or cross-reference that one version of a row has and another lacks is always reported, unless its words can be read so that they agree.
8. A range never hides a wrong end, whether of references or of dates.
9. No part of a spelled number is ever dropped, so "vingt et un" never agrees with "twenty".
10. A doubtful word never hides an amount that the other version has in digits.
11. An insertion inside a number's brackets, as a word after a hyphen, or as a word after a bracketed level, is never dropped from a cross-reference. The exception is a word that's also a list word or a range word, as German "bis" is. After a bracket and a space, that's an insertion only where it can't lead on, so it isn't one in "Absatz 1 a) bis gilt".

### Files
12. A run never overwrites one of its inputs.
13. With `--queries`, every printed entry is, word for word, in the sheet of each language that it concerns, and in no other.
14. When a run with `--queries` exits with 0 or 1, its table, its printed findings and its exit code are the same as without it.

## Other rules
These are the ones that neither SPEC.md nor README.md gives.

### Records
- Invisible characters, such as direction marks, count for nothing, so a field that has only those and spaces is blank.
- An article is a run of records with one label, whatever kind of spaces it has. The table shows it as its first record has it. A label that comes back later starts another article.
- A record with blank wording is an omission if another version has wording there. A sentence that's missing from a paragraph only shows if it has a figure.

### Article labels
- Articles are paired, in order, only if their labels have the same numbers and name the same divisions. "Article V", "5" and "第五条" match, and so do "5 bis" and "5a". "5 bis", "5.1" and "5(a)" are all different. One that's renumbered or out of order is reported as missing on both sides. Where a label comes up twice, order and length decide.
- A label isn't understood if it has an unknown word outside its title, or if its number may go on, as in "Article Twenty–One" and "Article Thirteen Definitions". It's never paired by its position. Unless another version has the very same words, it's reported as missing on both sides, and its figures aren't compared.
- If the conventions have no word for "article", the word that most of a version's numbered labels begin with is taken for it. Rule 3 then relies on that word not meaning, say, "annex".
- A title follows the number, after punctuation or with a capital, or in Chinese after a space. A number word after a mark begins one too, as in "Annex: Third States". Its numbers count, and its other words don't, not even those in `number_words`. If only their titles tell two neighboring articles apart, neither label is understood.
- A division's name in a title counts only if it has a number, or is the whole title, as in "Article 1 (Annex)". One that's also some other heading, as "Partie" is, always needs a number.
- A division's name doesn't begin a title after a comma, and nor does "Article" in a label that has no article yet. The next word could be its number, as in "Annex I, Chapter Umpteen", so such a label isn't understood.
- "Annex I" is the first, except in a label that comes after a lettered one such as "Annex A".

### Paragraph labels and splits
- A paragraph's label is its position, so (c), в), iii. and 3 are alike.
- A paragraph's number is in digits, capital Roman numerals or Chinese numerals, as its article's first label is. A letter isn't one, and nor is (ii), or the 1) under a paragraph 1. If all of article 5's numbers are such as 5.1 and 5.2, they're 1 and 2.
- A version that lacks an article's first numbers also lacks the items under them, unless those could be the paragraph that it begins with.
- A paragraph may be split in two. A third piece, such as 2c, is reported as missing from the other versions. So is a second, if neither labels, lengths nor figures speak for a split.
- Lengths and figures can't keep 2a and 2b, or a lone 2(a), out of the row of another version's plain 2. They do decide for 2.1 and 2.2, if the pieces follow a 2 of their own, if the plain 2 has items or a blank label after it, or if the versions count from different numbers by running on. "2 bis" with no 2 before it skips 2.
- A split is listed after its row's other findings, with the start of each of its paragraphs.

### Comparing a row
- No text is taken as authentic, and a finding doesn't say which version is right. Where the first version lacks a paragraph, the others are compared with the first that has it.
- Each figure counts as often as it appears.
- Some words can be read two ways: "100 000 200 000" may be one number or two, and "in May 2000 tonnes" may hold a year. Rule 6 then outranks rule 7: nothing is reported if a second reading is just what the other version has. So "120 500" agrees with both "120,500" and "120 and 500", even in one run.

### Numbers in digits
- Leading zeros, and trailing zeros after the decimal mark, don't change a number. A minus sign does. A dash is one if it touches its number and not a word or an amount before it, so "5 -18" has one and "5-18" doesn't. Only − may have a space after it.
- A point, comma, apostrophe or space is understood even if the language doesn't use it, so 2.5 in Russian is 2,5. Any other mark has to be supplied. Before exactly three digits, such a point or comma groups if it can, as in 1.125, but not in 0.125 or 1 500.125. So 1.125 in Russian or Arabic is 1125: it agrees with an English 1,125, and is reported against 1.125. Before any other number of digits it's a decimal mark, except that a language with a multiplier for ten thousand may group in fours with its own marks, as in Chinese 123,4567. With no digit before it, it's only read before exactly four, as in .0825. Digits that fit no convention, such as 4.10.2, are compared as they're written.
- A single space between digits may lie between two numbers, except before a group such as 000. Nor may a no-break space, in a run of digits that has plain spaces too.
- If a run of space-grouped digits is partly wrong, just that part is reported, provided that the other version shows where its numbers end. Otherwise the run is quoted whole, as is one that's short enough to be one amount.

### Numbers in words
- Spelled numbers count in aligning just where they're compared, except that a doubtful one never does.
- Nothing is multiplied across a joiner, so "deux et cent" and "twenty and two hundred" are each two numbers. A joiner inside a word or between hyphens never separates, and one separates only if the other version has both numbers and neither is doubtful there.
- A doubtful phrase that follows an amount ends at a joiner, so "cinq pour cent et dix pour cent" has no 110.
- A count of periods may have digits in brackets or a second count after it, as in "les deux ou trois mois". "Ambos años" and "pour cent jours" are such counts. An ordinal is no count.
- A multiplier by itself is doubtful, as in "des millions", unless it's listed as a cardinal or follows a fraction. So are 百, 千, 万 and 亿.
- "One fifth" is the ordinal only if the other version has an ordinal or a cross-reference with that number. Digits need an ending or 第 for that, so it's reported against "5%" and "cinq".
- Between two languages with number words, ½ is 1/2. A fraction isn't multiplied, and "two and a half" is 2 and 1/2.
- A repeat may have an ordinal's ending, as in "thirtieth (30th)", or a multiplier after it. "Article 5 (five)" is just a reference, and "May 30 (thirty)" just a date.
- Three or more Chinese digits in a row are one number, and two are two. 点 is a decimal point. The forms for cheques, such as 壹, have to be listed.

### Dates
- A month's name is a date even by itself. It agrees with the very same word one for one, and "Mar" and "mar" aren't the same word.
- A date's year is from 1601 to 2199. Any other is compared as a number.
- A shared month or year is handed on along a list, with its commas, as in "3, 4 and 5 May". A word of up to three letters may follow the joining word, as in "le 3 et le 4 mai".
- If both versions have a range in one month, a day that differs is reported even if that number is elsewhere in the row.
- A doubtful word is a day of a range if it leads up to the date, or rises from it with no word to count. After a month, a doubtful cardinal that a word follows is no day, as in "en mai un État".

### Cross-references
- A cross-reference is only found by a word in the conventions' `references`, so "(a) above" isn't compared.
- A cross-reference is compared level by level, by position, so "article 5(2)(c)" matches "alinéa c) du paragraphe 2 de l'article 5". It isn't followed to its target. "5.2(c)" and "V:2(c)" are the same, and so are Annex 2a, 2A, IIA, II A and II.A.
- Only an item's (i), (v) or (x) may also be a letter. In a range, the other letters decide, so "(h) to (j)" has (i) inside it, and "(i) to (iv)" has four items. "(v) to (x)" may be letters or numerals.
- A small letter with no bracket is a cross-reference only after a word for "item", as in "Buchstabe a". So "paragraph a" agrees with "paragraphe b".
- A word that's both a division's name and some other heading, as "Partie" is a part and a Party, may be followed by an amount or a list's letter, as in "aux Parties 30 jours avant".
- A level may have several insertions, as in "5(1a) bis" and "5(1ab)", and all count. A word also counts inside a letter's brackets, as in "(a bis)", and after a level such as the 1 of "XX:1". Two letters, or a small one after a space, as in "article 5 (10 m)", are a unit, unless the bracket touches what's before it.
- A spelled reference may go on as a list or a range, or have an insertion. One that the conventions' `ordinals` begin takes all of its number, so "المادة الثانية والعشرون" is article 22.

### Lists and ranges of references
- What a range cites and the other version lacks is quoted as a list's entry is.
- A range that's followed by a lower level's name, as in "articles 5 to 9, paragraph 2", may be read as just its ends. A long dash marks a range of references only if it has no spaces around it.
- A range's last end is an amount, as in "article 5 to 30 days", only if the other version has that amount. Then nothing between the ends is cited.
- The last number of a list of references may be an amount in both versions if, in one of them, a comma sets it off and its clause goes on, as in "paragraph 2, 30 days after". After just "and" or "to" in both, it's a reference.

### Query sheets
- The table is written first, and then the sheets in the versions' order. A run stops at the first that fails, so after exit code 3 some may be from an earlier run. Each is whole.
- A sheet can't be written if it's a symbolic link, if its language's name has a slash, or if it turns out to be a file that the run has just written, as on a disk that ignores case.
