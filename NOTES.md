# Notes

## Open questions
- SPEC.md names no authentic text. Each version's figures are compared with those of the first version on the command line that has the paragraph, and a finding doesn't say which is right.
- SPEC.md gives no layout for continued wording, the conventions or the outputs. README.md has the ones that were chosen.

## Rules that must always hold
1. Every paragraph is in the table exactly once, in its original order.
2. No paragraph's wording is changed.
3. A row never joins paragraphs of different articles.
4. The same number, written with different grouping or decimal marks, is never reported.
5. A figure, date or cross-reference that one version of a row has and another lacks is always reported.
6. A paragraph that has no counterpart in some version is always reported.
7. A run never overwrites one of its inputs.
