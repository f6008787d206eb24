# Notes

## Open questions
- **What does "without the copies" leave of a form letter?** Here it still counts once, for its
  earliest sender, since somebody did hold that view. It could also be read as counting for nobody.
- **Who is one respondent?** Here it's whoever has the same `respondent` cell, apart from case and
  spacing. So two people with one name count as one, unless the file tells them apart.
- **Who decides support and opposition?** Here the analyst does, for each excerpt, so a respondent
  can support one theme and oppose another.

## Rules that must always hold
1. A respondent counts once in a theme, however many of their excerpts lie beneath it.
2. A quotation matches the original text exactly.
3. Form letters are labeled and counted, and their copies never pass for separate voices.
4. Nobody is counted for words that they didn't send, and a writer's added remarks stay available
   for filing.
5. Nesting, merging and splitting themes never loses or changes an excerpt.
6. Every response that nobody has filed is listed in the report.
7. The analyst's saved work is never lost or silently changed.
