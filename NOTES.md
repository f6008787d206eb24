# Notes

## Rules that must always hold
1. A respondent counts once in a theme, however many of their excerpts lie beneath it.
2. A quotation matches the original text exactly, even where the report has to break its lines.
3. Form letters are labeled and counted, and their copies never pass for separate voices, even in a
   response that holds two letters.
4. An excerpt counts for nobody who didn't send its sentences, or wordings joined with them, together
   and in that order, and a writer's added remarks stay available for filing.
5. Nesting, merging and splitting themes never loses or changes an excerpt.
6. Every response that nobody has filed is listed in the report.
7. The analyst's saved work is never lost or silently changed.
8. Setting a wording aside changes no count, takes nobody off the unfiled list, and leaves every
   other remark waiting.
9. No decision about wordings changes an excerpt, a quotation or which responses are copies, and
   parting a row gives back the counts as if it had never been joined.
10. No line of the report is wider than 80 columns, whatever is in the comments or the outline.
11. Nothing is cut short or left out to make the report fit.
12. One stock sentence never makes copies of letters that are mostly their writers' own words.
13. Nobody is counted for a short answer or an amount that they didn't give, unless the analyst
    joined the wordings, within the limits that README.md states.

## Other rules
These are the ones that neither SPEC.md nor README.md gives.

### The comments
- Ids have to be present and different. Other columns, and rows of empty cells, are ignored. The
  first row shows whether commas, semicolons, tabs or bars separate the cells.

### Form letters
- **What makes a copy.** A form letter needs two respondents and about 13 words. It's found when two
  responses each share 60% of their four-word phrases with the other, and always when two
  respondents sent 13 different words or more word for word. A response with 60% of the letter's
  phrases is a copy, unless it may only share a stock sentence. So if the letter has just one
  sentence of more than four words, the shared phrases also have to be 60% of the response's. If it
  has several, a response with phrases from just one of them is no copy when most of its phrases
  aren't the letter's.
- **Two letters in one response.** A response that would be a copy of two letters is a copy of the
  larger, and the other is its addition. The report lists it under the smaller after "Also in:". A
  copied excerpt there is cited and tallied as the largest letter whose sentences it touches. A
  letter's sentences include rewordings of them, and remarks that its senders have.
- **Labels** are A, B and so on, largest first, so they can change when the comments do, or when a
  response is marked as not a copy.
- **Additions.** A sentence is an addition unless more than half of the letter's senders have it. An
  addition is still a copy if another sender has it too, or if it rewords the form with fewer than
  five new words in a row. A rewording has four of the form's words in a row that the copy doesn't
  also have in one of the form's own sentences, or takes most of its words from a sentence that the
  writer left out.
- **A signature** is the full name in the `respondent` cell. Any other is a remark, so if that cell
  has e-mail addresses, or letters end with a postal address, every copy waits until that's read or
  set aside.

### Comparing sentences
- **Where they end.** A line of at most four words, not counting symbols, ends a sentence if the
  line right above it ends in a question. Where copies have the same words, their sentences end
  wherever most of them end one.
- **Symbols.** Sentences are compared apart from case, spacing, punctuation and the sender's own
  full name, but their symbols have to match. Symbols include an emoji, any mark in a box, a
  character that stands for a number, a mark directly between two digits and a per cent sign. They
  include a minus directly before a number or its currency sign, unless it directly follows a
  letter, and ">" before one, unless it's among the marks that begin a quoted line. All kinds of
  dash are alike there, and so are all kinds of per cent sign.
- **Answers.** An answer counts only under the same question or statement, which the list of
  wordings shows beside it.
  - A sentence is an answer if at least half of its senders have it right after a question, if two
    senders each have it in two places, or if it's short and some copy has moved it.
  - A short sentence has at most four words, not counting symbols or a mark in a box. It stands
    under the form's last longer sentence before it, past any boxes, choices and prompts that the
    form repeats. It's moved if a copy has it under another. Leaving out or rewording the longer
    sentence isn't a move, and nor is having none before it, but an answer under a rewording is
    another wording.
  - A short question or a heading in between has to match too, for a sentence that answers it. A
    statement there is a choice, and not a heading, if it has been moved, or if it comes first in
    some copies and others start with the next one instead. But it's a heading if a copy has the
    same sentence before it and after it. One that the form repeats is a heading only where every
    copy has it in the same place, after an answer that varies.

### Filing and counting
- Each excerpt has its own stance, so a respondent can support one theme and oppose another. One
  with excerpts on both sides of a theme is mixed. Neutral excerpts don't change a side.
- Filing a passage again under one theme changes its stance, each time that it's there, and from
  whichever copy of a form letter, in whichever joined wording. It can be under several themes.
- A theme is flagged when leaving out the copies changes which side leads, takes away more than half
  of its respondents, or takes away more than half of its Support or of its Oppose. The note gives
  the first of those that applies. If both sides fall so, it gives both, support first.
- A blank response can't be filed, and stays listed.
- A merge gives the target the other theme's excerpts and subthemes. A split makes a sibling. Only a
  theme with no excerpts and no subthemes can be deleted.

### Decisions about form letters
- Once a response is marked as not a copy, what was filed from it counts for its writer alone.
- Joined wordings are one sentence in every rule. So the same answer to joined questions or
  statements is one row too, until those are parted, and a row that's form can be reworded from any
  of its wordings.
- A decision is kept when no copy has its wordings. `=` and `d` act on all that's joined with a row,
  even wordings that this letter lacks. Parting a row that's set aside leaves its wordings set
  aside.
- If `i` makes other responses stop counting in some theme, whether it marks or unmarks, the notice
  says how many, and that `u` undoes it. After `=` or `d`, it says how many start counting and how
  many stop, if any do, and that `u` undoes it.
- Narrowing the list looks at each wording as its first copy has it. Marks are dropped by narrowing,
  by a decision, by `i` and by undo. Choosing another letter drops the narrowing too.

### The report
- It cites responses by id and not by name. It shows each form letter by its longest sentence that
  lacks the sender's full name, chosen as if there were no decisions.
- "Wordings joined" counts the wordings that the analyst joined herself, in rows where the letter
  has several of those. "Set aside in" lists the copies with an addition that's set aside. "In these
  words" counts those of a quotation's respondents who would count for it with nothing joined.
- Lines break at any space but a no-break one. A tab in a quotation reaches to the next multiple of
  eight columns.
- An id that fills a line leaves its comma to the next. One that's too wide for any line is broken
  like other text.
- A theme's number that leaves under two columns for its title is wrapped together with the title,
  and they continue after four spaces.
- Some programs don't start a new line at a vertical tab, a form feed or one of Unicode's own line
  breaks. So the report adds a line feed after one in a quotation, where the lines on both sides
  wouldn't fit as one.

### A session
- A search ignores case, accents, spacing and the kind of apostrophe.
- Undo goes back 200 changes, within one session.
- Work is saved within about a quarter of a second of a change, and at exit. If that last save
  fails, the work is printed instead. Only one program can have a folder open.
- The report is rewritten only when `p` is pressed.
