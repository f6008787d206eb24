# Notes

## Open questions
- **Should one sentence make a copy of a letter that has others too?** If two people reply with a
  stock opening and "I object to the closure.", their letter has two longer sentences, and the
  opening alone is 60% of it. The ticket says that such letters "take copies as today", which would
  take in everyone with that opening. It also says that one stock sentence never does that. For now
  the second wins, as rule 12.

## Rules that must always hold
1. A respondent counts once in a theme, however many of their excerpts lie beneath it.
2. A quotation matches the original text exactly, even where the report has to break its lines.
3. Form letters are labeled and counted, and their copies never pass for separate voices, even in a
   response that holds two letters.
4. An excerpt counts for nobody who didn't send its sentences, or wordings joined with them, together
   and in that order, and a writer's added remarks stay available for filing.
5. Nesting, merging and splitting themes never loses or changes an excerpt.
6. Every response that nobody has filed is listed in the report.
7. The analyst's saved work is never lost or silently changed.
8. Setting a wording aside changes no count, takes nobody off the unfiled list, and leaves every
   other remark waiting.
9. No decision about wordings changes an excerpt, a quotation or which responses are copies, and
   parting a row gives back the counts as if it had never been joined.
10. No line of the report is wider than 80 columns, whatever is in the comments or the outline.
11. Nothing is cut short or left out to make the report fit.
12. One stock sentence never makes copies of letters that are mostly their writers' own words.
13. Nobody is counted for a short answer or an amount that they didn't give, unless the analyst
    joined the wordings, within the limits that README.md states.

## Other rules
- Ids have to be present and different. Other columns, and rows of empty cells, are ignored. The
  first row shows whether commas, semicolons, tabs or bars separate the cells.
- The analyst sets the stance of each excerpt, so a respondent can support one theme and oppose
  another. One with excerpts on both sides of a theme is mixed. Neutral excerpts don't change a side.
- A form letter needs two respondents and about 13 words. It's found when two letters each share
  60% of their four-word phrases with the other, and any letter with 60% of that wording is a copy.
  A letter of 13 different words or more that two respondents sent word for word is always found.
- But where the wording has just one sentence of more than four words, it also has to be 60% of a
  copy's own phrases. Where it has several, a response with phrases from just one of them is no copy
  if most of its phrases aren't the letter's. Both hold for "Also in:" too.
- A response with the wording of two letters is a copy of the larger, and the other waits as its
  addition. The report lists it under the smaller after "Also in:".
- An excerpt there is a copy of the smaller letter if it touches only that letter's sentences, which
  include rewordings of them and remarks that its senders have. It's cited and tallied as that
  letter, but it counts for the same responses as any other addition. One that touches the sentences
  of several letters is a copy of the largest of those.
- Form letters are labeled A, B and so on, largest first, so labels can change when the comments do,
  or when a response is marked as not a copy.
- An excerpt from a form letter counts for every copy that has the same whole sentences in the same
  order, with nothing between them but that writer's additions or signature.
- Sentences are compared apart from case, spacing, punctuation and the sender's own full name. A
  symbol, such as an emoji, a minus sign or any mark in a box, has to match. Where copies have the
  same words, their sentences end wherever most of them end one.
- These are symbols too: a character that stands for a number, a mark directly between two digits, a
  per cent sign, a minus directly before a number or its currency sign unless it directly follows a
  letter, and ">" before one unless it's among the marks that begin a quoted line. All kinds of dash
  are alike there, as a minus too, and so are all kinds of per cent sign.
- A line of at most four words, not counting symbols, is a sentence by itself if the line right
  above it ends in a question. A full stop inside it still divides it. No other single line break
  ends one.
- A signature is the full name in the `respondent` cell. Any other is a remark, so if that cell has
  e-mail addresses, or letters end with a postal address, every copy waits until that's read or set
  aside.
- An answer has to follow the same question or statement. A sentence is an answer if at least half
  of its senders have it right after a question, or if two senders each have it in two places.
- A sentence of at most four words, not counting symbols or a mark in a box, stands under the form's
  last longer sentence before it. Boxes, choices and prompts that the form repeats are passed over.
  Once any copy has moved it under another, it's an answer, and counts only under the same one.
  Leaving out or rewording the longer sentence isn't a move, and nor is having none before it. An
  answer under a rewording is another wording, until the two longer sentences are joined.
- A short question or a heading in between still has to match, for a sentence that's an answer to
  it. A statement there is a choice, and not a heading, if it has been moved, or if it comes first
  in some copies and others start with the next one instead. But it's a heading if a copy has the
  same sentence before it and after it. One that the form repeats is a heading only where every copy
  has it in the same place, after an answer that varies.
- A sentence is an addition unless more than half of the letter's senders have it. An addition is
  still a copy if another sender has it too, or if it rewords the form with fewer than five new
  words in a row. A rewording has four of the form's words in a row that the copy doesn't also have
  in one of the form's own sentences, or takes most of its words from a sentence that the writer
  left out. An excerpt that touches a writer's own words counts for that writer alone.
- Without the copies, a form letter counts once for each stance that it's filed with in a theme, for
  the sender who comes first in the file.
- A theme is flagged when leaving out the copies changes which side leads, takes away more than half
  of its respondents, or takes away more than half of its Support or of its Oppose. The note gives
  the first of those that applies. If both sides fall so, it gives both, support first.
- A response is filed once any excerpt counts for it. A copy's remarks wait until one of them is
  filed from that copy, even one that's set aside, or until each is set aside or filed from another.
  A blank response can't be filed, and stays listed.
- Filing a passage again under one theme changes its stance, each time that it's there, and from
  whichever copy of a form letter, in whichever joined wording. It can be under several themes.
- Once a response is marked as not a copy, what was filed from it counts for its writer alone.
  Whenever `i` makes other responses stop counting in one theme or more, whether it marks or unmarks,
  the notice says how many responses, and that `u` undoes it.
- A merge gives the target the other theme's excerpts and subthemes. A split makes a sibling. Only a
  theme with no excerpts and no subthemes can be deleted.
- Joined wordings are one sentence in every rule. So the same answer to joined questions or
  statements is one row too, until those are parted, and a row that's form can be reworded from any
  of its wordings.
- An answer's wording includes what it answers, so a decision about "Yes." holds under that question
  alone. The list shows the question beside it.
- A decision belongs to the wordings, in every letter, and is kept when no copy has them. So `=` and
  `d` act on all that's joined with a row, even wordings that this letter lacks. Parting a row that's
  set aside leaves its wordings set aside.
- After `=` or `d`, the notice says how many responses start counting in some theme and how many
  stop, if any do, and that `u` undoes it.
- Narrowing the list looks at each wording as its first copy has it. Marks are dropped by narrowing,
  by a decision, by `i` and by undo. Choosing another letter drops the narrowing too.
- In the report, "Wordings joined" counts the wordings that the analyst joined herself, in rows where
  the letter has several of those. "Set aside in" lists the copies with an addition that's set aside.
  "In these words" counts those of a quotation's respondents who would count for it with nothing
  joined.
- Undo goes back 200 changes, within one session.
- The report cites responses by id and not by name. It shows each form letter by its longest
  sentence that lacks the sender's full name. That sentence is chosen as if there were no decisions.
  The report is rewritten only when `p` is pressed.
- The report breaks lines at any space but a no-break one. A tab in a quotation reaches to the next
  multiple of eight columns.
- An id that fills a line of the report leaves its comma to the next. One that's too wide for any
  line is broken like other text.
- A theme's number that leaves under two columns for its title is wrapped together with the title,
  and they continue after four spaces.
- Some programs don't start a new line at a vertical tab, a form feed or one of Unicode's own line
  breaks. So the report adds a line feed after one in a quotation, where the lines on both sides
  wouldn't fit as one.
- A search ignores case, accents, spacing and the kind of apostrophe.
- Work is saved within about a quarter of a second of a change, and at exit. If that last save fails,
  the work is printed instead. Only one program can have a folder open.
