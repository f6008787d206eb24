# Themes from public comments

This is a terminal program for an analyst who has to report what people said in a public
consultation. You read the responses, and file excerpts from them under themes of your own. The
program counts the separate respondents in each theme, finds the form letters, and shows support and
opposition with and without their copies. It saves a report with the counts, the quotations that you
chose and the responses that are still unfiled.

## Try it
The example has 19 responses to a plan to close a library. Build the program and open them:

    stet build
    tmp/main example/comments.csv tmp/library

1. Press `↓` and `→` to select the objection in Tom Okafor's letter. Press `o`, type `Closure` and
   press Enter. That files it as opposing, for all nine senders of form letter A.
2. Press Space twice, to reach the remark that Zoë Lindqvist added, and `o` and Enter to file it.
3. Press `2` for the themes. Closure shows `9/2`: nine respondents, or two without the copies.
4. Press Tab and `c` to choose a quotation, `p` to save the report, and `q` to quit.

The report is in `tmp/library/report.txt`, and its theme reads:

```
1  Closure
                    All  Support  Oppose  Mixed  Neutral
    With copies       9        0       9      0        0
    Without copies    2        0       2      0        0
    Form letter A: 9 of these respondents.
    Note: 7 of these 9 respondents are here only through copies of a form
    letter.

    > I oppose the plan to close the Mill Road library.
    Response R02 (opposes; form letter A, 9 respondents)
```

## Working on your own comments
The first argument is a CSV file in UTF-8 with the columns `id`, `respondent` and `text`. It's never
changed. The second is a folder, where your work is saved as you go in `analysis.json`, and where
`p` saves `report.txt`. Run the same command to carry on.

Press Space to go to the next response that's waiting, select what it says, and file that under a
theme. Nest, merge and split the themes as your understanding grows.

An excerpt from a form letter counts for every copy that has the same whole sentences in the same
order, so you file the letter only once. The sentences that most of its senders have are its *form*.
Any other is an *addition*, which waits for you to read it. A theme's count without the copies keeps
everyone's own words, and counts a form letter once for each stance that it's filed with there.

| Screen | Keys |
|-|-|
| Any | `1` `2` `3` switch screens, `u` undo, `p` save the report, `?` all the keys, `q` quit |
| Responses | `←` `→` select a sentence, `v` extend, `w` go by words, `s` `o` `n` file as supporting, opposing or neutral, Space next one waiting, `/` search, `i` this isn't a copy, `-` set aside the selected additions |
| Themes | `a` `A` add a theme or a subtheme, `r` rename, `n` nest, `m` merge, `K` `J` reorder, `d` delete |
| A theme's excerpts (Tab) | Space mark, `x` split off, `m` move, `c` quote, `s` `o` `n` change the stance, `d` unfile |
| Form letters | Enter open a typical copy, Tab list the letter's wordings |
| A letter's wordings (Tab) | `/` narrow, Space mark, `a` mark all that are shown, `=` join, `d` part, `-` set aside or bring back, Enter open the first copy, `←` `→` scroll the full text |

### A form letter's wordings
Campaign mail varies, so the program may not see that two sentences are the same, or that one holds
nothing to file. Each version of a sentence is a *wording*. On the Form letters screen, Tab lists a
letter's wordings with how many respondents sent each, and whether it's form, an addition or set
aside.

- **If a town or an address is merged into a sentence,** narrow the list to it with `/`, and press
  `a` and `=`. Those wordings are then one sentence in every rule, for excerpts that you've filed
  already too. `d` parts them again.
- **If an addition holds nothing to file,** such as an address under a signature, press `-` on it,
  here or in the response. It no longer waits or makes a copy "with additions", and no count
  changes. It's shown dim, and can still be filed. `-` again brings it back.

Each decision is saved, and is one step of undo. It holds in every letter and for late responses.
The report shows what rests on it: "Wordings joined: 3 into 1" and "Set aside in: R1, R2" under the
letter, and "5 respondents, 2 in these words" under a quotation.

### Late responses
Late responses can be added to the CSV file between sessions. If one that you filed from is removed,
or its filed words change or move, the program names it and won't start. `--drop-changed` then
unfiles those excerpts, and keeps the old work as `analysis-before-drop.json`, with a number added
if that name is taken.

### Who counts as one respondent
Responses with the same `respondent` cell, apart from case and extra spaces, are from one
respondent, so two people with one name count as one. But each unsigned response is a separate
respondent. A cell is unsigned if it has no letter or digit, or if all of it, apart from case,
spacing and punctuation, is one of these: Anonymous, Anon, Name withheld, Withheld, Confidential,
Redacted, Not given, Unknown, None, N/A.

## How the report is laid out
After an introduction come the themes, each with its counts, any note and your quotations. Then come
the form letters, the responses that are unfiled and the copies whose remarks are.

No line is wider than 80 columns, as a terminal shows them: a Chinese character takes two, and an
accent over a letter takes none. Nothing is cut short. A longer line continues below, with as many
words on each line as fit. A word that's too wide for any line starts on a fresh one, or right after
its theme's number, and is broken between characters.

```
1.1  Closing the branch would leave children and older residents with nowhere to
     study, borrow books or get online
                    All  Support  Oppose  Mixed  Neutral
    With copies      40        0      40      0        0
    Without copies    1        0       1      0        0
    Form letter A: 40 of these respondents.
    Note: 39 of these 40 respondents are here only through copies of a form
    letter.

    > Children do their homework there every afternoon, and many have nowhere
    | else to go.
    Response R1 (opposes; form letter A, 40 respondents)
```

- **A title** continues under its own first letter.
- **Notes, citations and lists of ids** continue at their own margin. An id that can fit on one line
  is kept on one, even if it has spaces, so you can search for it.
- **A quotation** has `> ` before each of the writer's own lines, and `|` before a line that only
  continues the one above. All that follows the `|` is the writer's, even the space, so there's none
  where a word was broken. Delete the `|`, its margin and the line break before it, and you have the
  writer's line exactly.

## Limits
These are grouped by what you would notice.

### The number of respondents looks wrong
Correct the `respondent` cells in the CSV file.
- Names don't match across a Turkish i or a missing space. So "Yılmaz" and "YILMAZ" are two people,
  and so are "J. Smith" and "J.Smith".
- A placeholder that isn't listed above, such as "Not provided", is one respondent. Empty those
  cells.

### A campaign isn't found
Its senders then count as separate voices, so say so when you report. A letter is missed if:
- it's in Thai, or it's a slogan of under 13 words
- nearly every writer adds more than two thirds of its length
- fewer than two respondents sent it without a larger form letter in the same response

If a letter has only one sentence of more than four words, that can't be told from a stock opening.
So a copy that adds more than about two thirds of its length is missed too.

### Someone's own words count as a copy
- Short replies that are mostly the same opening are listed as a form letter. If that opening is two
  sentences of more than four words each, everyone who used both is a copy, however much else they
  wrote. So is someone who has one of them, and four words in a row from the other. Press `i` on
  those short replies.
- A short remark passes for a rewording if it has four words in a row from a sentence of the form
  that its writer left out or changed.

### An answer counts for people who gave it to another question
File the answer together with its question, statement or heading, by extending the selection with
`v`.
- **A long answer,** of more than four words, can't always be placed by itself. It may count for
  everyone who gave it under any of the form's statements. Even with its statement it may, where
  several responses add the whole questionnaire to a larger form letter.
- **An answer under a short heading,** such as "Agree." under "Sunday opening.", is tied to it only
  in some forms, as when two senders each give it under two headings. Otherwise it counts for
  everyone who gave it under the same longer sentence. That can also happen under a heading that the
  form repeats or that only one sender has, with boxes or a list under a short question, and under a
  question that most senders don't have in the same words, until you join its wordings.
- **An answer whose question was dropped,** or mostly rewritten, may count under the question
  before. A copy that skips a question can look the same, so its answer to the one before counts for
  both, unless other copies show that answer in both.
- **A choice in a list** can pass for a heading, or for a question if it has more than four words
  and most senders have it. The choices after it may then count under the wrong question, or be
  listed as separate wordings.

### People who said the same are counted apart
Join the wordings in the letter's list.
- An answer with no full stop runs into the next line, so the next question has several wordings.
  That doesn't happen if a blank line follows it, or if it has at most four words and is on the line
  right below a question mark.
- An answer such as "A." is taken for an initial, so it runs into the next sentence too.
- "1,000" and "1000" are different wordings.

### People who said different things are counted together
Read the copies before you rely on such a count. Pressing `i` on one takes it out of its letter.
- Some marks in an amount are taken for punctuation. So ".5", "(5)", "~5", "5‰" and "- 5" all count
  as "5". So does ">5" at the start of a line, as e-mail quotes that way, and "is-5" counts as
  "is 5".
- Stars and smileys made of punctuation are ignored, so "*" counts for "*****", and ":)" for ":(".

### Something is missed, though nothing is waiting
- Filing one remark stops its writer's others from waiting, even if that one was set aside. So read
  all of a copy's additions before you go on.
- A copy that lacks one of an excerpt's sentences doesn't count for it. If another excerpt counts
  for that copy, it misses the theme unseen. So file a letter's sentences one at a time.

### A count changes, or a key does less than you expect
- Late responses can regroup a response that holds two letters, and lower a count with no notice. So
  file from a copy that holds just one, and compare the counts after you add responses.
- The count without the copies can depend on the order of the rows. A form letter counts there for
  its earliest sender in the file, who may be counted for their own words already. That sender can
  differ from theme to theme, so this count can be lower in a theme than in its subtheme.
- A passage that's filed from two copies is two excerpts, and a key acts on one. Mark both first.

### A decision about wordings no longer holds
Join the new wording, or set it aside, again.
- An answer's wording includes what it answers. So if late responses or a join change what a
  sentence is taken to answer, or where it ends, it's listed as a new wording.
- Work from an earlier version may name wordings that are now divided or compared differently. Those
  are a short answer, a short line below a question and the sentence that it ran into, and a
  sentence with an amount such as 1.5, 5%, ¼, -£50 or –5. Every other decision holds, and so does
  every excerpt and quotation, though counts can change.

### Work is lost
Replacing the saved work, or renaming its folder, while the program is open can lose work. Quit
first.

### The report looks odd
Read it in an editor, and don't print it to a terminal.
- Quotations are exact, so the report can hold a terminal escape that a sender wrote. And a
  quotation's lone carriage returns get no line feeds, so its lines may be drawn over each other.
- Two letters can be shown by the same sentence. Their lists of responses tell them apart.
- A title or an id may have a `>` or a `|` of its own, which can land at the start of a line. A
  quotation always has its citation, or its letter's "Responses:", right below it.

## What's proved
A proof holds for every input, while a test tries only some. The numbers below are those of the
rules in NOTES.md. The proofs don't rule out a crash.

**How the comments are read is only tested,** and every count rests on it. That's reading the CSV,
matching names, finding the form letters, dividing them into sentences, and deciding which sentences
are the same, which question an answer belongs to, and what's a signature, an addition or a writer's
own words. The proofs take those findings as given, so a count can still be wrong. The limits above
have the cases that are known.

**So are the screens, the keys and the report.** The proofs are about what's worked out and saved,
and not about what a key acts on or how the answer is shown.

1. **Respondents.** A theme's counts cover exactly the excerpts in it and beneath it, at any depth,
   and are never out of date. Each respondent is counted once, as support, oppose, mixed or neutral,
   whichever fits. Two responses have one respondent exactly when they're signed with names that
   match. No two responses have the same id.
2. **Quotations.** A quotation is exactly the text at its place in the response. Where one of its
   lines is broken to fit the page, the parts add up to exactly that line.
3. **Form letters.** A response is labeled with one letter at most, and with none once it's marked as
   not a copy. Each letter has at least two respondents, counts each of them once, and lists exactly
   the responses with its label. The count without the copies keeps everyone's own words, and just
   one sender of each letter for each stance. In a response that holds two letters, a copied excerpt
   belongs to the smaller exactly when it touches only that one's sentences. Each letter's share of a
   theme, the warnings and the "Also in" lists are only tested.
4. **Whom an excerpt counts for.** It always counts for its writer. It also counts for each copy of
   the same letter that has its sentences in the same order, with only additions between them, and
   for nobody else. But it counts for its writer alone if it's only a signature, or touches words
   that came from neither that letter nor its other senders.
5. **The outline.** Adding, renaming, deleting, nesting, reordering, merging and splitting themes,
   and moving excerpts, never lose, repeat or change an excerpt, and every subtheme has a parent.
   A move or a split takes just the chosen excerpts to the other theme. Renaming, filing, unfiling,
   changing a stance and choosing a quotation make the change that's asked for, and no other. Where
   themes and excerpts end up after the other changes is only tested. So is changing a passage's
   stance when it's filed again from another copy.
6. **What's waiting.** A response is unfiled exactly when no excerpt in any theme counts for it. A
   filed copy's remarks wait until any one of them is filed from that copy, or each is set aside or
   filed from another, and no longer.
7. **Saved work.** A change stays marked as unsaved until a save of it succeeds, and a save is tried
   whenever the screen closes, even after an error. A save holds every theme, excerpt, decision about
   wordings and "not a copy" mark. Reading it back gives exactly that work, or else reports a
   problem. Starting the program leaves the saved work alone, except that `--drop-changed` rewrites
   it after making a backup. It's only tested that the program then opens the work that it read, or
   refuses it if the filed words have changed. So are which files are used, how soon a save happens,
   keeping a second program out, and that `--drop-changed` keeps the excerpts that haven't changed.
8. **Setting aside.** It changes no theme's counts, and takes nobody off the unfiled list. It only
   stops a copy from waiting once each of its remarks is set aside or filed.
9. **Joining.** Neither it nor setting aside changes an excerpt, or which responses are copies.
   Joining or parting rows leaves your other joins as they were, and the counts depend only on the
   joins that stand now. What a join does to the list and the counts is only tested. It can reach
   other rows, as when joining two questions makes one row of the same answer to both.

## What's checked as it runs
Each time that the work is loaded, its excerpts are checked against the comments, and its themes for
having parents.

## What's only tested
Undo is only tested, as is everything that's named so above. These are the main tests:
- src/clerk.tests works out a generated consultation by hand, with nested themes, two campaigns,
  shared remarks and decisions about wordings. The findings and the report's text are compared with
  it. The outline and the joins are compared with plain models too.
- That a stock sentence makes no copies, and that nobody is counted for another's short answer or
  amount (rules 12 and 13), are tested on generated replies, questionnaires and figures.
- The report's width, and that no title or id loses anything to it (rules 10 and 11), are tested on
  generated titles, ids and quotations, with tabs, emoji and outlines up to 47 deep. Where a title
  breaks is compared with a plain model.
- src/main.tests runs the program through kills, power cuts and disk faults while it saves or drops,
  and starts three copies on one folder. It also runs the example at the top of this page.
- test/run.py takes the built program through a thousand comments.

The thresholds for finding form letters have been tried only on made-up comments.

## Where things are
`stet test` runs the tests, and `stet prove` checks the proofs. NOTES.md has the program's other
rules.

| In src/ | What it has |
|-|-|
| responses, prose | Reading the comments, and their sentences and words |
| amounts, boxes, quoting | The marks of an amount, of a tick box and of quoted e-mail |
| grouping, form_letters | Finding the form letters, and labeling them |
| additions, sharing | What each writer added, and whom an excerpt counts for |
| division, comparison | Where a letter's sentences end, and which of them match |
| answers, clues, sections | What a sentence answers, and the evidence for that |
| joins, wordings | The wordings that are one sentence, and a letter's list of them |
| outline | The themes and their excerpts |
| tally, findings, study | The counts, and what's waiting |
| report, saved_work, workspace | What's saved |
| page | Fitting the report's lines into 80 columns |
| app, deciding | The state of the interface, and its actions |
| selection, marking, search | Selecting text, marking rows and finding words |
| view, *_view, dialogs, main | The screens and their keys |
| analyst, clerk, letters, questionnaires | The tests' helpers, and a slow model of the counts |
