# Reviews

## 2027-01-09, at d03be59

I typed into the built program through a terminal, and read its reports. I tried questionnaires in
several layouts, symbols and invisible characters, odd CSV files, the ticket's cases, and the
report's width in a dozen scripts. I tried saved work that was cut short, replaced or reached through
a link, signals, and late changes to the comments. 300 sessions of random keys on odd text gave no
panic, and each gave the same report after a restart. A thousand comments of 5,000 words each took
at most 4 s for any step. I found nothing wrong with the report's layout.

Below, the ids are R1, R2 and so on, and each sender has a different full name unless one is given.
*The letter* is: "I oppose the plan to close the Mill Road library. Children do their homework there
every single afternoon. The nearest other branch is two buses away. Please withdraw the proposal."

### Bugs, worst first

**1. People who said No are counted as saying Yes, when a form asks "Do you agree?" twice.**
- Input: R1 sends "We propose to close the Mill Road library next spring. Do you agree? Yes. We
  propose to open the central library on Sundays instead. Do you agree? No." R2 to R5 send the same
  with "No." first and "Yes." second. In R1, press `→` `→` `s`, and file that "Yes." under Closure.
- Right: Closure has 1 in support, and R2 to R5 are unfiled, since they refused the closure. An answer
  "has to follow the same question or statement" (NOTES.md), and README.md's limit is only for answers
  of more than four words.
- Seen: 5 in support, nobody unfiled and "0 with additions". Filing R2's first "No." there as opposing
  then gives 5 mixed, where 1 supports and 4 oppose. The count is right if the proposal's own sentence
  is filed with the answer.

**2. People who gave the same answer are left out, depending on their answer to the question before.**
- Input: each response has four lines: "Should the council close the Mill Road library next spring?",
  an answer, "Should the central library be open on Sundays instead of Mondays?" and "No". The first
  answer is "Yes" in R1 and R2, and "No" in R3 to R5. No answer has a full stop. File R1's last "No"
  under Sunday. Then, by words, file R1's "Yes" and R3's first "No" under Closure.
- Right: Sunday has 5, since all five gave that answer to that question. It does have 5 when the
  answers end in full stops, and punctuation isn't meant to tell copies apart.
- Seen: Sunday has 2, and no response is listed as unfiled or waiting, so nothing shows the loss. The
  report shows the letter as "No" followed by the second question.
- Sunday has 2 with full stops too, if the first answers are letters: "Which of the options for the
  Mill Road library do you prefer? A. Should the central library be open on Sundays instead of
  Mondays? No." in R1 and R2, and the same with "B." in R3 to R5.

**3. Sentences with different amounts or choices are counted as the same.**
- Input: R1 to R3 add the first of a pair below to the letter, and R4 and R5 add the second. File that
  sentence from R1.
  - "The change should be -£50." and "The change should be £50."
  - "The budget should be cut by ¼." and "The budget should be cut by ¾."
  - "Which option do you prefer? I choose ①." and the same with "③" (file "I choose ①.").
  - "My score for the plan is:-5." and "My score for the plan is:5."
  - "The fee should be >5 pounds." and "The fee should be 5 pounds."
- Right: 3 respondents, with R4 and R5 unfiled, as with "-50" and "50", or "1/4" and "3/4". NOTES.md
  says that a minus sign or another symbol has to match, and a fraction isn't punctuation.
- Seen: 5 respondents, nobody unfiled and "0 with additions". So R4's and R5's own figure never comes
  up, and the report quotes R1's for all five.

**4. A Turkish name in capitals counts as a second respondent.**
- Input: "Ayşe Yılmaz" sends "Close it now.", and "AYŞE YILMAZ" sends "It is always empty." File both
  under one theme.
- Right: 1 respondent, since README.md says that names match apart from case.
- Seen: 2, with or without the copies.

### For the owner to decide
These follow README.md or NOTES.md, or fall in a gap that they name, but each could hurt a user. I saw
them all. The first four are under Limits in README.md.

- **A long answer counts under the wrong statement.** One sender answers two statements with "I agree
  with this part of the plan." and "I do not want this to happen at all.", and four answer the other
  way round. Filing the first answer alone gives 5 in support, with no warning.
- **Some campaigns go unlabeled.** No form letter is found in 20 copies of "Save Mill Road library,
  our children need it.", or in 20 of the letter that each add 30 words of their own.
- **The order of the rows changes the count without the copies.** Three send the letter, one with a
  remark, and both are filed in one theme. It shows 3/1 if that writer comes first, and 3/2 if second.
- **A sender's terminal escape reaches report.txt,** such as one that clears the screen.
- **A placeholder that isn't on the list is one person.** Two supporters and an opponent, each signed
  "Not provided", count as 1 mixed. 30 copies signed "Member of the public" are no form letter, and
  count as 1. Only the report's total of respondents hints at it.
- **Punctuation that carries the answer is ignored.** "My rating of the plan: *" counts for those who
  gave "*****". So does ":)" for ":(", and "5%" for "5". None of them waits as an addition.
- **Filing one remark stops the writer's others from waiting, even one that's set aside.** A copy adds
  "I use a wheelchair and no bus has a ramp. Sent from my phone." Once the second is filed, the first
  is on no list of what's waiting.
- **Someone who quotes the letter to reject it counts as its sender,** until `i` is pressed. Their
  remarks do wait.
- **Saved work that changes while the program is open is overwritten without a word.** I replaced
  analysis.json with another version, and the next filing wrote over it, with no backup. And once the
  open folder has been renamed, a second program can start under the old name. Both then save there
  and exit with 0, and one's work is gone. Rule 7 says that saved work is never lost.
