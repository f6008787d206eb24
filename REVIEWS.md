# Reviews

## 2027-01-09, at d03be59

I typed into the built program through a terminal, and read its reports. I tried questionnaires in
several layouts, symbols and invisible characters, odd CSV files, the ticket's cases, and the
report's width in a dozen scripts. I tried saved work that was cut short, replaced or reached through
a link, signals, and late changes to the comments. 300 sessions of random keys on odd text gave no
panic, and each gave the same report after a restart. A thousand comments of 5,000 words each took
at most 4 s for any step. I found nothing wrong with the report's layout.

Below, the ids are R1, R2 and so on, and each sender has a different full name unless one is given.
*The letter* is: "I oppose the plan to close the Mill Road library. Children do their homework there
every single afternoon. The nearest other branch is two buses away. Please withdraw the proposal."

### Bugs, worst first

**1. People who said No are counted as saying Yes, when a form asks "Do you agree?" twice.**
- Input: R1 sends "We propose to close the Mill Road library next spring. Do you agree? Yes. We
  propose to open the central library on Sundays instead. Do you agree? No." R2 to R5 send the same
  with "No." first and "Yes." second. In R1, press `→` `→` `s`, and file that "Yes." under Closure.
- Right: Closure has 1 in support, and R2 to R5 are unfiled, since they refused the closure. An answer
  "has to follow the same question or statement" (NOTES.md), and README.md's limit is only for answers
  of more than four words.
- Seen: 5 in support, nobody unfiled and "0 with additions". Filing R2's first "No." there as opposing
  then gives 5 mixed, where 1 supports and 4 oppose. The count is right if the proposal's own sentence
  is filed with the answer.

**2. People who gave the same answer are left out, depending on their answer to the question before.**
- Input: each response has four lines: "Should the council close the Mill Road library next spring?",
  an answer, "Should the central library be open on Sundays instead of Mondays?" and "No". The first
  answer is "Yes" in R1 and R2, and "No" in R3 to R5. No answer has a full stop. File R1's last "No"
  under Sunday. Then, by words, file R1's "Yes" and R3's first "No" under Closure.
- Right: Sunday has 5, since all five gave that answer to that question. It does have 5 when the
  answers end in full stops, and punctuation isn't meant to tell copies apart.
- Seen: Sunday has 2, and no response is listed as unfiled or waiting, so nothing shows the loss. The
  report shows the letter as "No" followed by the second question.
- Sunday has 2 with full stops too, if the first answers are letters: "Which of the options for the
  Mill Road library do you prefer? A. Should the central library be open on Sundays instead of
  Mondays? No." in R1 and R2, and the same with "B." in R3 to R5.

**3. Sentences with different amounts or choices are counted as the same.**
- Input: R1 to R3 add the first of a pair below to the letter, and R4 and R5 add the second. File that
  sentence from R1.
  - "The change should be -£50." and "The change should be £50."
  - "The budget should be cut by ¼." and "The budget should be cut by ¾."
  - "Which option do you prefer? I choose ①." and the same with "③" (file "I choose ①.").
  - "My score for the plan is:-5." and "My score for the plan is:5."
  - "The fee should be >5 pounds." and "The fee should be 5 pounds."
- Right: 3 respondents, with R4 and R5 unfiled, as with "-50" and "50", or "1/4" and "3/4". NOTES.md
  says that a minus sign or another symbol has to match, and a fraction isn't punctuation.
- Seen: 5 respondents, nobody unfiled and "0 with additions". So R4's and R5's own figure never comes
  up, and the report quotes R1's for all five.

**4. A Turkish name in capitals counts as a second respondent.**
- Input: "Ayşe Yılmaz" sends "Close it now.", and "AYŞE YILMAZ" sends "It is always empty." File both
  under one theme.
- Right: 1 respondent, since README.md says that names match apart from case.
- Seen: 2, with or without the copies.

### For the owner to decide
These follow README.md or NOTES.md, or fall in a gap that they name, but each could hurt a user. I saw
them all. The first four are under Limits in README.md.

- **A long answer counts under the wrong statement.** One sender answers two statements with "I agree
  with this part of the plan." and "I do not want this to happen at all.", and four answer the other
  way round. Filing the first answer alone gives 5 in support, with no warning.
- **Some campaigns go unlabeled.** No form letter is found in 20 copies of "Save Mill Road library,
  our children need it.", or in 20 of the letter that each add 30 words of their own.
- **The order of the rows changes the count without the copies.** Three send the letter, one with a
  remark, and both are filed in one theme. It shows 3/1 if that writer comes first, and 3/2 if second.
- **A sender's terminal escape reaches report.txt,** such as one that clears the screen.
- **A placeholder that isn't on the list is one person.** Two supporters and an opponent, each signed
  "Not provided", count as 1 mixed. 30 copies signed "Member of the public" are no form letter, and
  count as 1. Only the report's total of respondents hints at it.
- **Punctuation that carries the answer is ignored.** "My rating of the plan: *" counts for those who
  gave "*****". So does ":)" for ":(", and "5%" for "5". None of them waits as an addition.
- **Filing one remark stops the writer's others from waiting, even one that's set aside.** A copy adds
  "I use a wheelchair and no bus has a ramp. Sent from my phone." Once the second is filed, the first
  is on no list of what's waiting.
- **Someone who quotes the letter to reject it counts as its sender,** until `i` is pressed. Their
  remarks do wait.
- **Saved work that changes while the program is open is overwritten without a word.** I replaced
  analysis.json with another version, and the next filing wrote over it, with no backup. And once the
  open folder has been renamed, a second program can start under the old name. Both then save there
  and exit with 0, and one's work is gone. Rule 7 says that saved work is never lost.

## 2027-01-09, second review, at c8fb11a

I looked where the review above didn't, again by typing into the built program. I tried ten layouts
of questionnaire with 200 random respondents each, against counts worked out separately. I tried a
stock opening that many letters share, Thai and Urdu, and late responses that regroup the letters.
These were fine: terminals down to one row or column, pasted text, odd searches, repeated `d` and `m`
among the excerpts, a join of 1,000 wordings, 300 campaigns, a response of 120,000 words, and what
`--drop-changed` keeps. The slowest step was a start of 17 s, on 1,000 copies of a 3,000-word letter
under one name. The ids, the names and *the letter* are as above, and the code hasn't changed since.

### Bugs, worst first

**5. People who ticked Yes are counted as ticking No, on a form with tick boxes or lists.**
- Input: R1 sends "Should the council close the Mill Road library next spring? ☐ Yes. ☒ No. Should
  the central library be open on Sundays instead of Mondays? ☒ Yes. ☐ No." R2 to R5 send the same
  with the ticks the other way round. In R1, press `→` `→` `o`, and file that "☒ No." under Closure.
- Right: 1 opposes, and R2 to R5 are unfiled, since they ticked Yes to the closure. An answer "has to
  follow the same question or statement" (NOTES.md). Unlike in bug 1, the questions differ.
- Seen: 5 oppose, and nobody is unfiled. The count is right if the question is filed with the boxes.
- It happens with "[x]" and a blank line after each box too, and with more people. Of 200 random
  respondents to two such questions, 100 ticked No to the first, and 155 were counted. With four
  questions the counts were right.
- The same goes for any item but the first in a list of choices. R1 sends "Which of the branches
  should the council keep open next year? Ashby. Kirkby. Which of the branches should the council
  close for good? Northgate." R2 to R5 swap the two lists. R1's "Kirkby." filed under Keep has 5 in
  support, though four of them asked to close it.

**6. Two short replies turn every letter with the same opening into one form letter.**
- Input: put "I am writing in response to the consultation on the future of library services in the
  borough." before each text in example/comments.csv. That gives the right two letters, of 9 and 3
  copies. Now add two responses: that sentence with "I object.", and with "Go ahead."
- Right: the same two letters. R01, R08 and the other independent writers share one sentence and
  nothing else, so they aren't the "nearly identical letters" of SPEC.md.
- Seen: all 21 responses are labeled as copies. The largest form letter has "12 copies from 11
  respondents", on both sides, and the supporters' campaign is no longer listed. With campaigns of 10
  and 8 and 20 unrelated letters of 150 words, the report has one letter of 40 copies, and neither
  campaign.
- This follows "any letter with 60% of that wording is a copy" (NOTES.md), and Limits says that a
  campaign can be missed. Neither warns that independent letters are then reported as a campaign.

**7. Under short headings, people who disagreed are counted as agreeing.**
- Input: R1 sends "Please tell us what you think of each proposal for the future of the library
  service in the borough. Closing Mill Road. Agree. Sunday opening. Disagree." R2 to R5 swap the two
  answers. In R1, press `→` `→` `s`, and file "Agree." under Closure.
- Right: 1 in support, and R2 to R5 unfiled, as when the headings are long statements. NOTES.md speaks
  of "longer sentences", but the limit in README.md is only for answers of more than four words.
- Seen: 5 in support, nobody unfiled and "0 with additions". It's the same under long statements if
  "Answer 1." and "Answer 2." come before the answers.

**8. A form letter in Thai isn't found.**
- Input: 20 people send this letter of over 20 words, and each is filed as opposing:
  "ข้าพเจ้าขอคัดค้านแผนการปิดห้องสมุดถนนมิลล์ เด็กทำการบ้านที่นั่นทุกบ่ายและหลายคนไม่มีที่อื่นให้ไป โปรดถอนข้อเสนอนี้"
- Right: one form letter, and 20/1. "A letter of 13 different words or more that two respondents sent
  word for word is always found" (NOTES.md), and no language is ruled out.
- Seen: no form letter, and 20/20 with no note.

**9. A name with and without a space counts as two respondents.**
- Input: "山田 太郎" sends "Close it now.", and "山田太郎" sends "It is always empty." File both under
  one theme. "J. Smith" and "J.Smith" do the same.
- Right: 1 respondent, since README.md says that names match "apart from case and spacing".
- Seen: 2, with or without the copies.

### For the owner to decide
These follow README.md or NOTES.md, but each could hurt a user. I saw them all.

- **Late responses can empty a theme without a word.** R1 to R10 send the letter, and R1 adds a
  supporters' letter to it. I filed the first sentence from R1 under Closure, and the third from R2
  under Buses, and both had 10. Then 12 late copies of the supporters' letter came. At the next start
  Closure had 1, with no notice, and the nine who dropped out were on no list of what's waiting.
- **A writer's own remark is a copy if it names the thing consulted on.** Three add "The Mill Road
  library saved my life.", "I learned English at the Mill Road library." and "My son adores the Mill
  Road library." to the letter. Filed together they show 3/1, and the note says that two "are here
  only through copies". The report's introduction says that "anyone's own remarks still count".
- **A copy that leaves out a sentence can miss a theme unseen.** Five send a letter of seven
  sentences, and R5 leaves out the second. File the first two together under Closure, and the third
  under Buses. Closure lacks R5, who did object to the closure, and R5 is shown as filed.
- **A passage that's filed from two copies is two excerpts.** Filing it again changes the stance of
  both, but the keys among the excerpts act on one. So `s` there turns 5 opposing into 5 mixed, and
  `d` says "Unfiled 1 excerpt" and leaves all 5 counted.
- **Opposed campaigns can look the same in the report.** Before the two replies are added in bug 6,
  both letters are shown by the same opening, since it's the longest sentence of each.
- **A quotation whose lines end in a lone carriage return gets no line feeds.** Three short lines
  were saved as one of over 130 characters, which a terminal or a printer may write over itself.
