# Themes from public comments

A terminal program for sorting excerpts from a public consultation into themes. It counts separate
respondents, finds the form letters, and shows support and opposition with and without the copies.
It saves a report outline with the counts, your quotations and the responses that are still unfiled.

## Running it

    stet build
    tmp/main example/comments.csv tmp/library

The first argument is a CSV file in UTF-8 with the columns `id`, `respondent` and `text`. It's never
changed. The second is a folder, where your work is saved as you go in `analysis.json`, and where
`p` saves `report.txt`. Run the same command to carry on.

To try it on the example:

1. Press `↓` and `→` to select the objection in Tom Okafor's letter. Press `o`, type `Closure` and
   press Enter. That files it as opposing, for all nine senders of form letter A.
2. Press Space twice, to reach the remark that Zoë Lindqvist added, and `o` and Enter to file it.
3. Press `2` for the themes. Closure shows `9/2`: nine respondents, or two without the copies.
4. Press Tab and `c` to choose a quotation, `p` to save the report, and `q` to quit.

| Screen | Keys |
|-|-|
| Any | `1` `2` `3` switch screens, `u` undo, `p` save the report, `?` all the keys, `q` quit |
| Responses | `←` `→` select a sentence, `v` extend, `w` go by words, `s` `o` `n` file as supporting, opposing or neutral, Space next one waiting, `/` search, `i` this isn't a copy |
| Themes | `a` `A` add a theme or a subtheme, `r` rename, `n` nest, `m` merge, `K` `J` reorder, `d` delete |
| A theme's excerpts (Tab) | Space mark, `x` split off, `m` move, `c` quote, `s` `o` `n` change the stance, `d` unfile |

Late responses can be added to the CSV file between sessions. If one that you filed from is removed,
or its filed words change or move, the program names it and won't start. `--drop-changed` then
unfiles those excerpts, and keeps the old work as `analysis-before-drop.json`, with a number added
if that name is taken.

## What's proved
- Given the excerpts that count toward a theme, each respondent is counted once, in exactly one of
  support, oppose, mixed and neutral. Gathering those excerpts from the subthemes, and telling who
  is one respondent, are only tested.
- Leaving out the copies keeps everyone's own words, and leaves each form letter exactly one
  respondent for each stance that it has. Telling own words from copied ones is only tested.
- An excerpt counts for another response only if that has every sentence that the excerpt touches.
  How sentences are found and compared, and that no such response is missed, are only tested.
- Adding, renaming, deleting, nesting, reordering, merging and splitting themes never lose, repeat
  or change an excerpt, and every subtheme has a parent. Where things end up is only tested.
- A quotation is the exact bytes of its place in the response. Writing it into the report, with
  `> ` before each line, is only tested. A saved excerpt is checked against the comments each time
  it's loaded.

Grouping the form letters, the warnings, the lists of unfiled responses, the screens, the report and
saving are only tested. The counts and the outline are compared with plain models on generated
inputs, and test/run.py takes the built program through a thousand comments.

## Where things are
| In src/ | What it has |
|-|-|
| responses, prose | Reading the comments, and their sentences and words |
| grouping, form_letters | Finding form letters, and what each writer added |
| outline | The themes and their excerpts |
| tally, findings, study | The counts, and what's waiting |
| report, saved_work, workspace | What's saved |
| app, selection | The state of the interface, and its actions |
| view, *_view, dialogs, main | The screens and their keys |
