# Notes

## Open questions about the spec
- **Which two survey tools are these?** The spec names no formats, so README.md defines them.
- **Does the new tool ignore an answer to a question that it has hidden?** The conditions take it
  that it does. If it doesn't, someone in the example who picks "car", and then goes back to say that
  they don't travel to work, is still asked about parking. Each condition would then have to repeat
  the conditions of the questions that it names.
- **How can someone who gave up be told from someone who skipped the rest?** The responses don't say
  where a person left. A blank required question shows it, so the questions after one count as never
  asked. Blank optional questions before it, or at the end of a path, count as skipped.
- **Was any question added, or made required, after responses began?** Then the earlier respondents
  look as if they stopped there, and all their later answers are reported as stranded and left out of
  the sheet. For now, take `required` off such a question before converting.
- **Do any of the other columns hold answers?** One such as `mode_other`, for a write-in, is copied
  unchanged even if its question wasn't asked, and that answer isn't reported. The alternatives are to
  say which question each belongs to, or to refuse columns that haven't been named.
- **Will anyone open the new sheet in a spreadsheet?** It's written for a program to import, so an
  answer that starts with `=` is kept as it is, and a spreadsheet would run it. Guarding it with a
  quote mark would change the answer.
- **Should only their owner be able to read the outputs?** They get the usual permissions for new
  files, even if the old sheet was private. The alternative would shut out the rest of a team.
- **Are the conditions short enough?** Of a question's `when` and `unless` forms, the one that names
  fewer questions and answers is written, or `when` in a tie. The two are never mixed, and neither
  says "if that question was shown". So each question of a section with five ways in repeats five
  tests, where one about the section's first question would do.

## What must always hold
1. The same answers lead through the same questions, in the same order, in both versions.
2. A condition only mentions earlier questions.
3. An answer left on an abandoned path is reported. It's never counted, and never decides what else
   the person was asked.
4. A question is marked as skipped only for someone who was asked it, and as not asked only for
   someone who wasn't.
5. Every answer on a person's path is carried across unchanged.
6. A question is reported as unreachable exactly when no answers lead to it.
7. A run writes all of its files or none, and never overwrites anything.
8. `show_in_words` says the same as `show`.

## Other rules that a user would notice
- A cell that holds only whitespace, of any kind, is blank. Any other has to match a choice exactly, in
  case and spaces.
- An answer that isn't one of the choices stops the conversion if it's on the person's path, since
  the rest of that path is unknown. Each such row is named. Off the path, it's just stranded.
- Every question needs a column, even an unreachable one. Empty lines are dropped, and so are rows
  whose cells are all blank. Any row with too few or too many cells is refused, even a line of spaces.
- Respondents' names needn't be unique. The report also gives the row, as a spreadsheet numbers it.
- Columns that aren't questions come first in the new sheet. They're never checked for stranded
  answers, so the report lists them.
- A question's id can't be blank, repeated or `end`, and a choice can't be blank or repeated. A field
  that README.md doesn't list is refused.
- If there's a question `job`, no other question and no column of the old sheet can be `job.status`.
- In `show_in_words`, an id is quoted as in JSON if it has a comma, a quote, a control character, a
  direction mark, the word `is`, a space at either end, or any other kind of space anywhere.
- The output folder's parent has to exist. To save in a folder that's already there, even an empty
  one, name a new folder inside it.
- A run that's killed as it saves leaves part of the responses in `.partial-tree-of-NAME`, beside the
  output folder. Only its owner can read that, and the next run with the same `--out` removes it.
