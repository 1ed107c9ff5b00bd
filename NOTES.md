# Notes

## Open questions about the spec
None.

## What must always hold
1. The same answers lead through the same questions, in the same order, in both versions. That goes
   for every number however it's spelled, every set of ticks in any order, and rules that overlap,
   where the first listed decides.
2. A condition only mentions earlier questions, and `show_in_words` says the same as `show`.
3. A question is reported as unreachable exactly when no allowed answers lead to it.
4. Every answer on a person's path is carried across unchanged. One that's left on an abandoned path
   is reported. It's never counted, and never decides what else the person was asked.
5. A question is marked as skipped only for someone who was asked it, and as not asked only for
   someone who wasn't.
6. A row that repeats the header is never counted as a response.
7. Only the code that's given to `--missing` is read as blank. Such a cell gets the status that an
   empty one would, and is never reported as stranded. Without that option, no file or message
   mentions a code, apart from the help and its hint for a mistyped option.
8. The missing code stays an answer under a question that offers it. The saved report names every
   such question, and no other in that way.
9. A run writes all of its files or none, and never overwrites anything. A refused run saves nothing.

## Other rules that a user would notice
### The command line
- If `--out` is given twice, the last counts.
- The output folder's parent has to exist. To save in a folder that's already there, even an empty
  one, name a new folder inside it.
- A missing code of only whitespace is blank too, and is refused. Any other is compared as it's given,
  spaces and all, with the cell after its CSV quotes are taken off.
- A code that starts with a dash, and isn't a number or just `-`, is given as in `--missing=-NA`.

### The questionnaire
- A question's id can't be blank, repeated or `end`, and a choice can't be blank or repeated. A field
  that README.md doesn't list is refused.
- If there's a question `job`, no other question and no column of the old sheet can be `job.status`.
- `min`, `max`, `from` and `to` are written without a point, an exponent or quotes.
- `"tick_all": false` is the same as leaving it out, and so is an empty `jumps`. An empty `rules` is
  allowed only where rules are.
- A rule that earlier ones wholly cover still has to jump forward to something that exists, and so
  does a `next` that no answer is left for.
- A field that's repeated in the JSON is named by its position, as in `questions[0].rules[0].to`, and
  not by its question's id, even inside `number` or `rules`. Any other mistake in those two names its
  question.

### The old sheet
- Every question needs a column, even an unreachable one.
- A cell that holds only whitespace, of any kind, is blank. A choice or a tick has to match exactly,
  in case and spaces. In a number, a point needs a zero after it, so `7.` is refused, and `-0` means 0.
- Empty lines are dropped, and so are rows whose cells are all blank. Below the header, any row with
  too few or too many cells is refused, even a line of spaces.
- An answer that its question doesn't allow stops the conversion if it's on the person's path, since
  the rest of that path is unknown. Each such row is named, with its question. Off the path, it's just
  stranded, and gets one line however many ticks it holds.
- A row that repeats the header is named just for that, and not for its answers. One byte-order mark
  is ignored at the start of either row, even before a quote. In a sheet that isn't valid CSV, such
  rows are named as far as the damage.
- Rows are numbered as a spreadsheet numbers them.

### What's written
- Of a question's `when` and `unless` forms, the one that names fewer questions and answers is written,
  or `when` in a tie. A range counts as one answer. The two forms are never mixed, and neither says
  "if that question was shown".
- If several tests of one tick-all question are needed, `skipped` goes on the last.
- In `show_in_words`, an id is quoted as in JSON if it has a comma, a quote, a control character, a
  direction mark, the word `is`, a space at either end, or any other kind of space anywhere.
- Columns that aren't questions come first in the new sheet. They're never checked for stranded
  answers, so the report lists them.
- The new sheet is for a program to import, so an answer that starts with `=` is kept as it is.
- The printed report shows direction marks, and U+007F to U+009F, as U+FFFD, while report.txt keeps
  them.
- The outputs get the usual permissions for new files, even if the old sheet was private.
- A run that's killed as it saves leaves part of the responses in `.partial-tree-of-NAME`, beside the
  output folder. Only its owner can read that, and the next run with the same `--out` removes it.
