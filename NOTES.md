# Notes

## Open questions about the spec
- **Which two survey tools are these?** The spec names no formats, so README.md defines them.
- **Does the new tool ignore an answer to a question that it has hidden?** The conditions take it
  that it does. Otherwise each would have to repeat the conditions of the questions that it names.
- **How can someone who gave up be told from someone who skipped the rest?** The responses don't say
  where a person left. A blank required question shows it, so the questions after one count as never
  asked. Blank optional questions before it, or at the end of a path, count as skipped.

## What must always hold
1. The same answers lead through the same questions, in the same order, in both versions.
2. A condition only mentions earlier questions.
3. An answer left on an abandoned path is reported. It's never counted, and never decides what else
   the person was asked.
4. A question is marked as skipped only for someone who was asked it, and as not asked only for
   someone who wasn't.
5. Every answer on a person's path is carried across unchanged.
6. A question is reported as unreachable exactly when no answers lead to it.
7. A run writes all of its files or none, and never overwrites anything.
8. `show_in_words` says the same as `show`.

## Other rules that a user would notice
- A cell that holds only whitespace, of any kind, is blank. Any other has to match a choice exactly, in
  case and spaces.
- An answer that isn't one of the choices stops the conversion if it's on the person's path, since
  the rest of that path is unknown. Each such row is named. Off the path, it's just stranded.
- Every question needs a column, even an unreachable one. Rows that are all blank are dropped.
- Respondents' names needn't be unique. The report also gives the row, as a spreadsheet numbers it.
- Columns that aren't questions come first in the new sheet. They're never checked for stranded
  answers, so the report lists them.
- A question's id can't be blank, repeated or `end`, and a choice can't be blank or repeated. A field
  that README.md doesn't list is refused.
- If there's a question `job`, no other question and no column of the old sheet can be `job.status`.
- The new sheet is for a program to import, so an answer that starts with `=` isn't guarded against a
  spreadsheet that would run it.
- Of a question's `when` and `unless` forms, the one that names fewer questions and answers is
  written, or `when` in a tie. The two are never mixed, though a mix is sometimes shorter.
- In `show_in_words`, an id is quoted as in JSON if it has a comma, a quote, a control character, a
  direction mark, the word `is`, a space at either end, or any other kind of space anywhere.
- The output folder's parent has to exist. To save in a folder that's already there, even an empty
  one, name a new folder inside it.
