# Reviews

## 2027-01-07, at fb02a74
**No bug found.**

### What I tried
- 5,000 random surveys of up to 9 questions of every kind, with 30 people each, against a model
  written for this review. Most had a missing code, often one that's also a choice, a set of ticks, a
  number in range or an id. The paths, `never`, the new sheet, the stranded lines, the code's count and
  the number of warnings all agreed.
- Every Unicode character but NUL as a whole answer, a 50 MB cell, odd numbers, byte-order marks,
  other line ends, files cut short, repeated headers and JSON keys, and 28 odd uses of `--missing`.
- Links, pipes, the program's own output as its input, an input replaced during a run, two runs at
  once, a kill during the save, a limit on file size, and closed or full output streams. The folder
  was always whole or absent, and nothing was overwritten.
- Size: 500,000 responses to 200 questions, half of the cells coded, took 6 s and 1.3 GB. 5 million
  stranded answers took 2 s and 1.6 GB, and 300 questions with 60 tick rules each took 1 s.

### For the owner to decide
Each of these could be what you want, but could hurt a user. The likeliest to hurt comes first.

1. **A code that a question offers can cost a real answer, and the saved report doesn't warn of it.**
   This is the open question in NOTES.md. Take `age` from 0 to 120, where 65 and over jumps past `job`
   to `pension`. With `--missing 99`, someone who skipped `age` has the row `ann,99,cook,99`. She comes
   out as aged 99, her job `cook` is dropped as stranded, and she's said to have skipped `pension`,
   which she never saw. The exit code is 0. The only warning is on standard error, so whoever is handed
   the folder can't tell. Should report.txt have it too, or should such a sheet be refused?
2. **A second `--missing` replaces the first, with no warning.** With `--missing NA --missing -99`, a
   free-text `NA` comes out as `answered`, and the exit code is 0. NOTES.md says so, and the report
   names just `-99`, but someone whose sheet has two codes may well type this. Should it be refused?
3. **Two columns with the same heading are refused, even if neither is a question.** The header
   `id,a,b,Other,c,Other` gives exit 1 and `two columns have the same name, on line 1`, which doesn't
   say which name. README.md says that any other columns are copied, and neither it nor NOTES.md gives
   this rule. Two empty headings are accepted. Should they be copied, or the rule be written down?
4. **The gaps that README.md and NOTES.md already name** behave as they say, each with exit 0:
   - A stranded write-in, in a column such as `b_other` that isn't a question, is copied unreported.
   - After a blank required question, all later answers are dropped as stranded, which is wrong for a
     question that was added mid-survey.
   - Someone who gave up counts as skipping the optional questions that were left.
   - `=1+1` is kept as it is, so a spreadsheet may run it.
   - The outputs get the usual permissions, whatever the old sheet's were.

### What's called proved
In a scratch copy I made four slips at once, and all 161 claims were still proved. The program has
none of them, but README.md read as if they were ruled out:
- The step that saves hides a failure, so the exit code is 0 with nothing saved.
- A valid questionnaire of over 100 bytes is refused as its JSON is read.
- The report prints half the number of coded cells.
- A question that leaves out `required` is taken to be required.

## 2027-01-07, a second review, at 277e5c4
**No bug found.** I looked where the review above didn't.

### What I tried
- The wording and simplifying of conditions, on 4,000 random surveys of up to 6 questions of every
  kind, with ids and choices that resemble the words of a condition. Against every allowed way through,
  all 6,631 conditions were right, `show_in_words` read back as `show`, and no test, range, choice or
  skip could be dropped. Ranges were joined, and choices were in order.
- The tickets' promises that nothing else changes. On 3,000 random conversions without `--missing`,
  every file, message and exit code matched the build from before that option (16c4246), and the
  release build. The build from before numbers and ticks (7635d60) gave the same files for each of the
  1,500 without those that it could convert. The 16 given cases pass.
- Row numbers after empty lines and cells of several lines, stray quotes, NULs, UTF-16, Latin-1,
  semicolons, joined exports, and 55 questionnaires with nulls, wrong types, huge numbers or odd escapes.
- About 50 odd paths and command lines, a group's shared folder, three umasks, and a link or a user's
  own folder named `.partial-tree-of-NAME`. Nothing of the user's was removed or overwritten.
- Size, in other shapes. A new sheet of 4.6 GB came out whole, in 41 s. Each of these took under a
  second: 20,000 questions, an exit at each of 2,000 questions, and 500,000 refused rows. The worst was
  1,000 tick rules that alternately end the survey, before 200 questions: 16 s, for 808 MB of JSON.

### For the owner to decide
The four cases above are still open. These are new, and the likeliest to hurt comes first.

1. **A second row of headings can be counted as a person.** Some tools export the questions' wording
   under the ids, and joining two exports repeats the header. With the free-text questions `a` and `b`,
   the rows `id,a,b`, `p1,x,y`, `id,a,b` and `p2,x,y` give "3 responses" and exit 0, and the respondent
   `id` has answered both. It's refused only if a heading isn't an allowed answer to a question on that
   row's path. Should README.md say to remove such rows, or a repeated header be refused?
2. **Two rows with one name both count, with no warning.** NOTES.md allows that. But if the old tool
   adds a row when someone comes back and changes path, as in `ann,y,cook,` and then `ann,n,,`, where
   `n` jumps past the second question, the abandoned `cook` is `answered`, and nothing is reported as
   stranded. Should the report list repeated names?
3. **The printed report isn't always a copy of report.txt.** A direction mark, as in Hebrew or Arabic
   text, or a control character from U+007F to U+009F, is printed as `�`, which no page says. The saved
   report keeps it unescaped, so no answer is lost, but showing that file in a terminal passes it on.
4. **Two refusals go a little against NOTES.md's wording.** Each exits with 1, and saves nothing.
   - "Rows whose cells are all blank" are dropped only below the header. With `,,,` above `id,a,b,c`, as
     a spreadsheet saves an empty top row, the message is `there's no column for the question "a"`.
   - "A mistake in a `number` or in `rules` names its question", but a repeated field gives only its
     position. The rule `{"to": 3, "to": 4, "jump": "end"}` gives
     `"questions[0].rules[0].to": appears twice`.
