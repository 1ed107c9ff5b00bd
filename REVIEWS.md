# Reviews

## 2027-01-07, at fb02a74
**No bug found.**

### What I tried
- 5,000 random surveys of up to 9 questions of every kind, with 30 people each, against a model
  written for this review. Most had a missing code, often one that's also a choice, a set of ticks, a
  number in range or an id. The paths, `never`, the new sheet, the stranded lines, the code's count and
  the number of warnings all agreed.
- Every Unicode character but NUL as a whole answer, a 50 MB cell, odd numbers, byte-order marks,
  other line ends, files cut short, repeated headers and JSON keys, and 28 odd uses of `--missing`.
- Links, pipes, the program's own output as its input, an input replaced during a run, two runs at
  once, a kill during the save, a limit on file size, and closed or full output streams. The folder
  was always whole or absent, and nothing was overwritten.
- Size: 500,000 responses to 200 questions, half of the cells coded, took 6 s and 1.3 GB. 5 million
  stranded answers took 2 s and 1.6 GB, and 300 questions with 60 tick rules each took 1 s.

### For the owner to decide
Each of these could be what you want, but could hurt a user. The likeliest to hurt comes first.

1. **A code that a question offers can cost a real answer, and the saved report doesn't warn of it.**
   This is the open question in NOTES.md. Take `age` from 0 to 120, where 65 and over jumps past `job`
   to `pension`. With `--missing 99`, someone who skipped `age` has the row `ann,99,cook,99`. She comes
   out as aged 99, her job `cook` is dropped as stranded, and she's said to have skipped `pension`,
   which she never saw. The exit code is 0. The only warning is on standard error, so whoever is handed
   the folder can't tell. Should report.txt have it too, or should such a sheet be refused?
2. **A second `--missing` replaces the first, with no warning.** With `--missing NA --missing -99`, a
   free-text `NA` comes out as `answered`, and the exit code is 0. NOTES.md says so, and the report
   names just `-99`, but someone whose sheet has two codes may well type this. Should it be refused?
3. **Two columns with the same heading are refused, even if neither is a question.** The header
   `id,a,b,Other,c,Other` gives exit 1 and `two columns have the same name, on line 1`, which doesn't
   say which name. README.md says that any other columns are copied, and neither it nor NOTES.md gives
   this rule. Two empty headings are accepted. Should they be copied, or the rule be written down?
4. **The gaps that README.md and NOTES.md already name** behave as they say, each with exit 0:
   - A stranded write-in, in a column such as `b_other` that isn't a question, is copied unreported.
   - After a blank required question, all later answers are dropped as stranded, which is wrong for a
     question that was added mid-survey.
   - Someone who gave up counts as skipping the optional questions that were left.
   - `=1+1` is kept as it is, so a spreadsheet may run it.
   - The outputs get the usual permissions, whatever the old sheet's were.

### What's called proved
In a scratch copy I made four slips at once, and all 161 claims were still proved. The program has
none of them, but README.md read as if they were ruled out:
- The step that saves hides a failure, so the exit code is 0 with nothing saved.
- A valid questionnaire of over 100 bytes is refused as its JSON is read.
- The report prints half the number of coded cells.
- A question that leaves out `required` is taken to be required.
