# survey-jumps

This command is for a research team that's moving a survey from one tool to another. The old tool
says where to jump after each answer, while the new one asks when each question should be shown. The
command follows the jumps and works out a display condition for every question, so that the same
answers lead through the same questions in both tools.

It also carries the existing responses across, and tells a question that someone skipped from one
that they were never asked. It reports the questions that nobody can reach. It reports *stranded*
answers too, which someone left behind when they went back and changed path, and never counts them.

## Converting a survey
From the top of this project, build the command, and give it a questionnaire, a sheet of responses
and the name of a new folder:

    stet release -o out/survey-jumps
    out/survey-jumps example/questionnaire.json example/responses.csv --out converted

That makes the folder `converted`, with questionnaire.json, responses.csv and report.txt, and prints
the report:

    Converted 7 questions and 3 responses.
    Other columns, copied unchanged: "id"

    Unreachable questions: 1
      "tokens": "Do you pay with tokens?"

    Stranded answers: 1
      row 3, respondent "bo", question "parking": "no"

In [the example](example/questionnaire.json), someone who drives to work jumps ahead to the question
about parking:

    {"id": "mode", "text": "How do you get there?", "choices": ["car", "bus", "train", "bike"],
     "jumps": {"car": "parking", "bike": "minutes"}, "if_skipped": "minutes"}

In the new questionnaire, that jump has become a condition on the question that it led to:

    {"id": "parking", "text": "Is parking free?", "choices": ["yes", "no"], "required": false,
     "show": {"when": [{"question": "mode", "chose": ["car"]}]},
     "show_in_words": "when mode is \"car\""}

The respondent `bo` goes by bike, so the answer about parking is stranded. The new sheet leaves it
out, and marks that question as `not_asked`.

The folder has to be new, so remove `converted` before you run the example again. It appears whole or
not at all. The exit code is 0 for a conversion that's saved, whatever it reports and even if the
report can't be printed. It's 1 for invalid input, 2 for a wrong command line or a file that can't be
read as UTF-8, and 3 if the folder can't be saved. [NOTES.md](NOTES.md) has the finer rules that this
page leaves out.

## What it reads
The questionnaire is JSON, with an optional `title` and a list of `questions`, as in
[the example](example/questionnaire.json). A jump names a later question's id, or `end`.

| A question's field | Meaning |
|-|-|
| `id`, `text` | Its name and its wording. The other fields are optional. |
| `choices` | The answers to pick one from. Without it or `number`, the answer is free text. |
| `tick_all` | If true, any of the `choices` can be ticked. None of them may contain `;`. |
| `number` | It takes a whole number in a range, as in `{"min": 0, "max": 120}`, and has no `choices`. Both ends are needed, and are at most 1,000,000,000 from zero. |
| `required` | If true, nobody can go on without answering. |
| `jumps` | Where to go after particular choices, as in `{"no": "comments"}`. |
| `rules` | In place of `jumps`, for a number or tick-all question only. See below. |
| `if_skipped` | Where to go if it's left blank. |
| `next` | Where to go otherwise. Without it, that's the following question. |

| A rule | It matches |
|-|-|
| `{"from": 0, "to": 17, "jump": "end"}` | those numbers, ends included. They have to be in order and in the question's range, and a missing end is the question's own. |
| `{"ticked": ["car", "van"], "jump": "parking"}` | when any of those is ticked. It names one or more of the choices, each once. |

Rules may overlap, and the first that matches decides. If none does, `next` applies. A blank matches
no rule. A rule that earlier ones wholly cover leads nowhere, and nor does `next` if no answer or skip
is left for it.

The responses are CSV, with a header and a row for each person. The header is the first row with a
cell that isn't blank, and any rows above it are dropped. The first column names the respondent, and
each question has just one column headed by its id. Any other columns are copied, in their order, even
if they share a heading.
- A number is an optional minus, digits, and optionally a point followed by zeros, so `007` and `7.0`
  mean 7. Nothing else is allowed, not even surrounding spaces.
- Ticks are one or more choices joined by `;`, as in `car;bus`, in any order and each only once.
- A row in which every cell is exactly its column's heading is refused, even after a byte-order mark.
  Joining two exports leaves such a row. Each one is named by its number.

If the sheet has a code where no answer was given, name it with `--missing CODE`, as in `--missing NA`,
`--missing -99` or `--missing=-99`. The code can't be blank, and giving `--missing` more than once is
a wrong command line.
- A question's cell that's exactly the code is read as blank, even under free text. So it's `skipped`,
  `stopped` or `not_asked`, and is never stranded. With `NA`, the cells `na` and `car;NA` are read as
  usual, and so is `-99.0` with `-99`.
- The exception is a question that *offers* the code: as a choice, as ticks or as a number in its
  range. Someone may really have given that answer, so there it stays one, and a warning on standard
  error names the question. A skip that's coded there counts as that answer too, so export again with
  a code that no question offers.
- Other columns are copied, code and all, and a row with the code in it is never dropped as empty.
- The report gets a line after "Other columns", such as `Missing code "NA": 12 cells read as blank`.
  After that, each question that offers the code gets one, in the questionnaire's order, such as
  `Code kept as an answer to "age": 1 cell`. It's there even for `0 cells`. Both lines count the cells
  that are exactly the code, on the path and off it.

Check these things before you convert:
- Remove any other extra headings, such as a row of the questions' wording. They can't be told from
  answers.
- Remove any row that a later one replaced. Two rows with one name are two responses.
- List a write-in column, such as `mode_other`, as a question. Otherwise it's copied unchanged, and an
  answer that's stranded there isn't reported.
- Take `required` off a question that was added, or made required, mid-survey. Otherwise the earlier
  respondents look as if they stopped there, and their later answers are reported as stranded.

## What it writes
In **questionnaire.json**, each question has `show` in place of its jumps or rules, and the same
condition for people to read in `show_in_words`.

| `show` | The question is shown |
|-|-|
| `"always"` | to everyone who gets that far |
| `"never"` | to nobody, since it's unreachable |
| `{"when": [tests]}` | when any of the tests passes |
| `{"unless": [tests]}` | unless any of the tests passes |

A test such as `{"question": "mode", "chose": ["bus", "train"], "skipped": true}` passes if that
question was shown, and was given one of those choices or skipped. For free text it has
`"answered": true` in place of `chose`. A test of a question that wasn't shown never passes, since
the new tool ignores hidden answers. So a condition names only the questions that decide it, and not
the whole way there.

Numbers and ticks have their own tests, which may have `"skipped": true` too.

| Test | In words | It passes |
|-|-|-|
| `{"question": "age", "between": [[18, 64], [70, 70]]}` | `age is 18 to 64 or 70 to 70` | for a number in any of the ranges, which ascend and don't touch |
| `{"question": "modes", "ticked": ["bus"], "not_ticked": ["car"]}` | `modes is ticked (any of "bus" and none of "car")` | when any of the first list is ticked, and none of the second |

Both lists follow the order of `choices`, and an empty one is left out. So a test with only `skipped`
passes only for a skip. A condition may test one tick-all question several times.

In **responses.csv**, each question has a column for its answer, and another such as `mode.status`.

| Status | Meaning |
|-|-|
| `answered` | They were asked, and this is their answer, exactly as written. With any other status, the answer is blank. |
| `skipped` | They were asked, and left it blank. |
| `stopped` | They left a required question blank, so they went no further. |
| `not_asked` | It wasn't on their final path. An answer left there is *stranded*, and is only in the report. |

Giving up shows only at a required question. Until they come to one, someone who gave up counts as
skipping each optional question on their path.

## What's proved and what's tested
A proof covers every possible input, while a test covers only the inputs that it tries. These things
are proved for every conversion that succeeds, from the text of the inputs to the text of the outputs:
- The same answers lead through the same questions, in the same order, in the old questionnaire and
  the new one. That includes every number however it's spelled, every set of ticks in any order, rules
  that overlap, and someone who stops partway or has stranded answers.
- The title is kept, and so are each question's wording, its choices or range, and whether it's
  tick-all or required.
- A `show` only mentions earlier questions.
- A question gets `"never"` exactly when no allowed answers lead to it.
- The header is the old sheet's first row that isn't blank. It had just one column for each question,
  each row below it had a cell for each column, and each answer on a path was one that its question
  allows.
- No row that's counted as a response repeats the header.
- The new sheet has a row for each one below the header that isn't blank, in order. Under each
  question it has the answer and the status that the table above gives, so an answer on the path is
  unchanged and a stranded one is left out. The other columns are copied unchanged and in order, even
  if they share a heading.
- A cell that's exactly the missing code gets an empty cell's status and is never stranded, unless its
  question offers the code as an answer. Every other cell is read as it would be with no code.
- The report has a line with the id of each question that gets `"never"`, and one with the respondent,
  question and answer of each stranded answer. It lists no others. If there's a missing code, a line
  names it, and one names each question that offers it, and no other question.
- Changing what's stranded never changes which questions count as asked.

Two more things are proved:
- Once a questionnaire's JSON has been read, it's accepted exactly when its ids, choices, ranges, rules
  and jumps are valid.
- Nothing is saved until both inputs have been converted. After that, the exit code is 0 exactly when
  the step that saves reports no failure. What that step does on disk is only tested.

The proofs have these limits:
- They take the two tools to work as this page says, which src/tools.stet spells out. Nothing has been
  tried against a real survey tool.
- They rely on the claims of Stet's JSON and CSV libraries for what a text means.
- They use the program's own names and defaults for the JSON's fields. So they'd still hold if `when`
  and `unless` were swapped, or if leaving out `required` meant true. That the names and defaults are
  this page's is only tested.
- They say nothing of a run that panics or runs out of memory.

The rest is only tested:
- `show_in_words` says what `show` does. The tests read the words back, and compare the two.
- The report is worded, laid out and printed as shown above. Its row numbers, its list of other
  columns and the counts that it shows are right, including those of cells read as blank or kept.
- The code that's given to `--missing` is the one that's used, a second one is refused, and just the
  questions that offer it get a warning.
- A valid questionnaire's JSON is read, and a valid sheet is accepted.
- Damaged input causes no panic. A refused run gives the right exit code and messages, and names each
  row that repeats the header.
- Conditions are simplified: a question on every path gets `always`, and no test, range or choice can
  be dropped from a condition. It isn't always the shortest of all possible formulas.
- Ranges ascend and are joined, and lists of ticks follow the order of `choices`.
- The inputs are read from disk, and each output is saved under its own name. A crash or a failing
  disk leaves all the files or none, a failed save is reported, and nothing is overwritten.

Most of those tests compare the program with a separate model of both tools. They try every row for
five questions with choices or free text, and every way through three questions of any kind. In
surveys of up to 12 questions, they try every answer that can be reached, with shuffled columns and
awkward text.

One rule is checked on every run: the command can reach only its two inputs, the `--out` folder, and
the private folder beside it in which that's built.

`stet prove --thorough` checks the proofs, and `stet test --thorough --scripts` runs the tests. Each
module's own tests are beside it in src/. Those of the whole command are in src/end_to_end/, with a
file for each subject, and test/run.sh runs the built command on large surveys and a real disk.

## Time and memory
Everything is held in memory. 500,000 responses to 200 questions take about 8 seconds and 1.4 GB, and
each million stranded answers about 300 MB more. Very long lists of choices are slow: 500,000 answers
to a question with 40,000 choices take about 25 seconds. A range's width costs nothing, and 60 choices
with a rule each convert in a few milliseconds, but 50,000 rules on one number take about 10 seconds.
