# survey-jumps

Converts a questionnaire built on forward jumps into one where each question has a display
condition, and carries the existing responses across.

    stet release -o out/survey-jumps
    out/survey-jumps example/questionnaire.json example/responses.csv --out tmp/converted

That makes a folder with questionnaire.json, responses.csv and report.txt, and prints the report:

    Converted 7 questions and 3 responses.
    Other columns, copied unchanged: "id"

    Unreachable questions: 1
      "tokens": "Do you pay with tokens?"

    Stranded answers: 1
      row 3, respondent "bo", question "parking": "no"

The folder has to be new or empty, and it appears whole or not at all. The exit code is 0 for a
conversion, whatever it reports, 1 for invalid input, 2 for a wrong command line or a file that
can't be read as UTF-8, and 3 if the folder can't be saved.

## What it reads
The questionnaire is JSON, with an optional `title` and a list of `questions`, as in
[the example](example/questionnaire.json). A jump names a later question's id, or `end`.

| A question's field | Meaning |
|-|-|
| `id`, `text` | Its name and its wording. The other fields are optional. |
| `choices` | The answers to pick one from. Without it, the answer is free text. |
| `required` | If true, nobody can go on without answering. |
| `jumps` | Where to go after particular choices, as in `{"no": "comments"}`. |
| `if_skipped` | Where to go if it's left blank. |
| `next` | Where to go otherwise. Without it, that's the following question. |

The responses are CSV, with a header and a row for each person. The first column names the
respondent, and each question has a column headed by its id. Any other columns are copied.

## What it writes
In **questionnaire.json**, each question has `show` in place of its jumps, and the same condition
for people to read in `show_in_words`.

| `show` | The question is shown |
|-|-|
| `"always"` | to everyone who gets that far |
| `"never"` | to nobody, since it's unreachable |
| `{"when": [tests]}` | when any of the tests passes |
| `{"unless": [tests]}` | unless any of the tests passes |

A test such as `{"question": "mode", "chose": ["bus", "train"], "skipped": true}` passes if that
question was shown, and was given one of those choices or skipped. For free text it has
`"answered": true` in place of `chose`. A test of a question that wasn't shown never passes, so a
condition names only the questions that decide it, and not the whole way there.

In **responses.csv**, each question has a column for its answer, and another such as `mode.status`.

| Status | Meaning |
|-|-|
| `answered` | They were asked, and this is their answer. With any other status, the answer is blank. |
| `skipped` | They were asked, and left it blank. |
| `stopped` | They left a required question blank, so they went no further. |
| `not_asked` | It wasn't on their final path. An answer left there is *stranded*, and is only in the report. |

## What's proved and what's tested
Proved, for any questionnaire and any answers, once they've been read:
- The derived conditions lead through the same questions as the jumps, in the same order, even for
  someone who stops partway or has stranded answers.
- A condition only mentions earlier questions.
- Each cell is classed as the table of statuses says. An answer on the path is kept unchanged, and
  one off it is classed as stranded, which is given a blank cell and a status other than `answered`.
- Changing what's stranded never changes which questions count as asked.

Checked on every run: each jump goes forward, to a question that exists.

Only tested, mostly against a separate model of both tools:
- Reading the two inputs, and writing conditions, rows and the report as text. That includes that
  each stranded answer gets its line in the report.
- That exactly the unreachable questions are reported.
- That conditions are simplified: a question on every path gets `always`, and no test or answer can
  be dropped from a condition. It isn't always the shortest of all possible formulas.
- That a crash or a failing disk leaves all the files or none, and that nothing is overwritten.

Everything is held in memory. 500,000 responses to 200 questions take about 8 seconds and 1.4 GB.
