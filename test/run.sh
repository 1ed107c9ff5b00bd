#!/bin/sh
# Runs the built program on a large survey, and on a real disk.
set -eu

# Writes a survey made of blocks of four questions: a gate, two branches and a retired question.
# Everyone takes the first branch. Every hundredth person also left an answer in the last block's
# second branch.
make_survey() {
  awk -v blocks="$1" -v people="$2" 'BEGIN {
    printf "{\"questions\": [" > "q.json"
    printf "id" > "r.csv"
    for (b = 0; b < blocks; b++) {
      after = b + 1 < blocks ? "g" (b + 1) : "end"
      printf "%s{\"id\": \"g%d\", \"text\": \"?\", \"choices\": [\"y\", \"n\", \"quit\"], ", b ? "," : "", b > "q.json"
      printf "\"jumps\": {\"n\": \"n%d\", \"quit\": \"end\"}},\n", b > "q.json"
      printf "{\"id\": \"y%d\", \"text\": \"?\", \"next\": \"%s\"},\n", b, after > "q.json"
      printf "{\"id\": \"n%d\", \"text\": \"?\", \"next\": \"%s\"},\n", b, after > "q.json"
      printf "{\"id\": \"x%d\", \"text\": \"?\"}\n", b > "q.json"
      printf ",g%d,y%d,n%d,x%d", b, b, b, b > "r.csv"
      if (b) row = row ",y,text,,"
    }
    print "]}" > "q.json"
    print "" > "r.csv"
    for (p = 0; p < people; p++) print "p" p row ",y,," (p % 100 ? "" : "stale") "," > "r.csv"
  }'
}

expect_line() {
  grep -qxF -- "$2" "$1" || { echo "expected the line '$2' in $1"; exit 1; }
}

make_survey 50 50000
"$PROGRAM" q.json r.csv --out tall > printed
cmp printed tall/report.txt
expect_line printed 'Converted 200 questions and 50,000 responses.'
expect_line printed 'Unreachable questions: 50'
expect_line printed 'Stranded answers: 500'
[ "$(grep -c ',y,answered,,skipped,,not_asked,,not_asked$' tall/responses.csv)" = 50000 ]
[ "$(grep -c stale tall/responses.csv)" = 0 ]

# The same sheet comes out when each empty cell holds a code.
sed 's/,,/,-99,/g; s/,,/,-99,/g; s/,$/,-99/' r.csv > coded.csv
"$PROGRAM" q.json coded.csv --out coded --missing -99 > printed
expect_line printed 'Missing code "-99": 5,049,500 cells read as blank'
sed 3d printed | cmp - tall/report.txt
cmp coded/responses.csv tall/responses.csv

# Each of the 50 gates offers "y", and everyone gave it.
"$PROGRAM" q.json r.csv --out kept --missing y > printed 2> err
[ "$(grep -c '^Code kept as an answer to "g[0-9]*": 50,000 cells$' kept/report.txt)" = 50 ]
cmp kept/responses.csv tall/responses.csv

# A blank top row is dropped, and a second "id" column is copied.
{ echo ,,; sed '1s/$/,id/; 2,$s/$/,7/' r.csv; } > untidy.csv
"$PROGRAM" q.json untidy.csv --out untidy > printed
expect_line printed 'Other columns, copied unchanged: "id", "id"'
[ "$(grep -c '^p[0-9]*,7,y,answered,' untidy/responses.csv)" = 50000 ]

# Three exports are joined. The last has a byte-order mark, and a quoted heading.
{ cat r.csv r.csv; printf '\357\273\277'; sed '1s/^id/"id"/' r.csv; } > joined.csv
code=0
"$PROGRAM" q.json joined.csv --out joined 2> err || code=$?
[ "$code" = 1 ]
[ ! -e joined ]
printf 'survey-jumps: joined.csv: row %s repeats the header\n' 50002 100003 | cmp - err

# A condition stays short, however many paths lead to its question.
make_survey 1250 100
"$PROGRAM" q.json r.csv --out wide > printed
expect_line printed 'Converted 5,000 questions and 100 responses.'
expect_line wide/questionnaire.json '      "show_in_words": "when g1249 is \"n\""'
[ "$(grep -c '"question":' wide/questionnaire.json)" = 3749 ]

# The widest range and 60 choices with a rule each are converted without trying every answer. The
# rules go in the opposite order to the choices, and lead to two questions in turn.
awk 'BEGIN {
  printf "{\"questions\": [{\"id\": \"n\", \"text\": \"?\", \"required\": true, " > "many.json"
  printf "\"number\": {\"min\": -1000000000, \"max\": 1000000000}, " > "many.json"
  print "\"rules\": [{\"to\": -1, \"jump\": \"end\"}]}," > "many.json"
  for (c = 0; c < 60; c++) {
    choices = choices (c ? ", " : "") "\"c" c "\""
    rules = "{\"ticked\": [\"c" c "\"], \"jump\": \"" (c % 2 ? "odd" : "even") "\"}" (c ? ", " : "") rules
    ticks = ticks (c ? ";" : "") "c" c
  }
  printf "{\"id\": \"t\", \"text\": \"?\", \"required\": true, \"tick_all\": true, " > "many.json"
  print "\"choices\": [" choices "], \"rules\": [" rules "]}," > "many.json"
  print "{\"id\": \"left\", \"text\": \"?\"}, {\"id\": \"odd\", \"text\": \"?\", \"next\": \"end\"}," > "many.json"
  print "{\"id\": \"even\", \"text\": \"?\"}]}" > "many.json"
  print "id,n,t,left,odd,even" > "many.csv"
  for (p = 0; p < 1000; p++) print "p" p ",1000000000.0," ticks ",,kept,stale" > "many.csv"
}'
started=$(date +%s)
"$PROGRAM" many.json many.csv --out many > printed
[ $(($(date +%s) - started)) -le 5 ]
expect_line printed 'Unreachable questions: 1'
expect_line printed 'Stranded answers: 1,000'
expect_line many/questionnaire.json '      "show_in_words": "when n is 0 to 1000000000"'
[ "$(grep -c ',1000000000.0,answered,c0;.*;c59,answered,,not_asked,kept,answered,,not_asked$' many/responses.csv)" = 1000 ]

# A second run leaves the first one's files alone.
code=0
"$PROGRAM" q.json r.csv --out tall 2> err || code=$?
[ "$code" = 3 ]
expect_line err 'survey-jumps: tall: it already exists'
expect_line tall/report.txt 'Stranded answers: 500'

# An empty folder that was set up for a team isn't swapped for one that's open to other people.
mkdir -m 2770 team
before=$(ls -ldi team)
code=0
"$PROGRAM" q.json r.csv --out team > printed 2> err || code=$?
[ "$(ls -ldi team)" = "$before" ] || { echo "'$before' became '$(ls -ldi team)'"; exit 1; }
[ "$code" = 3 ]
expect_line err 'survey-jumps: team: it already exists'

# If the report can't be printed, the folder has still been saved.
if [ -c /dev/full ]; then
  "$PROGRAM" q.json r.csv --out unprinted > /dev/full 2> err
  expect_line err "survey-jumps: unprinted: it was saved, but its report.txt couldn't be printed"
  cmp wide/report.txt unprinted/report.txt
fi
