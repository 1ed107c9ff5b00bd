#!/bin/sh
# Runs the built program on large surveys, and on a real disk. Each check starts in an empty folder
# and makes its own inputs. They're listed at the end.
set -eu

fail() {
  echo "$check: $*" >&2
  exit 1
}

# expect_exit CODE ARGUMENT... runs the program, and leaves its standard error in the file err.
expect_exit() {
  wanted=$1
  shift
  code=0
  "$PROGRAM" "$@" 2> err || code=$?
  [ "$code" = "$wanted" ] || fail "'$*' exited with $code, and not $wanted: $(head -n 5 err)"
}

# expect_line FILE LINE
expect_line() {
  grep -qxF -- "$2" "$1" || fail "expected the line '$2' in $1"
}

# expect_count FILE COUNT PATTERN
expect_count() {
  [ -f "$1" ] || fail "there's no $1"
  found=$(grep -c -- "$3" "$1") || true
  [ "$found" = "$2" ] || fail "expected $2 lines of $1 to match '$3', but $found do"
}

# expect_same FILE FILE
expect_same() {
  cmp "$1" "$2" || fail "expected $1 and $2 to be the same"
}

# make_survey BLOCKS PEOPLE writes q.json and r.csv. Each block has four questions: a gate, two
# branches and a retired question. Everyone takes the first branch. Every hundredth person also left
# an answer in the last block's second branch.
make_survey() {
  awk -v blocks="$1" -v people="$2" 'BEGIN {
    printf "{\"questions\": [" > "q.json"
    printf "id" > "r.csv"
    for (b = 0; b < blocks; b++) {
      after = b + 1 < blocks ? "g" (b + 1) : "end"
      printf "%s{\"id\": \"g%d\", \"text\": \"?\", \"choices\": [\"y\", \"n\", \"quit\"], ", b ? "," : "", b > "q.json"
      printf "\"jumps\": {\"n\": \"n%d\", \"quit\": \"end\"}},\n", b > "q.json"
      printf "{\"id\": \"y%d\", \"text\": \"?\", \"next\": \"%s\"},\n", b, after > "q.json"
      printf "{\"id\": \"n%d\", \"text\": \"?\", \"next\": \"%s\"},\n", b, after > "q.json"
      printf "{\"id\": \"x%d\", \"text\": \"?\"}\n", b > "q.json"
      printf ",g%d,y%d,n%d,x%d", b, b, b, b > "r.csv"
      if (b) row = row ",y,text,,"
    }
    print "]}" > "q.json"
    print "" > "r.csv"
    for (p = 0; p < people; p++) print "p" p row ",y,," (p % 100 ? "" : "stale") "," > "r.csv"
  }'
}

# Writes q.json and r.csv, with the widest range, and 60 choices that have a rule each. The rules go
# in the opposite order to the choices, and lead to two questions in turn.
make_survey_with_rules() {
  awk 'BEGIN {
    printf "{\"questions\": [{\"id\": \"n\", \"text\": \"?\", \"required\": true, " > "q.json"
    printf "\"number\": {\"min\": -1000000000, \"max\": 1000000000}, " > "q.json"
    print "\"rules\": [{\"to\": -1, \"jump\": \"end\"}]}," > "q.json"
    for (c = 0; c < 60; c++) {
      choices = choices (c ? ", " : "") "\"c" c "\""
      rules = "{\"ticked\": [\"c" c "\"], \"jump\": \"" (c % 2 ? "odd" : "even") "\"}" (c ? ", " : "") rules
      ticks = ticks (c ? ";" : "") "c" c
    }
    printf "{\"id\": \"t\", \"text\": \"?\", \"required\": true, \"tick_all\": true, " > "q.json"
    print "\"choices\": [" choices "], \"rules\": [" rules "]}," > "q.json"
    print "{\"id\": \"left\", \"text\": \"?\"}, {\"id\": \"odd\", \"text\": \"?\", \"next\": \"end\"}," > "q.json"
    print "{\"id\": \"even\", \"text\": \"?\"}]}" > "q.json"
    print "id,n,t,left,odd,even" > "r.csv"
    for (p = 0; p < 1000; p++) print "p" p ",1000000000.0," ticks ",,kept,stale" > "r.csv"
  }'
}

many_responses_are_converted() {
  make_survey 50 50000
  expect_exit 0 q.json r.csv --out new > printed
  expect_same printed new/report.txt
  expect_line printed 'Converted 200 questions and 50,000 responses.'
  expect_line printed 'Unreachable questions: 50'
  expect_line printed 'Stranded answers: 500'
  expect_count new/responses.csv 50000 ',y,answered,,skipped,,not_asked,,not_asked$'
  expect_count new/responses.csv 0 stale
}

a_code_in_each_empty_cell_gives_the_same_sheet() {
  make_survey 50 50000
  sed 's/,,/,-99,/g; s/,,/,-99,/g; s/,$/,-99/' r.csv > coded.csv
  expect_exit 0 q.json r.csv --out plain > /dev/null
  expect_exit 0 q.json coded.csv --out coded --missing -99 > printed
  expect_line printed 'Missing code "-99": 5,049,500 cells read as blank'
  sed 3d printed > printed_without_code
  expect_same printed_without_code plain/report.txt
  expect_same coded/responses.csv plain/responses.csv
}

# Each of the 50 gates offers "y", and everyone gave it.
a_code_that_is_offered_is_kept() {
  make_survey 50 50000
  expect_exit 0 q.json r.csv --out plain > /dev/null
  expect_exit 0 q.json r.csv --out kept --missing y > /dev/null
  expect_count kept/report.txt 50 '^Code kept as an answer to "g[0-9]*": 50,000 cells$'
  expect_same kept/responses.csv plain/responses.csv
}

a_blank_top_row_is_dropped_and_a_second_id_is_copied() {
  make_survey 50 50000
  { echo ,,; sed '1s/$/,id/; 2,$s/$/,7/' r.csv; } > untidy.csv
  expect_exit 0 q.json untidy.csv --out new > printed
  expect_line printed 'Other columns, copied unchanged: "id", "id"'
  expect_count new/responses.csv 50000 '^p[0-9]*,7,y,answered,'
}

# The last of the three has a byte-order mark, and a quoted heading.
joined_exports_are_refused() {
  make_survey 50 50000
  { cat r.csv r.csv; printf '\357\273\277'; sed '1s/^id/"id"/' r.csv; } > joined.csv
  expect_exit 1 q.json joined.csv --out new
  [ ! -e new ] || fail "the refused run saved a folder"
  printf 'survey-jumps: joined.csv: row %s repeats the header\n' 50002 100003 > expected
  expect_same err expected
}

a_condition_stays_short_however_many_paths_lead_to_it() {
  make_survey 1250 100
  expect_exit 0 q.json r.csv --out new > printed
  expect_line printed 'Converted 5,000 questions and 100 responses.'
  expect_line new/questionnaire.json '      "show_in_words": "when g1249 is \"n\""'
  expect_count new/questionnaire.json 3749 '"question":'
}

rules_are_converted_without_trying_every_answer() {
  make_survey_with_rules
  started=$(date +%s)
  expect_exit 0 q.json r.csv --out new > printed
  seconds=$(($(date +%s) - started))
  [ "$seconds" -le 5 ] || fail "it took $seconds seconds"
  expect_line printed 'Unreachable questions: 1'
  expect_line printed 'Stranded answers: 1,000'
  expect_line new/questionnaire.json '      "show_in_words": "when n is 0 to 1000000000"'
  expect_count new/responses.csv 1000 \
    ',1000000000.0,answered,c0;.*;c59,answered,,not_asked,kept,answered,,not_asked$'
}

a_second_run_leaves_the_first_ones_files_alone() {
  make_survey 2 500
  expect_exit 0 q.json r.csv --out new > /dev/null
  make_survey 3 100
  expect_exit 3 q.json r.csv --out new
  expect_line err 'survey-jumps: new: it already exists'
  expect_line new/report.txt 'Stranded answers: 5'
}

# One that was set up for a team mustn't be swapped for one that's open to other people.
an_empty_folder_is_not_replaced() {
  make_survey 2 100
  mkdir -m 2770 team
  before=$(ls -ldi team)
  expect_exit 3 q.json r.csv --out team
  [ "$(ls -ldi team)" = "$before" ] || fail "'$before' became '$(ls -ldi team)'"
  expect_line err 'survey-jumps: team: it already exists'
}

the_folder_is_saved_even_if_the_report_cannot_be_printed() {
  [ -c /dev/full ] || return 0
  make_survey 1250 100
  expect_exit 0 q.json r.csv --out plain > /dev/null
  expect_exit 0 q.json r.csv --out unprinted > /dev/full
  expect_line err "survey-jumps: unprinted: it was saved, but its report.txt couldn't be printed"
  expect_same unprinted/report.txt plain/report.txt
}

for check in \
  many_responses_are_converted \
  a_code_in_each_empty_cell_gives_the_same_sheet \
  a_code_that_is_offered_is_kept \
  a_blank_top_row_is_dropped_and_a_second_id_is_copied \
  joined_exports_are_refused \
  a_condition_stays_short_however_many_paths_lead_to_it \
  rules_are_converted_without_trying_every_answer \
  a_second_run_leaves_the_first_ones_files_alone \
  an_empty_folder_is_not_replaced \
  the_folder_is_saved_even_if_the_report_cannot_be_printed
do
  mkdir "$check"
  (cd "$check"; "$check")
  rm -r "$check"
done
