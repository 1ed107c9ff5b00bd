// Questions that take a number, and their rules.
import server/scenarios
import ../main { command, expect_refusal, expect_report, with_inputs }

const retirement = `
  {"questions": [
    {"id": "years_old", "text": "How old are you?", "number": {"min": 0, "max": 120},
     "rules": [{"to": 17, "jump": "end"}, {"from": 65, "jump": "pension"},
     {"from": 60, "to": 70, "jump": "plans"}], "if_skipped": "end"},
    {"id": "job", "text": "What's your job?", "next": "end"},
    {"id": "plans", "text": "When will you retire?", "next": "end"},
    {"id": "pension", "text": "Which pension?"}
  ]}
  `

test "the first rule that matches a number decides, however it's spelled" with scenarios {
  responses = """
    id,years_old,job,plans,pension
    a,17,cook,,
    b,018,cook,,
    c,59.0,cook,soon,
    d,60,cook,soon,
    e,64,,soon,state
    f,65,,soon,state
    g,120,,,state
    h,,cook,,

    """
  report = """
    Converted 4 questions and 8 responses.
    Other columns, copied unchanged: "id"

    Unreachable questions: none

    Stranded answers: 6
      row 2, respondent "a", question "job": "cook"
      row 4, respondent "c", question "plans": "soon"
      row 5, respondent "d", question "job": "cook"
      row 6, respondent "e", question "pension": "state"
      row 7, respondent "f", question "plans": "soon"
      row 9, respondent "h", question "job": "cook"

    """
  with_inputs(retirement, responses, () => expect_report(command, report))
}

test "each row with a number that isn't allowed on its path is named" with scenarios {
  responses = "id,years_old,job,plans,pension\na,30,cook,,\nb,17.5,,,\nc,121,,,\n"
  with_inputs(retirement, responses, () => {
    reason = `isn't a whole number from 0 to 120 for the question "years_old"`
    expect_refusal(
      command,
      1,
      "r.csv: row 3: \"17.5\" {reason}\nsurvey-jumps: r.csv: row 4: \"121\" {reason}",
    )
  })
}

test "a rule that goes beyond its question's range is refused" with scenarios {
  questions = retirement.replace(`"from": 65,`, `"from": 65, "to": 121,`)
  with_inputs(questions, "id,years_old,job,plans,pension\n", () => {
    expect_refusal(
      command,
      1,
      `q.json: question "years_old": the ends of rule 2 have to be in order, and within 0 to 120`,
    )
  })
}

pub const balance = `
  {"questions": [
    {"id": "balance", "text": "Your balance?", "number": {"min": -1000000000, "max": 1000000000},
     "required": true, "rules": [{"to": -1, "jump": "debt"}, {"from": 1, "jump": "savings"},
     {"from": -5, "to": 5, "jump": "zero"}, {"from": 0, "to": 0, "jump": "covered"}]},
    {"id": "left", "text": "Left over?", "next": "end"},
    {"id": "covered", "text": "Covered?", "next": "end"},
    {"id": "zero", "text": "Why nothing?", "next": "end"},
    {"id": "debt", "text": "Who to?", "next": "end"},
    {"id": "savings", "text": "Where?"}
  ]}
  `

test "a covered rule, and a next that no number is left for, lead nowhere" with scenarios {
  responses = """
    id,balance,left,covered,zero,debt,savings
    a,-1000000000,,,,bank,
    b,0,,x,spent,,
    c,5,,,spent,,bank

    """
  report = """
    Converted 6 questions and 3 responses.
    Other columns, copied unchanged: "id"

    Unreachable questions: 2
      "left": "Left over?"
      "covered": "Covered?"

    Stranded answers: 2
      row 3, respondent "b", question "covered": "x"
      row 4, respondent "c", question "zero": "spent"

    """
  with_inputs(balance, responses, () => expect_report(command, report))
}

test "a field that's repeated in a rule is named by its position" with scenarios {
  questions = `
    {"questions": [
      {"id": "age", "text": "Age?", "number": {"min": 0, "max": 120},
       "rules": [{"to": 3, "to": 4, "jump": "end"}]}
    ]}
    `
  with_inputs(questions, "id,age\nann,30\n", () => {
    expect_refusal(command, 1, `q.json: "questions[0].rules[0].to": appears twice`)
  })
}
