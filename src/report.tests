import ./questionnaire
import ./sheet

fn report_on(questions: Str, responses: Str) -> Text {
  survey = questionnaire.parse(`{"questions": [` + questions + "]}")
  to_text(survey, sheet.convert(survey, responses))
}

test "a clean conversion says so" {
  expect report_on(`{"id": "a", "text": ""}`, "id,a,date\n1,x,May\n") == """
    Converted 1 question and 1 response.
    Other columns, copied unchanged: "id", "date"

    Unreachable questions: none

    Stranded answers: none

    """
}

test "each unreachable question and stranded answer gets one line" {
  questions = `{"id": "a", "text": "", "next": "end"}, {"id": "b", "text": "Fax?"}`
  expect report_on(questions, "id,a,b\nann,,\"x\ny\"\nbo,,\ncy,1,z\n") == """
    Converted 2 questions and 3 responses.
    Other columns, copied unchanged: "id"

    Unreachable questions: 1
      "b": "Fax?"

    Stranded answers: 2
      row 2, respondent "ann", question "b": "x\\ny"
      row 4, respondent "cy", question "b": "z"

    """
}

test "the missing code is quoted, and its count has commas" {
  expect missing_line("\"n\na\"", 1200)
    == `Missing code "\"n\na\"": 1,200 cells read as blank` + "\n"
}

test "a question that keeps the code is quoted, and its count has commas" {
  expect kept_line(Kept { id: "a\n", count: 1200 })
    == `Code kept as an answer to "a\n": 1,200 cells` + "\n"
}
