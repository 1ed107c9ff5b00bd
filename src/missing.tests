import ./questionnaire

const kinds = `
  {"questions": [
    {"id": "text", "text": ""},
    {"id": "region", "text": "", "choices": ["EU", "NA"]},
    {"id": "change", "text": "", "number": {"min": -9, "max": 9}},
    {"id": "modes", "text": "", "choices": ["car", "none"], "tick_all": true}
  ]}
  `

// Puts this cell under each kind of question, and returns the ids of those that read it as blank.
fn blank_under(code: Code, cell: Text) -> List<Text> {
  questions = questionnaire.parse(kinds).questions
  var cells = List.filled(questions.size, cell), ids = List<Text>(), tally = Tally(questions, code)
  tally.clear_codes(questions, edit cells)
  for at, question in questions {
    if cells[at] == "" { ids.push(question.id) } else { expect cells[at] == cell }
    expect (tally.by_question[at]?.count else 0) == Int(cells[at] == code)
  }

  expect tally.blank_count == ids.size
  ids
}

test "the code is blank under every kind of question" {
  code: Code = each("-99", "N/A", ".", " NA", "car;car")
  expect blank_under(code, code) == ["text", "region", "change", "modes"]
}

test "the code has to be the whole cell, exactly" {
  expect blank_under("NA", each("na", "car;NA", " NA", "NA ", "N", "NAN")).is_empty()
  expect blank_under("-99", each("-99.0", "-099", "99")).is_empty()
}

test "the code stays an answer under a question that offers it" {
  expect blank_under("NA", "NA") == ["text", "change", "modes"]
  number: Code = each("-9", "9", "09", "0.0")
  expect blank_under(number, number) == ["text", "region", "modes"]
  ticked: Code = each("none", "none;car")
  expect blank_under(ticked, ticked) == ["text", "region", "change"]
}
