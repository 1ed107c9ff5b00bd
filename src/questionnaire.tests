// Parses three questions, a, b and c, where b has these extra fields.
fn with_middle(fields: Str) -> Questionnaire {
  parse(
    `{"questions": [{"id": "a", "text": ""}, {"id": "b", "text": "", `
      + fields
      + `}, {"id": "c", "text": ""}]}`
  )
}

fn middle_targets(fields: Str) -> List<Size> { with_middle(fields).flow.targets[1] }

fn refusal(fields: Str) -> Text {
  _ = with_middle(fields) catch e { return e.message }
  "accepted"
}

test "the words of a questionnaire are kept" {
  parsed =
    parse(`{"title": "Tea", "questions": [{"id": "a", "text": "Milk?", "choices": ["y", "n"]}]}`)
  expect parsed.title == "Tea"
  expect parsed.questions
    == [Question { id: "a", text: "Milk?", choices: ["y", "n"], is_required: false }]
}

test "an outcome with no jump goes on to the following question" {
  expect middle_targets(`"required": false`) == [2, 2]
  expect middle_targets(`"required": true`) == [2]
  expect middle_targets(`"choices": ["y", "n"], "jumps": {"n": "end"}`) == [2, 3, 2]
  expect middle_targets(`"if_skipped": "end"`) == [2, 3]
}

test "next applies to every outcome that has no jump of its own" {
  expect middle_targets(`"choices": ["y", "n"], "jumps": {"y": "c"}, "next": "end"`) == [2, 3, 3]
  expect middle_targets(`"if_skipped": "c", "next": "end"`) == [3, 2]
}

test "a jump has to go forward to a question that exists" {
  expect refusal(`"next": "a"`) == `question "b": its jump to "a" doesn't go forward`
  expect refusal(`"if_skipped": "b"`) == `question "b": its jump to "b" doesn't go forward`
  expect refusal(`"choices": ["y"], "jumps": {"y": "z"}`)
    == `question "b": it jumps to "z", which doesn't exist`
}

test "a jump has to be for something that can happen" {
  expect refusal(`"choices": ["y"], "jumps": {"Y": "c"}`)
    == `question "b": it has a jump for "Y", which isn't one of its choices`
  expect refusal(`"required": true, "if_skipped": "c"`)
    == `question "b": it's required, so it can't be skipped`
}

test "choices have to be there, and be told apart" {
  expect refusal(`"choices": []`)
    == `question "b": it has no choices (leave the list out for free text)`
  expect refusal(`"choices": [" "]`) == `question "b": a choice can't be blank`
  expect refusal(`"choices": ["y", "y"]`) == `question "b": the choice "y" is listed twice`
}

test "ids have to be told apart" {
  expect refusal(`"next": "c"}, {"id": "a", "text": ""`) == `question "a": this id is used twice`
  expect refusal(`"next": "c"}, {"id": "", "text": ""`) == `question "": an id can't be blank`
  expect refusal(`"next": "c"}, {"id": "end", "text": ""`)
    == `question "end": this id is kept for the end`
}

test "an id can't be the heading of another question's status, whichever comes first" {
  expect refusal(`"next": "c"}, {"id": "a.status", "text": ""`)
    == `question "a.status": this id is kept for the status of "a"`
  expect refusal(`"next": "c"}, {"id": "c.status", "text": ""`)
    == `question "c.status": this id is kept for the status of "c"`
  expect refusal(`"next": "c"}, {"id": "marital.status", "text": ""`) == "accepted"
  expect refusal(`"next": "c"}, {"id": "end.status", "text": ""`) == "accepted"
}

test "a misspelled field, or two jumps for one choice, is refused" {
  expect refusal(`"jump": {}`)
    == `"questions[1]": line 1: jump isn't allowed here. Did you mean jumps?`
  expect refusal(`"choices": ["y"], "jumps": {"y": "c", "y": "end"}`)
    == `"questions[1].jumps.*": appears twice`
}

test "a byte-order mark is ignored" {
  expect parse("\u{feff}" + `{"questions": []}`).questions.is_empty()
}
