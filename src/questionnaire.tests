// Parses three questions, a, b and c, where b has these extra fields.
fn with_middle(fields: Str) -> Questionnaire {
  parse(
    `{"questions": [{"id": "a", "text": ""}, {"id": "b", "text": "", `
      + fields
      + `}, {"id": "c", "text": ""}]}`
  )
}

fn middle_targets(fields: Str) -> List<Size> { with_middle(fields).flow.targets[1] }

fn refusal(fields: Str) -> Text {
  _ = with_middle(fields) catch e { return e.message }
  "accepted"
}

test "the words of a questionnaire are kept" {
  parsed =
    parse(`{"title": "Tea", "questions": [{"id": "a", "text": "Milk?", "choices": ["y", "n"]}]}`)
  expect parsed.title == "Tea"
  expect parsed.questions == [
    Question { id: "a", text: "Milk?", choices: ["y", "n"], kind: :pick_one, is_required: false },
  ]
}

test "an outcome with no jump goes on to the following question" {
  expect middle_targets(`"required": false`) == [2, 2]
  expect middle_targets(`"required": true`) == [2]
  expect middle_targets(`"choices": ["y", "n"], "jumps": {"n": "end"}`) == [2, 3, 2]
  expect middle_targets(`"if_skipped": "end"`) == [2, 3]
}

test "next applies to every outcome that has no jump of its own" {
  expect middle_targets(`"choices": ["y", "n"], "jumps": {"y": "c"}, "next": "end"`) == [2, 3, 3]
  expect middle_targets(`"if_skipped": "c", "next": "end"`) == [3, 2]
}

test "a jump has to go forward to a question that exists" {
  expect refusal(`"next": "a"`) == `question "b": its jump to "a" doesn't go forward`
  expect refusal(`"if_skipped": "b"`) == `question "b": its jump to "b" doesn't go forward`
  expect refusal(`"choices": ["y"], "jumps": {"y": "z"}`)
    == `question "b": it jumps to "z", which doesn't exist`
}

test "a jump has to be for something that can happen" {
  expect refusal(`"choices": ["y"], "jumps": {"Y": "c"}`)
    == `question "b": it has a jump for "Y", which isn't one of its choices`
  expect refusal(`"required": true, "if_skipped": "c"`)
    == `question "b": it's required, so it can't be skipped`
}

test "choices have to be there, and be told apart" {
  expect refusal(`"choices": []`)
    == `question "b": it has no choices (leave the list out for free text)`
  expect refusal(`"choices": [" "]`) == `question "b": a choice can't be blank`
  expect refusal(`"choices": ["y", "y"]`) == `question "b": the choice "y" is listed twice`
}

test "ids have to be told apart" {
  expect refusal(`"next": "c"}, {"id": "a", "text": ""`) == `question "a": this id is used twice`
  expect refusal(`"next": "c"}, {"id": "", "text": ""`) == `question "": an id can't be blank`
  expect refusal(`"next": "c"}, {"id": "end", "text": ""`)
    == `question "end": this id is kept for the end`
}

test "an id can't be the heading of another question's status, whichever comes first" {
  expect refusal(`"next": "c"}, {"id": "a.status", "text": ""`)
    == `question "a.status": this id is kept for the status of "a"`
  expect refusal(`"next": "c"}, {"id": "c.status", "text": ""`)
    == `question "c.status": this id is kept for the status of "c"`
  expect refusal(`"next": "c"}, {"id": "marital.status", "text": ""`) == "accepted"
  expect refusal(`"next": "c"}, {"id": "end.status", "text": ""`) == "accepted"
}

test "a misspelled field, or two jumps for one choice, is refused" {
  expect refusal(`"jump": {}`)
    == `"questions[1]": line 1: jump isn't allowed here. Did you mean jumps?`
  expect refusal(`"choices": ["y"], "jumps": {"y": "c", "y": "end"}`)
    == `"questions[1].jumps.*": appears twice`
}

test "a byte-order mark is ignored" {
  expect parse("\u{feff}" + `{"questions": []}`).questions.is_empty()
  expect parse("\u{feff}\u{feff}" + `{"questions": []}`).questions.is_empty()
}

const age = `"number": {"min": 0, "max": 120}`

fn age_rules(rules: Str) -> Text { "{age}, \"rules\": [{rules}]" }

test "each band of numbers goes where the first rule that matches it says" {
  expect middle_targets(age) == [2, 2]
  expect middle_targets(age_rules(`{"to": 17, "jump": "end"}`)) == [3, 2, 2]
  expect middle_targets(
    age_rules(`{"from": 65, "jump": "c"}, {"from": 60, "to": 70, "jump": "end"}`)
  ) == [2, 3, 2, 2, 2]
  expect middle_targets(age_rules(`{"jump": "c"}`) + `, "next": "end"`) == [2, 3]
}

test "a range has to be in order, and near enough to zero" {
  ends = each(
    `1, "max": 0`,
    `0, "max": 1000000001`,
    `-1000000001, "max": 0`,
    `0, "max": 9223372036854775807`,
  )
  expect refusal(`"number": {"min": ` + ends + "}")
    == `question "b": its min and max have to be in order, and at most 1,000,000,000 from zero`
  expect refusal(`"number": {"min": -1000000000, "max": 1000000000}`) == "accepted"
  expect refusal(`"number": {"min": 3, "max": 3}`) == "accepted"
}

test "a rule's ends have to be in order, and within the question's range" {
  ends = each(`"from": -1`, `"to": 121`, `"from": 121`, `"to": -1`, `"from": 9, "to": 8`)
  expect refusal(age_rules(`{"jump": "c"}, {"jump": "c", ` + ends + "}"))
    == `question "b": the ends of rule 2 have to be in order, and within 0 to 120`
}

test "an end that's missing or isn't whole names its question" {
  expect refusal(`"number": {"min": 0}`) == `question "b": "questions[1].number.max": is needed`
  expect refusal(`"number": {"min": 0.5, "max": 1}`)
    .starts_with(`question "b": "questions[1].number.min"`)
  rule = each(
    `{"to": 1.5, "jump": "c"}`,
    `{"to": "1", "jump": "c"}`,
    `{"to": 1}`,
    `{"too": 1, "jump": "c"}`,
  )
  expect refusal(age_rules(rule)).starts_with(`question "b": "questions[1].rules[0]`)
}

test "a jump is checked even if no answer is left for it" {
  expect refusal(age_rules(`{"jump": "c"}, {"jump": "a"}`))
    == `question "b": its jump to "a" doesn't go forward`
  expect refusal(age_rules(`{"jump": "c"}`) + `, "required": true, "next": "z"`)
    == `question "b": it jumps to "z", which doesn't exist`
}

test "a number has no choices or jumps, and free text and single choices have no rules" {
  expect refusal(age + each(`, "choices": ["1"]`, `, "choices": []`, `, "tick_all": true`))
    == `question "b": it takes a number, so it can't have choices or ticks`
  expect refusal(age + `, "jumps": {"1": "c"}`) == `question "b": it takes rules in place of jumps`
  expect refusal(each(`"rules": []`, `"choices": ["y"], "rules": [{"jump": "c"}]`))
    == `question "b": only a number or tick-all question can have rules`
}

const modes = `"choices": ["bus", "car", "van"], "tick_all": true`

fn mode_rules(rules: Str) -> Text { "{modes}, \"rules\": [{rules}]" }

test "each choice to tick goes where the first rule that names it says" {
  parsed = with_middle(
    mode_rules(`{"ticked": ["van"], "jump": "end"}, {"ticked": ["van", "car"], "jump": "c"}`)
      + `, "next": "end"`
  )
  expect parsed.questions[1].kind == :tick_all(["van", "car", "bus"])
  expect parsed.flow.targets[1] == [3, 2, 3, 3]
}

test "a tick-all question needs choices with no semicolons, and has no jumps" {
  expect refusal(`"tick_all": true`) == `question "b": it's tick-all, so it needs choices`
  expect refusal(`"tick_all": true, "choices": ` + each(`[]`, `[" "]`, `["a", "a"]`))
    .starts_with(`question "b": `)
  expect refusal(`"tick_all": true, "choices": ["a;b"]`)
    == `question "b": the choice "a;b" has a semicolon, which separates ticks`
  expect refusal(modes + `, "jumps": {"car": "c"}`)
    == `question "b": it takes rules in place of jumps`
  expect refusal(`"tick_all": false, "choices": ["a;b"], "jumps": {"a;b": "c"}`) == "accepted"
}

test "a rule for ticks names one or more choices, each once" {
  expect refusal(mode_rules(each(`{"jump": "c"}`, `{"ticked": [], "jump": "c"}`)))
    == `question "b": rule 1 names no choices`
  expect refusal(mode_rules(`{"ticked": ["Car"], "jump": "c"}`))
    == `question "b": rule 1 names "Car", which isn't one of its choices`
  expect refusal(mode_rules(`{"ticked": ["car", "bus", "car"], "jump": "c"}`))
    == `question "b": rule 1 names "car" twice`
  expect refusal(mode_rules(`{"ticked": ["car"], "jump": "c"}, {"ticked": ["car"], "jump": "b"}`))
    == `question "b": its jump to "b" doesn't go forward`
}

test "a rule has to be for its question's kind" {
  expect refusal(mode_rules(`{"ticked": ["car"], "jump": "c", ` + each(`"from": 1}`, `"to": 1}`)))
    == `question "b": rule 1 is for a number, and not ticks`
  expect refusal(age_rules(`{"ticked": [], "jump": "c"}`))
    == `question "b": rule 1 is for ticks, and not a number`
}
