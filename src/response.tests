import ./questionnaire

const travel = `
  {"questions": [
    {"id": "car", "text": "", "choices": ["yes", "no"], "jumps": {"no": "bus"}, "if_skipped": "age"},
    {"id": "fuel", "text": "", "choices": ["gas", "none"], "jumps": {"none": "end"}, "next": "age"},
    {"id": "bus", "text": ""},
    {"id": "age", "text": "", "required": true},
    {"id": "more", "text": ""}
  ]}
  `

fn entries_of(row: Str) -> List<Entry> {
  classify(questionnaire.parse(travel), row.split(',').map(cell => Text(cell)))
}

test "a blank is a skip on the path, and wasn't asked off it" {
  expect entries_of("no,,,40,")
    == [:answered("no"), :not_asked, :skipped, :answered("40"), :skipped]
  expect entries_of(",,,40,x")
    == [:skipped, :not_asked, :not_asked, :answered("40"), :answered("x")]
}

test "a cell of spaces is blank, and other text is kept as it is" {
  expect entries_of("no, , , 40 ,")[1..4] == [:not_asked, :skipped, :answered(" 40 ")]
}

test "an answer on an abandoned path is stranded, and its jump isn't taken" {
  expect entries_of("no,none,daily,40,")
    == [:answered("no"), :stranded("none"), :answered("daily"), :answered("40"), :skipped]
}

test "answers past a jump to the end are stranded" {
  expect entries_of("yes,none,,40,x")[2..] == [:not_asked, :stranded("40"), :stranded("x")]
}

test "nothing is asked after a required question that's blank" {
  expect entries_of("no,,,,")[3..] == [:stopped, :not_asked]
  expect entries_of("no,,,,x")[3..] == [:stopped, :stranded("x")]
}

test "an unknown choice is refused on the path, and stranded off it" {
  expect entries_of("yes,coal,,40,") fails InvalidAnswer { question: 1 }
  expect entries_of("Yes,,,40,") fails InvalidAnswer { question: 0 }
  expect entries_of("no,coal,,40,")[1] == :stranded("coal")
}
