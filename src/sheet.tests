import ./questionnaire

const cars = `
  {"questions": [
    {"id": "car", "text": "", "choices": ["yes", "no"], "required": true, "jumps": {"no": "end"}},
    {"id": "make", "text": ""}
  ]}
  `

const header = "id,car,car.status,make,make.status\n"

fn converted(source: Str) -> Converted { convert(questionnaire.parse(cars), source) }

fn refusals(source: Str) -> List<Text> {
  _ = converted(source) catch InvalidResponses(e) { return e.messages }
  []
}

test "each answer gets a status beside it" {
  result = converted("id,car,make\n1,yes,Kia\n2,yes,\n3,no,\n4,,\n")
  expect result.sheet
    == header
      + "1,yes,answered,Kia,answered\n"
      + "2,yes,answered,,skipped\n"
      + "3,no,answered,,not_asked\n"
      + "4,,stopped,,not_asked\n"
  expect result.respondent_count == 4 and result.stranded.is_empty()
}

test "a stranded answer is listed, and left out of the sheet" {
  result = converted("id,car,make\n\nann,no,Kia\n")
  expect result.sheet == header + "ann,no,answered,,not_asked\n"
  expect result.stranded
    == [Stranded { row: 3, respondent: "ann", question: "make", answer: "Kia" }]
}

test "respondents with the same name, or none, are told apart by their rows" {
  result = converted("id,car,make\nann,no,Kia\n,,\nann,no,Kia\n,,Kia\n")
  expect result.respondent_count == 3
  expect result.stranded.map(each => "{each.row} {each.respondent}") == ["2 ann", "4 ann", "5 "]
}

test "columns with no heading are carried across" {
  expect converted(",car,,make\n1,no,x,\n").sheet
    == ",,car,car.status,make,make.status\n1,x,no,answered,,not_asked\n"
}

test "columns are found by name, and the others are carried across" {
  result = converted("id,make,date,car\n007,Kia,May,yes\n")
  expect result.sheet
    == "id,date,car,car.status,make,make.status\n007,May,yes,answered,Kia,answered\n"
  expect result.other_columns == ["id", "date"]
}

test "free text is kept exactly" {
  answer = each("skipped", "=1+1", " Škoda ", "\"a, \"\"b\"\"\r\nc\"")
  expect converted("id,car,make\n1,yes,{answer}\n").sheet
    == header + "1,yes,answered,{answer},answered\n"
}

test "a spreadsheet's mark, line endings and empty rows are accepted" {
  expect converted("\u{feff}id,car,make\r\n,,\r\n1,no,\r\n").sheet
    == header + "1,no,answered,,not_asked\n"
  expect converted("id,car,make").sheet == header
}

test "every row with an unknown choice is named" {
  expect refusals("id,car,make\n1,Yes,\n2,no,\n3,no ,\n") == [
    `row 2: "Yes" isn't a choice of the question "car"`,
    `row 4: "no " isn't a choice of the question "car"`,
  ]
}

test "a header that doesn't fit the questionnaire is refused" {
  expect refusals(each("", ",,\n \n")) == ["there's no header row"]
  expect refusals(",title\nid,car,make\n") == refusals("id\n")
  expect refusals("id,Car\n")
    == [`there's no column for the question "car"`, `there's no column for the question "make"`]
  expect refusals("car,make\n")
    == [`the first column has to name the respondent, but is the question "car"`]
  expect refusals("id,car,make,car\n") == [`there's more than one column for the question "car"`]
  expect refusals("id,car,make,car,make\n") == [
    `there's more than one column for the question "car"`,
    `there's more than one column for the question "make"`,
  ]
  expect refusals("id,car,make,car.status\n")
    == [`the column "car.status" has the name that a question's status needs`]
}

test "damaged CSV is refused" {
  expect refusals("id,car,make\n{each("1,no", " ", "1,no,,", ",,,", "1,no,\"a\nb\",c")}\n")
    == ["a row has a different number of cells than the header, on line 2"]
  expect refusals("id,car,make\n1,no,\"a") == ["a quote isn't closed, on line 2"]
}

test "a row with a cell too many is refused for that, whatever else is wrong with it" {
  expect refusals("id,car,make\n1,no,,{each("a\"b", "\"a")}\n")
    == ["a row has a different number of cells than the header, on line 2"]
}

test "a repeated header is named along with the sheet's other faults" {
  expect refusals("id,car,make\n1,Yes,\nid,car,make\n")
    == [`row 2: "Yes" isn't a choice of the question "car"`, "row 3 repeats the header"]
  expect refusals("id,car,make\n{each("id", "\u{feff}\"id\"")},car,make\n1,no\n") == [
    "row 2 repeats the header",
    "a row has a different number of cells than the header, on line 3",
  ]
}

test "in a damaged sheet, the repeated headers and the first fault are named, but no answer" {
  expect refusals("id,car,make\n1,Yes,\nid,car,make\n1,no\nid,car,make\n") == [
    "row 3 repeats the header",
    "a row has a different number of cells than the header, on line 4",
  ]
  expect refusals("id,car,make\n\u{feff}\"1\",no,\nid,car,make\n1,no\n") == [
    "row 3 repeats the header",
    "an unquoted cell contains a quote, on line 2"
      + " (put the whole cell in quotes, and double any quote inside it)",
  ]
}

test "a header that kept its byte-order mark is repeated with it or without" {
  expect refusals("\n\u{feff}id,car,make\n{each("", "\u{feff}")}id,car,make\n")
    == ["row 3 repeats the header"]
}

test "a byte-order mark before any other quote is damage, and one inside quotes is kept" {
  expect refusals("id,car,make\n\u{feff}\"1\",no,\n") == [
    "an unquoted cell contains a quote, on line 2"
      + " (put the whole cell in quotes, and double any quote inside it)",
  ]
  expect converted("id,car,make\n1,yes,\"a\n\u{feff}\"\n").sheet
    == header + "1,yes,answered,\"a\n\u{feff}\",answered\n"
}

fn with_code(source: Str, code: Code) -> Converted {
  convert(questionnaire.parse(cars), source, code)
}

test "the missing code gets the status that an empty cell would, and isn't stranded" {
  result = with_code("id,car,make\n1,yes,NA\n2,no,\"NA\"\n3,NA,NA\n4,yes,\n", "NA")
  expect result.sheet == converted("id,car,make\n1,yes,\n2,no,\n3,,\n4,yes,\n").sheet
  expect result.tally?.blank_count == 4 and result.stranded.is_empty()
}

test "with no code, nothing is read as blank under any kind of question" {
  cell = each("-99", "N/A", ".", " NA", "car;car")
  survey = questionnaire.parse(`
    {"questions": [
      {"id": "text", "text": "", "next": "end"},
      {"id": "region", "text": "", "choices": ["EU", "NA"]},
      {"id": "change", "text": "", "number": {"min": -9, "max": 9}},
      {"id": "modes", "text": "", "choices": ["car", "none"], "tick_all": true}
    ]}
    `)
  result = convert(survey, "id,text,region,change,modes\n1{",{cell}".repeat(4)}\n")
  expect result.sheet.contains("\n1,{cell},answered,")
  expect result.stranded.map(each => each.answer) == [cell, cell, cell]
  expect result.tally is none
}

test "other columns keep the code, and a row with the code in it isn't empty" {
  result = with_code("id,wave,car,make\nNA,NA,no,\n,,,NA\n,NA,,\n,,,\n", "NA")
  expect result.sheet
    == "id,wave,car,car.status,make,make.status\n"
      + "NA,NA,no,answered,,not_asked\n"
      + ",,,stopped,,not_asked\n"
      + ",NA,,stopped,,not_asked\n"
  expect result.tally?.blank_count == 1
}

test "a heading isn't taken for the code" {
  expect with_code("id,car,make\n1,yes,make\n", "make").sheet
    == header + "1,yes,answered,,skipped\n"
}

test "a choice that's spelled like the code is carried across, and its jump is taken" {
  result = with_code("id,car,make\n1,no,no\n2,yes,no\n", "no")
  expect result.sheet == header + "1,no,answered,,not_asked\n2,yes,answered,,skipped\n"
  expect result.tally?.blank_count == 2
}
