// These tests run the real main on a simulated machine.

import csv
import json
import random
import server/scenarios { CommandResult, read_file, run_command, write_file }
import ./samples { Sample }

pub const example_questions: [u8] = embed "../example/questionnaire.json"
pub const example_responses: [u8] = embed "../example/responses.csv"
pub const command = "q.json r.csv --out new"

// Runs the scene on a machine that has these as q.json and r.csv.
pub fn with_inputs(questions: [u8], responses: [u8], scene: fn()) {
  scenarios.run(main, autostart: false, () => {
    write_file("q.json", questions)
    write_file("r.csv", responses)
    scene()
  })
}

pub fn with_example(scene: fn()) { with_inputs(example_questions, example_responses, scene) }

// Expects the run to succeed, and to print and save this report.
pub fn expect_report(arguments: Str, report: Str, warnings: Str = "") {
  expect run_command(arguments) == CommandResult { stdout: report, stderr: warnings }
  expect read_file("new/report.txt") == report
}

pub fn expect_refusal(arguments: Str, exit_code: u8, message: Str) {
  expect run_command(arguments) == CommandResult { exit_code, stderr: "survey-jumps: {message}\n" }
  expect read_file("new/questionnaire.json") is none
}

test "the example is converted" with scenarios {
  printed = """
    Converted 7 questions and 3 responses.
    Other columns, copied unchanged: "id"

    Unreachable questions: 1
      "tokens": "Do you pay with tokens?"

    Stranded answers: 1
      row 3, respondent "bo", question "parking": "no"

    """
  with_example(() => {
    expect_report(command, printed)
    expect read_file("new/questionnaire.json")?.contains(`"when works is \"yes\""`) == true
    expect read_file("new/responses.csv")?.contains(
      "\nbo,yes,answered,bike,answered,,not_asked,,not_asked,,not_asked,,skipped,Too hilly,answered\n"
    ) == true
  })
}

const commute = `
  {"questions": [
    {"id": "years_old", "text": "How old are you?", "number": {"min": 0, "max": 120},
     "required": true, "rules": [{"to": 17, "jump": "end"}]},
    {"id": "modes", "text": "How do you travel?", "tick_all": true, "choices": ["car", "bus", "bike"],
     "rules": [{"ticked": ["car"], "jump": "parking"}], "if_skipped": "comments"},
    {"id": "fare", "text": "What's the fare?", "next": "comments"},
    {"id": "parking", "text": "Is parking free?", "choices": ["yes", "no"]},
    {"id": "comments", "text": "Anything else?"}
  ]}
  `

test "the missing code isn't stranded, and is counted on the path and off it" with scenarios {
  responses = """
    id,years_old,modes,fare,parking,comments
    ann,30,bus,2.50,NA,NA
    bo,41,bus;car,3,no,Too hilly
    cy,12,NA,NA,NA,NA
    di,52,car,,NA,

    """
  report = """
    Converted 5 questions and 4 responses.
    Other columns, copied unchanged: "id"
    Missing code "NA": 7 cells read as blank

    Unreachable questions: none

    Stranded answers: 1
      row 3, respondent "bo", question "fare": "3"

    """
  with_inputs(commute, responses, () => expect_report("{command} --missing NA", report))
}

test "the missing code stops at a required question, and follows if_skipped at another"
    with scenarios {
  responses = """
    id,years_old,modes,fare,parking,comments
    ann,-99,bus,-99,-99,-99
    bo,30,-99,2.50,-99,Fine

    """
  report = """
    Converted 5 questions and 2 responses.
    Other columns, copied unchanged: "id"
    Missing code "-99": 6 cells read as blank

    Unreachable questions: none

    Stranded answers: 2
      row 2, respondent "ann", question "modes": "bus"
      row 3, respondent "bo", question "fare": "2.50"

    """
  with_inputs(commute, responses, () => expect_report("{command} --missing -99", report))
}

test "a cell that's only like the missing code is an answer" with scenarios {
  responses = """
    id,years_old,modes,fare,parking,comments
    ann,12,car;NA,na,NA, NA

    """
  report = """
    Converted 5 questions and 1 response.
    Other columns, copied unchanged: "id"
    Missing code "NA": 1 cell read as blank

    Unreachable questions: none

    Stranded answers: 3
      row 2, respondent "ann", question "modes": "car;NA"
      row 2, respondent "ann", question "fare": "na"
      row 2, respondent "ann", question "comments": " NA"

    """
  with_inputs(commute, responses, () => expect_report("{command} --missing NA", report))
}

test "the missing code isn't counted in other columns" with scenarios {
  responses = """
    id,wave,years_old,modes,fare,parking,comments
    -99,-99,30,car,,yes,

    """
  report = """
    Converted 5 questions and 1 response.
    Other columns, copied unchanged: "id", "wave"
    Missing code "-99": 0 cells read as blank

    Unreachable questions: none

    Stranded answers: none

    """
  with_inputs(commute, responses, () => expect_report("{command} --missing=-99", report))
}

test "a row of missing codes isn't dropped as empty" with scenarios {
  responses = """
    id,years_old,modes,fare,parking,comments
    ,NA,NA,NA,NA,NA
    ,,,,,
    bo,12,,,yes,

    """
  report = """
    Converted 5 questions and 2 responses.
    Other columns, copied unchanged: "id"
    Missing code "NA": 5 cells read as blank

    Unreachable questions: none

    Stranded answers: 1
      row 4, respondent "bo", question "parking": "yes"

    """
  with_inputs(commute, responses, () => expect_report("{command} --missing NA", report))
}

test "an answer that isn't the given code is still refused on the path" with scenarios {
  header = "id,years_old,modes,fare,parking,comments\n"
  with_inputs(commute, header + "ann,-99.0,-99,-99,-99,-99\n", () => {
    expect_refusal(
      "{command} --missing -99",
      1,
      `r.csv: row 2: "-99.0" isn't a whole number from 0 to 120 for the question "years_old"`,
    )
    write_file("r.csv", header + "ann,30,NA,NA,NA,NA\n")
    expect_refusal(
      command,
      1,
      `r.csv: row 2: "NA" isn't one or more different choices, joined by ";", `
        + `of the question "modes"`,
    )
  })
}

test "the example converts alike with a code in its empty cells" with scenarios {
  (option, code) = each(("--missing NA", "NA"), ("--missing -", "-"), ("--missing=-NA", "-NA"))
  plain = convert(example_questions.utf8_lossy(), example_responses.utf8_lossy())
  var coded = ""
  for row in csv.rows(example_responses.utf8_lossy(), ',') {
    coded.add(row.map(cell => if cell == "" { Text(code) } else { copy cell }).join(",") + "\n")
  }

  with_inputs(example_questions, coded, () => {
    report = plain.report.replace(
      "\n\nUnreachable",
      "\nMissing code \"{code}\": 12 cells read as blank\n\nUnreachable",
    )
    expect_report("{command} {option}", report)
    expect read_file("new/responses.csv") == plain.responses
    expect read_file("new/questionnaire.json") == plain.questionnaire
  })
}

// What's printed on standard error when these questions offer the code.
fn warnings_for(code: Str, ids: [Str]) -> Text {
  reason = "\"{code}\" is one of its answers, so it isn't read as blank there"
  ids.map(id => "survey-jumps: q.json: question \"{id}\": {reason}\n").join("")
}

test "a question that offers the missing code keeps it as an answer, with a warning"
    with scenarios {
  questions = `
    {"questions": [
      {"id": "region", "text": "", "choices": ["EU", "NA"], "jumps": {"EU": "end"}, "if_skipped": "end"},
      {"id": "state", "text": ""},
      {"id": "trips", "text": "", "choices": ["EU", "NA"], "tick_all": true}
    ]}
    `
  report = """
    Converted 3 questions and 2 responses.
    Other columns, copied unchanged: "id"
    Missing code "NA": 1 cell read as blank
    Code kept as an answer to "region": 1 cell
    Code kept as an answer to "trips": 2 cells

    Unreachable questions: none

    Stranded answers: 1
      row 3, respondent "bo", question "trips": "NA"

    """
  with_inputs(questions, "id,region,state,trips\nann,NA,Ohio,NA\nbo,EU,NA,NA\n", () => {
    expect_report("{command} --missing NA", report, warnings_for("NA", ["region", "trips"]))
    expect read_file("new/responses.csv")?.ends_with(
      "\nann,NA,answered,Ohio,answered,NA,answered\nbo,EU,answered,,not_asked,,not_asked\n"
    ) == true
  })
}

pub const free_text = `{"questions": [{"id": "a", "text": "A?"}, {"id": "b", "text": "B?"}]}`

test "a row that repeats the header is refused" with scenarios {
  (responses, row) = each(
    ("id,a,b\np1,x,y\nid,a,b\np2,x,y\n", 3),
    ("\u{feff}id,a,b\np1,x,y\np2,x,\n\u{feff}id,a,b\np3,x,y\n", 4),
    ("\u{feff}\"id\",\"a\",\"b\"\r\np1,x,y\r\n\u{feff}\"id\",\"a\",\"b\"\r\np2,x,y\r\n", 3),
  )
  with_inputs(free_text, responses, () => {
    expect_refusal(command, 1, "r.csv: row {row} repeats the header")
  })
}

fn refusals(sample: Sample, responses: Str) -> List<Text> {
  _ = convert(json.encode(sample.survey), responses, sample.code) catch InvalidResponses(e) {
    return e.messages
  }

  []
}

test "wherever exports are joined, each later header is named, and nothing else is" (seed: u64) {
  sample = samples.coded(seed)
  (responses, rows) = sample.joined_exports(seed)
  expect refusals(sample, responses) == rows.map(row => "row {row} repeats the header")
}

test "a row that differs from the header in any cell is a response" {
  var cells: List<Text> = ["id", "a", "note", "b"]
  at = each(0..4)
  cells[at] = each("", "x", cells[at].upper_ascii(), " {cells[at]}", "{cells[at]}\u{feff}")
  expect convert(free_text, "id,a,note,b\n{cells.join(",")}\n").report.contains(" 1 response.")
}

test "a byte-order mark is ignored only at the start of a row" {
  expect convert(free_text, "id,a,b\nid,\u{feff}a,b\n").report.contains(" 1 response.")
}

test "the saved report says where the code was kept as an answer" with scenarios {
  questions = `
    {"questions": [
      {"id": "age", "text": "Age?", "number": {"min": 0, "max": 120},
       "rules": [{"from": 65, "jump": "pension"}]},
      {"id": "job", "text": "Job?", "next": "end"},
      {"id": "pension", "text": "Pension?"}
    ]}
    `
  report = """
    Converted 3 questions and 1 response.
    Other columns, copied unchanged: "id"
    Missing code "99": 1 cell read as blank
    Code kept as an answer to "age": 1 cell

    Unreachable questions: none

    Stranded answers: 1
      row 2, respondent "ann", question "job": "cook"

    """
  with_inputs(questions, "id,age,job,pension\nann,99,cook,99\n", () => {
    expect_report("{command} --missing 99", report, warnings_for("99", ["age"]))
  })
}

test "a kept code is counted on the path and off it, in the questionnaire's order" with scenarios {
  questions = `
    {"questions": [
      {"id": "works", "text": "Do you work?", "choices": ["yes", "no"], "jumps": {"no": "end"}},
      {"id": "region", "text": "Where?", "choices": ["EU", "NA"]},
      {"id": "markets", "text": "Which markets?", "choices": ["EU", "NA"], "tick_all": true},
      {"id": "role", "text": "Your role?"}
    ]}
    `
  responses = "id,markets,role,region,works\nann,EU;NA,NA,NA,yes\nbo,,NA,NA,no\n"
  report = """
    Converted 4 questions and 2 responses.
    Other columns, copied unchanged: "id"
    Missing code "NA": 2 cells read as blank
    Code kept as an answer to "region": 2 cells
    Code kept as an answer to "markets": 0 cells

    Unreachable questions: none

    Stranded answers: 1
      row 3, respondent "bo", question "region": "NA"

    """
  with_inputs(questions, responses, () => {
    expect_report("{command} --missing NA", report, warnings_for("NA", ["region", "markets"]))
  })
}

pub const gate = `
  {"questions": [
    {"id": "a", "text": "A?", "choices": ["y", "n"], "jumps": {"n": "end"}},
    {"id": "b", "text": "B?"}
  ]}
  `

test "other columns that share a heading are all copied, each with its own cells" with scenarios {
  responses = "id,a,Other,b,Other,id\nann,n,1,x,2,7\nann,y,Other,b,Other,id\n"
  report = """
    Converted 2 questions and 2 responses.
    Other columns, copied unchanged: "id", "Other", "Other", "id"

    Unreachable questions: none

    Stranded answers: 1
      row 2, respondent "ann", question "b": "x"

    """
  with_inputs(gate, responses, () => expect_report(command, report))
  expect convert(gate, responses).responses == """
    id,Other,Other,id,a,a.status,b,b.status
    ann,1,2,7,n,answered,,not_asked
    ann,Other,Other,id,y,answered,b,answered

    """
}

test "two columns for one question are refused, and it's named" with scenarios {
  with_inputs(free_text, "id,a,b,b\nann,x,y,z\n", () => {
    expect_refusal(command, 1, `r.csv: there's more than one column for the question "b"`)
  })
}

test "whichever question has more columns, wherever they are, it's named once" (seed: u64) {
  var sample = samples.awkward(seed), rng = random.new(seed)
  question = rng.choice(sample.survey.questions) else return
  for _ in 0..=rng.below(2) {
    sample.header.insert(rng.below(sample.header.size + 1), question.id)
  }

  expect refusals(sample, sample.sheet())
    == ["there's more than one column for the question {json.quote(question.id)}"]
}

test "blank rows above the header are dropped, and rows keep their numbers" with scenarios {
  report = """
    Converted 2 questions and 1 response.
    Other columns, copied unchanged: "id"

    Unreachable questions: none

    Stranded answers: 1
      row 6, respondent "ann", question "b": "x"

    """
  with_inputs(gate, ",,\n\n ,\nid,a,b\n,,\nann,n,x\n", () => expect_report(command, report))
}
