// A sheet with a code where no answer was given. Giving the option is in command_line.tests.
import csv
import server/scenarios { read_file, write_file }
import ../main {
  command, convert, example_questions, example_responses, expect_refusal, expect_report,
  with_inputs,
}

const commute = `
  {"questions": [
    {"id": "years_old", "text": "How old are you?", "number": {"min": 0, "max": 120},
     "required": true, "rules": [{"to": 17, "jump": "end"}]},
    {"id": "modes", "text": "How do you travel?", "tick_all": true, "choices": ["car", "bus", "bike"],
     "rules": [{"ticked": ["car"], "jump": "parking"}], "if_skipped": "comments"},
    {"id": "fare", "text": "What's the fare?", "next": "comments"},
    {"id": "parking", "text": "Is parking free?", "choices": ["yes", "no"]},
    {"id": "comments", "text": "Anything else?"}
  ]}
  `

test "the missing code isn't stranded, and is counted on the path and off it" with scenarios {
  responses = """
    id,years_old,modes,fare,parking,comments
    ann,30,bus,2.50,NA,NA
    bo,41,bus;car,3,no,Too hilly
    cy,12,NA,NA,NA,NA
    di,52,car,,NA,

    """
  report = """
    Converted 5 questions and 4 responses.
    Other columns, copied unchanged: "id"
    Missing code "NA": 7 cells read as blank

    Unreachable questions: none

    Stranded answers: 1
      row 3, respondent "bo", question "fare": "3"

    """
  with_inputs(commute, responses, () => expect_report("{command} --missing NA", report))
}

test "the missing code stops at a required question, and follows if_skipped at another"
    with scenarios {
  responses = """
    id,years_old,modes,fare,parking,comments
    ann,-99,bus,-99,-99,-99
    bo,30,-99,2.50,-99,Fine

    """
  report = """
    Converted 5 questions and 2 responses.
    Other columns, copied unchanged: "id"
    Missing code "-99": 6 cells read as blank

    Unreachable questions: none

    Stranded answers: 2
      row 2, respondent "ann", question "modes": "bus"
      row 3, respondent "bo", question "fare": "2.50"

    """
  with_inputs(commute, responses, () => expect_report("{command} --missing -99", report))
}

test "a cell that's only like the missing code is an answer" with scenarios {
  responses = """
    id,years_old,modes,fare,parking,comments
    ann,12,car;NA,na,NA, NA

    """
  report = """
    Converted 5 questions and 1 response.
    Other columns, copied unchanged: "id"
    Missing code "NA": 1 cell read as blank

    Unreachable questions: none

    Stranded answers: 3
      row 2, respondent "ann", question "modes": "car;NA"
      row 2, respondent "ann", question "fare": "na"
      row 2, respondent "ann", question "comments": " NA"

    """
  with_inputs(commute, responses, () => expect_report("{command} --missing NA", report))
}

test "the missing code isn't counted in other columns" with scenarios {
  responses = """
    id,wave,years_old,modes,fare,parking,comments
    -99,-99,30,car,,yes,

    """
  report = """
    Converted 5 questions and 1 response.
    Other columns, copied unchanged: "id", "wave"
    Missing code "-99": 0 cells read as blank

    Unreachable questions: none

    Stranded answers: none

    """
  with_inputs(commute, responses, () => expect_report("{command} --missing=-99", report))
}

test "a row of missing codes isn't dropped as empty" with scenarios {
  responses = """
    id,years_old,modes,fare,parking,comments
    ,NA,NA,NA,NA,NA
    ,,,,,
    bo,12,,,yes,

    """
  report = """
    Converted 5 questions and 2 responses.
    Other columns, copied unchanged: "id"
    Missing code "NA": 5 cells read as blank

    Unreachable questions: none

    Stranded answers: 1
      row 4, respondent "bo", question "parking": "yes"

    """
  with_inputs(commute, responses, () => expect_report("{command} --missing NA", report))
}

test "an answer that isn't the given code is still refused on the path" with scenarios {
  header = "id,years_old,modes,fare,parking,comments\n"
  with_inputs(commute, header + "ann,-99.0,-99,-99,-99,-99\n", () => {
    expect_refusal(
      "{command} --missing -99",
      1,
      `r.csv: row 2: "-99.0" isn't a whole number from 0 to 120 for the question "years_old"`,
    )
    write_file("r.csv", header + "ann,30,NA,NA,NA,NA\n")
    expect_refusal(
      command,
      1,
      `r.csv: row 2: "NA" isn't one or more different choices, joined by ";", `
        + `of the question "modes"`,
    )
  })
}

test "the example converts alike with a code in its empty cells" with scenarios {
  (option, code) = each(("--missing NA", "NA"), ("--missing -", "-"), ("--missing=-NA", "-NA"))
  plain = convert(example_questions.utf8_lossy(), example_responses.utf8_lossy())
  var coded = ""
  for row in csv.rows(example_responses.utf8_lossy(), ',') {
    coded.add(row.map(cell => if cell == "" { Text(code) } else { copy cell }).join(",") + "\n")
  }

  with_inputs(example_questions, coded, () => {
    report = plain.report.replace(
      "\n\nUnreachable",
      "\nMissing code \"{code}\": 12 cells read as blank\n\nUnreachable",
    )
    expect_report("{command} {option}", report)
    expect read_file("new/responses.csv") == plain.responses
    expect read_file("new/questionnaire.json") == plain.questionnaire
  })
}

// What's printed on standard error when these questions offer the code.
fn warnings_for(code: Str, ids: [Str]) -> Text {
  reason = "\"{code}\" is one of its answers, so it isn't read as blank there"
  ids.map(id => "survey-jumps: q.json: question \"{id}\": {reason}\n").join("")
}

test "a question that offers the missing code keeps it as an answer, with a warning"
    with scenarios {
  questions = `
    {"questions": [
      {"id": "region", "text": "", "choices": ["EU", "NA"], "jumps": {"EU": "end"}, "if_skipped": "end"},
      {"id": "state", "text": ""},
      {"id": "trips", "text": "", "choices": ["EU", "NA"], "tick_all": true}
    ]}
    `
  report = """
    Converted 3 questions and 2 responses.
    Other columns, copied unchanged: "id"
    Missing code "NA": 1 cell read as blank
    Code kept as an answer to "region": 1 cell
    Code kept as an answer to "trips": 2 cells

    Unreachable questions: none

    Stranded answers: 1
      row 3, respondent "bo", question "trips": "NA"

    """
  with_inputs(questions, "id,region,state,trips\nann,NA,Ohio,NA\nbo,EU,NA,NA\n", () => {
    expect_report("{command} --missing NA", report, warnings_for("NA", ["region", "trips"]))
    expect read_file("new/responses.csv")?.ends_with(
      "\nann,NA,answered,Ohio,answered,NA,answered\nbo,EU,answered,,not_asked,,not_asked\n"
    ) == true
  })
}

test "the saved report says where the code was kept as an answer" with scenarios {
  questions = `
    {"questions": [
      {"id": "age", "text": "Age?", "number": {"min": 0, "max": 120},
       "rules": [{"from": 65, "jump": "pension"}]},
      {"id": "job", "text": "Job?", "next": "end"},
      {"id": "pension", "text": "Pension?"}
    ]}
    `
  report = """
    Converted 3 questions and 1 response.
    Other columns, copied unchanged: "id"
    Missing code "99": 1 cell read as blank
    Code kept as an answer to "age": 1 cell

    Unreachable questions: none

    Stranded answers: 1
      row 2, respondent "ann", question "job": "cook"

    """
  with_inputs(questions, "id,age,job,pension\nann,99,cook,99\n", () => {
    expect_report("{command} --missing 99", report, warnings_for("99", ["age"]))
  })
}

test "a kept code is counted on the path and off it, in the questionnaire's order" with scenarios {
  questions = `
    {"questions": [
      {"id": "works", "text": "Do you work?", "choices": ["yes", "no"], "jumps": {"no": "end"}},
      {"id": "region", "text": "Where?", "choices": ["EU", "NA"]},
      {"id": "markets", "text": "Which markets?", "choices": ["EU", "NA"], "tick_all": true},
      {"id": "role", "text": "Your role?"}
    ]}
    `
  responses = "id,markets,role,region,works\nann,EU;NA,NA,NA,yes\nbo,,NA,NA,no\n"
  report = """
    Converted 4 questions and 2 responses.
    Other columns, copied unchanged: "id"
    Missing code "NA": 2 cells read as blank
    Code kept as an answer to "region": 2 cells
    Code kept as an answer to "markets": 0 cells

    Unreachable questions: none

    Stranded answers: 1
      row 3, respondent "bo", question "region": "NA"

    """
  with_inputs(questions, responses, () => {
    expect_report("{command} --missing NA", report, warnings_for("NA", ["region", "markets"]))
  })
}
