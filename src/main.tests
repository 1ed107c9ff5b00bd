// Runs the real main on a simulated machine. This has the example's test, and the helpers for the
// tests in end_to_end/, which has a file for each subject.
import json
import server/scenarios { CommandResult, read_file, run_command, write_file }
import ./samples { Sample }

pub const example_questions: [u8] = embed "../example/questionnaire.json"
pub const example_responses: [u8] = embed "../example/responses.csv"
pub const command = "q.json r.csv --out new"

pub const free_text = `{"questions": [{"id": "a", "text": "A?"}, {"id": "b", "text": "B?"}]}`

pub const gate = `
  {"questions": [
    {"id": "a", "text": "A?", "choices": ["y", "n"], "jumps": {"n": "end"}},
    {"id": "b", "text": "B?"}
  ]}
  `

// Runs the scene on a machine that has these as q.json and r.csv.
pub fn with_inputs(questions: [u8], responses: [u8], scene: fn()) {
  scenarios.run(main, autostart: false, () => {
    write_file("q.json", questions)
    write_file("r.csv", responses)
    scene()
  })
}

pub fn with_example(scene: fn()) { with_inputs(example_questions, example_responses, scene) }

// Expects the run to succeed, and to print and save this report.
pub fn expect_report(arguments: Str, report: Str, warnings: Str = "") {
  expect run_command(arguments) == CommandResult { stdout: report, stderr: warnings }
  expect read_file("new/report.txt") == report
}

pub fn expect_refusal(arguments: Str, exit_code: u8, message: Str) {
  expect run_command(arguments) == CommandResult { exit_code, stderr: "survey-jumps: {message}\n" }
  expect read_file("new/questionnaire.json") is none
}

// The messages that the sheet is refused with, if any.
pub fn refusals(sample: Sample, responses: Str) -> List<Text> {
  _ = convert(json.encode(sample.survey), responses, sample.code) catch InvalidResponses(e) {
    return e.messages
  }

  []
}

test "the example is converted" with scenarios {
  printed = """
    Converted 7 questions and 3 responses.
    Other columns, copied unchanged: "id"

    Unreachable questions: 1
      "tokens": "Do you pay with tokens?"

    Stranded answers: 1
      row 3, respondent "bo", question "parking": "no"

    """
  with_example(() => {
    expect_report(command, printed)
    expect read_file("new/questionnaire.json")?.contains(`"when works is \"yes\""`) == true
    expect read_file("new/responses.csv")?.contains(
      "\nbo,yes,answered,bike,answered,,not_asked,,not_asked,,not_asked,,skipped,Too hilly,answered\n"
    ) == true
  })
}
