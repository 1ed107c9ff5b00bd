// These tests run the real main on a simulated machine.

import csv
import json
import server/scenarios {
  CommandResult, check_all_or_nothing, check_concurrent, read_file, run_command, start_command,
  write_file,
}
import ./model
import ./samples { Sample, SmallQuestion }

const example_questions: [u8] = embed "../example/questionnaire.json"
const example_responses: [u8] = embed "../example/responses.csv"
const command = "q.json r.csv --out new"

fn with_example(scene: fn()) {
  scenarios.run(main, autostart: false, () => {
    write_file("q.json", example_questions)
    write_file("r.csv", example_responses)
    scene()
  })
}

fn expect_refusal(arguments: Str, exit_code: u8, message: Str) {
  expect run_command(arguments) == CommandResult { exit_code, stderr: "survey-jumps: {message}\n" }
  expect read_file("new/questionnaire.json") is none
}

test "the example is converted" with scenarios {
  printed = """
    Converted 7 questions and 3 responses.
    Other columns, copied unchanged: "id"

    Unreachable questions: 1
      "tokens": "Do you pay with tokens?"

    Stranded answers: 1
      row 3, respondent "bo", question "parking": "no"

    """
  with_example(() => {
    expect run_command(command) == CommandResult { stdout: printed }
    expect read_file("new/report.txt") == printed
    expect read_file("new/questionnaire.json")?.contains(`"when works is \"yes\""`) == true
    expect read_file("new/responses.csv")?.contains(
      "\nbo,yes,answered,bike,answered,,not_asked,,not_asked,,not_asked,,skipped,Too hilly,answered\n"
    ) == true
  })
}

test "each output is saved whole, under its own name" with scenarios {
  outputs = convert(example_questions.utf8_lossy(), example_responses.utf8_lossy())
  with_example(() => {
    expect run_command(command).exit_code == 0
    expect read_file("new/questionnaire.json") == outputs.questionnaire
    expect read_file("new/responses.csv") == outputs.responses
    expect read_file("new/report.txt") == outputs.report
  })
}

test "invalid input exits with 1, and nothing is written" with scenarios {
  with_example(() => {
    write_file("back.json", `{"questions": [{"id": "a", "text": "", "next": "a"}]}`)
    expect_refusal(
      "back.json r.csv -o new",
      1,
      `back.json: question "a": its jump to "a" doesn't go forward`,
    )
    write_file("r.csv", concat([example_responses, "di,maybe,,,,,,\n"]))
    expect_refusal(command, 1, `r.csv: row 5: "maybe" isn't a choice of the question "works"`)
  })
}

test "an id that another question's status needs is the questionnaire's mistake" with scenarios {
  with_example(() => {
    write_file(
      "q.json",
      `{"questions": [{"id": "job", "text": ""}, {"id": "job.status", "text": ""}]}`,
    )
    write_file("r.csv", "id,job,job.status\nann,nurse,retired\n")
    expect_refusal(
      command,
      1,
      `q.json: question "job.status": this id is kept for the status of "job"`,
    )
  })
}

test "input that can't be read exits with 2" with scenarios {
  with_example(() => {
    expect run_command("q.json r.csv").exit_code == 2
    expect_refusal("q.json x -o new", 2, `"x": no such file or folder`)
    write_file("r.csv", concat([example_responses, [0xe9]]))
    expect_refusal(command, 2, `"r.csv": it isn't UTF-8 text`)
  })
}

test "nothing is overwritten" with scenarios {
  with_example(() => {
    write_file("kept/responses.csv", example_responses)
    expect_refusal("q.json kept/responses.csv -o kept", 3, "kept: it already exists")
    expect_refusal("q.json r.csv -o r.csv", 3, "r.csv: it already exists")
    expect read_file(each("r.csv", "kept/responses.csv")) == example_responses.utf8()
  })
}

test "an answer can't control the terminal" with scenarios {
  with_example(() => {
    write_file("r.csv", concat([example_responses, "di,no,\u{1b}[2J\u{9b}2J,,,,,\n"]))
    expect run_command(command).stdout.ends_with(`"\u001b[2J` + "\u{fffd}2J\"\n")
  })
}

test "a conversion exits with 0 even if nobody reads the printed report" with scenarios {
  with_example(() => {
    process = start_command(command)
    process.close_output()
    expect process.wait_for_exit(10s) == 0
    expect process.stderr() == ""
    expect read_file("new/report.txt")?.contains("Stranded answers: 1") == true
  })
}

test "whatever fails, all the files are written or none" with scenarios {
  with_example(() => check_all_or_nothing(command))
}

test "two runs at once act as if one ran after the other" with scenarios {
  with_example(() => check_concurrent(command, command, busy: ["it's busy"]))
}

// Changes one byte, or cuts the file short there.
fn damaged(original: [u8], position: u16, new_byte: u8?) -> Text {
  var bytes = copy original
  index = Int(position) % bytes.size
  if new_byte is some(byte) { bytes[index] = byte } else { bytes.truncate(index) }
  bytes.utf8_lossy()
}

test "damaged input is converted or refused, with no panic" (position: u16, new_byte: u8?) {
  _ = convert(
    damaged(example_questions, position, new_byte),
    example_responses.utf8_lossy(),
  ) catch _ {}
  _ = convert(
    example_questions.utf8_lossy(),
    damaged(example_responses, position, new_byte),
  ) catch _ {}
}

// `paths` has the ids of the questions that each person was asked.
fn check_questionnaire(written: Str, sample: Sample, paths: [List<Text>]) {
  converted = json.parse(written)
  for person, cells in sample.rows {
    expect model.new_tool_asks(converted, cells) == paths[person]
  }

  expect converted.at("title").opt_text() == sample.survey.title
  expect converted.at("questions").items().count() == sample.survey.questions.size
  for at, question in sample.survey.questions {
    new = converted.at("questions").item(at)
    expect new.at("id").text() == question.id and new.at("text").text() == question.text
    expect new.at("required").bool() == question.required
    expect new.get("choices").map(list => list.decode<List<Text>>()) == question.choices
    expect new.get("number").map(range => range.decode<model.Limits>()) == question.number
    expect new.at("tick_all").opt_bool() == question.tick_all and new.get("rules") is none
    expect model.typed_in(new.at("show_in_words").text()) == new.at("show").json()
    expect (new.at("show").as_text() == "never") == paths.all(path => not path.has(question.id))
  }
}

fn other_columns(sample: Sample) -> List<Text> {
  sample.header.filter(name => sample.survey.questions.all(question => question.id != name))
}

fn expected_sheet(sample: Sample, paths: [List<Text>]) -> List<List<Text>> {
  var header = other_columns(sample)
  for question in sample.survey.questions { header.extend([question.id, "{question.id}.status"]) }

  var rows: List<List<Text>> = [header]
  for person, cells in sample.rows {
    var row = other_columns(sample).map(name => sample.cell(person, name))
    for at, question in sample.survey.questions {
      if not paths[person].has(question.id) {
        row.extend(["", "not_asked"])
      } else if cells[at].is_blank() {
        row.extend(["", if question.required { "stopped" } else { "skipped" }])
      } else {
        row.extend([cells[at], "answered"])
      }
    }

    rows.push(row)
  }

  rows
}

fn expected_report(sample: Sample, paths: [List<Text>]) -> Text {
  questions = sample.survey.questions
  unreachable = questions
    .filter(question => paths.all(path => not path.has(question.id)))
    .map(question => "  {json.quote(question.id)}: {json.quote(question.text)}\n")

  var stranded = List<Text>()
  for person, cells in sample.rows {
    who = "row {person + 2}, respondent {json.quote(sample.cell(person, sample.header[0]))}"
    for at, question in questions {
      if paths[person].has(question.id) or cells[at].is_blank() { continue }
      stranded.push("  {who}, question {json.quote(question.id)}: {json.quote(cells[at])}\n")
    }
  }

  others = other_columns(sample).map(name => json.quote(name))
  "Converted {questions.size.with_noun("question", "questions")}"
    + " and {paths.size.with_noun("response", "responses")}.\n"
    + "Other columns, copied unchanged: {others.join(", ")}\n"
    + "\nUnreachable questions: {counted(unreachable)}"
    + "\nStranded answers: {counted(stranded)}"
}

fn counted(lines: [Text]) -> Text {
  if lines.is_empty() { "none\n" } else { "{lines.size.with_commas()}\n{lines.join("")}" }
}

fn check_against_model(sample: Sample) {
  outputs = convert(json.encode(sample.survey), sample.sheet())
  paths = sample.rows.map(cells => model.old_tool_asks(sample.survey.questions, cells))
  check_questionnaire(outputs.questionnaire, sample, paths)
  expect csv.rows(outputs.responses, ',') == expected_sheet(sample, paths)
  expect outputs.report == expected_report(sample, paths)
}

test "all three outputs agree with a model of both tools" (questions: [SmallQuestion; 5]) {
  check_against_model(samples.exhaustive(questions))
}

test "they agree with it on longer surveys, shuffled columns and awkward text" (seed: u64) {
  check_against_model(samples.awkward(seed))
}
