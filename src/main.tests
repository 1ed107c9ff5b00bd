// These tests run the real main on a simulated machine.

import json
import server/scenarios {
  CommandResult, check_all_or_nothing, check_concurrent, read_file, run_command, write_file,
}
import ./model { OldQuestion }

const example_questions: [u8] = embed "../example/questionnaire.json"
const example_responses: [u8] = embed "../example/responses.csv"
const command = "q.json r.csv --out new"

fn with_example(scene: fn()) {
  scenarios.run(main, autostart: false, () => {
    write_file("q.json", example_questions)
    write_file("r.csv", example_responses)
    scene()
  })
}

fn expect_refusal(arguments: Str, exit_code: u8, message: Str) {
  expect run_command(arguments) == CommandResult { exit_code, stderr: "survey-jumps: {message}\n" }
  expect read_file("new/questionnaire.json") is none
}

test "the example is converted" with scenarios {
  printed = """
    Converted 7 questions and 3 responses.
    Other columns, copied unchanged: "id"

    Unreachable questions: 1
      "tokens": "Do you pay with tokens?"

    Stranded answers: 1
      row 3, respondent "bo", question "parking": "no"

    """
  with_example(() => {
    expect run_command(command) == CommandResult { stdout: printed }
    expect read_file("new/report.txt") == printed
    expect read_file("new/questionnaire.json")?.contains(`"when works is \"yes\""`) == true
    expect read_file("new/responses.csv")?.contains(
      "\nbo,yes,answered,bike,answered,,not_asked,,not_asked,,not_asked,,skipped,Too hilly,answered\n"
    ) == true
  })
}

test "invalid input exits with 1, and nothing is written" with scenarios {
  with_example(() => {
    write_file("back.json", `{"questions": [{"id": "a", "text": "", "next": "a"}]}`)
    expect_refusal(
      "back.json r.csv -o new",
      1,
      `back.json: question "a": its jump to "a" doesn't go forward`,
    )
    write_file("r.csv", concat([example_responses, "di,maybe,,,,,,\n"]))
    expect_refusal(command, 1, `r.csv: row 5: "maybe" isn't a choice of the question "works"`)
  })
}

test "input that can't be read exits with 2" with scenarios {
  with_example(() => {
    expect run_command("q.json r.csv").exit_code == 2
    expect_refusal("q.json x -o new", 2, `"x": no such file or folder`)
    write_file("r.csv", concat([example_responses, [0xe9]]))
    expect_refusal(command, 2, `"r.csv": it isn't UTF-8 text`)
  })
}

test "nothing is overwritten" with scenarios {
  with_example(() => {
    write_file("kept/responses.csv", example_responses)
    expect_refusal("q.json kept/responses.csv -o kept", 3, "kept: it already exists")
    expect_refusal("q.json r.csv -o r.csv", 3, "r.csv: it already exists")
    expect read_file(each("r.csv", "kept/responses.csv")) == example_responses.utf8()
  })
}

test "an answer can't control the terminal" with scenarios {
  with_example(() => {
    write_file("r.csv", concat([example_responses, "di,no,\u{1b}[2J\u{9b}2J,,,,,\n"]))
    expect run_command(command).stdout.ends_with(`"\u001b[2J` + "\u{fffd}2J\"\n")
  })
}

test "whatever fails, all the files are written or none" with scenarios {
  with_example(() => check_all_or_nothing(command))
}

test "two runs at once act as if one ran after the other" with scenarios {
  with_example(() => check_concurrent(command, command, busy: ["it's busy"]))
}

// Changes one byte, or cuts the file short there.
fn damaged(original: [u8], position: u16, new_byte: u8?) -> Text {
  var bytes = copy original
  index = Int(position) % bytes.size
  if new_byte is some(byte) { bytes[index] = byte } else { bytes.truncate(index) }
  bytes.utf8_lossy()
}

test "damaged input is converted or refused, with no panic" (position: u16, new_byte: u8?) {
  _ = convert(
    damaged(example_questions, position, new_byte),
    example_responses.utf8_lossy(),
  ) catch _ {}
  _ = convert(
    example_questions.utf8_lossy(),
    damaged(example_responses, position, new_byte),
  ) catch _ {}
}

test "all three outputs agree with a model of both tools" (questions: [OldQuestion; model.size]) {
  rows = model.every_row()
  var old_sheet = "id,q0,q1,q2,q3,q4\n"
  for number, cells in rows { old_sheet.add("p{number},{cells.join(",")}\n") }
  outputs = convert(model.written(questions), old_sheet)
  converted = json.parse(outputs.questionnaire)

  var new_rows = List<Text>(), stranded = List<Text>(), ever_asked = Set<Text>()
  for number, cells in rows {
    asked = model.old_tool_asks(questions, cells)
    expect model.new_tool_asks(converted, cells) == asked
    ever_asked.extend(asked)

    var new_row = "p{number}"
    for at, cell in cells {
      if not asked.has("q{at}") {
        new_row.add(",,not_asked")
        if cell != "" {
          stranded.push(
            "  row {number + 2}, respondent \"p{number}\", question \"q{at}\": \"{cell}\""
          )
        }
      } else if cell != "" {
        new_row.add(",{cell},answered")
      } else {
        new_row.add(if questions[at].is_required { ",,stopped" } else { ",,skipped" })
      }
    }

    new_rows.push(new_row)
  }

  expect outputs.responses.lines()[1..].join("\n") == new_rows.join("\n")
  reported = outputs.report.lines()
  expect reported.filter(line => line.starts_with("  row")).join("\n") == stranded.join("\n")
  for at in 0..model.size {
    expect reported.has("  \"q{at}\": \"?\"") == not ever_asked.has("q{at}")
  }
}
