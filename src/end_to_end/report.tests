// What the report lists, and printing it.
import server/scenarios { CommandResult, read_file, run_command, start_command, write_file }
import ../main { command, example_responses, expect_report, gate, with_example, with_inputs }

test "a question that only an unreachable one leads to is unreachable too" with scenarios {
  questions = `
    {"questions": [
      {"id": "car", "text": "Have a car?", "choices": ["yes", "no"], "required": true,
       "jumps": {"yes": "make", "no": "end"}},
      {"id": "old", "text": "Why not?", "choices": ["cost", "other"], "jumps": {"cost": "make"}},
      {"id": "detail", "text": "Say more"},
      {"id": "make", "text": "Which make?"}
    ]}
    `
  report = """
    Converted 4 questions and 0 responses.
    Other columns, copied unchanged: "id"

    Unreachable questions: 2
      "old": "Why not?"
      "detail": "Say more"

    Stranded answers: none

    """
  with_inputs(questions, "id,car,old,detail,make\n", () => expect_report(command, report))
}

const hours = `
  {"questions": [
    {"id": "works", "text": "Do you work?", "choices": ["yes", "no"], "jumps": {"no": "end"}},
    {"id": "hours", "text": "Hours?", "number": {"min": 1, "max": 99}, "required": true},
    {"id": "days", "text": "Which days?", "choices": ["mon", "tue"], "tick_all": true}
  ]}
  `

test "a number or ticks that aren't allowed are just stranded off the path" with scenarios {
  responses = """
    id,works,hours,days
    a,no,lots,mon;mon;sun
    b,yes,,tue;mon
    c,yes,40,tue;mon

    """
  report = """
    Converted 3 questions and 3 responses.
    Other columns, copied unchanged: "id"

    Unreachable questions: none

    Stranded answers: 3
      row 2, respondent "a", question "hours": "lots"
      row 2, respondent "a", question "days": "mon;mon;sun"
      row 3, respondent "b", question "days": "tue;mon"

    """
  with_inputs(hours, responses, () => expect_report(command, report))
}

test "a direction mark or a control character is printed as U+FFFD, and saved as it is"
    with scenarios {
  odd = each("\u{200f}", "\u{7f}", "\u{9f}")
  responses = "id,a,b\r\nann,n,\"two\nlines, \"\"quoted\"\"\"\r\nbo,n,\" \t\"\r\ncy,n,x{odd}y\r\n"
  saved = """
    Converted 2 questions and 3 responses.
    Other columns, copied unchanged: "id"

    Unreachable questions: none

    Stranded answers: 2
      row 2, respondent "ann", question "b": "two\\nlines, \\"quoted\\""
      row 4, respondent "cy", question "b": "x{odd}y"

    """
  with_inputs(gate, responses, () => {
    expect run_command(command) == CommandResult { stdout: saved.replace(odd, "\u{fffd}") }
    expect read_file("new/report.txt") == saved
  })
}

test "an answer can't control the terminal" with scenarios {
  with_example(() => {
    write_file("r.csv", concat([example_responses, "di,no,\u{1b}[2J\u{9b}2J,,,,,\n"]))
    expect run_command(command).stdout.ends_with(`"\u001b[2J` + "\u{fffd}2J\"\n")
  })
}

test "a conversion exits with 0 even if nobody reads the printed report" with scenarios {
  with_example(() => {
    process = start_command(command)
    process.close_output()
    expect process.wait_for_exit(10s) == 0
    expect process.stderr() == ""
    expect read_file("new/report.txt")?.contains("Stranded answers: 1") == true
  })
}
