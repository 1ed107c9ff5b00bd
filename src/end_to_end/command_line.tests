// The options, and the files that the command line names.
import server/scenarios { read_file, run_command, write_file }
import ../main {
  command, example_responses, expect_refusal, expect_report, free_text, gate, with_example,
  with_inputs,
}

test "input that can't be read exits with 2" with scenarios {
  with_example(() => {
    expect run_command("q.json r.csv").exit_code == 2
    expect_refusal("q.json x -o new", 2, `"x": no such file or folder`)
    write_file("r.csv", concat([example_responses, [0xe9]]))
    expect_refusal(command, 2, `"r.csv": it isn't UTF-8 text`)
  })
}

test "the last --out still counts" with scenarios {
  with_example(() => {
    expect run_command("--out first {command} --missing NA").exit_code == 0
    expect read_file("first/report.txt") is none and read_file("new/report.txt") is not none
  })
}

test "an earlier --out is ignored even if it's taken" with scenarios {
  report = """
    Converted 2 questions and 1 response.
    Other columns, copied unchanged: "id"

    Unreachable questions: none

    Stranded answers: none

    """
  with_inputs(gate, "id,a,b\nann,y,x\n", () => {
    write_file("taken/keep.txt", "mine\n")
    expect_report("q.json r.csv --out taken --out new", report)
    expect read_file("taken/keep.txt") == "mine\n"
  })
}

test "a blank missing code is a wrong command line" with scenarios {
  with_example(() => {
    option = each("--missing ' '", "--missing ''", "--missing=", "--missing '\t\u{a0}'")
    expect_refusal("{command} {option}", 2, "--missing: can't be blank (see --help)")
  })
}

const missing_twice = "--missing was given more than once (see --help)"

test "a second missing code is a wrong command line" with scenarios {
  with_inputs(free_text, "id,a,b\nann,NA,-99\n", () => {
    expect_refusal("{command} --missing NA --missing=-99", 2, missing_twice)
  })
}

test "no missing code is dropped, in any form or place, even if it's the same" with scenarios {
  forms = ["--missing NA", "--missing=NA", "--missing -99"]
  (first, second) = (forms[each(0..3)], forms[each(0..3)])
  arguments = each(
    "{command} {first} {second}",
    "{first} {command} {second}",
    "q.json {first} r.csv {second} -o new {first}",
  )
  with_example(() => expect_refusal(arguments, 2, missing_twice))
}

test "a code or a file that's spelled like --missing isn't a second one" with scenarios {
  with_example(() => {
    write_file("--missing", example_responses)
    arguments = each(
      "{command} --missing=--missing",
      "q.json r.csv --out=--missing=new --missing NA",
      "--missing NA -o new -- q.json --missing",
    )
    expect run_command(arguments).exit_code == 0
  })
}
