// Saving the output folder.
import server/scenarios {
  check_all_or_nothing, check_concurrent, read_file, run_command, write_file,
}
import ../main {
  command, convert, example_questions, example_responses, expect_refusal, gate, with_example,
  with_inputs,
}

test "each output is saved whole, under its own name" with scenarios {
  outputs = convert(example_questions.utf8_lossy(), example_responses.utf8_lossy())
  with_example(() => {
    expect run_command(command).exit_code == 0
    expect read_file("new/questionnaire.json") == outputs.questionnaire
    expect read_file("new/responses.csv") == outputs.responses
    expect read_file("new/report.txt") == outputs.report
  })
}

test "nothing is overwritten" with scenarios {
  with_example(() => {
    write_file("kept/responses.csv", example_responses)
    expect_refusal("q.json kept/responses.csv -o kept", 3, "kept: it already exists")
    expect_refusal("q.json r.csv -o r.csv", 3, "r.csv: it already exists")
    expect read_file(each("r.csv", "kept/responses.csv")) == example_responses.utf8()
  })
}

test "a folder that has only other files isn't added to" with scenarios {
  with_inputs(gate, "id,a,b\nann,y,x\n", () => {
    write_file("new/keep.txt", "mine\n")
    expect_refusal(command, 3, "new: it already exists")
    expect read_file("new/keep.txt") == "mine\n"
  })
}

test "whatever fails, all the files are written or none" with scenarios {
  with_example(() => check_all_or_nothing(command))
}

test "two runs at once act as if one ran after the other" with scenarios {
  with_example(() => check_concurrent(command, command, busy: ["it's busy"]))
}
