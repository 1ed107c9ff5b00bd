// Inputs that are wrong or damaged. The other files have the refusals that go with their subjects.
import server/scenarios { write_file }
import ../main {
  command, convert, example_questions, example_responses, expect_refusal, with_example, with_inputs,
}
import ./numbers { balance }
import ./ticks { travel }

test "invalid input exits with 1, and nothing is written" with scenarios {
  with_example(() => {
    write_file("back.json", `{"questions": [{"id": "a", "text": "", "next": "a"}]}`)
    expect_refusal(
      "back.json r.csv -o new",
      1,
      `back.json: question "a": its jump to "a" doesn't go forward`,
    )
    write_file("r.csv", concat([example_responses, "di,maybe,,,,,,\n"]))
    expect_refusal(command, 1, `r.csv: row 5: "maybe" isn't a choice of the question "works"`)
  })
}

test "a jump back to an earlier question is refused" with scenarios {
  questions = `
    {"questions": [{"id": "first", "text": "A?"}, {"id": "second", "text": "B?", "next": "first"}]}
    `
  with_inputs(questions, "id,first,second\nann,x,y\n", () => {
    expect_refusal(command, 1, `q.json: question "second": its jump to "first" doesn't go forward`)
  })
}

test "an id that another question's status needs is the questionnaire's mistake" with scenarios {
  questions = `{"questions": [{"id": "job", "text": ""}, {"id": "job.status", "text": ""}]}`
  with_inputs(questions, "id,job,job.status\nann,nurse,retired\n", () => {
    expect_refusal(
      command,
      1,
      `q.json: question "job.status": this id is kept for the status of "job"`,
    )
  })
}

// Changes one byte, or cuts the file short there.
fn damaged(original: [u8], position: u16, new_byte: u8?) -> Text {
  var bytes = copy original
  index = Int(position) % bytes.size
  if new_byte is some(byte) { bytes[index] = byte } else { bytes.truncate(index) }
  bytes.utf8_lossy()
}

test "damaged input is converted or refused, with no panic" (position: u16, new_byte: u8?) {
  _ = convert(
    damaged(example_questions, position, new_byte),
    example_responses.utf8_lossy(),
  ) catch _ {}
  _ = convert(
    example_questions.utf8_lossy(),
    damaged(example_responses, position, new_byte),
  ) catch _ {}
}

test "damaged numbers, ticks and rules cause no panic" (position: u16, new_byte: u8?) {
  (questions, responses) = each(
    (balance, "id,balance,left,covered,zero,debt,savings\na,-1000000000.0,,,,bank,\n"),
    (travel, "id,modes,lanes,fare,parking\na,bus;car;bike,,2,no\n"),
  )
  _ = convert(damaged(questions, position, new_byte), responses) catch _ {}
  _ = convert(questions, damaged(responses, position, new_byte)) catch _ {}
}
