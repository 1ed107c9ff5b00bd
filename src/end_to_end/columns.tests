// Which column has each question, and what becomes of the others.
import json
import random
import server/scenarios
import ../main {
  command, convert, expect_refusal, expect_report, free_text, gate, refusals, with_inputs,
}
import ../samples

test "other columns that share a heading are all copied, each with its own cells" with scenarios {
  responses = "id,a,Other,b,Other,id\nann,n,1,x,2,7\nann,y,Other,b,Other,id\n"
  report = """
    Converted 2 questions and 2 responses.
    Other columns, copied unchanged: "id", "Other", "Other", "id"

    Unreachable questions: none

    Stranded answers: 1
      row 2, respondent "ann", question "b": "x"

    """
  with_inputs(gate, responses, () => expect_report(command, report))
  expect convert(gate, responses).responses == """
    id,Other,Other,id,a,a.status,b,b.status
    ann,1,2,7,n,answered,,not_asked
    ann,Other,Other,id,y,answered,b,answered

    """
}

test "two columns for one question are refused, and it's named" with scenarios {
  with_inputs(free_text, "id,a,b,b\nann,x,y,z\n", () => {
    expect_refusal(command, 1, `r.csv: there's more than one column for the question "b"`)
  })
}

test "whichever question has more columns, wherever they are, it's named once" (seed: u64) {
  var sample = samples.awkward(seed), rng = random.new(seed)
  question = rng.choice(sample.survey.questions) else return
  for _ in 0..=rng.below(2) {
    sample.header.insert(rng.below(sample.header.size + 1), question.id)
  }

  expect refusals(sample, sample.sheet())
    == ["there's more than one column for the question {json.quote(question.id)}"]
}

test "a column can't have the heading of a question's status" with scenarios {
  with_inputs(gate, "id,a,b,b.status\nann,y,x,done\n", () => {
    expect_refusal(
      command,
      1,
      `r.csv: the column "b.status" has the name that a question's status needs`,
    )
  })
}
