// Tick-all questions, and their rules.
import server/scenarios
import ../main { command, expect_refusal, expect_report, with_inputs }

pub const travel = `
  {"questions": [
    {"id": "modes", "text": "How do you travel?", "choices": ["bus", "car", "van", "bike"],
     "tick_all": true, "rules": [{"ticked": ["car", "van"], "jump": "parking"},
     {"ticked": ["bus"], "jump": "fare"}], "if_skipped": "end"},
    {"id": "lanes", "text": "Are the lanes safe?", "next": "end"},
    {"id": "fare", "text": "What's the fare?", "next": "end"},
    {"id": "parking", "text": "Is parking free?"}
  ]}
  `

test "the first rule that matches a tick decides, however they're ordered" with scenarios {
  responses = """
    id,modes,lanes,fare,parking
    a,bus;car,,2,no
    b,van;bus,,2,no
    c,bike;bus,yes,2,
    d,bike,yes,,no
    e,,yes,,

    """
  report = """
    Converted 4 questions and 5 responses.
    Other columns, copied unchanged: "id"

    Unreachable questions: none

    Stranded answers: 5
      row 2, respondent "a", question "fare": "2"
      row 3, respondent "b", question "fare": "2"
      row 4, respondent "c", question "lanes": "yes"
      row 5, respondent "d", question "parking": "no"
      row 6, respondent "e", question "lanes": "yes"

    """
  with_inputs(travel, responses, () => expect_report(command, report))
}

test "a choice that's ticked twice is refused on the path" with scenarios {
  with_inputs(travel, "id,modes,lanes,fare,parking\na,car;bus;car,,,no\n", () => {
    expect_refusal(
      command,
      1,
      `r.csv: row 2: "car;bus;car" isn't one or more different choices, joined by ";", `
        + `of the question "modes"`,
    )
  })
}

const pets = `
  {"questions": [
    {"id": "pets", "text": "Which pets?", "choices": ["cat", "dog"], "tick_all": true,
     "rules": [{"ticked": ["cat"], "jump": "cats"}, {"ticked": ["dog"], "jump": "dogs"},
     {"ticked": ["dog", "cat"], "jump": "both"}], "if_skipped": "end"},
    {"id": "others", "text": "Which others?", "next": "end"},
    {"id": "both", "text": "Do they get on?", "next": "end"},
    {"id": "cats", "text": "How many cats?", "next": "end"},
    {"id": "dogs", "text": "How many dogs?"}
  ]}
  `

test "a covered rule, and a next that no ticks are left for, lead nowhere" with scenarios {
  responses = """
    id,pets,others,both,cats,dogs
    a,dog;cat,,yes,1,
    b,dog,,,,2

    """
  report = """
    Converted 5 questions and 2 responses.
    Other columns, copied unchanged: "id"

    Unreachable questions: 2
      "others": "Which others?"
      "both": "Do they get on?"

    Stranded answers: 1
      row 2, respondent "a", question "both": "yes"

    """
  with_inputs(pets, responses, () => expect_report(command, report))
}
