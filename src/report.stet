// Tells the researchers what was converted, and what they should look at.
import json
import ./questionnaire { Questionnaire }
import ./sheet { Converted }

fn section(title: Str, items: [Text]) -> Text {
  if items.is_empty() { return "\n{title}: none\n" }

  var text = "\n{title}: {items.size.with_commas()}\n"
  for item in items { text.add("  {item}\n") }
  text
}

// Text from the inputs is quoted as in JSON, so that each item is one line and loses nothing.
pub fn to_text(survey: Questionnaire, responses: Converted) -> Text {
  var unreachable = List<Text>()
  for at, is_reachable in survey.flow.reachable() {
    question = survey.questions[at]
    if not is_reachable {
      unreachable.push("{json.quote(question.id)}: {json.quote(question.text)}")
    }
  }

  stranded = responses.stranded.map(each => {
    who = "row {each.row}, respondent {json.quote(each.respondent)}"
    "{who}, question {json.quote(each.question)}: {json.quote(each.answer)}"
  })

  questions = survey.questions.size.with_noun("question", "questions")
  people = responses.respondent_count.with_noun("response", "responses")
  others = responses.other_columns.map(name => json.quote(name)).join(", ")
  "Converted {questions} and {people}.\nOther columns, copied unchanged: {others}\n"
    + section("Unreachable questions", unreachable)
    + section("Stranded answers", stranded)
}
