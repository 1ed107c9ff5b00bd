// Writes the questionnaire for the new tool.
import json { Json }
import ./conditions { Condition, Trigger }
import ./questionnaire { Question, Questionnaire }

data NewQuestionnaire is Json { title: Text?, questions: List<NewQuestion> }

data NewQuestion is Json {
  id: Text,
  text: Text,
  choices: List<Text>?,
  required: Bool,
  show: Show,
  show_in_words: Text,
}

type Show = always | for_nobody | when(List<Test>) | unless(List<Test>)

Show is Json { for_nobody as "never" }

// Passes if the question was shown and had any of these outcomes. A flag is true or left out.
data Test is Json { question: Text, chose: List<Text>?, answered: Bool?, skipped: Bool? }

fn test_of(question: Question, triggers: [Trigger]) -> Test {
  answers = triggers.filter(trigger => trigger.outcome != question.skip_outcome())
  var named = Test { question: question.id, chose: none, answered: none, skipped: none }
  if answers.size < triggers.size { named.skipped = true }
  if answers.is_empty() { return named }

  if question.choices.is_empty() {
    named.answered = true
  } else {
    named.chose = answers.map(trigger => question.choices[trigger.outcome])
  }

  named
}

fn show_of(condition: Condition, questions: [Question]) -> Show {
  tests = condition.triggers()
    .chunks_by(trigger => trigger.question)
    .map(triggers => test_of(questions[triggers[0].question], triggers))

  match condition {
    :when([]) => :for_nobody
    :unless([]) => :always
    :when(_) => :when(tests)
    :unless(_) => :unless(tests)
  }
}

// Quotes an id if a reader couldn't otherwise tell where it starts and ends.
fn id_in_words(id: Str) -> Text {
  is_unclear =
    id != id.trim() or id.words().has("is") or id.bytes.any(byte => byte < ' ' or byte is '"' | ',')
  if is_unclear { json.quote(id) } else { id }
}

fn Test.in_words(self) -> Text {
  var outcomes = (@chose else []).map(choice => json.quote(choice))
  if @answered == true { outcomes.push("answered") }
  if @skipped == true { outcomes.push("skipped") }
  "{id_in_words(@question)} is {outcomes.join(" or ")}"
}

fn Show.in_words(self) -> Text {
  match self {
    :always => "always"
    :for_nobody => "never"
    :when(tests) => "when " + tests.map(each => each.in_words()).join(", or ")
    :unless(tests) => "unless " + tests.map(each => each.in_words()).join(", or ")
  }
}

pub fn to_json(survey: Questionnaire, conditions: [Condition]) -> Text {
  require conditions.size == survey.questions.size

  var questions = List<NewQuestion>()
  for at, question in survey.questions {
    show = show_of(conditions[at], survey.questions)
    questions.push(NewQuestion {
      id: question.id,
      text: question.text,
      choices: if question.choices.is_empty() { none } else { question.choices },
      required: question.is_required,
      show_in_words: show.in_words(),
      show,
    })
  }

  json.pretty(json.encode(NewQuestionnaire { title: survey.title, questions })) + "\n"
}
