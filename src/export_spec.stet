// What it takes for a written `show` to say the same as a condition.
part of export

// Whether the test has only the fields that go with its question's kind.
pub spec fn Test.suits(self, question: Question) -> Bool {
  (@answered is none or question.kind is :free_text)
    and (@chose is none or question.kind is :pick_one)
    and (@between is none or question.kind is :number(_))
    and (@ticked is none and @not_ticked is none or question.kind is :tick_all(_))
}

spec fn can_test(question: Question, triggers: [Trigger]) -> Bool {
  question.is_consistent()
    and every trigger in triggers { trigger.outcome < question.outcome_count() }
}

// Whether the tests pass for just the answers that have these outcomes, and never for a skip.
spec fn are_tests_of_answers(tests: [Test], question: Question, outcomes: [Size]) -> Bool {
  (every each in tests {
    each.question == question.id and each.suits(question) and each.skipped is none
  })
    and if question.is_consistent()
        and outcomes.size > 0
        and (every outcome in outcomes { outcome < question.skip_outcome() }) {
          every cell: Text {
            if not is_blank(cell) and outcome_in(question, cell) is some(outcome) {
              (any each in tests { accepts(each, cell) }) == outcomes.has(outcome)
            }
          }
        }
}

// Whether each trigger is an outcome of one of these questions.
pub spec fn are_about(triggers: [Trigger], questions: [Question]) -> Bool {
  every trigger in triggers {
    trigger.question < questions.size
      and trigger.outcome < questions[trigger.question].outcome_count()
  }
}

// Whether the tests mention only these questions, and pass for just the triggers' outcomes.
pub spec fn are_tests_for(tests: [Test], triggers: [Trigger], questions: [Question]) -> Bool {
  (every each in tests {
    any question in questions { question.id == each.question }
  })
    and (every each in tests {
      every question in questions {
        if question.id == each.question { each.suits(question) }
      }
    })
    and every at, question in questions {
      every cell: Text {
        if outcome_in(question, cell) is some(outcome) {
          is_tested(tests, question, cell) == is_trigger(triggers, at, outcome)
        }
      }
    }
}

pub spec fn is_tested(tests: [Test], question: Question, cell: Text) -> Bool {
  any each in tests { each.question == question.id and accepts(each, cell) }
}

pub spec fn is_trigger(triggers: [Trigger], question: Int, outcome: Int) -> Bool {
  any trigger in triggers { trigger.question == question and trigger.outcome == outcome }
}

pub spec fn Show.tests(self) -> [Test] {
  match self {
    :always | :for_nobody => []
    :when(tests) | :unless(tests) => tests
  }
}

pub spec fn Show.says(self, condition: Condition, earlier: [Question]) -> Bool {
  are_tests_for(@tests(), condition.triggers(), earlier) and match self {
    :always => condition is :unless([])
    :for_nobody => condition is :when([])
    :when(_) => condition is :when([_, ..])
    :unless(_) => condition is :unless([_, ..])
  }
}

pub spec fn can_export(survey: Questionnaire, conditions: [Condition]) -> Bool {
  are_distinct(survey.questions)
    and conditions.size == survey.questions.size
    and every at, condition in conditions {
      are_about(condition.triggers(), survey.questions[..at])
    }
}

pub spec fn NewQuestion.has_words_of(self, question: Question) -> Bool {
  @id == question.id
    and @text == question.text
    and (@choices else []) == question.choices
    and @choices is not some([])
    and (if question.kind is :number(scale) { @number == scale.whole } else { @number is none })
    and (@tick_all == true) == (question.kind is :tick_all(_))
    and @required == question.is_required
}

pub spec fn is_export_of(
  new: NewQuestionnaire,
  survey: Questionnaire,
  conditions: [Condition],
) -> Bool {
  require conditions.size == survey.questions.size

  new.title == survey.title
    and new.questions.size == survey.questions.size
    and every at, question in new.questions {
      question.has_words_of(survey.questions[at])
        and question.show.says(conditions[at], survey.questions[..at])
    }
}
