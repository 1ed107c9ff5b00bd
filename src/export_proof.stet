// Lemmas for the proof of `tests_of`.
part of export

// Tests of one question say nothing of the others.
proof fn tests_of_one_question(tests: [Test], triggers: [Trigger], questions: [Question], at: Int) {
  require are_distinct(questions), 0 <= at < questions.size
  require every trigger in triggers { trigger.question == at }
  require every each in tests {
    each.question == questions[at].id and each.suits(questions[at])
  }

  require every cell: Text {
    if outcome_in(questions[at], cell) is some(outcome) {
      is_tested(tests, questions[at], cell)
        == any trigger in triggers { trigger.outcome == outcome }
    }
  }

  claim are_tests_for(tests, triggers, questions)
}

proof fn tests_add_up(
  tests: [Test],
  triggers: [Trigger],
  more: [Test],
  more_triggers: [Trigger],
  questions: [Question],
) {
  require are_tests_for(tests, triggers, questions), are_tests_for(more, more_triggers, questions)
  claim are_tests_for(tests + more, triggers + more_triggers, questions)
}
