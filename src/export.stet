// Writes the questionnaire for the new tool.
import json { Json }
import ./conditions { Condition, Trigger, are_derived, derive }
import ./numbers { Range, Scale, is_between }
import ./questionnaire { Question, Questionnaire, are_distinct }
import ./response { is_blank, outcome_in }
import ./ticks { is_ticked, ticks_any }
import ./tools { accepts }

part export_spec

pub data NewQuestionnaire is Json { title: Text?, questions: List<NewQuestion> }

pub data NewQuestion is Json {
  id: Text,
  text: Text,
  choices: List<Text>?,
  number: Range?,
  tick_all: Bool?,
  required: Bool,
  show: Show,
  show_in_words: Text,
}

pub type Show = always | for_nobody | when(List<Test>) | unless(List<Test>)

Show is Json { for_nobody as "never" }

// Passes if the question was shown and had any of these outcomes. A flag is true or left out.
pub data Test is Json {
  question: Text,
  chose: List<Text>? = none,
  answered: Bool? = none,
  between: List<(Int, Int)>? = none,
  ticked: List<Text>? = none,
  not_ticked: List<Text>? = none,
  skipped: Bool? = none,
}

fn ranges_of(scale: Scale, outcomes: [Size]) -> List<(Int, Int)> {
  claim if every outcome in outcomes { outcome < scale.bands.size } {
    every at, band in scale.bands {
      every number: Int {
        if band.has(number) {
          (any range in result { range.0 <= number <= range.1 })
            == any outcome in outcomes { outcome == at }
        }
      }
    }
  }

  numbers.runs(outcomes).map(run => (scale.bands[run.min].min, scale.bands[run.max].max))
}

// Passes if one of a run of outcomes is ticked, unless a choice that comes before them in
// `precedence` is ticked too, and isn't one of the `wanted` ones.
fn test_of_run(question: Question, precedence: [Text], wanted: Set<Text>, run: Range) -> Test {
  claim result.question == question.id
    and result.chose is none
    and result.answered is none
    and result.between is none
    and result.skipped is none
  claim if ticks.are_the_same(precedence, question.choices) {
    every cell: Text {
      ticks_any(cell, result.ticked else [])
          == (any at in run.min..run.max + 1 { is_ticked(cell, precedence[at]) })
        and ticks_any(cell, result.not_ticked else []) == any at in 0..run.min {
          is_ticked(cell, precedence[at]) and not wanted.has(precedence[at])
        }
    }
  }

  inside = Set.of(precedence[run.min..run.max + 1])
  ahead = Set.of(precedence[..run.min])
  overruling = question.choices.filter(choice => ahead.has(choice) and not wanted.has(choice))
  Test {
    question: question.id,
    ticked: question.choices.filter(choice => inside.has(choice)),
    not_ticked: if overruling.is_empty() { none } else { overruling },
  }
}

fn tests_of_ticks(question: Question, precedence: List<Text>, outcomes: [Size]) -> List<Test> {
  proved require question.kind == :tick_all(precedence)
  claim are_tests_of_answers(result, question, outcomes)

  wanted = Set.of(outcomes.map(outcome => precedence[outcome]))
  runs = numbers.runs(outcomes)
  tests = runs.map(run => test_of_run(question, precedence, wanted, run))
  prove if question.is_consistent() {
    every at, choice in precedence { wanted.has(choice) == outcomes.has(at) }
  }

  // A run's test passes if the foremost tick is in the run, and only if it's a wanted one.
  prove every cell: Text {
    if question.is_consistent()
        and not is_blank(cell)
        and outcome_in(question, cell) is some(outcome) {
      every at, run in runs {
        (not run.has(outcome) or accepts(tests[at], cell))
          and (not accepts(tests[at], cell) or outcomes.has(outcome))
      }
    }
  }

  tests
}

// Takes one or more outcomes, none of which is the skip.
fn tests_of_answers(question: Question, outcomes: [Size]) -> List<Test> {
  claim are_tests_of_answers(result, question, outcomes)

  named = Test { question: question.id }
  match question.kind {
    :free_text => [Test { ..named, answered: true }]
    :pick_one => [Test { ..named, chose: outcomes.map(outcome => question.choices[outcome]) }]
    :number(scale) => [Test { ..named, between: ranges_of(scale, outcomes) }]
    :tick_all(precedence) => tests_of_ticks(question, precedence, outcomes)
  }
}

fn tests_about(question: Question, triggers: [Trigger]) -> List<Test> {
  claim every each in result { each.question == question.id and each.suits(question) }
  claim every cell: Text {
    if can_test(question, triggers) and outcome_in(question, cell) is some(outcome) {
      is_tested(result, question, cell) == any trigger in triggers { trigger.outcome == outcome }
    }
  }

  answers = triggers.map(trigger => trigger.outcome).filter(each => each != question.skip_outcome())
  var tests: List<Test> = if answers.is_empty() {
    [Test { question: question.id }]
  } else {
    tests_of_answers(question, answers)
  }

  if answers.size < triggers.size { tests[tests.size - 1].skipped = true }
  tests
}

fn tests_of(triggers: [Trigger], questions: [Question]) -> List<Test> {
  proved require are_distinct(questions), are_about(triggers, questions)
  claim are_tests_for(result, triggers, questions)

  runs = triggers.chunks_by(trigger => trigger.question)
  prove every run in runs {
    every trigger in run {
      triggers.has(trigger) and trigger.question == run[0].question
    }
  }

  prove every trigger in triggers {
    any run in runs { run.has(trigger) }
  }

  var tests = List<Test>()
  spec var done: [Trigger] = []
  for at, run in runs {
    invariant are_tests_for(tests, done, questions)
    invariant every trigger in done { triggers.has(trigger) }
    invariant every earlier in runs[..at] {
      every trigger in earlier { done.has(trigger) }
    }

    tests.append(tests_about(questions[run[0].question], run))
    spec done = done + run
  }

  prove every at in 0..questions.size {
    every outcome: Int {
      is_trigger(done, at, outcome) == is_trigger(triggers, at, outcome)
    }
  }

  tests
}

// How many questions and answers a reader has to take in.
fn Test.length(self) -> Int {
  1
    + (@chose else []).size
    + Int(@answered == true)
    + (@between else []).size
    + (@ticked else []).size
    + (@not_ticked else []).size
    + Int(@skipped == true)
}

// The length of the tests that `tests_about` would write for different outcomes of one question.
fn length_about(question: Question, triggers: [Trigger]) -> Int {
  match question.kind {
    // These kinds get one test, which names each outcome. Building it just to measure it would copy
    // the choices, and double the time that the conditions take.
    :free_text | :pick_one => 1 + triggers.size
    :number(_) | :tick_all(_) => tests_about(question, triggers).sum(each => each.length())
  }
}

fn written_length(triggers: [Trigger], questions: [Question]) -> Int {
  triggers
    .chunks_by(trigger => trigger.question)
    .sum(run => length_about(questions[run[0].question], run))
}

// Returns each question's condition, in the form that's shorter to write.
pub fn shortest_conditions(survey: Questionnaire) -> List<Condition> {
  claim are_derived(survey.flow, result)
  claim every at, condition in result { are_about(condition.triggers(), survey.questions[..at]) }

  derive(survey.flow, triggers => written_length(triggers, survey.questions))
}

fn show_of(condition: Condition, earlier: [Question]) -> Show {
  proved require are_distinct(earlier), are_about(condition.triggers(), earlier)
  claim result.says(condition, earlier)

  tests = tests_of(condition.triggers(), earlier)
  match condition {
    :when([]) => :for_nobody
    :unless([]) => :always
    :when(_) => :when(tests)
    :unless(_) => :unless(tests)
  }
}

fn needs_quotes(char: Char) -> Bool {
  char is '"' | ',' or char.is_unsafe_to_print() or (char.is_space() and char != ' ')
}

// Quotes an id if a reader couldn't otherwise tell where it starts and ends.
fn id_in_words(id: Str) -> Text {
  is_unclear = id != id.trim() or id.words().has("is") or id.chars.any(char => needs_quotes(char))
  if is_unclear { json.quote(id) } else { id }
}

fn listed(choices: [Text]) -> Text { choices.map(choice => json.quote(choice)).join(", ") }

fn Test.in_words(self) -> Text {
  var outcomes = (@chose else []).map(choice => json.quote(choice))
  for (low, high) in @between else [] { outcomes.push("{low} to {high}") }
  if @ticked is some(ticked) {
    none_of = if @not_ticked is some(others) { " and none of {listed(others)}" } else { "" }
    outcomes.push("ticked (any of {listed(ticked)}{none_of})")
  }

  if @answered == true { outcomes.push("answered") }
  if @skipped == true { outcomes.push("skipped") }
  "{id_in_words(@question)} is {outcomes.join(" or ")}"
}

fn Show.in_words(self) -> Text {
  match self {
    :always => "always"
    :for_nobody => "never"
    :when(tests) => "when " + tests.map(each => each.in_words()).join(", or ")
    :unless(tests) => "unless " + tests.map(each => each.in_words()).join(", or ")
  }
}

fn new_questionnaire(survey: Questionnaire, conditions: [Condition]) -> NewQuestionnaire {
  proved require can_export(survey, conditions)
  claim is_export_of(result, survey, conditions)

  var questions = List<NewQuestion>()
  for at, question in survey.questions {
    show = show_of(conditions[at], survey.questions[..at])
    questions.push(NewQuestion {
      id: question.id,
      text: question.text,
      choices: if question.choices.is_empty() { none } else { question.choices },
      number: if question.kind is :number(scale) { scale.whole } else { none },
      tick_all: if question.kind is :tick_all(_) { true } else { none },
      required: question.is_required,
      show_in_words: show.in_words(),
      show,
    })
  }

  NewQuestionnaire { title: survey.title, questions }
}

pub fn to_json(survey: Questionnaire, conditions: [Condition]) -> Text {
  proved require can_export(survey, conditions)
  claim json.try_decode<NewQuestionnaire>(result) is some(new)
    and is_export_of(new, survey, conditions)

  json.pretty(json.encode(new_questionnaire(survey, conditions))) + "\n"
}
