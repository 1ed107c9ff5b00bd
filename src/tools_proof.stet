// Ties each tool to the numbered version of it, for which conditions.stet has the proof.
part of tools

// All the numbers in a band match the same rules.
proof fn band_decides(
  written: WrittenQuestion,
  question: Question,
  scale: Scale,
  cell: Text,
  outcome: Size,
) {
  require written.is_well_formed(), written.has_words_of(question), question.kind == :number(scale)
  require not is_blank(cell), outcome_in(question, cell) == outcome
  claim (jump_taken(written, cell) else written.next) == written.jump_for(question, outcome)

  prove every rule in written.listed_rules() {
    matches(rule, written, cell)
      == ((rule.from else scale.whole.min)
        <= scale.bands[outcome].min
        <= (rule.to else scale.whole.max))
  }
}

// The first rule that matches a set of ticks is the first that names the foremost of them.
proof fn foremost_tick_decides(
  written: WrittenQuestion,
  question: Question,
  precedence: List<Text>,
  cell: Text,
  outcome: Size,
) {
  require written.is_well_formed(),
    written.has_words_of(question),
    question.kind == :tick_all(precedence)
  require not is_blank(cell), outcome_in(question, cell) == outcome
  claim (jump_taken(written, cell) else written.next) == written.jump_for(question, outcome)

  rules = written.listed_rules()
  named = rules.map(rule => rule.ticked else [])
  first = ticks.first_rule(named, precedence[outcome])
  prove every choice in precedence {
    if is_ticked(cell, choice) { first <= ticks.first_rule(named, choice) }
  }

  prove every at in 0..first { not matches(rules[at], written, cell) }
  prove if first < rules.size { matches(rules[first], written, cell) }
}

proof fn cell_goes_where_its_outcome_does(
  written: WrittenQuestion,
  question: Question,
  cell: Text,
) {
  require written.is_well_formed(), written.has_words_of(question)
  claim gets_past(written.choices, written.number, written.tick_all, written.required, cell)
    == (outcome_in(question, cell) is not none)
  claim if outcome_in(question, cell) is some(outcome) {
    (jump_taken(written, cell) else written.next) == written.jump_for(question, outcome)
  }

  if not is_blank(cell) and outcome_in(question, cell) is some(outcome) {
    if question.kind is :number(scale) { band_decides(written, question, scale, cell, outcome) }
    if question.kind is :tick_all(precedence) {
      foremost_tick_decides(written, question, precedence, cell, outcome)
    }
  }
}

// The path by which responses are classed is the old tool's.
pub proof fn old_tool_follows_the_flow(
  written: [WrittenQuestion],
  survey: Questionnaire,
  cells: [Text],
  start: Int,
  goal: Int,
) {
  require is_valid(written), is_read_as(written, survey), cells.size == written.size
  require 0 <= start, goal < written.size
  claim old_tool_asks(written, cells, start, goal)
    == leads_to(survey.flow, outcomes_in(survey, cells), start, goal)
  decreases written.size - start

  if start < goal {
    cell_goes_where_its_outcome_does(written[start], survey.questions[start], cells[start])
    prove old_tool_goes(written, start, cells[start])
      == next(survey.flow, outcomes_in(survey, cells), start)
    old_tool_follows_the_flow(
      written,
      survey,
      cells,
      old_tool_goes(written, start, cells[start]),
      goal,
    )
  }
}

proof fn tests_pass_when_triggers_are_met(
  new: NewQuestionnaire,
  survey: Questionnaire,
  derived: [Condition],
  cells: [Text],
  earlier: [Bool],
) {
  require derived.size == survey.questions.size, is_export_of(new, survey, derived)
  require cells.size == derived.size, earlier.size < cells.size
  require every at, was_shown in earlier {
    if was_shown { outcomes_in(survey, cells)[at] is not none }
  }

  claim any_passes(new.questions[earlier.size].show.tests(), new.questions, cells, earlier)
    == any trigger in derived[earlier.size].triggers() {
      is_met(trigger, earlier, outcomes_in(survey, cells))
    }
}

proof fn new_tool_takes_the_same(new: NewQuestion, question: Question, cell: Text) {
  require question.is_consistent(), new.has_words_of(question)
  claim new_tool_lets_past(new, cell) == (outcome_in(question, cell) is not none)
}

proof fn new_tool_follows_the_conditions(
  new: NewQuestionnaire,
  survey: Questionnaire,
  derived: [Condition],
  cells: [Text],
  count: Int,
) {
  require derived.size == survey.questions.size, is_export_of(new, survey, derived)
  require are_distinct(survey.questions), cells.size == derived.size, 0 <= count <= cells.size
  claim new_tool_asks(new.questions, cells, count)
    == shown(derived, outcomes_in(survey, cells), count)
  decreases count

  if count > 0 {
    outcomes = outcomes_in(survey, cells)
    earlier = shown(derived, outcomes, count - 1)
    new_tool_follows_the_conditions(new, survey, derived, cells, count - 1)
    prove every at in 0..count {
      new_tool_lets_past(new.questions[at], cells[at]) == (outcomes[at] is not none)
    } by {
      new_tool_takes_the_same(new.questions[at], survey.questions[at], cells[at])
    }

    if every at, was_shown in earlier {
      if was_shown { outcomes[at] is not none }
    } {
      tests_pass_when_triggers_are_met(new, survey, derived, cells, earlier)
    }
  }
}

pub proof fn both_tools_ask_the_same(
  written: [WrittenQuestion],
  survey: Questionnaire,
  derived: [Condition],
  new: NewQuestionnaire,
  cells: [Text],
) {
  require is_valid(written), is_read_as(written, survey), cells.size == written.size
  require are_derived(survey.flow, derived), is_export_of(new, survey, derived)
  claim ask_the_same(written, new.questions, cells)

  new_tool_follows_the_conditions(new, survey, derived, cells, cells.size)
  both_versions_ask_the_same(survey.flow, derived, outcomes_in(survey, cells))
  prove every at in 0..cells.size {
    old_tool_asks(written, cells, 0, at) == is_asked(survey, cells, at)
  } by {
    old_tool_follows_the_flow(written, survey, cells, 0, at)
  }
}

pub proof fn exports_only_look_back(
  survey: Questionnaire,
  derived: [Condition],
  new: NewQuestionnaire,
) {
  require are_distinct(survey.questions), derived.size == survey.questions.size
  require is_export_of(new, survey, derived)
  claim only_look_back(new.questions)
}

pub spec fn cell_for(question: Question, outcome: Int) -> Text {
  if not 0 <= outcome < question.skip_outcome() { return "" }
  match question.kind {
    :free_text => "x"
    :pick_one => question.choices[outcome]
    :number(scale) => "{scale.bands[outcome].min}"
    :tick_all(precedence) => precedence[outcome]
  }
}

// Answers that have these outcomes.
pub spec fn cells_for(questions: [Question], outcomes: [Size?]) -> [Text] {
  require outcomes.size == questions.size
  claim result.size == questions.size

  range_list(0, questions.size).map(at => cell_for(questions[at], outcomes[at] else 0))
}

proof fn each_outcome_has_a_cell(written: WrittenQuestion, question: Question, outcome: Int) {
  require written.is_well_formed(),
    written.has_words_of(question),
    0 <= outcome < question.outcome_count()
  claim outcome_in(question, cell_for(question, outcome)) is some(given) and given == outcome
}
