// What each survey tool does with its own file, in terms of ids and answers as people write them.
// None of this is run. It's what main's claims mean by "asks".
import ./conditions { Condition, are_derived, both_versions_ask_the_same, is_met, shown }
import ./export { NewQuestion, NewQuestionnaire, Test, is_export_of, is_trigger }
import ./flow {
  going_on_loses_nothing, leads_to, next, reachable_is_asked, unreachable_is_never_asked, way_to,
}
import ./numbers { Range, Scale, is_between }
import ./questionnaire {
  Question, Questionnaire, Rule, WrittenQuestion, are_distinct, is_read_as, is_valid,
}
import ./response { is_asked, is_blank, outcome_in, outcomes_in }
import ./ticks { is_ticked, is_ticks_of, ticks_any }

part tools_proof

// Whether either tool lets someone go on from a question with this in its cell.
pub spec fn gets_past(
  choices: List<Text>?,
  number: Range?,
  is_tick_all: Bool,
  is_required: Bool,
  cell: Text,
) -> Bool {
  if is_blank(cell) { return not is_required }
  if number is some(whole) { return is_between(cell, whole.min, whole.max) }
  listed = choices else return true
  if is_tick_all { is_ticks_of(cell, listed) } else { listed.has(cell) }
}

pub spec fn matches(rule: Rule, question: WrittenQuestion, cell: Text) -> Bool {
  whole = question.number else return ticks_any(cell, rule.ticked else [])
  is_between(cell, rule.from else whole.min, rule.to else whole.max)
}

// The jump that the old tool has for this cell, before it looks at `next`.
pub spec fn jump_taken(question: WrittenQuestion, cell: Text) -> Text? {
  if is_blank(cell) { return question.if_skipped }
  rules = question.rules else return question.jumps.get(cell)
  first = rules.find_where(rule => matches(rule, question, cell)) else return none
  rules[first].jump
}

// Where the old tool goes from the question at `at`. No question has the id "end".
pub spec fn old_tool_goes(questions: [WrittenQuestion], at: Int, cell: Text) -> Int {
  require 0 <= at < questions.size

  question = questions[at]
  if not gets_past(question.choices, question.number, question.tick_all, question.required, cell) {
    return questions.size
  }

  jump = jump_taken(question, cell) else question.next
  id = jump else return at + 1
  questions.find_where(each => each.id == id) else questions.size
}

// Whether the old tool gets from `start` to `goal`.
pub spec fn old_tool_asks(
  questions: [WrittenQuestion],
  cells: [Text],
  start: Int,
  goal: Int,
) -> Bool {
  require cells.size == questions.size, 0 <= start, goal < questions.size
  decreases questions.size - start

  if start >= goal { return start == goal }
  after = old_tool_goes(questions, start, cells[start])
  after > start and old_tool_asks(questions, cells, after, goal)
}

pub spec fn accepts(check: Test, cell: Text) -> Bool {
  if is_blank(cell) { return check.skipped == true }
  check.answered == true
    or (check.chose is some(chose) and chose.has(cell))
    or (check.between is some(ranges)
      and any range in ranges { is_between(cell, range.0, range.1) })
    or (ticks_any(cell, check.ticked else []) and not ticks_any(cell, check.not_ticked else []))
}

// `earlier` says which of the questions so far were shown.
pub spec fn any_passes(
  checks: [Test],
  questions: [NewQuestion],
  cells: [Text],
  earlier: [Bool],
) -> Bool {
  require earlier.size <= questions.size, cells.size == questions.size

  any at, was_shown in earlier {
    was_shown and any check in checks {
      check.question == questions[at].id and accepts(check, cells[at])
    }
  }
}

pub spec fn new_tool_lets_past(question: NewQuestion, cell: Text) -> Bool {
  gets_past(question.choices, question.number, question.tick_all == true, question.required, cell)
}

// Which of the first `count` questions the new tool asks.
pub spec fn new_tool_asks(questions: [NewQuestion], cells: [Text], count: Int) -> [Bool] {
  require 0 <= count <= questions.size, cells.size == questions.size
  claim result.size == count

  if count == 0 { return [] }
  earlier = new_tool_asks(questions, cells, count - 1)
  has_stopped = any at, was_shown in earlier {
    was_shown and not new_tool_lets_past(questions[at], cells[at])
  }

  is_shown = match questions[count - 1].show {
    :always => true
    :for_nobody => false
    :when(checks) => any_passes(checks, questions, cells, earlier)
    :unless(checks) => not any_passes(checks, questions, cells, earlier)
  }

  earlier + [is_shown and not has_stopped]
}

// Whether these answers lead through the same questions, in the same order, in both tools.
pub spec fn ask_the_same(written: [WrittenQuestion], new: [NewQuestion], cells: [Text]) -> Bool {
  require cells.size == written.size

  new.size == written.size and every at, is_shown in new_tool_asks(new, cells, new.size) {
    new[at].id == written[at].id and is_shown == old_tool_asks(written, cells, 0, at)
  }
}

// Whether each question is put in the same words, and takes the same answers, in both tools.
pub spec fn read_the_same(written: [WrittenQuestion], new: [NewQuestion]) -> Bool {
  new.size == written.size and every at, question in written {
    new[at].text == question.text
      and new[at].choices == question.choices
      and new[at].number == question.number
      and (new[at].tick_all == true) == question.tick_all
      and new[at].required == question.required
  }
}

// Whether each test names an earlier question, and no other.
pub spec fn only_look_back(questions: [NewQuestion]) -> Bool {
  every at, question in questions {
    every check in question.show.tests() {
      (any earlier in 0..at { questions[earlier].id == check.question })
        and every later in at..questions.size { questions[later].id != check.question }
    }
  }
}

// No answers lead to a question that's called unreachable.
pub proof fn no_answers_lead_to_unreachable(
  written: [WrittenQuestion],
  survey: Questionnaire,
  cells: [Text],
  goal: Size,
) {
  require is_valid(written), is_read_as(written, survey), cells.size == written.size
  require goal < written.size, not survey.flow.reachable()[goal]
  claim not old_tool_asks(written, cells, 0, goal)

  old_tool_follows_the_flow(written, survey, cells, 0, goal)
  unreachable_is_never_asked(survey.flow, outcomes_in(survey, cells), goal)
}

// For each of the others, there are answers that do.
pub proof fn some_answers_lead_to_reachable(
  written: [WrittenQuestion],
  survey: Questionnaire,
  goal: Size,
) {
  require is_valid(written), is_read_as(written, survey)
  require goal < written.size, survey.flow.reachable()[goal]
  claim old_tool_asks(
    written,
    cells_for(survey.questions, way_to(survey.flow, survey.flow.reachable(), goal)),
    0,
    goal,
  )

  way = way_to(survey.flow, survey.flow.reachable(), goal)
  cells = cells_for(survey.questions, way)
  reachable_is_asked(survey.flow, goal)
  prove every at in 0..way.size {
    way[at] is none or outcomes_in(survey, cells)[at] == way[at]
  } by {
    each_outcome_has_a_cell(written[at], survey.questions[at], way[at] else 0)
  }

  going_on_loses_nothing(survey.flow, way, outcomes_in(survey, cells), 0, goal)
  old_tool_follows_the_flow(written, survey, cells, 0, goal)
}
