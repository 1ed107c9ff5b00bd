// What a written questionnaire says, as README.md and NOTES.md describe it.
part of questionnaire

pub spec fn WrittenQuestion.listed(self) -> [Text] { @choices else [] }

pub spec fn WrittenQuestion.listed_rules(self) -> [Rule] { @rules else [] }

// The id that the user wrote for this outcome, or none to go on to the following question.
pub spec fn WrittenQuestion.jump_for(self, question: Question, outcome: Int) -> Text? {
  if not 0 <= outcome < question.skip_outcome() { return @if_skipped else @next }
  @own_jump(question, Size(outcome)) else @next
}

// Whether `id` names this position: a question's, or the end's.
pub spec fn is_named(questions: [WrittenQuestion], position: Int, id: Text) -> Bool {
  if questions.get(position) is some(question) { return id == question.id }
  position == questions.size and id == "end"
}

// Whether each rule matches all the numbers of a band, or none of them.
pub spec fn WrittenQuestion.is_divided_by(self, whole: Range, scale: Scale) -> Bool {
  scale.whole == whole and every rule in @listed_rules() { scale.respects(rule.range(whole)) }
}

pub spec fn WrittenQuestion.is_ranked_by(self, precedence: [Text]) -> Bool {
  ticks.is_precedence(precedence, @listed(), @listed_rules().map(rule => rule.ticked else []))
}

pub spec fn WrittenQuestion.is_of_kind(self, kind: Kind) -> Bool {
  match kind {
    :free_text => @number is none and not @tick_all and @choices is none
    :pick_one => @number is none and not @tick_all and @choices is not none
    :number(scale) => @number is some(whole) and not @tick_all and @is_divided_by(whole, scale)
    :tick_all(precedence) => @number is none and @tick_all and @is_ranked_by(precedence)
  }
}

pub spec fn WrittenQuestion.has_words_of(self, question: Question) -> Bool {
  question.id == @id
    and question.text == @text
    and question.choices == @listed()
    and question.is_required == @required
    and @is_of_kind(question.kind)
}

// Whether `question` is the one written at `at`, and each target is where the user said to jump.
pub spec fn is_read_at(
  questions: [WrittenQuestion],
  at: Int,
  question: Question,
  targets: [Size],
) -> Bool {
  require 0 <= at < questions.size

  questions[at].has_words_of(question)
    and targets.size == question.outcome_count()
    and every outcome, target in targets {
      if questions[at].jump_for(question, outcome) is some(id) {
        is_named(questions, target, id)
      } else {
        target == at + 1
      }
    }
}

pub spec fn is_read_as(questions: [WrittenQuestion], survey: Questionnaire) -> Bool {
  survey.questions.size == questions.size and every at in 0..questions.size {
    is_read_at(questions, at, survey.questions[at], survey.flow.targets[at])
  }
}

// Whether its choices suit its kind, and each stands for one outcome.
pub spec fn Question.is_consistent(self) -> Bool {
  ticks.are_different(@choices) and match @kind {
    :free_text | :number(_) => @choices.size == 0
    :pick_one => @choices.size > 0
    :tick_all(precedence) => {
      @choices.size > 0
        and ticks.are_different(precedence)
        and ticks.are_the_same(precedence, @choices)
    }
  }
}

// Whether an id stands for one question, and each of its choices for one outcome.
pub spec fn are_distinct(questions: [Question]) -> Bool {
  every at, question in questions {
    question.is_consistent() and every earlier in 0..at { questions[earlier].id != question.id }
  }
}

// Whether each id, and each heading of a status, would head just one column of the new sheet.
pub spec fn have_own_columns(questions: [Question]) -> Bool {
  every at, question in questions {
    every other_at, other in questions {
      other.id != question.id + ".status" and (other_at == at or other.id != question.id)
    }
  }
}

pub spec fn leave_room_for_statuses(questions: [WrittenQuestion]) -> Bool {
  every question in questions {
    every other in questions { other.id != question.id + ".status" }
  }
}

pub spec fn are_ids_valid(questions: [WrittenQuestion]) -> Bool {
  every at, question in questions {
    not question.id.is_blank()
      and question.id != "end"
      and every earlier in 0..at { questions[earlier].id != question.id }
  }
}

pub spec fn WrittenQuestion.is_valid_number(self, whole: Range) -> Bool {
  @choices is none
    and not @tick_all
    and -1_000_000_000 <= whole.min <= whole.max <= 1_000_000_000
    and every rule in @listed_rules() {
      rule.ticked is none
        and whole.min <= (rule.from else whole.min) <= (rule.to else whole.max) <= whole.max
    }
}

pub spec fn Rule.is_for_ticks_of(self, choices: [Text]) -> Bool {
  named = @ticked else return false
  @from is none and @to is none and named.size > 0 and every at, choice in named {
    choices.has(choice) and every earlier in 0..at { named[earlier] != choice }
  }
}

pub spec fn WrittenQuestion.is_valid_tick_all(self) -> Bool {
  @choices is not none
    and (every choice in @listed() { not choice.has(';') })
    and every rule in @listed_rules() { rule.is_for_ticks_of(@listed()) }
}

pub spec fn WrittenQuestion.has_valid_kind(self) -> Bool {
  if @number is some(whole) { return @jumps.size == 0 and @is_valid_number(whole) }
  if @tick_all { return @jumps.size == 0 and @is_valid_tick_all() }
  @rules is none
}

pub spec fn WrittenQuestion.is_well_formed(self) -> Bool {
  @has_valid_kind()
    and @choices is not some([])
    and (not @required or @if_skipped is none)
    and (every choice, _ in @jumps { @listed().has(choice) })
    and every at, choice in @listed() {
      not choice.is_blank() and every earlier in 0..at { @listed()[earlier] != choice }
    }
}

// Whether a jump is left out, or names something after `at`.
pub spec fn is_forward(questions: [WrittenQuestion], at: Int, jump: Text?) -> Bool {
  id = jump else return true
  any position in at + 1..questions.size + 1 { is_named(questions, position, id) }
}

pub spec fn is_valid_at(questions: [WrittenQuestion], at: Int) -> Bool {
  require 0 <= at < questions.size

  question = questions[at]
  question.is_well_formed()
    and is_forward(questions, at, question.next)
    and is_forward(questions, at, question.if_skipped)
    and (every rule in question.listed_rules() { is_forward(questions, at, rule.jump) })
    and every choice in question.listed() { is_forward(questions, at, question.jumps.get(choice)) }
}

pub spec fn is_valid(questions: [WrittenQuestion]) -> Bool {
  are_ids_valid(questions)
    and leave_room_for_statuses(questions)
    and every at in 0..questions.size { is_valid_at(questions, at) }
}

spec fn are_positions(questions: [WrittenQuestion], positions: Map<Text, Size>) -> Bool {
  positions.get("end") == questions.size
    and (every at, question in questions { positions.get(question.id) == at })
    and every id, position in positions { is_named(questions, position, id) }
}

// `is_forward`, as the code sees it.
spec fn goes_forward(jump: Text?, at: Int, positions: Map<Text, Size>) -> Bool {
  id = jump else return true
  positions.get(id) is some(target) and target > at
}
