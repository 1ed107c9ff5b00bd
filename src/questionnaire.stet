// Reads and checks the old tool's questionnaire.
import json { Json }
import ./flow { Flow }

part questionnaire_spec

// The target of a jump that finishes the questionnaire.
const end_id = "end"

// A question with no choices takes free text.
pub data Question { id: Text, text: Text, choices: List<Text>, is_required: Bool } where id.size > 0

// The heading of the column that the new sheet adds beside a question's own.
pub fn status_heading(id: Str) -> Text { "{id}.status" }

// A question's outcomes are its choices in order, or a single one for any free text. Skipping it
// comes after those, unless it's required.
pub fn Question.skip_outcome(self) -> Size { max(@choices.size, 1) }

pub fn Question.outcome_count(self) -> Int {
  @skip_outcome() + if @is_required { 0 } else { 1 }
}

pub data Questionnaire { title: Text?, questions: List<Question>, flow: Flow }
  where flow.targets.size == questions.size,
    every at, question in questions { flow.targets[at].size == question.outcome_count() }

pub data WrittenQuestionnaire is Json { title: Text?, questions: List<WrittenQuestion> }

pub data WrittenQuestion is Json {
  id: Text,
  text: Text,
  choices: List<Text>?,
  required: Bool = false,
  jumps: Map<Text, Text> = Map(),
  if_skipped: Text?,
  next: Text?,
}

pub data InvalidQuestionnaire { message: Text }

fn WrittenQuestion.invalid(self, reason: Str) -> InvalidQuestionnaire {
  InvalidQuestionnaire { message: "question {json.quote(@id)}: {reason}" }
}

// Returns the position that each id stands for, including the end's.
fn positions_by_id(questions: [WrittenQuestion]) -> Map<Text, Size> {
  claim succeeds == are_ids_valid(questions)
  claim if succeeds { are_positions(questions, result) }

  var positions = Map<Text, Size>()
  for at, question in questions {
    invariant are_ids_valid(questions[..at])
    invariant every done in 0..at { positions.get(questions[done].id) == done }
    invariant every id, position in positions { position < at and questions[position].id == id }

    if question.id.is_blank() { fail question.invalid("an id can't be blank") }
    if question.id == end_id { fail question.invalid("this id is kept for the end") }
    if positions.has(question.id) { fail question.invalid("this id is used twice") }
    positions[question.id] = at
  }

  positions[end_id] = questions.size
  positions
}

// Otherwise two of the new sheet's columns would have the same heading, whatever the responses are.
fn check_room_for_statuses(questions: [WrittenQuestion], positions: Map<Text, Size>) {
  proved require are_positions(questions, positions)
  claim succeeds == leave_room_for_statuses(questions)

  for question in questions {
    if positions.get(status_heading(question.id)) is some(other) {
      fail questions[other].invalid("this id is kept for the status of {json.quote(question.id)}")
    }
  }
}

// Checks all of a question but where its jumps lead.
fn WrittenQuestion.checked(self) -> Question {
  claim succeeds == @is_well_formed()
  claim if succeeds { @has_words_of(result) }

  if @choices is some([]) {
    fail @invalid("it has no choices (leave the list out for free text)")
  }

  if @required and @if_skipped is not none {
    fail @invalid("it's required, so it can't be skipped")
  }

  var choices = Set<Text>()
  for at, choice in @choices else [] {
    invariant choices.keys() == @listed()[..at]

    // In a response, a blank choice couldn't be told from a skip.
    if choice.is_blank() { fail @invalid("a choice can't be blank") }
    if not choices.add(choice) {
      fail @invalid("the choice {json.quote(choice)} is listed twice")
    }
  }

  for choice, _ in @jumps {
    if not choices.has(choice) {
      fail @invalid("it has a jump for {json.quote(choice)}, which isn't one of its choices")
    }
  }

  Question { id: @id, text: @text, choices: choices.keys(), is_required: @required }
}

// Returns where each outcome leads, for the question at position `at`.
fn WrittenQuestion.targets(self, at: Size, positions: Map<Text, Size>) -> List<Size> {
  claim succeeds
    == (goes_forward(@next, at, positions)
      and (@required or goes_forward(@if_skipped, at, positions))
      and every choice in @listed() { goes_forward(@jumps.get(choice), at, positions) })
  claim if succeeds and @choices is not some([]) {
    result.size == max(@listed().size, 1) + Int(not @required) and every outcome, target in result {
      target > at
        and if @jump_for(outcome) is some(id) {
          positions.get(id) == target
        } else {
          target == at + 1
        }
    }
  }

  usual: Size = @target(@next, at, positions) else at + 1
  var targets = if @choices is some(choices) {
    choices.map(choice => @target(@jumps.get(choice), at, positions) else usual)
  } else {
    [usual]
  }

  if not @required { targets.push(@target(@if_skipped, at, positions) else usual) }
  targets
}

// Returns the position that a jump leads to, or none if there's no jump.
fn WrittenQuestion.target(self, jump: Str?, at: Size, positions: Map<Text, Size>) -> Size? {
  id = try jump
  target = positions.get(id) else fail @invalid("it jumps to {json.quote(id)}, which doesn't exist")
  if target <= at {
    fail @invalid("its jump to {json.quote(id)} doesn't go forward")
  }

  target
}

fn resolve(written: WrittenQuestionnaire) -> Questionnaire {
  claim succeeds == is_valid(written.questions)
  claim if succeeds {
    result.title == written.title and is_read_as(written.questions, result)
  }

  positions = positions_by_id(written.questions)
  check_room_for_statuses(written.questions, positions)
  var questions = List<Question>(), targets = List<List<Size>>()
  for at, question in written.questions {
    invariant questions.size == at and targets.size == at
    invariant every done in 0..at { is_valid_at(written.questions, done) }
    invariant every done in 0..at { are_targets(written.questions, done, targets[done]) }

    questions.push(question.checked())
    targets.push(question.targets(at, positions))
  }

  Questionnaire { title: written.title, questions, flow: Flow { targets } }
}

// Unknown fields are refused, since a misspelled "jumps" would change every path.
pub fn decode(source: Str) -> WrittenQuestionnaire {
  claim if succeeds {
    json.means_strictly(json.unmarked(json.unmarked(source)), result)
  }

  json.decode_strict<WrittenQuestionnaire>(source.trim_prefix("\u{feff}")) catch e {
    fail InvalidQuestionnaire { message: "{e}" }
  }
}

pub fn parse(source: Str) -> Questionnaire {
  claim if decode(source) returns written { succeeds == is_valid(written.questions) }
  claim if succeeds {
    are_distinct(result.questions) and have_own_columns(result.questions)
  }

  claim if succeeds { is_read_as(decode(source).questions, result) }
  claim if succeeds { result.title == decode(source).title }

  resolve(decode(source))
}
