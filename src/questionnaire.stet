// Reads and checks the old tool's questionnaire.
import json { Json }
import ./flow { Flow }
import ./numbers { Range, Scale }
import ./ticks

part questionnaire_spec

// The target of a jump that finishes the questionnaire.
const end_id = "end"

// What a question takes, and how its answers are divided into outcomes.
pub type Kind =
  | free_text                         // one outcome for any text
  | pick_one                          // one for each choice
  | number(Scale)                     // one for each band
  | tick_all(precedence: List<Text>)  // one for each choice, when it's the foremost tick

pub data Question { id: Text, text: Text, choices: List<Text>, kind: Kind, is_required: Bool }
  where id.size > 0

// The heading of the column that the new sheet adds beside a question's own.
pub fn status_heading(id: Str) -> Text { "{id}.status" }

// Skipping a question comes after the outcomes of its answers, unless it's required.
pub fn Question.skip_outcome(self) -> Size {
  match @kind {
    :free_text => 1
    :pick_one => @choices.size
    :number(scale) => scale.bands.size
    :tick_all(precedence) => precedence.size
  }
}

pub fn Question.outcome_count(self) -> Int {
  @skip_outcome() + if @is_required { 0 } else { 1 }
}

pub data Questionnaire { title: Text?, questions: List<Question>, flow: Flow }
  where flow.targets.size == questions.size,
    every at, question in questions { flow.targets[at].size == question.outcome_count() }

pub data WrittenQuestionnaire is Json { title: Text?, questions: List<WrittenQuestion> }

pub data WrittenQuestion is Json {
  id: Text,
  text: Text,
  choices: List<Text>?,
  number: Range?,
  tick_all: Bool = false,
  required: Bool = false,
  jumps: Map<Text, Text> = Map(),
  rules: List<Rule>?,
  if_skipped: Text?,
  next: Text?,
}

fn WrittenQuestion.own_rules(self) -> [Rule] { @rules else [] }

pub data Rule is Json { from: Int?, to: Int?, ticked: List<Text>?, jump: Text }

fn Rule.range(self, whole: Range) -> Range {
  Range { min: @from else whole.min, max: @to else whole.max }
}

fn Rule.named(self) -> [Text] { @ticked else [] }

pub data InvalidQuestionnaire { message: Text }

fn WrittenQuestion.invalid(self, reason: Str) -> InvalidQuestionnaire {
  InvalidQuestionnaire { message: "question {json.quote(@id)}: {reason}" }
}

// Returns the position that each id stands for, including the end's.
fn positions_by_id(questions: [WrittenQuestion]) -> Map<Text, Size> {
  claim succeeds == are_ids_valid(questions)
  claim if succeeds { are_positions(questions, result) }

  var positions = Map<Text, Size>()
  for at, question in questions {
    invariant are_ids_valid(questions[..at])
    invariant every done in 0..at { positions.get(questions[done].id) == done }
    invariant every id, position in positions { position < at and questions[position].id == id }

    if question.id.is_blank() { fail question.invalid("an id can't be blank") }
    if question.id == end_id { fail question.invalid("this id is kept for the end") }
    if positions.has(question.id) { fail question.invalid("this id is used twice") }
    positions[question.id] = at
  }

  positions[end_id] = questions.size
  positions
}

// Otherwise two of the new sheet's columns would have the same heading, whatever the responses are.
fn check_room_for_statuses(questions: [WrittenQuestion], positions: Map<Text, Size>) {
  proved require are_positions(questions, positions)
  claim succeeds == leave_room_for_statuses(questions)

  for question in questions {
    if positions.get(status_heading(question.id)) is some(other) {
      fail questions[other].invalid("this id is kept for the status of {json.quote(question.id)}")
    }
  }
}

fn WrittenQuestion.checked_scale(self, whole: Range) -> Scale {
  claim succeeds == @is_valid_number(whole)
  claim if succeeds { @is_divided_by(whole, result) }

  if @choices is not none or @tick_all {
    fail @invalid("it takes a number, so it can't have choices or ticks")
  }

  if not whole.is_within(numbers.widest) {
    limit = numbers.widest.max.with_commas()
    fail @invalid("its min and max have to be in order, and at most {limit} from zero")
  }

  for at, rule in @own_rules() {
    if rule.ticked is not none {
      fail @invalid("rule {at + 1} is for ticks, and not a number")
    }

    if not rule.range(whole).is_within(whole) {
      fail @invalid(
        "the ends of rule {at + 1} have to be in order, and within {whole.min} to {whole.max}"
      )
    }
  }

  Scale(whole, @own_rules().map(rule => rule.range(whole)))
}

// Checks the rule at position `at` of a tick-all question.
fn WrittenQuestion.check_ticked(self, at: Size, rule: Rule, choices: Set<Text>) {
  proved require every choice: Text { choices.has(choice) == @listed().has(choice) }
  claim succeeds == rule.is_for_ticks_of(@listed())

  if rule.from is not none or rule.to is not none {
    fail @invalid("rule {at + 1} is for a number, and not ticks")
  }

  if rule.named().is_empty() { fail @invalid("rule {at + 1} names no choices") }
  var named = Set<Text>()
  for choice in rule.named() {
    if not choices.has(choice) {
      fail @invalid("rule {at + 1} names {json.quote(choice)}, which isn't one of its choices")
    }

    if not named.add(choice) {
      fail @invalid("rule {at + 1} names {json.quote(choice)} twice")
    }
  }
}

fn WrittenQuestion.checked_precedence(self) -> List<Text> {
  claim succeeds == @is_valid_tick_all()
  claim if succeeds { @is_ranked_by(result) }

  choices = @choices else fail @invalid("it's tick-all, so it needs choices")
  if choices.first_where(choice => choice.has(';')) is some(choice) {
    fail @invalid("the choice {json.quote(choice)} has a semicolon, which separates ticks")
  }

  rules = @own_rules()
  known = Set.of(choices)
  for at, rule in rules { @check_ticked(at, rule, known) }
  ticks.by_precedence(choices, rules.map(rule => rule.named()))
}

fn WrittenQuestion.checked_kind(self) -> Kind {
  claim succeeds == @has_valid_kind()
  claim if succeeds { @is_of_kind(result) }

  if @number is none and not @tick_all {
    if @rules is not none {
      fail @invalid("only a number or tick-all question can have rules")
    }

    return if @choices is none { :free_text } else { :pick_one }
  }

  if not @jumps.is_empty() { fail @invalid("it takes rules in place of jumps") }
  if @number is some(whole) {
    :number(@checked_scale(whole))
  } else {
    :tick_all(@checked_precedence())
  }
}

// Checks all of a question but where its jumps lead.
fn WrittenQuestion.checked(self) -> Question {
  claim succeeds == @is_well_formed()
  claim if succeeds { @has_words_of(result) }

  kind = @checked_kind()
  if @choices is some([]) {
    fail @invalid("it has no choices (leave the list out for free text)")
  }

  if @required and @if_skipped is not none {
    fail @invalid("it's required, so it can't be skipped")
  }

  var choices = Set<Text>()
  for at, choice in @choices else [] {
    invariant choices.keys() == @listed()[..at]

    // In a response, a blank choice couldn't be told from a skip.
    if choice.is_blank() { fail @invalid("a choice can't be blank") }
    if not choices.add(choice) {
      fail @invalid("the choice {json.quote(choice)} is listed twice")
    }
  }

  for choice, _ in @jumps {
    if not choices.has(choice) {
      fail @invalid("it has a jump for {json.quote(choice)}, which isn't one of its choices")
    }
  }

  Question { id: @id, text: @text, choices: choices.keys(), kind, is_required: @required }
}

// Returns the id that the jumps or the rules give for an answer's outcome, if they give one.
fn WrittenQuestion.own_jump(self, question: Question, outcome: Size) -> Text? {
  proved require outcome < question.skip_outcome()

  rules = @own_rules()
  match question.kind {
    :free_text => none
    :pick_one => @jumps.get(question.choices[outcome])
    :number(scale) => {
      rules.first_where(rule => rule.range(scale.whole).has(scale.bands[outcome].min))?.jump
    }
    :tick_all(precedence) => rules.first_where(rule => rule.named().has(precedence[outcome]))?.jump
  }
}

// Returns where each outcome leads, for the question at position `at`.
fn WrittenQuestion.targets(
  self,
  question: Question,
  at: Size,
  positions: Map<Text, Size>,
) -> List<Size> {
  proved require @has_words_of(question)
  claim succeeds
    == (goes_forward(@next, at, positions)
      and (@required or goes_forward(@if_skipped, at, positions))
      and (every rule in @listed_rules() { goes_forward(rule.jump, at, positions) })
      and (question.kind is not :pick_one
        or every choice in @listed() { goes_forward(@jumps.get(choice), at, positions) }))
  claim if succeeds {
    result.size == question.outcome_count() and every outcome, target in result {
      target > at
        and if @jump_for(question, outcome) is some(id) {
          positions.get(id) == target
        } else {
          target == at + 1
        }
    }
  }

  usual: Size = @target(@next, at, positions) else at + 1

  // A rule that earlier ones cover has no outcome, but its jump has to be valid too.
  for rule in @own_rules() { _ = @target(rule.jump, at, positions) }

  var targets = List.filled_by(question.skip_outcome(), outcome => {
    @target(@own_jump(question, outcome), at, positions) else usual
  })

  if not @required { targets.push(@target(@if_skipped, at, positions) else usual) }
  targets
}

// Returns the position that a jump leads to, or none if there's no jump.
fn WrittenQuestion.target(self, jump: Str?, at: Size, positions: Map<Text, Size>) -> Size? {
  id = try jump
  target = positions.get(id) else fail @invalid("it jumps to {json.quote(id)}, which doesn't exist")
  if target <= at {
    fail @invalid("its jump to {json.quote(id)} doesn't go forward")
  }

  target
}

fn resolve(written: WrittenQuestionnaire) -> Questionnaire {
  claim succeeds == is_valid(written.questions)
  claim if succeeds {
    result.title == written.title and is_read_as(written.questions, result)
  }

  positions = positions_by_id(written.questions)
  check_room_for_statuses(written.questions, positions)
  var questions = List<Question>(), targets = List<List<Size>>()
  for at, question in written.questions {
    invariant questions.size == at and targets.size == at
    invariant every done in 0..at { is_valid_at(written.questions, done) }
    invariant every done in 0..at {
      is_read_at(written.questions, done, questions[done], targets[done])
    }

    checked = question.checked()
    targets.push(question.targets(checked, at, positions))
    questions.push(checked)
  }

  Questionnaire { title: written.title, questions, flow: Flow { targets } }
}

// For a path into a question's number or rules, such as questions[2].rules[0].to, returns that
// question's position.
fn position_in(path: Str) -> Int? {
  steps = path.split('.').list()
  [question, field, ..] = steps else return none
  (field_name, _) = field.cut('[')
  if field_name is not "number" | "rules" { return none }
  digits = try question.strip_prefix("questions[")?.strip_suffix("]")
  digits.to_int()
}

// Returns the id of the question whose number or rules the path is in. It's none if the source has
// a repeated field, since `json.parse` refuses that too.
fn owner_of(path: Str, source: Str) -> Text? {
  position = try position_in(path)
  document = json.parse(source) catch _ { return none }
  id = try document.at("questions").item(position).at("id").as_text()
  Text(id)
}

// Unknown fields are refused, since a misspelled "jumps" would change every path.
pub fn decode(source: Str) -> WrittenQuestionnaire {
  // One byte-order mark is taken off below, and `decode_strict` skips another. So a file may start
  // with two, as when an editor adds one to a file that had one already.
  claim if succeeds {
    json.means_strictly(json.unmarked(json.unmarked(source)), result)
  }

  unmarked = source.trim_prefix("\u{feff}")
  json.decode_strict<WrittenQuestionnaire>(unmarked) catch e {
    id = owner_of(e.path, unmarked) else fail InvalidQuestionnaire { message: "{e}" }
    fail InvalidQuestionnaire { message: "question {json.quote(id)}: {e}" }
  }
}

pub fn parse(source: Str) -> Questionnaire {
  claim if decode(source) returns written { succeeds == is_valid(written.questions) }
  claim if succeeds {
    are_distinct(result.questions) and have_own_columns(result.questions)
  }

  claim if succeeds { is_read_as(decode(source).questions, result) }
  claim if succeeds { result.title == decode(source).title }

  resolve(decode(source))
}
