// Both survey tools as README.md describes them, slowly and with none of the program's code.
import json { Json }

pub data OldSurvey is Json { title: Text?, questions: List<OldQuestion> }

pub data OldQuestion is Json {
  id: Text,
  text: Text,
  choices: List<Text>? = none,
  number: Limits? = none,
  tick_all: Bool? = none,
  required: Bool,
  jumps: Map<Text, Text> = Map(),
  rules: List<OldRule>? = none,
  if_skipped: Text? = none,
  next: Text? = none,
}

pub data Limits is Json { min: Int, max: Int }

pub data OldRule is Json {
  from: Int? = none,
  to: Int? = none,
  ticked: List<Text>? = none,
  jump: Text,
}

// The answers here are all allowed ones.
fn value_of(answer: Str) -> F64 { answer.to_float() else panic("not a number") }

fn has_any(answer: Str, choices: [Text]) -> Bool {
  choices.any(choice => ";{answer};".contains(";{choice};"))
}

fn OldRule.matches(self, answer: Str) -> Bool {
  if @ticked is some(choices) { return has_any(answer, choices) }
  if @from is some(low) and value_of(answer) < F64(low) { return false }
  not (@to is some(high) and value_of(answer) > F64(high))
}

fn OldQuestion.jump_after(self, answer: Text) -> Text? {
  for rule in @rules else [] {
    if rule.matches(answer) { return rule.jump }
  }

  @jumps.get(answer) else @next
}

// Whether someone could have picked, ticked or counted this code. It's a word or a plain integer.
pub fn OldQuestion.offers(self, code: Text) -> Bool {
  if @number is some(limits) {
    return code.to_int() is some(number) and limits.min <= number <= limits.max
  }

  (@choices else []).has(code)
}

// The ids of the questions that the old tool asks, in order.
pub fn old_tool_asks(questions: [OldQuestion], cells: [Text]) -> List<Text> {
  var asked = List<Text>(), jumping_to: Text? = none
  for at, question in questions {
    if jumping_to is some(id) and id != question.id { continue }
    asked.push(question.id)
    if not cells[at].is_blank() {
      jumping_to = question.jump_after(cells[at])
    } else if question.required {
      break
    } else {
      jumping_to = question.if_skipped else question.next
    }
  }

  asked
}

fn texts_at(check: json.Node, name: Str) -> List<Text> {
  list = check.get(name) else return []
  list.decode<List<Text>>()
}

fn passes(check: json.Node, given: Map<Text, Text>) -> Bool {
  answer = given.get(check.at("question").text()) else return false
  if answer.is_blank() { return check.at("skipped").opt_bool() == true }
  if check.at("answered").opt_bool() == true { return true }
  if check.get("between") is some(ranges) {
    return ranges.decode<List<(F64, F64)>>().any(((low, high)) => low <= value_of(answer) <= high)
  }

  texts_at(check, "chose").has(answer)
    or (has_any(answer, texts_at(check, "ticked"))
      and not has_any(answer, texts_at(check, "not_ticked")))
}

// `given` has the cell of each question that was shown.
pub fn is_shown(show: json.Node, given: Map<Text, Text>) -> Bool {
  if show.as_text() is some(word) { return word == "always" }
  if show.get("when") is some(checks) {
    return checks.list(f: check => passes(check, given)).has(true)
  }

  not show.at("unless").list(f: check => passes(check, given)).has(true)
}

// The ids of the questions that the new tool asks, in order.
pub fn new_tool_asks(converted: json.Doc, cells: [Text]) -> List<Text> {
  var given = Map<Text, Text>()
  for at, cell in cells {
    question = converted.at("questions").item(at)
    if not is_shown(question.at("show"), given) { continue }
    given[question.at("id").text()] = cell
    if cell.is_blank() and question.at("required").bool() { break }
  }

  given.keys()
}

// Reads `show_in_words` from the left, as someone typing it into the new tool would.
type Words { rest: Text }

fn Words.skip(edit self, expected: Str) -> Bool {
  @rest = copy @rest.strip_prefix(expected) else return false
  true
}

// Returns the quoted text that comes next, with its quotes.
fn Words.quoted(edit self) -> Text? {
  if not @rest.starts_with(`"`) { return none }
  var end = 1
  while @rest[end] != '"' {
    end += if @rest[end] == '\\' { 2 } else { 1 }
  }

  text = copy @rest[..end + 1]
  expect @skip(text)
  text
}

fn Words.id(edit self) -> Text {
  if @quoted() is some(id) { return id }
  id = copy @rest.cut_text(" is ").0
  expect @skip(id)
  json.quote(id)
}

fn Words.number(edit self) -> Int? {
  digits = copy @rest[..@rest.skip(0, ascii_set("-0123456789"))]
  expect @skip(digits)
  digits.to_int()
}

// Reads quoted choices with commas between them, and returns them as a JSON list.
fn Words.choices(edit self) -> Text {
  var choices = List<Text>()
  while @quoted() is some(choice) {
    choices.push(choice)
    if not @skip(", ") { break }
  }

  "[{choices.join(",")}]"
}

fn Words.one_test(edit self) -> Text {
  question = @id()
  expect @skip(" is ")
  var choices = List<Text>(), ranges = List<Text>(), flags = ""
  loop {
    if @quoted() is some(choice) {
      choices.push(choice)
    } else if @number() is some(low) {
      expect @skip(" to ")
      ranges.push("[{low},{@number() else panic("a range has two ends")}]")
    } else if @skip("ticked (any of ") {
      flags.add(`,"ticked":` + @choices())
      if @skip(" and none of ") { flags.add(`,"not_ticked":` + @choices()) }
      expect @skip(")")
    } else if @skip("answered") {
      flags.add(`,"answered":true`)
    } else {
      expect @skip("skipped")
      flags.add(`,"skipped":true`)
    }

    if not @skip(" or ") { break }
  }

  chose = if choices.is_empty() { "" } else { ",\"chose\":[{choices.join(",")}]" }
  between = if ranges.is_empty() { "" } else { ",\"between\":[{ranges.join(",")}]" }
  `{"question":` + question + chose + between + flags + "}"
}

// The `show` that these words stand for, as JSON.
pub fn typed_in(in_words: Str) -> Text {
  (keyword, some(rest)) = in_words.cut(' ') else return json.quote(in_words)
  var words = Words { rest }
  var tests: List<Text> = [words.one_test()]
  while words.skip(", or ") { tests.push(words.one_test()) }
  expect words.rest == ""
  "\{\"{keyword}\":[{tests.join(",")}]}"
}
