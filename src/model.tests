// Both survey tools as README.md describes them, slowly and with none of the program's code.
import json

pub const size = 5

// How many questions forward a jump goes. One that passes the last question goes to the end.
type Hop = Size where 1 <= it <= 4

// A question named q0, q1 and so on, which takes the choices a and b, or free text.
pub data OldQuestion {
  has_choices: Bool,
  is_required: Bool,
  if_a: Hop?,
  if_b: Hop?,
  if_skipped: Hop?,
  next: Hop?,
}

fn target_id(at: Int, hop: Hop) -> Text {
  if at + hop < size { "q{at + hop}" } else { "end" }
}

pub fn written(questions: [OldQuestion]) -> Text {
  var items = List<Text>()
  for at, question in questions {
    var item =
      json.object().put("id", "q{at}").put("text", "?").put("required", question.is_required)
    if question.has_choices {
      var jumps = Map<Text, Text>()
      if question.if_a is some(hop) { jumps["a"] = target_id(at, hop) }
      if question.if_b is some(hop) { jumps["b"] = target_id(at, hop) }
      item = item.put("choices", ["a", "b"]).put("jumps", jumps)
    }

    if question.if_skipped is some(hop) and not question.is_required {
      item = item.put("if_skipped", target_id(at, hop))
    }

    if question.next is some(hop) { item = item.put("next", target_id(at, hop)) }
    items.push(item.finish())
  }

  `{"questions": [` + items.join(", ") + "]}"
}

// Every row that the old tool could have kept, with any answers left over from other paths.
pub fn every_row() -> List<List<Text>> {
  var rows: List<List<Text>> = [[]]
  for _ in 0..size {
    rows = rows.flat_map(row => ["", "a", "b"].map(cell => row + [Text(cell)]))
  }

  rows
}

// The ids of the questions that the old tool asks, in order.
pub fn old_tool_asks(questions: [OldQuestion], cells: [Text]) -> List<Text> {
  var asked = List<Text>(), at = 0
  while at < size {
    asked.push("q{at}")
    question = questions[at]
    if cells[at] == "" and question.is_required { break }
    jump = match cells[at] {
      "" => question.if_skipped
      "a" if question.has_choices => question.if_a
      "b" if question.has_choices => question.if_b
      else => none
    }

    at += jump else question.next else 1
  }

  asked
}

fn passes(check: json.Node, given: Map<Text, Text>) -> Bool {
  answer = given.get(check.at("question").text()) else return false
  if answer == "" { return check.at("skipped").opt_bool() == true }
  if check.at("answered").opt_bool() == true { return true }
  check.get("chose") is some(chose) and chose.list(f: choice => choice.text()).has(answer)
}

fn is_shown(show: json.Node, given: Map<Text, Text>) -> Bool {
  if show.as_text() is some(word) { return word == "always" }
  if show.get("when") is some(checks) {
    return checks.list(f: check => passes(check, given)).has(true)
  }

  not show.at("unless").list(f: check => passes(check, given)).has(true)
}

// The ids of the questions that the new tool asks, in order.
pub fn new_tool_asks(converted: json.Doc, cells: [Text]) -> List<Text> {
  var given = Map<Text, Text>()
  for at, cell in cells {
    question = converted.at("questions").item(at)
    if not is_shown(question.at("show"), given) { continue }
    given[question.at("id").text()] = cell
    if cell == "" and question.at("required").bool() { break }
  }

  given.keys()
}
