// Makes up questionnaires, and sheets of responses to them.
import random { Rng }
import ./model { OldQuestion, OldSurvey }

// `rows` have a cell for each question, in the questionnaire's order. `header` is the sheet's.
pub data Sample { survey: OldSurvey, header: List<Text>, rows: List<List<Text>> }

// What the sheet has for this person under this heading.
pub fn Sample.cell(self, person: Size, heading: Str) -> Text {
  if @survey.questions.find_where(question => question.id == heading) is some(at) {
    return @rows[person][at]
  }

  "{heading}{person}"
}

fn csv_line(cells: [Text]) -> Text {
  cells
      .map(cell => if cell.bytes.any(byte => byte is '"' | ',' | '\r' | '\n') {
        "\"" + cell.replace("\"", "\"\"") + "\""
      } else {
        copy cell
      })
      .join(",")
    + "\n"
}

pub fn Sample.sheet(self) -> Text {
  var text = csv_line(@header)
  for person in 0..@rows.size { text.add(csv_line(@header.map(name => @cell(person, name)))) }
  text
}

// How many questions forward a jump goes. One that passes the last question goes to the end.
type Hop = Size where 1 <= it <= 4

fn target_id(ids: [Text], at: Size, hop: Size?) -> Text? { ids.get(at + try hop) else "end" }

// A question that takes the choices a and b, or free text.
pub data SmallQuestion {
  has_choices: Bool,
  is_required: Bool,
  if_a: Hop?,
  if_b: Hop?,
  if_skipped: Hop?,
  next: Hop?,
}

// Has every row that the old tool could have kept, with any answers left over from other paths.
pub fn exhaustive(shapes: [SmallQuestion]) -> Sample {
  ids = List.filled_by(shapes.size, at => "q{at}")
  var questions = List<OldQuestion>(), rows: List<List<Text>> = [[]]
  for at, shape in shapes {
    var question = OldQuestion { id: ids[at], text: "?", required: shape.is_required }
    if shape.has_choices {
      question.choices = ["a", "b"]
      if target_id(ids, at, shape.if_a) is some(id) { question.jumps["a"] = id }
      if target_id(ids, at, shape.if_b) is some(id) { question.jumps["b"] = id }
    }

    if not shape.is_required { question.if_skipped = target_id(ids, at, shape.if_skipped) }
    question.next = target_id(ids, at, shape.next)
    questions.push(question)
    rows = rows.flat_map(row => ["", "a", "b"].map(cell => row + [Text(cell)]))
  }

  Sample { survey: OldSurvey { title: none, questions }, header: [Text("id")] + ids, rows }
}

// These serve as ids, choices, answers and headings alike. Some need quoting, some differ only in
// case or spaces, and some are words that the outputs use.
const awkward_words: List<Text> = [
  "a",
  "A",
  " a",
  "a ",
  "b",
  "007",
  "=1+1",
  "Škoda",
  "日本",
  "two words",
  "x,y",
  `say "hi"`,
  `"`,
  `back\slash`,
  "line\nbreak",
  "cr\r\nlf",
  "tab\tbed",
  "skipped",
  "answered",
  "not_asked",
  "always",
  "never",
  "or",
  "is",
  "a is skipped, or b",
]

fn some_words(edit rng: Rng, count: Int) -> List<Text> {
  var words = copy awkward_words
  rng.shuffle(edit words)
  words[..count]
}

fn maybe_jump(edit rng: Rng, ids: [Text], at: Size) -> Text? {
  if rng.below(5) >= 2 { return none }
  longest = if rng.below(4) == 0 { ids.size } else { 3 }
  target_id(ids, at, 1 + rng.below(longest))
}

fn awkward_question(edit rng: Rng, ids: [Text], at: Size) -> OldQuestion {
  text = some_words(edit rng, 2).join(" ")
  var question = OldQuestion { id: ids[at], text, required: rng.below(4) == 0 }
  choice_count = rng.below(6)
  choices = some_words(edit rng, choice_count)
  for choice in choices.reversed() {
    if maybe_jump(edit rng, ids, at) is some(id) { question.jumps[choice] = id }
  }

  if not choices.is_empty() { question.choices = choices }
  if not question.required { question.if_skipped = maybe_jump(edit rng, ids, at) }
  question.next = maybe_jump(edit rng, ids, at)
  question
}

// Two kinds of blank, and each choice or some free text.
fn possible_cells(edit rng: Rng, question: OldQuestion) -> List<Text> {
  [Text(""), " "] + (question.choices else some_words(edit rng, 2))
}

fn any_row(edit rng: Rng, questions: [OldQuestion]) -> List<Text> {
  questions.map(question => {
    cells = possible_cells(edit rng, question)
    copy cells[rng.below(cells.size)]
  })
}

// Gives every answer to every question that can be reached. So no row asks an unreachable question,
// and some row asks each of the others.
fn covering_rows(edit rng: Rng, questions: [OldQuestion]) -> List<List<Text>> {
  var rows: List<List<Text>> = [any_row(edit rng, questions)]
  for at, question in questions {
    way_there = rows.find_last_where(row => model.old_tool_asks(questions, row).has(question.id))
      else continue
    for cell in possible_cells(edit rng, question) {
      rows.push(rows[way_there][..at] + [cell] + any_row(edit rng, questions[at + 1..]))
    }
  }

  // What's left off the path needn't be a choice.
  for edit row in rows {
    asked = model.old_tool_asks(questions, row)
    for at, question in questions {
      if not asked.has(question.id) and rng.below(4) == 0 { row[at] = "a retired choice" }
    }
  }

  rows
}

// Has up to 12 questions of up to 5 choices. Their columns are shuffled among up to 3 others.
pub fn awkward(seed: u64) -> Sample {
  var rng = random.new(seed)
  size = rng.below(13)
  other_count = rng.below(4)
  var header = some_words(edit rng, 1 + size + other_count)
  ids = copy header[1..1 + size]
  rng.shuffle(edit header[1..])
  questions = List.filled_by(size, at => awkward_question(edit rng, ids, at))
  title: Text? = if rng.below(2) == 0 { none } else { some_words(edit rng, 2).join(" ") }
  Sample {
    rows: covering_rows(edit rng, questions),
    survey: OldSurvey { title, questions },
    header,
  }
}
