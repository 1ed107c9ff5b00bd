// Makes up questionnaires, and sheets of responses to them.
import random { Rng }
import ./model { Limits, OldQuestion, OldRule, OldSurvey }

// `rows` have a cell for each question, in the questionnaire's order. `header` is the sheet's, and
// `code` is what it has for an empty answer. `blank_top` has the rows above the header.
pub data Sample {
  survey: OldSurvey,
  header: List<Text>,
  rows: List<List<Text>>,
  code: Text? = none,
  blank_top: List<List<Text>> = [],
}

// Under a question that offers the code, the sheet leaves an empty answer empty.
pub fn Sample.is_coded(self, person: Size, at: Size) -> Bool {
  @code is some(code) and @rows[person][at] == "" and not @survey.questions[at].offers(code)
}

// What the sheet has for this person in this column.
pub fn Sample.cell(self, person: Size, column: Size) -> Text {
  heading = @header[column]
  if @survey.questions.find_where(question => question.id == heading) is some(at) {
    if @code is some(code) and @is_coded(person, at) { return code }
    return @rows[person][at]
  }

  "{heading}{person}/{column}"
}

fn csv_line(cells: [Text], quotes_all: Bool = false) -> Text {
  cells
      .map(cell => if quotes_all or cell.bytes.any(byte => byte is '"' | ',' | '\r' | '\n') {
        "\"" + cell.replace("\"", "\"\"") + "\""
      } else {
        copy cell
      })
      .join(",")
    + "\n"
}

fn Sample.top(self) -> Text { @blank_top.map(cells => csv_line(cells)).join("") }

// The header and the responses.
fn Sample.lines(self) -> List<Text> {
  var lines: List<Text> = [csv_line(@header)]
  for person in 0..@rows.size {
    lines.push(csv_line(List.filled_by(@header.size, column => @cell(person, column))))
  }

  lines
}

pub fn Sample.sheet(self) -> Text { @top() + @lines().join("") }

// The same people in several exports that are joined, and the numbers of the rows where the later
// ones start. An export may have nobody in it, a byte-order mark, and quotes around its headings.
pub fn Sample.joined_exports(self, seed: u64) -> (Text, List<Int>) {
  var rng = random.new(seed), lines = @lines()
  var starts = List.filled_by(1 + rng.below(3), _ => 1 + rng.below(lines.size)).sorted()
  for earlier, edit start in starts {
    start += earlier
    mark = if rng.below(2) == 0 { "\u{feff}" } else { "" }
    lines.insert(start, mark + csv_line(@header, quotes_all: rng.below(2) == 0))
  }

  (@top() + lines.join(""), starts.map(start => @blank_top.size + start + 1))
}

// How many questions forward a jump goes. One that passes the last question goes to the end.
type Hop = Size where 1 <= it <= 4

fn target_id(ids: [Text], at: Size, hop: Size?) -> Text? { ids.get(at + try hop) else "end" }

// A question that takes the choices a and b, or free text.
pub data SmallQuestion {
  has_choices: Bool,
  is_required: Bool,
  if_a: Hop?,
  if_b: Hop?,
  if_skipped: Hop?,
  next: Hop?,
}

// Has every row that the old tool could have kept, with any answers left over from other paths.
pub fn exhaustive(shapes: [SmallQuestion]) -> Sample {
  ids = List.filled_by(shapes.size, at => "q{at}")
  var questions = List<OldQuestion>(), rows: List<List<Text>> = [[]]
  for at, shape in shapes {
    var question = OldQuestion { id: ids[at], text: "?", required: shape.is_required }
    if shape.has_choices {
      question.choices = ["a", "b"]
      if target_id(ids, at, shape.if_a) is some(id) { question.jumps["a"] = id }
      if target_id(ids, at, shape.if_b) is some(id) { question.jumps["b"] = id }
    }

    if not shape.is_required { question.if_skipped = target_id(ids, at, shape.if_skipped) }
    question.next = target_id(ids, at, shape.next)
    questions.push(question)
    rows = rows.flat_map(row => ["", "a", "b"].map(cell => row + [Text(cell)]))
  }

  Sample { survey: OldSurvey { title: none, questions }, header: [Text("id")] + ids, rows }
}

// These serve as ids, choices, answers and headings alike. Some need quoting, some differ only in
// case or spaces, and some are words that the outputs use.
const awkward_words: List<Text> = [
  "a",
  "A",
  " a",
  "a ",
  "b",
  "007",
  "=1+1",
  "Škoda",
  "日本",
  "two words",
  "x,y",
  `say "hi"`,
  `"`,
  `back\slash`,
  "line\nbreak",
  "cr\r\nlf",
  "tab\tbed",
  "skipped",
  "answered",
  "not_asked",
  "always",
  "never",
  "or",
  "is",
  "a is skipped, or b",
  "1 to 2",
  `a") or skipped`,
]

fn some_words(edit rng: Rng, count: Int) -> List<Text> {
  var words = copy awkward_words
  rng.shuffle(edit words)
  words[..count]
}

fn maybe_jump(edit rng: Rng, ids: [Text], at: Size) -> Text? {
  if rng.below(5) >= 2 { return none }
  longest = if rng.below(4) == 0 { ids.size } else { 3 }
  target_id(ids, at, 1 + rng.below(longest))
}

fn any_jump(edit rng: Rng, ids: [Text], at: Size) -> Text {
  ids.get(at + 1 + rng.below(4)) else "end"
}

// Has up to 6 numbers, around zero or at either limit.
fn make_number(edit question: OldQuestion, edit rng: Rng, ids: [Text], at: Size) {
  low = [-1_000_000_000, -2, 0, 999_999_995][rng.below(4)]
  high = low + rng.below(6)
  question.number = Limits { min: low, max: high }
  count = rng.below(5)
  question.rules = List.filled_by(count, _ => {
    from = low + rng.below(high - low + 1)
    var rule = OldRule {
      from,
      to: from + rng.below(high - from + 1),
      jump: any_jump(edit rng, ids, at),
    }

    if rng.below(5) == 0 { rule.from = none }
    if rng.below(5) == 0 { rule.to = none }
    rule
  })
}

// Has up to 4 choices.
fn make_tick_all(edit question: OldQuestion, edit rng: Rng, ids: [Text], at: Size) {
  choice_count = 1 + rng.below(4)
  var choices = some_words(edit rng, choice_count)
  question.choices = choices
  question.tick_all = true
  count = rng.below(5)
  question.rules = List.filled_by(count, _ => {
    rng.shuffle(edit choices)
    ticked = copy choices.first_items(1 + rng.below(2))
    OldRule { ticked, jump: any_jump(edit rng, ids, at) }
  })
}

// Has up to 5 choices, or none for free text.
fn make_plain(edit question: OldQuestion, edit rng: Rng, ids: [Text], at: Size) {
  choice_count = rng.below(6)
  choices = some_words(edit rng, choice_count)
  for choice in choices.reversed() {
    if maybe_jump(edit rng, ids, at) is some(id) { question.jumps[choice] = id }
  }

  if not choices.is_empty() { question.choices = choices }
}

fn awkward_question(edit rng: Rng, ids: [Text], at: Size) -> OldQuestion {
  text = some_words(edit rng, 2).join(" ")
  var question = OldQuestion { id: ids[at], text, required: rng.below(4) == 0 }
  match rng.below(4) {
    0 => make_number(edit question, edit rng, ids, at)
    1 => make_tick_all(edit question, edit rng, ids, at)
    else => make_plain(edit question, edit rng, ids, at)
  }

  if not question.required { question.if_skipped = maybe_jump(edit rng, ids, at) }
  question.next = maybe_jump(edit rng, ids, at)
  question
}

fn any_spelling(edit rng: Rng, number: Int) -> Text {
  sign = if number < 0 or (number == 0 and rng.below(2) == 0) { "-" } else { "" }
  "{sign}{"0".repeat(rng.below(3))}{number.abs()}{["", ".0", ".000"][rng.below(3)]}"
}

fn in_any_order(edit rng: Rng, take ticks: List<Text>) -> Text {
  rng.shuffle(edit ticks)
  ticks.join(";")
}

// Each number, each set of ticks, each choice or some free text.
fn possible_answers(edit rng: Rng, question: OldQuestion) -> List<Text> {
  if question.number is some(limits) {
    return List.filled_by(
      limits.max - limits.min + 1,
      at => any_spelling(edit rng, limits.min + at),
    )
  }

  choices = question.choices else return some_words(edit rng, 2)
  if question.tick_all is none { return choices }
  var sets: List<List<Text>> = [[]]
  for choice in choices { sets = sets + sets.map(set => set + [choice]) }
  sets[1..].map(set => in_any_order(edit rng, set))
}

// Two kinds of blank, and each answer.
fn possible_cells(edit rng: Rng, question: OldQuestion) -> List<Text> {
  [Text(""), " "] + possible_answers(edit rng, question)
}

fn any_row(edit rng: Rng, questions: [OldQuestion]) -> List<Text> {
  questions.map(question => {
    cells = possible_cells(edit rng, question)
    copy cells[rng.below(cells.size)]
  })
}

// Gives every answer to every question that can be reached. So no row asks an unreachable question,
// and some row asks each of the others.
fn covering_rows(edit rng: Rng, questions: [OldQuestion]) -> List<List<Text>> {
  var rows: List<List<Text>> = [any_row(edit rng, questions)]
  for at, question in questions {
    way_there = rows.find_last_where(row => model.old_tool_asks(questions, row).has(question.id))
      else continue
    for cell in possible_cells(edit rng, question) {
      rows.push(rows[way_there][..at] + [cell] + any_row(edit rng, questions[at + 1..]))
    }
  }

  // What's left off the path needn't be a choice.
  for edit row in rows {
    asked = model.old_tool_asks(questions, row)
    for at, question in questions {
      if not asked.has(question.id) and rng.below(4) == 0 { row[at] = "a retired choice" }
    }
  }

  rows
}

// Up to 3 rows, which may be narrower or wider than the header.
fn blank_rows(edit rng: Rng) -> List<List<Text>> {
  blanks: List<Text> = ["", "", " ", "\t\u{a0}", "\n"]
  count = rng.below(4)
  List.filled_by(count, _ => {
    width = rng.below(20)
    List.filled_by(width, _ => copy blanks[rng.below(blanks.size)])
  })
}

// Has up to 12 questions of every kind. Their columns are shuffled among up to 3 others, which may
// share a heading with each other or with the respondent's.
pub fn awkward(seed: u64) -> Sample {
  var rng = random.new(seed)
  size = rng.below(13)
  other_count = rng.below(4)
  var header = some_words(edit rng, 1 + size + other_count)
  ids = copy header[1..1 + size]
  for column in 1 + size..header.size {
    if rng.below(2) == 0 {
      header[column] = header[if rng.below(2) == 0 { 0 } else { 1 + size }]
    }
  }

  rng.shuffle(edit header[1..])
  questions = List.filled_by(size, at => awkward_question(edit rng, ids, at))
  title: Text? = if rng.below(2) == 0 { none } else { some_words(edit rng, 2).join(" ") }
  Sample {
    rows: covering_rows(edit rng, questions),
    survey: OldSurvey { title, questions },
    header,
    blank_top: blank_rows(edit rng),
  }
}

// The same, with a missing code that's often one of the choices, numbers or headings too.
pub fn coded(seed: u64) -> Sample {
  var sample = awkward(seed), rng = random.new(~seed)
  code = if rng.below(3) == 0 { "{rng.below(7) - 3}" } else { some_words(edit rng, 1)[0] }

  // Free text that's just the code couldn't be told from it, so it becomes a near miss.
  for edit row in sample.rows {
    for at, question in sample.survey.questions {
      if row[at] == code and not question.offers(code) { row[at].add(" ") }
    }
  }

  sample.code = code
  sample
}

// Every way to finish the survey from `at` on, as the cell of each question that's asked.
fn ways_through(
  edit rng: Rng,
  questions: [OldQuestion],
  row: [Text],
  at: Size,
) -> List<Map<Text, Text>> {
  asked = model.old_tool_asks(questions, row)
  next = questions[at..].find_where(question => asked.has(question.id)) else return [Map()]
  question = questions[at + next]
  var cells = possible_answers(edit rng, question)
  if not question.required { cells.push("") }

  var ways = List<Map<Text, Text>>(), changed = copy row
  for cell in cells {
    changed[at + next] = cell
    var rest = ways_through(edit rng, questions, changed, at + next + 1)
    for edit way in rest { way[question.id] = cell }
    ways.append(rest)
  }

  ways
}

// Three questions of any kind and two with one answer each, and every way to finish them.
pub fn with_every_way(seed: u64) -> (OldSurvey, List<Map<Text, Text>>) {
  var rng = random.new(seed)
  ids = List.filled_by(5, at => "q{at}")
  questions = List.filled_by(5, at => if at < 3 {
    awkward_question(edit rng, ids, at)
  } else {
    OldQuestion {
      id: ids[at],
      text: "?",
      choices: ["a"],
      required: true,
      next: maybe_jump(edit rng, ids, at),
    }
  })

  ways = ways_through(edit rng, questions, List.filled(5, Text("")), 0)
  (OldSurvey { title: none, questions }, ways)
}
