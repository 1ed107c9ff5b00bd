// The code, such as NA or -99, that some exports write where no answer was given.
import json
import ./questionnaire { Question }
import ./response { is_allowed }
import ./ticks

pub type Code = Text where not it.is_blank(), "can't be blank"

// Whether this cell has the code in place of an answer.
pub spec fn is_missing(question: Question, code: Code?, cell: Text) -> Bool {
  code is some(text) and cell == text and not is_offered(question, cell)
}

// Whether this cell is the code, under a question where that stays an answer.
pub spec fn is_kept(question: Question, code: Code?, cell: Text) -> Bool {
  code is some(text) and cell == text and is_offered(question, cell)
}

// Whether the question offers this answer, as a choice, as ticks or as a number in its range.
pub spec fn is_offered(question: Question, cell: Text) -> Bool {
  question.kind is not :free_text and is_allowed(question, cell)
}

fn offers(question: Question, code: Code) -> Bool {
  claim result == is_offered(question, code)

  match question.kind {
    :free_text => false
    :pick_one => question.choices.has(code)
    :number(scale) => scale.whole.parse(code) is not none
    :tick_all(precedence) => ticks.foremost(precedence, code) is not none
  }
}

// Returns the positions of the questions under which the code can't be told from an answer.
pub fn offered_at(questions: [Question], code: Code) -> List<Size> {
  claim every at in result { at < questions.size }
  claim every at, question in questions { result.has(at) == is_offered(question, code) }
  claim every later in 1..result.size { result[later - 1] < result[later] }

  var positions = List<Size>()
  for at, question in questions {
    if offers(question, code) { positions.push(at) }
  }

  positions
}

// Names each of those questions.
pub fn warnings(questions: [Question], code: Code?) -> List<Text> {
  text = code else return []
  reason = "{json.quote(text)} is one of its answers, so it isn't read as blank there"
  offered_at(questions, text).map(at => "question {json.quote(questions[at].id)}: {reason}")
}

// A cell for each question, as they're read.
pub spec fn as_read(questions: [Question], code: Code?, cells: [Text]) -> [Text] {
  require cells.size == questions.size
  claim result.size == cells.size
  claim every at, cell in cells {
    result[at] == if is_missing(questions[at], code, cell) { "" } else { cell }
  }

  range_list(0, cells.size)
    .map(at => if is_missing(questions[at], code, cells[at]) { Text("") } else { cells[at] })
}

pub spec fn count_in(questions: [Question], code: Code?, cells: [Text]) -> Int {
  require cells.size == questions.size

  range_list(0, cells.size).count(at => is_missing(questions[at], code, cells[at]))
}

// Empties each cell that has the code in place of an answer, and returns how many there were. Where
// a question offers the code, someone may really have given it, so it's left alone, and added to
// that question's count in `kept_counts`.
pub fn clear(
  questions: [Question],
  code: Code?,
  edit cells: List<Text>,
  edit kept_counts: List<Int>,
) -> Int {
  require cells.size == questions.size, kept_counts.size == questions.size
  claim cells == as_read(questions, code, old cells)
  claim result == count_in(questions, code, old cells)
  claim kept_counts.size == questions.size and every at, cell in old cells {
    kept_counts[at] == (old kept_counts)[at] + Int(is_kept(questions[at], code, cell))
  }

  // Nothing else is changed, and no answer that a question offers is lost.
  claim if code is none { cells == old cells }
  claim every at, cell in old cells {
    if cell != code or is_offered(questions[at], cell) { cells[at] == cell }
  }

  text = code else return 0
  var count = 0
  for at, question in questions {
    if cells[at] != text { continue }
    if offers(question, text) {
      kept_counts[at] += 1
    } else {
      cells[at].clear()
      count += 1
    }
  }

  count
}
