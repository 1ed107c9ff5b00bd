// The code, such as NA or -99, that some exports write where no answer was given.
import json
import ./questionnaire { Question }
import ./response { is_allowed }
import ./ticks

pub type Code = Text where not it.is_blank(), "can't be blank"

// Whether this cell has the code in place of an answer.
pub spec fn is_missing(question: Question, code: Code?, cell: Text) -> Bool {
  code is some(text) and cell == text and not is_offered(question, cell)
}

// Whether this cell is the code, under a question where that stays an answer.
pub spec fn is_kept(question: Question, code: Code?, cell: Text) -> Bool {
  code is some(text) and cell == text and is_offered(question, cell)
}

// Whether the question offers this answer, as a choice, as ticks or as a number in its range.
pub spec fn is_offered(question: Question, cell: Text) -> Bool {
  question.kind is not :free_text and is_allowed(question, cell)
}

fn offers(question: Question, code: Code) -> Bool {
  claim result == is_offered(question, code)

  match question.kind {
    :free_text => false
    :pick_one => question.choices.has(code)
    :number(scale) => scale.whole.parse(code) is not none
    :tick_all(precedence) => ticks.foremost(precedence, code) is not none
  }
}

// Returns the positions of the questions under which the code can't be told from an answer.
fn offered_at(questions: [Question], code: Code) -> List<Size> {
  claim every at in result { at < questions.size }
  claim every at, question in questions { result.has(at) == is_offered(question, code) }
  claim every later in 1..result.size { result[later - 1] < result[later] }

  var positions = List<Size>()
  for at, question in questions {
    if offers(question, code) { positions.push(at) }
  }

  positions
}

// A cell for each question, as they're read.
pub spec fn as_read(questions: [Question], code: Code?, cells: [Text]) -> [Text] {
  require cells.size == questions.size
  claim result.size == cells.size
  claim every at, cell in cells {
    result[at] == if is_missing(questions[at], code, cell) { "" } else { cell }
  }

  range_list(0, cells.size)
    .map(at => if is_missing(questions[at], code, cells[at]) { Text("") } else { cells[at] })
}

pub spec fn count_in(questions: [Question], code: Code?, cells: [Text]) -> Int {
  require cells.size == questions.size

  range_list(0, cells.size).count(at => is_missing(questions[at], code, cells[at]))
}

// The question at position `at` offers the code, and `count` of its cells kept it as an answer.
pub data Kept { at: Size, id: Text, count: Int = 0 }

// What became of the code in a sheet: how many cells were read as blank, and where it was kept.
pub data Tally { code: Code, blank_count: Int = 0, kept: List<Kept> }

// Whether `kept` has just the questions that offer the code, each once and in order.
pub spec fn Tally.is_for(self, questions: [Question]) -> Bool {
  (every each in @kept {
    each.at < questions.size and each.id == questions[each.at].id
  })
    and (every at, question in questions {
      is_offered(question, @code) == any each in @kept { each.at == at }
    })
    and every later in 1..@kept.size { @kept[later - 1].at < @kept[later].at }
}

pub fn Tally.new(questions: [Question], code: Code) -> Tally {
  claim result.code == code and result.is_for(questions)
  claim result.blank_count == 0 and every each in result.kept { each.count == 0 }

  Tally { code, kept: offered_at(questions, code).map(at => Kept { at, id: questions[at].id }) }
}

// Counts the code in one person's cells, and empties each that has it in place of an answer. Where
// a question offers the code, someone may really have given it, so it's left alone.
pub fn Tally.clear_codes(edit self, questions: [Question], edit cells: List<Text>) {
  require cells.size == questions.size
  proved require @is_for(questions)
  claim @code == old @code and @is_for(questions)
  claim cells == as_read(questions, @code, old cells)
  claim @blank_count == old @blank_count + count_in(questions, @code, old cells)
  claim @kept.size == (old @kept).size and every index, before in old @kept {
    @kept[index].at == before.at
      and @kept[index].count
        == before.count + Int(is_kept(questions[before.at], @code, (old cells)[before.at]))
  }

  // Nothing else is changed, and no answer that a question offers is lost.
  claim every at, cell in old cells {
    if cell != @code or is_offered(questions[at], cell) { cells[at] == cell }
  }

  for edit each in @kept {
    if cells[each.at] == @code { each.count += 1 }
  }

  for at, question in questions {
    if cells[at] != @code or offers(question, @code) { continue }
    cells[at].clear()
    @blank_count += 1
  }
}

// Names each question that offers the code.
pub fn Tally.warnings(self) -> List<Text> {
  reason = "{json.quote(@code)} is one of its answers, so it isn't read as blank there"
  @kept.map(each => "question {json.quote(each.id)}: {reason}")
}
