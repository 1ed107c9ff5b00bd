// The code, such as NA or -99, that some exports write where no answer was given.
import json
import ./questionnaire { Question }
import ./response { is_allowed }
import ./ticks

pub type Code = Text where not it.is_blank(), "can't be blank"

// Whether this cell has the code in place of an answer.
pub spec fn is_missing(question: Question, code: Code?, cell: Text) -> Bool {
  code is some(text) and cell == text and not is_offered(question, cell)
}

// Whether this cell is the code, under a question where that stays an answer.
pub spec fn is_kept(question: Question, code: Code?, cell: Text) -> Bool {
  code is some(text) and cell == text and is_offered(question, cell)
}

// Whether the question offers this answer, as a choice, as ticks or as a number in its range.
pub spec fn is_offered(question: Question, cell: Text) -> Bool {
  question.kind is not :free_text and is_allowed(question, cell)
}

fn offers(question: Question, code: Code) -> Bool {
  claim result == is_offered(question, code)

  match question.kind {
    :free_text => false
    :pick_one => question.choices.has(code)
    :number(scale) => scale.whole.parse(code) is not none
    :tick_all(precedence) => ticks.foremost(precedence, code) is not none
  }
}

// A cell for each question, as they're read.
pub spec fn as_read(questions: [Question], code: Code?, cells: [Text]) -> [Text] {
  require cells.size == questions.size
  claim result.size == cells.size
  claim every at, cell in cells {
    result[at] == if is_missing(questions[at], code, cell) { "" } else { cell }
  }

  range_list(0, cells.size)
    .map(at => if is_missing(questions[at], code, cells[at]) { Text("") } else { cells[at] })
}

pub spec fn count_in(questions: [Question], code: Code?, cells: [Text]) -> Int {
  require cells.size == questions.size

  range_list(0, cells.size).count(at => is_missing(questions[at], code, cells[at]))
}

// A question that offers the code, and how many of its cells kept it as an answer.
pub data Kept { id: Text, count: Int = 0 }

// What became of the code in a sheet.
pub data Tally {
  code: Code,
  blank_count: Int = 0,      // how many cells were read as blank
  by_question: List<Kept?>,  // none for a question that doesn't offer the code
}

// Whether just those of the questions that offer the code have a `Kept`, each with its own id.
pub spec fn Tally.is_for(self, questions: [Question]) -> Bool {
  @by_question.size == questions.size and every at, question in questions {
    if @by_question[at] is some(kept) {
      is_offered(question, @code) and kept.id == question.id
    } else {
      not is_offered(question, @code)
    }
  }
}

// How many cells have kept the code as an answer to the question at `at`.
pub spec fn Tally.kept_count(self, at: Int) -> Int {
  require 0 <= at < @by_question.size

  @by_question[at]?.count else 0
}

pub fn Tally.new(questions: [Question], code: Code) -> Tally {
  claim result.code == code and result.is_for(questions)
  claim result.blank_count == 0 and every at in 0..questions.size { result.kept_count(at) == 0 }

  by_question: List<Kept?> =
    questions.map(question => if offers(question, code) { Kept { id: question.id } } else { none })
  Tally { code, by_question }
}

// Counts the code in one person's cells, and empties each that has it in place of an answer. Where
// a question offers the code, someone may really have given it, so it's left alone.
pub fn Tally.clear_codes(edit self, questions: [Question], edit cells: List<Text>) {
  require cells.size == questions.size
  proved require @is_for(questions)
  claim @code == old @code and @is_for(questions)
  claim cells == as_read(questions, @code, old cells)
  claim @blank_count == old @blank_count + count_in(questions, @code, old cells)
  claim every at, cell in old cells {
    @kept_count(at) == (old self).kept_count(at) + Int(is_kept(questions[at], @code, cell))
  }

  // Nothing else is changed, and no answer that a question offers is lost.
  claim every at, cell in old cells {
    if cell != @code or is_offered(questions[at], cell) { cells[at] == cell }
  }

  for at, edit cell in cells {
    if cell != @code { continue }
    if edit @by_question[at] is some(kept) {
      kept.count += 1
    } else {
      cell.clear()
      @blank_count += 1
    }
  }
}

// Returns the questions that offer the code, in order.
pub fn Tally.kept(self) -> List<Kept> {
  claim result.size == @by_question.count(each => each is not none)
  claim every each in @by_question {
    if each is some(kept) { result.has(kept) }
  }

  @by_question.filter_map(each => each)
}

// Names each of those questions.
pub fn Tally.warnings(self) -> List<Text> {
  reason = "{json.quote(@code)} is one of its answers, so it isn't read as blank there"
  @kept().map(each => "question {json.quote(each.id)}: {reason}")
}
