// What a conversion should make of a sheet, in the terms that the claims use.
part of sheet

// Whether this is the first row that isn't blank in the CSV in `source`, and these are all the rows
// below it.
pub spec fn is_sheet(source: Str, header: List<Text>, rows: [List<Text>]) -> Bool {
  whole = csv.table_of(csv.without_bom(source, true), ',')
  top = whole.size - 1 - rows.size
  top >= 0
    and (every row in whole[..top] {
      every cell in row { is_blank(cell) }
    })
    and (any cell in header { not is_blank(cell) })
    and csv.has_same_cells([header] + rows, whole[top..])
}

// Whether each cell is its column's heading, but for a byte-order mark at the start of either row.
pub spec fn is_header_again(header: [Text], row: [Text]) -> Bool {
  row.size == header.size and every at, cell in row {
    cell == header[at]
      or (at == 0 and (cell == "\u{feff}" + header[0] or header[0] == "\u{feff}" + cell))
  }
}

pub spec fn cell_at(row: [Text], column: Int) -> Text { row.get(column) else "" }

pub spec fn has_one_column_each(survey: Questionnaire, header: [Text]) -> Bool {
  every question in survey.questions { header.count(name => name == question.id) == 1 }
}

// What a row has under each question's id.
pub spec fn written_in(survey: Questionnaire, header: [Text], row: [Text]) -> [Text] {
  claim result.size == survey.questions.size

  survey.questions.map(
    question => cell_at(row, header.find_where(name => name == question.id) else -1)
  )
}

// The same, with a blank wherever the code is in place of an answer.
pub spec fn cells_in(survey: Questionnaire, code: Code?, header: [Text], row: [Text]) -> [Text] {
  claim result.size == survey.questions.size

  missing.as_read(survey.questions, code, written_in(survey, header, row))
}

pub spec fn is_stranded(survey: Questionnaire, cells: [Text], at: Int) -> Bool {
  require 0 <= at < cells.size, cells.size == survey.questions.size

  not is_blank(cells[at]) and not is_asked(survey, cells, at)
}

// The respondent, question and answer for each of the first `count` cells that's stranded.
pub spec fn stranded_in(
  survey: Questionnaire,
  respondent: Text,
  cells: [Text],
  count: Int,
) -> [(Text, Text, Text)] {
  require 0 <= count <= cells.size, cells.size == survey.questions.size

  if count == 0 { return [] }
  at = count - 1
  earlier = stranded_in(survey, respondent, cells, at)
  if not is_stranded(survey, cells, at) { return earlier }
  earlier + [(respondent, survey.questions[at].id, cells[at])]
}

pub spec fn all_stranded(
  survey: Questionnaire,
  code: Code?,
  header: [Text],
  rows: [List<Text>],
) -> [(Text, Text, Text)] {
  row = rows.last() else return []
  all_stranded(survey, code, header, rows[..rows.size - 1]) + stranded_in(
    survey,
    cell_at(row, 0),
    cells_in(survey, code, header, row),
    survey.questions.size,
  )
}

// That list misses no stranded answer, whichever row and question it's in.
pub proof fn all_stranded_has_each(
  survey: Questionnaire,
  code: Code?,
  header: [Text],
  rows: [List<Text>],
  person: Int,
  at: Int,
) {
  require 0 <= person < rows.size, 0 <= at < survey.questions.size
  require is_stranded(survey, cells_in(survey, code, header, rows[person]), at)
  claim all_stranded(survey, code, header, rows).has(
    (
      cell_at(rows[person], 0),
      survey.questions[at].id,
      cells_in(survey, code, header, rows[person])[at],
    )
  )
  decreases rows.size

  if person < rows.size - 1 {
    all_stranded_has_each(survey, code, header, rows[..rows.size - 1], person, at)
  }
}

// A cell with the code in place of an answer is never stranded, and never counted as an answer.
pub proof fn missing_is_no_answer(
  survey: Questionnaire,
  code: Code?,
  header: [Text],
  row: [Text],
  at: Int,
) {
  require 0 <= at < survey.questions.size
  require missing.is_missing(survey.questions[at], code, written_in(survey, header, row)[at])
  claim not is_stranded(survey, cells_in(survey, code, header, row), at)
  claim new_pair(survey, cells_in(survey, code, header, row), at) is ("", status)
    and status != "answered"
}

pub spec fn all_missing(
  survey: Questionnaire,
  code: Code?,
  header: [Text],
  rows: [List<Text>],
) -> Int {
  rows.sum(row => missing.count_in(survey.questions, code, written_in(survey, header, row)))
}

// How many cells kept the code as an answer to the question at `at`.
pub spec fn all_kept(
  survey: Questionnaire,
  code: Code?,
  header: [Text],
  rows: [List<Text>],
  at: Int,
) -> Int {
  require 0 <= at < survey.questions.size

  rows.count(
    row => missing.is_kept(survey.questions[at], code, written_in(survey, header, row)[at])
  )
}

// Whether there's a tally just if there's a code, and it has the counts of these rows.
pub spec fn is_tally_of(
  survey: Questionnaire,
  code: Code?,
  header: [Text],
  rows: [List<Text>],
  tally: Tally?,
) -> Bool {
  counted = tally else return code is none
  code == counted.code
    and counted.is_for(survey.questions)
    and counted.blank_count == all_missing(survey, code, header, rows)
    and every at in 0..survey.questions.size {
      counted.kept_count(at) == all_kept(survey, code, header, rows, at)
    }
}

pub spec fn unnumbered(stranded: [Stranded]) -> [(Text, Text, Text)] {
  stranded.map(each => (each.respondent, each.question, each.answer))
}

pub spec fn non_questions(survey: Questionnaire, header: [Text]) -> [Int] {
  range_list(0, header.size).filter(column => not is_question(survey, header[column]))
}

pub spec fn is_question(survey: Questionnaire, name: Text) -> Bool {
  any question in survey.questions { question.id == name }
}

pub spec fn other_names(survey: Questionnaire, header: [Text]) -> [Text] {
  non_questions(survey, header).map(column => cell_at(header, column))
}

pub spec fn is_new_header(questions: [Question], others: [Text], new: [Text]) -> Bool {
  new.size == others.size + 2 * questions.size
    and (every at, name in others { new[at] == name })
    and every at, question in questions {
      new[others.size + 2 * at] == question.id
        and new[others.size + 2 * at + 1] == question.id + ".status"
    }
}

// The answer and the status that the table in README.md gives for a question.
pub spec fn new_pair(survey: Questionnaire, cells: [Text], at: Int) -> (Text, Text) {
  require 0 <= at < cells.size, cells.size == survey.questions.size

  if not is_asked(survey, cells, at) { return ("", "not_asked") }
  if not is_blank(cells[at]) { return (cells[at], "answered") }
  if survey.questions[at].is_required { ("", "stopped") } else { ("", "skipped") }
}

// Whether each answer on the path is one that its question allows, so that the path is known.
pub spec fn has_known_path(survey: Questionnaire, cells: [Text]) -> Bool {
  require cells.size == survey.questions.size

  every at, question in survey.questions {
    if is_asked(survey, cells, at) and not is_blank(cells[at]) { is_allowed(question, cells[at]) }
  }
}

// Whether `new` has the cells of `row` that aren't answers, and then each question's pair.
pub spec fn is_new_row(
  survey: Questionnaire,
  code: Code?,
  header: [Text],
  row: [Text],
  new: [Text],
) -> Bool {
  others = non_questions(survey, header)
  has_known_path(survey, cells_in(survey, code, header, row))
    and new.size == others.size + 2 * survey.questions.size
    and (every at, column in others { new[at] == cell_at(row, column) })
    and every at in 0..survey.questions.size {
      (new[others.size + 2 * at], new[others.size + 2 * at + 1])
        == new_pair(survey, cells_in(survey, code, header, row), at)
    }
}

pub spec fn filled_rows(rows: [List<Text>]) -> [List<Text>] {
  rows.filter(row => any cell in row { not is_blank(cell) })
}

// Whether `new_rows` has a row for each of `rows`, in order.
pub spec fn are_new_rows(
  survey: Questionnaire,
  code: Code?,
  header: [Text],
  rows: [List<Text>],
  new_rows: [List<Text>],
) -> Bool {
  new_rows.size == rows.size
    and every at, row in rows { is_new_row(survey, code, header, row, new_rows[at]) }
}
