// What a conversion should make of a sheet, in the terms that the claims use.
part of sheet

// Whether this is the header, and these are all the other rows, of the CSV in `source`.
pub spec fn is_sheet(source: Str, header: List<Text>, rows: [List<Text>]) -> Bool {
  csv.has_same_cells([header] + rows, csv.table_of(csv.without_bom(source, true), ','))
}

pub spec fn cell_at(row: [Text], column: Int) -> Text { row.get(column) else "" }

// What a row has under each question's id.
pub spec fn cells_in(survey: Questionnaire, header: [Text], row: [Text]) -> [Text] {
  claim result.size == survey.questions.size

  survey.questions.map(
    question => cell_at(row, header.find_where(name => name == question.id) else -1)
  )
}

pub spec fn is_stranded(survey: Questionnaire, cells: [Text], at: Int) -> Bool {
  require 0 <= at < cells.size, cells.size == survey.questions.size

  not is_blank(cells[at]) and not is_asked(survey, cells, at)
}

// The respondent, question and answer for each of the first `count` cells that's stranded.
pub spec fn stranded_in(
  survey: Questionnaire,
  respondent: Text,
  cells: [Text],
  count: Int,
) -> [(Text, Text, Text)] {
  require 0 <= count <= cells.size, cells.size == survey.questions.size

  if count == 0 { return [] }
  at = count - 1
  earlier = stranded_in(survey, respondent, cells, at)
  if not is_stranded(survey, cells, at) { return earlier }
  earlier + [(respondent, survey.questions[at].id, cells[at])]
}

pub spec fn all_stranded(
  survey: Questionnaire,
  header: [Text],
  rows: [List<Text>],
) -> [(Text, Text, Text)] {
  row = rows.last() else return []
  all_stranded(survey, header, rows[..rows.size - 1])
    + stranded_in(survey, cell_at(row, 0), cells_in(survey, header, row), survey.questions.size)
}

pub spec fn unnumbered(stranded: [Stranded]) -> [(Text, Text, Text)] {
  stranded.map(each => (each.respondent, each.question, each.answer))
}

proof fn blanks_are_not_stranded(
  survey: Questionnaire,
  respondent: Text,
  cells: [Text],
  count: Int,
) {
  require 0 <= count <= cells.size, cells.size == survey.questions.size
  require every cell in cells { is_blank(cell) }
  claim stranded_in(survey, respondent, cells, count).size == 0
}
