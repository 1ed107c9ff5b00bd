// Converts the old tool's sheet of responses into the new one's.
import csv
import json
import ./questionnaire { Questionnaire }
import ./response { Entry, is_asked, is_blank, is_true_to }

part sheet_spec

// `row` is the number that a spreadsheet shows for the respondent.
pub data Stranded { row: Size, respondent: Text, question: Text, answer: Text }

pub data Converted {
  sheet: Text = "",
  respondent_count: Int = 0,
  other_columns: List<Text> = [],
  stranded: List<Stranded> = [],
  old_header: ProofOnly<List<Text>> = proof_only([]),
  old_rows: ProofOnly<List<List<Text>>> = proof_only([]),
}

pub data InvalidResponses { messages: List<Text> }

fn invalid(message: Str) -> InvalidResponses { InvalidResponses { messages: [message] } }

// Which of the old sheet's columns has each question, and which have something else.
data Columns { questions: List<Size>, others: List<Size> }

fn find_columns(survey: Questionnaire, names: [Text]) -> Columns {
  claim if succeeds {
    result.questions.size == survey.questions.size and every at, column in result.questions {
      column < names.size and names[column] == survey.questions[at].id
    }
  }

  claim if succeeds { names.size > 0 }

  ids = Set.of(survey.questions.map(question => question.id))
  first = names.first() else fail invalid("there's no header row")
  if ids.has(first) {
    fail invalid(
      "the first column has to name the respondent, but is the question {json.quote(first)}"
    )
  }

  var by_id = Map<Text, Size>(), others = List<Size>()
  for column, name in names {
    if ids.has(name) { by_id[name] = column } else { others.push(column) }
  }

  // Reading a missing column as blank would turn every answer in a misspelled one into a skip.
  missing = ids.filter_map(id => if by_id.has(id) {
    none
  } else {
    "there's no column for the question {json.quote(id)}"
  })

  if not missing.is_empty() { fail InvalidResponses { messages: missing } }

  Columns { questions: survey.questions.map(question => by_id[question.id]), others }
}

// A status has a column of its own, since a marker in the answer's column could also be an answer.
fn new_header(survey: Questionnaire, other_columns: [Text]) -> List<Text> {
  var header = copy other_columns
  var taken = Set.of(other_columns + survey.questions.map(question => question.id))
  for question in survey.questions {
    status = "{question.id}.status"
    if not taken.add(status) {
      fail invalid("the column {json.quote(status)} has the name that a question's status needs")
    }

    header.extend([question.id, status])
  }

  header
}

// Returns what the new sheet has for an entry: the answer and its status.
fn new_cells(entry: Entry) -> (Str, Str) {
  // Only an answer on the path is written, or counted as one.
  claim if entry is :answered(answer) { result.0 == answer } else { result.0 == "" }
  claim (result.1 == "answered") == (entry is :answered(_))
  claim (result.1 == "skipped") == (entry is :skipped)
  claim (result.1 == "stopped") == (entry is :stopped)
  claim (result.1 == "not_asked") == (entry is :not_asked | :stranded(_))

  match entry {
    :answered(answer) => (answer, "answered")
    :skipped => ("", "skipped")
    :stopped => ("", "stopped")
    :not_asked | :stranded(_) => ("", "not_asked")
  }
}

fn list_stranded(
  edit stranded: List<Stranded>,
  survey: Questionnaire,
  row: Size,
  respondent: Text,
  cells: [Text],
  entries: [Entry],
) {
  proved require cells.size == survey.questions.size, entries.size == cells.size
  proved require every at, entry in entries {
    is_true_to(entry, survey.questions[at], cells[at], is_asked(survey, cells, at))
  }

  claim unnumbered(stranded)
    == unnumbered(old stranded) + stranded_in(survey, respondent, cells, cells.size)

  for at, entry in entries {
    invariant unnumbered(stranded)
      == unnumbered(old stranded) + stranded_in(survey, respondent, cells, at)

    if entry is :stranded(answer) {
      stranded.push(Stranded { row, respondent, question: survey.questions[at].id, answer })
    }
  }
}

fn convert_rows(survey: Questionnaire, source: Str) -> Converted {
  claim if succeeds { is_sheet(source, result.old_header, result.old_rows) }
  claim if succeeds {
    unnumbered(result.stranded) == all_stranded(survey, result.old_header, result.old_rows)
  }

  var reader = csv.named_reader(source, ',')
  columns = find_columns(survey, reader.names)
  var converted = Converted { other_columns: columns.others.map(column => reader.names[column]) }
  var writer = csv.Writer.for_programs(',', line_ending: :lf), problems = List<Text>()
  writer.write_row(new_header(survey, converted.other_columns))

  spec header = reader.names
  spec whole = csv.table_of(csv.without_bom(source, true), ',')
  spec var rows: List<List<Text>> = []
  proof csv.table_splits_at_first_record(header, csv.without_bom(source, true), ',')
  while reader.next() {
    invariant reader.names == header and reader.separator_byte() == ',' and not reader.is_exact()
    invariant rows.size < whole.size
    invariant whole[1 + rows.size..] == csv.table_of(reader.remaining(), ',')
    invariant csv.has_same_cells([header] + rows, whole[..1 + rows.size])
    invariant if problems.is_empty() {
      unnumbered(converted.stranded) == all_stranded(survey, header, rows)
    }

    spec earlier_rows = rows
    spec rows = rows + [reader.row]
    prove rows[..rows.size - 1] == earlier_rows
    prove all_stranded(survey, header, rows)
      == all_stranded(survey, header, earlier_rows) + stranded_in(
        survey,
        reader.row[0],
        cells_in(survey, header, reader.row),
        survey.questions.size,
      )

    // That's how a spreadsheet saves an empty row.
    if reader.row.all(cell => cell.is_blank()) {
      proof blanks_are_not_stranded(
        survey,
        reader.row[0],
        cells_in(survey, header, reader.row),
        survey.questions.size,
      )
      continue
    }

    row = reader.row_number
    cells = columns.questions.map(column => reader.row[column])
    prove cells == cells_in(survey, header, reader.row)
    entries = response.classify(survey, cells) catch unknown {
      answer = json.quote(cells[unknown.question])
      id = json.quote(survey.questions[unknown.question].id)
      problems.push("row {row}: {answer} isn't a choice of the question {id}")
      continue
    }

    list_stranded(edit converted.stranded, survey, row, reader.row[0], cells, entries)
    for column in columns.others { writer.write_cell(reader.row[column]) }
    for entry in entries {
      (value, status) = new_cells(entry)
      writer.write_cell(value)
      writer.write_cell(status)
    }

    writer.end_row()
    converted.respondent_count += 1
  }

  if not problems.is_empty() { fail InvalidResponses { messages: problems } }
  converted.sheet = writer.take_text()
  converted.old_header = proof_only(header)
  converted.old_rows = proof_only(rows)
  converted
}

pub fn convert(survey: Questionnaire, source: Str) -> Converted {
  claim if succeeds { is_sheet(source, result.old_header, result.old_rows) }

  // Every stranded answer in the file is listed, in order, and nothing else is.
  claim if succeeds {
    unnumbered(result.stranded) == all_stranded(survey, result.old_header, result.old_rows)
  }

  convert_rows(survey, source) catch csv.ParseError(e) { fail invalid("{e}") }
}
