// Converts the old tool's sheet of responses into the new one's.
import csv
import json
import ./missing { Code }
import ./questionnaire { Question, Questionnaire, have_own_columns, status_heading }
import ./response { Entry, is_allowed, is_asked, is_blank, is_true_to }

part sheet_proof, sheet_spec

// `row` is the number that a spreadsheet shows for the respondent.
pub data Stranded { row: Size, respondent: Text, question: Text, answer: Text }

pub data Converted {
  sheet: Text = "",
  respondent_count: Int = 0,
  other_columns: List<Text> = [],
  stranded: List<Stranded> = [],
  missing_count: Int = 0,       // how many cells were read as blank because of the code
  kept_counts: List<Int> = [],  // for each question, how many cells kept the code as an answer

  // The cells that were read and written, for the claims to speak of.
  old_header: ProofOnly<List<Text>> = proof_only([]),
  old_rows: ProofOnly<List<List<Text>>> = proof_only([]),
  new_header: ProofOnly<List<Text>> = proof_only([]),
  new_rows: ProofOnly<List<List<Text>>> = proof_only([]),
}

pub data InvalidResponses { messages: List<Text> }

fn invalid(message: Str) -> InvalidResponses { InvalidResponses { messages: [message] } }

// That's how a spreadsheet saves an empty row. One with the code in it isn't empty.
fn is_empty_row(row: [Text]) -> Bool {
  claim result == every cell in row { is_blank(cell) }

  row.all(cell => cell.is_blank())
}

// Returns the first row that isn't blank, or no cells if there isn't one. This and `next_row` stand
// in for `csv.named_reader`, which takes the very first row, and refuses a repeated heading.
fn read_header(edit reader: csv.Reader) -> List<Text> {
  proved require reads_commas(reader)
  claim reads_commas(reader)
  claim if succeeds and result.size > 0 {
    has_header(unread_rows(old reader), result, unread_rows(reader).size)
      and unread_rows(reader)
        == unread_rows(old reader)[unread_rows(old reader).size - unread_rows(reader).size..]
  }

  spec whole = unread_rows(reader)
  spec var top = 0
  while reader.next() {
    invariant 0 <= top <= whole.size and whole[top..] == unread_rows(reader)
    invariant every row in whole[..top] {
      every cell in row { is_blank(cell) }
    }

    spec top += 1
    if is_empty_row(reader.row) { continue }
    reader.max_cells = reader.row.size
    return reader.row
  }

  []
}

// Reads a row that has a cell for each heading, or returns false at the end.
fn next_row(edit reader: csv.Reader, header: [Text]) -> Bool {
  proved require reads_commas(reader)
  claim reads_commas(reader)
  claim if succeeds and result {
    reader.row.size == header.size
      and unread_rows(old reader).size > 0
      and csv.has_same_cells([reader.row], unread_rows(old reader)[..1])
      and unread_rows(reader) == unread_rows(old reader)[1..]
  }

  claim if succeeds and not result { unread_rows(old reader).size == 0 }

  has_row = reader.next() catch csv.ParseError { line, kind: :too_many_cells } {
    fail csv.ParseError { line, kind: :wrong_cell_count }
  }

  if has_row and reader.row.size != header.size {
    fail csv.ParseError { line: reader.line, kind: :wrong_cell_count }
  }

  has_row
}

// Which of the old sheet's columns has each question, and which have something else.
data Columns { questions: List<Size>, others: List<Size> }

fn find_columns(survey: Questionnaire, names: [Text]) -> Columns {
  claim if succeeds {
    result.questions.size == survey.questions.size and every at, column in result.questions {
      column < names.size and names[column] == survey.questions[at].id
    }
  }

  claim if succeeds { has_one_column_each(survey, names) }
  claim if succeeds {
    result.others.size > 0
      and result.others.map(column => Int(column)) == non_questions(survey, names)
  }

  ids = Set.of(survey.questions.map(question => question.id))
  first = names.first() else fail invalid("there's no header row")
  var by_id = Map<Text, Size>(), others = List<Size>(), repeated = Set<Text>()
  prove every name in names { ids.has(name) == is_question(survey, name) }
  for column, name in names {
    invariant others.map(each => Int(each))
      == range_list(0, column).filter(each => not is_question(survey, names[each]))
    invariant column == 0 or ids.has(first) or others.size > 0
    invariant every id, at in by_id { at < names.size and names[at] == id }
    invariant if repeated.is_empty() {
      every question in survey.questions {
        names[..column].count(each => each == question.id) == Int(by_id.has(question.id))
      }
    }

    if by_id.has(name) { repeated.add(name) }
    if ids.has(name) { by_id[name] = column } else { others.push(column) }
  }

  if not repeated.is_empty() {
    fail InvalidResponses {
      messages: repeated.map(
        id => "there's more than one column for the question {json.quote(id)}"
      ),
    }
  }

  if ids.has(first) {
    fail invalid(
      "the first column has to name the respondent, but is the question {json.quote(first)}"
    )
  }

  // Reading a missing column as blank would turn every answer in a misspelled one into a skip.
  absent = ids.filter_map(id => if by_id.has(id) {
    none
  } else {
    "there's no column for the question {json.quote(id)}"
  })

  if not absent.is_empty() { fail InvalidResponses { messages: absent } }

  Columns { questions: survey.questions.map(question => by_id[question.id]), others }
}

// A status has a column of its own, since a marker in the answer's column could also be an answer.
fn new_header(survey: Questionnaire, other_columns: [Text]) -> List<Text> {
  proved require have_own_columns(survey.questions)
  claim if succeeds { is_new_header(survey.questions, other_columns, result) }

  // No other column can be taken for a question's status.
  claim if succeeds {
    every question in survey.questions {
      result.count(name => name == question.id + ".status") == 1
    }
  }

  // The sheet is blamed just when one of its own columns is in the way.
  claim fails == any question in survey.questions { other_columns.has(question.id + ".status") }

  var header = copy other_columns
  taken = Set.of(other_columns)
  for question in survey.questions {
    status = status_heading(question.id)
    if taken.has(status) {
      fail invalid("the column {json.quote(status)} has the name that a question's status needs")
    }

    header.extend([question.id, status])
  }

  header
}

// Returns what the new sheet has for an entry: the answer and its status.
fn new_cells(entry: Entry) -> (Str, Str) {
  // Only an answer on the path is written, or counted as one.
  claim if entry is :answered(answer) { result.0 == answer } else { result.0 == "" }
  claim (result.1 == "answered") == (entry is :answered(_))
  claim (result.1 == "skipped") == (entry is :skipped)
  claim (result.1 == "stopped") == (entry is :stopped)
  claim (result.1 == "not_asked") == (entry is :not_asked | :stranded(_))

  match entry {
    :answered(answer) => (answer, "answered")
    :skipped => ("", "skipped")
    :stopped => ("", "stopped")
    :not_asked | :stranded(_) => ("", "not_asked")
  }
}

fn write_response(edit writer: csv.Writer, row: [Text], others: [Size], entries: [Entry]) {
  proved require is_plain(writer), writer.is_between_rows(), others.size > 0
  claim is_plain(writer) and writer.is_between_rows()
  claim csv.appends_row(
    writer.pending_text(),
    (old writer).pending_text(),
    response_cells(row, others, entries),
    writer,
  )

  spec start = writer.pending_text()
  spec cells = response_cells(row, others, entries)
  for at, column in others {
    // The unfinished line reads back as the cells so far.
    invariant is_plain(writer) and writer.has_started_row(start, cells, at)

    spec before = writer
    writer.write_cell(row[column])
    proof csv.started_row_grows(writer, before, start, cells, at)
  }

  for at, entry in entries {
    (value, status) = new_cells(entry)
    spec before_value = writer
    writer.write_cell(value)
    proof csv.started_row_grows(writer, before_value, start, cells, others.size + 2 * at)
    spec before_status = writer
    writer.write_cell(status)
    proof csv.started_row_grows(writer, before_status, start, cells, others.size + 2 * at + 1)
  }

  proof csv.started_row_ends(writer, start, cells)
  writer.end_row()
}

fn list_stranded(
  edit stranded: List<Stranded>,
  survey: Questionnaire,
  row: Size,
  respondent: Text,
  cells: [Text],
  entries: [Entry],
) {
  proved require cells.size == survey.questions.size, entries.size == cells.size
  proved require every at, entry in entries {
    is_true_to(entry, survey.questions[at], cells[at], is_asked(survey, cells, at))
  }

  claim unnumbered(stranded)
    == unnumbered(old stranded) + stranded_in(survey, respondent, cells, cells.size)

  for at, entry in entries {
    if entry is :stranded(answer) {
      stranded.push(Stranded { row, respondent, question: survey.questions[at].id, answer })
    }
  }
}

// Says why an answer isn't allowed.
fn refusal(question: Question, answer: Str) -> Text {
  allowed: Text = match question.kind {
    :free_text | :pick_one => "a choice of"
    :number(scale) => "a whole number from {scale.whole.min} to {scale.whole.max} for"
    :tick_all(_) => "one or more different choices, joined by \";\", of"
  }

  "{json.quote(answer)} isn't {allowed} the question {json.quote(question.id)}"
}

// Joining two exports leaves such a row, often with the second one's byte-order mark.
fn repeats_header(header: [Text], row: [Text]) -> Bool {
  claim result == is_header_again(header, row)

  row.size == header.size and every at, cell in row {
    cell == header[at] or (at == 0 and (is_marked(cell, header[0]) or is_marked(header[0], cell)))
  }
}

fn is_marked(cell: Str, plain: Str) -> Bool { cell.strip_prefix("\u{feff}") == plain }

fn repeat_message(row: Size) -> Text { "row {row} repeats the header" }

// Names each repeated header in a sheet that isn't valid CSV, as far as it can be read, and then
// the fault. Such a row may be the fault itself, since a byte-order mark can't come before a quote.
fn explain_damage(source: Str, first_fault: csv.ParseError) -> InvalidResponses {
  unmarked = source.replace("\n\u{feff}\"", "\n\"")
  var messages = List<Text>(), fault: csv.ParseError? = first_fault
  {
    var reader = csv.reader(unmarked, ',')
    header = read_header(edit reader)
    while next_row(edit reader, header) {
      if not repeats_header(header, reader.row) { continue }
      messages.push(repeat_message(reader.row_number))
      if reader.line == first_fault.line { fault = none }
    }
  } catch e {
    fault = fault else e
  }

  if fault is some(e) { messages.push("{e}") }
  InvalidResponses { messages }
}

fn convert_rows(survey: Questionnaire, source: Str, code: Code?) -> Converted {
  proved require have_own_columns(survey.questions)
  claim if succeeds { is_sheet(source, result.old_header, result.old_rows) }
  claim if succeeds { has_one_column_each(survey, result.old_header) }
  claim if succeeds {
    every row in result.old_rows { row.size == result.old_header.size }
  }

  claim if succeeds {
    every row in filled_rows(result.old_rows) { not is_header_again(result.old_header, row) }
  }

  claim if succeeds {
    csv.is_written_table(result.sheet, [result.new_header] + result.new_rows, ',', false)
  }

  claim if succeeds {
    is_new_header(survey.questions, other_names(survey, result.old_header), result.new_header)
  }

  claim if succeeds {
    are_new_rows(survey, code, result.old_header, filled_rows(result.old_rows), result.new_rows)
  }

  claim if succeeds {
    unnumbered(result.stranded) == all_stranded(survey, code, result.old_header, result.old_rows)
  }

  claim if succeeds {
    result.missing_count == all_missing(survey, code, result.old_header, result.old_rows)
  }

  claim if succeeds {
    are_kept_counts(survey, code, result.old_header, result.old_rows, result.kept_counts)
  }

  var reader = csv.reader(source, ',')
  header = read_header(edit reader)
  columns = find_columns(survey, header)
  var converted = Converted {
    other_columns: columns.others.map(column => header[column]),
    kept_counts: List.filled(survey.questions.size, 0),
  }

  var writer = csv.Writer.for_programs(',', line_ending: :lf), problems = List<Text>()
  top = new_header(survey, converted.other_columns)
  writer.write_row(top)
  proof one_more_row(writer, "", [], top)

  spec whole = csv.table_of(csv.without_bom(source, true), ',')
  spec above = whole.size - 1 - unread_rows(reader).size
  spec var rows: List<List<Text>> = []
  spec var new_rows: List<List<Text>> = []
  while next_row(edit reader, header) {
    invariant reads_commas(reader)
    invariant above + 1 + rows.size <= whole.size
      and whole[above + 1 + rows.size..] == unread_rows(reader)
    invariant csv.has_same_cells([header] + rows, whole[above..above + 1 + rows.size])
    invariant every row in rows { row.size == header.size }
    invariant has_written(writer, [top] + new_rows)
    invariant if problems.is_empty() {
      are_new_rows(survey, code, header, filled_rows(rows), new_rows)
    }

    invariant if problems.is_empty() {
      every row in filled_rows(rows) { not is_header_again(header, row) }
    }

    // The counts cover every row so far, even a refused one.
    invariant converted.missing_count == all_missing(survey, code, header, rows)
    invariant are_kept_counts(survey, code, header, rows, converted.kept_counts)

    // A refused row leaves a gap in the list, but then the conversion fails.
    invariant if problems.is_empty() {
      unnumbered(converted.stranded) == all_stranded(survey, code, header, rows)
    }

    spec earlier_rows = rows
    spec earlier_counts = converted.kept_counts
    spec rows = rows + [reader.row]
    prove rows[..rows.size - 1] == earlier_rows
    prove all_stranded(survey, code, header, rows)
      == all_stranded(survey, code, header, earlier_rows) + stranded_in(
        survey,
        reader.row[0],
        cells_in(survey, code, header, reader.row),
        survey.questions.size,
      )

    prove all_missing(survey, code, header, rows)
      == all_missing(survey, code, header, earlier_rows)
        + missing.count_in(survey.questions, code, written_in(survey, header, reader.row))

    if is_empty_row(reader.row) {
      proof blanks_have_no_code(survey, code, header, reader.row)
      proof kept_counts_grow(
        survey, code, header, earlier_rows, reader.row, earlier_counts, converted.kept_counts,
      )
      proof blanks_are_not_stranded(
        survey,
        reader.row[0],
        cells_in(survey, code, header, reader.row),
        survey.questions.size,
      )
      continue
    }

    row = reader.row_number
    var cells = columns.questions.map(column => reader.row[column])
    prove cells == written_in(survey, header, reader.row)
    converted.missing_count += missing.clear(
      survey.questions,
      code,
      edit cells,
      edit converted.kept_counts,
    )
    proof kept_counts_grow(
      survey, code, header, earlier_rows, reader.row, earlier_counts, converted.kept_counts,
    )
    prove cells == cells_in(survey, code, header, reader.row)
    if repeats_header(header, reader.row) {
      problems.push(repeat_message(row))
      continue
    }

    entries = response.classify(survey, cells) catch e {
      problems.push("row {row}: {refusal(survey.questions[e.question], cells[e.question])}")
      continue
    }

    list_stranded(edit converted.stranded, survey, row, reader.row[0], cells, entries)
    write_response(edit writer, reader.row, columns.others, entries)
    spec new_row = response_cells(reader.row, columns.others, entries)
    prove is_new_row(survey, code, header, reader.row, new_row)
    spec new_rows = new_rows + [new_row]
    converted.respondent_count += 1
  }

  if not problems.is_empty() { fail InvalidResponses { messages: problems } }
  converted.sheet = writer.take_text()
  converted.old_header = proof_only(header)
  converted.old_rows = proof_only(rows)
  converted.new_header = proof_only(top)
  converted.new_rows = proof_only(new_rows)
  converted
}

pub fn convert(survey: Questionnaire, source: Str, code: Code? = none) -> Converted {
  proved require have_own_columns(survey.questions)

  // The old cells are all that the source has, and the new sheet reads back as the new cells.
  claim if succeeds { is_sheet(source, result.old_header, result.old_rows) }
  claim if succeeds {
    csv.is_written_table(result.sheet, [result.new_header] + result.new_rows, ',', false)
  }

  claim if succeeds {
    is_new_header(survey.questions, other_names(survey, result.old_header), result.new_header)
  }

  // No question's answers are read as blank for want of a column, or lost in a second one.
  claim if succeeds { has_one_column_each(survey, result.old_header) }

  // No row is short of a cell, or has one that would be lost.
  claim if succeeds {
    every row in result.old_rows { row.size == result.old_header.size }
  }

  // The header is never counted as a response.
  claim if succeeds {
    every row in filled_rows(result.old_rows) { not is_header_again(result.old_header, row) }
  }

  // Each row that isn't blank is carried across, with just the answers that are on its path.
  claim if succeeds {
    are_new_rows(survey, code, result.old_header, filled_rows(result.old_rows), result.new_rows)
  }

  // Every stranded answer in the file is listed, in order, and nothing else is.
  claim if succeeds {
    unnumbered(result.stranded) == all_stranded(survey, code, result.old_header, result.old_rows)
  }

  // Each cell that's read as blank because of the code is counted, on the path or off it.
  claim if succeeds {
    result.missing_count == all_missing(survey, code, result.old_header, result.old_rows)
  }

  // So is each cell where the code is kept as an answer, under its own question.
  claim if succeeds {
    are_kept_counts(survey, code, result.old_header, result.old_rows, result.kept_counts)
  }

  convert_rows(survey, source, code) catch csv.ParseError(e) { fail explain_damage(source, e) }
}
