// Writes the new sheet's header and rows.
part of sheet

// A status has a column of its own, since a marker in the answer's column could also be an answer.
fn new_header(survey: Questionnaire, other_columns: [Text]) -> List<Text> {
  proved require have_own_columns(survey.questions)
  claim if succeeds { is_new_header(survey.questions, other_columns, result) }

  // No other column can be taken for a question's status.
  claim if succeeds {
    every question in survey.questions {
      result.count(name => name == question.id + ".status") == 1
    }
  }

  // The sheet is blamed just when one of its own columns is in the way.
  claim fails == any question in survey.questions { other_columns.has(question.id + ".status") }

  var header = copy other_columns
  taken = Set.of(other_columns)
  for question in survey.questions {
    status = status_heading(question.id)
    if taken.has(status) {
      fail invalid("the column {json.quote(status)} has the name that a question's status needs")
    }

    header.extend([question.id, status])
  }

  header
}

// Returns what the new sheet has for an entry: the answer and its status.
fn new_cells(entry: Entry) -> (Str, Str) {
  // Only an answer on the path is written, or counted as one.
  claim if entry is :answered(answer) { result.0 == answer } else { result.0 == "" }
  claim (result.1 == "answered") == (entry is :answered(_))
  claim (result.1 == "skipped") == (entry is :skipped)
  claim (result.1 == "stopped") == (entry is :stopped)
  claim (result.1 == "not_asked") == (entry is :not_asked | :stranded(_))

  match entry {
    :answered(answer) => (answer, "answered")
    :skipped => ("", "skipped")
    :stopped => ("", "stopped")
    :not_asked | :stranded(_) => ("", "not_asked")
  }
}

inline fn write_response(edit writer: csv.Writer, row: [Text], others: [Size], entries: [Entry]) {
  proved require is_plain(writer), writer.is_between_rows(), others.size > 0
  claim is_plain(writer) and writer.is_between_rows()
  claim csv.appends_row(
    writer.pending_text(),
    (old writer).pending_text(),
    response_cells(row, others, entries),
    writer,
  )

  spec start = writer.pending_text()
  spec cells = response_cells(row, others, entries)
  for at, column in others {
    // The unfinished line reads back as the cells so far.
    invariant is_plain(writer) and writer.has_started_row(start, cells, at)

    spec before = writer
    writer.write_cell(row[column])
    proof csv.started_row_grows(writer, before, start, cells, at)
  }

  for at, entry in entries {
    (value, status) = new_cells(entry)
    spec before_value = writer
    writer.write_cell(value)
    proof csv.started_row_grows(writer, before_value, start, cells, others.size + 2 * at)
    spec before_status = writer
    writer.write_cell(status)
    proof csv.started_row_grows(writer, before_status, start, cells, others.size + 2 * at + 1)
  }

  proof csv.started_row_ends(writer, start, cells)
  writer.end_row()
}
