// Converts the old tool's sheet of responses into the new one's.
import csv
import json
import ./missing { Code, Tally }
import ./questionnaire { Question, Questionnaire, have_own_columns, status_heading }
import ./response { Entry, is_allowed, is_asked, is_blank, is_true_to }

part sheet_columns, sheet_proof, sheet_reading, sheet_refusals, sheet_spec, sheet_writing

// `row` is the number that a spreadsheet shows for the respondent.
pub data Stranded { row: Size, respondent: Text, question: Text, answer: Text }

pub data Converted {
  sheet: Text = "",
  respondent_count: Int = 0,
  other_columns: List<Text> = [],
  stranded: List<Stranded> = [],
  tally: Tally? = none,  // what became of the missing code, if there is one

  // The cells that were read and written, for the claims to speak of.
  old_header: ProofOnly<List<Text>> = proof_only([]),
  old_rows: ProofOnly<List<List<Text>>> = proof_only([]),
  new_header: ProofOnly<List<Text>> = proof_only([]),
  new_rows: ProofOnly<List<List<Text>>> = proof_only([]),
}

pub data InvalidResponses { messages: List<Text> }

fn invalid(message: Str) -> InvalidResponses { InvalidResponses { messages: [message] } }

fn list_stranded(
  edit stranded: List<Stranded>,
  survey: Questionnaire,
  row: Size,
  respondent: Text,
  cells: [Text],
  entries: [Entry],
) {
  proved require cells.size == survey.questions.size, entries.size == cells.size
  proved require every at, entry in entries {
    is_true_to(entry, survey.questions[at], cells[at], is_asked(survey, cells, at))
  }

  claim unnumbered(stranded)
    == unnumbered(old stranded) + stranded_in(survey, respondent, cells, cells.size)

  for at, entry in entries {
    if entry is :stranded(answer) {
      stranded.push(Stranded { row, respondent, question: survey.questions[at].id, answer })
    }
  }
}

fn convert_rows(survey: Questionnaire, source: Str, code: Code?) -> Converted {
  proved require have_own_columns(survey.questions)
  claim if succeeds { is_sheet(source, result.old_header, result.old_rows) }
  claim if succeeds { has_one_column_each(survey, result.old_header) }
  claim if succeeds {
    every row in result.old_rows { row.size == result.old_header.size }
  }

  claim if succeeds {
    every row in filled_rows(result.old_rows) { not is_header_again(result.old_header, row) }
  }

  claim if succeeds {
    csv.is_written_table(result.sheet, [result.new_header] + result.new_rows, ',', false)
  }

  claim if succeeds {
    is_new_header(survey.questions, other_names(survey, result.old_header), result.new_header)
  }

  claim if succeeds {
    are_new_rows(survey, code, result.old_header, filled_rows(result.old_rows), result.new_rows)
  }

  claim if succeeds {
    unnumbered(result.stranded) == all_stranded(survey, code, result.old_header, result.old_rows)
  }

  claim if succeeds {
    is_tally_of(survey, code, result.old_header, result.old_rows, result.tally)
  }

  var old_sheet = OldSheet(source)
  header = copy old_sheet.header
  columns = find_columns(survey, header)
  var converted = Converted {
    other_columns: columns.others.map(column => header[column]),
    tally: code.map(text => Tally(survey.questions, text)),
  }

  var writer = csv.Writer.for_programs(',', line_ending: :lf), refused = List<RefusedRow>()
  top = new_header(survey, converted.other_columns)
  writer.write_row(top)
  proof one_more_row(writer, "", [], top)

  spec var rows: List<List<Text>> = []
  spec var new_rows: List<List<Text>> = []
  while old_sheet.next_response(edit refused) {
    invariant old_sheet.is_in_step() and old_sheet.source == source and old_sheet.header == header
    invariant has_written(writer, [top] + new_rows)
    invariant every row in rows { not is_header_again(header, row) }
    invariant is_tally_of(survey, code, header, rows, converted.tally)

    // A refused row leaves a gap, but then the conversion fails.
    invariant if refused.is_empty() {
      rows == filled_rows(old_sheet.rows)
        and are_new_rows(survey, code, header, rows, new_rows)
        and unnumbered(converted.stranded) == all_stranded(survey, code, header, rows)
    }

    reader = old_sheet.reader
    spec earlier_rows = rows
    spec rows = rows + [reader.row]
    prove rows[..rows.size - 1] == earlier_rows

    var cells = columns.questions.map(column => reader.row[column])
    prove cells == written_in(survey, header, reader.row)
    if edit converted.tally is some(tally) { tally.clear_codes(survey.questions, edit cells) }
    prove cells == cells_in(survey, code, header, reader.row)
    entries = response.classify(survey, cells) catch e {
      refused.push(wrong_answer(reader, survey.questions[e.question], cells[e.question]))
      continue
    }

    list_stranded(edit converted.stranded, survey, reader.row_number, reader.row[0], cells, entries)
    write_response(edit writer, reader.row, columns.others, entries)
    spec new_row = response_cells(reader.row, columns.others, entries)
    prove is_new_row(survey, code, header, reader.row, new_row)
    spec new_rows = new_rows + [new_row]
    converted.respondent_count += 1
  }

  if not refused.is_empty() { fail refusal_of(refused) }
  proof blank_rows_add_nothing(survey, code, header, old_sheet.rows)
  converted.sheet = writer.take_text()
  converted.old_header = proof_only(header)
  converted.old_rows = proof_only(old_sheet.rows)
  converted.new_header = proof_only(top)
  converted.new_rows = proof_only(new_rows)
  converted
}

pub fn convert(survey: Questionnaire, source: Str, code: Code? = none) -> Converted {
  proved require have_own_columns(survey.questions)

  // The old cells are all that the source has, and the new sheet reads back as the new cells.
  claim if succeeds { is_sheet(source, result.old_header, result.old_rows) }
  claim if succeeds {
    csv.is_written_table(result.sheet, [result.new_header] + result.new_rows, ',', false)
  }

  claim if succeeds {
    is_new_header(survey.questions, other_names(survey, result.old_header), result.new_header)
  }

  // No question's answers are read as blank for want of a column, or lost in a second one.
  claim if succeeds { has_one_column_each(survey, result.old_header) }

  // No row is short of a cell, or has one that would be lost.
  claim if succeeds {
    every row in result.old_rows { row.size == result.old_header.size }
  }

  // The header is never counted as a response.
  claim if succeeds {
    every row in filled_rows(result.old_rows) { not is_header_again(result.old_header, row) }
  }

  // Each row that isn't blank is carried across, with just the answers that are on its path.
  claim if succeeds {
    are_new_rows(survey, code, result.old_header, filled_rows(result.old_rows), result.new_rows)
  }

  // Every stranded answer in the file is listed, in order, and nothing else is.
  claim if succeeds {
    unnumbered(result.stranded) == all_stranded(survey, code, result.old_header, result.old_rows)
  }

  // Each cell that's read as blank because of the code is counted, on the path or off it. So is
  // each cell where the code is kept as an answer, under its own question.
  claim if succeeds {
    is_tally_of(survey, code, result.old_header, result.old_rows, result.tally)
  }

  convert_rows(survey, source, code) catch csv.ParseError(e) { fail explain_damage(source, e) }
}
