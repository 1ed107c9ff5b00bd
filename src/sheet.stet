// Converts the old tool's sheet of responses into the new one's.
import csv
import json
import ./missing { Code, Tally }
import ./questionnaire { Question, Questionnaire, have_own_columns, status_heading }
import ./response { Entry, is_allowed, is_asked, is_blank, is_true_to }

part sheet_columns, sheet_proof, sheet_reading, sheet_refusals, sheet_spec, sheet_writing

// `row` is the number that a spreadsheet shows for the respondent.
pub data Stranded { row: Size, respondent: Text, question: Text, answer: Text }

pub data Converted {
  sheet: Text = "",
  respondent_count: Int = 0,
  other_columns: List<Text> = [],
  stranded: List<Stranded> = [],
  tally: Tally? = none,  // what became of the missing code, if there is one

  // The cells that were read and written, for the claims to speak of.
  old_header: ProofOnly<List<Text>> = proof_only([]),
  old_rows: ProofOnly<List<List<Text>>> = proof_only([]),
  new_header: ProofOnly<List<Text>> = proof_only([]),
  new_rows: ProofOnly<List<List<Text>>> = proof_only([]),
}

pub data InvalidResponses { messages: List<Text> }

fn invalid(message: Str) -> InvalidResponses { InvalidResponses { messages: [message] } }

pub fn convert(survey: Questionnaire, source: Str, code: Code? = none) -> Converted {
  proved require have_own_columns(survey.questions)

  // The old cells are all that the source has, and the new sheet reads back as the new cells.
  claim if succeeds { is_sheet(source, result.old_header, result.old_rows) }
  claim if succeeds {
    csv.is_written_table(result.sheet, [result.new_header] + result.new_rows, ',', false)
  }

  claim if succeeds {
    is_new_header(survey.questions, other_names(survey, result.old_header), result.new_header)
  }

  // No question's answers are read as blank for want of a column, or lost in a second one.
  claim if succeeds { has_one_column_each(survey, result.old_header) }

  // No row is short of a cell, or has one that would be lost.
  claim if succeeds {
    every row in result.old_rows { row.size == result.old_header.size }
  }

  // The header is never counted as a response.
  claim if succeeds {
    every row in filled_rows(result.old_rows) { not is_header_again(result.old_header, row) }
  }

  // Each row that isn't blank is carried across, with just the answers that are on its path.
  claim if succeeds {
    are_new_rows(survey, code, result.old_header, filled_rows(result.old_rows), result.new_rows)
  }

  // Every stranded answer in the file is listed, in order, and nothing else is.
  claim if succeeds {
    unnumbered(result.stranded) == all_stranded(survey, code, result.old_header, result.old_rows)
  }

  // Each cell that's read as blank because of the code is counted, on the path or off it. So is
  // each cell where the code is kept as an answer, under its own question.
  claim if succeeds {
    is_tally_of(survey, code, result.old_header, result.old_rows, result.tally)
  }

  {
    var old_sheet = OldSheet(source), refused = List<RefusedRow>()
    var conversion = Conversion(survey, old_sheet.header, code)
    while old_sheet.next_response(edit refused) {
      invariant conversion.is_set_up(survey) and conversion.code() == code
      invariant conversion.converted.old_header == old_sheet.header
      invariant every row in conversion.responses { not is_header_again(old_sheet.header, row) }

      // A refused row leaves a gap, but then the conversion fails.
      invariant if refused.is_empty() {
        conversion.responses == filled_rows(old_sheet.rows) and conversion.is_right(survey)
      }

      conversion.add_response(survey, old_sheet.reader) catch row { refused.push(row) }
    }

    if not refused.is_empty() { fail refusal_of(refused) }
    proof blank_rows_add_nothing(survey, code, old_sheet.header, old_sheet.rows)
    conversion.finish(old_sheet.rows)
  } catch csv.ParseError(fault) {
    fail explain_damage(source, fault)
  }
}

// What has been made of the responses so far.
type Conversion {
  columns: Columns,
  writer: csv.Writer,
  converted: Converted,  // all but its `sheet` and `old_rows`, which `finish` adds
  cells: List<Text>,     // a row's cell for each question, kept so that its memory is used again
  responses: ProofOnly<List<List<Text>>> = proof_only([]),
}

// Finds the questions' columns, and writes the new header.
fn Conversion.new(survey: Questionnaire, header: [Text], code: Code?) -> Conversion {
  proved require have_own_columns(survey.questions)
  claim if succeeds { header.size > 0 and result.converted.old_header == header }
  claim if succeeds { result.code() == code and result.responses == [] }
  claim if succeeds { result.is_set_up(survey) and result.is_right(survey) }

  columns = find_columns(survey, header)
  other_columns = columns.others.map(column => header[column])
  headings = new_header(survey, other_columns)
  var writer = csv.Writer.for_programs(',', line_ending: :lf)
  writer.write_row(headings)
  proof one_more_row(writer, "", [], headings)

  converted = Converted {
    other_columns,
    tally: code.map(text => Tally(survey.questions, text)),
    old_header: proof_only(header),
    new_header: proof_only(headings),
  }

  Conversion { columns, writer, converted, cells: List.filled(survey.questions.size, Text("")) }
}

// Converts the row that the reader is at, or fails if an answer on its path isn't allowed. This,
// `next_response` and `write_response` are inline, since calling them slows a narrow sheet by 5%.
inline fn Conversion.add_response(edit self, survey: Questionnaire, reader: csv.Reader) {
  proved require @is_set_up(survey), reader.row.size == @converted.old_header.size
  claim @is_set_up(survey) and @converted.old_header == old @converted.old_header
  claim @code() == (old self).code()
  claim @responses == if succeeds { old @responses + [reader.row] } else { old @responses }
  claim if succeeds and (old self).is_right(survey) { @is_right(survey) }

  row = reader.row
  edit cells = @cells
  @columns.copy_answers(row, edit cells)
  prove cells == written_in(survey, @converted.old_header, row)
  if edit @converted.tally is some(tally) { tally.clear_codes(survey.questions, edit cells) }
  prove cells == cells_in(survey, @code(), @converted.old_header, row)
  entries = response.classify(survey, cells) catch e {
    fail wrong_answer(reader, survey.questions[e.question], cells[e.question])
  }

  list_stranded(edit @converted.stranded, survey, reader.row_number, row[0], cells, entries)
  write_response(edit @writer, row, @columns.others, entries)
  @converted.respondent_count += 1

  // The rest records the row for the claims, and is never run.
  spec new_row = response_cells(row, @columns.others, entries)
  prove is_new_row(survey, @code(), @converted.old_header, row, new_row)
  @responses = proof_only(@responses + [row])
  @converted.new_rows = proof_only(@converted.new_rows + [new_row])
  prove @responses[..@responses.size - 1] == old @responses
  spec written = [@converted.new_header] + old @converted.new_rows
  proof one_more_row(@writer, (old @writer).pending_text(), written, new_row)
}

fn Conversion.finish(take self, old_rows: ProofOnly<List<List<Text>>>) -> Converted {
  Converted { ..take @converted, sheet: @writer.take_text(), old_rows }
}

fn list_stranded(
  edit stranded: List<Stranded>,
  survey: Questionnaire,
  row: Size,
  respondent: Text,
  cells: [Text],
  entries: [Entry],
) {
  proved require cells.size == survey.questions.size, entries.size == cells.size
  proved require every at, entry in entries {
    is_true_to(entry, survey.questions[at], cells[at], is_asked(survey, cells, at))
  }

  claim unnumbered(stranded)
    == unnumbered(old stranded) + stranded_in(survey, respondent, cells, cells.size)

  for at, entry in entries {
    if entry is :stranded(answer) {
      stranded.push(Stranded { row, respondent, question: survey.questions[at].id, answer })
    }
  }
}
