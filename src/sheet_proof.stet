// Terms and lemmas for the proof of `convert`.
part of sheet

spec fn reads_commas(reader: csv.Reader) -> Bool {
  reader.separator_byte() == ',' and not reader.is_exact()
}

spec fn unread_rows(reader: csv.Reader) -> List<List<List<u8>>> {
  csv.table_of(reader.remaining(), ',')
}

// Whether this is the first row of `whole` that isn't blank, and has `below` rows after it.
spec fn has_header(whole: [List<List<u8>>], header: List<Text>, below: Int) -> Bool {
  top = whole.size - 1 - below
  0 <= top < whole.size
    and (every row in whole[..top] {
      every cell in row { is_blank(cell) }
    })
    and (any cell in header { not is_blank(cell) })
    and csv.has_same_cells([header], whole[top..top + 1])
}

// Whether the writer is one for programs, and holds just these rows.
spec fn has_written(writer: csv.Writer, rows: [List<Text>]) -> Bool {
  is_plain(writer)
    and writer.is_between_rows()
    and csv.is_written_table(writer.pending_text(), rows, ',', false)
}

spec fn is_plain(writer: csv.Writer) -> Bool {
  writer.separator_byte() == ',' and not writer.escapes_formulas()
}

// The cells that `write_response` writes.
spec fn response_cells(row: [Text], others: [Size], entries: [Entry]) -> List<Text> {
  claim result.size == others.size + 2 * entries.size
  claim every at, column in others { result[at] == cell_at(row, column) }
  claim every at, entry in entries {
    result[others.size + 2 * at] == new_cells(entry).0
      and result[others.size + 2 * at + 1] == new_cells(entry).1
  }

  others.map(column => cell_at(row, column))
    + range_list(0, 2 * entries.size).map(at => half_of(entries[at / 2], at % 2))
}

spec fn half_of(entry: Entry, half: Int) -> Text {
  if half == 0 { new_cells(entry).0 } else { new_cells(entry).1 }
}

proof fn one_more_row(writer: csv.Writer, before: [u8], rows: [List<Text>], row: List<Text>) {
  require is_plain(writer), writer.is_between_rows(), csv.is_written_table(before, rows, ',', false)
  require csv.appends_row(writer.pending_text(), before, row, writer)
  claim has_written(writer, rows + [row])

  csv.written_table_grows(writer.pending_text(), before, rows + [row], rows.size, writer)
}

proof fn blanks_are_not_stranded(
  survey: Questionnaire,
  respondent: Text,
  cells: [Text],
  count: Int,
) {
  require 0 <= count <= cells.size, cells.size == survey.questions.size
  require every cell in cells { is_blank(cell) }
  claim stranded_in(survey, respondent, cells, count).size == 0
}

// The code isn't blank, so a blank row doesn't have it.
proof fn blanks_have_no_code(survey: Questionnaire, code: Code?, header: [Text], row: [Text]) {
  require every cell in row { is_blank(cell) }
  claim every cell in cells_in(survey, code, header, row) { is_blank(cell) }
  claim missing.count_in(survey.questions, code, written_in(survey, header, row)) == 0
  claim every at, cell in written_in(survey, header, row) {
    not missing.is_kept(survey.questions[at], code, cell)
  }

  prove every at, cell in written_in(survey, header, row) {
    not missing.is_missing(survey.questions[at], code, cell)
  }
}
