// Terms and lemmas for the proof of `convert`.
part of sheet

spec fn reads_commas(reader: csv.Reader) -> Bool {
  reader.separator_byte() == ',' and not reader.is_exact()
}

spec fn unread_rows(reader: csv.Reader) -> List<List<List<u8>>> {
  csv.table_of(reader.remaining(), ',')
}

// Whether this is the first row of `whole` that isn't blank, and has `below` rows after it.
spec fn has_header(whole: [List<List<u8>>], header: List<Text>, below: Int) -> Bool {
  above = whole.size - 1 - below
  0 <= above < whole.size
    and (every row in whole[..above] {
      every cell in row { is_blank(cell) }
    })
    and (any cell in header { not is_blank(cell) })
    and csv.has_same_cells([header], whole[above..above + 1])
}

// Whether `header` and `rows` are what the source has, up to where the reader is.
spec fn OldSheet.is_in_step(self) -> Bool {
  whole = csv.table_of(csv.without_bom(@source, true), ',')
  done = whole.size - unread_rows(@reader).size
  reads_commas(@reader)
    and if @header.size > 0 {
      has_header(whole, @header, @rows.size + unread_rows(@reader).size)
        and whole[done..] == unread_rows(@reader)
        and csv.has_same_cells([@header] + @rows, whole[done - @rows.size - 1..done])
        and every row in @rows { row.size == @header.size }
    }
}

spec fn Conversion.code(self) -> Code? { @converted.tally?.code }

// Whether the conversion fits the survey and the header, and is ready for a row. That stays so even
// after a row is refused.
spec fn Conversion.is_set_up(self, survey: Questionnaire) -> Bool {
  header = @converted.old_header
  @columns.are_those_of(survey, header)
    and @cells.size == survey.questions.size
    and has_one_column_each(survey, header)
    and is_new_header(survey.questions, other_names(survey, header), @converted.new_header)
    and has_written(@writer, [@converted.new_header] + @converted.new_rows)
    and if @converted.tally is some(tally) { tally.is_for(survey.questions) }
}

// Whether the new rows, the stranded answers and the tally are those of `responses`.
spec fn Conversion.is_right(self, survey: Questionnaire) -> Bool {
  header = @converted.old_header
  are_new_rows(survey, @code(), header, @responses, @converted.new_rows)
    and unnumbered(@converted.stranded) == all_stranded(survey, @code(), header, @responses)
    and is_tally_of(survey, @code(), header, @responses, @converted.tally)
}

// Whether the writer is one for programs, and holds just these rows.
spec fn has_written(writer: csv.Writer, rows: [List<Text>]) -> Bool {
  is_plain(writer)
    and writer.is_between_rows()
    and csv.is_written_table(writer.pending_text(), rows, ',', false)
}

spec fn is_plain(writer: csv.Writer) -> Bool {
  writer.separator_byte() == ',' and not writer.escapes_formulas()
}

// The cells that `write_response` writes.
spec fn response_cells(row: [Text], others: [Size], entries: [Entry]) -> List<Text> {
  claim result.size == others.size + 2 * entries.size
  claim every at, column in others { result[at] == cell_at(row, column) }
  claim every at, entry in entries {
    result[others.size + 2 * at] == new_cells(entry).0
      and result[others.size + 2 * at + 1] == new_cells(entry).1
  }

  others.map(column => cell_at(row, column))
    + range_list(0, 2 * entries.size).map(at => half_of(entries[at / 2], at % 2))
}

spec fn half_of(entry: Entry, half: Int) -> Text {
  if half == 0 { new_cells(entry).0 } else { new_cells(entry).1 }
}

proof fn one_more_row(writer: csv.Writer, before: [u8], rows: [List<Text>], row: List<Text>) {
  require is_plain(writer), writer.is_between_rows(), csv.is_written_table(before, rows, ',', false)
  require csv.appends_row(writer.pending_text(), before, row, writer)
  claim has_written(writer, rows + [row])

  csv.written_table_grows(writer.pending_text(), before, rows + [row], rows.size, writer)
}

proof fn blanks_are_not_stranded(
  survey: Questionnaire,
  respondent: Text,
  cells: [Text],
  count: Int,
) {
  require 0 <= count <= cells.size, cells.size == survey.questions.size
  require every cell in cells { is_blank(cell) }
  claim stranded_in(survey, respondent, cells, count).size == 0
}

// The code isn't blank, so a blank row doesn't have it.
proof fn blanks_have_no_code(survey: Questionnaire, code: Code?, header: [Text], row: [Text]) {
  require every cell in row { is_blank(cell) }
  claim every cell in cells_in(survey, code, header, row) { is_blank(cell) }
  claim missing.count_in(survey.questions, code, written_in(survey, header, row)) == 0
  claim every at, cell in written_in(survey, header, row) {
    not missing.is_kept(survey.questions[at], code, cell)
  }

  prove every at, cell in written_in(survey, header, row) {
    not missing.is_missing(survey.questions[at], code, cell)
  }
}

// Dropping the blank rows loses no stranded answer, and no cell with the code.
proof fn blank_rows_add_nothing(
  survey: Questionnaire,
  code: Code?,
  header: [Text],
  rows: [List<Text>],
) {
  claim all_stranded(survey, code, header, rows)
    == all_stranded(survey, code, header, filled_rows(rows))
  claim all_missing(survey, code, header, rows)
    == all_missing(survey, code, header, filled_rows(rows))
  claim every at in 0..survey.questions.size {
    all_kept(survey, code, header, rows, at)
      == all_kept(survey, code, header, filled_rows(rows), at)
  }

  decreases rows.size

  row = rows.last() else return
  earlier = rows[..rows.size - 1]
  blank_rows_add_nothing(survey, code, header, earlier)
  if every cell in row { is_blank(cell) } {
    prove filled_rows(rows) == filled_rows(earlier)
    blanks_have_no_code(survey, code, header, row)
    cells = cells_in(survey, code, header, row)
    blanks_are_not_stranded(survey, cell_at(row, 0), cells, cells.size)
  } else {
    prove filled_rows(rows) == filled_rows(earlier) + [row]
    prove filled_rows(rows)[..filled_rows(rows).size - 1] == filled_rows(earlier)
  }
}
