// Reads the old sheet's header and rows.
part of sheet

// That's how a spreadsheet saves an empty row. One with the code in it isn't empty.
fn is_empty_row(row: [Text]) -> Bool {
  claim result == every cell in row { is_blank(cell) }

  row.all(cell => cell.is_blank())
}

// Returns the first row that isn't blank, or no cells if there isn't one. This and `next_row` stand
// in for `csv.named_reader`, which takes the very first row, and refuses a repeated heading.
fn read_header(edit reader: csv.Reader) -> List<Text> {
  proved require reads_commas(reader)
  claim reads_commas(reader)
  claim if succeeds and result.size > 0 {
    has_header(unread_rows(old reader), result, unread_rows(reader).size)
      and unread_rows(reader)
        == unread_rows(old reader)[unread_rows(old reader).size - unread_rows(reader).size..]
  }

  spec whole = unread_rows(reader)
  spec var top = 0
  while reader.next() {
    invariant 0 <= top <= whole.size and whole[top..] == unread_rows(reader)
    invariant every row in whole[..top] {
      every cell in row { is_blank(cell) }
    }

    spec top += 1
    if is_empty_row(reader.row) { continue }
    reader.max_cells = reader.row.size
    return reader.row
  }

  []
}

// Reads a row that has a cell for each heading, or returns false at the end.
fn next_row(edit reader: csv.Reader, header: [Text]) -> Bool {
  proved require reads_commas(reader)
  claim reads_commas(reader)
  claim if succeeds and result {
    reader.row.size == header.size
      and unread_rows(old reader).size > 0
      and csv.has_same_cells([reader.row], unread_rows(old reader)[..1])
      and unread_rows(reader) == unread_rows(old reader)[1..]
  }

  claim if succeeds and not result { unread_rows(old reader).size == 0 }

  has_row = reader.next() catch csv.ParseError { line, kind: :too_many_cells } {
    fail csv.ParseError { line, kind: :wrong_cell_count }
  }

  if has_row and reader.row.size != header.size {
    fail csv.ParseError { line: reader.line, kind: :wrong_cell_count }
  }

  has_row
}

// Joining two exports leaves such a row, often with the second one's byte-order mark.
fn repeats_header(header: [Text], row: [Text]) -> Bool {
  claim result == is_header_again(header, row)

  row.size == header.size and every at, cell in row {
    cell == header[at] or (at == 0 and (is_marked(cell, header[0]) or is_marked(header[0], cell)))
  }
}

fn is_marked(cell: Str, plain: Str) -> Bool { cell.strip_prefix("\u{feff}") == plain }
