// Reads the old sheet's header and rows.
part of sheet

// Reads a sheet one response at a time. It stands in for `csv.named_reader`, which takes the very
// first row for the header, and refuses a repeated heading.
type OldSheet {
  reader: csv.Reader,
  header: List<Text>,  // the first row that isn't blank, or no cells if there isn't one

  // The whole text, and the rows below the header that have been read from it so far.
  source: ProofOnly<Text>,
  rows: ProofOnly<List<List<Text>>> = proof_only([]),
}

fn OldSheet.new(source: Str) -> OldSheet {
  claim if succeeds {
    result.source == source and result.rows == [] and result.is_in_step()
  }

  var reader = csv.reader(source, ',')
  header = read_header(edit reader)
  OldSheet { reader, header, source: proof_only(source) }
}

fn read_header(edit reader: csv.Reader) -> List<Text> {
  proved require reads_commas(reader)
  claim reads_commas(reader)
  claim if succeeds and result.size > 0 {
    has_header(unread_rows(old reader), result, unread_rows(reader).size)
      and unread_rows(reader)
        == unread_rows(old reader)[unread_rows(old reader).size - unread_rows(reader).size..]
  }

  spec whole = unread_rows(reader)
  spec var passed = 0
  while reader.next() {
    invariant 0 <= passed <= whole.size and whole[passed..] == unread_rows(reader)
    invariant every row in whole[..passed] {
      every cell in row { is_blank(cell) }
    }

    spec passed += 1
    if is_empty_row(reader.row) { continue }

    // From here on, the reader stops at a row's first extra cell. Otherwise a long line of commas
    // would fill memory before it was refused, and a fault further along it would be named instead.
    reader.max_cells = reader.row.size
    return reader.row
  }

  []
}

// Reads a row that has a cell for each heading, or returns false at the end.
fn OldSheet.next_row(edit self) -> Bool {
  proved require @is_in_step()
  claim @source == old @source and @header == old @header
  claim if succeeds { @is_in_step() }
  claim if succeeds and result {
    @reader.row.size == @header.size and @rows == old @rows + [@reader.row]
  }

  claim if succeeds and not result { @rows == old @rows and unread_rows(@reader).size == 0 }

  // Passing `max_cells` just means that the row is longer than the header, so it gets the same
  // message as one that's shorter.
  has_row = @reader.next() catch csv.ParseError { line, kind: :too_many_cells } {
    fail csv.ParseError { line, kind: :wrong_cell_count }
  }

  if not has_row { return false }
  if @reader.row.size != @header.size {
    fail csv.ParseError { line: @reader.line, kind: :wrong_cell_count }
  }

  @rows = proof_only(@rows + [@reader.row])
  true
}

// Reads the next response, or returns false at the end. On the way, it drops blank rows, and
// refuses those that repeat the header.
inline fn OldSheet.next_response(edit self, edit refused: List<RefusedRow>) -> Bool {
  proved require @is_in_step()
  claim @source == old @source and @header == old @header
  claim refused.size >= old refused.size
  claim if succeeds { @is_in_step() }
  claim if succeeds and result {
    @reader.row.size == @header.size and not is_header_again(@header, @reader.row)
  }

  claim if succeeds and result and refused.is_empty() {
    filled_rows(@rows) == filled_rows(old @rows) + [@reader.row]
  }

  claim if succeeds and not result { unread_rows(@reader).size == 0 }
  claim if succeeds and not result and refused.is_empty() {
    filled_rows(@rows) == filled_rows(old @rows)
  }

  while @next_row() {
    invariant if refused.is_empty() { filled_rows(@rows) == filled_rows(old @rows) }

    if is_empty_row(@reader.row) { continue }
    if not repeats_header(@header, @reader.row) { return true }
    refused.push(repeated_header(@reader))
  }

  false
}

// That's how a spreadsheet saves an empty row. One with the code in it isn't empty.
fn is_empty_row(row: [Text]) -> Bool {
  claim result == every cell in row { is_blank(cell) }

  row.all(cell => cell.is_blank())
}

// Joining two exports leaves such a row, often with the second one's byte-order mark.
fn repeats_header(header: [Text], row: [Text]) -> Bool {
  claim result == is_header_again(header, row)

  row.size == header.size and every at, cell in row {
    cell == header[at] or (at == 0 and (is_marked(cell, header[0]) or is_marked(header[0], cell)))
  }
}

fn is_marked(cell: Str, plain: Str) -> Bool { cell.strip_prefix("\u{feff}") == plain }
