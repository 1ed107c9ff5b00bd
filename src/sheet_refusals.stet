// Says why a sheet's rows are refused.
part of sheet

// `line` is where the row starts in the text, which is how a `csv.ParseError` counts.
data RefusedRow { line: Size, message: Text }

// Refuses the row that the reader is at.
fn repeated_header(reader: csv.Reader) -> RefusedRow {
  RefusedRow { line: reader.line, message: "row {reader.row_number} repeats the header" }
}

// Refuses it for an answer that its question doesn't allow.
fn wrong_answer(reader: csv.Reader, question: Question, answer: Str) -> RefusedRow {
  allowed: Text = match question.kind {
    :free_text | :pick_one => "a choice of"
    :number(scale) => "a whole number from {scale.whole.min} to {scale.whole.max} for"
    :tick_all(_) => "one or more different choices, joined by \";\", of"
  }

  reason = "{json.quote(answer)} isn't {allowed} the question {json.quote(question.id)}"
  RefusedRow { line: reader.line, message: "row {reader.row_number}: {reason}" }
}

fn refusal_of(take rows: List<RefusedRow>) -> InvalidResponses {
  var messages = List<Text>()
  for row in take rows { messages.push(take row.message) }
  InvalidResponses { messages }
}

// For a sheet that isn't valid CSV, names each repeated header and then the damage.
//
// The fault may be a repeated header itself, since a joined export can start with a byte-order mark
// and then a quote, which CSV doesn't allow. The reader can't go on from a fault, so the repeats
// are looked for in a copy without such marks. That copy is never converted, because the same
// characters could be part of a quoted answer.
fn explain_damage(source: Str, fault: csv.ParseError) -> InvalidResponses {
  (repeats, fault_without_marks) = find_repeats(source.replace("\n\u{feff}\"", "\n\""))
  is_fault_a_repeat = repeats.any(repeat => repeat.line == fault.line)
  damage: csv.ParseError? = if is_fault_a_repeat { fault_without_marks } else { fault }

  var refusal = refusal_of(repeats)
  if damage is some(e) { refusal.messages.push("{e}") }
  refusal
}

// Returns the rows that repeat the header, as far as the sheet can be read, and any fault there.
fn find_repeats(source: Str) -> (List<RefusedRow>, csv.ParseError?) {
  var repeats = List<RefusedRow>()
  {
    var old_sheet = OldSheet(source)
    while old_sheet.next_response(edit repeats) {}
  } catch e {
    return (repeats, e)
  }

  (repeats, none)
}
