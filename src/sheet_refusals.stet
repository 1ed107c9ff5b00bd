// Says why a sheet's rows are refused.
part of sheet

// Says why an answer isn't allowed.
fn refusal(question: Question, answer: Str) -> Text {
  allowed: Text = match question.kind {
    :free_text | :pick_one => "a choice of"
    :number(scale) => "a whole number from {scale.whole.min} to {scale.whole.max} for"
    :tick_all(_) => "one or more different choices, joined by \";\", of"
  }

  "{json.quote(answer)} isn't {allowed} the question {json.quote(question.id)}"
}

fn repeat_message(row: Size) -> Text { "row {row} repeats the header" }

// Names each repeated header in a sheet that isn't valid CSV, as far as it can be read, and then
// the fault. Such a row may be the fault itself, since a byte-order mark can't come before a quote.
fn explain_damage(source: Str, first_fault: csv.ParseError) -> InvalidResponses {
  unmarked = source.replace("\n\u{feff}\"", "\n\"")
  var messages = List<Text>(), fault: csv.ParseError? = first_fault
  {
    var reader = csv.reader(unmarked, ',')
    header = read_header(edit reader)
    while next_row(edit reader, header) {
      if not repeats_header(header, reader.row) { continue }
      messages.push(repeat_message(reader.row_number))
      if reader.line == first_fault.line { fault = none }
    }
  } catch e {
    fault = fault else e
  }

  if fault is some(e) { messages.push("{e}") }
  InvalidResponses { messages }
}
