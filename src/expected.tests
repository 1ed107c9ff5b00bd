// The new sheet and the report that README.md gives for a sample, with none of the program's code.
// `paths` has the ids of the questions that each person was asked.
import json
import ./samples { Sample }

fn other_columns(sample: Sample) -> List<Size> {
  List
    .filled_by(sample.header.size, column => Size(column))
    .filter(column => sample.survey.questions.all(question => question.id != sample.header[column]))
}

pub fn sheet(sample: Sample, paths: [List<Text>]) -> List<List<Text>> {
  var header = other_columns(sample).map(column => sample.header[column])
  for question in sample.survey.questions { header.extend([question.id, "{question.id}.status"]) }

  var rows: List<List<Text>> = [header]
  for person, cells in sample.rows {
    var row = other_columns(sample).map(column => sample.cell(person, column))
    for at, question in sample.survey.questions {
      if not paths[person].has(question.id) {
        row.extend(["", "not_asked"])
      } else if cells[at].is_blank() {
        row.extend(["", if question.required { "stopped" } else { "skipped" }])
      } else {
        row.extend([cells[at], "answered"])
      }
    }

    rows.push(row)
  }

  rows
}

fn missing_line(sample: Sample) -> Text {
  code = sample.code else return ""
  var count = 0
  for person, cells in sample.rows {
    for at in 0..cells.size {
      if sample.is_coded(person, at) { count += 1 }
    }
  }

  "Missing code {json.quote(code)}: {count.with_noun("cell", "cells")} read as blank\n"
}

fn kept_lines(sample: Sample) -> Text {
  code = sample.code else return ""
  var lines = ""
  for at, question in sample.survey.questions {
    if not question.offers(code) { continue }
    count = sample.rows.count(cells => cells[at] == code).with_noun("cell", "cells")
    lines.add("Code kept as an answer to {json.quote(question.id)}: {count}\n")
  }

  lines
}

pub fn report(sample: Sample, paths: [List<Text>]) -> Text {
  questions = sample.survey.questions
  unreachable = questions
    .filter(question => paths.all(path => not path.has(question.id)))
    .map(question => "  {json.quote(question.id)}: {json.quote(question.text)}\n")

  var stranded = List<Text>()
  for person, cells in sample.rows {
    row = sample.blank_top.size + person + 2
    who = "row {row}, respondent {json.quote(sample.cell(person, 0))}"
    for at, question in questions {
      if paths[person].has(question.id) or cells[at].is_blank() { continue }
      stranded.push("  {who}, question {json.quote(question.id)}: {json.quote(cells[at])}\n")
    }
  }

  others = other_columns(sample).map(column => json.quote(sample.header[column]))
  "Converted {questions.size.with_noun("question", "questions")}"
    + " and {paths.size.with_noun("response", "responses")}.\n"
    + "Other columns, copied unchanged: {others.join(", ")}\n"
    + missing_line(sample)
    + kept_lines(sample)
    + "\nUnreachable questions: {counted(unreachable)}"
    + "\nStranded answers: {counted(stranded)}"
}

fn counted(lines: [Text]) -> Text {
  if lines.is_empty() { "none\n" } else { "{lines.size.with_commas()}\n{lines.join("")}" }
}
