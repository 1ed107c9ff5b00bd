// Tells the researchers what was converted, and what they should look at.
import json
import ./missing { Code, Kept, Tally }
import ./questionnaire { Question, Questionnaire }
import ./sheet { Converted, Stranded }

pub spec fn line_count(text: [u8]) -> Int { text.count_of('\n') }

// Text from the inputs is quoted as in JSON, so that each item is one line and loses nothing.
pub fn unreachable_line(question: Question) -> Text {
  claim line_count(result) == 1
  claim result.contains(json.quote(question.id))

  "  {json.quote(question.id)}: {json.quote(question.text)}\n"
}

pub fn stranded_line(stranded: Stranded) -> Text {
  claim line_count(result) == 1
  claim result.contains(json.quote(stranded.respondent))
  claim result.contains(json.quote(stranded.question))
  claim result.contains(json.quote(stranded.answer))

  who = "row {stranded.row}, respondent {json.quote(stranded.respondent)}"
  "  {who}, question {json.quote(stranded.question)}: {json.quote(stranded.answer)}\n"
}

pub fn missing_line(code: Code, count: Int) -> Text {
  claim line_count(result) == 1
  claim result.contains(json.quote(code))

  "Missing code {json.quote(code)}: {count.with_noun("cell", "cells")} read as blank\n"
}

pub fn kept_line(kept: Kept) -> Text {
  claim line_count(result) == 1
  claim result.contains(json.quote(kept.id))

  "Code kept as an answer to {json.quote(kept.id)}: {kept.count.with_noun("cell", "cells")}\n"
}

// Returns the positions of the questions to report.
pub fn unreachable(survey: Questionnaire) -> List<Size> {
  claim every at in result { at < survey.questions.size }
  claim every at, is_reachable in survey.flow.reachable() { result.has(at) == not is_reachable }

  var positions = List<Size>()
  for at, is_reachable in survey.flow.reachable() {
    if not is_reachable { positions.push(at) }
  }

  positions
}

proof fn joining_keeps_lines(lines: [Text]) {
  claim if every line in lines { line_count(line) == 1 } {
    line_count(lines.join("")) == lines.size
  }

  decreases lines.size

  if lines.size > 1 { joining_keeps_lines(lines[..lines.size - 1]) }
}

fn section(title: Str, lines: [Text]) -> Text {
  claim every line in lines { result.contains(line) }
  claim if not title.has('\n') and every line in lines { line_count(line) == 1 } {
    line_count(result) == 2 + lines.size
  }

  if lines.is_empty() { return "\n{title}: none\n" }
  proof joining_keeps_lines(lines)
  "\n{title}: {lines.size.with_commas()}\n" + lines.join("")
}

fn unreachable_section(survey: Questionnaire) -> Text {
  section(
    "Unreachable questions",
    unreachable(survey).map(at => unreachable_line(survey.questions[at])),
  )
}

fn summary(survey: Questionnaire, responses: Converted) -> Text {
  claim line_count(result) == 2

  questions = survey.questions.size.with_noun("question", "questions")
  people = responses.respondent_count.with_noun("response", "responses")
  others = responses.other_columns.map(name => json.quote(name)).join(", ")
  "Converted {questions} and {people}.\nOther columns, copied unchanged: {others}\n"
}

// Says where the code was read as blank, and where it was kept as an answer.
fn code_lines(tally: Tally) -> Text {
  claim line_count(result) == 1 + tally.kept().size
  claim result.contains(missing_line(tally.code, tally.blank_count))
  claim every each in tally.kept() { result.contains(kept_line(each)) }

  kept = tally.kept().map(each => kept_line(each))
  proof joining_keeps_lines(kept)
  missing_line(tally.code, tally.blank_count) + kept.join("")
}

pub fn to_text(survey: Questionnaire, responses: Converted) -> Text {
  claim every at in unreachable(survey) { result.contains(unreachable_line(survey.questions[at])) }
  claim every each in responses.stranded { result.contains(stranded_line(each)) }
  claim if responses.tally is some(tally) {
    result.contains(missing_line(tally.code, tally.blank_count))
  }

  claim if responses.tally is some(tally) {
    every each in tally.kept() { result.contains(kept_line(each)) }
  }

  // Nothing else is listed. The summary and the two headings take two lines each. A code takes one,
  // and one more for each question that offers it.
  claim line_count(result)
    == 6
      + (if responses.tally is some(tally) { 1 + tally.kept().size } else { 0 })
      + unreachable(survey).size
      + responses.stranded.size

  var top = summary(survey, responses)
  if responses.tally is some(tally) { top.add(code_lines(tally)) }
  top
    + unreachable_section(survey)
    + section("Stranded answers", responses.stranded.map(each => stranded_line(each)))
}
