// All three outputs, compared with a separate model of both tools on generated surveys.
import csv
import json
import ../expected
import ../main { convert }
import ../model
import ../samples { Sample, SmallQuestion }

// `paths` has the ids of the questions that each person was asked.
fn check_questionnaire(written: Str, sample: Sample, paths: [List<Text>]) {
  converted = json.parse(written)
  for person, cells in sample.rows {
    expect model.new_tool_asks(converted, cells) == paths[person]
  }

  expect converted.at("title").opt_text() == sample.survey.title
  expect converted.at("questions").items().count() == sample.survey.questions.size
  for at, question in sample.survey.questions {
    new = converted.at("questions").item(at)
    expect new.at("id").text() == question.id and new.at("text").text() == question.text
    expect new.at("required").bool() == question.required
    expect new.get("choices").map(list => list.decode<List<Text>>()) == question.choices
    expect new.get("number").map(range => range.decode<model.Limits>()) == question.number
    expect new.at("tick_all").opt_bool() == question.tick_all and new.get("rules") is none
    expect model.typed_in(new.at("show_in_words").text()) == new.at("show").json()
    expect (new.at("show").as_text() == "never") == paths.all(path => not path.has(question.id))
  }
}

fn check_against_model(sample: Sample) {
  outputs = convert(json.encode(sample.survey), sample.sheet(), sample.code)
  paths = sample.rows.map(cells => model.old_tool_asks(sample.survey.questions, cells))
  check_questionnaire(outputs.questionnaire, sample, paths)
  expect csv.rows(outputs.responses, ',') == expected.sheet(sample, paths)
  expect outputs.report == expected.report(sample, paths)
  expect outputs.warnings.size == sample.survey.questions.count(
    question => sample.code is some(code) and question.offers(code)
  )
}

test "all three outputs agree with a model of both tools" (questions: [SmallQuestion; 5]) {
  check_against_model(samples.exhaustive(questions))
}

test "they agree with it on longer surveys, shuffled columns and awkward text" (seed: u64) {
  check_against_model(samples.awkward(seed))
}

test "they agree with it when the sheet has a code for its empty answers" (seed: u64) {
  check_against_model(samples.coded(seed))
}
