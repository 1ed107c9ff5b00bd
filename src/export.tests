import ./model
import ./questionnaire
import ./samples

const pets = `
  {"title": "Pets", "questions": [
    {"id": "pet", "text": "Pet?", "choices": ["cat", "dog", "fish", "bird", "rat", "no"],
     "jumps": {"cat": "name", "dog": "name", "no": "why"}, "if_skipped": "why", "next": "bye"},
    {"id": "name", "text": "Name?", "next": "age", "if_skipped": "why"},
    {"id": "old", "text": "Retired", "required": true},
    {"id": "age", "text": "Age?", "next": "bye"},
    {"id": "why", "text": "Why not?"},
    {"id": "bye", "text": "More?", "choices": ["a", "b", "no"], "jumps": {"no": "end"}},
    {"id": "more", "text": "Go on"}
  ]}
  `

fn exported(source: Str = pets) -> json.Doc {
  survey = questionnaire.parse(source)
  json.parse(to_json(survey, shortest_conditions(survey)))
}

test "a question keeps its words, and loses its jumps" {
  written = exported()
  expect written.at("title").text() == "Pets"
  expect written.at("questions").item(2).json()
    == `{"id":"old","text":"Retired","required":true,"show":"never","show_in_words":"never"}`
  expect written.at("questions").item(5).at("choices").json() == `["a","b","no"]`
}

test "a condition names questions and choices, with one test for each question" {
  expect exported().at("questions").list(f: question => question.at("show").json()) == [
    `"always"`,
    `{"when":[{"question":"pet","chose":["cat","dog"]}]}`,
    `"never"`,
    `{"when":[{"question":"name","answered":true}]}`,
    `{"when":[{"question":"pet","chose":["no"],"skipped":true},{"question":"name","skipped":true}]}`,
    `"always"`,
    `{"unless":[{"question":"bye","chose":["no"]}]}`,
  ]
}

test "a condition is also given in words" {
  expect exported().at("questions").list(f: question => question.at("show_in_words").text()) == [
    `always`,
    `when pet is "cat" or "dog"`,
    `never`,
    `when name is answered`,
    `when pet is "no" or skipped, or name is skipped`,
    `always`,
    `unless bye is "no"`,
  ]
}

fn skip_in_words(question: Text) -> Text {
  Test { question, chose: none, answered: none, skipped: true }.in_words()
}

test "an id is quoted if it could be read as part of the condition" {
  expect skip_in_words("a is skipped, or b") == `"a is skipped, or b" is skipped`
  expect skip_in_words("what it is") == `"what it is" is skipped`
  expect skip_in_words("a, or b") == `"a, or b" is skipped`
  expect skip_in_words(`"a"`) == `"\"a\"" is skipped`
  expect skip_in_words("a ") == `"a " is skipped`
  expect skip_in_words("a\nb") == `"a\nb" is skipped`
  expect skip_in_words("this town") == `this town is skipped`
}

test "spaces and control characters count outside ASCII too" {
  odd = each("\u{a0}", "\u{3000}", "\u{7f}", "\u{85}", "\u{2028}", "\u{202e}")
  id = each("a{odd}", "{odd}a", "a{odd}is{odd}skipped")
  expect skip_in_words(id) == "\"{id}\" is skipped"
  expect skip_in_words("věk 年齢") == "věk 年齢 is skipped"
}

const ages = `
  {"questions": [
    {"id": "age", "text": "", "number": {"min": -5, "max": 120}, "if_skipped": "job", "next": "end",
     "rules": [{"from": 40, "to": 64, "jump": "job"}, {"from": 70, "to": 70, "jump": "job"},
       {"from": 18, "to": 45, "jump": "job"}, {"from": -3, "to": 99, "jump": "why"},
       {"from": 100, "to": 110, "jump": "end"}]},
    {"id": "job", "text": "", "next": "end"},
    {"id": "why", "text": ""}
  ]}
  `

test "a number keeps its range and loses its rules, and ranges ascend and are joined" {
  questions = exported(ages).at("questions").list(f: question => question.json())
  expect questions[0]
    == `{"id":"age","text":"","number":{"min":-5,"max":120},"required":false,"show":"always","show_in_words":"always"}`
  expect questions[1].contains(
    `{"when":[{"question":"age","between":[[18,64],[70,70]],"skipped":true}]}`
  )
  expect questions[1].contains(`"when age is 18 to 64 or 70 to 70 or skipped"`)
  expect questions[2].contains(`"when age is -3 to 17 or 65 to 69 or 71 to 99"`)
}

const modes = `
  {"questions": [
    {"id": "modes", "text": "", "choices": ["bus", "tram", "van", "car", "bike", "foot"], "tick_all": true,
     "if_skipped": "fare", "next": "end",
     "rules": [{"ticked": ["tram"], "jump": "fare"}, {"ticked": ["car", "van"], "jump": "parking"},
       {"ticked": ["bus", "car"], "jump": "fare"}]},
    {"id": "fare", "text": "", "next": "end"},
    {"id": "parking", "text": ""}
  ]}
  `

test "a tick-all question loses its rules, and a test leaves out the ticks that overrule it" {
  questions = exported(modes).at("questions").list(f: question => question.json())
  expect questions[0].contains(`"bike","foot"],"tick_all":true,"required":false,"show":"always"`)
  expect questions[2].contains(
    `{"when":[{"question":"modes","ticked":["van","car"],"not_ticked":["tram"]}]}`
  )
  expect questions[1].contains(
    `{"when":[{"question":"modes","ticked":["tram"]},`
      + `{"question":"modes","ticked":["bus"],"not_ticked":["van","car"],"skipped":true}]}`
  )
}

test "ticks are given in words" {
  expect exported(modes).at("questions").item(1).at("show_in_words").text()
    == `when modes is ticked (any of "tram"), or `
      + `modes is ticked (any of "bus" and none of "van", "car") or skipped`
}

// The condition of the second of two questions, where the first has these fields.
fn second_in_words(fields: Str) -> Text {
  source = `{"questions": [{"id": "a", "text": "", ` + fields + `}, {"id": "b", "text": ""}]}`
  exported(source).at("questions").item(1).at("show_in_words").text()
}

test "the shorter form is judged as it's written, with its ranges joined" {
  expect second_in_words(
    `"number": {"min": 0, "max": 9}, "required": true, "next": "end", "rules": [`
      + `{"from": 3, "to": 3, "jump": "b"}, {"from": 4, "to": 4, "jump": "b"}, {"from": 5, "to": 5, "jump": "b"}]`
  ) == "when a is 3 to 5"
}

test "the ticks that overrule a test count toward its length" {
  expect second_in_words(
    `"choices": ["x", "y", "z"], "tick_all": true, "required": true, "rules": [{"ticked": ["x", "y"], "jump": "end"}]`
  ) == `unless a is ticked (any of "x", "y")`
}

test "any outcomes of a question are measured as the tests that are written for them" (seed: u64) {
  for at, question in questionnaire.parse(json.encode(samples.awkward(seed).survey)).questions {
    var sets: List<List<Trigger>> = [[]]
    for outcome in 0..question.outcome_count() {
      sets = sets + sets.map(set => set + [Trigger { question: at, outcome }])
    }

    for triggers in sets[1..] {
      written = tests_about(question, triggers)
      expect length_about(question, triggers) == written.sum(each => each.length())
    }
  }
}

fn with_one_dropped<T: Copy>(items: [T]) -> List<List<T>> {
  List.filled_by(items.size, at => items[..at] + items[at + 1..])
}

// The test with one range, choice or flag left out, in every way.
fn Test.shortened(self) -> List<Test> {
  var found = with_one_dropped(@chose else []).map(chose => Test { ..self, chose })
    + with_one_dropped(@between else []).map(between => Test { ..self, between })
    + with_one_dropped(@ticked else []).map(ticked => Test { ..self, ticked })
    + with_one_dropped(@not_ticked else []).map(not_ticked => Test { ..self, not_ticked })
  if @answered is not none { found.push(Test { ..self, answered: none }) }
  if @skipped is not none { found.push(Test { ..self, skipped: none }) }
  found
}

fn Test.check_layout(self, choices: [Text]) {
  for list in [@ticked, @not_ticked] {
    if list is some(named) {
      expect named.size > 0 and named == choices.filter(choice => named.has(choice))
    }
  }

  ranges = @between else return
  expect ranges.size > 0 and ranges.all(((low, high)) => low <= high)
  for at in 1..ranges.size { expect ranges[at - 1].1 + 1 < ranges[at].0 }
}

fn is_right(show: Show, id: Text, ways: [Map<Text, Text>]) -> Bool {
  written = json.parse(json.encode(show))
  ways.all(way => model.is_shown(written.root(), way) == way.has(id))
}

test "what's written is right for every way through, and has nothing to spare" (seed: u64) {
  (survey, ways) = samples.with_every_way(seed)
  questions = exported(json.encode(survey)).root().decode<NewQuestionnaire>().questions
  for question in questions {
    expect is_right(question.show, question.id, ways)
    expect (question.show is :always) == ways.all(way => way.has(question.id))
    expect (question.show is :for_nobody) == ways.all(way => not way.has(question.id))

    (:when(tests) | :unless(tests)) = question.show else continue
    var shorter = with_one_dropped(tests)
    for at, each in tests {
      each.check_layout(questions.first_where(other => other.id == each.question)?.choices else [])
      shorter.append(each.shortened().map(short => tests[..at] + [short] + tests[at + 1..]))
    }

    for fewer in shorter {
      show: Show = if question.show is :when(_) { :when(fewer) } else { :unless(fewer) }
      expect not is_right(show, question.id, ways)
    }
  }
}
