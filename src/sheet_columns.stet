// Finds each question's column in the old sheet.
part of sheet

// Which of the old sheet's columns has each question, and which have something else.
data Columns { questions: List<Size>, others: List<Size> }

spec fn Columns.are_those_of(self, survey: Questionnaire, names: [Text]) -> Bool {
  @questions.size == survey.questions.size
    and (every at, column in @questions {
      column < names.size and names[column] == survey.questions[at].id
    })
    and @others.size > 0
    and @others.map(column => Int(column)) == non_questions(survey, names)
}

// Puts the row's cell for each question in `cells`, in the questionnaire's order.
fn Columns.copy_answers(self, row: [Text], edit cells: List<Text>) {
  require cells.size == @questions.size
  claim cells.size == @questions.size
    and every at, column in @questions { column < row.size and cells[at] == row[column] }

  for at, column in @questions {
    cells[at].clear()
    cells[at].add(row[column])
  }
}

fn find_columns(survey: Questionnaire, names: [Text]) -> Columns {
  claim if succeeds { result.are_those_of(survey, names) }
  claim if succeeds { has_one_column_each(survey, names) }

  ids = Set.of(survey.questions.map(question => question.id))
  first = names.first() else fail invalid("there's no header row")
  var by_id = Map<Text, Size>(), others = List<Size>(), repeated = Set<Text>()
  prove every name in names { ids.has(name) == is_question(survey, name) }
  for column, name in names {
    invariant others.map(each => Int(each))
      == range_list(0, column).filter(each => not is_question(survey, names[each]))
    invariant column == 0 or ids.has(first) or others.size > 0
    invariant every id, at in by_id { at < names.size and names[at] == id }
    invariant if repeated.is_empty() {
      every question in survey.questions {
        names[..column].count(each => each == question.id) == Int(by_id.has(question.id))
      }
    }

    if by_id.has(name) { repeated.add(name) }
    if ids.has(name) { by_id[name] = column } else { others.push(column) }
  }

  if not repeated.is_empty() {
    fail InvalidResponses {
      messages: repeated.map(
        id => "there's more than one column for the question {json.quote(id)}"
      ),
    }
  }

  if ids.has(first) {
    fail invalid(
      "the first column has to name the respondent, but is the question {json.quote(first)}"
    )
  }

  // Reading a missing column as blank would turn every answer in a misspelled one into a skip.
  absent = ids.filter_map(id => if by_id.has(id) {
    none
  } else {
    "there's no column for the question {json.quote(id)}"
  })

  if not absent.is_empty() { fail InvalidResponses { messages: absent } }

  Columns { questions: survey.questions.map(question => by_id[question.id]), others }
}
