// Works out what happened to one person at each question, from the cells that the old tool kept.
import ./flow { Outcome, fits, leads_to, only_the_path_steers }
import ./questionnaire { Question, Questionnaire }

// `:stopped` is a required question left blank, so that the person went no further. `:stranded` is
// an answer to a question that isn't on their final path.
pub type Entry = answered(Text) | skipped | stopped | not_asked | stranded(Text)

// An answer on the path that isn't one of its question's choices, so that the path is unknown.
pub data UnknownChoice { question: Size }

fn outcome_of(question: Question, cell: Text) -> Outcome {
  claim if result is some(outcome) { outcome < question.outcome_count() }
  claim (result == question.skip_outcome()) == (cell.is_blank() and not question.is_required)
  claim (result is none) == (is_unknown(question, cell) or cell.is_blank() and question.is_required)
  claim if result is some(outcome) and outcome < question.choices.size {
    question.choices[outcome] == cell
  }

  if cell.is_blank() {
    return if question.is_required { none } else { question.skip_outcome() }
  }

  if question.choices.is_empty() { return 0 }
  question.choices.find(cell)
}

spec fn is_unknown(question: Question, cell: Text) -> Bool {
  not cell.is_blank() and not question.choices.is_empty() and not question.choices.has(cell)
}

fn outcomes_of(survey: Questionnaire, cells: [Text]) -> List<Outcome> {
  require cells.size == survey.questions.size
  claim fits(survey.flow, result)
  claim every at, outcome in result { outcome == outcome_of(survey.questions[at], cells[at]) }

  List.filled_by(cells.size, at => outcome_of(survey.questions[at], cells[at]))
}

// Takes a cell for each question, and returns an entry for each.
pub fn classify(survey: Questionnaire, cells: [Text]) -> List<Entry> {
  require cells.size == survey.questions.size
  claim fails == any at, question in survey.questions {
    leads_to(survey.flow, outcomes_of(survey, cells), 0, at) and is_unknown(question, cells[at])
  }

  claim if succeeds {
    result.size == cells.size and every at, entry in result {
      is_true_to(
        entry,
        survey.questions[at],
        cells[at],
        leads_to(survey.flow, outcomes_of(survey, cells), 0, at),
      )
    }
  }

  outcomes = outcomes_of(survey, cells)
  asked = survey.flow.trace(outcomes)
  var entries = List<Entry>()
  for at, cell in cells {
    invariant entries.size == at

    if not asked[at] {
      entries.push(if cell.is_blank() { :not_asked } else { :stranded(cell) })
    } else if cell.is_blank() {
      entries.push(if outcomes[at] is none { :stopped } else { :skipped })
    } else {
      if outcomes[at] is none { fail UnknownChoice { question: at } }
      entries.push(:answered(cell))
    }
  }

  entries
}

// What each kind of entry says about a person.
spec fn is_true_to(entry: Entry, question: Question, cell: Text, was_asked: Bool) -> Bool {
  match entry {
    :answered(answer) => was_asked and not cell.is_blank() and answer == cell
    :skipped => was_asked and cell.is_blank() and not question.is_required
    :stopped => was_asked and cell.is_blank() and question.is_required
    :not_asked => not was_asked and cell.is_blank()
    :stranded(answer) => not was_asked and not cell.is_blank() and answer == cell
  }
}

// Whatever is left in the cells off a person's path, the same questions count as asked.
pub proof fn stranded_answers_decide_nothing(
  survey: Questionnaire,
  cells: [Text],
  changed: [Text],
  question: Size,
) {
  require cells.size == survey.questions.size, changed.size == cells.size, question < cells.size
  require every at in 0..cells.size {
    if leads_to(survey.flow, outcomes_of(survey, cells), 0, at) { changed[at] == cells[at] }
  }

  claim leads_to(survey.flow, outcomes_of(survey, changed), 0, question)
    == leads_to(survey.flow, outcomes_of(survey, cells), 0, question)

  only_the_path_steers(
    survey.flow,
    outcomes_of(survey, cells),
    outcomes_of(survey, changed),
    0,
    question,
  )
}
