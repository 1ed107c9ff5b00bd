// Works out what happened to one person at each question, from the cells that the old tool kept.
import ./flow { Outcome, fits, leads_to, only_the_path_steers }
import ./numbers { is_between }
import ./questionnaire { Question, Questionnaire }
import ./ticks { is_ticked, is_ticks_of }

// `:stopped` is a required question left blank, so that the person went no further. `:stranded` is
// an answer to a question that isn't on their final path.
pub type Entry = answered(Text) | skipped | stopped | not_asked | stranded(Text)

// An answer on the path that its question doesn't allow, so that the path is unknown.
pub data InvalidAnswer { question: Size }

// `Str.is_blank`, for a proof's texts, which have no limit on their size.
pub spec fn is_blank(cell: [u8]) -> Bool {
  every char in utf8_chars(cell) { is_blank_char(char) }
}

// The outcome that a cell stands for.
pub spec fn outcome_in(question: Question, cell: Text) -> Outcome {
  claim if result is some(outcome) { outcome < question.outcome_count() }

  if is_blank(cell) and question.is_required { return none }
  if is_blank(cell) { return question.skip_outcome() }
  position = match question.kind {
    :free_text => some(0)
    :pick_one => question.choices.find_where(choice => choice == cell)
    :number(scale) => scale.bands.find_where(band => is_between(cell, band.min, band.max))
    :tick_all(precedence) if is_ticks_of(cell, precedence) =>
      precedence.find_where(choice => is_ticked(cell, choice))
    :tick_all(_) => none
  }

  Size(try position)
}

// Whether a cell that isn't blank is an answer to the question.
pub spec fn is_allowed(question: Question, cell: Text) -> Bool {
  match question.kind {
    :free_text => true
    :pick_one => question.choices.has(cell)
    :number(scale) => is_between(cell, scale.whole.min, scale.whole.max)
    :tick_all(precedence) => is_ticks_of(cell, precedence)
  }
}

fn outcome_of(question: Question, cell: Text) -> Outcome {
  claim result == outcome_in(question, cell)
  claim if result is some(outcome) { outcome < question.outcome_count() }
  claim (result == question.skip_outcome()) == (cell.is_blank() and not question.is_required)
  claim (result is none) == (is_unknown(question, cell) or cell.is_blank() and question.is_required)
  claim if question.kind is :pick_one
      and result is some(outcome)
      and outcome < question.choices.size {
    question.choices[outcome] == cell
  }

  if cell.is_blank() {
    return if question.is_required { none } else { question.skip_outcome() }
  }

  match question.kind {
    :free_text => 0
    :pick_one => question.choices.find(cell)
    :number(scale) => scale.band_of(cell)
    :tick_all(precedence) => ticks.foremost(precedence, cell)
  }
}

spec fn is_unknown(question: Question, cell: Text) -> Bool {
  not cell.is_blank() and not is_allowed(question, cell)
}

pub spec fn outcomes_in(survey: Questionnaire, cells: [Text]) -> [Outcome] {
  require cells.size == survey.questions.size
  claim fits(survey.flow, result)
  claim every at, outcome in result { outcome == outcome_in(survey.questions[at], cells[at]) }

  range_list(0, cells.size).map(at => outcome_in(survey.questions[at], cells[at]))
}

// Whether `question` is on the final path of the person who left these cells.
pub spec fn is_asked(survey: Questionnaire, cells: [Text], question: Int) -> Bool {
  require cells.size == survey.questions.size, question < cells.size

  leads_to(survey.flow, outcomes_in(survey, cells), 0, question)
}

fn outcomes_of(survey: Questionnaire, cells: [Text]) -> List<Outcome> {
  require cells.size == survey.questions.size
  claim result == outcomes_in(survey, cells)

  List.filled_by(cells.size, at => outcome_of(survey.questions[at], cells[at]))
}

// Takes a cell for each question, and returns an entry for each.
pub fn classify(survey: Questionnaire, cells: [Text]) -> List<Entry> {
  require cells.size == survey.questions.size
  claim fails == any at, question in survey.questions {
    is_asked(survey, cells, at) and is_unknown(question, cells[at])
  }

  claim if succeeds {
    result.size == cells.size and every at, entry in result {
      is_true_to(entry, survey.questions[at], cells[at], is_asked(survey, cells, at))
    }
  }

  outcomes = outcomes_of(survey, cells)
  asked = survey.flow.trace(outcomes)
  var entries = List<Entry>()
  for at, cell in cells {
    invariant entries.size == at

    if not asked[at] {
      entries.push(if cell.is_blank() { :not_asked } else { :stranded(cell) })
    } else if cell.is_blank() {
      entries.push(if outcomes[at] is none { :stopped } else { :skipped })
    } else {
      if outcomes[at] is none { fail InvalidAnswer { question: at } }
      entries.push(:answered(cell))
    }
  }

  entries
}

// What each kind of entry says about a person.
pub spec fn is_true_to(entry: Entry, question: Question, cell: Text, was_asked: Bool) -> Bool {
  match entry {
    :answered(answer) => was_asked and not is_blank(cell) and answer == cell
    :skipped => was_asked and is_blank(cell) and not question.is_required
    :stopped => was_asked and is_blank(cell) and question.is_required
    :not_asked => not was_asked and is_blank(cell)
    :stranded(answer) => not was_asked and not is_blank(cell) and answer == cell
  }
}

// Whatever is left in the cells off a person's path, the same questions count as asked.
pub proof fn stranded_answers_decide_nothing(
  survey: Questionnaire,
  cells: [Text],
  changed: [Text],
  question: Size,
) {
  require cells.size == survey.questions.size, changed.size == cells.size, question < cells.size
  require every at in 0..cells.size {
    if is_asked(survey, cells, at) { changed[at] == cells[at] }
  }

  claim is_asked(survey, changed, question) == is_asked(survey, cells, question)

  only_the_path_steers(
    survey.flow,
    outcomes_in(survey, cells),
    outcomes_in(survey, changed),
    0,
    question,
  )
}
