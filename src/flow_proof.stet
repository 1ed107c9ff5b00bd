// Facts about paths, and the proof that `Flow.reachable` is exact.
part of flow

// After a question on the path, the path goes on from where that question leads.
pub proof fn path_goes_on(flow: Flow, outcomes: [Outcome], start: Int, question: Int, later: Int) {
  require fits(flow, outcomes), 0 <= start, 0 <= question < later < flow.targets.size
  require leads_to(flow, outcomes, start, question)
  claim leads_to(flow, outcomes, start, later)
    == leads_to(flow, outcomes, next(flow, outcomes, question), later)
  decreases question - start

  if start < question {
    path_goes_on(flow, outcomes, next(flow, outcomes, start), question, later)
  }
}

pub proof fn path_is_reachable(
  flow: Flow,
  reachable: [Bool],
  outcomes: [Outcome],
  start: Int,
  question: Int,
) {
  require fits(flow, outcomes), covers_paths(flow, reachable)
  require 0 <= start <= question < flow.targets.size
  require reachable[start], leads_to(flow, outcomes, start, question)
  claim reachable[question]
  decreases question - start

  if start < question {
    path_is_reachable(flow, reachable, outcomes, next(flow, outcomes, start), question)
  }
}

// A marked question that has an outcome which leads to `place`, and that outcome.
pub spec fn way_in(flow: Flow, marks: [Bool], place: Int) -> (Int, Int) {
  require marks_paths(flow, marks), 0 < place < marks.size, marks[place]
  claim 0 <= result.0 < place and marks[result.0]
  claim 0 <= result.1 < flow.targets[result.0].size and flow.targets[result.0][result.1] == place

  question =
    range_list(0, place).first_where(at => marks[at] and flow.targets[at].has(place)) else 0
  (question, flow.targets[question].find_where(target => target == place) else 0)
}

// The outcomes of someone who gets to a marked question, and stops there.
pub spec fn way_to(flow: Flow, marks: [Bool], place: Int) -> [Outcome] {
  require marks_paths(flow, marks), 0 <= place < marks.size, marks[place]
  claim fits(flow, result)
  decreases place

  if place == 0 { return marks.map(_ => no_outcome) }
  (question, outcome) = way_in(flow, marks, place)
  way_to(flow, marks, question).with_item_at(question, Size(outcome))
}

const no_outcome: Outcome = none

// Whether a question is asked depends only on the outcomes before it.
proof fn only_earlier_outcomes_steer(
  flow: Flow,
  first: [Outcome],
  second: [Outcome],
  start: Int,
  question: Int,
) {
  require fits(flow, first), fits(flow, second), 0 <= start, question < flow.targets.size
  require every at in 0..question { first[at] == second[at] }
  claim leads_to(flow, first, start, question) == leads_to(flow, second, start, question)
  decreases flow.targets.size - start

  if start < question {
    only_earlier_outcomes_steer(flow, first, second, next(flow, first, start), question)
  }
}

pub proof fn way_leads_there(flow: Flow, marks: [Bool], place: Int) {
  require marks_paths(flow, marks), 0 <= place < marks.size, marks[place]
  claim leads_to(flow, way_to(flow, marks, place), 0, place)
  decreases place

  if place > 0 {
    question = way_in(flow, marks, place).0
    way = way_to(flow, marks, place)
    way_leads_there(flow, marks, question)
    only_earlier_outcomes_steer(flow, way_to(flow, marks, question), way, 0, question)
    path_goes_on(flow, way, 0, question, place)
  }
}

// Someone who goes on where another stopped is asked all that the other was.
pub proof fn going_on_loses_nothing(
  flow: Flow,
  first: [Outcome],
  second: [Outcome],
  start: Int,
  question: Int,
) {
  require fits(flow, first), fits(flow, second), 0 <= start, question < flow.targets.size
  require every at, outcome in first { outcome is none or second[at] == outcome }
  require leads_to(flow, first, start, question)
  claim leads_to(flow, second, start, question)
  decreases flow.targets.size - start

  if start < question {
    going_on_loses_nothing(flow, first, second, next(flow, first, start), question)
  }
}
