// The old tool's logic, with the words taken out. Questions are numbered from 0, and so are the
// outcomes of each: the ways in which a person can get past it.
part flow_proof

// `targets[question][outcome]` is where that outcome leads. The number after the last question's
// stands for the end of the questionnaire.
pub data Flow { targets: List<List<Size>> }
  where every question, row in targets {
    every target in row { question < target <= targets.size }
  }

// What someone did at a question: one of its outcomes, or none if they didn't get past it.
pub type Outcome = Size?

pub fn Flow.size(self) -> Size { @targets.size }

// Whether `outcomes` has one outcome for each question, and each is one of that question's.
pub spec fn fits(flow: Flow, outcomes: [Outcome]) -> Bool {
  outcomes.size == flow.targets.size and every question, outcome in outcomes {
    if outcome is some(number) { number < flow.targets[question].size }
  }
}

// Where the old tool goes after `question`.
pub spec fn next(flow: Flow, outcomes: [Outcome], question: Int) -> Int {
  require fits(flow, outcomes), 0 <= question < flow.targets.size
  claim question < result <= flow.targets.size

  if outcomes[question] is some(number) {
    flow.targets[question][number]
  } else {
    flow.targets.size
  }
}

// Whether following the jumps from `start` leads to `question`.
pub spec fn leads_to(flow: Flow, outcomes: [Outcome], start: Int, question: Int) -> Bool {
  require fits(flow, outcomes), 0 <= start, question < flow.targets.size
  decreases flow.targets.size - start

  if start >= question { return start == question }
  leads_to(flow, outcomes, next(flow, outcomes, start), question)
}

// Says for each question whether the old tool asks it of someone with these outcomes.
pub fn Flow.trace(self, outcomes: [Outcome]) -> List<Bool> {
  proved require fits(self, outcomes)
  claim result.size == @targets.size
  claim every question, is_asked in result { is_asked == leads_to(self, outcomes, 0, question) }

  var asked = List.filled(@size(), false), at = 0
  while at < @size() {
    invariant every question, is_asked in asked {
      if question < at {
        is_asked == leads_to(self, outcomes, 0, question)
      } else {
        not is_asked
          and leads_to(self, outcomes, 0, question) == leads_to(self, outcomes, at, question)
      }
    }

    asked[at] = true
    at = if outcomes[at] is some(outcome) { @targets[at][outcome] } else { @size() }
  }

  asked
}

// Whether `marks` has the first question, and every question that a marked one can lead to.
pub spec fn covers_paths(flow: Flow, marks: [Bool]) -> Bool {
  marks.size == flow.targets.size
    and (marks.size == 0 or marks[0])
    and every question, row in flow.targets {
      if marks[question] {
        every target in row { target == marks.size or marks[target] }
      }
    }
}

// Whether a marked question before `count` has an outcome that leads to `place`.
spec fn has_way_in(flow: Flow, marks: [Bool], count: Int, place: Int) -> Bool {
  require count <= marks.size, marks.size == flow.targets.size

  any question in 0..count {
    marks[question] and any target in flow.targets[question] { target == place }
  }
}

// Whether `marks` has all that `covers_paths` asks for, and no more.
pub spec fn marks_paths(flow: Flow, marks: [Bool]) -> Bool {
  covers_paths(flow, marks) and every place in 1..marks.size {
    if marks[place] { has_way_in(flow, marks, place, place) }
  }
}

// Says for each question whether any outcomes lead to it.
pub fn Flow.reachable(self) -> List<Bool> {
  claim marks_paths(self, result)

  var reachable = List.filled_by(@size(), question => question == 0)
  for question, row in @targets {
    // Every place that a marked question so far leads to is marked.
    invariant every done in 0..question {
      if reachable[done] {
        every target in @targets[done] { target == reachable.size or reachable[target] }
      }
    }

    // Nothing else is, but for the first question.
    invariant every place in 1..reachable.size {
      if reachable[place] { has_way_in(self, reachable, question, place) }
    }

    if not reachable[question] { continue }
    spec before = reachable
    for target in row {
      invariant every other in 0..before.size {
        if other <= question or before[other] { reachable[other] == before[other] }
      }

      if target < @size() { reachable[target] = true }
    }
  }

  reachable
}

// Nobody is asked a question that's called unreachable.
pub proof fn unreachable_is_never_asked(flow: Flow, outcomes: [Outcome], question: Size) {
  require fits(flow, outcomes), question < flow.targets.size, not flow.reachable()[question]
  claim not leads_to(flow, outcomes, 0, question)

  if leads_to(flow, outcomes, 0, question) {
    path_is_reachable(flow, flow.reachable(), outcomes, 0, question)
  }
}

// Each of the other questions is asked of someone: the person whose outcomes are `way_to` it.
pub proof fn reachable_is_asked(flow: Flow, question: Size) {
  require question < flow.targets.size, flow.reachable()[question]
  claim leads_to(flow, way_to(flow, flow.reachable(), question), 0, question)

  way_leads_there(flow, flow.reachable(), question)
}

// Two people who do the same at every question on the path of the first have the same path.
pub proof fn only_the_path_steers(
  flow: Flow,
  first: [Outcome],
  second: [Outcome],
  start: Int,
  question: Int,
) {
  require fits(flow, first), fits(flow, second), 0 <= start, question < flow.targets.size
  require every at in start..flow.targets.size {
    if leads_to(flow, first, start, at) { first[at] == second[at] }
  }

  claim leads_to(flow, first, start, question) == leads_to(flow, second, start, question)
  decreases flow.targets.size - start

  if start < question {
    only_the_path_steers(flow, first, second, next(flow, first, start), question)
  }
}
