// The old tool's logic, with the words taken out. Questions are numbered from 0, and so are the
// outcomes of each: the ways in which a person can get past it.

// `targets[question][outcome]` is where that outcome leads. The number after the last question's
// stands for the end of the questionnaire.
pub data Flow { targets: List<List<Size>> }
  where every question, row in targets {
    every target in row { question < target <= targets.size }
  }

// What someone did at a question: one of its outcomes, or none if they didn't get past it.
pub type Outcome = Size?

pub fn Flow.size(self) -> Size { @targets.size }

// Whether `outcomes` has one outcome for each question, and each is one of that question's.
pub spec fn fits(flow: Flow, outcomes: [Outcome]) -> Bool {
  outcomes.size == flow.targets.size and every question, outcome in outcomes {
    if outcome is some(number) { number < flow.targets[question].size }
  }
}

// Where the old tool goes after `question`.
pub spec fn next(flow: Flow, outcomes: [Outcome], question: Int) -> Int {
  require fits(flow, outcomes), 0 <= question < flow.targets.size
  claim question < result <= flow.targets.size

  if outcomes[question] is some(number) {
    flow.targets[question][number]
  } else {
    flow.targets.size
  }
}

// Whether following the jumps from `start` leads to `question`.
pub spec fn leads_to(flow: Flow, outcomes: [Outcome], start: Int, question: Int) -> Bool {
  require fits(flow, outcomes), 0 <= start, question < flow.targets.size
  decreases flow.targets.size - start

  if start >= question { return start == question }
  leads_to(flow, outcomes, next(flow, outcomes, start), question)
}

// Says for each question whether the old tool asks it of someone with these outcomes.
pub fn Flow.trace(self, outcomes: [Outcome]) -> List<Bool> {
  proved require fits(self, outcomes)
  claim result.size == @targets.size
  claim every question, is_asked in result { is_asked == leads_to(self, outcomes, 0, question) }

  var asked = List.filled(@size(), false), at = 0
  while at < @size() {
    invariant every question, is_asked in asked {
      if question < at {
        is_asked == leads_to(self, outcomes, 0, question)
      } else {
        not is_asked
          and leads_to(self, outcomes, 0, question) == leads_to(self, outcomes, at, question)
      }
    }

    asked[at] = true
    at = if outcomes[at] is some(outcome) { @targets[at][outcome] } else { @size() }
  }

  asked
}

// Whether `marks` has the first question, and every question that a marked one can lead to.
pub spec fn covers_paths(flow: Flow, marks: [Bool]) -> Bool {
  marks.size == flow.targets.size
    and (marks.size == 0 or marks[0])
    and every question, row in flow.targets {
      if marks[question] {
        every target in row { target == marks.size or marks[target] }
      }
    }
}

// Says for each question whether any outcomes lead to it.
pub fn Flow.reachable(self) -> List<Bool> {
  claim covers_paths(self, result)

  var reachable = List.filled_by(@size(), question => question == 0)
  for question, row in @targets {
    invariant every done in 0..question {
      if reachable[done] {
        every target in @targets[done] { target == reachable.size or reachable[target] }
      }
    }

    if not reachable[question] { continue }
    spec before = reachable
    for target in row {
      invariant every other in 0..before.size {
        if other <= question or before[other] { reachable[other] == before[other] }
      }

      if target < @size() { reachable[target] = true }
    }
  }

  reachable
}

// Two people who do the same at every question on the path of the first have the same path.
pub proof fn only_the_path_steers(
  flow: Flow,
  first: [Outcome],
  second: [Outcome],
  start: Int,
  question: Int,
) {
  require fits(flow, first), fits(flow, second), 0 <= start, question < flow.targets.size
  require every at in start..flow.targets.size {
    if leads_to(flow, first, start, at) { first[at] == second[at] }
  }

  claim leads_to(flow, first, start, question) == leads_to(flow, second, start, question)
  decreases flow.targets.size - start

  if start < question {
    only_the_path_steers(flow, first, second, next(flow, first, start), question)
  }
}
