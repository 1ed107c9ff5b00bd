// The proofs of `both_versions_ask_the_same` and `never_means_unreachable`.
part of conditions

spec fn fate_from(flow: Flow, goal: Int, place: Int) -> Fate {
  require goal < flow.targets.size, 0 <= place
  decreases flow.targets.size - place

  if place > goal { return :missed }
  if place == goal { return :reached }
  row = flow.targets[place]
  if every target in row { fate_from(flow, goal, target) == :missed } { return :missed }
  if every target in row { fate_from(flow, goal, target) == :reached } { return :reached }
  :open
}

spec fn are_fates(flow: Flow, goal: Int, fates: [Fate]) -> Bool {
  require goal < flow.targets.size

  fates.size == flow.targets.size + 1
    and every place, fate in fates { fate == fate_from(flow, goal, place) }
}

// Whether this outcome takes a path from open to `fate`.
spec fn settles(flow: Flow, goal: Int, fate: Fate, question: Int, outcome: Int) -> Bool {
  require goal < flow.targets.size

  0 <= question < goal
    and 0 <= outcome < flow.targets[question].size
    and fate_from(flow, goal, question) == :open
    and fate_from(flow, goal, flow.targets[question][outcome]) == fate
}

spec fn names(triggers: [Trigger], question: Int, outcome: Int) -> Bool {
  any trigger in triggers { trigger.question == question and trigger.outcome == outcome }
}

// Whether `triggers` has every settling outcome of the reachable questions before `count`.
spec fn names_all_settling(
  flow: Flow,
  reachable: [Bool],
  goal: Int,
  fate: Fate,
  triggers: [Trigger],
  count: Int,
) -> Bool {
  require count <= goal < flow.targets.size, reachable.size == flow.targets.size

  every question in 0..count {
    every outcome in 0..flow.targets[question].size {
      if reachable[question] and settles(flow, goal, fate, question, outcome) {
        names(triggers, question, outcome)
      }
    }
  }
}

// The fate that a condition's triggers stand for.
spec fn fate_named(condition: Condition) -> Fate {
  if condition is :when(_) { :reached } else { :missed }
}

spec fn is_derived(flow: Flow, reachable: [Bool], goal: Int, condition: Condition) -> Bool {
  require goal < flow.targets.size, reachable.size == flow.targets.size

  fate = fate_named(condition)
  at_start = fate_from(flow, goal, 0)
  if at_start != :open { return at_start != fate and condition.triggers().is_empty() }

  names_all_settling(flow, reachable, goal, fate, condition.triggers(), goal)
    and every trigger in condition.triggers() {
      settles(flow, goal, fate, trigger.question, trigger.outcome)
    }
}

// Whether the person gets past every question that they're asked before `goal`.
spec fn keeps_going(flow: Flow, outcomes: [Outcome], goal: Int) -> Bool {
  require fits(flow, outcomes), goal < flow.targets.size

  every question in 0..goal {
    if leads_to(flow, outcomes, 0, question) { outcomes[question] is not none }
  }
}

// A path that has been settled meets its fate.
proof fn fate_is_met(flow: Flow, outcomes: [Outcome], goal: Int, place: Int) {
  require fits(flow, outcomes), 0 <= goal < flow.targets.size, 0 <= place
  require keeps_going(flow, outcomes, goal), fate_from(flow, goal, place) != :open
  require place > goal or leads_to(flow, outcomes, 0, place)
  claim leads_to(flow, outcomes, 0, goal) or not leads_to(flow, outcomes, place, goal)
  claim leads_to(flow, outcomes, place, goal) == (fate_from(flow, goal, place) == :reached)
  decreases flow.targets.size - place

  if place < goal {
    after = next(flow, outcomes, place)
    if after <= goal { path_goes_on(flow, outcomes, 0, place, after) }
    fate_is_met(flow, outcomes, goal, after)
  }
}

// So the outcome that settles a path decides whether `goal` is asked.
proof fn settling_decides(flow: Flow, outcomes: [Outcome], goal: Int, question: Int) {
  require fits(flow, outcomes), 0 <= question < goal < flow.targets.size
  require keeps_going(flow, outcomes, goal), leads_to(flow, outcomes, 0, question)
  require fate_from(flow, goal, next(flow, outcomes, question)) != :open
  claim leads_to(flow, outcomes, 0, goal)
    == (fate_from(flow, goal, next(flow, outcomes, question)) == :reached)

  after = next(flow, outcomes, question)
  if after <= goal { path_goes_on(flow, outcomes, 0, question, after) }
  fate_is_met(flow, outcomes, goal, after)
}

// The question at which an open path from `start` is settled.
spec fn last_open(flow: Flow, outcomes: [Outcome], goal: Int, start: Int) -> Int {
  require fits(flow, outcomes), 0 <= start < goal < flow.targets.size
  require fate_from(flow, goal, start) == :open
  claim start <= result < goal and leads_to(flow, outcomes, start, result)
  claim fate_from(flow, goal, result) == :open
  claim fate_from(flow, goal, next(flow, outcomes, result)) != :open
  decreases goal - start

  after = next(flow, outcomes, start)
  if fate_from(flow, goal, after) == :open { last_open(flow, outcomes, goal, after) } else { start }
}

// If the versions agree on the earlier questions, a condition holds just when the path reaches it.
proof fn condition_is_exact(
  flow: Flow,
  reachable: [Bool],
  condition: Condition,
  outcomes: [Outcome],
  earlier: [Bool],
) {
  require fits(flow, outcomes), covers_paths(flow, reachable), earlier.size < flow.targets.size
  require is_derived(flow, reachable, earlier.size, condition)
  require keeps_going(flow, outcomes, earlier.size)
  require every question, is_shown in earlier { is_shown == leads_to(flow, outcomes, 0, question) }
  claim holds(condition, earlier, outcomes) == leads_to(flow, outcomes, 0, earlier.size)

  goal = earlier.size
  if condition.triggers().first_where(trigger => is_met(trigger, earlier, outcomes)) is some(met) {
    settling_decides(flow, outcomes, goal, met.question)
  } else if fate_from(flow, goal, 0) == :open {
    // No trigger is met, so the path was settled the other way.
    question = last_open(flow, outcomes, goal, 0)
    path_is_reachable(flow, reachable, outcomes, 0, question)

    // That outcome isn't among the triggers, and it decides the path.
    settling_decides(flow, outcomes, goal, question)
  } else {
    // Every path has the same fate, and there are no triggers.
    fate_is_met(flow, outcomes, goal, 0)
  }
}

proof fn shown_follows_path(
  flow: Flow,
  reachable: [Bool],
  conditions: [Condition],
  outcomes: [Outcome],
  count: Int,
) {
  require fits(flow, outcomes), covers_paths(flow, reachable)
  require 0 <= count <= conditions.size, conditions.size == flow.targets.size
  require every goal, condition in conditions { is_derived(flow, reachable, goal, condition) }
  claim every question, is_shown in shown(conditions, outcomes, count) {
    is_shown == leads_to(flow, outcomes, 0, question)
  }

  decreases count

  if count > 0 {
    goal = count - 1
    shown_follows_path(flow, reachable, conditions, outcomes, goal)
    earlier = shown(conditions, outcomes, goal)
    if range_list(0, goal).first_where(at => earlier[at] and outcomes[at] is none) is some(stop) {
      path_goes_on(flow, outcomes, 0, stop, goal)
    } else {
      condition_is_exact(flow, reachable, conditions[goal], outcomes, earlier)
    }
  }
}

// No path from a reachable question gets to an unreachable one.
proof fn unreachable_is_missed(flow: Flow, reachable: [Bool], goal: Int, place: Int) {
  require covers_paths(flow, reachable), 0 <= goal < flow.targets.size, 0 <= place
  require not reachable[goal], place > goal or reachable[place]
  claim fate_from(flow, goal, place) == :missed
  decreases flow.targets.size - place

  if place < goal {
    prove every target in flow.targets[place] { fate_from(flow, goal, target) == :missed } by {
      unreachable_is_missed(flow, reachable, goal, target)
    }
  }
}
