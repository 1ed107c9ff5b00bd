// Derives a display condition for each question from the jumps.
//
// Seen from one question, every place before it has a fate: all paths from there reach the
// question, or none do, or it's still open. A path starts open and is settled by exactly one
// outcome. So the question is asked when one of the outcomes that settle it as reached was given,
// or, which is the same, unless one of those that settle it as missed was. Branches that split and
// join again settle nothing, so neither list mentions them.
import ./flow {
  Flow, Outcome, covers_paths, fits, leads_to, next, path_goes_on, path_is_reachable,
  reachable_is_asked, way_to,
}

part conditions_proof

// Met if `question` was shown, and had this outcome.
pub data Trigger { question: Size, outcome: Size }

// Shows a question when any of the triggers is met, or unless any is. So `:when([])` is never, and
// `:unless([])` is always. The triggers are in order.
pub type Condition = when(List<Trigger>) | unless(List<Trigger>)

pub fn Condition.triggers(self) -> [Trigger] {
  match self {
    :when(triggers) | :unless(triggers) => triggers
  }
}

// `earlier` says which of the questions so far were shown.
pub spec fn is_met(trigger: Trigger, earlier: [Bool], outcomes: [Outcome]) -> Bool {
  require earlier.size <= outcomes.size

  trigger.question < earlier.size
    and earlier[trigger.question]
    and outcomes[trigger.question] == trigger.outcome
}

pub spec fn holds(condition: Condition, earlier: [Bool], outcomes: [Outcome]) -> Bool {
  require earlier.size <= outcomes.size

  match condition {
    :when(triggers) => triggers.any(trigger => is_met(trigger, earlier, outcomes))
    :unless(triggers) => not triggers.any(trigger => is_met(trigger, earlier, outcomes))
  }
}

// Which of the first `count` questions the new tool shows. It goes through them in order, shows
// each whose condition holds, and stops at one that the person doesn't get past.
pub spec fn shown(conditions: [Condition], outcomes: [Outcome], count: Int) -> [Bool] {
  require 0 <= count <= conditions.size, conditions.size == outcomes.size
  claim result.size == count

  if count == 0 { return [] }
  earlier = shown(conditions, outcomes, count - 1)
  has_stopped = any question, is_shown in earlier { is_shown and outcomes[question] is none }
  earlier + [not has_stopped and holds(conditions[count - 1], earlier, outcomes)]
}

// The same answers lead through the same questions in both versions. Each goes in the order of the
// questionnaire, so their order is the same too.
pub proof fn both_versions_ask_the_same(flow: Flow, derived: [Condition], outcomes: [Outcome]) {
  require fits(flow, outcomes), are_derived(flow, derived)
  claim shown(derived, outcomes, flow.targets.size) == flow.trace(outcomes)

  shown_follows_path(flow, flow.reachable(), derived, outcomes, flow.targets.size)
}

// The questions whose condition is "never" are exactly the unreachable ones.
pub proof fn never_means_unreachable(flow: Flow, derived: [Condition], goal: Size) {
  require goal < flow.targets.size, are_derived(flow, derived)
  claim (derived[goal] is :when([])) == not flow.reachable()[goal]

  if flow.reachable()[goal] {
    // Someone is asked it, so its condition holds for them.
    reachable_is_asked(flow, goal)
    outcomes = way_to(flow, flow.reachable(), goal)
    shown_follows_path(flow, flow.reachable(), derived, outcomes, goal + 1)
  } else {
    unreachable_is_missed(flow, flow.reachable(), goal, 0)
  }
}

type Fate = reached | missed | open

// Returns the fate of `goal` as seen from each question, and from the end.
fn fates_of(flow: Flow, goal: Size) -> List<Fate> {
  proved require goal < flow.targets.size
  claim are_fates(flow, goal, result)

  var fates = List.filled(flow.size() + 1, Fate.missed)
  fates[goal] = :reached
  for question in reverse 0..goal {
    // Jumps only go forward, so the fates of this question's targets are already known.
    invariant every place in question..fates.size { fates[place] == fate_from(flow, goal, place) }

    row = flow.targets[question]
    fates[question] = if row.all(target => fates[target] == :missed) {
      :missed
    } else if row.all(target => fates[target] == :reached) {
      :reached
    } else {
      :open
    }
  }

  fates
}

// Returns the outcomes that somebody can give, and that take a path from open to `fate`.
fn settling(flow: Flow, reachable: [Bool], goal: Size, fates: [Fate], fate: Fate) -> List<Trigger> {
  proved require goal < flow.targets.size, reachable.size == flow.targets.size
  proved require are_fates(flow, goal, fates)
  claim every trigger in result { settles(flow, goal, fate, trigger.question, trigger.outcome) }
  claim names_all_settling(flow, reachable, goal, fate, result, goal)

  var triggers = List<Trigger>()
  for question in 0..goal {
    if not reachable[question] or fates[question] != :open { continue }
    for outcome, target in flow.targets[question] {
      invariant every done in 0..outcome {
        if settles(flow, goal, fate, question, done) { names(triggers, question, done) }
      }

      if fates[target] == fate { triggers.push(Trigger { question, outcome }) }
    }
  }

  triggers
}

fn condition_for(
  flow: Flow,
  reachable: [Bool],
  goal: Size,
  length: fn([Trigger]) -> Int,
) -> Condition {
  proved require goal < flow.targets.size, reachable.size == flow.targets.size
  claim is_derived(flow, reachable, goal, result)
  claim every trigger in result.triggers() { trigger.question < goal }

  fates = fates_of(flow, goal)
  match fates[0] {
    :reached => :unless([])
    :missed => :when([])
    :open => {
      when = settling(flow, reachable, goal, fates, :reached)
      unless = settling(flow, reachable, goal, fates, :missed)
      if length(when) <= length(unless) { :when(when) } else { :unless(unless) }
    }
  }
}

pub spec fn are_derived(flow: Flow, conditions: [Condition]) -> Bool {
  conditions.size == flow.targets.size
    and every goal, condition in conditions { is_derived(flow, flow.reachable(), goal, condition) }
}

// Returns the condition of each question, in the form whose triggers have the smaller `length`.
pub fn derive(flow: Flow, length: fn([Trigger]) -> Int) -> List<Condition> {
  claim are_derived(flow, result)

  // A condition only mentions earlier questions.
  claim every goal, condition in result {
    every trigger in condition.triggers() { trigger.question < goal }
  }

  claim every condition in result {
    every trigger in condition.triggers() { trigger.outcome < flow.targets[trigger.question].size }
  }

  reachable = flow.reachable()
  List.filled_by(flow.size(), goal => condition_for(flow, reachable, goal, length))
}
