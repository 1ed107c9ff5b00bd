// Derives a display condition for each question from the jumps.
//
// Seen from one question, every place before it has a fate: all paths from there reach the
// question, or none do, or it's still open. A path starts open and is settled by exactly one
// outcome. So the question is asked when one of the outcomes that settle it as reached was given,
// or, which is the same, unless one of those that settle it as missed was. Branches that split and
// join again settle nothing, so neither list mentions them.
import ./flow { Flow }

// Met if `question` was shown, and had this outcome.
pub data Trigger { question: Size, outcome: Size }

// Shows a question when any of the triggers is met, or unless any is. So `:when([])` is never, and
// `:unless([])` is always. The triggers are in order.
pub type Condition = when(List<Trigger>) | unless(List<Trigger>)

pub fn Condition.triggers(self) -> [Trigger] {
  match self {
    :when(triggers) | :unless(triggers) => triggers
  }
}

// How many questions and outcomes a reader has to take in.
fn Condition.length(self) -> Int {
  @triggers().size + @triggers().chunks_by(trigger => trigger.question).size
}

type Fate = reached | missed | open

// Returns the fate of `goal` as seen from each question, and from the end.
fn fates_of(flow: Flow, goal: Size) -> List<Fate> {
  var fates = List.filled(flow.size() + 1, Fate.missed)
  fates[goal] = :reached
  for question in reverse 0..goal {
    row = flow.targets[question]
    fates[question] = if row.all(target => fates[target] == :missed) {
      :missed
    } else if row.all(target => fates[target] == :reached) {
      :reached
    } else {
      :open
    }
  }

  fates
}

// Returns the outcomes that somebody can give, and that take a path from open to `fate`.
fn settling(flow: Flow, reachable: [Bool], fates: [Fate], fate: Fate) -> List<Trigger> {
  var triggers = List<Trigger>()
  for question, row in flow.targets {
    if not reachable[question] or fates[question] != :open { continue }
    for outcome, target in row {
      if fates[target] == fate { triggers.push(Trigger { question, outcome }) }
    }
  }

  triggers
}

fn condition_for(flow: Flow, reachable: [Bool], goal: Size) -> Condition {
  fates = fates_of(flow, goal)
  match fates[0] {
    :reached => :unless([])
    :missed => :when([])
    :open => {
      when = Condition.when(settling(flow, reachable, fates, :reached))
      unless = Condition.unless(settling(flow, reachable, fates, :missed))
      if when.length() <= unless.length() { when } else { unless }
    }
  }
}

// Returns the condition of each question.
pub fn derive(flow: Flow) -> List<Condition> {
  reachable = flow.reachable()
  List.filled_by(flow.size(), goal => condition_for(flow, reachable, goal))
}
