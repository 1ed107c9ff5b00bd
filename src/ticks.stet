// Answers to a tick-all question.
//
// There are too many sets of ticks to give each an outcome. But the first rule that matches a set
// is the first rule of one of its ticks. So the choices are put in order of precedence, by the
// first rule that names each, and a set goes wherever its foremost tick would go alone.

pub spec fn is_ticked(cell: [u8], choice: Text) -> Bool {
  any tick in cell.parts(';') { tick == choice }
}

pub spec fn ticks_any(cell: [u8], choices: [Text]) -> Bool {
  any choice in choices { is_ticked(cell, choice) }
}

// Whether the cell is some of these choices, each once, joined by semicolons.
pub spec fn is_ticks_of(cell: [u8], choices: [Text]) -> Bool {
  ticks = cell.parts(';')
  ticks.all_distinct(tick => tick) and every tick in ticks {
    any choice in choices { tick == choice }
  }
}

pub spec fn are_different(choices: [Text]) -> Bool {
  every at, choice in choices {
    every earlier in 0..at { choices[earlier] != choice }
  }
}

pub spec fn are_the_same(first: [Text], second: [Text]) -> Bool {
  (every choice in first { second.has(choice) }) and every choice in second { first.has(choice) }
}

// Each rule is the choices that it names.
pub spec fn is_precedence(precedence: [Text], choices: [Text], rules: [List<Text>]) -> Bool {
  are_the_same(precedence, choices)
    and (not are_different(choices) or are_different(precedence))
    and every at, choice in precedence {
      every earlier in 0..at {
        first_rule(rules, precedence[earlier]) <= first_rule(rules, choice)
      }
    }
}

// A choice that no rule names comes after all the others.
pub fn first_rule(rules: [List<Text>], choice: Text) -> Int {
  rules.find_where(rule => rule.has(choice)) else rules.size
}

pub fn by_precedence(choices: [Text], rules: [List<Text>]) -> List<Text> {
  claim is_precedence(result, choices, rules)

  choices.sorted_by(choice => first_rule(rules, choice))
}

// Returns the position of the cell's foremost tick, or none if the cell isn't an allowed answer.
pub fn foremost(precedence: [Text], cell: Str) -> Size? {
  claim (result is not none) == is_ticks_of(cell, precedence)
  claim if result is some(at) {
    at < precedence.size
      and is_ticked(cell, precedence[at])
      and every earlier in 0..at { not is_ticked(cell, precedence[earlier]) }
  }

  ticks = cell.split(';').list()
  var positions = List<Size>()
  for at, tick in ticks {
    invariant positions.size == at
    invariant every done, position in positions {
      position < precedence.size and precedence[position] == ticks[done]
    }

    invariant every done, position in positions {
      every earlier in 0..position { precedence[earlier] != ticks[done] }
    }

    invariant every done in 0..at {
      every earlier in 0..done { ticks[earlier] != ticks[done] }
    }

    position = try precedence.find_where(choice => choice == tick)
    if positions.has(position) { return none }
    positions.push(position)
  }

  positions.min()
}
