// Question 0 goes on or jumps to 2. Question 1 ends the questionnaire, or jumps to 3.
const branching = Flow { targets: [[1, 2], [4, 3], [3], [4]] }

test "a path follows the jumps" {
  expect branching.trace([0, 0, 0, 0]) == [true, true, false, false]
  expect branching.trace([0, 1, 0, 0]) == [true, true, false, true]
}

test "an outcome off the path doesn't steer it" {
  expect branching.trace([1, each(0, 1), 0, 0]) == [true, false, true, true]
  expect branching.trace([1, none, 0, 0]) == [true, false, true, true]
}

test "a path stops at a question that wasn't passed" {
  expect branching.trace([1, 0, none, 0]) == [true, false, true, false]
}

test "a question is unreachable if only unreachable ones lead to it" {
  expect branching.reachable() == [true, true, true, true]
  expect Flow { targets: [[3, 4], [2], [3], [4]] }.reachable() == [true, false, false, true]
}

test "a flow may have no questions" {
  empty = Flow { targets: [] }
  expect empty.trace([]).is_empty() and empty.reachable().is_empty()
}
