fn conditions_of(targets: List<List<Size>>) -> List<Condition> {
  derive(Flow { targets }, triggers => triggers.size)
}

fn on(question: Size, outcome: Size) -> Trigger { Trigger { question, outcome } }

test "branches that join again leave no condition behind" {
  expect conditions_of([[1, 2], [3], [3], [4]])
    == [:unless([]), :when([on(0, 0)]), :when([on(0, 1)]), :unless([])]
}

test "a nested branch names only the question that decides it" {
  expect conditions_of([[1, 4], [2, 3], [3], [4]])[2..] == [:when([on(1, 0)]), :when([on(0, 0)])]
}

test "the shorter way to say it is chosen" {
  expect conditions_of([[1, 1, 2], [2]])[1] == :unless([on(0, 2)])
  expect conditions_of([[1, 2, 2], [2]])[1] == :when([on(0, 0)])
}

test "an unreachable question is never shown, and its jumps are ignored" {
  expect conditions_of([[2, 3], [2, 3], [3]])[1..] == [:when([]), :when([on(0, 0)])]
}

// One way through a flow, with the outcome of each question that it asks.
type Route = Map<Size, Size>

fn routes_from(flow: Flow, start: Size) -> List<Route> {
  if start == flow.targets.size { return [Map()] }
  var routes = List<Route>()
  for outcome, target in flow.targets[start] {
    var rest = routes_from(flow, target)
    for edit route in rest { route[start] = outcome }
    routes.append(rest)
  }

  routes
}

// Whether the condition picks out exactly the routes that ask `goal`.
fn is_right(condition: Condition, goal: Size, routes: [Route]) -> Bool {
  routes.all(route => {
    is_triggered =
      condition.triggers().any(trigger => route.get(trigger.question) == trigger.outcome)
    route.has(goal) == if condition is :when(_) { is_triggered } else { not is_triggered }
  })
}

fn check_against_routes(flow: Flow) {
  routes = routes_from(flow, 0)
  for goal, condition in conditions_of(flow.targets) {
    expect is_right(condition, goal, routes)
    expect condition.triggers().all(trigger => trigger.question < goal)
    expect (condition == :when([])) == routes.all(route => not route.has(goal))
    expect (condition == :unless([])) == routes.all(route => route.has(goal))

    // No trigger could be left out.
    for spare in condition.triggers() {
      rest = condition.triggers().filter(trigger => trigger != spare)
      shorter: Condition = if condition is :when(_) { :when(rest) } else { :unless(rest) }
      expect not is_right(shorter, goal, routes)
    }
  }
}

fn check_every_flow(edit rows: List<List<Size>>, size: Size) {
  if rows.size == size { return check_against_routes(Flow { targets: rows }) }
  for first in rows.size + 1..=size {
    for second in first..=size {
      rows.push([first, second])
      check_every_flow(edit rows, size)
      _ = rows.pop()
    }
  }
}

test "conditions are right and have nothing to spare, in every small two-way flow" {
  var rows = List<List<Size>>()
  check_every_flow(edit rows, each(0..=5))
}

type Hop = Size where 1 <= it <= 5
type Hops = List<Hop> where 1 <= it.size <= 3

test "conditions are right and have nothing to spare, in larger flows" (hops: [Hops; 9]) {
  targets = List.filled_by(9, question => hops[question].map(hop => Size(min(question + hop, 9))))
  check_against_routes(Flow { targets })
}
