const modes: List<Text> = ["car", "van", "bus", "on foot"]

test "choices take precedence by the first rule that names them" {
  expect by_precedence(modes, []) == modes
  expect by_precedence(modes, [["bus"], ["on foot", "bus", "van"], ["van"]])
    == ["bus", "van", "on foot", "car"]
}

test "the foremost tick is found, however the ticks are ordered" {
  expect foremost(modes, each("van", "van;bus", "bus;van", "on foot;van;bus")) == 1
  expect foremost(modes, "on foot") == 3
}

test "each tick has to match a choice exactly, and appear once" {
  expect foremost(modes, each("car;car", "car;bus;car", "car;tram", "Car", "ca", "car,bus")) is none
  expect foremost(modes, each("car; bus", " car", "car;", ";car", "car;;bus", ";")) is none
}
